// What each operation means, in terms of Nodes.

import ../op { Op }
import ./node { Node }
import ./tree { cut, get, overwrite, put }
import ./view { view }

// Returns the tree after an operation, or none if that doesn't fit.
pub spec fn applied(before: Node?, op: Op) -> Node? {
  match op {
    :insert(at, value) => put(before, at, view(value))
    :delete(at) => cut(before, at)
    :move(from, to) => put(cut(before, from), to, get(before, from))
    :set(at, value) => overwrite(before, at, view(value))
    :increment(at, amount) => overwrite(before, at, plus(get(before, at), amount))
  }
}

pub spec fn plus(number: Node?, amount: Int) -> Node? {
  :integer(value) = (try number).kind else return none
  Node { kind: :integer(value + amount), keys: [], children: [] }
}

pub spec fn applied_all(before: Node?, ops: [Op]) -> Node? {
  last = ops.last() else return before
  applied(applied_all(before, ops[..ops.size - 1]), last)
}

// Like `applied_all`, but from the last operation to the first.
pub spec fn undone_all(after: Node?, undos: [Op]) -> Node? {
  last = undos.last() else return after
  undone_all(applied(after, last), undos[..undos.size - 1])
}

pub proof fn failure_is_final(before: Node?, ops: [Op], count: Int) {
  require 0 <= count <= ops.size, applied_all(before, ops[..count]) is none
  claim applied_all(before, ops) is none
}
