// What each operation means, in terms of Nodes.

import ../op { Erased, Op }
import ../path { Step }
import ../transform { Transformed }
import ./node { Node }
import ./tree { cut, get, overwrite, put }
import ./view { view }

// Returns the tree after an operation, or none if that doesn't fit.
pub spec fn applied(before: Node?, op: Op) -> Node? {
  match op {
    :insert(at, value) => put(before, at, view(value))
    :delete(at) => cut(before, at)
    :move(from, to) => put(cut(before, from), to, get(before, from))
    :set(at, value) => overwrite(before, at, view(value))
    :increment(at, amount) => overwrite(before, at, plus(get(before, at), amount))
  }
}

pub spec fn plus(number: Node?, amount: Int) -> Node? {
  :integer(value) = (try number).kind else return none
  Node { kind: :integer(value + amount), keys: [], children: [] }
}

pub spec fn applied_all(before: Node?, ops: [Op]) -> Node? {
  claim if before is none { result is none }

  last = ops.last() else return before
  applied(applied_all(before, ops[..ops.size - 1]), last)
}

pub spec fn applied_transformed(before: Node?, transformed: Transformed) -> Node? {
  match transformed {
    :kept(op) => applied(before, op)
    :repaired(repair, op) => applied(applied(before, repair), op)
    :dropped(_) => before
  }
}

pub proof fn applying_its_ops(before: Node?, transformed: Transformed) {
  claim applied_all(before, transformed.ops()) == applied_transformed(before, transformed)
}

// Whether each operation's new form fits after the other operation, and both give the same tree.
pub spec fn converges(
  before: Node?,
  first: Op,
  second: Op,
  new: (Transformed, Transformed),
) -> Bool {
  merged = applied_transformed(applied(before, first), new.1)
  merged is not none and merged == applied_transformed(applied(before, second), new.0)
}

pub spec fn always_converges(first: Op, second: Op, new: (Transformed, Transformed)) -> Bool {
  every before: Node {
    if applied(before, first) is not none and applied(before, second) is not none {
      converges(before, first, second, new)
    }
  }
}

// Like `applied_all`, but from the last operation to the first.
pub spec fn undone_all(after: Node?, undos: [Op]) -> Node? {
  last = undos.last() else return after
  undone_all(applied(after, last), undos[..undos.size - 1])
}

// Whether a report has one entry for each delete and each set in a run, in order, with its path and
// all that was there just before it.
pub spec fn erases(before: Node?, ops: [Op], report: [Erased]) -> Bool {
  last = ops.last() else return report.size == 0
  others = ops[..ops.size - 1]
  at = erased_path(last) else return erases(before, others, report)
  report.last() is some(entry)
    and entry.at == at
    and get(applied_all(before, others), at) == view(entry.value)
    and erases(before, others, report[..report.size - 1])
}

spec fn erased_path(op: Op) -> [Step]? {
  match op {
    :delete(at) => at
    :set(at, _) => at
    :insert(_, _) | :move(_, _) | :increment(_, _) => none
  }
}

// Whether the operation that undoes another holds what that one erased.
pub spec fn keeps_erased(before: Node?, op: Op, undo: Op) -> Bool {
  match op {
    :delete(at) => undo is :insert(same, value) and same == at and get(before, at) == view(value)
    :set(at, _) => undo is :set(same, value) and same == at and get(before, at) == view(value)
    :insert(_, _) | :move(_, _) | :increment(_, _) => undo is not :insert(_, _)
  }
}

// The same, for each operation of a run.
pub spec fn all_keep_erased(before: Node?, ops: [Op], undos: [Op]) -> Bool {
  undos.size == ops.size and every at in 0..ops.size {
    keeps_erased(applied_all(before, ops[..at]), ops[at], undos[at])
  }
}
