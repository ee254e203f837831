// What each operation means, in terms of Nodes.

import ../document { Undo }
import ../erased { Erased }
import ../op { Op }
import ../path { Step }
import ../splice { Splice }
import ../transform { Transformed }
import ./letters { are_contents, fits, is_in_stretch, with_splice, without_splice }
import ./node { Node }
import ./tree { cut, get, overwrite, put }
import ./view { view }

// Returns the tree after an operation, or none if that doesn't fit.
pub spec fn applied(before: Node?, op: Op) -> Node? {
  match op {
    :insert(at, value) => put(before, at, view(value))
    :delete(at) => cut(before, at)
    :move(from, to) => put(cut(before, from), to, get(before, from))
    :set(at, value) => overwrite(before, at, view(value))
    :increment(at, amount) => overwrite(before, at, plus(get(before, at), amount))
    :splice(at, splice) => overwrite(before, at, spliced(get(before, at), splice))
  }
}

pub spec fn chars_of(text: Node?) -> List<Int>? {
  if (try text).kind is :text(chars) { chars } else { none }
}

pub spec fn text_of(chars: List<Int>?) -> Node? {
  Node { kind: :text(try chars), keys: [], children: [] }
}

pub spec fn spliced(text: Node?, splice: Splice) -> Node? {
  chars = try chars_of(text)
  if fits(splice, chars.size) { text_of(with_splice(chars, splice)) } else { none }
}

pub spec fn plus(number: Node?, amount: Int) -> Node? {
  :integer(value) = (try number).kind else return none
  Node { kind: :integer(value + amount), keys: [], children: [] }
}

// What a set, an increment or a splice puts in the place of its target.
pub spec fn written(target: Node?, op: Op) -> Node? {
  match op {
    :set(_, value) => view(value)
    :increment(_, amount) => plus(target, amount)
    :splice(_, splice) => spliced(target, splice)
    :insert(_, _) | :delete(_) | :move(_, _) => none
  }
}

pub spec fn applied_all(before: Node?, ops: [Op]) -> Node? {
  claim if before is none { result is none }

  last = ops.last() else return before
  applied(applied_all(before, ops[..ops.size - 1]), last)
}

pub spec fn applied_transformed(before: Node?, transformed: Transformed) -> Node? {
  match transformed {
    :kept(op) => applied(before, op)
    :repaired(repair, op) => applied(applied(before, repair), op)
    :dropped(_) => before
  }
}

pub proof fn applying_its_ops(before: Node?, transformed: Transformed) {
  claim applied_all(before, transformed.ops()) == applied_transformed(before, transformed)
}

// Whether each operation's new form fits after the other operation, and both give the same tree.
pub spec fn converges(
  before: Node?,
  first: Op,
  second: Op,
  new: (Transformed, Transformed),
) -> Bool {
  merged = applied_transformed(applied(before, first), new.1)
  merged is not none and merged == applied_transformed(applied(before, second), new.0)
}

pub spec fn always_converges(first: Op, second: Op, new: (Transformed, Transformed)) -> Bool {
  every before: Node {
    if applied(before, first) is not none and applied(before, second) is not none {
      converges(before, first, second, new)
    }
  }
}

pub spec fn undone(after: Node?, undo: Undo) -> Node? {
  match undo {
    :by(op) => applied(after, op)
    :undelete(at, value) => put(after, at, view(value))
    :unset(at, value) => overwrite(after, at, view(value))
    :unsplice(at, splice, contents) => {
      overwrite(after, at, text_of(without_splice(try chars_of(get(after, at)), splice, contents)))
    }
  }
}

// Takes back a run, from its last operation to its first.
pub spec fn undone_all(after: Node?, undos: [Undo]) -> Node? {
  last = undos.last() else return after
  undone_all(undone(after, last), undos[..undos.size - 1])
}

// Whether a report has one entry for each delete and each set in a run, in order, with its path and
// all that was there just before it, and one for each stretch that a splice removes.
pub spec fn erases(before: Node?, ops: [Op], report: [Erased]) -> Bool {
  last = ops.last() else return report.size == 0
  others = ops[..ops.size - 1]
  if last is :splice(path, splice) {
    earlier = report.size - splice.removed.size
    return earlier >= 0
      and lists_stretches(get(applied_all(before, others), path), path, splice, report[earlier..])
      and erases(before, others, report[..earlier])
  }

  at = erased_path(last) else return erases(before, others, report)
  report.last() is some(entry)
    and entry.at == at
    and entry.position is none
    and get(applied_all(before, others), at) == view(entry.value)
    and erases(before, others, report[..report.size - 1])
}

// Whether a report has each of a splice's stretches, in order, with its position and its
// characters.
spec fn lists_stretches(text: Node?, at: [Step], splice: Splice, report: [Erased]) -> Bool {
  report.size == splice.removed.size and every index, entry in report {
    entry.at == at
      and entry.position == splice.removed[index].position
      and entry.value is :text(gone)
      and chars_of(text) is some(chars)
      and is_in_stretch(chars, splice.removed[index], gone)
  }
}

pub spec fn lists_contents(at: [Step], splice: Splice, contents: [Text], report: [Erased]) -> Bool {
  report.size == contents.size and every index, entry in report {
    entry.at == at
      and entry.position == splice.removed.get(index)?.position
      and entry.value == :text(contents[index])
  }
}

spec fn erased_path(op: Op) -> [Step]? {
  match op {
    :delete(at) => at
    :set(at, _) => at
    :insert(_, _) | :move(_, _) | :increment(_, _) | :splice(_, _) => none
  }
}

// Whether an operation's undo holds what it erased.
pub spec fn keeps_erased(before: Node?, op: Op, undo: Undo) -> Bool {
  match op {
    :delete(at) => undo is :undelete(same, value) and same == at and get(before, at) == view(value)
    :set(at, _) => undo is :unset(same, value) and same == at and get(before, at) == view(value)
    :splice(at, splice) => undo is :unsplice(same, same_splice, contents)
      and same == at
      and same_splice == splice
      and chars_of(get(before, at)) is some(chars)
      and are_contents(chars, splice.removed, contents)
    :insert(_, _) | :move(_, _) | :increment(_, _) => undo is :by(_)
  }
}

// The same, for each operation of a run.
pub spec fn all_keep_erased(before: Node?, ops: [Op], undos: [Undo]) -> Bool {
  undos.size == ops.size and every at in 0..ops.size {
    keeps_erased(applied_all(before, ops[..at]), ops[at], undos[at])
  }
}
