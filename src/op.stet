// Operations, and where each one takes a path. document.stet applies them.

part cursor

import json { Json }
import ./path {
  ChildPath, Path, Step, after_insert, after_remove, is_below, is_possible, is_within, max_index,
}
import ./proof/joining { can_join, is_joined_op }
import ./splice { Splice }
import ./value { Value }

// Values are frozen so that rewriting an operation, which happens once for each concurrent one,
// doesn't copy them.
pub type Op =
  // Adds a value at an index from 0 to a list's size, or under a key that a map doesn't have yet.
  | insert(at: ChildPath, value: Frozen<Value>)
  | delete(at: ChildPath)
  // Takes a value out, and then inserts it. So `to` is the path that it has afterward.
  | move(from: ChildPath, to: ChildPath)
  // Overwrites a value that's already there.
  | set(at: Path, value: Frozen<Value>)
  | increment(at: Path, amount: Int)
  // Changes part of a text.
  | splice(at: Path, splice: Frozen<Splice>)

pub Op is Json

// Returns where the value at a path is after this operation, or none if it's gone. Use it to keep a
// selection on the same value.
pub fn Op.follow(self, path: [Step]) -> Path? {
  // It only loses a value that's deleted, or is part of what's overwritten.
  claim if is_possible(path) {
    (result is none) == match self {
      :delete(at) => is_within(path, at)
      :set(at, _) => is_below(path, at)
      :insert(_, _) | :move(_, _) | :increment(_, _) | :splice(_, _) => false
    }
  }

  if is_possible(path) { @path_after(path) } else { none }
}

// Like `follow`, for a path that's known not to overflow.
internal fn Op.path_after(self, path: [Step]) -> Path? {
  match self {
    :insert(at, _) => after_insert(path, at)
    :delete(at) => if is_within(path, at) { none } else { after_remove(path, at) }
    :move(from, to) => if is_within(path, from) {
      to + path[from.size..]
    } else {
      after_insert(after_remove(path, from), to)
    }
    :set(at, _) => if is_below(path, at) { none } else { copy path }
    :increment(_, _) | :splice(_, _) => copy path
  }
}

// Returns one operation that does what this one and then the next do, if both are splices of one
// text and the next carries on from this one.
internal fn Op.joined(self, next: Op) -> Op? {
  claim (result is not none) == can_join(self, next)
  claim if result is some(both) { is_joined_op(self, next, both) }

  (:splice(at, earlier), :splice(same, later)) = (self, next) else return none
  if same == at { :splice(at, Frozen.of(try earlier.joined(later))) } else { none }
}

// Whether some document could have the operation's paths and positions.
internal fn Op.is_possible(self) -> Bool {
  match self {
    :insert(at, _) | :delete(at) => is_possible(at)
    :move(from, to) => is_possible(from) and is_possible(to)
    :set(at, _) | :increment(at, _) => is_possible(at)
    :splice(at, splice) => is_possible(at) and splice.is_possible()
  }
}

pub fn are_possible(ops: [Op]) -> Bool { ops.all(op => op.is_possible()) }
