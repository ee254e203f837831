// What an operation has to remember about the merges that it has been through. A submission and a
// commit carry a note for each operation, so that the server and every client rewrite it alike.
//
// A note only decides which of two edits gives way. The copies agree whatever it says.

import json { Json }
import ./op { Op }
import ./path { Path, is_below, is_within, max_index }

pub data Note {
  // Nobody wrote this operation. It clears up after one that was dropped.
  is_repair: Bool = false,

  // For a repair that takes a move back, what's about to be erased after it.
  doom: Doom? = none,

  // For a delete or a set, whether a repair already deletes a value that was moved out of it.
  has_caught: Bool = false,
}

pub Note is Json { omits_defaults = true }

// The value at this path is going to be erased, once some values have been rescued from it. Those
// are all at least `depth` steps down, so anything that's put no further down goes with it.
pub data Doom is Json { at: Path, depth: Size = max_index }

// Returns the doom of the same value after an operation, unless that erases it first.
pub fn Doom.after(self, op: Op) -> Doom? {
  at = try op.follow(@at)
  match op {
    :set(same, _) if same == at => none
    :move(_, to) if is_below(to, at) => Doom { at, depth: min(@depth, to.size - at.size) }
    else => Doom { at, depth: @depth }
  }
}

// Whether an operation moves a value from outside to somewhere that's sure to be erased.
pub fn Doom.strands(self, op: Op) -> Bool {
  :move(from, to) = op else return false
  at = op.follow(@at) else return false
  is_below(to, at) and to.size - at.size <= @depth and not is_within(from, @at)
}

// An operation and its note, for claims.
pub spec data Noted { op: Op, note: Note }

// A message leaves out its notes if they're all blank.
pub spec fn noted(ops: [Op], notes: [Note]) -> [Noted] {
  range_list(0, ops.size).map(at => Noted { op: ops[at], note: notes.get(at) else Note {} })
}

pub spec fn bare(run: [Noted]) -> [Op] { run.map(each => each.op) }
