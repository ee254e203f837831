// What an operation has to remember about the merges that it has been through. A submission and a
// commit carry a note for each operation, so that the server and every client rewrite it alike.
// DESIGN.md explains what each part is for.

import json { Json }
import ./op { Op }
import ./path { Path, is_below, is_within, max_index }
import ./standing { Standing }

pub type Note {
  // Nobody wrote this operation. It clears up after one that was dropped.
  internal is_repair: Bool = false,

  // This move was identical to the last repair of its value that it met. See `is_idle`.
  internal matched_repair: Bool = false,

  // For a repair that takes a move back, what's about to be erased after it.
  internal doom: Doom? = none,

  // For a delete or a set, whether a repair already deletes a value that was moved out of it.
  internal has_caught: Bool = false,

  // For a move, or the repair that takes it back, where its value stood in the list that it left.
  internal standing: Standing = Standing {},
}

pub Note is Json {
  omits_defaults = true
  matched_repair as "is_idle"
}

pub Note is Equal

// The value at this path is going to be erased, once some values have been rescued from it. Those
// are all at least `depth` steps down, so anything that's put no further down goes with it.
pub data Doom is Json { at: Path, depth: Size = max_index }

// Returns the doom of the same value after an operation, unless that erases it first.
pub fn Doom.after(self, op: Op) -> Doom? {
  at = try op.follow(@at)
  match op {
    :set(same, _) if same == at => none
    :move(_, to) if is_below(to, at) => Doom { at, depth: min(@depth, to.size - at.size) }
    else => Doom { at, depth: @depth }
  }
}

// Whether an operation moves a value from outside to somewhere that's sure to be erased.
pub fn Doom.strands(self, op: Op) -> Bool {
  :move(from, to) = op else return false
  at = op.follow(@at) else return false
  is_below(to, at) and to.size - at.size <= @depth and not is_within(from, @at)
}

// Whether a repair has made a move for its author, and nothing has come between since, so that it
// leaves its value where it is. idle.stet says when such a move is done.
pub fn is_idle(op: Op, note: Note) -> Bool {
  note.matched_repair and op is :move(from, to) and from == to
}

// Returns the note on one operation of a message, which leaves them out if they're all blank. A
// commit also has its revision, which gives an id to each edit that hasn't taken one over.
pub fn note_at(notes: [Note], at: Size, revision: Size?) -> Note {
  var note = notes.get(at) else Note {}
  if revision is some(number) and not note.is_repair and note.standing.id is none {
    note.standing.id = (number, at)
  }

  note
}

// An operation and its note, for claims.
pub spec data Noted { op: Op, note: Note }

pub spec fn noted(ops: [Op], notes: [Note], revision: Size?) -> [Noted] {
  range_list(0, ops.size).map(at => Noted { op: ops[at], note: note_at(notes, at, revision) })
}

pub spec fn without_idle(run: [Noted]) -> [Noted] {
  run.filter(each => not is_idle(each.op, each.note))
}

// The operations that a run is committed as.
pub spec fn final_ops(run: [Noted]) -> [Op] { without_idle(run).map(each => each.op) }

pub spec fn written_notes(run: [Noted]) -> [Note] {
  if run.all(each => each.note == Note {}) { [] } else { run.map(each => each.note) }
}
