// What an operation has to remember about the merges that it has been through. A submission and a
// commit carry a note for each operation, so that the server and every client rewrite it alike.
//
// A note only decides which of two edits gives way. The copies agree whatever it says.

import json { Json }
import ./op { Op }

pub data Note {
  // Nobody wrote this operation. It clears up after one that was dropped.
  is_repair: Bool = false,
}

pub Note is Json { omits_defaults = true }

// An operation and its note, for claims.
pub spec data Noted { op: Op, note: Note }

// A message leaves out its notes if they're all blank.
pub spec fn noted(ops: [Op], notes: [Note]) -> [Noted] {
  range_list(0, ops.size).map(at => Noted { op: ops[at], note: notes.get(at) else Note {} })
}

pub spec fn bare(run: [Noted]) -> [Op] { run.map(each => each.op) }
