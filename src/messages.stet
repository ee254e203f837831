// What the server and its clients send to each other.

import json { Json }
import ./note { Note }
import ./op { Op }
import ./value { Value }

// The document after some number of commits.
pub data Snapshot is Json { revision: Size, document: Value }

// Operations that a client made on the document at revision `base`. `sequence` counts that client's
// submissions, so that the server can tell when one is repeated. Here and in a commit, `notes` has
// one for each operation, or is empty if they're all blank.
pub data Submission {
  client: Text,
  sequence: Size,
  base: Size,
  ops: List<Op>,
  notes: List<Note> = [],
}

pub Submission is Json { omits_defaults = true }

// A submission as the server applied it, which took the document to `revision`.
pub data Commit {
  revision: Size,
  client: Text,
  sequence: Size,
  ops: List<Op>,
  notes: List<Note> = [],
}

pub Commit is Json { omits_defaults = true }
