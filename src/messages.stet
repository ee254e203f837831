// What the server and its clients send to each other.

import json { Json }
import ./op { Op }
import ./value { Value }

// The document after some number of commits.
pub data Snapshot is Json { revision: Size, document: Value }

// Operations that a client made on the document at revision `base`. `sequence` counts that client's
// submissions, so that the server can tell when one is repeated.
pub data Submission is Json { client: Text, sequence: Size, base: Size, ops: List<Op> }

// A submission as the server applied it, which took the document to `revision`.
pub data Commit is Json { revision: Size, client: Text, sequence: Size, ops: List<Op> }
