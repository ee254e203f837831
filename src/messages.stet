// What the server and its clients send to each other.

import ./op { Op }
import ./value { Value }

// The document after some number of commits.
pub data Snapshot { revision: Size, document: Value }

// Operations that a client made on the document at revision `base`. `sequence` counts that client's
// submissions, so that the server can tell when one is repeated.
pub data Submission { client: Text, sequence: Size, base: Size, ops: List<Op> }

// A submission as the server applied it, which took the document to `revision`.
pub data Commit { revision: Size, client: Text, sequence: Size, ops: List<Op> }
