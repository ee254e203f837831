// Operational transformation for nested maps and lists. It rewrites concurrent inserts, deletes,
// moves, sets, increments and splices so that both orders give the same document, and has the
// bookkeeping for a central server and its clients. README.md says how conflicts are settled.

pub module

import ./src/batch
import ./src/client
import ./src/document as documents
import ./src/erased
import ./src/fields
import ./src/merge
import ./src/messages
import ./src/note
import ./src/op
import ./src/path
import ./src/server
import ./src/splice as splices
import ./src/transform as pairs
import ./src/value

pub type Value = value.Value
pub type Fields = fields.Fields<Value>
pub type Fraction = value.Fraction

pub type Step = path.Step
pub type Path = path.Path
pub type ChildPath = path.ChildPath

pub type Op = op.Op
pub type Splice = splices.Splice
pub type Stretch = splices.Stretch
pub type Cursor = op.Cursor
pub type ApplyError = documents.ApplyError

// These build each kind of Op. Use them in place of its cases, which hold their values frozen.

pub fn insert(take at: ChildPath, take new: Value) -> Op { :insert(at, Frozen.of(new)) }
pub fn delete(take at: ChildPath) -> Op { :delete(at) }
pub fn move(take from: ChildPath, take to: ChildPath) -> Op { :move(from, to) }
pub fn set(take at: Path, take new: Value) -> Op { :set(at, Frozen.of(new)) }
pub fn increment(take at: Path, amount: Int) -> Op { :increment(at, amount) }

// Removes `count` characters of a text from `position` on, and adds a text there. A character is a
// Unicode code point.
pub fn splice(take at: Path, position: Size, count: Size, take added: Text) -> Op {
  :splice(at, Frozen.of(Splice.of(position, count, added)))
}

// Changes a document by one operation. If that fails, the document is as it was.
pub fn apply(edit document: Value, operation: Op) fails ApplyError {
  _ = documents.apply(edit document, operation)
}

// Changes a document by several operations in turn. If one fails, the document is as it was.
pub fn apply_all(edit document: Value, ops: [Op]) fails ApplyError {
  documents.apply_all(edit document, ops)
}

pub type Transformed = pairs.Transformed
pub type Reason = pairs.Reason

// An operation has an index, a position or a count over 2^48, so it wasn't made on any document.
pub type TransformError = impossible_index

pub TransformError is Shown {
  fn text(self) -> Text { "no list is long enough for that index" }
}

// Takes two operations that were made on the same document. Returns `first` as it should be applied
// after `second`, and `second` as it should be applied after `first`. If they compete, `first`
// wins.
pub fn transform(first: Op, second: Op) -> (Transformed, Transformed) fails TransformError {
  claim fails == not op.are_possible([first, second])
  claim never panics except ["deep values"]

  if not op.are_possible([first, second]) { fail :impossible_index }
  pairs.transform(first, second)
}

pub type Batch = batch.Batch
pub type Dropped = batch.Dropped

// Like `transform`, for two runs of operations that each start from the same document.
pub fn transform_all(first: [Op], second: [Op]) -> (Batch, Batch) fails TransformError {
  claim fails == not (op.are_possible(first) and op.are_possible(second))
  claim terminates

  if not (op.are_possible(first) and op.are_possible(second)) { fail :impossible_index }
  merge.transform_runs(first, second)
}

pub type Snapshot = messages.Snapshot
pub type Submission = messages.Submission
pub type Commit = messages.Commit
pub type Note = note.Note

pub type Server = server.Server
pub type Receipt = server.Receipt
pub type Erased = erased.Erased
pub type ServerError = server.ServerError

pub type Client = client.Client
pub type Update = client.Update
pub type ClientError = client.ClientError
