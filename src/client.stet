// One person's copy of a document. Edits show at once, and are rewritten as commits come in. It
// does no input or output of its own.

import ./batch { Batch, Dropped, transform_batches }
import ./messages { Commit, Snapshot, Submission }
import ./op { ApplyError, Op, apply, apply_all }
import ./value { Value }

// The document is the server's at `revision`, followed by what's been sent, and then what's
// waiting.
pub type Client {
  id: Text,
  pub readonly document: Value,
  pub readonly revision: Size,

  // Only one submission is sent at a time, so that each is based on a document that the server had.
  sent: Batch? = none,
  waiting: Batch = Batch.empty(),
  confirmed_submissions: Size = 0,
  edits_made: Size = 0,
}

// What a commit did to a client: the operations that changed its document, and those of its own
// that can't be made any more.
pub data Update { applied: List<Op> = [], dropped: List<Dropped> = [] }

pub type ClientError = missed_commits | id_in_use | does_not_apply(ApplyError)

pub ClientError is Shown {
  fn text(self) -> Text {
    match self {
      :missed_commits => "there are earlier commits that this client hasn't received"
      :id_in_use => "a commit has this client's id, but isn't what it sent"
      :does_not_apply(error) => "a commit doesn't fit this client's document: {error}"
    }
  }
}

// No two Clients of a document may have the same id, so choose a new one after a restart too.
pub fn Client.new(id: Str, take snapshot: Snapshot) -> Client {
  Client { id, document: snapshot.document, revision: snapshot.revision }
}

// Makes an edit, and keeps it for the next submission. If it fails, nothing changes.
pub fn Client.apply(edit self, op: Op) fails ApplyError {
  _ = apply(edit @document, op)
  @waiting.push(@edits_made, op)
  @edits_made += 1
}

// Returns the edits to send now. That's none if there aren't any, or if the last submission's
// commit hasn't come back yet, so ask again after each edit and each commit.
pub fn Client.next_submission(edit self) -> Submission? {
  if @sent is not none or @waiting.is_empty() { return none }
  @sent = replace(edit @waiting, Batch.empty())
  @unconfirmed_submission()
}

// Returns the submission whose commit hasn't come back. It's always safe to send it again.
pub fn Client.unconfirmed_submission(self) -> Submission? {
  ops = (try @sent).ops()
  Submission { client: @id, sequence: @confirmed_submissions, base: @revision, ops }
}

// Whether every edit has been committed or dropped.
pub fn Client.is_settled(self) -> Bool { @sent is none and @waiting.is_empty() }

// Takes in the server's next commit. One that's been received before is ignored. If this fails,
// nothing changes.
pub fn Client.receive(edit self, commit: Commit) -> Update fails ClientError {
  if commit.revision <= @revision { return Update {} }
  if commit.revision > @revision + 1 { fail :missed_commits }

  update = if commit.client == @id { @confirm(commit) } else { @merge(commit.ops) }
  @revision = commit.revision
  update
}

// The server transformed our submission just as we did, so the document has this commit already.
fn Client.confirm(edit self, commit: Commit) -> Update fails ClientError {
  is_ours = commit.sequence == @confirmed_submissions and @sent?.ops() == commit.ops
  if not is_ours { fail :id_in_use }

  @sent = none
  @confirmed_submissions += 1
  Update {}
}

fn Client.merge(edit self, ops: [Op]) -> Update fails ClientError {
  // These are copies, so that nothing has changed if the commit turns out not to fit.
  var incoming = Batch.of(ops), sent = @sent else Batch.empty(), waiting = copy @waiting
  transform_batches(edit incoming, edit sent)
  transform_batches(edit incoming, edit waiting)
  applied = incoming.ops()
  apply_all(edit @document, applied) catch error { fail :does_not_apply(error) }

  dropped = sent.take_dropped() + waiting.take_dropped()
  if @sent is not none { @sent = sent }
  @waiting = waiting
  Update { applied, dropped }
}
