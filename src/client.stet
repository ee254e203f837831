// One person's copy of a document. Edits show at once, and are rewritten as commits come in. It
// does no input or output of its own.

import ./batch { Batch, Dropped, are_overridden_in }
import ./depth { apply_within_limit }
import ./document { ApplyError, apply_all }
import ./idle { finished }
import ./merge { rebase, rebased }
import ./messages { Commit, Snapshot, Submission }
import ./note { Noted, final_ops, noted }
import ./op { Op, are_possible }
import ./proof/joining { has_taken }
import ./proof/meaning { applied, applied_all }
import ./proof/nesting { is_too_deep }
import ./proof/node { Node }
import ./proof/view { view }
import ./value { Value }

// The document is the server's at `revision`, followed by what's been sent, and then what's
// waiting.
pub type Client {
  id: Text,
  pub readonly document: Value,
  pub readonly revision: Size,

  // Only one submission is sent at a time, so that each is based on a document that the server had.
  sent: Batch? = none,
  waiting: Batch = Batch.empty(),
  confirmed_submissions: Size = 0,
  edits_made: Size = 0,
}

// What a commit did to a client: the operations that changed its document, those of its own that
// can't be made any more, and those of the commit that its unconfirmed edits undo.
pub data Update {
  applied: List<Op> = [],
  dropped: List<Dropped> = [],
  overridden: List<Dropped> = [],
}

pub type ClientError = missed_commits | id_in_use | impossible_index | does_not_apply(ApplyError)

pub ClientError is Shown {
  fn text(self) -> Text {
    match self {
      :missed_commits => "there are earlier commits that this client hasn't received"
      :id_in_use => "a commit has this client's id, but isn't what it sent"
      :impossible_index => "a commit has an index that no list is long enough for"
      :does_not_apply(error) => "a commit doesn't fit this client's document: {error}"
    }
  }
}

// No two Clients of a document may have the same id, so choose a new one after a restart too.
pub fn Client.new(id: Str, take snapshot: Snapshot) -> Client {
  claim result.is_based_on(view(snapshot.document))
  claim result.revision == snapshot.revision and result.sent is none

  Client { id, document: snapshot.document, revision: snapshot.revision }
}

// Makes an edit, and keeps it for the next submission. If it's a splice that carries on from the
// last operation that's waiting, the two are joined. If this fails, nothing changes.
pub fn Client.apply(edit self, op: Op) fails ApplyError {
  claim (fails :too_deep) == is_too_deep(view(old @document), op)
  claim (fails :too_deep)
    or applied(view(old @document), op) == if succeeds { some(view(@document)) } else { none }
  claim if fails { self == old self }
  claim @revision == old @revision and @in_flight() == (old self).in_flight()
  claim if succeeds { has_taken((old @waiting).op_list(), op, @waiting.op_list()) }
  claim every base: Node {
    if (old self).is_based_on(base) { @is_based_on(base) }
  } by {
    if succeeds {
      spec with_sent = applied_all(base, if @sent is some(sent) { sent.op_list() } else { [] })
      joining.same_run(with_sent, (old @waiting).op_list(), op, @waiting.op_list())
    }
  }

  _ = apply_within_limit(edit @document, op)
  @waiting.push_or_join(@edits_made, op)
  @edits_made += 1
}

// Returns the edits to send now. That's none if there aren't any, or if the last submission's
// commit hasn't come back yet, so ask again after each edit and each commit.
pub fn Client.next_submission(edit self) -> Submission? {
  claim (result is not none) == (old @sent is none and not (old @waiting).is_empty())
  claim if result is some(submission) { @awaits(submission) } else { self == old self }
  claim every base: Node {
    if (old self).is_based_on(base) { @is_based_on(base) }
  }

  if @sent is not none or @waiting.is_empty() { return none }
  @sent = replace(edit @waiting, Batch.empty())
  @unconfirmed_submission()
}

// Returns the submission whose commit hasn't come back. It's always safe to send it again.
pub fn Client.unconfirmed_submission(self) -> Submission? {
  claim if result is some(submission) { @awaits(submission) } else { @in_flight() is none }

  sent = try @sent
  Submission {
    client: @id,
    sequence: @confirmed_submissions,
    base: @revision,
    ops: sent.ops(),
    notes: sent.notes(),
  }
}

// Whether every edit has been committed or dropped.
pub fn Client.is_settled(self) -> Bool {
  claim result == (@in_flight() is none and @waiting.op_list().size == 0)
  claim every base: Node {
    if result and @is_based_on(base) { view(@document) == base }
  }

  @sent is none and @waiting.is_empty()
}

// Takes in the server's next commit. One that's been received before is ignored. If this fails,
// nothing changes.
pub fn Client.receive(edit self, commit: Commit) -> Update fails ClientError {
  claim if fails or commit.revision <= old @revision { self == old self }
  claim if succeeds {
    applied_all(view(old @document), result.applied) == some(view(@document))
  }

  // The client keeps up with the server, whatever edits of its own it has.
  claim every base: Node {
    if (old self).is_based_on(base)
        and commit.revision == old @revision + 1
        and are_possible(commit.ops)
        and applied_all(base, commit.ops) is some(next) {
      if succeeds {
        @is_based_on(next) and @revision == commit.revision
      } else {
        commit.client == @id
      }
    }
  }

  // It rewrites what it has sent just as the server will, and accepts just that as its own commit.
  claim if (old self).in_flight() is some(sent)
      and commit.revision == old @revision + 1
      and are_possible(commit.ops) {
    if commit.client == sent.client {
      succeeds == (commit.sequence == sent.sequence and commit.ops == final_ops(sent.run))
        and (fails or @in_flight() is none)
    } else {
      fails
        or @in_flight() == InFlight {
          ..sent,
          run: rebased(noted(commit.ops, commit.notes, commit.revision), sent.run),
        }
    }
  }

  claim if succeeds { @revision == max(old @revision, commit.revision) }

  // An operation is only reported as overridden the first time that another person's commit comes.
  claim if succeeds {
    are_overridden_in(result.overridden, commit.ops)
      and (result.overridden.is_empty()
        or (commit.revision > old @revision and commit.client != @id))
  }

  if commit.revision <= @revision { return Update {} }
  if commit.revision > @revision + 1 { fail :missed_commits }
  if not are_possible(commit.ops) { fail :impossible_index }

  update = if commit.client == @id { @confirm(commit) } else { @merge(commit) }
  @revision = commit.revision
  update
}

// The server transformed our submission just as we did, so the document has this commit already.
fn Client.confirm(edit self, commit: Commit) -> Update fails ClientError {
  sent = finished(@sent else fail :id_in_use)
  is_ours = commit.sequence == @confirmed_submissions and sent.ops() == commit.ops
  if not is_ours { fail :id_in_use }

  @sent = none
  @confirmed_submissions += 1
  Update { dropped: sent.dropped_ops() }
}

fn Client.merge(edit self, commit: Commit) -> Update fails ClientError {
  claim if succeeds and (old self).in_flight() is some(sent) {
    @in_flight() == InFlight {
      ..sent,
      run: rebased(noted(commit.ops, commit.notes, commit.revision), sent.run),
    }
  }

  claim every base: Node {
    if (old self).is_based_on(base) and applied_all(base, commit.ops) is some(next) {
      succeeds and @is_based_on(next)
    }
  }

  claim if succeeds { are_overridden_in(result.overridden, commit.ops) }

  // These are copies, so that nothing has changed if the commit turns out not to fit.
  var sent = copy @sent, waiting = copy @waiting, dropped = List<Dropped>()
  var incoming = Batch.of(commit.ops, commit.notes, commit.revision)
  if edit sent is some(batch) {
    rebase(edit batch, edit incoming)
    dropped = batch.take_dropped()
  }

  rebase(edit waiting, edit incoming, earlier: sent)
  dropped.append(waiting.take_dropped())
  incoming = finished(incoming)
  changes = incoming.ops()
  apply_all(edit @document, changes) catch error { fail :does_not_apply(error) }

  @sent = sent
  @waiting = waiting
  Update { applied: changes, dropped, overridden: incoming.overridden_ops() }
}

// Whether the document is this one, followed by the edits that the server hasn't confirmed.
internal spec fn Client.is_based_on(self, base: Node) -> Bool {
  sent_ops = if @sent is some(sent) { sent.op_list() } else { [] }
  applied_all(base, sent_ops) is some(with_sent)
    and applied_all(with_sent, @waiting.op_list()) == some(view(@document))
}

// What a client has sent, as it would send it now.
pub spec data InFlight { client: Text, sequence: Int, run: List<Noted> }

internal spec fn Client.in_flight(self) -> InFlight? {
  InFlight { client: @id, sequence: @confirmed_submissions, run: (try @sent).run() }
}

internal spec fn Client.awaits(self, submission: Submission) -> Bool {
  submission.base == @revision
    and @in_flight() == InFlight {
      client: submission.client,
      sequence: submission.sequence,
      run: noted(submission.ops, submission.notes, none),
    }
}
