// The bookkeeping for a central server, which puts everyone's operations in one order. It does no
// input or output of its own.

import json { Json }
import ./batch { Batch, Dropped }
import ./depth { apply_all_within_limit }
import ./document { ApplyError, apply_all }
import ./erased { Erased, erased_by }
import ./idle { finished }
import ./merge { rebase, rebased }
import ./messages { Commit, Snapshot, Submission }
import ./note { Noted, final_ops, noted, without_idle, written_notes }
import ./op { Op, are_possible }
import ./proof/meaning { applied_all, erases }
import ./proof/nesting { goes_too_deep, is_no_deeper }
import ./proof/node { Node }
import ./proof/view { view }
import ./value { Value }

// The history has the latest commits, and ends with the one that made `revision`.
pub type Server { pub readonly document: Value, pub readonly revision: Size, history: List<Commit> }
  where history.size <= revision
  claim are_numbered_after(@revision - @history.size, @history)
  claim every commit in @history { are_possible(commit.ops) }

// The answer to a submission. If `is_repeat`, the commit was made earlier and nothing has changed.
// Otherwise `erased` has what each of its deletes, sets and splices took out of the document.
pub data Receipt is Json {
  commit: Commit,
  dropped: List<Dropped>,
  is_repeat: Bool,
  erased: List<Erased> = [],
}

pub type ServerError =
  | future_revision
  | forgotten_revision
  | out_of_turn
  | impossible_index
  | too_deep
  | does_not_apply(ApplyError)

pub ServerError is Shown {
  fn text(self) -> Text {
    match self {
      :future_revision => "the server hasn't reached that revision"
      :forgotten_revision => "the server's history doesn't go back to that revision"
      :out_of_turn => "this client's id has another commit that it hasn't seen"
      :impossible_index => "no list is long enough for that index"
      :too_deep => ApplyError.too_deep.message
      :does_not_apply(error) => "an operation doesn't fit the document: {error}"
    }
  }
}

pub fn Server.new(take document: Value) -> Server { Server { document, revision: 0, history: [] } }

// Carries on after a restart, from a snapshot and the commits that were made after it.
pub fn Server.resume(take snapshot: Snapshot, take commits: List<Commit>) -> Server
    fails ServerError {
  spec start = view((old snapshot).document)
  spec first = (old snapshot).revision

  claim succeeds
    == (are_numbered_after(first, old commits) and replayed(start, old commits) is not none)
  claim if succeeds {
    some(view(result.document)) == replayed(start, old commits)
      and result.revision == first + (old commits).size
      and result.history == old commits
  }

  var server = Server { document: snapshot.document, revision: snapshot.revision, history: [] }
  for done, commit in take commits {
    invariant replayed(start, server.history) == some(view(server.document))

    proof replaying_in_stages(start, old commits, done + 1)
    if commit.revision > server.revision + 1 { fail :future_revision }
    if commit.revision <= server.revision { fail :forgotten_revision }

    // The limit on depth is only for new commits, so that whatever was saved still opens.
    apply_all(edit server.document, commit.ops) catch error { fail :does_not_apply(error) }
    server.record(commit)
  }

  server
}

// Returns what a new client starts from.
pub fn Server.snapshot(self) -> Snapshot { Snapshot { revision: @revision, document: @document } }

// Transforms a submission past the commits that its author hadn't seen, which have priority, and
// applies what's left. The commit should then go to every client, including its author.
pub fn Server.submit(edit self, submission: Submission) -> Receipt fails ServerError {
  claim if succeeds and not result.is_repeat {
    applied_all(view(old @document), result.commit.ops) == some(view(@document))
      and are_possible(result.commit.ops)
      and @history == old @history + [result.commit]
      and @revision == old @revision + 1
      and result.commit.revision == @revision
      and result.commit.client == submission.client
  } else {
    self == old self
  }

  // Whatever is deleted, overwritten or spliced out is in the receipt, whole, and just the first
  // time.
  claim if succeeds {
    erases(
      view(old @document),
      if result.is_repeat { [] } else { result.commit.ops },
      result.erased,
    )
  }

  // The document never gets deeper than 1,000 steps, or than it already was.
  claim every steps: Int {
    if steps >= 1000 and is_no_deeper(view(old @document), steps) {
      is_no_deeper(view(@document), steps)
    }
  } by {
    if succeeds and not result.is_repeat {
      nesting.run_keeps_depth(view(old @document), result.commit.ops, steps)
    }
  }

  // It's never committed if its author has a commit that came after its base.
  claim if succeeds and not result.is_repeat {
    (old self).remembers(submission.base)
      and every commit in (old self).since(submission.base) { commit.client != submission.client }
  }

  // The commit is the submission, as it's transformed past what others committed before it.
  claim if succeeds {
    result.commit.client == submission.client
      and result.commit.sequence == submission.sequence
      and result.commit.ops == (old self).expected_ops(submission)
      and (old self).earlier_commit(submission)
        == if result.is_repeat { some(result.commit) } else { none }
  }

  claim if succeeds and not result.is_repeat {
    result.commit.notes == written_notes(without_idle((old self).expected_run(submission)))
  }

  // A repeat is answered, and so is a new submission that fit the document at its base, unless its
  // commit would be too deep.
  claim if are_possible(submission.ops) and (old self).remembers(submission.base) {
    if (old self).earlier_commit(submission) is some(commit) {
      succeeds
        == (commit.sequence == submission.sequence
          and commit.ops == (old self).expected_ops(submission))
    } else if goes_too_deep(view(old @document), (old self).expected_ops(submission)) {
      fails :too_deep
    } else {
      every base: Node {
        if (old self).had(submission.base, base) and applied_all(base, submission.ops) is not none {
          succeeds
        }
      }
    }
  } else {
    fails
  }

  if not are_possible(submission.ops) { fail :impossible_index }

  // A client waits for each commit of its own before it submits again. So if this is a repeat, its
  // commit is among those that the client hadn't seen, and we need no table of clients.
  missed = @commits_after(submission.base)
  own_at = missed.find_where(commit => commit.client == submission.client) else missed.size
  batch = as_committed(submission, missed[..own_at])
  if missed.get(own_at) is some(own) {
    if own.sequence != submission.sequence or own.ops != batch.ops() { fail :out_of_turn }
    return Receipt { commit: own, dropped: batch.dropped_ops(), is_repeat: true }
  }

  commit = Commit {
    revision: @revision + 1,
    client: submission.client,
    sequence: submission.sequence,
    ops: batch.ops(),
    notes: batch.notes(),
  }

  undos = apply_all_within_limit(edit @document, commit.ops) catch error {
    fail if error is :too_deep { :too_deep } else { :does_not_apply(error) }
  }

  erased = erased_by(undos)
  @record(commit)
  Receipt { commit, dropped: batch.dropped_ops(), is_repeat: false, erased }
}

// Returns what a submission comes to, if these are all the commits that go before it.
fn as_committed(submission: Submission, commits: [Commit]) -> Batch {
  spec run = noted(submission.ops, submission.notes, none)

  claim result.run() == without_idle(rebased_past(commits, run))
  claim every base: Node {
    if replayed(base, commits) is some(now) and applied_all(base, submission.ops) is not none {
      applied_all(now, result.op_list()) is not none
    }
  }

  var batch = Batch.of(submission.ops, submission.notes)
  for done, commit in commits {
    invariant batch.run() == rebased_past(commits[..done], run)
    invariant every base: Node {
      if replayed(base, commits[..done]) is some(now)
          and applied_all(base, submission.ops) is not none {
        applied_all(now, batch.op_list()) is not none
      }
    }

    var committed = Batch.of(commit.ops, commit.notes, commit.revision)
    rebase(edit batch, edit committed)
  }

  finished(batch)
}

// Returns the commits that a client at this revision has yet to see.
pub fn Server.commits_after(self, revision: Size) -> [Commit] fails ServerError {
  claim succeeds == @remembers(revision)
  claim if succeeds {
    result == @since(revision) and are_numbered_after(revision, result)
  }

  if revision > @revision { fail :future_revision }
  missed = @revision - revision
  if missed > @history.size { fail :forgotten_revision }
  @history.last_items(missed)
}

// Frees the commits up to this revision. A client that's further behind has to start again from a
// snapshot, so pass the revision of the slowest one that you mean to wait for.
pub fn Server.forget_through(edit self, revision: Size) fails ServerError {
  claim fails == (revision > old @revision)
  claim if fails {
    self == old self
  } else {
    @document == old @document
      and @revision == old @revision
      and @history == (old self).since(revision)
  }

  if revision > @revision { fail :future_revision }
  kept = @revision - revision
  if kept < @history.size { @history.remove_range(0, @history.size - kept) }
}

// Adds a commit that the document already has to the history.
fn Server.record(edit self, take commit: Commit) {
  proved require commit.revision == @revision + 1, are_possible(commit.ops)

  @revision += 1
  @history.push(commit)
}

// Whether the history has all the commits that came after a revision.
internal spec fn Server.remembers(self, revision: Int) -> Bool {
  @revision - @history.size <= revision <= @revision
}

// Whether the document could have been this one at a revision.
internal spec fn Server.had(self, revision: Int, document: Node) -> Bool {
  @remembers(revision) and replayed(document, @since(revision)) == some(view(@document))
}

// The first commit by a submission's author after its base.
internal spec fn Server.earlier_commit(self, submission: Submission) -> Commit? {
  missed = @since(submission.base)
  missed.get(count_before(submission.client, missed))
}

internal spec fn Server.expected_ops(self, submission: Submission) -> [Op] {
  final_ops(@expected_run(submission))
}

internal spec fn Server.expected_run(self, submission: Submission) -> [Noted] {
  missed = @since(submission.base)
  run = noted(submission.ops, submission.notes, none)
  rebased_past(missed[..count_before(submission.client, missed)], run)
}

// How many commits come before a client's first.
pub spec fn count_before(client: Text, commits: [Commit]) -> Int {
  claim 0 <= result <= commits.size
  claim result == commits.size or commits[result].client == client
  claim every at in 0..result { commits[at].client != client }

  commits.find_where(commit => commit.client == client) else commits.size
}

// What a run of operations becomes after each of some commits in turn.
pub spec fn rebased_past(commits: [Commit], run: [Noted]) -> [Noted] {
  last = commits.last() else return run
  rebased(
    noted(last.ops, last.notes, last.revision),
    rebased_past(commits[..commits.size - 1], run),
  )
}

// The commits in the history that came after a revision.
internal spec fn Server.since(self, revision: Int) -> [Commit] {
  @history[@history.size - (@revision - revision).clamp(0, @history.size)..]
}

pub spec fn are_numbered_after(revision: Int, commits: [Commit]) -> Bool {
  every at, commit in commits { commit.revision == revision + at + 1 }
}

// Returns the tree after some commits, or none if they don't fit.
pub spec fn replayed(before: Node?, commits: [Commit]) -> Node? {
  last = commits.last() else return before
  applied_all(replayed(before, commits[..commits.size - 1]), last.ops)
}

pub proof fn replaying_in_stages(before: Node?, commits: [Commit], count: Int) {
  require 0 <= count <= commits.size
  claim replayed(before, commits) == replayed(replayed(before, commits[..count]), commits[count..])
  claim if replayed(before, commits[..count]) is none { replayed(before, commits) is none }
}

pub proof fn rebasing_in_stages(commits: [Commit], run: [Noted], count: Int) {
  require 0 <= count <= commits.size
  claim rebased_past(commits, run)
    == rebased_past(commits[count..], rebased_past(commits[..count], run))
}
