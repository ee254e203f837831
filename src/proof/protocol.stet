// The laws that tie a server to its clients, each as a function that makes the real calls and is
// proved to return true.

import ../client { Client, InFlight }
import ../document { apply_all }
import ../messages { Commit, Snapshot, Submission }
import ../note { noted }
import ../op { Op }
import ../server as servers { Server, are_numbered_after, rebased_past, replayed }
import ../value { Value }
import ./meaning { applied_all }
import ./view { view }

// The client has a document that the server had, and then its own edits. It has sent some of them,
// and none of the commits that it has yet to see is its own.
spec fn is_waiting(client: Client, server: Server, base: Value) -> Bool {
  client.is_based_on(view(base))
    and server.had(client.revision, view(base))
    and client.in_flight() is some(sent)
    and every commit in server.since(client.revision) { commit.client != sent.client }
}

// However far behind a client is, its submission is accepted, unless its commit would be too deep.
// It can then take in every commit, and the last is the one that it expects. If it sends the
// submission again along the way, on a later base, then that gives the same commit if it arrives
// first, and is a repeat if it doesn't.
pub fn a_submission_is_confirmed(take server: Server, take client: Client, base: Value) -> Bool {
  proved require is_waiting(client, server, base)
  claim result

  before = copy server
  submission = client.unconfirmed_submission() else return false
  missed = before.commits_after(submission.base) catch _ { return false }
  if not fits(base, submission) { return false }
  commit = (server.submit(submission) catch error { return error is :too_deep }).commit

  spec run = noted(submission.ops, submission.notes, none)
  var seen = copy base
  for done, other in missed {
    invariant client.revision == submission.base + done and client.is_based_on(view(seen))
    invariant replayed(view(base), missed[..done]) == some(view(seen))
    invariant client.in_flight() == InFlight {
      client: submission.client,
      sequence: submission.sequence,
      run: rebased_past(missed[..done], run),
    }

    proof servers.replaying_in_stages(view(base), missed, done + 1)
    apply_all(edit seen, other.ops) catch _ { return false }
    _ = client.receive(other) catch _ { return false }

    again = client.unconfirmed_submission() else return false
    if not fits(seen, again) { return false }
    proof servers.rebasing_in_stages(missed, run, done + 1)
    prove before.since(again.base) == missed[done + 1..]
    prove server.since(again.base) == missed[done + 1..] + [commit]
    prove before.expected_run(again) == before.expected_run(submission)
    prove before.expected_ops(again) == commit.ops
    prove server.expected_ops(again) == commit.ops
    prove before.earlier_commit(again) is none
    prove server.earlier_commit(again) == commit
    prove before.had(again.base, view(seen))
    if answer(copy before, again) != (commit, false)
        or answer(copy server, again) != (commit, true) {
      return false
    }
  }

  _ = client.receive(commit) catch _ { return false }
  proof if view(client.document) == view(server.document) {
    view.view_loses_nothing(client.document, server.document)
  }

  client.revision == server.revision
    and client.unconfirmed_submission() is none
    and (client.document == server.document or not client.is_settled())
}

// What fits a real document has no impossible index, which a Node alone doesn't show.
fn fits(document: Value, submission: Submission) -> Bool {
  var changed = copy document
  apply_all(edit changed, submission.ops) catch _ { return false }
  true
}

// Returns the commit that a server would answer with, and whether that would be a repeat.
fn answer(take server: Server, submission: Submission) -> (Commit, Bool)? {
  receipt = server.submit(submission) catch _ { return none }
  (receipt.commit, receipt.is_repeat)
}

// However a client joins its edits, what it submits does just what they do one by one.
pub fn joining_changes_nothing(document: Value, edits: [Op]) -> Bool {
  claim result

  var client = Client.new("", Snapshot { revision: 0, document })
  for done, op in edits {
    invariant client.is_based_on(view(document)) and client.in_flight() is none
    invariant applied_all(view(document), edits[..done]) == some(view(client.document))

    client.apply(op) catch _ { return true }
  }

  var one_by_one = copy document, joined = copy document
  apply_all(edit one_by_one, edits) catch _ { return false }
  if client.next_submission() is some(submission) {
    apply_all(edit joined, submission.ops) catch _ { return false }
  }

  proof view.view_loses_nothing(joined, one_by_one)
  joined == one_by_one
}

// What can happen to a server. It saves each new commit, and sometimes a snapshot.
pub type Event = submit(Submission) | forget_through(Size) | save_snapshot | restart

// Once a submission is committed, nothing that its author sent before seeing that commit is ever
// committed, whatever has happened to the server since. A restart always succeeds, and loses
// nothing.
pub fn a_submission_counts_once(
  take server: Server,
  submission: Submission,
  events: [Event],
) -> Bool {
  claim result

  var saved = server.snapshot()
  receipt = server.submit(submission) catch _ { return true }
  if receipt.is_repeat { return true }

  commit = receipt.commit
  var log: List<Commit> = [commit]
  for event in events {
    invariant server.revision == saved.revision + log.size
      and are_numbered_after(saved.revision, log)
    invariant replayed(view(saved.document), log) == some(view(server.document))
    invariant saved.revision >= commit.revision
      or log[commit.revision - saved.revision - 1] == commit
    invariant if server.remembers(commit.revision - 1) {
      server.since(commit.revision - 1)[0] == commit
    }

    match event {
      :submit(later) => {
        next = server.submit(later) catch _ { continue }
        if next.is_repeat { continue }
        if later.client == submission.client and later.base < commit.revision { return false }
        log.push(next.commit)
      }
      :forget_through(revision) => server.forget_through(revision) catch _ {}
      :save_snapshot => {
        saved = server.snapshot()
        log.clear()
      }
      :restart => {
        resumed = Server.resume(copy saved, copy log) catch _ { return false }
        proof view.view_loses_nothing(resumed.document, server.document)
        if resumed.snapshot() != server.snapshot() { return false }
        server = resumed
      }
    }
  }

  true
}
