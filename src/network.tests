// Three people edit through a server that restarts and trims its history, on a network that loses,
// repeats and reorders messages.

import ./audit { Audit, Edit, as_one, mark_dropped }
import ./batch { Batch }
import ./client { Client }
import ./idle { finished }
import ./messages { Commit, Snapshot, Submission }
import ./op { Cursor, Op }
import ./random_edits { Editor, ids, letters }
import ./server { Server }
import ./traced { Effect, Traced }

// One Client, and all that it has done. `cuts` says where in `edits` each submission begins.
data Session {
  client: Client,
  traced: Traced,
  edits: List<Edit> = [],
  cuts: List<Int> = [0],

  // For each edit, the position of the first one that it was joined to, or else its own.
  bursts: List<Int> = [],

  // Where its last splice ended, if that text is still there.
  cursor: Cursor? = none,

  // The server's document at the client's revision, and the ids in the edits that it has
  // overridden.
  confirmed: Traced,
  overridden: List<Int> = [],
}

// Messages wait here, and may be delivered in any order, more than once, or never.
data World {
  editor: Editor,
  types_in_bursts: Bool,
  server: Server,
  sessions: List<Session> = [],
  in_use: List<Int> = [],
  submissions: List<Submission> = [],
  commits: List<Commit> = [],

  // The server has to answer for this revision, and any later one.
  oldest_revision: Size = 0,

  // What's on the server's disk. The log is never trimmed, so that it can be audited.
  start: Snapshot,
  saved: Snapshot,
  log: List<Commit> = [],
}

fn World.new(seed: u64, can_type: Bool, types_in_bursts: Bool) -> World {
  var editor = Editor.new(seed, can_erase: seed % 4 != 0, can_type: can_type)
  server = Server.new(editor.document())
  var world = World {
    editor,
    types_in_bursts,
    server,
    start: server.snapshot(),
    saved: server.snapshot(),
  }

  for _ in 0..3 { world.join() }
  world
}

fn World.join(edit self) {
  var traced = Traced.of(@start.document)
  for op in @log.flat_map(commit => commit.ops) { _ = traced.apply(op) }
  @in_use.push(@sessions.size)
  client = Client.new("{@sessions.size}", @server.snapshot())
  @sessions.push(Session { client, traced, confirmed: traced })
}

fn World.make_edit(edit self, who: Int) {
  edit session = @sessions[who]
  op = if @types_in_bursts and session.cursor is some(cursor) and @editor.below(4) > 0 {
    @editor.keystroke(session.client.document, cursor)
  } else {
    @editor.op(session.client.document)
  }

  before = waiting_ops(session.client)
  session.client.apply(op)
  after = waiting_ops(session.client)

  if before.last() is some(latest) and carries_on(latest, op) {
    expect after.size == before.size and after[..after.size - 1] == before[..before.size - 1]
    last = session.edits.find_last_where(each => each.dropped is none) else panic("it's waiting")
    session.bursts.push(session.bursts[last])
  } else {
    expect after == before + [op]
    session.bursts.push(session.edits.size)
  }

  session.move_cursor(op)
  if op is :splice(at, splice) {
    session.cursor = Cursor { at, position: splice.position + splice.added.char_count() }
  }

  change = session.traced.apply(op)
  session.edits.push(Edit { author: who, revision: session.client.revision, op, change })
}

fn Session.move_cursor(edit self, op: Op) {
  if @cursor is some(cursor) { @cursor = op.follow_cursor(cursor) }
}

// What a client would submit next, if what it has sent were confirmed now.
fn waiting_ops(take client: Client) -> List<Op> {
  if client.unconfirmed_submission() is some(sent) {
    batch = finished(Batch.of(sent.ops, sent.notes))
    _ = client.receive(Commit {
      revision: sent.base + 1,
      client: sent.client,
      sequence: sent.sequence,
      ops: batch.ops(),
    })
  }

  client.next_submission()?.ops else []
}

// The rule for joining, given that an Editor's splices never skip characters.
fn carries_on(latest: Op, op: Op) -> Bool {
  (:splice(at, earlier), :splice(same, new)) = (latest, op) else return false
  end = earlier.position + earlier.added.char_count()
  same == at and new.position <= end <= new.position + new.removed.sum(stretch => stretch.count)
}

// Returns some of the edits, with each burst of keystrokes as one.
fn Session.as_submitted(self, from: Int, to: Int) -> List<Edit> {
  bursts = List.filled_by(to - from, n => from + n).group_by(at => @bursts[at])
  bursts.map((_, burst) => as_one(burst.map(at => @edits[at])))
}

fn Session.next_submission(edit self) -> Submission? {
  submission = try @client.next_submission()
  @cuts.push(@edits.size)
  submission
}

// The only refusal that an honest client can get is for a base that's been forgotten.
fn World.submit(edit self, submission: Submission) {
  ids_before = ids(@server.document)
  letters_before = letters(@server.document)
  receipt = @server.submit(submission) catch :forgotten_revision {
    expect submission.base < @oldest_revision
    return
  }

  // Rule 9. Each number and letter is either still there or in the receipt, and never both.
  ids_after = ids(@server.document) + receipt.erased.flat_map(erased => ids(erased.value))
  expect ids_before.all(id => ids_after.count(same => same == id) == 1)
  letters_after =
    letters(@server.document) + receipt.erased.flat_map(erased => letters(erased.value))
  expect letters_before.all(letter => letters_after.count(same => same == letter) == 1)

  earlier = @log.first_where(commit => {
    commit.client == submission.client and commit.sequence == submission.sequence
  })

  expect earlier == if receipt.is_repeat { some(receipt.commit) } else { none }
  if not receipt.is_repeat { @log.push(receipt.commit) }
  @commits.push(receipt.commit)
}

fn Session.receive(edit self, commit: Commit) {
  is_new = commit.revision > @client.revision
  was_settled = @client.is_settled()
  update = @client.receive(commit) catch :missed_commits { return }
  var applied = List<Effect>()
  for op in update.applied {
    applied.push(@traced.apply(op).effect)
    @move_cursor(op)
  }

  mark_dropped(edit @edits, update.dropped)

  is_own = @edits.first()?.author == commit.client.to_int()
  expect update.overridden.is_empty() or (is_new and not is_own and not was_settled)
  if not is_new { return }

  for index, op in commit.ops {
    change = @confirmed.apply(op)
    effect = change.effect
    is_reported = update.overridden.any(dropped => dropped.index == index)
    if is_reported { @overridden.push(effect.id()) }
    if not is_own {
      expect @is_told_truly(effect, applied.has(effect), is_reported)
    }

    if effect is :splice(_, _, _) {
      expect not change.removed_letters().any(letter => @traced.all_letters().has(letter))
    }
  }
}

// Rule 8. Someone else's edit either happens here or is reported. But this client may already have
// made the same delete or move, as an edit or as a repair, or removed the same letters.
fn Session.is_told_truly(self, effect: Effect, is_applied: Bool, is_reported: Bool) -> Bool {
  match effect {
    :insert(_, _) | :set(_, _) | :increment(_, _, _) => is_applied != is_reported
    :splice(_, _, added) => added.is_empty() or is_applied != is_reported
    :delete(id) => not @traced.has(id)
    :move(id, _) => is_applied
      or @overridden.has(id)
      or @edits.any(each => each.change.effect is :move(same, _) and same == id)
  }
}

fn World.restart(edit self) {
  @server = Server.resume(@saved, @log[@saved.revision..])
  @oldest_revision = @saved.revision
}

fn World.forget_through(edit self, revision: Size) {
  @server.forget_through(revision)
  @oldest_revision = max(@oldest_revision, revision)
}

fn World.take_a_step(edit self) {
  who = @in_use[@editor.below(@in_use.size)]
  match @editor.below(40) {
    0..=11 => @make_edit(who)
    12..=15 => if @sessions[who].next_submission() is some(sent) { @submissions.push(sent) }
    16..=19 => if @sessions[who].client.unconfirmed_submission() is some(sent) {
      @submissions.push(sent)
    }
    20..=22 => if @editor.choice(@submissions) is some(sent) { @submit(sent) }
    23..=25 => if @editor.choice(@submissions.last_items(3)) is some(sent) { @submit(sent) }
    26..=27 => if @editor.choice(@commits) is some(commit) { @sessions[who].receive(commit) }
    28..=35 => @ask_for_a_commit(who)
    36 => @saved = @server.snapshot()
    37 => @restart()
    38 => @forget_through(@editor.below(@server.revision + 1))
    else => if @editor.choice(@submissions) is some(sent) {
      // The server crashes before it has saved or sent the commit.
      _ = @server.submit(sent) catch :forgotten_revision {}
      @restart()
    }
  }
}

// Someone who's too far behind starts a new session. Their old messages may still arrive.
fn World.ask_for_a_commit(edit self, who: Int) {
  revision = @sessions[who].client.revision
  missed = (copy @server.commits_after(revision)) catch :forgotten_revision {
    expect revision < @oldest_revision
    @in_use.retain(other => other != who)
    return @join()
  }

  expect missed == @log[revision..]
  if missed.first() is some(commit) { @sessions[who].receive(commit) }
}

// The network recovers, and each client sends all that it has. Even those that were left behind
// take part, with commits from the log, so that we learn what became of every edit.
fn World.settle(edit self) {
  for who in 0..@sessions.size {
    @catch_up(who)
    while not @sessions[who].client.is_settled() {
      _ = @sessions[who].next_submission()
      @submit(@sessions[who].client.unconfirmed_submission() else panic("it isn't settled"))
      @catch_up(who)
    }
  }

  for who in 0..@sessions.size { @catch_up(who) }
}

fn World.catch_up(edit self, who: Int) {
  for commit in @log { @sessions[who].receive(commit) }
}

// Goes through the log, and returns the document that it leads to.
fn World.audit(self) -> Traced {
  var audit = Audit { document: Traced.of(@start.document) }
  for commit in @log {
    session = @sessions[commit.client.to_int() else panic("an id is a number")]
    edits = session.as_submitted(session.cuts[commit.sequence], session.cuts[commit.sequence + 1])
    audit.check(edits, commit.ops)
  }

  // What was never submitted had all been dropped.
  for session in @sessions {
    unsent = session.as_submitted(session.cuts[session.cuts.size - 1], session.edits.size)
    expect unsent.all(each => each.dropped is not none)
    if not unsent.is_empty() { audit.check(unsent, []) }
  }

  audit.document
}

fn check_session(seed: u64, can_type: Bool, types_in_bursts: Bool = false) {
  var world = World.new(seed, can_type, types_in_bursts)
  for _ in 0..200 { world.take_a_step() }
  world.settle()

  traced = world.audit()
  for session in world.sessions {
    expect session.client.document == world.server.document and session.traced == traced
  }

  edits = world.sessions.flat_map(session => session.edits)
  dropped = edits.filter(each => each.dropped is not none).map(each => each.op)
  world.editor.check(world.server.document, dropped)
}

test "three people on a bad network agree in the end, and each edit counts once" (seed: u64) {
  check_session(seed, can_type: false)
}

test "three people who type on a bad network agree, and each edit counts once" (seed: u64) {
  set_time_limit(120s)
  check_session(seed, can_type: true)
}

test "three people whose keystrokes are joined agree, and each edit counts once" (seed: u64) {
  set_time_limit(120s)
  check_session(seed, can_type: true, types_in_bursts: true)
}
