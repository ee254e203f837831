// The kit for playing a server and three clients, in tests that say just when each message arrives.
// Every message goes as JSON.

import json
import treeot {
  Client, Commit, Dropped, Op, Reason, Receipt, Server, Snapshot, Submission, Update, Value,
}

pub type Person = ann | bo | cy

// A client, and what it said on each commit that it was given.
data Seat { client: Client, updates: List<Update> = [] }

pub type Room { start: Snapshot, pub server: Server, seats: List<Seat> }

pub fn Room.new(document: Str) -> Room {
  server = Server.new(Value.from_json(document))
  start = json.decode<Snapshot>(json.encode(server.snapshot()))
  seats = Person.all.map(person => Seat { client: Client.new(person.name, start) })
  Room { start, server, seats }
}

fn Room.seat(self, who: Person) -> edit Seat { @seats[Int(who)] }

pub fn Room.client(self, who: Person) -> edit Client { @seat(who).client }

pub fn Room.make(edit self, who: Person, ops: [Op]) {
  for op in ops { @client(who).apply(op) }
}

// Makes some edits, and takes all that's waiting as a submission, which doesn't arrive yet.
pub fn Room.prepare(edit self, who: Person, ops: [Op]) -> Submission {
  @make(who, ops)
  @client(who).next_submission() else panic("there are edits, and none is unconfirmed")
}

pub fn Room.deliver(edit self, submission: Submission) -> Receipt {
  @server.submit(json.decode<Submission>(json.encode(submission)))
}

// Delivers what the client has sent before, or else what's waiting.
pub fn Room.submit(edit self, who: Person) -> Receipt {
  _ = @client(who).next_submission()
  @deliver(@client(who).unconfirmed_submission() else panic("there are edits"))
}

pub fn Room.submit_if_any(edit self, who: Person) {
  if not @client(who).is_settled() { _ = @submit(who) }
}

pub fn Room.commit(edit self, who: Person, ops: [Op]) -> Receipt {
  @make(who, ops)
  @submit(who)
}

fn Room.commits_after(self, revision: Size) -> List<Commit> {
  json.decode<List<Commit>>(json.encode(@server.commits_after(revision)))
}

// Gives a client its next commit. If there isn't one, the update is empty.
pub fn Room.receive_next(edit self, who: Person) -> Update {
  commit = @server.commits_after(@client(who).revision).first() else return Update {}
  update = @client(who).receive(json.decode<Commit>(json.encode(commit)))
  @seat(who).updates.push(update)
  update
}

// Gives a client the commits up to a revision.
pub fn Room.receive(edit self, who: Person, revision: Size) {
  while @client(who).revision < min(revision, @server.revision) { _ = @receive_next(who) }
}

pub fn Room.catch_up(edit self, who: Person) { @receive(who, @server.revision) }

// Gets all of someone's edits confirmed. They submit before each commit that they're given, so the
// server sees the same submission on every base.
pub fn Room.confirm(edit self, who: Person) {
  while not @client(who).is_settled() {
    _ = @submit(who)
    _ = @receive_next(who)
  }
}

pub fn Room.restart(edit self) { @server = Server.resume(@start, @commits_after(0)) }

// Delivers everything, and returns the document, which has to be the same on every copy.
pub fn Room.settle(edit self) -> Text {
  for who in Person.all {
    @catch_up(who)
    @confirm(who)
  }

  for who in Person.all { @catch_up(who) }
  expect @seats.all(seat => seat.client.document == @server.document)
  @server.document.to_json()
}

// All that someone has been told of so far.

pub fn Room.dropped(self, who: Person) -> List<Dropped> {
  @seat(who).updates.flat_map(update => update.dropped)
}

pub fn Room.overridden(self, who: Person) -> List<Dropped> {
  @seat(who).updates.flat_map(update => update.overridden)
}

// Which of someone's edits their client has reported as dropped, and why.
pub fn Room.drops(self, who: Person) -> List<(Int, Reason)> { reasons(@dropped(who)) }

pub fn reasons(dropped: [Dropped]) -> List<(Int, Reason)> {
  dropped.sorted_by(each => each.index).map(each => (Int(each.index), each.reason))
}

// What came of a race: the document, each person's receipt, and Bo's update on Ann's commit.
pub data Outcome { room: Room, document: Value, anns: Receipt, bos: Receipt, update: Update }

// Ann and Bo both edit at revision 0, and hers reach the server first. This also checks that every
// copy ends the same, and that only Bo is told of an override.
pub fn race(start: Str, anns_ops: [Op], bos_ops: [Op]) -> Outcome {
  var room = Room.new(start)
  anns = room.commit(:ann, anns_ops)
  bos = room.commit(:bo, bos_ops)

  update = room.receive_next(:bo)
  expect room.receive_next(:bo) == Update {}
  document = Value.from_json(room.settle())
  expect room.overridden(:ann) == [] and room.overridden(:cy) == []
  Outcome { room, document, anns, bos, update }
}
