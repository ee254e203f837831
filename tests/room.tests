// A server and three clients, for tests that say just when each message arrives. Every message goes
// as JSON.

import json
import treeot { Client, Commit, Dropped, Op, Reason, Receipt, Server, Snapshot, Submission, Value }

pub type Person = ann | bo | cy

// A client, and all that it has been told.
pub data Seat { client: Client, dropped: List<Dropped> = [], overridden: List<Dropped> = [] }

pub data Room { start: Snapshot, server: Server, seats: List<Seat> }

pub fn Room.new(document: Str) -> Room {
  server = Server.new(Value.from_json(document))
  start = json.decode<Snapshot>(json.encode(server.snapshot()))
  seats = Person.all.map(person => Seat { client: Client.new(person.name, start) })
  Room { start, server, seats }
}

pub fn Room.make(edit self, who: Person, ops: [Op]) {
  for op in ops { @seats[Int(who)].client.apply(op) }
}

// Sends what the client has sent before, or else what's waiting.
pub fn Room.submit(edit self, who: Person) -> Receipt {
  edit client = @seats[Int(who)].client
  _ = client.next_submission()
  submission = client.unconfirmed_submission() else panic("there are edits")
  @server.submit(json.decode<Submission>(json.encode(submission)))
}

pub fn Room.commit(edit self, who: Person, ops: [Op]) -> Receipt {
  @make(who, ops)
  @submit(who)
}

fn Room.commits_after(self, revision: Size) -> List<Commit> {
  json.decode<List<Commit>>(json.encode(@server.commits_after(revision)))
}

// Gives a client the commits up to a revision.
pub fn Room.receive(edit self, who: Person, revision: Size) {
  for commit in @commits_after(@seats[Int(who)].client.revision) {
    if commit.revision > revision { return }

    edit seat = @seats[Int(who)]
    update = seat.client.receive(commit)
    seat.dropped.extend(update.dropped)
    seat.overridden.extend(update.overridden)
  }
}

pub fn Room.restart(edit self) { @server = Server.resume(@start, @commits_after(0)) }

// Delivers everything, and returns the document, which has to be the same on every copy.
pub fn Room.settle(edit self) -> Text {
  for who in Person.all {
    @receive(who, @server.revision)
    while not @seats[Int(who)].client.is_settled() {
      _ = @submit(who)
      @receive(who, @server.revision)
    }
  }

  for who in Person.all { @receive(who, @server.revision) }
  expect @seats.all(seat => seat.client.document == @server.document)
  @server.document.to_json()
}

// Which of someone's edits their client has reported as dropped, and why.
pub fn Room.drops(self, who: Person) -> List<(Int, Reason)> { reasons(@seats[Int(who)].dropped) }

pub fn reasons(dropped: [Dropped]) -> List<(Int, Reason)> {
  dropped.sorted_by(each => each.index).map(each => (Int(each.index), each.reason))
}
