// What becomes of other edits when a move is taken back.

import json
import treeot { Client, Commit, Dropped, Erased, Op, Server, Snapshot, Update }
import ../src/notation { delete, insert, move, path_of, set }
import ./room { Person, Room, race, reasons }

// Everyone starts with the card in `todo`, and only Ann knows that she has moved it.
fn card_in_doing() -> Room {
  var room = Room.new(`{"todo":["card"],"doing":[],"done":[]}`)
  _ = room.commit(:ann, [move("todo/0", "doing/0")])
  room.receive(:ann, 1)
  room
}

test "a card can be moved on from a column that someone else has deleted" {
  var room = card_in_doing()
  room.make(:bo, [delete("doing")])
  if each(false, true) { room.receive(:bo, 1) }
  _ = room.submit(:bo)

  mover = each(Person.ann, :cy)
  room.receive(mover, 1)
  room.make(mover, [move("doing/0", "done/0")])
  if each(false, true) { room.receive(mover, 2) }
  if each(false, true) { room.restart() }

  expect room.submit(mover).dropped == []
  expect room.settle() == `{"done":["card"],"todo":[]}`
  expect room.drops(mover) == [] and room.overridden(mover) == []
}

test "a move that someone really makes still wins, though it looks just like a repair" {
  var room = card_in_doing()
  room.receive(:bo, 1)
  _ = room.commit(:bo, [move("doing/0", "todo/0"), delete("doing")])
  _ = room.commit(:ann, [move("doing/0", "done/0")])
  expect room.settle() == `{"done":[],"todo":["card"]}`
  expect room.drops(:ann) == [(1, :outranked)]
}

test "a card stays back if the column that it's moved on to is deleted too" {
  var room = card_in_doing()
  _ = room.commit(:bo, each([delete("doing"), delete("done")], [delete("done"), delete("doing")]))
  _ = room.commit(:ann, [move("doing/0", "done/0")])
  expect room.settle() == `{"todo":["card"]}`
  expect room.drops(:ann) == [(1, :destination_gone)]
}

test "a server and a client start from commits that don't say which operations are repairs" {
  snapshot =
    json.decode<Snapshot>(`{"revision":0,"document":{"doing":[],"done":[],"todo":["card"]}}`)
  commits = [
    `{"revision":1,"client":"Ann","sequence":0,"ops":[{"move":[["todo",0],["doing",0]]}]}`,
    `{"revision":2,"client":"Bo","sequence":0,"ops":[{"move":[["doing",0],["todo",0]]},`
      + `{"delete":["doing"]}]}`,
  ].map(text => json.decode<Commit>(text))

  server = Server.resume(snapshot, commits)
  expect server.revision == 2 and server.document.to_json() == `{"done":[],"todo":["card"]}`

  var client = Client.new("Cy", snapshot)
  for commit in commits { _ = client.receive(commit) }
  expect client.revision == 2 and client.document == server.document
}

test "two cards keep their order if neither's move stands" {
  (anns, bos) = each((0, 1), (1, 0))
  var room = Room.new(`{"todo":["x","y"],"doing":[],"done":[]}`)
  room.make(:ann, [move("todo/{anns}", "doing/0"), delete("done")])
  room.make(:bo, [move("todo/{bos}", "done/0"), delete("doing")])
  _ = room.submit(each(Person.ann, :bo))
  expect room.settle() == `{"todo":["x","y"]}`
}

test "two cards go back in order if one of them had been moved on" {
  var room = Room.new(`{"todo":["x","y"],"a":[],"b":[],"c":[]}`)
  _ = room.commit(:ann, [move("todo/1", "c/0"), move("todo/0", "b/0"), move("b/0", "a/0")])
  _ = room.commit(:bo, [delete("b"), delete("a")])
  _ = room.commit(:cy, [delete("c")])
  expect room.settle() == `{"todo":["x","y"]}`
}

test "two cards go back in order if a third person deletes a column between their moves" {
  (anns, bos) = each((0, 1), (1, 0))
  var room = Room.new(`{"todo":["x","y"],"doing":[],"done":[]}`)
  room.make(:bo, [move("todo/{bos}", "done/0"), delete("doing")])
  _ = room.commit(:ann, [move("todo/{anns}", "doing/0")])
  _ = room.commit(:cy, [delete("done")])
  room.receive(:bo, each(0, 1, 2))
  expect room.settle() == `{"todo":["x","y"]}`
}

test "a move back to a key that its value never reached is outranked" {
  var room = Room.new(`{"draft":"text"}`), anns = [insert("notes", "2"), insert("plan", "1")]
  if each(false, true) { anns.reverse() }
  for commit in anns.chunks(each(2, 1)) {
    room.receive(:ann, room.commit(:ann, commit).commit.revision)
  }

  receipt = room.commit(:bo, [move("draft", "plan"), move("plan", "notes"), move("notes", "plan")])
  expect room.settle() == `{"draft":"text","notes":2,"plan":1}`
  expect room.drops(:bo) == [(0, :outranked), (1, :outranked), (2, :outranked)]
  expect reasons(receipt.dropped) == room.drops(:bo)
}

test "a move isn't already done if its value was part of a set that's dropped later" {
  var room = Room.new(`{"list":[]}`)
  room.receive(:ann, room.commit(:ann, [insert("key", "2")]).commit.revision)
  _ = room.commit(:ann, [delete("list")])
  _ = room.commit(:bo, [set("list", "[1]"), move("list/0", "key"), move("key", "list/0")])
  expect room.settle() == `{"key":2}`
  expect room.drops(:bo) == [(0, :target_gone), (1, :outranked), (2, :target_gone)]
}

test "a move back to a key that its value did reach is already done" {
  var room = Room.new(`{"draft":"text"}`)
  _ = room.commit(:ann, [insert("notes", "2")])
  receipt = room.commit(:bo, [move("draft", "plan"), move("plan", "notes"), move("notes", "plan")])
  expect receipt.commit.ops == [move("draft", "plan")]
  expect room.settle() == `{"notes":2,"plan":"text"}`
  expect room.drops(:bo) == [(1, :outranked), (2, :already_done)]
  expect reasons(receipt.dropped) == room.drops(:bo)
}

test "a move that someone else made first is already done" {
  var room = Room.new(`{"draft":"text"}`)
  _ = room.commit(:ann, [move("draft", "plan")])
  expect reasons(room.commit(:bo, [move("draft", "plan")]).dropped) == [(0, :already_done)]
  expect room.settle() == `{"plan":"text"}` and room.drops(:bo) == [(0, :already_done)]
}

test "a move back to a key that its value never left is reported at once as already done" {
  var room = Room.new(`{"draft":"text"}`)
  _ = room.commit(:ann, [insert("plan", "1")])
  receipt = room.commit(:bo, [move("draft", "plan"), move("plan", "draft")])
  room.receive(:bo, 1)
  expect room.drops(:bo) == [(0, :outranked), (1, :already_done)]
  expect reasons(receipt.dropped) == room.drops(:bo) and receipt.commit.ops == []
  expect room.settle() == `{"draft":"text","plan":1}`
}

test "a move straight back isn't undone by the repairs that take the first one back" {
  var room = card_in_doing()
  _ = room.commit(:bo, [move("todo/0", "done/0"), delete("doing")])
  _ = room.commit(:ann, [move("doing/0", "todo/0")])
  expect room.settle() == `{"done":[],"todo":["card"]}` and room.drops(:ann) == []
}

test "a waiting move isn't already done while a move that was sent could still be dropped" {
  var room = Room.new(`{"draft":"text"}`)
  sent = room.prepare(:bo, [move("draft", "plan")])
  room.make(:bo, [move("plan", "notes"), move("notes", "plan")])
  _ = room.commit(:ann, [insert("notes", "2")])
  _ = room.deliver(sent)

  expect reasons(room.receive_next(:bo).dropped) == [(1, :outranked)]
  expect room.receive_next(:bo) == Update {}
  expect room.submit(:bo).commit.ops == []
  expect reasons(room.receive_next(:bo).dropped) == [(2, :already_done)]
  expect room.client(:bo).is_settled() and room.settle() == `{"notes":2,"plan":"text"}`
}

const inbox = `{"inbox":["a","b","c","d"],"archive":[],"spam":[]}`

fn sorting() -> List<Op> {
  ["archive/0", "spam/0", "archive/1", "spam/1"].map(to => move("inbox/0", to))
}

test "only the moves into a deleted column are taken back, from among others" {
  anns = sorting()
  outcome = race(inbox, anns, [delete("archive")])
  expect outcome.document.to_json() == `{"inbox":["a","c"],"spam":["b","d"]}`
  expect outcome.bos.erased == [Erased { at: path_of("archive"), value: :list([]) }]
  expect outcome.update.overridden
    == [0, 2].map(index => Dropped { index, op: anns[index], reason: :destination_gone })
}

test "a commit with repairs is repeated just as it was, after a restart and on either base" {
  var room = Room.new(inbox)
  _ = room.commit(:ann, sorting())
  first = room.prepare(:bo, [delete("archive")])
  commit = room.deliver(first).commit
  room.receive(:bo, 1)
  room.restart()

  again = room.client(:bo).unconfirmed_submission() else panic("he hasn't had his commit")
  expect again.base == 1 and not commit.notes.is_empty()
  for submission in [first, again] {
    receipt = room.deliver(submission)
    expect receipt.is_repeat and receipt.erased == []
    expect json.encode(receipt.commit) == json.encode(commit)
  }

  expect room.settle() == `{"inbox":["a","c"],"spam":["b","d"]}` and room.server.revision == 2
}
