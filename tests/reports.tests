// What people are told when one person's edits undo another's.

import json
import treeot { Dropped, Erased, Receipt, Server, Submission, Update, Value }
import ../src/notation { delete, increment, insert, move, parse, path_of, set, splice }
import ./room { Room, race }

fn erased(at: Str, source: Str) -> Erased { Erased { at: path_of(at), value: parse(source) } }

test "a new card goes with the column that it was made in" {
  anns = [insert("inbox/0", `"c"`), move("inbox/0", "done/0")]
  outcome = race(`{"inbox":[],"done":[]}`, anns, [delete("inbox")])
  expect outcome.document == parse(`{"done":[]}`) and outcome.update.dropped == []
  expect outcome.update.overridden == [
    Dropped { index: 0, op: anns[0], reason: :destination_gone },
    Dropped { index: 1, op: anns[1], reason: :target_gone },
  ]

  expect outcome.anns.erased == []
  expect outcome.bos.erased == [erased("done/0", `"c"`), erased("inbox", "[]")]
}

test "a value that has no way back is lost" {
  anns = [move("a", "list/0"), insert("a", "2")]
  outcome = race(`{"a":1,"list":[]}`, anns, [delete("list")])
  expect outcome.document == parse(`{"a":2}`)
  expect outcome.bos.erased == [erased("list", "[1]")]
  expect outcome.update.overridden == [Dropped { index: 0, op: anns[0], reason: :destination_gone }]
}

test "a card is in the receipt if both ends of its move are deleted" {
  anns = [move("todo/0", "doing/0"), delete("todo")]
  outcome = race(`{"todo":["card"],"doing":[]}`, anns, [delete("doing")])
  expect outcome.document == parse(`{}`) and outcome.bos.erased == [erased("doing", `["card"]`)]
}

test "what both did isn't overridden, and nothing is reported twice" {
  anns = [delete("todo/0"), increment("n", 1)]
  bos = [delete("todo/0"), set("n", "5")]
  var outcome = race(`{"todo":["c"],"n":0}`, anns, bos)
  expect outcome.update.overridden == [Dropped { index: 1, op: anns[1], reason: :target_gone }]
  expect outcome.room.client(:bo).receive(outcome.anns.commit) == Update {}

  expect outcome.anns.erased == [erased("todo/0", `"c"`)]
  expect outcome.bos.erased == [erased("n", "1")]
  again = outcome.room.deliver(Submission { client: "bo", sequence: 0, base: 0, ops: bos })
  expect again.is_repeat and again.erased == []
}

test "sent and waiting edits both override, in the commit's order" {
  var room = Room.new(`{"x":[],"y":[]}`)
  anns = [insert("x/0", "1"), insert("y/0", "2")]
  _ = room.commit(:ann, anns)
  _ = room.prepare(:bo, [delete("y")])
  room.make(:bo, [delete("x")])
  expect room.receive_next(:bo).overridden == [
    Dropped { index: 0, op: anns[0], reason: :destination_gone },
    Dropped { index: 1, op: anns[1], reason: :destination_gone },
  ]
}

test "a move that's taken back is overridden" {
  anns = [move("todo/0", "done/0")]
  outcome = race(`{"todo":["c"],"done":[]}`, anns, [delete("done")])
  expect outcome.document == parse(`{"todo":["c"]}`)
  expect outcome.bos.erased == [erased("done", "[]")]
  expect outcome.update.overridden == [Dropped { index: 0, op: anns[0], reason: :destination_gone }]
}

// Rule 8 only covers operations that are dropped.
test "an edit isn't overridden if it's made, and only then goes with a value that's lost" {
  anns = [increment("todo/0", 5), delete("done")]
  outcome = race(`{"todo":[1],"done":[]}`, anns, [move("todo/0", "done/0"), delete("todo")])
  expect outcome.document == parse(`{}`) and outcome.update.overridden == []
  expect outcome.update.dropped.map(dropped => dropped.index) == [0]
  expect outcome.bos.erased == [erased("todo", "[6]")]
}

test "each value is erased as it was just before, even if the same commit made it" {
  var server = Server.new(parse(`{"n":1}`))
  ops = [increment("n", 2), insert("a", "[4]"), delete("a/0"), set("", "null"), set("", "null")]
  receipt = server.submit(Submission { client: "ann", sequence: 0, base: 0, ops })
  expect receipt.erased == [erased("a/0", "4"), erased("", `{"a":[],"n":3}`), erased("", "null")]
  expect json.decode<Receipt>(json.encode(receipt)) == receipt
}

test "stretches are erased among the deletes and sets, and only they have a position" {
  var server = Server.new(parse(`{"t":"a😀b","n":1}`))
  ops = [splice("t", 1, 1, "é"), delete("n"), splice("t", 0, 0, "!"), splice("t", 2, 2, "")]
  sent = Submission { client: "ann", sequence: 0, base: 0, ops: ops + [set("t", "0")] }
  receipt = server.submit(sent)
  expect json.encode(receipt.erased)
    == `[{"at":["t"],"value":"😀","position":1},`
      + `{"at":["n"],"value":1},`
      + `{"at":["t"],"value":"éb","position":2},`
      + `{"at":["t"],"value":"!a"}]`

  expect json.decode<Receipt>(json.encode(receipt)) == receipt
  expect server.submit(sent).erased == []
}

test "an entry that was saved without a position is still read" {
  expect json.decode<Erased>(`{"at":["t"],"value":"old"}`) == erased("t", `"old"`)
}

test "a receipt that was saved without `erased` is still read" {
  commit = `{"revision":1,"client":"ann","sequence":0,"ops":[]}`
  expect json.decode<Receipt>(`{"commit":` + commit + `,"dropped":[],"is_repeat":false}`).erased
    == []
}
