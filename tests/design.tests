// The examples in DESIGN.md.

import treeot { Reason }
import ../src/notation { delete, insert, move }
import ./room { Room, race, reasons }

const board = `{"todo":["card"],"doing":[],"done":[]}`

test "a winner's value goes home if both people's places are deleted" {
  anns = [move("todo/0", "doing/0"), delete("done")]
  outcome = race(board, anns, [move("todo/0", "done/0"), delete("doing")])
  expect outcome.document.to_json() == `{"todo":["card"]}`
}

test "a winner is taken back by a stopover, a pause and a move on, unless she moves straight back" {
  var room = Room.new(board)
  _ = room.commit(:ann, [move("todo/0", "doing/0")])
  bos = room.prepare(:bo, [move("todo/0", "done/0"), delete("doing")])

  var sooner = copy room
  expect sooner.deliver(bos).commit.ops == [
    move("doing/0", "todo/0"),
    move("todo/0", "todo/0"),
    move("todo/0", "done/0"),
    delete("doing"),
  ]

  room.catch_up(:ann)
  _ = room.commit(:ann, [move("doing/0", "todo/0")])
  _ = room.deliver(bos)
  expect room.settle() == `{"done":[],"todo":["card"]}`
}

test "a repair's doom has the next move taken back ahead of it" {
  anns = [move("inbox/0", "archive/0"), move("inbox/0", "archive/1")]
  commit = race(`{"inbox":["a","b"],"archive":[]}`, anns, [delete("archive")]).bos.commit
  expect commit.ops
    == [move("archive/1", "inbox/0"), move("archive/0", "inbox/0"), delete("archive")]
}

test "an idle move is already done, unless its value is taken further back" {
  (keys, expected): (List<Text>, List<(Int, Reason)>) = each(
    (["notes"], [(1, :outranked), (2, :already_done)]),
    (["notes", "plan"], [(0, :outranked), (1, :outranked), (2, :outranked)]),
  )

  var room = Room.new(`{"draft":"text"}`)
  _ = room.commit(:ann, keys.map(key => insert(key, "0")))
  receipt = room.commit(:bo, [move("draft", "plan"), move("plan", "notes"), move("notes", "plan")])
  expect reasons(receipt.dropped) == expected
}

test "a standing puts a card back ahead of one that was moved before it" {
  anns = [move("todo/1", "doing/0"), delete("done")]
  bos = [move("todo/0", "done/0"), delete("doing")]
  outcome = race(`{"todo":["x","y"],"doing":[],"done":[]}`, anns, bos)
  expect outcome.document.to_json() == `{"todo":["x","y"]}`
}
