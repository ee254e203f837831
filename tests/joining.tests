// Bo's client joins his keystrokes. Ann's edits reach the server first.

import json
import treeot { Dropped, Op, Update }
import ../src/notation { delete, increment, move, removed, set, splice, typed }
import ./room { Room, race }

fn submitted(start: Str, ops: [Op]) -> List<Op> {
  var room = Room.new(start)
  room.prepare(:bo, ops).ops
}

// Ann commits an edit to the latest document, and Bo receives it.
fn Room.interrupt(edit self, op: Op) -> Update {
  @catch_up(:ann)
  _ = @commit(:ann, [op])
  @receive_next(:bo)
}

test "each letter shows at once, and they're submitted as one splice" {
  var room = Room.new(`"Buy "`)
  for at, letter in "milk".char_list() {
    room.make(:bo, [typed(4 + at, 0, "{letter}")])
    expect room.client(:bo).document == :text("Buy milk"[..5 + at])
  }

  expect room.client(:bo).next_submission()?.ops == [typed(4, 0, "milk")]
  expect submitted(`""`, [typed(0, 0, "😀"), typed(1, 0, "é"), typed(2, 0, "!")])
    == [typed(0, 0, "😀é!")]
}

test "backspaces and forward deletes are joined, and erase one stretch" {
  var room = Room.new(`"abcdef"`)
  sent = room.prepare(:bo, [typed(3, 1, ""), typed(2, 1, ""), typed(2, 1, ""), typed(2, 0, "X")])
  expect sent.ops == [typed(2, 3, "X")]
  expect room.deliver(sent).erased == [removed("cde", 2)]
  expect room.settle() == `"abXf"`
}

test "what's typed and then removed is never sent" {
  keystrokes = [typed(2, 0, "x"), typed(3, 0, "y"), typed(3, 1, "")]
  expect submitted(`"ab"`, keystrokes) == [typed(2, 0, "x")]
  expect submitted(`"ab"`, keystrokes + [typed(1, 2, "Z")]) == [typed(1, 1, "Z")]

  var room = Room.new(`"ab"`)
  sent = room.prepare(:bo, [typed(1, 0, "x"), typed(1, 1, "")])
  expect sent.ops == [typed(1, 0, "")] and room.deliver(sent).erased == []
}

test "only a splice that carries on from the latest operation is joined" {
  ops: List<Op> = each(
    [splice("t", 3, 0, "x"), splice("t", 0, 0, "y")],
    [splice("t", 3, 0, "xy"), splice("t", 4, 0, "z")],
    [splice("t", 3, 0, "x"), splice("u", 4, 0, "y")],
    [splice("t", 3, 0, "x"), increment("n", 1), splice("t", 4, 0, "y")],
    [increment("n", 1), increment("n", 1)],
  )

  expect submitted(`{"n":0,"t":"abc","u":"abcd"}`, ops) == ops
}

test "nothing is joined to what's been submitted" {
  var room = Room.new(`""`)
  sent = room.prepare(:bo, [typed(0, 0, "a")])
  room.make(:bo, [typed(1, 0, "b"), typed(2, 0, "c")])
  expect room.client(:bo).unconfirmed_submission()?.ops == [typed(0, 0, "a")]

  _ = room.deliver(sent)
  room.catch_up(:bo)
  expect room.client(:bo).next_submission()?.ops == [typed(1, 0, "bc")]
}

test "a correction stays in one piece" {
  outcome = race(`"Buy milj"`, [typed(8, 0, " today")], [typed(7, 1, ""), typed(7, 0, "k")])
  expect outcome.document == :text("Buy milk today")
}

test "a correction can be parted if its first keystroke is sent alone" {
  var room = Room.new(`"Buy milj"`)
  _ = room.prepare(:bo, [typed(7, 1, "")])
  room.make(:bo, [typed(7, 0, "k")])
  _ = room.commit(:ann, [typed(8, 0, " today")])
  expect room.settle() == `"Buy mil todayk"`
}

test "a keystroke carries on from a splice as it's been rewritten" {
  var room = Room.new(`"Buy milk"`)
  room.make(:bo, [typed(8, 0, "s")])
  _ = room.interrupt(typed(4, 0, "oat "))
  var other = copy room
  expect other.prepare(:bo, [typed(9, 0, "!")]).ops == [typed(12, 0, "s"), typed(9, 0, "!")]
  expect room.prepare(:bo, [typed(13, 0, "!")]).ops == [typed(12, 0, "s!")]
}

test "a keystroke joins a splice that's been split" {
  var room = Room.new(`"abcdef"`)
  room.make(:bo, [typed(1, 4, "")])
  _ = room.interrupt(typed(3, 0, "X"))
  var other = copy room
  expect other.prepare(:bo, [typed(1, 1, "")]).ops == [typed(1, 5, "")]

  sent = room.prepare(:bo, [typed(1, 0, "Y")])
  expect sent.ops.size == 1
  expect room.deliver(sent).erased == [removed("bc", 1), removed("de", 4)]
  expect room.settle() == `"aYXf"`
}

test "a keystroke joins a splice whose text has moved, and not one that has taken its path" {
  var room = Room.new(`["a","bc"]`)
  room.make(:bo, [splice("0", 1, 0, "x")])
  _ = room.interrupt(move("0", "1"))
  var other = copy room
  expect room.prepare(:bo, [splice("1", 2, 0, "y")]).ops == [splice("1", 1, 0, "xy")]

  elsewhere = splice("0", 2, 0, "y")
  expect other.prepare(:bo, [elsewhere]).ops == [splice("1", 1, 0, "x"), elsewhere]
}

test "a keystroke that's refused isn't joined" {
  var room = Room.new(`"ab"`)
  room.make(:bo, [typed(2, 0, "x")])
  before = copy room.client(:bo)
  expect room.client(:bo).apply(typed(3, 1, "y")) fails :past_the_end
  expect room.client(:bo) == before
}

test "each keystroke of a dropped splice is reported as it was made, whether sent or waiting" {
  var room = Room.new(`{"n":0,"t":"ab"}`)
  ops = [splice("t", 2, 0, "x"), splice("t", 3, 0, "y"), splice("t", 3, 1, ""), increment("n", 1)]
  room.make(:bo, ops)
  if each(true, false) { _ = room.client(:bo).next_submission() }

  expect room.interrupt(set("t", "0")).dropped
    == List.filled_by(3, index => Dropped { index, op: ops[index], reason: :target_gone })

  room.make(:bo, [increment("n", 2)])
  expect room.interrupt(delete("n")).dropped.map(each => each.index) == [3, 4]
}

test "two people who type the same fix make it once" {
  keystrokes = [typed(7, 1, ""), typed(7, 0, "k")]
  outcome = race(`"Buy milj"`, keystrokes, keystrokes)
  expect outcome.document == :text("Buy milk")
  expect outcome.bos.dropped == [Dropped { index: 0, op: typed(7, 1, "k"), reason: :already_done }]
  expect outcome.update.dropped
    == List.filled_by(2, index => Dropped { index, op: keystrokes[index], reason: :already_done })
}

test "the same fix happens twice if one person types on, or has just typed in front of it" {
  fix = typed(0, 3, "the")
  expect race(`"teh"`, [fix], [fix, typed(3, 0, "n")]).document == :text("thethen")
  expect race(`"teh cat"`, [fix], [typed(0, 0, "See "), typed(4, 3, "the")]).document
    == :text("theSee the cat")
}

test "an operation that's been dropped doesn't keep two keystrokes apart" {
  var room = Room.new(`{"n":0,"t":""}`)
  room.make(:bo, [splice("t", 0, 0, "x"), increment("n", 1)])
  _ = room.interrupt(delete("n"))
  expect room.prepare(:bo, [splice("t", 1, 0, "y")]).ops == [splice("t", 0, 0, "xy")]
  expect room.interrupt(delete("t")).dropped.map(each => each.index) == [0, 2]
}

// test/large.stet times this.
test "10,000 keystrokes each make two small submissions" {
  start = "a".repeat(1000)
  var room = Room.new(json.encode(start))
  anns = room.prepare(:ann, List.filled_by(10_000, n => typed(n, 0, "x")))
  bos = room.prepare(:bo, List.filled_by(10_000, n => typed(1000 + n, 0, "y")))
  for sent in [anns, bos] {
    expect sent.ops.size == 1 and json.encode(sent).size < 11_000
    _ = room.deliver(sent)
  }

  expect room.settle() == json.encode("x".repeat(10_000) + start + "y".repeat(10_000))
}
