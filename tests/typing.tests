// Two people type in one text. Ann's edits reach the server first.

import json
import random
import treeot { Commit, Dropped, Erased, Op, Server, Stretch, Submission }
import ../src/notation { delete, insert, move, parse, path_of, removed, set, splice, typed }
import ./room { Person, Room, race }

fn ending(start: Str, anns: [Op], bos: [Op]) -> Text { race(start, anns, bos).document.to_json() }

test "a splice counts code points, and is refused if it doesn't fit" {
  start = `"a😀b"`
  expect ending(start, [typed(1, 1, "é")], [typed(0, 0, "")]) == `"aéb"`
  expect ending(start, [typed(3, 0, "!")], [typed(3, 0, "")]) == `"a😀b!"`

  var document = parse(start), number = parse("7")
  expect treeot.apply(edit document, typed(4, 0, "!")) fails :past_the_end
  expect treeot.apply(edit document, typed(2, 2, "")) fails :past_the_end
  expect treeot.apply(edit number, typed(0, 0, each("", "a"))) fails :not_a_text

  var server = Server.new(document)
  sent = Submission { client: "ann", sequence: 0, base: 0, ops: [typed(0, 1, ""), typed(2, 1, "")] }
  expect server.submit(sent) fails :does_not_apply(:past_the_end)
  expect server == Server.new(parse(start))
}

test "both people's words stay, and Ann's come first at the same position" {
  anns = [typed(4, 0, "oat ")]
  expect ending(`"Buy milk"`, anns, [typed(8, 0, " today")]) == `"Buy oat milk today"`
  expect ending(`"Buy milk"`, anns, [typed(4, 0, "cold ")]) == `"Buy oat cold milk"`
  expect ending(`"Buy milk"`, anns, [typed(4, 0, "oat ")]) == `"Buy oat oat milk"`
}

test "what's typed offline isn't interleaved with three commits of a letter each" {
  var room = Room.new(`""`)
  for at, letter in ["a", "b", "c"] {
    _ = room.commit(:ann, [typed(at, 0, letter)])
    room.catch_up(:ann)
  }

  // A client joins these, but an older one sends them as they were made.
  keystrokes = [typed(0, 0, "x"), typed(1, 0, "y"), typed(2, 0, "z")]
  bos = room.prepare(:bo, keystrokes)
  var unjoined = copy room
  _ = unjoined.deliver(Submission { ..bos, ops: keystrokes })
  expect unjoined.server.document == :text("abcxyz")

  _ = room.deliver(bos)
  expect room.settle() == `"abcxyz"`
}

test "two people who type at opposite ends keep all 70 keystrokes, however the messages are timed" (
  seed: u64,
) {
  var rng = random.new(seed), room = Room.new(`"|"`)
  typists = [Person.ann, :bo]
  sentences = ["Ann types this at the start of it. ", " And Bo adds his part at the end 😀."]
  var done = [0, 0]
  while done != [35, 35] or typists.any(who => not room.client(who).is_settled()) {
    at = rng.below(2)
    who = typists[at]
    match rng.below(3) {
      0 => if sentences[at].char_list().get(done[at]) is some(letter) {
        :text(text) = room.client(who).document else panic("it's a text")
        room.make(who, [
          typed(if who is :ann { done[0] } else { text.char_count() }, 0, "{letter}"),
        ])
        done[at] += 1
      }
      1 => if room.client(who).next_submission() is some(sent) { _ = room.deliver(sent) }
      else => _ = room.receive_next(who)
    }
  }

  expect parse(room.settle()) == :text(sentences.join("|"))
}

test "what's added inside a stretch that's removed stays, and splits it" {
  outcome = race(`"abcdef"`, [typed(3, 0, "X")], [typed(1, 4, "")])
  expect outcome.document == :text("aXf")
  expect outcome.bos.dropped == [] and outcome.update.dropped == []
  expect outcome.update.overridden == []
  expect outcome.bos.erased == [removed("bc", 1), removed("de", 4)]

  commit = outcome.bos.commit
  [:splice(_, rewritten)] = commit.ops else panic("it's one operation")
  expect rewritten.added.is_empty()
  expect rewritten.removed == [Stretch { position: 1, count: 2 }, Stretch { position: 4, count: 2 }]
  expect json.decode<Commit>(json.encode(commit)) == commit

  swapped = race(`"abcdef"`, [typed(1, 4, "")], [typed(3, 0, "X")])
  expect swapped.document == :text("aXf")
  expect swapped.anns.erased == [removed("bcde", 1)] and swapped.bos.erased == []
}

test "of two overlapping replacements, the later only erases what's left" {
  outcome = race(`"abcdef"`, [typed(2, 3, "Y")], [typed(1, 3, "X")])
  expect outcome.document == :text("aXYf") and outcome.bos.erased == [removed("b", 1)]

  swapped = race(`"abcdef"`, [typed(1, 3, "X")], [typed(2, 3, "Y")])
  expect swapped.document == :text("aXYf") and swapped.bos.erased == [removed("e", 2)]
}

test "the same fix, or a removal of what's gone, is already done" {
  (start, anns, bos, end) = each(
    (`"teh cat"`, typed(0, 3, "the"), typed(0, 3, "the"), `"the cat"`),
    (`"abcdef"`, typed(1, 4, ""), typed(2, 2, ""), `"af"`),
  )

  outcome = race(start, [anns], [bos])
  expect outcome.document == parse(end)
  expect outcome.bos.dropped == [Dropped { index: 0, op: bos, reason: :already_done }]
  expect outcome.update.dropped == outcome.bos.dropped
  expect outcome.bos.erased == [] and outcome.update.overridden == []
}

test "a splice follows its text through a move, a list shift and a move that's taken back" {
  start = `{"todo":["a","b"],"done":[]}`
  bos = [splice("todo/0", 1, 0, "!"), splice("todo/1", 0, 1, "B")]
  expect ending(start, [move("todo/0", "done/0")], bos) == `{"done":["a!"],"todo":["B"]}`

  outcome = race(start, [delete("todo/0")], bos)
  expect outcome.document == parse(`{"done":[],"todo":["B"]}`)
  expect outcome.bos.dropped == [Dropped { index: 0, op: bos[0], reason: :target_gone }]

  anns = [move("todo/0", "done/0"), splice("done/0", 0, 0, "?")]
  expect ending(start, anns, bos + [delete("done")]) == `{"todo":["?a!","B"]}`
}

test "a set wins over a splice, whoever has priority" {
  typing = splice("t", 3, 0, "er")
  gone = [Dropped { index: 0, op: typing, reason: :target_gone }]
  outcome = race(`{"t":"old"}`, [typing], [set("t", `"new"`)])
  expect outcome.document == parse(`{"t":"new"}`) and outcome.update.overridden == gone
  expect outcome.bos.erased == [Erased { at: path_of("t"), value: :text("older"), position: none }]

  swapped = race(`{"t":"old"}`, [set("t", `"new"`)], [typing])
  expect swapped.document == parse(`{"t":"new"}`) and swapped.bos.dropped == gone
}

test "a refused submission puts back every stretch of a rewritten splice" {
  var server = Server.new(:text("abçdef"))
  _ = server.submit(Submission { client: "ann", sequence: 0, base: 0, ops: [typed(3, 0, "😀")] })
  before = copy server
  bos = Submission { client: "bo", sequence: 0, base: 0, ops: [typed(1, 4, "é"), typed(4, 0, "")] }
  expect server.submit(bos) fails :does_not_apply(:past_the_end)
  expect server == before
}

test "splices are compared as they are when they meet" {
  anns = [typed(0, 1, ""), typed(0, 1, "x")]
  expect ending(`"ab"`, anns, [typed(0, 2, "x")]) == `"x"`

  // Her client joins those two, so this sends them apart.
  var apart = Server.new(:text("ab"))
  _ = apart.submit(Submission { client: "ann", sequence: 0, base: 0, ops: anns })
  _ = apart.submit(Submission { client: "bo", sequence: 0, base: 0, ops: [typed(0, 2, "x")] })
  expect apart.document == :text("x")

  var server = Server.new(:text("teh"))
  for (client, added) in [("cy", ""), ("ann", "the"), ("bo", "the")] {
    _ = server.submit(Submission { client, sequence: 0, base: 0, ops: [typed(0, 3, added)] })
  }

  expect server.document == :text("thethe")
}

fn new_note(key: Str, words: Str, title: Str) -> List<Op> {
  [insert(key, `""`), splice(key, 0, 0, words), move(key, title)]
}

test "two empty notes become one if they start at the same key, and only then" {
  (anns_key, bos_key, end) = each(
    ("Untitled", "Untitled", `{"Shopping":"milksecret"}`),
    ("ann1", "bo1", `{"Diary":"secret","Shopping":"milk"}`),
  )

  anns = new_note(anns_key, "milk", "Shopping")
  expect ending(`{}`, anns, new_note(bos_key, "secret", "Diary")) == end
}
