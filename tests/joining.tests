// Bo's client joins his keystrokes. Ann's edits reach the server first.

import json
import treeot { Client, Commit, Dropped, Op, Server, Submission }
import ../src/notation { delete, increment, move, parse, set, splice }
import ./reports { race, submit_all }
import ./typing { removed, typed }

fn join(server: Server) -> Client { Client.new("bo", server.snapshot()) }

fn submitted(start: Str, ops: [Op]) -> List<Op> {
  var bo = join(Server.new(parse(start)))
  submit_all(edit bo, ops).ops
}

fn commit_by_ann(edit server: Server, ops: [Op]) -> Commit {
  server.submit(Submission { client: "ann", sequence: 0, base: server.revision, ops }).commit
}

test "each letter shows at once, and they're submitted as one splice" {
  var bo = join(Server.new(:text("Buy ")))
  for at, letter in "milk".char_list() {
    bo.apply(typed(4 + at, 0, "{letter}"))
    expect bo.document == :text("Buy milk"[..5 + at])
  }

  expect bo.next_submission()?.ops == [typed(4, 0, "milk")]
  expect submitted(`""`, [typed(0, 0, "😀"), typed(1, 0, "é"), typed(2, 0, "!")])
    == [typed(0, 0, "😀é!")]
}

test "backspaces and forward deletes are joined, and erase one stretch" {
  var server = Server.new(:text("abcdef")), bo = join(server)
  sent = submit_all(edit bo, [typed(3, 1, ""), typed(2, 1, ""), typed(2, 1, ""), typed(2, 0, "X")])
  expect sent.ops == [typed(2, 3, "X")]
  expect server.submit(sent).erased == [removed("cde", 2)]
  expect server.document == :text("abXf") and bo.document == server.document
}

test "what's typed and then removed is never sent" {
  keystrokes = [typed(2, 0, "x"), typed(3, 0, "y"), typed(3, 1, "")]
  expect submitted(`"ab"`, keystrokes) == [typed(2, 0, "x")]
  expect submitted(`"ab"`, keystrokes + [typed(1, 2, "Z")]) == [typed(1, 1, "Z")]

  var server = Server.new(:text("ab")), bo = join(server)
  sent = submit_all(edit bo, [typed(1, 0, "x"), typed(1, 1, "")])
  expect sent.ops == [typed(1, 0, "")] and server.submit(sent).erased == []
}

test "nothing else is joined" {
  ops: List<Op> = each(
    [splice("t", 3, 0, "x"), splice("t", 0, 0, "y")],
    [splice("t", 3, 0, "xy"), splice("t", 4, 0, "z")],
    [splice("t", 3, 0, "x"), splice("u", 4, 0, "y")],
    [splice("t", 3, 0, "x"), increment("n", 1), splice("t", 4, 0, "y")],
    [increment("n", 1), increment("n", 1)],
  )

  expect submitted(`{"n":0,"t":"abc","u":"abcd"}`, ops) == ops
}

test "nothing is joined to what's been submitted" {
  var server = Server.new(:text("")), bo = join(server)
  sent = submit_all(edit bo, [typed(0, 0, "a")])
  bo.apply(typed(1, 0, "b"))
  bo.apply(typed(2, 0, "c"))
  expect bo.unconfirmed_submission()?.ops == [typed(0, 0, "a")]

  _ = bo.receive(server.submit(sent).commit)
  expect bo.next_submission()?.ops == [typed(1, 0, "bc")]
}

test "a correction stays in one piece" {
  outcome = race(`"Buy milj"`, [typed(8, 0, " today")], [typed(7, 1, ""), typed(7, 0, "k")])
  expect outcome.server.document == :text("Buy milk today")
}

test "a keystroke carries on from a splice as it's been rewritten" {
  var server = Server.new(:text("Buy milk")), bo = join(server)
  bo.apply(typed(8, 0, "s"))
  _ = bo.receive(commit_by_ann(edit server, [typed(4, 0, "oat ")]))
  var other = copy bo
  expect submit_all(edit other, [typed(9, 0, "!")]).ops == [typed(12, 0, "s"), typed(9, 0, "!")]
  expect submit_all(edit bo, [typed(13, 0, "!")]).ops == [typed(12, 0, "s!")]
}

test "a keystroke joins a splice that's been split" {
  var server = Server.new(:text("abcdef")), bo = join(server)
  bo.apply(typed(1, 4, ""))
  _ = bo.receive(commit_by_ann(edit server, [typed(3, 0, "X")]))
  var deleter = copy bo
  expect submit_all(edit deleter, [typed(1, 1, "")]).ops == [typed(1, 5, "")]

  sent = submit_all(edit bo, [typed(1, 0, "Y")])
  expect sent.ops.size == 1
  expect server.submit(sent).erased == [removed("bc", 1), removed("de", 4)]
  expect server.document == :text("aYXf") and bo.document == server.document
}

test "a keystroke joins a splice whose text has moved, and not one that has taken its path" {
  var server = Server.new(parse(`["a","bc"]`)), bo = join(server)
  bo.apply(splice("0", 1, 0, "x"))
  _ = bo.receive(commit_by_ann(edit server, [move("0", "1")]))
  var other = copy bo
  expect submit_all(edit bo, [splice("1", 2, 0, "y")]).ops == [splice("1", 1, 0, "xy")]

  elsewhere = splice("0", 2, 0, "y")
  expect submit_all(edit other, [elsewhere]).ops == [splice("1", 1, 0, "x"), elsewhere]
}

test "a keystroke that's refused isn't joined" {
  var bo = join(Server.new(:text("ab")))
  bo.apply(typed(2, 0, "x"))
  before = copy bo
  expect bo.apply(typed(3, 1, "y")) fails :past_the_end
  expect bo == before
}

test "each keystroke of a dropped splice is reported as it was made, whether sent or waiting" {
  var server = Server.new(parse(`{"n":0,"t":"ab"}`)), bo = join(server)
  ops = [splice("t", 2, 0, "x"), splice("t", 3, 0, "y"), splice("t", 3, 1, ""), increment("n", 1)]
  for op in ops { bo.apply(op) }
  if each(true, false) { _ = bo.next_submission() }

  expect bo.receive(commit_by_ann(edit server, [set("t", "0")])).dropped
    == List.filled_by(3, index => Dropped { index, op: ops[index], reason: :target_gone })

  bo.apply(increment("n", 2))
  expect bo.receive(commit_by_ann(edit server, [delete("n")])).dropped.map(each => each.index)
    == [3, 4]
}

test "two people who type the same fix make it once" {
  keystrokes = [typed(7, 1, ""), typed(7, 0, "k")]
  outcome = race(`"Buy milj"`, keystrokes, keystrokes)
  expect outcome.server.document == :text("Buy milk")
  expect outcome.bos.dropped == [Dropped { index: 0, op: typed(7, 1, "k"), reason: :already_done }]
  expect outcome.update.dropped
    == List.filled_by(2, index => Dropped { index, op: keystrokes[index], reason: :already_done })
}

test "an operation that's been dropped doesn't keep two keystrokes apart" {
  var server = Server.new(parse(`{"n":0,"t":""}`)), bo = join(server)
  for op in [splice("t", 0, 0, "x"), increment("n", 1)] { bo.apply(op) }
  _ = bo.receive(commit_by_ann(edit server, [delete("n")]))
  expect submit_all(edit bo, [splice("t", 1, 0, "y")]).ops == [splice("t", 0, 0, "xy")]
  expect bo.receive(commit_by_ann(edit server, [delete("t")])).dropped.map(each => each.index)
    == [0, 2]
}

// test/large.stet times this.
test "10,000 keystrokes each make two small submissions" {
  start = "a".repeat(1000)
  var server = Server.new(:text(start))
  var ann = Client.new("ann", server.snapshot()), bo = join(server)
  anns = submit_all(edit ann, List.filled_by(10_000, n => typed(n, 0, "x")))
  bos = submit_all(edit bo, List.filled_by(10_000, n => typed(1000 + n, 0, "y")))
  for sent in [anns, bos] {
    expect sent.ops.size == 1 and json.encode(sent).size < 11_000
    commit = server.submit(sent).commit
    _ = ann.receive(commit)
    _ = bo.receive(commit)
  }

  expect server.document == :text("x".repeat(10_000) + start + "y".repeat(10_000))
  expect ann.document == server.document and bo.document == server.document
}
