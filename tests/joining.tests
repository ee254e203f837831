// Bo's client joins his keystrokes. Ann's edits reach the server first.

import treeot { Client, Op, Server }
import ../src/notation { increment, parse, splice }
import ./reports { submit_all }
import ./typing { removed, typed }

fn join(server: Server) -> Client { Client.new("bo", server.snapshot()) }

fn submitted(start: Str, ops: [Op]) -> List<Op> {
  var bo = join(Server.new(parse(start)))
  submit_all(edit bo, ops).ops
}

test "each letter shows at once, and they're submitted as one splice" {
  var bo = join(Server.new(:text("Buy ")))
  for at, letter in "milk".char_list() {
    bo.apply(typed(4 + at, 0, "{letter}"))
    expect bo.document == :text("Buy milk"[..5 + at])
  }

  expect bo.next_submission()?.ops == [typed(4, 0, "milk")]
  expect submitted(`""`, [typed(0, 0, "😀"), typed(1, 0, "é"), typed(2, 0, "!")])
    == [typed(0, 0, "😀é!")]
}

test "backspaces and forward deletes are joined, and erase one stretch" {
  var server = Server.new(:text("abcdef")), bo = join(server)
  sent = submit_all(edit bo, [typed(3, 1, ""), typed(2, 1, ""), typed(2, 1, ""), typed(2, 0, "X")])
  expect sent.ops == [typed(2, 3, "X")]
  expect server.submit(sent).erased == [removed("cde", 2)]
  expect server.document == :text("abXf") and bo.document == server.document
}

test "what's typed and then removed is never sent" {
  keystrokes = [typed(2, 0, "x"), typed(3, 0, "y"), typed(3, 1, "")]
  expect submitted(`"ab"`, keystrokes) == [typed(2, 0, "x")]
  expect submitted(`"ab"`, keystrokes + [typed(1, 2, "Z")]) == [typed(1, 1, "Z")]

  var server = Server.new(:text("ab")), bo = join(server)
  sent = submit_all(edit bo, [typed(1, 0, "x"), typed(1, 1, "")])
  expect sent.ops == [typed(1, 0, "")] and server.submit(sent).erased == []
}

test "nothing else is joined" {
  ops: List<Op> = each(
    [splice("t", 3, 0, "x"), splice("t", 0, 0, "y")],
    [splice("t", 3, 0, "xy"), splice("t", 4, 0, "z")],
    [splice("t", 3, 0, "x"), splice("u", 4, 0, "y")],
    [splice("t", 3, 0, "x"), increment("n", 1), splice("t", 4, 0, "y")],
    [increment("n", 1), increment("n", 1)],
  )

  expect submitted(`{"n":0,"t":"abc","u":"abcd"}`, ops) == ops
}

test "nothing is joined to what's been submitted" {
  var server = Server.new(:text("")), bo = join(server)
  sent = submit_all(edit bo, [typed(0, 0, "a")])
  bo.apply(typed(1, 0, "b"))
  bo.apply(typed(2, 0, "c"))
  expect bo.unconfirmed_submission()?.ops == [typed(0, 0, "a")]

  _ = bo.receive(server.submit(sent).commit)
  expect bo.next_submission()?.ops == [typed(1, 0, "bc")]
}
