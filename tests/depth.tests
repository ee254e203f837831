// The limit on how deeply edits may nest a document.

import json
import treeot { Client, Commit, Op, Path, Receipt, Server, Snapshot, Step, Submission, Value }

fn nested(count: Size) -> Value { Value.from_json("[".repeat(count) + "]".repeat(count)) }

// The path to the first item of the first item, and so on.
fn firsts(count: Size) -> Path { List.filled(count, Step.index(0)) }

fn from(client: Str, base: Size, ops: [Op]) -> Submission {
  Submission { client, sequence: 0, base, ops }
}

test "one small submission can't leave a snapshot unreadable" {
  var server = Server.new(nested(1))
  ops = [treeot.insert(firsts(1), nested(20)), treeot.insert(firsts(21), nested(9990))]
  expect server.submit(from("ann", 0, ops)) fails :too_deep
  expect server == Server.new(nested(1))
  expect json.decode<Snapshot>(json.encode(server.snapshot())) succeeds
}

// Returns whether a client and a server each take an edit. They have to agree, and may only refuse
// it as too deep.
fn is_accepted(document: Value, op: Op) -> Bool {
  var server = Server.new(document), client = Client.new("ann", server.snapshot())
  before = copy client
  client.apply(op) catch :too_deep {
    expect server.submit(from("ann", 0, [op])) fails :too_deep
    expect client == before and server == Server.new(document)
    return false
  }

  receipt = server.submit(client.next_submission() else panic("it has an edit"))
  expect json.decode<Receipt>(json.encode(receipt)) == receipt
  expect json.decode<Snapshot>(json.encode(server.snapshot())).document == client.document
  true
}

test "an insert may put a value 1,000 steps down, and no further" {
  expect is_accepted(nested(1), treeot.insert(firsts(1), nested(1000)))
  expect not is_accepted(nested(1), treeot.insert(firsts(1), nested(1001)))
  expect is_accepted(nested(1000), treeot.insert(firsts(1000), Value.from_int(7)))
  expect not is_accepted(nested(1001), treeot.insert(firsts(1001), Value.from_int(7)))
}

test "a set may put a value 1,000 steps down and no further, and maps count as lists do" {
  maps = Value.from_json(`{"a":0,"b":`.repeat(1000) + "0" + "}".repeat(1000))
  expect is_accepted(nested(2), treeot.set([], maps))
  expect not is_accepted(nested(2), treeot.set(firsts(1), maps))
}

test "a move to a longer path counts what's inside its value" {
  document = Value.list([nested(400), nested(601)])
  expect is_accepted(document, treeot.move([:index(1)], firsts(400)))
  expect not is_accepted(document, treeot.move([:index(1)], firsts(401)))
}

test "an operation is too deep even if a later one takes it back" {
  var server = Server.new(nested(1))
  ops = [treeot.insert(firsts(1), nested(1001)), treeot.delete(firsts(1))]
  expect server.submit(from("ann", 0, ops)) fails :too_deep
}

test "an operation that doesn't fit is refused for that, however deep it is" {
  var server = Server.new(nested(1)), client = Client.new("ann", server.snapshot())
  op = treeot.insert(firsts(1001), :null)
  expect client.apply(op) fails :no_vacancy
  expect server.submit(from("ann", 0, [op])) fails :does_not_apply(:no_vacancy)
}

test "a move is refused if it's only too deep after someone else's" {
  var server = Server.new(:list([nested(400), nested(400), nested(400)]))
  var bo = Client.new("bo", server.snapshot())
  anns = server.submit(from("ann", 0, [treeot.move([:index(1)], firsts(401))])).commit
  before = copy server

  bo.apply(treeot.move([:index(2)], [Step.index(1)] + firsts(400)))
  expect server.submit(bo.next_submission() else panic("he has an edit")) fails :too_deep
  expect server == before and server.revision == 1
  expect bo.receive(anns) succeeds
}

test "a repair can be too deep" {
  var server = Server.new(:list([nested(600), nested(1)]))
  taken_out = [Step.index(1), :index(0)]
  anns = [treeot.move(firsts(600), taken_out), treeot.insert(taken_out + firsts(1), nested(600))]
  _ = server.submit(from("ann", 0, anns))
  expect server.submit(from("bo", 0, [treeot.delete([:index(1)])])) fails :too_deep
}

test "an operation that's dropped isn't too deep" {
  var server = Server.new(nested(2))
  _ = server.submit(from("ann", 0, [treeot.delete(firsts(1))]))
  expect server.submit(from("bo", 0, [treeot.insert(firsts(2), nested(1001))])).dropped.size == 1
}

test "a document that's already too deep takes the edits that put nothing deeper" {
  deep = Value.from_json("[" + "[".repeat(2000) + "0" + "]".repeat(2000) + ",[]]")
  expect is_accepted(deep, treeot.increment(firsts(2001), 1))
  expect is_accepted(deep, treeot.delete(firsts(2001)))
  expect is_accepted(deep, treeot.move(firsts(1), [:index(1)]))
  expect is_accepted(deep, treeot.move(firsts(500), firsts(2)))
  expect not is_accepted(deep, treeot.move(firsts(1), firsts(2)))
  expect not is_accepted(deep, treeot.set(firsts(2001), :null))
}

test "a splice is never too deep" {
  deep = Value.from_json("[".repeat(2000) + `"ab"` + "]".repeat(2000))
  expect is_accepted(deep, treeot.splice(firsts(2000), 1, 1, "c"))
}

test "a commit that's too deep still opens, if it was saved" {
  start = Snapshot { revision: 0, document: nested(1) }
  ops = [treeot.insert(firsts(1), nested(2000))]
  commit = Commit { revision: 1, client: "ann", sequence: 0, ops }

  var server = Server.resume(start, [commit]), client = Client.new("bo", start)
  _ = client.receive(commit)
  expect server.document == nested(2001) and client.document == nested(2001)
  expect server.submit(from("ann", 0, ops)).is_repeat

  var one = nested(1), another = nested(1)
  treeot.apply(edit one, ops[0])
  treeot.apply_all(edit another, treeot.transform_all([], ops).1.ops())
  expect one == nested(2001) and another == nested(2001)
}
