import json
import ./notation { delete, increment, insert, move, parse, set }
import ./note { Note }

fn new_client() -> Client {
  Client.new("ann", Snapshot { revision: 0, document: parse("[1,2]") })
}

fn by(client: Str, revision: Size, ops: [Op]) -> Commit {
  Commit { revision, client, sequence: 0, ops }
}

test "edits show at once, and are sent one submission at a time" {
  var client = new_client()
  expect client.next_submission() is none and client.is_settled()
  client.apply(set("0", "7"))
  expect client.next_submission()?.ops == [set("0", "7")]
  client.apply(set("1", "8"))
  expect client.document == parse("[7,8]")
  expect client.next_submission() is none and not client.is_settled()

  expect client.receive(by("ann", 1, [set("0", "7")])) == Update {}
  expected = Submission { client: "ann", sequence: 1, base: 1, ops: [set("1", "8")] }
  expect client.next_submission() == expected and client.unconfirmed_submission() == expected
}

test "a commit is rewritten past the client's edits, and says which of them it drops" {
  var client = new_client()
  client.apply(insert("0", "0"))
  _ = client.next_submission()
  client.apply(increment("1", 5))

  expect client.receive(by("bo", 1, [delete("0")])) == Update {
    applied: [delete("1")],
    dropped: [Dropped { index: 1, op: increment("1", 5), reason: :target_gone }],
  }

  expect client.receive(by("bo", 1, [delete("0")])) == Update {}
  expect client.receive(by("cy", 2, [])) == Update {}
  expect client.document == parse("[0,2]")
}

test "what's refused changes nothing" {
  var client = new_client()
  client.apply(set("0", "7"))
  _ = client.next_submission()
  before = copy client
  expect client.apply(delete("2")) fails :no_value
  expect client.receive(by("bo", 2, [])) fails :missed_commits
  expect client.receive(by("ann", 1, [set("0", "8")])) fails :id_in_use
  expect client.receive(by("bo", 1, [delete("0"), delete("1")])) fails :does_not_apply(:no_value)
  expect client == before
}

test "a commit with an index that no list has is refused" {
  var client = new_client()
  client.apply(insert("0", "0"))
  before = copy client
  text = `{"revision":1,"client":"bo","sequence":0,"ops":[{"delete":[72057594037927936]}]}`
  expect client.receive(json.decode<Commit>(text)) fails :impossible_index
  expect client == before
}

test "no commit crashes a client, and one that's refused changes nothing" (
  ops: List<Op>,
  notes: List<Note>,
) {
  var client = new_client()
  client.apply(insert("0", "[]"))
  _ = client.next_submission()
  client.apply(move("1", "0/0"))
  before = copy client
  _ = client.receive(Commit { ..by("bo", 1, ops), notes }) catch _ { expect client == before }
}
