import ./notation { delete, increment, insert, move, parse, set, splice }
import ./server { Server }

test "a submission is written as JSON, and read back" {
  ops = [
    insert("cards/0", `{"title":"Tea","price":1.50}`),
    delete("cards/1"),
    move("cards/0", "done/0"),
    set("", "null"),
    increment("votes", -1),
    splice("title", 4, 2, "é"),
  ]

  submission = Submission { client: "ann", sequence: 0, base: 4, ops }
  text = `{"client":"ann","sequence":0,"base":4,"ops":[`
    + `{"insert":[["cards",0],{"price":1.50,"title":"Tea"}]},`
    + `{"delete":["cards",1]},`
    + `{"move":[["cards",0],["done",0]]},`
    + `{"set":[[],null]},`
    + `{"increment":[["votes"],-1]},`
    + `{"splice":[["title"],{"position":4,"removed":[{"position":4,"count":2}],"added":"é"}]}]}`

  expect json.encode(submission) == text
  expect json.decode<Submission>(text) == submission
}

test "a commit only has notes if one of them says something" {
  text = `{"revision":2,"client":"bo","sequence":0,"ops":[{"move":[["b",0],["a",0]]},`
    + `{"delete":["b"]}],"notes":[{"is_repair":true,"doom":{"at":["b"],"depth":1},`
    + `"standing":{"id":[1,0]}},{"standing":{}}]}`

  var server = Server.new(parse(`{"a":[1],"b":[]}`))
  anns = Submission { client: "ann", sequence: 0, base: 0, ops: [move("a/0", "b/0")] }
  expect server.submit(anns).commit.notes == []

  commit = server.submit(Submission { ..anns, client: "bo", ops: [delete("b")] }).commit
  expect json.encode(commit) == text
  expect json.decode<Commit>(text) == commit
}

test "commits and snapshots survive a trip through JSON" (commit: Commit, snapshot: Snapshot) {
  expect json.decode<Commit>(json.encode(commit)) == commit
  expect json.decode<Snapshot>(json.encode(snapshot)) == snapshot
}

test "a key that looks like a number stays a key" {
  expect json.decode<Op>(`{"delete":["0",0]}`) == :delete([:key("0"), :index(0)])
}

test "an operation that no document could take isn't read" {
  text = each(`{"delete":[]}`, `{"delete":[-1]}`, `{"delete":[1.5]}`, `{"move":[[0],[]]}`)
  expect json.decode<Op>(text) fails json.Error { .. }
}

test "a deep document can be sent in a snapshot" {
  snapshot = Snapshot { revision: 1, document: parse("[".repeat(500) + "]".repeat(500)) }
  expect json.decode<Snapshot>(json.encode(snapshot)) == snapshot
}

test "a value that repeats a key isn't read" {
  expect json.decode<Op>(`{"set":[[],{"a":1,"a":2}]}`) fails json.Error { .. }
}
