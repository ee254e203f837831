import ./notation { delete, increment, insert, parse, set, splice }
import ./note { Note }

fn from(client: Str, base: Size, ops: [Op], sequence: Size = 0) -> Submission {
  Submission { client, sequence, base, ops }
}

// Ann has deleted the first number, and Bo has added to the last.
fn busy_server() -> Server {
  var server = Server.new(parse("[1,2,3]"))
  _ = server.submit(from("ann", 0, [delete("0")]))
  _ = server.submit(from("bo", 0, [increment("2", 10)]))
  server
}

test "a late submission is transformed, and says what was dropped" {
  var server = busy_server()
  receipt = server.submit(from("cy", 0, [set("0", "7"), set("1", "8")]))
  expect receipt.commit == Commit { revision: 3, client: "cy", sequence: 0, ops: [set("0", "8")] }
  expect receipt.dropped == [Dropped { index: 0, op: set("0", "7"), reason: :target_gone }]
  expect not receipt.is_repeat
  expect server.snapshot() == Snapshot { revision: 3, document: parse("[8,13]") }
}

test "of two competing writes, the one that arrives first wins" {
  var server = Server.new(parse("[1]"))
  _ = server.submit(from("bo", 0, [set("0", "8")]))
  expect server.submit(from("ann", 0, [set("0", "9")])).dropped[0].reason == :outranked
  expect server.document == parse("[8]")
}

test "a repeat gets the same answer, and changes nothing" {
  var server = busy_server()
  submission = from("cy", 0, [set("0", "7"), increment("1", 5)])
  receipt = server.submit(submission)
  _ = server.submit(from("cy", 3, [increment("0", 1)], sequence: 1))
  before = copy server
  expect server.submit(submission) == Receipt { ..receipt, is_repeat: true }
  expect server == before
}

// Also checks that the refusal leaves the server alone.
fn refusal(submission: Submission) -> ServerError? {
  var server = busy_server()
  _ = server.submit(submission) catch error {
    expect server == busy_server()
    return error
  }

  none
}

test refusal {
  from("cy", 3, [])                                  => :future_revision
  from("ann", 0, [delete("0")], sequence: 1)         => :out_of_turn
  from("ann", 0, [delete("1")])                      => :out_of_turn
  from("cy", 0, [delete("{1 << 56}")])               => :impossible_index
  from("cy", 0, [splice("1", 0, (1 << 48) + 1, "")]) => :impossible_index
  from("cy", 0, [insert("0", "0"), set("4", "0")])   => :does_not_apply(:no_value)
}

test "no submission crashes the server, and one that's refused changes nothing" (
  ops: List<Op>,
  notes: List<Note>,
  base: u8,
) {
  _ = refusal(Submission { ..from("cy", base % 4, ops), notes })
}

test "old commits can be forgotten" {
  var server = busy_server()
  expect server.commits_after(0).map(commit => commit.revision) == [1, 2]
  server.forget_through(1)
  server.forget_through(0)
  expect server.commits_after(1).map(commit => commit.revision) == [2]
  expect server.commits_after(2).is_empty()
  expect server.submit(from("ann", 0, [delete("0")])) fails :forgotten_revision
  expect server.forget_through(3) fails :future_revision
}

test "a server resumes from a snapshot and the commits after it" {
  server = busy_server()
  start = Snapshot { revision: 0, document: parse("[1,2,3]") }
  commits = server.commits_after(0)
  expect Server.resume(start, commits) == server
  expect Server.resume(start, commits[1..]) fails :future_revision
  expect Server.resume(server.snapshot(), commits) fails :forgotten_revision
}
