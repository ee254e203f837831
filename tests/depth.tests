// The limit on how deeply edits may nest a document.

import json
import treeot { Op, Path, Server, Snapshot, Step, Submission, Value }

fn nested(count: Size) -> Value { Value.from_json("[".repeat(count) + "]".repeat(count)) }

// The path to the first item of the first item, and so on.
fn firsts(count: Size) -> Path { List.filled(count, Step.index(0)) }

fn from(client: Str, base: Size, ops: [Op]) -> Submission {
  Submission { client, sequence: 0, base, ops }
}

test "one small submission can't leave a snapshot unreadable" {
  var server = Server.new(nested(1))
  ops = [treeot.insert(firsts(1), nested(20)), treeot.insert(firsts(21), nested(9990))]
  _ = server.submit(from("ann", 0, ops)) catch _ {}
  expect json.decode<Snapshot>(json.encode(server.snapshot())) succeeds
}
