// Bo renames one value again and again, while Ann fills keys and renames it too.

import treeot { Op, Path, Value }
import ../src/notation { after, insert, move, parse }
import ./room { Person, Room }

const start = `{"a":"text"}`
const keys = ["a", "b", "c"]

// Returns every run of up to this many more edits.
fn runs(made: [Op], count: Int, can_insert: Bool) -> List<List<Op>> {
  var found: List<List<Op>> = [copy made]
  if count == 0 { return found }

  document = after(parse(start), made)
  from = keys.first_where(key => has_text(document, [:key(key)])) else panic("nobody deletes it")
  for to in keys.filter(key => document.get([:key(key)]) is none) {
    found.append(runs(made + [move(from, to)], count - 1, can_insert))
    if can_insert {
      found.append(runs(made + [insert(to, "0")], count - 1, can_insert))
    }
  }

  found
}

fn has_text(document: Value, at: Path) -> Bool { document.get(at) is some(:text(_)) }

// Rule 16.
test "a move is only already done if the server's document has had the value there" {
  edits_per_commit = each(1, 3)
  bos_first_submission = each(1, 2, 4)
  for anns in runs([], 3, can_insert: true) {
    for bos in runs([], 4, can_insert: false)[1..] {
      var room = Room.new(start)
      for ops in anns.chunks(edits_per_commit) {
        room.receive(:ann, room.commit(:ann, ops).commit.revision)
      }

      sent = bos.first_items(bos_first_submission)
      receipt = room.commit(:bo, sent)
      room.make(:bo, bos[sent.size..])
      _ = room.settle()

      committed = room.server.commits_after(0).flat_map(commit => commit.ops)
      for dropped in receipt.dropped + room.dropped(:bo) {
        if dropped.reason is :already_done and dropped.op is :move(_, to) {
          states = List.filled_by(committed.size + 1, n => after(parse(start), committed[..n]))
          expect states.any(document => has_text(document, to))
        }
      }
    }
  }
}
