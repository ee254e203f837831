import ./notation { after, delete, insert, move, parse, set }
import ./random_edits { Editor, ids }
import ./value { Value }

data Merged { document: Value, first_dropped: List<Dropped>, second_dropped: List<Dropped> }

// Checks that both orders agree.
fn merge(start: Value, first: [Op], second: [Op]) -> Merged {
  var new_first = Batch.of(first), new_second = Batch.of(second)
  transform_batches(edit new_first, edit new_second)
  document = after(after(start, first), new_second.ops())
  expect document == after(after(start, second), new_first.ops())
  Merged {
    document,
    first_dropped: new_first.dropped_ops(),
    second_dropped: new_second.dropped_ops(),
  }
}

test "a dropped operation comes back as it was written, and takes those that depend on it" {
  second = [insert("list/0", "0"), insert("k", "[]"), insert("k/0", "1"), set("list/2", "9")]
  merged = merge(parse(`{"list":[1,2]}`), [insert("k", "7"), delete("list/1")], second)
  expect merged.document == parse(`{"k":7,"list":[0,1]}`)
  expect merged.second_dropped == [
    Dropped { index: 1, op: second[1], reason: :outranked },
    Dropped { index: 2, op: second[2], reason: :destination_gone },
    Dropped { index: 3, op: second[3], reason: :target_gone },
  ]
}

test "an edit still finds its target when the move before it is taken back" {
  merged = merge(parse("[[1],[2]]"), [delete("1")], [move("0/0", "1/0"), set("1/0", "9")])
  expect merged.document == parse("[[9]]")
}

test "a value that only passed through a deleted list gets to where it was going" {
  merged = merge(parse("[[1],[],[]]"), [delete("1")], [move("0/0", "1/0"), move("1/0", "2/0")])
  expect merged.document == parse("[[],[1]]")
  expect merged.second_dropped.map(dropped => dropped.index) == [0]
}

test "a value is lost if the lists that it's moved from and to are both deleted" {
  mover = [move("0/0", "1/0"), delete("0")]
  deleter = [delete("1")]
  expect merge(parse("[[1],[2],3]"), mover, deleter).document == parse("[3]")
  expect merge(parse("[[1],[2],3]"), deleter, mover).document == parse("[3]")
}

test "two people who create the same list can both add to it" {
  first = [insert("tags", "[]"), insert("tags/0", "1")]
  second = [insert("tags", "[]"), insert("tags/0", "2")]
  expect merge(parse(`{}`), first, second).document == parse(`{"tags":[1,2]}`)
}

test "random runs of edits converge, and each increment finds its number" (seed: u64) {
  for round in 0..20 {
    var editor = Editor.new(seed +% u64(round), can_erase: round % 4 != 0)
    start = editor.document()
    first = editor.ops(start, editor.below(9))
    merged = merge(start, first, editor.ops(start, editor.below(9)))
    dropped = merged.first_dropped + merged.second_dropped
    editor.check(merged.document, dropped.map(each => each.op))

    // If nobody erases anything, then nothing that was there is lost.
    if round % 4 == 0 { expect ids(start).all(id => ids(merged.document).has(id)) }
  }
}
