import ./audit { Audit, Edit, mark_dropped }
import ./batch { Dropped }
import ./notation { after, delete, insert, move, parse, set }
import ./random_edits { Editor, ids }
import ./traced { Traced }
import ./value { Value }

data Merged { document: Value, first_dropped: List<Dropped>, second_dropped: List<Dropped> }

// Checks that both orders agree.
fn merge(start: Value, first: [Op], second: [Op]) -> Merged {
  (new_first, new_second) = transform_runs(first, second)
  document = after(after(start, first), new_second.ops())
  expect document == after(after(start, second), new_first.ops())
  Merged {
    document,
    first_dropped: new_first.dropped_ops(),
    second_dropped: new_second.dropped_ops(),
  }
}

test "a dropped operation comes back as it was written, and takes those that depend on it" {
  second = [insert("list/0", "0"), insert("k", "[]"), insert("k/0", "1"), set("list/2", "9")]
  merged = merge(parse(`{"list":[1,2]}`), [insert("k", "7"), delete("list/1")], second)
  expect merged.document == parse(`{"k":7,"list":[0,1]}`)
  expect merged.second_dropped == [
    Dropped { index: 1, op: second[1], reason: :outranked },
    Dropped { index: 2, op: second[2], reason: :destination_gone },
    Dropped { index: 3, op: second[3], reason: :target_gone },
  ]
}

test "an edit still finds its target when the move before it is taken back" {
  merged = merge(parse("[[1],[2]]"), [delete("1")], [move("0/0", "1/0"), set("1/0", "9")])
  expect merged.document == parse("[[9]]")
}

test "a value that only passed through a deleted list gets to where it was going" {
  merged = merge(parse("[[1],[],[]]"), [delete("1")], [move("0/0", "1/0"), move("1/0", "2/0")])
  expect merged.document == parse("[[],[1]]")
  expect merged.second_dropped.map(dropped => dropped.index) == [0]
}

test "a value is lost if the lists that it's moved from and to are both deleted" {
  mover = [move("0/0", "1/0"), delete("0")]
  deleter = [delete("1")]
  expect merge(parse("[[1],[2],3]"), mover, deleter).document == parse("[3]")
  expect merge(parse("[[1],[2],3]"), deleter, mover).document == parse("[3]")
}

test "a value is lost if its move is outranked, and the list that it came from is deleted" {
  start = parse(`{"list":[1]}`)
  merged = merge(start, [insert("k", "2")], [move("list/0", "k"), delete("list")])
  expect merged.document == parse(`{"k":2}`)
}

test "a value can't go back to a key that a winning edit has filled" {
  start = parse(`{"a":1,"list":[]}`)
  mover = [move("a", "list/0"), insert("a", "2")]
  expect merge(start, mover, [delete("list")]).document == parse(`{"a":2}`)
  expect merge(start, [delete("list")], mover).document == parse(`{"a":1}`)
}

test "a value can't go back to a list that a winning edit has moved inside it" {
  start = parse("[[[1],2],[]]")
  mover = [move("0/0", "1/0"), move("0", "0/0/0")]
  expect merge(start, mover, [delete("1")]).document == parse("[[2]]")
  expect merge(start, [delete("1")], mover).document == parse("[[[1],2]]")
}

test "a value goes all the way back if each list that it was moved to is deleted" {
  start = parse("[[1,2,3],[],[]]")
  mover = [move("0/1", "1/0"), move("1/0", "2/0")]
  deleter = [delete(each("1", "2")), delete("1")]
  expect merge(start, mover, deleter).document == parse("[[1,2,3]]")
  expect merge(start, deleter, mover).document == parse("[[1,2,3]]")
}

test "a value goes back if two people move it, and each deletes the other's destination" {
  start = parse(`{"todo":[1,2,3],"doing":[],"done":[]}`)
  first = [move("todo/1", "doing/0"), delete("done")]
  second = [move("todo/1", "done/0"), delete("doing")]
  audit(start, first, second)
  expect merge(start, first, second).document == parse(`{"todo":[1,2,3]}`)
}

test "a value goes back if two people move it, and neither's destination can take it" {
  start = parse(`{"a":1,"list":[]}`)
  first = [move("a", "list/0"), insert("b", "2")]
  second = [move("a", "b"), delete("list")]
  audit(start, first, second)
  expect merge(start, first, second).document == parse(`{"a":1,"b":2}`)
}

test "a value that two people move keeps its way back through the loser's other edits" {
  start = parse("[[1,2,3],[],[],[]]")
  first = [move("0/1", "1/0"), delete("3")]
  second = [move("0/1", "2/0"), insert("0/0", "4"), move("2/0", "3/0"), delete("1"), delete("1")]
  audit(start, first, second)
  expect merge(start, first, second).document == parse("[[4,1,2,3]]")
}

test "a value goes where the loser put it, if the winner's move is taken back" {
  start = parse(`{"todo":[1],"doing":[],"done":[]}`)
  first = [move("todo/0", "doing/0"), delete("todo")]
  second = [move("todo/0", "done/0"), delete("doing")]
  expect merge(start, first, second).document == parse(`{"done":[1]}`)
}

test "a winner who moves a value straight back keeps it there" {
  start = parse(`{"todo":[1],"doing":[],"done":[]}`)
  first = [move("todo/0", "doing/0"), move("doing/0", "todo/0")]
  second = [move("todo/0", "done/0"), delete("doing")]
  audit(start, first, second)
  merged = merge(start, first, second)
  expect merged.document == parse(`{"done":[],"todo":[1]}`)
  expect merged.second_dropped == [Dropped { index: 0, op: second[0], reason: :outranked }]
}

test "if two people make the same move, either can move the value on" {
  start = parse(`{"todo":[1],"doing":[],"done":[]}`)
  shorter = [move("todo/0", "doing/0")]
  longer = [shorter[0], move("doing/0", "done/0"), delete("todo")]
  expect merge(start, shorter, longer).document == parse(`{"doing":[],"done":[1]}`)
  expect merge(start, longer, shorter).document == parse(`{"doing":[],"done":[1]}`)
}

test "a value that two people move can't go back to a key that the loser has filled" {
  start = parse(`{"a":1,"c":3,"list":[]}`)
  first = [move("a", "list/0"), insert("b", "2"), move("c", "d")]
  second = [move("a", "b"), move("c", "a"), delete("list")]
  audit(start, first, second)
  expect merge(start, first, second).document == parse(`{"b":2,"d":3}`)
}

test "what two people type in the same gap isn't interleaved" {
  first = [insert("1", "2"), insert("2", "3")]
  second = [insert("1", "4"), insert("2", "5")]
  expect merge(parse("[1,6]"), first, second).document == parse("[1,2,3,4,5,6]")
}

test "two people who create the same list can both add to it" {
  first = [insert("tags", "[]"), insert("tags/0", "1")]
  second = [insert("tags", "[]"), insert("tags/0", "2")]
  expect merge(parse(`{}`), first, second).document == parse(`{"tags":[1,2]}`)
}

test "random runs of edits converge, and each increment finds its number" (seed: u64) {
  for round in 0..20 {
    var editor = Editor.new(seed +% u64(round), can_erase: round % 4 != 0)
    start = editor.document()
    first = editor.ops(start, editor.below(9))
    merged = merge(start, first, editor.ops(start, editor.below(9)))
    dropped = merged.first_dropped + merged.second_dropped
    editor.check(merged.document, dropped.map(each => each.op))

    // If nobody erases anything, then nothing that was there is lost.
    if round % 4 == 0 { expect ids(start).all(id => ids(merged.document).has(id)) }
  }
}

fn as_edits(author: Int, start: Value, ops: [Op], batch: Batch) -> List<Edit> {
  var document = Traced.of(start), edits = List<Edit>()
  for op in ops {
    edits.push(Edit { author, revision: 0, op, change: document.apply(op) })
  }

  mark_dropped(edit edits, batch.dropped_ops())
  edits
}

// Audits a merge as each of its authors gets it.
fn audit(start: Value, first: [Op], second: [Op]) {
  (new_first, new_second) = transform_runs(first, second)
  firsts = as_edits(1, start, first, new_first)
  seconds = as_edits(2, start, second, new_second)

  var one = Audit { document: Traced.of(start) }, another = copy one
  one.accept(firsts)
  one.check(seconds, new_second.ops())
  another.accept(seconds)
  another.check(firsts, new_first.ops())
  expect one.document == another.document
}

test "each edit in a random run does what its author meant, or is dropped for a true reason" (
  seed: u64,
) {
  for round in 0..40 {
    var editor = Editor.new(seed +% u64(round), can_erase: round % 4 != 0)
    start = editor.document()
    first = editor.ops(start, 1 + editor.below(7))
    second = editor.ops(start, 1 + editor.below(7))
    audit(start, first, second)
  }
}

test "each edit to a cramped document does what was meant, or is truly dropped" (seed: u64) {
  for round in 0..40 {
    var editor = Editor.new(seed +% u64(round), can_erase: false)
    start = editor.cramped_document()
    first = editor.ops(start, 1 + editor.below(5))
    audit(start, first, editor.ops(start, 1 + editor.below(5)))
  }
}

test "each splice among other edits does what was meant, or is truly dropped" (seed: u64) {
  for round in 0..20 {
    var editor = Editor.new(seed +% u64(round), can_erase: round % 4 != 0, can_type: true)
    start = editor.document()
    first = editor.ops(start, 1 + editor.below(9))
    second = editor.ops(start, 1 + editor.below(9))
    audit(start, first, second)
    _ = merge(start, first, second)
  }
}

test "the audit knows that two people's moves may together put a value's way back inside it" {
  first = [move("0/a", "2/0"), move("0", "0/b"), move("0/b", "2")]
  second = [move("1", "0/a/0"), move("0/a/0", "0/a/1"), delete("1")]
  audit(parse(`[{"a":[1]},{},[]]`), first, second)
}

test "the audit knows that an overwritten list may be lost along with what was made in it" {
  first = [insert("a/0", "[2]"), move("a/0", "b"), move("a", "b/0"), insert("a", "3")]
  start = parse(`{"a":[1]}`)
  second = [set("a", "4")]
  (new_first, new_second) = transform_runs(first, second)

  // As on a server, the first edits are committed, so they aren't marked as dropped.
  var server = Audit { document: Traced.of(start) }
  server.accept(as_edits(1, start, first, Batch.empty()))
  server.check(as_edits(2, start, second, new_second), new_second.ops())
}

test "moves into what's erased are taken back last first" {
  start = parse(`{"inbox":[1,2,3],"archive":[[],[]]}`)
  moves = [move("inbox/1", "archive/0/0"), move("inbox/0", "archive/1/0")]
  (_, erasers) = transform_runs(moves, [delete("archive")])
  expect erasers.ops()
    == [move("archive/1/0", "inbox/0"), move("archive/0/0", "inbox/1"), delete("archive")]
  audit(start, moves, [delete("archive")])
}

test "of the values that are moved out of what's erased, only the first is deleted before it" {
  start = parse("[[1,2,3],4]")
  moves = [move("0/0", "0"), move("1/0", "3"), move("1/0", "0")]
  (_, erasers) = transform_runs(moves, [delete("0")])
  expect erasers.ops() == [delete("1"), delete("1"), delete("0"), delete("1")]
  expect merge(start, moves, [delete("0")]).document == parse("[4]")
  audit(start, moves, [delete("0")])
}

test "a value can still be moved into one that's rescued from what's erased" {
  start = parse(`{"inbox":[[1],2,3],"archive":[[]]}`)
  moves = [
    move("inbox/0", "archive/0"),
    move("inbox/0", "archive/1/0"),
    move("inbox/0", "archive/0/1"),
  ]

  expect merge(start, moves, [delete("archive")]).document == parse(`{"inbox":[[1,3],2]}`)
  expect merge(start, [delete("archive")], moves).document == parse(`{"inbox":[[1,3],2]}`)
}

test "a long run that erases nothing is rewritten truly after one that erases" (seed: u64) {
  for round in 0..10 {
    var editor = Editor.new(seed +% u64(round))
    start = editor.document()
    at = "{editor.below(3)}"
    eraser = if round % 2 == 0 { delete(at) } else { set(at, "[0]") }
    var moves = List<Op>()
    while moves.size < 12 {
      op = editor.op(after(start, moves))
      if op is :move(_, _) | :insert(_, _) { moves.push(op) }
    }

    audit(start, moves, [eraser])
    audit(start, [eraser], moves)
  }
}
