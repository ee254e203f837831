// Runs large documents and long histories through the built package, and prints how long each
// takes.

import treeot { Client, Fields, Op, Path, Server, Step, Value }

data Diverged {}
data NothingToSend {}
data TooSlow {}

fn numbers(count: Size) -> Value { :list(List.filled_by(count, n => Value.from_int(n))) }

// Ann makes one commit for each of her operations, while Bo makes all of his offline.
fn merge(label: Str, take document: Value, anns: [Op], bos: [Op]) {
  started = Clock.monotonic()
  var server = Server.new(document)
  var ann = Client.new("ann", server.snapshot()), bo = Client.new("bo", server.snapshot())
  for op in anns {
    ann.apply(op)
    _ = ann.receive(server.submit(ann.next_submission() else fail NothingToSend {}).commit)
  }

  for op in bos { bo.apply(op) }
  _ = ann.receive(server.submit(bo.next_submission() else fail NothingToSend {}).commit)
  for commit in server.commits_after(0) { _ = bo.receive(commit) }

  if ann.document != server.document or bo.document != server.document { fail Diverged {} }
  Console.print("{label}: {Clock.monotonic() - started}")
}

fn shuffles(count: Size, stride: Size) -> List<Op> {
  List.filled_by(count, n => treeot.move([:index(n * stride % 9973)], [:index(n * 31 % 9973)]))
}

// Every fifth keystroke is a backspace.
fn keystrokes(count: Size, from: Size, stride: Size, letter: Str) -> List<Op> {
  List.filled_by(count, n => {
    position = from + n * stride % 9973
    if n % 5 == 4 {
      treeot.splice([], position, 1, "")
    } else {
      treeot.splice([], position, 0, letter)
    }
  })
}

fn type_in_long_text(letter: Str) {
  text = Value.text(letter.repeat(100_000))
  typing = keystrokes(10_000, 90_000, 7, letter)
  merge("10,000 keystrokes of {letter} in 100,000, against 10", text, typing[..10], typing)
}

fn undo_typing(letter: Str) {
  text = Value.text(letter.repeat(100_000))
  typing = keystrokes(10_000, 90_000, 7, letter)
  merge("100,000 of {letter} removed around 10,000 keystrokes", text, typing, [
    treeot.splice([], 0, 100_000, ""),
  ])

  // The last keystroke doesn't fit, so all the others have to be taken back.
  var document = copy text
  undone = Clock.monotonic()
  treeot.apply_all(
    edit document,
    typing + [treeot.splice([], 200_000, 0, letter)],
  ) catch :past_the_end {}
  if document != text { fail Diverged {} }
  Console.print("10,000 keystrokes of {letter} refused: {Clock.monotonic() - undone}")
}

fn burst(count: Size, from: Size, letter: Str) -> List<Op> {
  List.filled_by(count, n => treeot.splice([], from + n, 0, letter))
}

// Unjoined, these keystrokes would hold the server for about a minute.
fn submit_two_bursts() {
  start = "a".repeat(1000)
  var server = Server.new(:text(start))
  var ann = Client.new("ann", server.snapshot()), bo = Client.new("bo", server.snapshot())
  for op in burst(10_000, 0, "x") { ann.apply(op) }
  for op in burst(10_000, 1000, "y") { bo.apply(op) }

  started = Clock.monotonic()
  _ = server.submit(ann.next_submission() else fail NothingToSend {})
  _ = server.submit(bo.next_submission() else fail NothingToSend {})
  elapsed = Clock.monotonic() - started
  Console.print("the server's part in two bursts of 10,000: {elapsed}")
  if server.document != :text("x".repeat(10_000) + start + "y".repeat(10_000)) { fail Diverged {} }
  if elapsed >= 1s { fail TooSlow {} }
}

fn main() {
  merge("1,000 moves against 1,000", numbers(10_000), shuffles(1000, 7), shuffles(1000, 11))
  merge("one move against 100,000", numbers(10_000), shuffles(100_000, 7), shuffles(1, 11))

  paste = treeot.insert([:index(0)], numbers(1_000_000))
  merge("a million pasted numbers against 1,000 moves", numbers(10_000), shuffles(1000, 7), [paste])

  wide = Value.map(Fields.of(List.filled_by(100_000, n => ("key {n}", Value.null))))
  renames = List.filled_by(1000, n => treeot.move([:key("key {n}")], [:key("new {n}")]))
  merge("1,000 renames in a map of 100,000", wide, renames, [treeot.set([:key("key 9")], :null)])

  // Each move to a longer path has to look through all of its value.
  outer: Path = [:index(0)]
  inner: Path = [:index(0), :index(0)]
  to_and_fro = List.filled_by(100, n => {
    if n % 2 == 0 { treeot.move(outer, inner) } else { treeot.move(inner, outer) }
  })

  heavy = Value.list([numbers(1_000_000), numbers(0)])
  merge("a million numbers moved 100 times, then erased", heavy, to_and_fro, [
    treeot.set([], :null),
  ])

  chain = List.filled_by(1000, n => treeot.insert(List.filled(n + 1, Step.index(0)), numbers(0)))
  merge("1,000 ever deeper inserts, overridden", numbers(1), chain, [treeot.set([], :null)])

  deep = Value.from_json("[".repeat(2000) + "0" + "]".repeat(2000))
  vote = treeot.increment(List.filled(2000, Step.index(0)), 1)
  merge("increments 2,000 levels down", deep, [vote], [vote])

  type_in_long_text("a")
  type_in_long_text("😀")
  undo_typing("é")

  essay = Value.text("é".repeat(10_000))
  typing = keystrokes(1000, 0, 7, "a")
  merge("1,000 keystrokes against 1,000", essay, typing, keystrokes(1000, 0, 11, "b"))
  merge("a million pasted letters against 100 keystrokes", essay, typing[..100], [
    treeot.splice([], 5000, 0, "é".repeat(1_000_000)),
  ])

  submit_two_bursts()
  merge("a burst of 10,000 against 1,000 keystrokes", essay, typing, burst(10_000, 5000, "😀"))
}
