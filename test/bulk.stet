// Has one delete or set meet 10,000 moves, and checks that no call takes two seconds.

import json
import random
import treeot { Client, Commit, Fields, Op, Path, Receipt, Server, Step, Submission, Value }

data Wrong { what: Text }

fn check(is_right: Bool, what: Str) {
  if not is_right { fail Wrong { what } }
}

const count = 10_000

fn texts() -> Text { json.encode(List.filled_by(count, n => "m{n}")) }

fn item(list: Str, index: Size) -> Path { [:key(list), :index(index)] }

// `reported` has each of Ann's edits that she's told was dropped, or Bo that he overrode.
data Race {
  server: Server,
  ann: Client,
  bo: Client,
  reported: List<Op> = [],
  slowest: Duration = 0s,
}

fn Race.new(document: Str) -> Race {
  server = Server.new(Value.from_json(document))
  Race {
    server,
    ann: Client.new("ann", server.snapshot()),
    bo: Client.new("bo", server.snapshot()),
  }
}

fn Race.time(edit self, started: MonotonicTime) {
  @slowest = max(@slowest, Clock.monotonic() - started)
  check(@slowest < 2s, "a call took {@slowest}")
}

fn Race.submit(edit self, submission: Submission?) -> Receipt {
  sent = json.decode<Submission>(json.encode(submission else fail Wrong { what: "no edits" }))
  started = Clock.monotonic()
  receipt = @server.submit(sent)
  @time(started)
  receipt
}

fn Race.catch_up(edit self) {
  for commit in json.decode<List<Commit>>(json.encode(@server.commits_after(@bo.revision))) {
    started = Clock.monotonic()
    @reported.extend(@ann.receive(commit).dropped.map(dropped => dropped.op))
    @time(started)

    resumed = Clock.monotonic()
    @reported.extend(@bo.receive(commit).overridden.map(dropped => dropped.op))
    @time(resumed)
  }
}

fn Race.settle(edit self) {
  @catch_up()
  if @ann.next_submission() is some(rest) { _ = @submit(rest) }
  @catch_up()
  check(@ann.document == @server.document and @bo.document == @server.document, "copies differ")
}

// Ann archives all of her inbox, in one submission.
fn archive_all(eraser: Op, ending: Str, erased_texts: Size) {
  for is_bo_first in [false, true] {
    var race = Race.new(`{"inbox":` + texts() + `,"archive":[],"spam":[]}`)
    moves = List.filled_by(count, n => treeot.move(item("inbox", 0), item("archive", n)))
    for op in moves { race.ann.apply(op) }
    race.bo.apply(eraser)

    if not is_bo_first { _ = race.submit(race.ann.next_submission()) }
    erased = race.submit(race.bo.next_submission()).erased
    if is_bo_first { _ = race.submit(race.ann.next_submission()) }
    race.settle()

    check(race.server.document == Value.from_json(ending), "the document")
    check(race.reported == moves, "the moves that were reported")
    trash = erased.flat_map(each => if each.value is :list(items) { items } else { [each.value] })
    check(trash.size == erased_texts, "the number of erased texts")
    check(Set.of(trash.map(text => text.to_json())).size == trash.size, "a text was erased twice")
    Console.print("{json.encode(eraser)}, first: {is_bo_first}: {race.slowest}")
  }
}

// Moves from two columns of the board `old` to two of `new`, in an order that's drawn at random.
fn scattered(columns_are_maps: Bool) -> (Value, List<Op>) {
  var rng = random.new(1), moves = List<Op>()
  var left = [count / 2, count / 2], filled = [0, 0]
  for _ in 0..count {
    drawn = rng.below(2)
    from = if left[drawn] > 0 { drawn } else { 1 - drawn }
    to = rng.below(2)
    (source, target): (Step, Step) = if columns_are_maps {
      (:key("m{left[from] - 1}"), :key("n{filled[to]}"))
    } else {
      (:index(rng.below(left[from])), :index(rng.below(filled[to] + 1)))
    }

    moves.push(treeot.move(item("old", from) + [source], item("new", to) + [target]))
    left[from] -= 1
    filled[to] += 1
  }

  (full, empty) = if columns_are_maps {
    (Value.map(Fields.of(List.filled_by(count / 2, n => ("m{n}", Value.from_int(n))))), `{}`)
  } else {
    (Value.list(List.filled_by(count / 2, n => Value.from_int(n))), "[]")
  }

  boards = `{"old":` + json.encode([full, full]) + `,"new":[` + "{empty},{empty}" + `],"spam":[]}`
  (Value.from_json(boards), moves)
}

// Ann's edits go in this many parts. Some are committed before Bo's, and of the rest, one is sent
// and the others wait.
data Timing { parts: Size, before_bo: Size }

const timings = [
  Timing { parts: 1, before_bo: 1 },
  Timing { parts: 100, before_bo: 100 },
  Timing { parts: 2, before_bo: 0 },
]

// None of Ann's moves can stand, so the document ends as `lasting` alone would leave it.
fn race_in_parts(label: Str, start: Value, anns: [Op], bos: [Op], lasting: [Op]) {
  var ending = copy start
  treeot.apply_all(edit ending, lasting)
  for timing in timings {
    var race = Race.new(start.to_json())
    for op in bos { race.bo.apply(op) }
    for done, part in anns.chunks(anns.size.ceil_div(timing.parts)) {
      for op in part { race.ann.apply(op) }
      sent = race.ann.next_submission()
      if done < timing.before_bo { _ = race.ann.receive(race.submit(sent).commit) }
    }

    _ = race.submit(race.bo.next_submission())
    if race.ann.unconfirmed_submission() is some(sent) { _ = race.submit(sent) }
    race.settle()
    check(race.server.document == ending, "the document, for {label}")
    Console.print("{label}, in {timing.parts} parts: {race.slowest}")
  }
}

fn erase_either_end(columns_are_maps: Bool) {
  (start, moves) = scattered(columns_are_maps)
  for board in ["old", "new"] {
    deletion = treeot.delete([:key(board)])
    for eraser in [deletion, treeot.set([:key(board)], :null)] {
      race_in_parts(json.encode(eraser), start, moves, [eraser], [eraser])
    }
  }
}

fn erase_among_other_edits() {
  (start, moves) = scattered(columns_are_maps: false)
  anns = moves + [treeot.delete([:key("old")])]
  for board in ["old", "new"] {
    deletion = treeot.delete([:key(board)])
    bos = [treeot.insert(item("spam", 0), :null), deletion, treeot.insert(item("spam", 0), :null)]
    race_in_parts("{board} deleted between two inserts", start, moves, bos, bos)

    lasting = Set.of(["old", board]).map(key => treeot.delete([:key(key)]))
    race_in_parts("Ann deletes old, and Bo {board}", start, anns, [deletion], lasting)
  }
}

// Each move is committed before the next is made, while Bo is away.
fn erase_after_many_commits(list: Str) {
  var race = Race.new(`{"inbox":` + texts() + `,"archive":[]}`)
  for n in 0..5000 {
    race.ann.apply(treeot.move(item("inbox", 0), item("archive", n)))
    _ = race.ann.receive(race.submit(race.ann.next_submission()).commit)
  }

  race.bo.apply(treeot.delete([:key(list)]))
  _ = race.submit(race.bo.next_submission())
  check(race.server.document == race.bo.document, "the document")
  Console.print("{list} deleted after 5,000 commits: {race.slowest}")
}

fn main() {
  inbox = `{"inbox":` + texts()
  archive_all(treeot.delete([:key("archive")]), inbox + `,"spam":[]}`, 0)
  archive_all(treeot.set([:key("archive")], :list([])), inbox + `,"archive":[],"spam":[]}`, 0)
  archive_all(treeot.delete([:key("inbox")]), `{"archive":[],"spam":[]}`, count)

  erase_either_end(columns_are_maps: false)
  erase_either_end(columns_are_maps: true)
  erase_among_other_edits()
  erase_after_many_commits("archive")
  erase_after_many_commits("inbox")
}
