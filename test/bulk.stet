// Has one delete or set meet 10,000 moves, and checks that no call takes two seconds.

import json
import treeot { Client, Commit, Op, Path, Receipt, Server, Submission, Value }

data Wrong { what: Text }

fn check(is_right: Bool, what: Str) {
  if not is_right { fail Wrong { what } }
}

const count = 10_000

fn texts() -> Text { json.encode(List.filled_by(count, n => "m{n}")) }

fn item(list: Str, index: Size) -> Path { [:key(list), :index(index)] }

// `reported` has each of Ann's edits that she's told was dropped, or Bo that he overrode.
data Race {
  server: Server,
  ann: Client,
  bo: Client,
  reported: List<Op> = [],
  slowest: Duration = 0s,
}

fn Race.new(document: Str) -> Race {
  server = Server.new(Value.from_json(document))
  Race {
    server,
    ann: Client.new("ann", server.snapshot()),
    bo: Client.new("bo", server.snapshot()),
  }
}

fn Race.time(edit self, started: MonotonicTime) {
  @slowest = max(@slowest, Clock.monotonic() - started)
  check(@slowest < 2s, "a call took {@slowest}")
}

fn Race.submit(edit self, submission: Submission?) -> Receipt {
  sent = json.decode<Submission>(json.encode(submission else fail Wrong { what: "no edits" }))
  started = Clock.monotonic()
  receipt = @server.submit(sent)
  @time(started)
  receipt
}

fn Race.catch_up(edit self) {
  for commit in json.decode<List<Commit>>(json.encode(@server.commits_after(0))) {
    started = Clock.monotonic()
    @reported.extend(@ann.receive(commit).dropped.map(dropped => dropped.op))
    @time(started)

    resumed = Clock.monotonic()
    @reported.extend(@bo.receive(commit).overridden.map(dropped => dropped.op))
    @time(resumed)
  }

  check(@ann.document == @server.document and @bo.document == @server.document, "copies differ")
}

// Ann archives all of her inbox, in one submission.
fn archive_all(eraser: Op, ending: Str, erased_texts: Size) {
  for is_bo_first in [false, true] {
    var race = Race.new(`{"inbox":` + texts() + `,"archive":[],"spam":[]}`)
    moves = List.filled_by(count, n => treeot.move(item("inbox", 0), item("archive", n)))
    for op in moves { race.ann.apply(op) }
    race.bo.apply(eraser)

    if not is_bo_first { _ = race.submit(race.ann.next_submission()) }
    erased = race.submit(race.bo.next_submission()).erased
    if is_bo_first { _ = race.submit(race.ann.next_submission()) }
    race.catch_up()

    check(race.server.document == Value.from_json(ending), "the document")
    check(race.reported == moves, "the moves that were reported")
    trash = erased.flat_map(each => if each.value is :list(items) { items } else { [each.value] })
    check(trash.size == erased_texts, "the number of erased texts")
    check(Set.of(trash.map(text => text.to_json())).size == trash.size, "a text was erased twice")
    Console.print("{json.encode(eraser)}, first: {is_bo_first}: {race.slowest}")
  }
}

fn main() {
  inbox = `{"inbox":` + texts()
  archive_all(treeot.delete([:key("archive")]), inbox + `,"spam":[]}`, 0)
  archive_all(treeot.set([:key("archive")], :list([])), inbox + `,"archive":[],"spam":[]}`, 0)
  archive_all(treeot.delete([:key("inbox")]), `{"archive":[],"spam":[]}`, count)
}
