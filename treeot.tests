const highest = 1 << 48

test "an index that no list has is refused, wherever it is" {
  at: ChildPath = [:index(each(highest + 1, 1 << 56)), :key("k")]
  first = insert([:index(0)], :null)
  second = each(
    insert(at, :null),
    delete(at),
    move(at, [:index(0)]),
    move([:index(0)], at),
    set(at, :null),
    increment(at, 1),
    splice(at, 0, 0, ""),
    splice([:index(0)], highest + 1, 0, "a"),
    splice([:index(0)], 0, highest + 1, ""),
    splice([:index(0)], 1 << 56, 1 << 56, ""),
  )

  expect transform(first, second) fails :impossible_index
  expect transform(second, first) fails :impossible_index
  expect transform_all([first], [first, second]) fails :impossible_index
  expect transform_all([first, second], [first]) fails :impossible_index
  expect first.follow(at) is none
}

test "there's no cursor at an impossible index or position" {
  typing = splice([:index(0)], 0, 0, "a")
  expect typing.follow_cursor(Cursor { at: [:index(highest + 1)], position: 0 }) is none
  expect typing.follow_cursor(Cursor { at: [:index(0)], position: highest + 1 }) is none
  expect typing.follow_cursor(Cursor { at: [:index(0)], position: highest })?.position
    == highest + 1
}

test "no operation crashes a cursor" (operation: Op, cursor: Cursor) {
  _ = operation.follow_cursor(cursor)
}

test "the highest index is still shifted" {
  first = insert([:index(0)], :null)
  expect transform(first, delete([:index(highest)])).1 == :kept(delete([:index(highest + 1)]))
  expect first.follow([:index(highest)]) == [:index(highest + 1)]
}

test "the highest position is still shifted, with the highest count" {
  (_, second) = transform(splice([], 0, 0, "a"), splice([], highest, highest, "b"))
  expect second == :kept(splice([], highest + 1, highest, "b"))
}

test "operations that fit no document don't crash a merge" (first: List<Op>, second: List<Op>) {
  expect (transform_all(first, second) succeeds) == op.are_possible(first + second)
}

test "a client keeps its edits if a submission is refused for a base that it has since passed" {
  var hub = Server.new(Value.from_json("[1]"))
  var ann = Client.new("ann", hub.snapshot())
  ann.apply(increment([:index(0)], 5))
  _ = ann.next_submission()
  delayed = ann.unconfirmed_submission() else panic("it's been sent")

  // Every client reaches revision 1 while Ann's message is on its way.
  bos = Submission { client: "bo", sequence: 0, base: 0, ops: [insert([:index(0)], :null)] }
  _ = ann.receive(hub.submit(bos).commit)
  hub.forget_through(1)
  expect hub.submit(delayed) fails :forgotten_revision

  expect hub.commits_after(ann.revision).is_empty()
  _ = ann.receive(hub.submit(ann.unconfirmed_submission() else panic("it's still sent")).commit)
  expect ann.is_settled() and hub.document.to_json() == "[null,6]"
}

test "a restart only strands the clients that are behind its snapshot" {
  var hub = Server.new(Value.from_json("[1]"))
  start = hub.snapshot()
  anns = Submission { client: "ann", sequence: 0, base: 0, ops: [increment([:index(0)], 5)] }
  commit = hub.submit(Submission { ..anns, client: "bo" }).commit

  var from_latest = Server.resume(hub.snapshot(), []), from_start = Server.resume(start, [commit])
  expect from_latest.submit(anns) fails :forgotten_revision
  expect from_start.submit(anns) succeeds
}
