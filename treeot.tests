const highest = 1 << 48

test "an index that no list has is refused, wherever it is" {
  at: ChildPath = [:index(each(highest + 1, 1 << 56)), :key("k")]
  first = insert([:index(0)], :null)
  second = each(
    insert(at, :null),
    delete(at),
    move(at, [:index(0)]),
    move([:index(0)], at),
    set(at, :null),
    increment(at, 1),
  )

  expect transform(first, second) fails :impossible_index
  expect transform(second, first) fails :impossible_index
  expect transform_all([first], [first, second]) fails :impossible_index
  expect transform_all([first, second], [first]) fails :impossible_index
  expect first.follow(at) is none
}

test "the highest index is still shifted" {
  first = insert([:index(0)], :null)
  expect transform(first, delete([:index(highest)])).1 == :kept(delete([:index(highest + 1)]))
  expect first.follow([:index(highest)]) == [:index(highest + 1)]
}

test "operations that fit no document don't crash a merge" (first: List<Op>, second: List<Op>) {
  expect (transform_all(first, second) succeeds) == op.are_possible(first + second)
}
