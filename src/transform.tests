import ./notation { after, delete, increment, insert, move, parse, set, splice }

// Checks that both orders agree. Returns the document that they give, and what was dropped.
fn merged(source: Str, first: Op, second: Op) -> Text {
  (new_first, new_second) = transform(first, second)
  document = after(parse(source), [first] + new_second.ops())
  expect document == after(parse(source), [second] + new_first.ops())

  var summary = document.to_json()
  if new_first is :dropped(reason) { summary.add(" first: {reason}") }
  if new_second is :dropped(reason) { summary.add(" second: {reason}") }
  summary
}

test "a card is renamed in the third column while the second is deleted" {
  rename = set("columns/2/cards/0/title", `"Ship it"`)
  (deletion, renaming) = transform(delete("columns/1"), rename)
  expect deletion == :kept(delete("columns/1"))
  expect renaming == :kept(set("columns/1/cards/0/title", `"Ship it"`))
}

test "an edit follows its target through a move" {
  expect merged("[[1,2],[3]]", move("0/1", "1/0"), increment("0/1", 5)) == "[[1],[7,3]]"
  expect merged("[[1,2],[3]]", move("0", "1"), insert("0/1", "9")) == "[[3],[1,9,2]]"
  expect merged("[[1,2],[3]]", move("0", "1"), move("0/0", "1/1")) == "[[3,1],[2]]"
  expect merged("[1,2,3]", move("0", "2"), delete("0")) == "[2,3] first: target_gone"
}

test "an edit whose target is gone is dropped, and doesn't land on a neighbor" {
  expect merged("[1,2]", delete("0"), set("0", "9")) == "[2] second: target_gone"
  expect merged("[1,2]", increment("0", 1), delete("0")) == "[2] first: target_gone"
  expect merged("[1,2]", increment("0", 1), set("0", "9")) == "[9,2] first: target_gone"
  expect merged("[[1],[2]]", delete("0"), insert("0/0", "9")) == "[[2]] second: destination_gone"
  expect merged("[1]", set("", "[8]"), delete("0")) == "[8] second: target_gone"
}

test "a delete takes what was moved out, and spares what was moved in" {
  expect merged("[[1],[2]]", move("0/0", "1/0"), delete("0")) == "[[2]] first: target_gone"
  expect merged("[[1],[2]]", move("0/0", "1/0"), delete("1")) == "[[1]] first: destination_gone"
}

test "the first of two competing writes wins" {
  expect merged("[1]", set("0", "8"), set("0", "9")) == "[8] second: outranked"
  expect merged("[1,2,3]", move("0", "1"), move("0", "2")) == "[2,1,3] second: outranked"
  expect merged(`{}`, insert("k", "8"), insert("k", "9")) == `{"k":8} second: outranked`
  expect merged(`{"a":1}`, insert("k", "8"), move("a", "k")) == `{"a":1,"k":8} second: outranked`
}

test "two values can't be moved into each other" {
  expect merged("[[1],[2]]", move("0", "0/1"), move("1", "0/1")) == "[[2,[1]]] second: outranked"
}

test "increments, and inserts in a list, add up even if they're the same" {
  expect merged("[1]", increment("0", 2), increment("0", 2)) == "[5]"
  expect merged("[1]", insert("0", "8"), insert("0", "8")) == "[8,8,1]"
  expect merged("[1]", insert("0", "8"), insert("0", "9")) == "[8,9,1]"
}

test "an edit that both people make happens once, unless it adds up" {
  op = each(delete("a/0"), move("a/0", "a/1"), set("a/0", "9"), insert("b", "[]"))
  expect transform(op, op) == (:dropped(:already_done), :dropped(:already_done))
}

test "two people who swap the same items in different ways get them swapped" {
  expect merged("[1,2]", move("0", "1"), move("1", "0")) == "[2,1]"
  expect merged("[1,2]", move("1", "0"), move("0", "1")) == "[2,1]"
}

test "a splice follows its text, and goes with it whoever has priority" {
  typing = splice("1", 1, 0, "!")
  expect merged(`["a","b"]`, move("1", "0"), typing) == `["b!","a"]`
  expect merged(`["a","b"]`, typing, delete("0")) == `["b!"]`
  expect merged(`["a","b"]`, typing, splice("0", 0, 1, "")) == `["","b!"]`
  expect merged(`["a","b"]`, typing, delete("1")) == `["a"] first: target_gone`
  expect merged(`["a","b"]`, typing, set("1", `"c"`)) == `["a","c"] first: target_gone`
  expect merged(`["a","b"]`, set("", `["c","d"]`), typing) == `["c","d"] second: target_gone`
}

test "identical splices only happen twice if they remove nothing" {
  both = " first: already_done second: already_done"
  expect merged(`"ab"`, splice("", 0, 1, "x"), splice("", 0, 1, "x")) == `"xb"` + both
  expect merged(`"ab"`, splice("", 0, 1, ""), splice("", 0, 1, "")) == `"b"` + both
  expect merged(`"ab"`, splice("", 0, 0, "x"), splice("", 0, 0, "x")) == `"xxab"`
  expect merged(`"ab"`, splice("", 0, 0, ""), splice("", 0, 0, "")) == `"ab"`
}

test "a splice whose characters are all gone is already done, unless it adds something" {
  wider = splice("", 0, 3, "x")
  expect merged(`"abc"`, wider, splice("", 1, 1, "")) == `"x" second: already_done`
  expect merged(`"abc"`, splice("", 0, 3, ""), wider) == `"x" first: already_done`
  expect merged(`"abc"`, wider, splice("", 1, 1, "y")) == `"xy"`
  expect merged(`"abc"`, wider, splice("", 1, 0, "")) == `"x"`
}
