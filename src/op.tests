import ./notation { after, delete, increment, insert, move, parse, path_of, set, splice }

const sample = `{"list":[1,[2],3],"name":"x"}`

fn applied(op: Op) -> Text { after(parse(sample), [op]).to_json() }

test applied {
  insert("list/0", "0")      => `{"list":[0,1,[2],3],"name":"x"}`
  insert("list/3", "4")      => `{"list":[1,[2],3,4],"name":"x"}`
  insert("more", "null")     => `{"list":[1,[2],3],"more":null,"name":"x"}`
  delete("list/1/0")         => `{"list":[1,[],3],"name":"x"}`
  delete("list")             => `{"name":"x"}`
  move("list/0", "list/2")   => `{"list":[[2],3,1],"name":"x"}`
  move("list/0", "list/0/1") => `{"list":[[2,1],3],"name":"x"}`
  move("name", "list/0")     => `{"list":["x",1,[2],3]}`
  move("list", "was")        => `{"name":"x","was":[1,[2],3]}`
  move("name", "name")       => sample
  set("list/1", "true")      => `{"list":[1,true,3],"name":"x"}`
  set("", "7")               => `7`
  increment("list/1/0", -5)  => `{"list":[1,[-3],3],"name":"x"}`
  splice("name", 1, 0, "y")  => `{"list":[1,[2],3],"name":"xy"}`
}

// Also checks that the refusal leaves the document alone.
fn refusal(op: Op) -> ApplyError? {
  var document = parse(sample)
  _ = apply(edit document, op) catch error {
    expect document == parse(sample)
    return error
  }

  none
}

test refusal {
  insert("list/4", "0")    => :no_vacancy
  insert("list/key", "0")  => :no_vacancy
  insert("name", "0")      => :no_vacancy
  insert("name/0", "0")    => :no_vacancy
  insert("more/0", "0")    => :no_vacancy
  delete("list/3")         => :no_value
  delete("0")              => :no_value
  move("more", "other")    => :no_value
  move("list/0", "list/3") => :no_vacancy
  move("list/0", "name")   => :no_vacancy
  move("list", "list/0")   => :no_vacancy
  set("more", "0")         => :no_value
  increment("more", 1)     => :no_value
  increment("name", 1)     => :not_an_integer
  splice("more", 0, 0, "") => :no_value
  splice("list", 0, 0, "") => :not_a_text
  splice("name", 2, 0, "") => :past_the_end
  splice("name", 1, 1, "") => :past_the_end
}

test "increments never overflow" {
  most = Int.max_value()
  total = after(parse("{most}"), [increment("", most), increment("", 2)])
  expect total.to_json() == "18446744073709551616"
}

test "if one of several operations fails, those before it are taken back" {
  var document = parse(sample)
  ops = [
    insert("list/0", "0"),
    move("list/2", "moved"),
    increment("moved/0", Int.min_value()),
    delete("list"),
    splice("name", 1, 0, "😀yz"),
    splice("name", 0, 2, "é"),
    set("name", "[]"),
    delete("list"),
  ]

  expect apply_all(edit document, ops) fails :no_value
  expect document == parse(sample)
}

fn followed(op: Op, path: Str) -> Path? { op.follow(path_of(path)) }

test followed {
  insert("a/1", "0"), "a/0/x"   => path_of("a/0/x")
  insert("a/1", "0"), "a/1/x"   => path_of("a/2/x")
  insert("a/1", "0"), "b/1"     => path_of("b/1")
  insert("a/1", "0"), "a"       => path_of("a")
  insert("a/1/0", "0"), "a/1"   => path_of("a/1")
  delete("a/1"), "a/0"          => path_of("a/0")
  delete("a/1"), "a/1"          => none
  delete("a/1"), "a/1/x"        => none
  delete("a/1"), "a/2/x"        => path_of("a/1/x")
  move("a/0", "a/2"), "a/0/x"   => path_of("a/2/x")
  move("a/0", "a/2"), "a/2"     => path_of("a/1")
  move("a/0", "a/2"), "a/3"     => path_of("a/3")
  move("a/0", "a/0/0"), "a/1/0" => path_of("a/0/1")
  move("a", "b"), "a/3"         => path_of("b/3")
  set("a", "0"), "a"            => path_of("a")
  set("a", "[0]"), "a/0"        => none
  increment("a", 1), "a"        => path_of("a")
  splice("a", 0, 1, ""), "a"    => path_of("a")
}

// Follows cursors at 0, 4, 6 and 8 in the first item of ["Buy milk","x"].
fn cursors(op: Op) -> List<Cursor> {
  [0, 4, 6, 8].filter_map(position => op.follow_cursor(Cursor { at: path_of("0"), position }))
}

fn in_item(at: Str, positions: [Size]) -> List<Cursor> {
  positions.map(position => Cursor { at: path_of(at), position })
}

test cursors {
  splice("0", 4, 4, "bread") => in_item("0", [0, 4, 9, 9])
  splice("0", 4, 0, "oat ")  => in_item("0", [0, 4, 10, 12])
  splice("0", 0, 5, "😀")    => in_item("0", [0, 1, 2, 4])
  splice("1", 0, 1, "")      => in_item("0", [0, 4, 6, 8])
  move("0", "1")             => in_item("1", [0, 4, 6, 8])
  insert("0", "7")           => in_item("1", [0, 4, 6, 8])
  set("1", "7")              => in_item("0", [0, 4, 6, 8])
  set("0", `"Buy milk"`)     => []
  set("", `["Buy milk"]`)    => []
  delete("0")                => []
}
