import ./notation { delete, increment, insert, move, path_of, set, splice }

fn followed(op: Op, path: Str) -> Path? { op.follow(path_of(path)) }

test followed {
  insert("a/1", "0"), "a/0/x"   => path_of("a/0/x")
  insert("a/1", "0"), "a/1/x"   => path_of("a/2/x")
  insert("a/1", "0"), "b/1"     => path_of("b/1")
  insert("a/1", "0"), "a"       => path_of("a")
  insert("a/1/0", "0"), "a/1"   => path_of("a/1")
  delete("a/1"), "a/0"          => path_of("a/0")
  delete("a/1"), "a/1"          => none
  delete("a/1"), "a/1/x"        => none
  delete("a/1"), "a/2/x"        => path_of("a/1/x")
  move("a/0", "a/2"), "a/0/x"   => path_of("a/2/x")
  move("a/0", "a/2"), "a/2"     => path_of("a/1")
  move("a/0", "a/2"), "a/3"     => path_of("a/3")
  move("a/0", "a/0/0"), "a/1/0" => path_of("a/0/1")
  move("a", "b"), "a/3"         => path_of("b/3")
  set("a", "0"), "a"            => path_of("a")
  set("a", "[0]"), "a/0"        => none
  increment("a", 1), "a"        => path_of("a")
  splice("a", 0, 1, ""), "a"    => path_of("a")
}

// Follows cursors at 0, 4, 6 and 8 in the first item of ["Buy milk","x"].
fn cursors(op: Op) -> List<Cursor> {
  [0, 4, 6, 8].filter_map(position => op.follow_cursor(Cursor { at: path_of("0"), position }))
}

fn in_item(at: Str, positions: [Size]) -> List<Cursor> {
  positions.map(position => Cursor { at: path_of(at), position })
}

test cursors {
  splice("0", 4, 4, "bread") => in_item("0", [0, 4, 9, 9])
  splice("0", 4, 0, "oat ")  => in_item("0", [0, 4, 10, 12])
  splice("0", 0, 5, "😀")    => in_item("0", [0, 1, 2, 4])
  splice("1", 0, 1, "")      => in_item("0", [0, 4, 6, 8])
  move("0", "1")             => in_item("1", [0, 4, 6, 8])
  insert("0", "7")           => in_item("1", [0, 4, 6, 8])
  set("1", "7")              => in_item("0", [0, 4, 6, 8])
  set("0", `"Buy milk"`)     => []
  set("", `["Buy milk"]`)    => []
  delete("0")                => []
}
