import ./notation { after, delete, increment, insert, move, parse, set, splice }

const sample = `{"list":[1,[2],3],"name":"x"}`

fn applied(op: Op) -> Text { after(parse(sample), [op]).to_json() }

test applied {
  insert("list/0", "0")      => `{"list":[0,1,[2],3],"name":"x"}`
  insert("list/3", "4")      => `{"list":[1,[2],3,4],"name":"x"}`
  insert("more", "null")     => `{"list":[1,[2],3],"more":null,"name":"x"}`
  delete("list/1/0")         => `{"list":[1,[],3],"name":"x"}`
  delete("list")             => `{"name":"x"}`
  move("list/0", "list/2")   => `{"list":[[2],3,1],"name":"x"}`
  move("list/0", "list/0/1") => `{"list":[[2,1],3],"name":"x"}`
  move("name", "list/0")     => `{"list":["x",1,[2],3]}`
  move("list", "was")        => `{"name":"x","was":[1,[2],3]}`
  move("name", "name")       => sample
  set("list/1", "true")      => `{"list":[1,true,3],"name":"x"}`
  set("", "7")               => `7`
  increment("list/1/0", -5)  => `{"list":[1,[-3],3],"name":"x"}`
  splice("name", 1, 0, "y")  => `{"list":[1,[2],3],"name":"xy"}`
}

// Also checks that the refusal leaves the document alone.
fn refusal(op: Op) -> ApplyError? {
  var document = parse(sample)
  _ = apply(edit document, op) catch error {
    expect document == parse(sample)
    return error
  }

  none
}

test refusal {
  insert("list/4", "0")    => :no_vacancy
  insert("list/key", "0")  => :no_vacancy
  insert("name", "0")      => :no_vacancy
  insert("name/0", "0")    => :no_vacancy
  insert("more/0", "0")    => :no_vacancy
  delete("list/3")         => :no_value
  delete("0")              => :no_value
  move("more", "other")    => :no_value
  move("list/0", "list/3") => :no_vacancy
  move("list/0", "name")   => :no_vacancy
  move("list", "list/0")   => :no_vacancy
  set("more", "0")         => :no_value
  increment("more", 1)     => :no_value
  increment("name", 1)     => :not_an_integer
  splice("more", 0, 0, "") => :no_value
  splice("list", 0, 0, "") => :not_a_text
  splice("name", 2, 0, "") => :past_the_end
  splice("name", 1, 1, "") => :past_the_end
}

test "increments never overflow" {
  most = Int.max_value()
  total = after(parse("{most}"), [increment("", most), increment("", 2)])
  expect total.to_json() == "18446744073709551616"
}

test "if one of several operations fails, those before it are taken back" {
  var document = parse(sample)
  ops = [
    insert("list/0", "0"),
    move("list/2", "moved"),
    increment("moved/0", Int.min_value()),
    delete("list"),
    splice("name", 1, 0, "😀yz"),
    splice("name", 0, 2, "é"),
    set("name", "[]"),
    delete("list"),
  ]

  expect apply_all(edit document, ops) fails :no_value
  expect document == parse(sample)
}
