test "JSON reads back the same, with its keys in order" {
  value = Value.from_json(`{"b":[1,-2,true,null,"x"],"a":{"z":1.50,"y":1e3},"":[]}`)
  expect value.to_json() == `{"":[],"a":{"y":1e3,"z":1.50},"b":[1,-2,true,null,"x"]}`
  expect json.encode(value) == value.to_json()
}

test "any value survives a trip through JSON" (value: Value) {
  expect Value.from_json(value.to_json()) == value
}

test "an integer isn't limited to 64 bits" {
  digits = "-123456789012345678901234567890"
  expect Value.from_json(digits) is :integer(_)
  expect Value.from_json(digits).to_json() == digits
}

test "text that isn't JSON is refused" {
  expect Value.from_json(each("", "[1,", `{"a":1,"a":2}`)) fails json.Error { .. }
}

test "a path finds a value only by steps of the right kind" {
  value = Value.from_json(`{"cards":[5,{"0":6}]}`)
  expect value.get([]) == value
  expect value.get([:key("cards"), :index(0)]) == Value.from_int(5)
  expect value.get([:key("cards"), :index(1), :key("0")]) == Value.from_int(6)
  expect value.get([:key("cards"), :index(1), :index(0)]) is none
  expect value.get([:key("cards"), :key("0")]) is none
  expect value.get([:key("cards"), :index(2)]) is none
  expect value.get([:key("cards"), :index(0), :index(0)]) is none
}

test "a very long integer reads back" {
  value = Value.integer(big.Integer.from_int(1).shl(260 * 64))
  expect Value.from_json(value.to_json()) == value
}

test "JSON is read to 10,000 levels" {
  deep = "[".repeat(10_000) + "]".repeat(10_000)
  expect Value.from_json(deep).to_json() == deep
  expect Value.from_json("[{deep}]") fails json.Error { cause: :too_deep, .. }
}
