type Name = ant | bee | cat | dog
type Change = put(Name, u8) | remove(Name)

test "it behaves like a Map, and keeps its keys in order" (changes: List<Change>) {
  var fields = Fields<u8>.of([]), model = Map<Text, u8>()
  for change in changes {
    match change {
      :put(name, value) => {
        fields.put(name.name, value)
        model[name.name] = value
      }
      :remove(name) => expect fields.remove(name.name) == model.swap_remove(name.name)
    }

    expect fields.keys == model.keys().sorted()
    expect Name.all.all(name => fields.get(name.name) == model.get(name.name))
  }
}

test "the last value of a repeated key is kept" {
  fields = Fields<Int>.of([("b", 1), ("a", 2), ("b", 3)])
  expect fields.keys == ["a", "b"] and fields.values == [2, 3]
}
