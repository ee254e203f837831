// The entries of a map. They're sorted by key, so that two copies list them in the same order,
// whichever order they got their edits in. A Map would list them as they were inserted.

pub type Fields<V> { pub readonly keys: List<Text>, pub readonly values: List<V> }
  where keys.size == values.size
  claim every later in 0..@keys.size {
    every earlier in 0..later { @keys[earlier] < @keys[later] }
  }

// If a key is repeated, its last value is kept.
pub fn Fields.of(take pairs: List<(Text, V)>) -> Fields<V> {
  pairs.sort_with((a, b) => a.0 < b.0)
  var fields = Fields<V> { keys: [], values: [] }
  for (key, value) in take pairs { fields.put(key, value) }
  fields
}

pub fn Fields.get(self, key: Str) -> edit V? { @values[try @position(key)] }

// Adds an entry, or replaces the value of the one that has this key.
pub fn Fields.put(edit self, key: Str, take value: V) {
  if @position(key) is some(at) {
    @values[at] = value
  } else {
    at = @rank(key)
    @keys.insert(at, key)
    @values.insert(at, value)
  }
}

pub fn Fields.remove(edit self, key: Str) -> V? {
  at = try @position(key)
  _ = @keys.remove(at)
  @values.remove(at)
}

fn Fields.position(self, key: Str) -> Size? {
  at = @rank(key)
  if @keys.get(at) == key { at } else { none }
}

// Returns how many keys come before this one.
fn Fields.rank(self, key: Str) -> Size { @keys.partition_point(other => other < key) }
