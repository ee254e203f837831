// Documents, which are nested maps and lists that can hold whatever JSON can.

import big
import json
import ./fields { Fields }
import ./path { Step, is_possible }
import ./proof/nesting { is_no_deeper }
import ./proof/tree
import ./proof/view { view, view_if_any }

// Integers have no limit, since two increments that each fit might not fit together, and neither
// author could have known.
pub type Value =
  | null
  | bool(Bool)
  | integer(big.Integer)
  | fraction(Fraction)
  | text(Text)
  | list(List<Value>)
  | map(Fields<Value>)

// A number such as 1.5 or 1e3, kept as it was written. It can't be written as an integer is, or it
// would become one on every copy that got it as JSON.
pub type Fraction = json.Number where it.source.bytes.any(byte => byte is '.' | 'e' | 'E')

pub fn Value.from_int(number: Int) -> Value { :integer(big.Integer.from_int(number)) }

// Returns the value at a path, if there is one.
pub fn Value.get(self, path: [Step]) -> read Value? {
  claim view_if_any(result) == tree.get(view(self), path)
  claim if result is not none { is_possible(path) }

  if path.is_empty() { return self }
  (try @child(path[0])).get(path[1..])
}

fn Value.child(self, step: Step) -> edit Value? {
  match edit self {
    :list(items) => if step is :index(index) { items.get(index) } else { none }
    :map(fields) => if step is :key(key) { fields.get(key) } else { none }
    else => none
  }
}

// Whether any path in it has more than this many steps. It looks no deeper than that.
internal fn Value.is_deeper_than(self, steps: Int) -> Bool {
  claim result == not is_no_deeper(view(self), steps)

  steps < 0 or match self {
    :list(items) => items.any(item => item.is_deeper_than(steps - 1))
    :map(fields) => fields.values.any(item => item.is_deeper_than(steps - 1))
    else => false
  }
}

// Whether a value could be inserted so that it ends up at this path.
internal fn Value.has_vacancy(self, path: [Step]) -> Bool {
  claim result == tree.has_vacancy(view(self), path)
  claim if result { is_possible(path) }

  [step, ..] = path else return false
  if path.size > 1 {
    return @child(step) is some(child) and child.has_vacancy(path[1..])
  }

  match (self, step) {
    (:list(items), :index(index)) => index <= items.size
    (:map(fields), :key(key)) => fields.get(key) is none
    else => false
  }
}

internal fn Value.insert_at(edit self, path: [Step], take value: Value) {
  proved require tree.has_vacancy(view(self), path)
  claim some(view(self)) == tree.put(view(old self), path, view(value))

  step = path[0]
  if path.size > 1 {
    edit child = @child(step) else panic("the path has a vacancy")
    return child.insert_at(path[1..], value)
  }

  match edit self {
    :list(items) if step is :index(index) => items.insert(index, value)
    :map(fields) if step is :key(key) => fields.put(key, value)
    else => panic("the path has a vacancy")
  }
}

// Takes out the value at a path that isn't empty, if there is one.
internal fn Value.remove_at(edit self, path: [Step]) -> Value? {
  proved require path.size > 0
  claim view_if_any(result) == tree.get(view(old self), path)
  claim if result is none {
    self == old self
  } else {
    some(view(self)) == tree.cut(view(old self), path) and is_possible(path)
  }

  step = path[0]
  if path.size > 1 {
    edit child = try @child(step)
    return child.remove_at(path[1..])
  }

  match edit self {
    :list(items) if step is :index(index) and index < items.size => items.remove(index)
    :map(fields) if step is :key(key) => fields.remove(key)
    else => none
  }
}

// Puts a value in the place of the one at a path, and returns that one, if there is one.
internal fn Value.replace_at(edit self, path: [Step], take value: Value) -> Value? {
  claim view_if_any(result) == tree.get(view(old self), path)
  claim if result is none {
    self == old self
  } else {
    some(view(self)) == tree.overwrite(view(old self), path, view(value)) and is_possible(path)
  }

  proof if path.size > 0 { tree.overwrite_in_stages(view(self), path, view(value)) }
  if path.is_empty() { return replace(edit self, value) }
  edit child = try @child(path[0])
  child.replace_at(path[1..], value)
}

// A value is written as the JSON that it stands for, and not as the cases of a variant. That's raw
// JSON, since a Tree inside a message is only read to 100 levels.
pub Value is StandIn {
  fn stand_in(self) -> json.RawJson {
    json.RawJson.read_json(@to_json()) else panic("a tree is written as JSON")
  }

  rejection = "repeats a key, or is nested too deeply"

  fn from_stand_in(take raw: json.RawJson) -> Value? {
    Value.from_json(raw.text()) catch _ { none }
  }
}

fn Value.to_tree(self) -> json.Tree {
  match self {
    :null => :null
    :bool(truth) => :bool(truth)
    :integer(number) => :number(json.Number.of(number.decimal()) else panic("digits are JSON"))
    :fraction(number) => :number(number)
    :text(text) => :text(text)
    :list(items) => :list(items.map(item => item.to_tree()))
    :map(fields) => {
      var members = List<(Str, json.Tree)>()
      for at, key in fields.keys { members.push((key, fields.values[at].to_tree())) }
      json.from_members(members)
    }
  }
}

fn Value.from_tree(parsed: json.Tree) -> Value {
  match parsed {
    :null => :null
    :bool(truth) => :bool(truth)
    :number(number) => if Fraction.of(number) is some(fraction) {
      :fraction(fraction)
    } else {
      digits = number.source
      :integer(big.Integer.parse_decimal(digits, digits.size) else panic("it has only digits"))
    }
    :text(text) => :text(text)
    :list(items) => :list(items.map(item => Value.from_tree(item)))
    :object(members) => {
      var pairs = List<(Text, Value)>()
      for at, key in members.names { pairs.push((key, Value.from_tree(members.values[at]))) }
      :map(Fields.of(pairs))
    }
  }
}

// The most that the JSON parser allows. A server may start from a document that's deeper than edits
// could make it, and increments can add up to a long integer, so any tighter limit on either would
// leave a document that new clients can't load.
const max_json_depth = 10_000

pub fn Value.from_json(source: Str) -> Value fails json.Error {
  Value.from_tree(json.parse_with(source, json.Options { max_depth: max_json_depth }).tree())
}

// Equal values give the same text, since a map's keys are always in order.
pub fn Value.to_json(self) -> Text { @to_tree().json() }
