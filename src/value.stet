// Documents, which are nested maps and lists that can hold whatever JSON can.

import big
import json { Json }
import ./fields { Fields }
import ./path { Step }

// Integers have no limit, since two increments that each fit might not fit together, and neither
// author could have known.
pub type Value =
  | null
  | bool(Bool)
  | integer(big.Integer)
  | fraction(Fraction)
  | text(Text)
  | list(List<Value>)
  | map(Fields<Value>)

// A number such as 1.5 or 1e3, kept as it was written. It can't be written as an integer is, or it
// would become one on every copy that got it as JSON.
pub type Fraction = json.Number where it.source.bytes.any(byte => byte is '.' | 'e' | 'E')

pub fn Value.from_int(number: Int) -> Value { :integer(big.Integer.from_int(number)) }

// Returns the value at a path, if there is one.
pub fn Value.get(self, path: [Step]) -> read Value? {
  if path.is_empty() { return self }
  (try @child(path[0])).get(path[1..])
}

fn Value.child(self, step: Step) -> edit Value? {
  match edit self {
    :list(items) => if step is :index(index) { items.get(index) } else { none }
    :map(fields) => if step is :key(key) { fields.get(key) } else { none }
    else => none
  }
}

// A value is written as the JSON that it stands for, and not as the cases of a variant.
pub Value is StandIn {
  fn stand_in(self) -> json.Tree { @to_tree() }

  rejection = "has an integer with too many digits"

  fn from_stand_in(take tree: json.Tree) -> Value? { Value.from_tree(tree) }
}

fn Value.to_tree(self) -> json.Tree {
  match self {
    :null => :null
    :bool(truth) => :bool(truth)
    :integer(number) => :number(json.Number.of(number.decimal()) else panic("digits are JSON"))
    :fraction(number) => :number(number)
    :text(text) => :text(text)
    :list(items) => :list(items.map(item => item.to_tree()))
    :map(fields) => {
      var members = List<(Str, json.Tree)>()
      for at, key in fields.keys { members.push((key, fields.values[at].to_tree())) }
      json.from_members(members)
    }
  }
}

fn Value.from_tree(tree: json.Tree) -> Value? {
  match tree {
    :null => :null
    :bool(truth) => :bool(truth)
    :number(number) => if Fraction.of(number) is some(fraction) {
      :fraction(fraction)
    } else {
      :integer(try big.Integer.parse_decimal(number.source))
    }
    :text(text) => :text(text)
    :list(trees) => {
      var items = List<Value>()
      for item in trees { items.push(try Value.from_tree(item)) }
      :list(items)
    }
    :object(members) => {
      var pairs = List<(Text, Value)>()
      for at, key in members.names { pairs.push((key, try Value.from_tree(members.values[at]))) }
      :map(Fields.of(pairs))
    }
  }
}

pub fn Value.from_json(source: Str, max_depth: Int = 100) -> Value fails json.Error {
  parsed = json.parse_with(source, json.Options { max_depth })
  Value.from_tree(parsed.tree())
    else fail parsed.root().error("has an integer with too many digits")
}

// Equal values give the same text, since a map's keys are always in order.
pub fn Value.to_json(self) -> Text { @to_tree().json() }
