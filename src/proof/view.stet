// Ties a Value to the Node that stands for it in proofs.

import ../value { Value }
import ./node { Node }

pub spec fn view(value: Value) -> Node {
  match value {
    :list(items) => Node { kind: :list, keys: [], children: items.map(item => view(item)) }
    :map(fields) => {
      Node { kind: :map, keys: fields.keys, children: fields.values.map(item => view(item)) }
    }
    :integer(number) => Node { kind: :integer(number.value()), keys: [], children: [] }
    :text(text) => Node { kind: :text(utf8_chars(text)), keys: [], children: [] }
    else => Node { kind: :other(value), keys: [], children: [] }
  }
}

pub spec fn view_if_any(value: Value?) -> Node? { view(try value) }

pub proof fn view_loses_nothing(one: Value, another: Value) {
  require view(one) == view(another)
  claim one == another

  if (one, another) is (:integer(a), :integer(b)) { a.equals_by_value(b) }
  if (one, another) is (:text(a), :text(b)) { utf8_back(a, b) }
  if (one, another) is (:list(a), :list(b)) {
    prove every at in 0..a.size { a[at] == b[at] } by { view_loses_nothing(a[at], b[at]) }
  }

  if (one, another) is (:map(a), :map(b)) {
    prove every at in 0..a.values.size { a.values[at] == b.values[at] } by {
      view_loses_nothing(a.values[at], b.values[at])
    }
  }
}
