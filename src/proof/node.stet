// The proofs' picture of a document, and what can be done to the children of one node.
//
// Unlike a Value, a Node has no limit on its size, and is never changed in place. The functions
// here take and return none for an edit that doesn't fit, so that they can be chained.

import ../path { Step }
import ../value { Value }

pub spec type Kind = list | map | integer(Int) | text(List<Int>) | other(Value)

pub spec data Node { kind: Kind, keys: List<Text>, children: List<Node> }
  where is_ascending(keys) and (kind is not :map or keys.size == children.size)

pub spec fn is_ascending(keys: [Text]) -> Bool {
  every later in 0..keys.size {
    every earlier in 0..later { keys[earlier] < keys[later] }
  }
}

// Returns how many keys come before this one.
pub spec fn rank(keys: [Text], key: Text) -> Int {
  require is_ascending(keys)
  claim 0 <= result <= keys.size
  claim every at in 0..keys.size { (keys[at] < key) == (at < result) }

  keys.find_where(other => not (other < key)) else keys.size
}

// Returns where among a node's children the one at this step is.
pub spec fn slot(node: Node, step: Step) -> Int? {
  claim if result is some(at) { 0 <= at < node.children.size }

  match (node.kind, step) {
    (:list, :index(at)) => if at < node.children.size { at } else { none }
    (:map, :key(key)) => {
      at = rank(node.keys, key)
      if at < node.keys.size and node.keys[at] == key { at } else { none }
    }
    else => none
  }
}

// Returns where among a node's children a new one at this step would go.
pub spec fn gap(node: Node, step: Step) -> Int? {
  claim if result is some(at) { 0 <= at <= node.children.size }

  match (node.kind, step) {
    (:list, :index(at)) => if at <= node.children.size { at } else { none }
    (:map, :key(key)) => if slot(node, step) is none { rank(node.keys, key) } else { none }
    else => none
  }
}

pub spec fn child(parent: Node?, step: Step) -> Node? {
  node = try parent
  node.children[try slot(node, step)]
}

pub spec fn with_child(parent: Node?, step: Step, new: Node?) -> Node? {
  node = try parent
  Node { ..node, children: node.children.with_item_at(try slot(node, step), try new) }
}

pub spec fn with_new_child(parent: Node?, step: Step, new: Node?) -> Node? {
  node = try parent
  at = try gap(node, step)
  Node {
    kind: node.kind,
    keys: if step is :key(key) { node.keys[..at] + [key] + node.keys[at..] } else { node.keys },
    children: node.children[..at] + [try new] + node.children[at..],
  }
}

pub spec fn without_child(parent: Node?, step: Step) -> Node? {
  node = try parent
  at = try slot(node, step)
  Node {
    kind: node.kind,
    keys: if step is :key(_) { node.keys.without(at) } else { node.keys },
    children: node.children.without(at),
  }
}

pub proof fn replacing(node: Node?, step: Step, new: Node?, other: Step, newer: Node?) {
  spec changed = with_child(node, step, new)
  claim with_child(node, step, child(node, step))
    == if child(node, step) is none { none } else { node }
  claim (changed is not none) == (child(node, step) is not none and new is not none)
  claim if changed is not none {
    child(changed, other) == if other == step { new } else { child(node, other) }
  }

  claim if changed is not none {
    with_child(changed, step, newer) == with_child(node, step, newer)
  }

  claim if other != step {
    with_child(changed, other, newer) == with_child(with_child(node, other, newer), step, new)
  }
}

// Whether `pushed` is what `step` becomes when a child is inserted at `inserted`.
pub spec fn is_pushed_step(step: Step, inserted: Step, pushed: Step) -> Bool {
  if (step, inserted) is (:index(own), :index(other)) and own >= other {
    pushed is :index(next) and next == own + 1
  } else {
    pushed == step
  }
}

pub proof fn insertion_beside_child(
  node: Node?,
  at: Step,
  new: Node?,
  step: Step,
  pushed: Step,
  other: Node?,
) {
  require is_pushed_step(step, at, pushed), pushed != at

  spec grown = with_new_child(node, at, new)
  claim if grown is not none { child(grown, pushed) == child(node, step) }
  claim with_child(grown, pushed, other) == with_new_child(with_child(node, step, other), at, new)
}

pub proof fn insertions_commute(
  node: Node?,
  at: Step,
  new: Node?,
  step: Step,
  pushed: Step,
  other: Node?,
) {
  require is_pushed_step(step, at, pushed), pushed != at
  require if (step, at) is (:index(own), :index(theirs)) { own >= theirs }

  spec both = with_new_child(with_new_child(node, at, new), pushed, other)
  claim both == with_new_child(with_new_child(node, step, other), at, new)
  claim if with_new_child(node, at, new) is not none
      and with_new_child(node, step, other) is not none {
    both is not none
  }
}
