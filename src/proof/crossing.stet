// Two insertions in one tree can be made in either order, if their paths are adjusted.

import ../path { Step, after_remove, is_below, is_within }
import ./node { Node, child, is_pushed_step }
import ./tree as trees { get, has_vacancy, put }

// Whether `pushed` is what `path` becomes when a node is inserted at `inserted`.
pub spec fn is_pushed(path: [Step], inserted: [Step], pushed: [Step]) -> Bool {
  depth = inserted.size - 1
  if 0 <= depth < path.size and path[..depth] == inserted[..depth] {
    pushed.size == path.size
      and pushed[..depth] == path[..depth]
      and is_pushed_step(path[depth], inserted[depth], pushed[depth])
      and pushed[depth + 1..] == path[depth + 1..]
  } else {
    pushed == path
  }
}

// Take two places in a tree, `p` and `q`. This says that if a node is inserted at each, then those
// nodes are at `new_p` and `new_q`. If the places are the same, either node may come first.
pub spec fn crosses(p: [Step], q: [Step], new_p: [Step], new_q: [Step]) -> Bool {
  p.size > 0
    and q.size > 0
    and not takes_key(p, q)
    and not takes_key(q, p)
    and if p == q {
      (new_p == p and is_pushed(q, p, new_q)) or (new_q == q and is_pushed(p, q, new_p))
    } else {
      is_pushed(p, q, new_p) and is_pushed(q, p, new_q)
    }
}

// Whether inserting at `inserted` fills a key that `path` runs through.
pub spec fn takes_key(inserted: [Step], path: [Step]) -> Bool {
  0 < inserted.size <= path.size
    and inserted[inserted.size - 1] is :key(_)
    and path[..inserted.size] == inserted
}

proof fn pushed_by_first_step(path: [Step], inserted: [Step], pushed: [Step]) {
  require is_pushed(path, inserted, pushed), path.size > 0, inserted.size > 0
  claim pushed.size == path.size
  claim if inserted.size == 1 {
    is_pushed_step(path[0], inserted[0], pushed[0]) and pushed[1..] == path[1..]
  } else if path[0] == inserted[0] {
    pushed[0] == path[0] and is_pushed(path[1..], inserted[1..], pushed[1..])
  } else {
    pushed == path
  }
}

pub proof fn puts_commute(
  tree: Node?,
  p: [Step],
  q: [Step],
  new_p: [Step],
  new_q: [Step],
  x: Node?,
  y: Node?,
) {
  require crosses(p, q, new_p, new_q)
  claim put(put(tree, p, x), new_q, y) == put(put(tree, q, y), new_p, x)
  claim if put(tree, p, x) is not none and put(tree, q, y) is not none {
    put(put(tree, p, x), new_q, y) is not none
  }

  if is_pushed(p, q, new_p) { pushed_by_first_step(p, q, new_p) }
  if is_pushed(q, p, new_q) { pushed_by_first_step(q, p, new_q) }
  spec below_p = child(tree, p[0])
  spec below_q = child(tree, q[0])

  // Each insertion is either among this node's children, or further down in one of them.
  if p.size == 1 and q.size == 1 {
    if new_p == p {
      node.insertions_commute(tree, p[0], x, q[0], new_q[0], y)
    } else {
      node.insertions_commute(tree, q[0], y, p[0], new_p[0], x)
    }
  } else if p.size == 1 {
    node.insertion_beside_child(tree, p[0], x, q[0], new_q[0], put(below_q, q[1..], y))
  } else if q.size == 1 {
    node.insertion_beside_child(tree, q[0], y, p[0], new_p[0], put(below_p, p[1..], x))
  } else {
    spec with_x = put(below_p, p[1..], x)
    spec with_y = put(below_q, q[1..], y)
    if p[0] == q[0] {
      puts_commute(below_p, p[1..], q[1..], new_p[1..], new_q[1..], x, y)
      node.replacing(tree, p[0], with_x, q[0], put(with_x, new_q[1..], y))
      node.replacing(tree, q[0], with_y, p[0], put(with_y, new_p[1..], x))
    } else {
      node.replacing(tree, p[0], with_x, q[0], with_y)
      node.replacing(tree, q[0], with_y, p[0], with_x)
    }
  }
}

pub proof fn put_leaves_other(
  tree: Node?,
  p: [Step],
  q: [Step],
  new_p: [Step],
  new_q: [Step],
  x: Node?,
) {
  require crosses(p, q, new_p, new_q), put(tree, new_p, x) is not none
  claim get(put(tree, new_p, x), new_q) == get(tree, q)

  if is_pushed(p, q, new_p) { pushed_by_first_step(p, q, new_p) }
  if is_pushed(q, p, new_q) { pushed_by_first_step(q, p, new_q) }
  spec below = child(tree, new_p[0])

  // The insertion is either among this node's children, or further down in one of them.
  if p.size == 1 {
    node.insertion_beside_child(tree, new_p[0], x, q[0], new_q[0], none)
  } else {
    node.replacing(tree, new_p[0], put(below, new_p[1..], x), new_q[0], none)
    if q.size > 1 and p[0] == q[0] {
      put_leaves_other(below, p[1..], q[1..], new_p[1..], new_q[1..], x)
    }
  }
}

pub proof fn crossing_of_two_nodes(a: [Step], b: [Step]) {
  require not is_within(a, b), not is_within(b, a)
  claim crosses(after_remove(a, b), after_remove(b, a), a, b)
}

pub proof fn crossing_of_gap_and_node(gap: [Step], at: [Step], pushed: [Step]) {
  require gap.size > 0, at.size > 0, not is_below(gap, at), not takes_key(gap, at)
  require is_pushed(at, gap, pushed)
  claim crosses(after_remove(gap, at), at, gap, pushed)
}

// A key that's vacant can't be on the way to a node, or to another vacancy.
pub proof fn vacant_key_leads_nowhere(tree: Node?, vacant: [Step], path: [Step]) {
  require has_vacancy(tree, vacant)
  claim if takes_key(vacant, path) {
    get(tree, path) is none and (path == vacant or not has_vacancy(tree, path))
  }

  if takes_key(vacant, path) {
    trees.vacant_key_is_empty(tree, vacant)
    trees.get_in_stages(tree, vacant, path[vacant.size..])
  }
}
