// Why two inserts, deletes or moves that don't conflict can be applied in either order.
//
// Take the two values that they handle, x and y, out of the document, and call what's left the
// base. Each value then has a place: in the base, in the other value, or nowhere, as it is before
// an insert and after a delete. The first operation only changes x's place, and the second only
// y's. So either order ends with the same two places, and those make the same document.

part of transform

import ./crossing { crosses, takes_key }
import ./following { changes_contents }
import ./meaning { applied, converges, plus, written }
import ./node { Node }
import ./tree as trees { cut, get, has_vacancy, overwrite, put }
import ./view { view }

// Whether x and y, put in these places, end up at these paths.
spec fn is_arranged(x_place: Landing?, y_place: Landing?, x_path: Path?, y_path: Path?) -> Bool {
  match (x_place, y_place) {
    (none, none) => x_path is none and y_path is none
    (some(:outside(p)), none) => x_path == p and y_path is none
    (none, some(:outside(q))) => x_path is none and y_path == q
    (some(:outside(p)), some(:outside(q))) => {
      x_path is some(new_p) and y_path is some(new_q) and crosses(p, q, new_p, new_q)
    }
    (some(:outside(p)), some(:inside(rest))) => {
      rest.size > 0 and x_path == p and y_path is some(path) and path == p + rest
    }
    (some(:inside(rest)), some(:outside(q))) => {
      rest.size > 0 and y_path == q and x_path is some(path) and path == q + rest
    }
    else => false
  }
}

// The document as it is while x is lifted.
spec fn left_behind(base: Node?, y: Node?, y_place: Landing?) -> Node? {
  if y_place is some(:outside(path)) { put(base, path, y) } else { base }
}

// What's lifted with x.
spec fn carried(x: Node?, y: Node?, y_place: Landing?) -> Node? {
  if y_place is some(:inside(path)) { put(x, path, y) } else { x }
}

// The document that's made by putting y in its place, and then x at its path.
spec fn built(base: Node?, x: Node?, y: Node?, y_place: Landing?, x_path: Path?) -> Node? {
  rest = left_behind(base, y, y_place)
  if x_path is some(path) { put(rest, path, carried(x, y, y_place)) } else { rest }
}

spec fn has_room(base: Node?, other: Node?, place: Landing?) -> Bool {
  match place {
    none => true
    some(:outside(path)) => has_vacancy(base, path)
    some(:inside(path)) => has_vacancy(other, path)
  }
}

proof fn built_either_way(
  base: Node?,
  x: Node?,
  y: Node?,
  x_place: Landing?,
  y_place: Landing?,
  x_path: Path?,
  y_path: Path?,
) {
  require base is not none, x is not none, y is not none
  require is_arranged(x_place, y_place, x_path, y_path)

  spec document = built(base, x, y, y_place, x_path)

  claim document == built(base, y, x, x_place, y_path)
  claim (document is not none) == (has_room(base, y, x_place) and has_room(base, x, y_place))

  match (x_place, y_place, x_path, y_path) {
    (some(:outside(p)), some(:outside(q)), some(new_p), some(new_q)) => {
      crossing.puts_commute(base, p, q, new_p, new_q, x, y)
    }
    (some(:outside(p)), some(:inside(rest)), _, _) => {
      if has_vacancy(base, p) { trees.put_inside(base, p, x, rest, y) }
    }
    (some(:inside(rest)), some(:outside(q)), _, _) => {
      if has_vacancy(base, q) { trees.put_inside(base, q, y, rest, x) }
    }
    else => {}
  }
}

spec fn is_write(op: Op) -> Bool { op is :set(_, _) | :increment(_, _) | :splice(_, _) }

// Where the value that `op` lifts is, once the value that `other` lifts is taken out.
spec fn origin(op: Op, other: Op) -> Landing? {
  landing_at(try lifted_path(op), lifted_path(other))
}

spec fn is_independent(op: Op, other: Op) -> Bool {
  why_stranded(op, other) returns _
    and why_stranded(other, op) returns _
    and why_stranded(op, other) is none
    and why_stranded(other, op) is none
    and not compete(op, other)
}

// An operation on x changes its path, and nothing else.
proof fn moves_only_x(base: Node?, x: Node?, y: Node?, y_place: Landing?, op: Op) {
  require not is_write(op), built(base, x, y, y_place, lifted_path(op)) is not none
  require if op is :insert(_, value) { x == view(value) and y_place is not some(:inside(_)) }

  claim applied(built(base, x, y, y_place, lifted_path(op)), op)
    == built(base, x, y, y_place, destination(op))

  if lifted_path(op) is some(from) {
    trees.cut_undoes_put(left_behind(base, y, y_place), from, carried(x, y, y_place))
  }
}

proof fn arranged_at_first(a: Op, b: Op) {
  require not is_write(a),
    not is_write(b),
    lifted_path(a) is none or lifted_path(a) != lifted_path(b)
  claim is_arranged(origin(a, b), origin(b, a), lifted_path(a), lifted_path(b))

  // Unless one value is inside the other, both are in the base.
  if lifted_path(a) is some(p)
      and lifted_path(b) is some(q)
      and not is_within(p, q)
      and not is_within(q, p) {
    crossing.crossing_of_two_nodes(p, q)
  }
}

proof fn arranged_after_one(a: Op, b: Op, is_ahead: Bool) {
  require not is_write(a), not is_write(b), is_independent(a, b), adjusted(b, a, is_ahead) returns _
  require lifted_path(a) is none or lifted_path(a) != lifted_path(b)
  require if destination(a) is some(to) and origin(b, a) is some(:outside(path)) {
    not takes_key(to, path)
  }

  claim is_arranged(
    landing(a, lifted_path(b)),
    origin(b, a),
    destination(a),
    lifted_path(adjusted(b, a, is_ahead)),
  )

  if destination(a) is some(to)
      and origin(b, a) is some(:outside(path))
      and not is_below(to, path) {
    crossing.crossing_of_gap_and_node(to, path, after_insert(path, to))
  }
}

proof fn arranged_after_both(a: Op, b: Op, is_ahead: Bool) {
  require not is_write(a), not is_write(b), is_independent(a, b)
  require adjusted(a, b, is_ahead) returns _, adjusted(b, a, not is_ahead) returns _

  spec a_place = landing(a, lifted_path(b))
  spec b_place = landing(b, lifted_path(a))

  require if (a_place, b_place) is (some(:outside(p)), some(:outside(q))) {
    not takes_key(p, q) and not takes_key(q, p)
  }

  claim is_arranged(
    a_place,
    b_place,
    destination(adjusted(a, b, is_ahead)),
    destination(adjusted(b, a, not is_ahead)),
  )
}

spec fn lifted_value(document: Node?, op: Op) -> Node? {
  if op is :insert(_, value) { view(value) } else { get(document, try lifted_path(op)) }
}

// Returns the base, x and y.
spec fn taken_apart(document: Node?, a: Op, b: Op) -> (Node?, Node?, Node?) {
  rest = if lifted_path(a) is some(from) { cut(document, from) } else { document }
  x = lifted_value(document, a)
  match origin(b, a) {
    none => (rest, x, lifted_value(document, b))
    some(:outside(path)) => (cut(rest, path), x, get(rest, path))
    some(:inside(path)) => (rest, cut(x, path), get(x, path))
  }
}

proof fn goes_back_together(document: Node?, a: Op, b: Op) {
  require not is_write(a),
    not is_write(b),
    lifted_path(a) is none or lifted_path(a) != lifted_path(b)
  require applied(document, a) is not none, applied(document, b) is not none

  claim taken_apart(document, a, b) is (some(base), some(x), some(y))
    and built(base, x, y, origin(b, a), lifted_path(a)) == document

  // y is still there once x is lifted, whether it's inside x, around it or apart from it.
  spec rest = if lifted_path(a) is some(from) { cut(document, from) } else { document }
  if lifted_path(a) is some(p) {
    trees.put_undoes_cut(document, p)
    if lifted_path(b) is some(q) {
      if is_within(q, p) {
        trees.get_in_stages(document, p, q[p.size..])
        trees.put_undoes_cut(get(document, p), q[p.size..])
      } else if is_within(p, q) {
        trees.get_in_stages(rest, q, p[q.size..])
      } else {
        following.beside_cut(document, p, q, document)
      }
    }
  }

  if origin(b, a) is some(:outside(path)) { trees.put_undoes_cut(rest, path) }
}

// Applies `a`, and then `b` as it's adjusted.
proof fn one_order(base: Node?, x: Node?, y: Node?, a: Op, b: Op, is_ahead: Bool) {
  spec document = built(base, x, y, origin(b, a), lifted_path(a))
  spec a_place = landing(a, lifted_path(b))

  require base is not none, x is not none, y is not none, applied(document, a) is not none
  require not is_write(a), not is_write(b), is_independent(a, b), adjusted(b, a, is_ahead) returns _
  require lifted_path(a) is none or lifted_path(a) != lifted_path(b)
  require if a is :insert(_, value) { x == view(value) }
  require if b is :insert(_, value) { y == view(value) }

  claim has_room(base, y, a_place)
  claim applied(applied(document, a), adjusted(b, a, is_ahead))
    == built(base, y, x, a_place, destination(adjusted(b, a, is_ahead)))

  // Move x, look at the result as one that's built with y last, and then move y.
  spec new_b = adjusted(b, a, is_ahead)
  moves_only_x(base, x, y, origin(b, a), a)
  if destination(a) is some(to) and origin(b, a) is some(:outside(path)) {
    trees.cut_undoes_put(base, path, y)
    crossing.vacant_key_leads_nowhere(put(base, path, y), to, path)
  }

  arranged_after_one(a, b, is_ahead)
  built_either_way(base, x, y, a_place, origin(b, a), destination(a), lifted_path(new_b))
  moves_only_x(base, y, x, a_place, new_b)
}

proof fn rearrangements_commute(document: Node?, a: Op, b: Op, is_ahead: Bool) {
  require applied(document, a) is not none, applied(document, b) is not none
  require not is_write(a), not is_write(b), is_independent(a, b), is_independent(b, a)
  require lifted_path(a) is none or lifted_path(a) != lifted_path(b)
  require adjusted(a, b, is_ahead) returns _, adjusted(b, a, not is_ahead) returns _

  spec merged = applied(applied(document, a), adjusted(b, a, not is_ahead))

  claim merged is not none and merged == applied(applied(document, b), adjusted(a, b, is_ahead))
  claim if landing(a, lifted_path(b)) is some(:outside(p))
      and landing(b, lifted_path(a)) is some(:outside(q)) {
    not takes_key(q, p)
  }

  spec (base, x, y) = taken_apart(document, a, b)
  spec a_place = landing(a, lifted_path(b))
  spec b_place = landing(b, lifted_path(a))
  goes_back_together(document, a, b)
  arranged_at_first(a, b)
  built_either_way(base, x, y, origin(a, b), origin(b, a), lifted_path(a), lifted_path(b))

  // Both orders end with the same places, which are built in one way or the other.
  one_order(base, x, y, a, b, not is_ahead)
  one_order(base, y, x, b, a, is_ahead)
  if (a_place, b_place) is (some(:outside(p)), some(:outside(q))) {
    crossing.vacant_key_leads_nowhere(base, p, q)
    crossing.vacant_key_leads_nowhere(base, q, p)
  }

  arranged_after_both(a, b, is_ahead)
  built_either_way(
    base,
    x,
    y,
    a_place,
    b_place,
    destination(adjusted(a, b, is_ahead)),
    destination(adjusted(b, a, not is_ahead)),
  )
}
