// Why a value that's inserted or moved lands where its author meant it to, and why the operations
// that compete are just those that can't both happen.

part of transform

import ../path { ChildPath, is_possible }
import ./crossing { is_pushed }
import ./intent { are_rivals, container, destination, is_settled_fairly, lands_in_place }

// A move can't go through the key that it frees.
spec fn is_sensible(op: Op) -> Bool {
  op.is_possible() and not (op is :move(from, to) and from is [.., :key(_)] and is_below(to, from))
}

// Neither the value that `op` lifts nor its destination is under a key that `other` finds vacant.
spec fn is_clear_of(op: Op, other: Op) -> Bool {
  not (destination(other) is some(to)
      and origin(op, other) is some(:outside(path))
      and takes_key(to, path))
    and not (landing(op, lifted_path(other)) is some(:outside(own))
      and landing(other, lifted_path(op)) is some(:outside(theirs))
      and takes_key(theirs, own))
}

spec fn parent(path: [Step]) -> [Step] { path[..max(path.size - 1, 0)] }

proof fn fitting_is_sensible(document: Node?, op: Op) {
  require op.is_possible(), applied(document, op) is not none
  claim is_sensible(op)

  if op is :move(from, to) {
    trees.put_undoes_cut(document, from)
    crossing.vacant_key_leads_nowhere(cut(document, from), from, to)
  }
}

proof fn fitting_is_clear(document: Node?, op: Op, other: Op, is_ahead: Bool) {
  require applied(document, op) is not none, applied(document, other) is not none
  require not is_write(op),
    not is_write(other),
    is_independent(op, other),
    is_independent(other, op)
  require lifted_path(op) is none or lifted_path(op) != lifted_path(other)
  require adjusted(op, other, is_ahead) returns _, adjusted(other, op, not is_ahead) returns _
  claim is_clear_of(op, other)

  spec rest = if lifted_path(other) is some(from) { cut(document, from) } else { document }
  rearrangements_commute(document, op, other, is_ahead)
  goes_back_together(document, other, op)
  if destination(other) is some(to) and origin(op, other) is some(:outside(path)) {
    crossing.vacant_key_leads_nowhere(rest, to, path)
  }
}

proof fn parent_is_shifted_too(path: Path, at: Path) {
  require path.size > 0
  claim if after_insert(path, at) returns pushed { is_pushed(parent(path), at, parent(pushed)) }
  claim parent(after_remove(path, at)) == after_remove(parent(path), at)
}

// A path is pushed to the same place by two insertions, whichever comes first.
proof fn pushes_commute(path: Path, p: Path, q: Path, new_p: Path, new_q: Path) {
  require crosses(p, q, new_p, new_q), is_possible(path)
  claim after_insert(after_insert(path, p), new_q) == after_insert(after_insert(path, q), new_p)
}

proof fn keeps_container(op: Op, other: Op, is_ahead: Bool) {
  require is_sensible(op), is_sensible(other), destination(op) is not none, is_clear_of(op, other)
  require is_independent(op, other), is_independent(other, op)
  require adjusted(op, other, is_ahead) returns _

  spec is_kept = other.path_after(container(op)) == container(adjusted(op, other, is_ahead))

  claim is_kept

  // The prover needs the cases spelled out. Only two moves take more than that.
  match (op, other) {
    (:insert(_, _), :insert(_, _)) => prove is_kept
    (:insert(_, _), :delete(_)) => prove is_kept
    (:insert(_, _), :move(_, _)) => prove is_kept
    (:move(_, _), :insert(_, _)) => prove is_kept
    (:move(_, _), :delete(_)) => prove is_kept
    (:move(from, _), :move(other_from, _)) => {
      if landing(op, other_from) is some(:inside(_)) {
        if is_within(from, other_from) { prove is_kept } else { prove is_kept }
      } else if is_within(from, other_from) {
        prove is_kept
      } else if is_within(other_from, from) {
        prove is_kept
      } else if op is :move(_, to) and other is :move(_, other_to) {
        moves_apart(from, to, other_from, other_to, new_destination(op, other, is_ahead))
      }
    }
    else => {}
  }
}

// Two moves, where neither value starts inside the other, and x doesn't land inside y.
proof fn moves_apart(x: ChildPath, x_to: ChildPath, y: ChildPath, y_to: ChildPath, now: Path) {
  spec x_alone = after_remove(x, y)
  spec y_alone = after_remove(y, x)
  spec own = after_remove(x_to, y_alone)
  spec theirs = after_remove(y_to, x_alone)

  require is_sensible(:move(x, x_to)), is_sensible(:move(y, y_to))
  require not is_within(x, y), not is_within(y, x), not is_below(x_to, y_alone)
  require not takes_key(y_to, x_alone)
  require if is_below(y_to, x_alone) {
    now == own
  } else {
    is_pushed(parent(own), theirs, parent(now))
  }

  claim Op.move(y, y_to).path_after(after_insert(parent(x_to), x))
    == after_insert(parent(now), after_insert(x_alone, y_to))

  // Start from the container's path in the base, and put both values back.
  spec base = parent(own)
  parent_is_shifted_too(x_to, y_alone)
  prove after_insert(base, y_alone) == parent(x_to)
  pushes_commute(base, x_alone, y_alone, x, y)
  spec with_x = after_insert(base, x_alone)
  spec with_both = after_insert(parent(x_to), x)
  prove with_both == after_insert(with_x, y)
  prove not is_within(with_both, y)
  prove after_remove(with_both, y) == with_x
  if is_below(y_to, x_alone) {
    prove not is_within(with_x, x_alone)
  } else {
    crossing.crossing_of_gap_and_node(y_to, x_alone, after_insert(x_alone, y_to))
    pushes_commute(base, theirs, x_alone, y_to, after_insert(x_alone, y_to))
    prove parent(now) == after_insert(base, theirs)
  }
}

proof fn keeps_gap(op: Op, other: Op, is_ahead: Bool, to: Path) {
  require is_sensible(op), is_sensible(other), destination(op) == to
  require is_independent(op, other), is_independent(other, op)
  require adjusted(op, other, is_ahead) returns _, adjusted(other, op, not is_ahead) returns _

  spec now = destination(adjusted(op, other, is_ahead))

  claim if to is [.., :index(_)] { now == adjusted(other, op, not is_ahead).path_after(to) }
  claim if to is [.., :key(_)] { now is some(path) and path.last() == to.last() }
}

proof fn keeps_place(document: Node?, op: Op, other: Op, is_ahead: Bool) {
  require applied(document, op) is not none, applied(document, other) is not none
  require is_sensible(op), is_sensible(other), is_independent(op, other), is_independent(other, op)
  require adjusted(op, other, is_ahead) returns _, adjusted(other, op, not is_ahead) returns _

  claim lands_in_place(
    op,
    other,
    :kept(adjusted(op, other, is_ahead)),
    :kept(adjusted(other, op, not is_ahead)),
  )

  if destination(op) is some(to) {
    if not is_write(other) { fitting_is_clear(document, op, other, is_ahead) }
    keeps_container(op, other, is_ahead)
    keeps_gap(op, other, is_ahead, to)
  }
}

proof fn competitors_are_rivals(a: Op, b: Op) {
  require a.is_possible(), b.is_possible(), compete(a, b)
  claim are_rivals(a, b) and are_rivals(b, a)
}

proof fn rivals_compete(a: Op, b: Op) {
  require is_sensible(a), is_sensible(b), are_rivals(a, b)
  claim compete(a, b)
}

pub proof fn transform_keeps_places(document: Node?, first: Op, second: Op) {
  require applied(document, first) is not none, applied(document, second) is not none
  require first.is_possible(), second.is_possible(), transform(first, second) returns _

  spec new_first = transform(first, second).0
  spec new_second = transform(first, second).1

  claim lands_in_place(first, second, new_first, new_second)
  claim lands_in_place(second, first, new_second, new_first)
  claim is_settled_fairly(first, second, new_first, new_second)

  spec is_ahead = position_in_list(first) <= position_in_list(second)
  fitting_is_sensible(document, first)
  fitting_is_sensible(document, second)
  if are_rivals(first, second) { rivals_compete(first, second) }
  if new_first is :kept(_) and new_second is :kept(_) {
    keeps_place(document, first, second, is_ahead)
    keeps_place(document, second, first, not is_ahead)
  }
}
