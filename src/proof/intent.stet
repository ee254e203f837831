// What it takes for a transformed operation to be true to what its author meant.

import ../op { Op }
import ../path { Path, Step, after_insert, is_below, is_within }
import ../transform { Reason, Transformed }
import ./merging { is_redundant, is_rewritten }

// `new` is what `op` becomes after `other`, and `new_other` is what `other` becomes after `op`.
pub spec fn is_faithful(op: Op, other: Op, new: Transformed, new_other: Transformed) -> Bool {
  match new {
    :kept(now) => is_same_edit(op, other, now)
      and not is_stranded(op, other)
      and not is_made_redundant(op, other)
    :repaired(repair, same) => same == op
      and not is_stranded(op, other)
      and new_other is :dropped(reason)
      and clears_up(repair, other, reason)
    :dropped(reason) => is_fair(reason, op, other)
  }
}

// A repair is transformed as faithfully as any operation, with one exception. If it moves a value
// back into something that `other` erases, it deletes that value instead.
pub spec fn is_faithful_repair(
  repair: Op,
  other: Op,
  new: Transformed,
  new_other: Transformed,
) -> Bool {
  if repair is :move(from, _) and is_fair(:destination_gone, repair, other) {
    new is :kept(deletion)
      and is_same_edit(:delete(from), other, deletion)
      and new_other is :kept(eraser)
      and is_same_edit(other, repair, eraser)
  } else {
    is_faithful(repair, other, new, new_other) and is_faithful(other, repair, new_other, new)
  }
}

// The new operation does the same thing, to whatever `path_after` says that the target has become.
spec fn is_same_edit(op: Op, other: Op, new: Op) -> Bool {
  match (op, new) {
    (:insert(_, value), :insert(_, same)) => same == value
    (:delete(at), :delete(now)) | (:move(at, _), :move(now, _)) => other.path_after(at) == now
    (:set(at, value), :set(now, same)) => other.path_after(at) == now and same == value
    (:increment(at, amount), :increment(now, same)) =>
      other.path_after(at) == now and same == amount
    (:splice(at, splice), :splice(now, new_splice)) => other.path_after(at) == now
      and if other is :splice(same, theirs) and same == at {
        is_rewritten(splice, theirs, new_splice)
      } else {
        new_splice == splice
      }
    else => false
  }
}

// A repair only touches the value that the dropped operation put somewhere. It takes that back,
// unless the value was moved out of what's being erased, and so has to go too.
spec fn clears_up(repair: Op, dropped: Op, reason: Reason) -> Bool {
  match (dropped, reason) {
    (:insert(at, _), :outranked) => repair is :delete(same) and same == at
    (:move(_, to), :target_gone) => repair is :delete(same) and same == to
    (:move(from, to), :destination_gone | :outranked) => {
      repair is :move(here, back) and here == to and back == from
    }
    else => false
  }
}

spec fn is_fair(reason: Reason, op: Op, other: Op) -> Bool {
  match reason {
    :target_gone => erases_target(other, op)
    :destination_gone => erases_destination(other, op) and not erases_target(other, op)
    :already_done => is_made_redundant(op, other)
      or (op == other
        and op is not (:increment(_, _) | :insert([.., :index(_)], _) | :splice(_, _)))
    :outranked => op != other
      and if op.is_possible() and other.is_possible() { are_rivals(op, other) }
  }
}

// Whether a splice removes something and `other` is identical, or it only removes what `other`
// does.
spec fn is_made_redundant(op: Op, other: Op) -> Bool {
  (op, other) is (:splice(at, own), :splice(same, theirs))
    and same == at
    and ((own == theirs and own.removed.size > 0) or is_redundant(own, theirs))
}

// An insert or a move that isn't dropped puts its value in the list or the map that its author
// chose, wherever that has gone. In a map it has the same key. In a list it's in the same gap,
// since its index is only shifted as an item's would be.
pub spec fn lands_in_place(op: Op, other: Op, new: Transformed, new_other: Transformed) -> Bool {
  opaque
  to = destination(op) else return true
  :kept(now) = new else return true

  other.path_after(container(op)) == container(now)
    and if to is [.., :index(_)] and new_other is :kept(shift) {
      destination(now) == shift.path_after(to)
    } else {
      destination(now) is some(path) and path.last() == to.last()
    }
}

// Of two rivals, `first` wins. Of two values that are inserted in the same gap, its comes first.
pub spec fn is_settled_fairly(
  first: Op,
  second: Op,
  new_first: Transformed,
  new_second: Transformed,
) -> Bool {
  if are_rivals(first, second) {
    new_second is :dropped(reason)
      and reason == if first == second { :already_done } else { :outranked }
  } else if (first, second) is (:insert(at, _), :insert(same, _)) and same == at {
    new_first == :kept(first)
  } else {
    true
  }
}

// Whether only one of two operations can happen, though each could if the other hadn't.
pub spec fn are_rivals(a: Op, b: Op) -> Bool {
  match (a, b) {
    (:set(one, _), :set(another, _)) => one == another
    (:move(one, _), :move(another, _)) => one == another
      or fill_same_key(a, b)
      or (is_within(container(a), another) and is_within(container(b), one))
    else => fill_same_key(a, b)
  }
}

spec fn fill_same_key(a: Op, b: Op) -> Bool {
  (destination(a), destination(b)) is (some([.., :key(one)]), some([.., :key(another)]))
    and one == another
    and container(a) == container(b)
}

pub spec fn destination(op: Op) -> Path? {
  if op is :insert(at, _) | :move(_, at) { at } else { none }
}

// Where the list or the map that an operation puts its value in is, before that operation.
pub spec fn container(op: Op) -> [Step] {
  match op {
    :insert(at, _) => at[..at.size - 1]
    :move(from, to) => after_insert(to[..to.size - 1], from)
    else => []
  }
}

spec fn is_stranded(op: Op, other: Op) -> Bool {
  erases_target(other, op) or erases_destination(other, op)
}

spec fn erases_target(eraser: Op, op: Op) -> Bool {
  match (eraser, op) {
    (_, :insert(_, _)) => false
    (:delete(erased), _) => is_within(target(op), erased)
    (:set(erased, _), :increment(at, _) | :splice(at, _)) => is_within(at, erased)
    (:set(erased, _), _) => is_below(target(op), erased)
    else => false
  }
}

spec fn erases_destination(eraser: Op, op: Op) -> Bool {
  if eraser is not (:delete(_) | :set(_, _)) { return false }

  match op {
    :insert(at, _) => is_below(at, target(eraser))
    :move(_, to) => op.path_after(target(eraser)) is some(erased) and is_below(to, erased)
    else => false
  }
}

spec fn target(op: Op) -> [Step] {
  match op {
    :insert(at, _) | :delete(at) | :move(at, _) => at
    :set(at, _) | :increment(at, _) | :splice(at, _) => at
  }
}
