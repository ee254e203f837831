// What it takes for a transformed operation to be true to what its author meant.

import ../op { Op }
import ../path { Step, is_below, is_within }
import ../transform { Reason, Transformed }

pub spec fn is_faithful(op: Op, other: Op, transformed: Transformed) -> Bool {
  match transformed {
    :kept(new) => is_same_edit(op, other, new) and not erases_target(other, op)
    :repaired(_, same) => same == op and not erases_target(other, op)
    :dropped(reason) => is_fair(reason, op, other)
  }
}

// The new operation does the same thing, to whatever `path_after` says that the target has become.
spec fn is_same_edit(op: Op, other: Op, new: Op) -> Bool {
  match (op, new) {
    (:insert(_, value), :insert(_, same)) => same == value
    (:delete(at), :delete(now)) | (:move(at, _), :move(now, _)) => other.path_after(at) == now
    (:set(at, value), :set(now, same)) => other.path_after(at) == now and same == value
    (:increment(at, amount), :increment(now, same)) =>
      other.path_after(at) == now and same == amount
    else => false
  }
}

spec fn is_fair(reason: Reason, op: Op, other: Op) -> Bool {
  match reason {
    :target_gone => erases_target(other, op)
    :destination_gone => op is :insert(_, _) | :move(_, _)
      and other is :delete(_) | :set(_, _)
      and erases_destination(other, op)
    :already_done => op == other and op is not (:increment(_, _) | :insert([.., :index(_)], _))
    :outranked => match (op, other) {
      (:set(one, _), :set(another, _)) => one == another
      (:insert(one, _), :insert(another, _)) => one == another and one is [.., :key(_)]
      (:insert(one, _), :move(_, another)) | (:move(_, one), :insert(another, _)) => {
        one is [.., :key(_)] and one.last() == another.last()
      }
      (:move(_, _), :move(_, _)) => true
      else => false
    }
  }
}

spec fn erases_target(eraser: Op, op: Op) -> Bool {
  match (eraser, op) {
    (_, :insert(_, _)) => false
    (:delete(erased), _) => is_within(target(op), erased)
    (:set(erased, _), :increment(at, _)) => is_within(at, erased)
    (:set(erased, _), _) => is_below(target(op), erased)
    else => false
  }
}

spec fn erases_destination(eraser: Op, op: Op) -> Bool {
  match op {
    :insert(at, _) => is_below(at, target(eraser))
    :move(_, to) => op.path_after(target(eraser)) is some(erased) and is_below(to, erased)
    else => false
  }
}

spec fn target(op: Op) -> [Step] {
  match op {
    :insert(at, _) | :delete(at) | :move(at, _) => at
    :set(at, _) | :increment(at, _) => at
  }
}
