// Why a turn's fate does what its swap said, even if an eraser has changed places with its repair.

part of fate

import ./crossing
import ./following
import ./meaning { applied }
import ./node { Node }
import ./tree { cut, get }

pub spec fn Fate.turns(self) -> [Turn] {
  match self {
    :kept(turn) => [turn]
    :repaired(repair, turn) => [repair, turn]
    :rerouted(stopover, pause, repair, turn) => [stopover, pause, repair, turn]
    :followed(turn, repair) => [turn, repair]
    :dropped(_) => []
  }
}

// Whether this is what a turn may come to, given its new operations, its new home, and any stopover
// that comes before its repair.
pub spec fn Fate.is_true_to(
  self,
  turn: Turn,
  new: Transformed,
  home: ChildPath?,
  stopover: (Op, Op)?,
) -> Bool {
  match (self, new) {
    (:kept(own), :kept(op)) => own.op == op and goes_on_from(own, turn, home)
    (:repaired(repair, own) | :rerouted(_, _, repair, own), :repaired(first, op)) => @turns()
        == stopping(stopover) + [repair, own]
      and repair.op == first
      and repair.role is :added
      and own.op == op
      and goes_on_from(own, turn, home)
    (:followed(own, repair), :repaired(:delete(at), op)) => is_exchange(at, op, own.op, repair.op)
      and stopover is none
      and repair.role is :added
      and goes_on_from(own, turn, home)
    (:dropped(_), :dropped(_)) => true
    else => false
  }
}

spec fn stopping(stopover: (Op, Op)?) -> [Turn] {
  (arrival, pause) = stopover else return []
  [Turn.stopover(arrival), Turn.stopover(pause)]
}

spec fn goes_on_from(turn: Turn, earlier: Turn, home: ChildPath?) -> Bool {
  turn.home() == home and (home is not none or (turn.role is :added) == (earlier.role is :added))
}

// Whether `early` and then `deletion` do what a delete of `at` and then `eraser` do.
spec fn is_exchange(at: ChildPath, eraser: Op, early: Op, deletion: Op) -> Bool {
  eraser is :delete(_) | :set(_, _)
    and early is :delete(_) | :set(_, _)
    and deletion is :delete(_)
    and every before: Node {
      if applied(applied(before, :delete(at)), eraser) is some(after) {
        applied(applied(before, early), deletion) == after
      }
    }
}

// A value that's there after a delete was there before it.
proof fn was_there(before: Node, at: ChildPath, path: Path) {
  require get(cut(before, at), path) is not none, not is_below(at, path)
  require after_insert(path, at) returns _
  claim get(before, after_insert(path, at)) is not none

  tree.put_undoes_cut(before, at)
  crossing.vacant_key_leads_nowhere(cut(before, at), at, path)
  following.beside_put(cut(before, at), at, get(before, at), path, after_insert(path, at), before)
}
