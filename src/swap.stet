// Transforms one pair of operations in the middle of two runs, where a move has to remember more
// than its paths say.
//
// If two people move the same value, the winner is rewritten to start from where the loser put it.
// It may still have to be taken back, and the loser's place may be erased too. So it keeps its
// *home*, which is where it really started. Like a move's destination, that's the path that the
// value would have once it was there. It's taken back by way of a *stopover* at its home.
//
// The winner's next move may be straight back home, and so be just the same as the stopover. If
// both were dropped as already done, nothing would keep the value from going on to the loser's
// place. So a stopover is marked by a *pause*, which is a move that leaves the value where it is.
// The mark has to be an operation, since the winner's next move may be in a later commit, and a
// submission that's sent again in between has nothing but its operations.

part proof/homing

import ./op { Op }
import ./path { ChildPath }
import ./transform { Transformed, transform, transform_repair }

// Each operation as it should be applied after the other, and the new home of `first`. If there's
// a `stopover`, it and its pause come before `second`.
pub data Swap {
  first: Transformed,
  second: Transformed,
  home: ChildPath? = none,
  stopover: (Op, Op)? = none,
}

// Whether two neighbors in a run are a stopover and its pause.
pub fn is_stopover(op: Op?, next: Op?) -> Bool {
  (op, next) is (some(:move(_, home)), some(:move(from, to))) and from == home and to == home
}

// Like `transform`, or `transform_repair` if `first` is a repair. `stops_over` says whether
// `second` is a stopover or its pause.
pub fn swap_pair(
  first: Op,
  is_repair: Bool,
  home: ChildPath?,
  second: Op,
  stops_over: Bool,
) -> Swap {
  (new_first, new_second) = if is_repair {
    transform_repair(first, second)
  } else {
    transform(first, second)
  }

  var swap = Swap { first: new_first, second: new_second }
  if is_repair { return swap }

  :move(from, to) = first else return swap
  is_contested = second is :move(same, _) and same == from
  place = home else if is_contested { from } else { return swap }
  match swap.first {
    :kept(_) => swap.home = home_after(from, place, second)
    // The repair undoes `second`, so nothing has shifted.
    :repaired(_, _) => swap.home = home
    // The value goes back by way of its home, and so stays there if it can't go on.
    :dropped(:destination_gone) => if home_after(from, place, second) is not none {
      swap.stopover = (:move(to, place), :move(place, place))
      swap.second = :repaired(:move(place, from), second)
    }
    // The value is home, but this move still has to outrank the one that would take it on.
    :dropped(:already_done) => if stops_over { swap.first = :kept(:move(to, to)) }
    :dropped(_) => {}
  }

  swap
}

// Returns where the home of the value at `from` is after an operation, unless it's gone or taken.
fn home_after(from: ChildPath, home: ChildPath, op: Op) -> ChildPath? {
  if transform(:move(from, home), op).0 is :kept(:move(_, now)) { now } else { none }
}
