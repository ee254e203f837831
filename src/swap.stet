// Transforms one pair of operations in the middle of two runs, where a move has to remember more
// than its paths say.
//
// If two people move the same value, the winner is rewritten to start from where the loser put it.
// It may still have to be taken back, and the loser's place may be erased too. So it keeps its
// *home*, which is where it really started. Like a move's destination, that's the path that the
// value would have once it was there. It's taken back by way of a *stopover* at its home.
//
// The winner's next move may be straight back home, and so be just the same as the stopover. If
// both were dropped as already done, nothing would keep the value from going on to the loser's
// place. So a stopover is marked by a *pause*, which is a move that leaves the value where it is.
// The mark stays in the run, since the winner's next move may be in a later commit.
//
// When many moves go into something that's erased, each needs a repair, and rewriting each move
// past all of those would take quadratic time. So a repair knows the *doom* that it comes before.
// The next such move is taken back as soon as it meets that, and the repairs end up in reverse
// order.
//
// A move that's identical to a repair isn't done yet, since the repair only takes the value one
// move back, and there may be more. So it goes on as an *idle* move, which leaves its value where
// it is, and takes over from any further repair. The batch drops it as already done once there
// can't be one.

part proof/homing

import ./note { Note, is_idle }
import ./op { Op }
import ./path { ChildPath }
import ./transform { Transformed, transform, transform_repair }
import ./turn as turns { Turn, is_contest }

// Each operation as it should be applied after the other, and the new home of `first`. If there's
// a `stopover`, it and its pause come before `second`.
pub data Swap {
  first: Transformed,
  second: Transformed,
  home: ChildPath? = none,
  stopover: (Op, Op)? = none,
}

// Whether two neighbors in a run are a stopover and its pause.
pub fn is_stopover(op: Op, next: Op, next_note: Note) -> Bool {
  (op, next) is (:move(_, home), :move(from, to))
    and from == home
    and to == home
    and not next_note.matched_repair
}

// Like `transform`, or `transform_repair` if `first` is a new repair.
pub fn swap_pair(first: Turn, second: Turn) -> Swap {
  claim result.is_sound(first, second)

  if undo_if_doomed(second, first) is some(undo) {
    Swap {
      first: :repaired(undo, first.op),
      second: :dropped(:destination_gone),
      home: first.home(),
    }
  } else if in_old_order(first, second) is some(swap) {
    swap
  } else if with_idle(first, second) is some(swap) {
    swap
  } else if first.role is :added {
    swap_new_repair(first, second)
  } else if first.note.is_repair and not second.note.is_repair and is_contest(first.op, second.op) {
    giving_way(first, second)
  } else if undo_if_doomed(first, second) is some(undo) {
    Swap { first: :dropped(:destination_gone), second: :repaired(undo, second.op) }
  } else {
    swap = swap_with_home(first.op, first.home(), second.op, second.role is :stopover)
    proof homing_is_sound(first.op, first.home(), second.op, second.role is :stopover)
    swap
  }
}

fn swap_new_repair(first: Turn, second: Turn) -> Swap {
  claim result.is_sound(first, second)

  (new_first, new_second) = transform_repair(first.op, second.op)
  Swap { first: new_first, second: new_second }
}

// A committed repair gives way to a move of its value too, which does its job for it.
fn giving_way(first: Turn, second: Turn) -> Swap {
  proved require is_contest(first.op, second.op)
  claim result.is_sound(first, second)

  (new_second, _) = transform(second.op, first.op)
  proof transform.transform_always_converges(second.op, first.op)
  Swap { first: :dropped(:already_done), second: new_second }
}

// Returns what takes a move back, if the other's note shows that it can't stand. One that has a
// home has to meet the eraser itself, to go back by way of that.
fn undo_if_doomed(turn: Turn, other: Turn) -> Op? {
  :move(from, to) = turn.op else return none
  if turn.role is not :winner(_) and (try other.note.doom).strands(turn.op) {
    :move(to, from)
  } else {
    none
  }
}

// Makes a move idle if it's identical to a repair. One that's idle has no say over a move that
// somebody made, even if it has priority.
fn with_idle(first: Turn, second: Turn) -> Swap? {
  claim if result is some(swap) { swap.is_sound(first, second) }

  proof moving_again(first.op)
  :move(_, to) = first.op else return none
  if first.op == second.op and first.note.is_repair != second.note.is_repair {
    idle = Transformed.kept(:move(to, to))
    if first.note.is_repair {
      Swap { first: :dropped(:already_done), second: idle }
    } else {
      Swap { first: idle, second: :dropped(:already_done) }
    }
  } else if is_idle(first.op, first.note)
      and not second.note.is_repair
      and is_contest(first.op, second.op) {
    Swap { first: :dropped(:already_done), second: :kept(second.op) }
  } else {
    none
  }
}

// If two repairs put values back in the same gap, that of `first` would come first. So this swaps
// them the other way around, if that's how the values stood.
fn in_old_order(first: Turn, second: Turn) -> Swap? {
  claim if result is some(swap) { swap.is_sound(first, second) }

  are_repairs = first.note.is_repair and second.note.is_repair and first.role is not :winner(_)
  if not (are_repairs and second.note.standing.was_ahead_of(first.note.standing)) { return none }

  (:kept(new_second), :kept(new_first)) = transform(second.op, first.op) else return none
  proof transform.transform_always_converges(second.op, first.op)
  Swap { first: :kept(new_first), second: :kept(new_second) }
}

fn swap_with_home(first: Op, home: ChildPath?, second: Op, stops_over: Bool) -> Swap {
  (new_first, new_second) = transform(first, second)
  var swap = Swap { first: new_first, second: new_second }
  :move(from, to) = first else return swap
  place = home else if is_contest(first, second) { from } else { return swap }
  match swap.first {
    :kept(_) => swap.home = home_after(from, place, second)
    // The repair undoes `second`, so nothing has shifted.
    :repaired(_, _) => swap.home = home
    // The value goes back by way of its home, and so stays there if it can't go on.
    :dropped(:destination_gone) => if home_after(from, place, second) is not none {
      swap.stopover = (:move(to, place), :move(place, place))
      swap.second = :repaired(:move(place, from), second)
    }
    // The value is home, but this move still has to outrank the one that would take it on.
    :dropped(:already_done) => if stops_over { swap.first = :kept(:move(to, to)) }
    :dropped(_) => {}
  }

  swap
}

// Returns where the home of the value at `from` is after an operation, unless it's gone or taken.
fn home_after(from: ChildPath, home: ChildPath, op: Op) -> ChildPath? {
  if transform(:move(from, home), op).0 is :kept(:move(_, now)) { now } else { none }
}
