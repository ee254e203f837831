// Transforms one pair of operations in the middle of two runs, where a move has to remember more
// than its paths say. DESIGN.md explains homes, stopovers, dooms, idle moves and standings.

part proof/homing

import ./note { Note, is_idle }
import ./op { Op }
import ./path { ChildPath }
import ./proof/intent { is_faithful }
import ./transform { Transformed, transform, transform_repair }
import ./turn as turns { Turn, is_contest }

// Each operation as it should be applied after the other, and the new home of `first`. If there's
// a `stopover`, it and its pause come before `second`.
pub data Swap {
  first: Transformed,
  second: Transformed,
  home: ChildPath? = none,
  stopover: (Op, Op)? = none,
}

// Whether two neighbors in a run are a stopover and its pause.
pub fn is_stopover(op: Op, next: Op, next_note: Note) -> Bool {
  (op, next) is (:move(_, home), :move(from, to))
    and from == home
    and to == home
    and not next_note.matched_repair
}

// Like `transform`, for two turns. The first of three steps that has an answer decides:
//
// 1. If `second` is doomed, it's taken back. It can't stand, so nothing should give way to it.
// 2. Priority is for what people wish, so it's set aside for a repair or an idle move. There's one
//    rule for two moves of the same value, and one for two different values.
// 3. Otherwise `first` has priority. Only here may it be taken back itself, since step 2 might have
//    left nothing to take back.
pub fn swap_pair(first: Turn, second: Turn) -> Swap {
  claim result.is_sound(first, second)

  if taking_back_second(first, second) is some(swap) { return swap }

  exception = if is_contest(first.op, second.op) {
    giving_way(first, second)
  } else {
    in_old_order(first, second)
  }

  exception else by_priority(first, second)
}

fn taking_back_second(first: Turn, second: Turn) -> Swap? {
  claim if result is some(swap) { swap.is_sound(first, second) }

  undo = try undo_if_doomed(second, first)
  proof moving_again(second.op)
  Swap { first: :repaired(undo, first.op), second: :dropped(:destination_gone), home: first.home() }
}

// Returns what takes a move back, if the other's note shows that it can't stand. One that has a
// home has to meet the eraser itself, to go back by way of that.
fn undo_if_doomed(turn: Turn, other: Turn) -> Op? {
  :move(from, to) = turn.op else return none
  if turn.role is :winner(_) { return none }
  if (try other.note.doom).strands(turn.op) { :move(to, from) } else { none }
}

// If one of two moves of a value gives way, it counts as already done, and the other goes on from
// where that left the value. If the two are identical, that makes the other idle.
fn giving_way(first: Turn, second: Turn) -> Swap? {
  proved require is_contest(first.op, second.op)
  claim if result is some(swap) { swap.is_sound(first, second) }
  claim if result is some(swap) and first.op != second.op {
    is_faithful(second.op, first.op, swap.second, swap.first)
  }

  (:move(_, first_to), :move(_, second_to)) = (first.op, second.op) else return none

  // Either may be the one that goes on.
  proof taking_over(first.op, second.op)
  proof taking_over(second.op, first.op)
  match who_gives_way(first, second) {
    :first => Swap { first: :dropped(:already_done), second: :kept(:move(first_to, second_to)) }
    :second => Swap { first: :kept(:move(second_to, first_to)), second: :dropped(:already_done) }
    :neither => none
  }
}

type Who = first | second | neither

fn who_gives_way(first: Turn, second: Turn) -> Who {
  match (first.note.is_repair, second.note.is_repair) {
    // A repair is nobody's wish, and nor is a move that has nothing left to do.
    (true, false) => :first
    (false, false) => if is_idle(first.op, first.note) { :first } else { :neither }
    // Priority alone would drop both, but the move isn't done yet. Any other outranks the repair.
    (false, true) => if first.op == second.op { :second } else { :neither }
    // A committed repair has priority over another, but one that this merge added has none.
    (true, true) => if first.role is :added and first.op != second.op { :first } else { :neither }
  }
}

// If two repairs put values back in the same gap, that of `first` would come first. So this swaps
// them the other way around, if that's how the values stood.
fn in_old_order(first: Turn, second: Turn) -> Swap? {
  claim if result is some(swap) { swap.is_sound(first, second) }

  are_repairs = first.note.is_repair and second.note.is_repair and first.role is not :winner(_)
  if not (are_repairs and second.note.standing.was_ahead_of(first.note.standing)) { return none }

  (:kept(new_second), :kept(new_first)) = transform(second.op, first.op) else return none
  proof transform.transform_always_converges(second.op, first.op)
  Swap { first: :kept(new_first), second: :kept(new_second) }
}

// A repair that this merge added is never taken back, which is why the merge ends.
fn by_priority(first: Turn, second: Turn) -> Swap {
  claim result.is_sound(first, second)

  if first.role is :added {
    (new_first, new_second) = transform_repair(first.op, second.op)
    Swap { first: new_first, second: new_second }
  } else if undo_if_doomed(first, second) is some(undo) {
    Swap { first: :dropped(:destination_gone), second: :repaired(undo, second.op) }
  } else {
    swap = swap_with_home(first.op, first.home(), second.op, second.role is :stopover)
    proof homing_is_sound(first.op, first.home(), second.op, second.role is :stopover)
    swap
  }
}

// Like `transform`, but gives a winner its home, keeps that up, and takes it back by way of that.
fn swap_with_home(first: Op, home: ChildPath?, second: Op, stops_over: Bool) -> Swap {
  (new_first, new_second) = transform(first, second)
  var swap = Swap { first: new_first, second: new_second }
  :move(from, to) = first else return swap
  place = home else if is_contest(first, second) { from } else { return swap }
  match swap.first {
    :kept(_) => swap.home = home_after(from, place, second)
    // The repair undoes `second`, so nothing has shifted.
    :repaired(_, _) => swap.home = home
    // The value goes back by way of its home, and so stays there if it can't go on.
    :dropped(:destination_gone) => if home_after(from, place, second) is not none {
      swap.stopover = (:move(to, place), :move(place, place))
      swap.second = :repaired(:move(place, from), second)
    }
    // The value is home, but this move still has to outrank the one that would take it on.
    :dropped(:already_done) => if stops_over { swap.first = :kept(:move(to, to)) }
    :dropped(_) => {}
  }

  swap
}

// Returns where the home of the value at `from` is after an operation, unless it's gone or taken.
fn home_after(from: ChildPath, home: ChildPath, op: Op) -> ChildPath? {
  if transform(:move(from, home), op).0 is :kept(:move(_, now)) { now } else { none }
}
