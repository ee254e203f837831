// Turns the operations that a swap gives into the turns that go on, and keeps up their notes.

part proof/exchanging

import ./note as notes { Doom, Note }
import ./op { Op }
import ./path {
  ChildPath, Path, Step, after_insert, after_remove, indexes_in_list, is_below, is_within,
}
import ./swap as swaps { Swap }
import ./transform { Reason, Transformed, erased_path, transform }
import ./turn as turns { Turn, is_contest }

// What takes a turn's place after a swap, in order. Stopovers are rare, so they're frozen to keep
// the other cases small.
pub type Fate =
  | kept(Turn)
  | repaired(repair: Turn, own: Turn)
  | rerouted(stopover: Frozen<Turn>, pause: Frozen<Turn>, repair: Turn, own: Turn)
  | followed(own: Turn, repair: Turn)
  | dropped(Reason)

// Returns what takes the place of each of two turns, given how they swap.
pub fn fates(take swap: Swap, first: Turn, second: Turn) -> (Fate, Fate) {
  claim result.0.is_true_to(first, (old swap).first, (old swap).home, none)
  claim result.1.is_true_to(second, (old swap).second, none, (old swap).stopover)

  (
    fate_of(first, second, swap.first, home: swap.home),
    fate_of(second, first, swap.second, stopover: swap.stopover),
  )
}

fn fate_of(
  turn: Turn,
  other: Turn,
  take new: Transformed,
  take home: ChildPath? = none,
  take stopover: (Op, Op)? = none,
) -> Fate {
  claim result.is_true_to(turn, old new, old home, old stopover)

  role = turn.role.with_home(home)
  match take new {
    :kept(op) => :kept(Turn { op, note: note_after(turn, other), role })
    :repaired(repair, op) => {
      own = Turn { op, note: turn.note, role }
      if stopover is some((arrival, pause)) {
        onward = repair_for(turn, other, repair)
        :rerouted(Frozen.of(Turn.stopover(arrival)), Frozen.of(Turn.stopover(pause)), onward, own)
      } else if repair is :delete(at) and other.op is :move(_, _) {
        catching(own, at)
      } else {
        :repaired(repair_for(turn, other, repair), own)
      }
    }
    :dropped(reason) => :dropped(reason)
  }
}

// Has an eraser delete a value that was moved out of it too. The first one goes before the eraser,
// as it does in `transform`. The rest go after, so that the next move meets the eraser before them.
fn catching(take eraser: Turn, at: ChildPath) -> Fate {
  if eraser.note.has_caught and exchanged(at, eraser.op) is some((op, deletion)) {
    :followed(Turn { ..eraser, op }, Turn.repair(deletion))
  } else {
    eraser.note.has_caught = true
    :repaired(Turn.repair(:delete(at)), eraser)
  }
}

// Takes a delete of `at` and then an eraser, and returns what does the same in the other order.
fn exchanged(at: ChildPath, eraser: Op) -> (Op, Op)? {
  claim if result is some((early, deletion)) { is_exchange(at, eraser, early, deletion) }

  early: Op = match eraser {
    :delete(path) => :delete(after_insert(path, at))
    :set(path, value) => :set(after_insert(path, at), value)
    else => return none
  }

  (:kept(deletion), :kept(late)) = transform(:delete(at), early) else return none
  if late != eraser { return none }

  prove every before: Node {
    if applied(applied(before, :delete(at)), eraser) is some(after) {
      applied(applied(before, early), deletion) == after
    }
  } by {
    if erased_path(eraser) is some(path)
        and applied(applied(before, :delete(at)), eraser) is not none {
      was_there(before, at, path)
      transform.transform_always_converges(:delete(at), early)
    }
  }

  (early, deletion)
}

// Returns the note of a turn that has been kept, and rewritten past another.
fn note_after(turn: Turn, other: Turn) -> Note {
  var note = Note { ..turn.note, doom: turn.note.doom?.after(other.op) }
  if other.note.is_repair {
    if is_contest(turn.op, other.op) {
      // This move takes over, so it starts from the same place as the one that was taken back.
      note.standing = other.note.standing
      note.matched_repair = turn.op == other.op and other.role is not :stopover
    }
  } else if stood_ahead_of(turn, other.op) is some(is_ahead) {
    note.standing.meet(other.note.standing, is_ahead)
  }

  note
}

// If a turn takes a value from the same list as a move does, or puts one back there, says
// whether its value is ahead.
fn stood_ahead_of(turn: Turn, other: Op) -> Bool? {
  (:move(from, to), :move(rival, _)) = (turn.op, other) else return none
  if not turn.note.is_repair { return is_ahead_in_list(from, rival) }
  if is_within(rival, from) { none } else { is_ahead_in_list(to, after_remove(rival, from)) }
}

fn is_ahead_in_list(place: [Step], item: [Step]) -> Bool? {
  (own, other) = try indexes_in_list(place, item)
  if place.size == item.size { own <= other } else { none }
}

// Returns the turn for a repair that comes before `turn`, and clears up after `dropped`.
fn repair_for(turn: Turn, dropped: Turn, take op: Op) -> Turn {
  var repair = Turn.repair(op)
  if (repair.op, dropped.op) is (:move(here, _), :move(_, to)) and here == to {
    doom = if erased_path(turn.op) is some(at) { Doom { at } } else { turn.note.doom }
    repair.note.doom = doom?.after(dropped.op)
    repair.note.standing = dropped.note.standing
  }

  repair
}
