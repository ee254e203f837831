// An operation in the middle of a merge, and how its note is kept up as it meets others.

part proof/exchanging

import ./note as notes { Doom, Note }
import ./op { Op }
import ./path {
  ChildPath, Path, Step, after_insert, after_remove, indexes_in_list, is_below, is_within,
}
import ./transform { Reason, Transformed, erased_path, transform }

// All that decides how an operation is transformed.
pub data Turn { op: Op, note: Note = Note {}, role: Role = :plain }

// The part that an operation plays in merging one commit. Unlike a note, it's never sent.
pub type Role =
  | plain
  // This merge added it, so it wasn't in its run's message.
  | added
  // It's a committed move that has outranked another move of its value.
  | winner(home: ChildPath)
  // It's a stopover or its pause, which takes a winner's value back by way of its home.
  | stopover

pub fn Turn.home(self) -> ChildPath? {
  if @role is :winner(home) { home } else { none }
}

// Returns the role after a swap, which leaves a move with this home or with none.
fn Role.with_home(self, take home: ChildPath?) -> Role {
  if take home is some(place) { :winner(place) } else if self is :winner(_) { :plain } else { self }
}

fn Turn.repair(take op: Op) -> Turn { Turn { op, note: Note { is_repair: true }, role: :added } }

pub fn Turn.stopover(take op: Op) -> Turn { Turn { ..Turn.repair(op), role: :stopover } }

// Whether two operations move the same value.
pub fn is_contest(first: Op, second: Op) -> Bool {
  (first, second) is (:move(from, _), :move(same, _)) and same == from
}

// What takes a turn's place after a swap, in order.
pub type Fate =
  | kept(Turn)
  | repaired(repair: Turn, own: Turn)
  | followed(own: Turn, repair: Turn)
  | dropped(Reason)

// Gives a turn's new operations their notes. `new` and `home` are from its swap with `other`.
pub fn Turn.fate(self, take new: Transformed, take home: ChildPath?, other: Turn) -> Fate {
  claim result.is_true_to(self, old new, old home)

  role = @role.with_home(home)
  match take new {
    :kept(op) => :kept(Turn { op, note: @note_after(other), role })
    :repaired(:delete(at), op) if other.op is :move(_, _) => {
      catching(Turn { ..self, op, role }, at)
    }
    :repaired(repair, op) => :repaired(@repair_for(other, repair), Turn { ..self, op, role })
    :dropped(reason) => :dropped(reason)
  }
}

// Has an eraser delete a value that was moved out of it too. The first one goes before the eraser,
// as it does in `transform`. The rest go after, so that the next move meets the eraser before them.
fn catching(take eraser: Turn, at: ChildPath) -> Fate {
  if eraser.note.has_caught and exchanged(at, eraser.op) is some((op, deletion)) {
    :followed(Turn { ..eraser, op }, Turn.repair(deletion))
  } else {
    eraser.note.has_caught = true
    :repaired(Turn.repair(:delete(at)), eraser)
  }
}

// Takes a delete of `at` and then an eraser, and returns what does the same in the other order.
fn exchanged(at: ChildPath, eraser: Op) -> (Op, Op)? {
  claim if result is some((early, deletion)) { is_exchange(at, eraser, early, deletion) }

  early: Op = match eraser {
    :delete(path) => :delete(after_insert(path, at))
    :set(path, value) => :set(after_insert(path, at), value)
    else => return none
  }

  (:kept(deletion), :kept(late)) = transform(:delete(at), early) else return none
  if late != eraser { return none }

  prove every before: Node {
    if applied(applied(before, :delete(at)), eraser) is some(after) {
      applied(applied(before, early), deletion) == after
    }
  } by {
    if erased_path(eraser) is some(path)
        and applied(applied(before, :delete(at)), eraser) is not none {
      was_there(before, at, path)
      transform.transform_always_converges(:delete(at), early)
    }
  }

  (early, deletion)
}

fn Turn.note_after(self, other: Turn) -> Note {
  var note = Note { ..@note, doom: @note.doom?.after(other.op) }
  if other.note.is_repair {
    if is_contest(@op, other.op) {
      // This move takes over, so it starts from the same place as the one that was taken back.
      note.standing = other.note.standing
      note.matched_repair = @op == other.op and other.role is not :stopover
    }
  } else if @stood_ahead_of(other.op) is some(is_ahead) {
    note.standing.meet(other.note.standing, is_ahead)
  }

  note
}

// If this turn takes a value from the same list as a move does, or puts one back there, says
// whether its value is ahead.
fn Turn.stood_ahead_of(self, other: Op) -> Bool? {
  (:move(from, to), :move(rival, _)) = (@op, other) else return none
  if not @note.is_repair { return is_ahead_in_list(from, rival) }
  if is_within(rival, from) { none } else { is_ahead_in_list(to, after_remove(rival, from)) }
}

fn is_ahead_in_list(place: [Step], item: [Step]) -> Bool? {
  (own, other) = try indexes_in_list(place, item)
  if place.size == item.size { own <= other } else { none }
}

// Returns the turn for a repair that comes before this one, and clears up after `dropped`.
fn Turn.repair_for(self, dropped: Turn, take op: Op) -> Turn {
  var repair = Turn.repair(op)
  if (repair.op, dropped.op) is (:move(here, _), :move(_, to)) and here == to {
    doom = if erased_path(@op) is some(at) { Doom { at } } else { @note.doom }
    repair.note.doom = doom?.after(dropped.op)
    repair.note.standing = dropped.note.standing
  }

  repair
}
