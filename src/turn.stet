// An operation in the middle of a merge. DESIGN.md explains homes and stopovers.

import ./note { Note }
import ./op { Op }
import ./path { ChildPath }

// All that decides how an operation is transformed.
pub data Turn { op: Op, note: Note = Note {}, role: Role = :plain }

// The part that an operation plays in merging one commit. Unlike a note, it's never sent.
pub type Role =
  | plain
  // This merge added it, so it wasn't in its run's message.
  | added
  // It's a committed move that has outranked another move of its value.
  | winner(home: ChildPath)
  // It's a stopover or its pause, which takes a winner's value back by way of its home.
  | stopover

pub fn Turn.home(self) -> ChildPath? {
  if @role is :winner(home) { home } else { none }
}

// Returns the role after a swap, which leaves a move with this home or with none.
pub fn Role.with_home(self, take home: ChildPath?) -> Role {
  if take home is some(place) { :winner(place) } else if self is :winner(_) { :plain } else { self }
}

pub fn Turn.repair(take op: Op) -> Turn {
  Turn { op, note: Note { is_repair: true }, role: :added }
}

pub fn Turn.stopover(take op: Op) -> Turn { Turn { ..Turn.repair(op), role: :stopover } }

// Whether two operations move the same value.
pub fn is_contest(first: Op, second: Op) -> Bool {
  (first, second) is (:move(from, _), :move(same, _)) and same == from
}
