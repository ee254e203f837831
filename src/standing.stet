// Remembers the order of values that have been moved out of one list, as DESIGN.md explains. An
// exception is seen when one move, or the repair that takes it back, is rewritten past the other.

import json { Json }

// A committed move, by its commit's revision and its position in that commit.
pub type MoveId = (Size, Size)

// The moves of one commit, from position `first` to `last`.
pub data Streak { revision: Size, first: Size, last: Size }

// A move that isn't committed yet has no id, and counts as the latest.
pub data Standing { id: MoveId? = none, exceptions: List<Streak> = [] }

pub Standing is Json { omits_defaults = true }

// Without a limit, merging two long runs of moves would make a commit the size of their product.
const max_exceptions = 32

// Notes which side of a committed move's value this one's was on.
pub fn Standing.meet(edit self, other: Standing, is_ahead: Bool) {
  (revision, position) = other.id else return
  if is_ahead == @is_earlier_than(other) { return }

  if edit @exceptions.last() is some(streak)
      and streak.revision == revision
      and streak.last + 1 == position {
    streak.last = position
  } else if @exceptions.size < max_exceptions {
    @exceptions.push(Streak { revision, first: position, last: position })
  }
}

// Whether this one's value was ahead of the other's, as far as can be told.
pub fn Standing.was_ahead_of(self, other: Standing) -> Bool {
  @is_earlier_than(other) != (@excepts(other) or other.excepts(self))
}

fn Standing.is_earlier_than(self, other: Standing) -> Bool {
  own = @id else return false
  own < (other.id else return true)
}

fn Standing.excepts(self, other: Standing) -> Bool {
  (revision, position) = other.id else return false
  @exceptions.any(streak => streak.revision == revision and streak.first <= position <= streak.last)
}
