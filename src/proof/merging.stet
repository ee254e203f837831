// Why two splices of one text both happen, whichever is applied first.

import ../splice { Splice, Stretch }
import ./letters { are_apart, covers, fits, survivors, with_splice }

// The text after two splices that were both made on it. What either removes is gone, and what each
// adds is in one piece, where its splice started. If that's the same position, `first`'s is first.
pub spec fn with_both(chars: [Int], first: Splice, second: Splice) -> [Int] {
  removed = first.removed + second.removed
  if first.position <= second.position {
    in_turn(chars, removed, first, second)
  } else {
    in_turn(chars, removed, second, first)
  }
}

spec fn in_turn(chars: [Int], removed: [Stretch], earlier: Splice, later: Splice) -> [Int] {
  survivors(chars, removed, 0, earlier.position)
    + utf8_chars(earlier.added)
    + survivors(chars, removed, earlier.position, later.position)
    + utf8_chars(later.added)
    + survivors(chars, removed, later.position, chars.size)
}

// How many of the characters before a position aren't removed.
pub spec fn left_before(removed: [Stretch], position: Int) -> Int {
  claim 0 <= result <= max(position, 0)
  decreases position

  if position <= 0 { return 0 }
  left_before(removed, position - 1) + if covers(removed, position - 1) { 0 } else { 1 }
}

pub spec fn added_count(splice: Splice) -> Int { utf8_chars(splice.added).size }

// Where what's added at a position goes, after a splice.
pub spec fn shifted(position: Int, other: Splice, is_ahead: Bool) -> Int {
  is_behind = position > other.position or (position == other.position and not is_ahead)
  left_before(other.removed, position) + if is_behind { added_count(other) } else { 0 }
}

// Whether the character at a position, after a splice, is one that was in a stretch before it.
pub spec fn came_from(at: Int, stretch: Stretch, other: Splice) -> Bool {
  start = left_before(other.removed, stretch.position)
  end = left_before(other.removed, stretch.position + stretch.count)
  start <= at < min(end, other.position)
    or max(start, other.position) <= at - added_count(other) < end
}

// Whether some stretches have just what's left of some others, after a splice.
pub spec fn are_left_of(new: [Stretch], stretches: [Stretch], other: Splice) -> Bool {
  every at: Int {
    covers(new, at) == any stretch in stretches { came_from(at, stretch, other) }
  }
}

// Whether `new` adds what `own` does, and removes just what `other` has left of its characters.
pub spec fn is_rewritten(own: Splice, other: Splice, new: Splice) -> Bool {
  new.added == own.added and are_left_of(new.removed, own.removed, other)
}

// Whether it's also in the right place. That makes no difference to one that only removes.
pub spec fn follows_on(own: Splice, other: Splice, is_ahead: Bool, new: Splice) -> Bool {
  is_rewritten(own, other, new)
    and (new.position == shifted(own.position, other, is_ahead)
      or (own.added.size == 0 and new.removed.size > 0))
}

// Whether a splice only removes, and another removes all that it does.
pub spec fn is_redundant(own: Splice, other: Splice) -> Bool {
  own.added.size == 0 and own.removed.size > 0 and are_within(own.removed, other.removed)
}

spec fn are_within(inner: [Stretch], outer: [Stretch]) -> Bool {
  every stretch in inner {
    every at in stretch.position..stretch.position + stretch.count { covers(outer, at) }
  }
}

pub proof fn never_goes_back(removed: [Stretch], from: Int, to: Int) {
  require 0 <= from <= to

  spec count = left_before(removed, to) - left_before(removed, from)

  claim 0 <= count <= to - from
  claim (count == 0) == every at in from..to { covers(removed, at) }
  claim if every at in from..to { not covers(removed, at) } { count == to - from }

  decreases to - from

  if from < to { never_goes_back(removed, from, to - 1) }
}

// Nothing is removed before the position where a splice starts.
pub proof fn beside_start(splice: Splice, position: Int) {
  require position >= 0
  claim if position <= splice.position {
    left_before(splice.removed, position) == position
  } else {
    left_before(splice.removed, position) >= splice.position
  }
}

pub proof fn one_more_stretch(removed: [Stretch], done: Int, position: Int) {
  require are_apart(removed), 0 <= done < removed.size, position >= 0
  claim left_before(removed[..done + 1], position)
    == left_before(removed[..done], position)
      - min(max(position - removed[done].position, 0), removed[done].count)
  decreases position

  if position > 0 { one_more_stretch(removed, done, position - 1) }
}

proof fn counting_survivors(chars: [Int], removed: [Stretch], from: Int, to: Int) {
  require 0 <= from <= to <= chars.size
  claim survivors(chars, removed, from, to).size
    == left_before(removed, to) - left_before(removed, from)
  decreases to - from

  if from < to { counting_survivors(chars, removed, from, to - 1) }
}

// Where a splice leaves what it adds.
pub proof fn shape_after(chars: [Int], splice: Splice) {
  require fits(splice, chars.size)

  spec changed = with_splice(chars, splice)

  claim changed.size == left_before(splice.removed, chars.size) + added_count(splice)
  claim splice.position + added_count(splice) <= changed.size
  claim changed[splice.position..splice.position + added_count(splice)] == utf8_chars(splice.added)

  counting_survivors(chars, splice.removed, 0, splice.position)
}

// Where a splice leaves a character that it doesn't remove.
pub proof fn character_after(chars: [Int], splice: Splice, at: Int) {
  require fits(splice, chars.size), 0 <= at < chars.size, not covers(splice.removed, at)
  claim with_splice(chars, splice).get(shifted(at, splice, false)) == chars[at]

  spec from = if at < splice.position { 0 } else { splice.position }
  spec to = if at < splice.position { splice.position } else { chars.size }
  counting_survivors(chars, splice.removed, 0, splice.position)
  letters.survivors_in_stages(chars, splice.removed, from, at + 1, to)
}

// A rewritten splice removes a character that's still there if, and only if, its author picked it.
pub proof fn removes_what_was_picked(own: Splice, other: Splice, new: Splice, at: Int) {
  require is_rewritten(own, other, new), at >= 0, not covers(other.removed, at)

  spec now = shifted(at, other, false)

  claim covers(new.removed, now) == covers(own.removed, at)

  beside_start(other, at)
  utf8_chars_size(other.added)
  prove every stretch in own.removed {
    came_from(now, stretch, other) == (stretch.position <= at < stretch.position + stretch.count)
  } by {
    // The character survives, so a stretch that starts after it still does.
    if at < stretch.position { never_goes_back(other.removed, at + 1, stretch.position) }
  }
}

// Whether some stretches cover what either of two splices removes.
spec fn is_union(both: [Stretch], own: Splice, other: Splice) -> Bool {
  both == own.removed + other.removed or both == other.removed + own.removed
}

// On either side of what `other` adds, the two splices leave what neither removes.
proof fn one_side(
  chars: [Int],
  own: Splice,
  other: Splice,
  new: Splice,
  both: [Stretch],
  from: Int,
  to: Int,
  shift: Int,
) {
  require fits(other, chars.size), is_rewritten(own, other, new), is_union(both, own, other)
  require 0 <= from <= to <= chars.size
  require (shift == 0 and to <= other.position)
    or (shift == added_count(other) and from >= other.position)

  claim survivors(
    with_splice(chars, other),
    new.removed,
    left_before(other.removed, from) + shift,
    left_before(other.removed, to) + shift,
  ) == survivors(chars, both, from, to)
  decreases to - from

  if from < to {
    one_side(chars, own, other, new, both, from, to - 1, shift)
    never_goes_back(other.removed, from, to - 1)
    if not covers(other.removed, to - 1) {
      character_after(chars, other, to - 1)
      removes_what_was_picked(own, other, new, to - 1)
    }
  }
}

// Across it, they leave all that it adds too.
proof fn across(
  chars: [Int],
  own: Splice,
  other: Splice,
  new: Splice,
  both: [Stretch],
  from: Int,
  to: Int,
) {
  require fits(other, chars.size), is_rewritten(own, other, new), is_union(both, own, other)
  require 0 <= from <= other.position <= to <= chars.size

  spec changed = with_splice(chars, other)
  spec end = left_before(other.removed, to) + added_count(other)

  claim survivors(changed, new.removed, from, end)
    == survivors(chars, both, from, other.position)
      + utf8_chars(other.added)
      + survivors(chars, both, other.position, to)

  spec added_end = other.position + added_count(other)
  beside_start(other, from)
  beside_start(other, other.position)
  one_side(chars, own, other, new, both, from, other.position, 0)
  letters.all_survive(changed, new.removed, other.position, added_end)
  one_side(chars, own, other, new, both, other.position, to, added_count(other))
  letters.survivors_in_stages(changed, new.removed, from, other.position, end)
  letters.survivors_in_stages(changed, new.removed, other.position, added_end, end)
}

proof fn still_fits(chars: [Int], own: Splice, other: Splice, is_ahead: Bool, new: Splice) {
  require fits(own, chars.size), fits(other, chars.size), follows_on(own, other, is_ahead, new)

  spec size = with_splice(chars, other).size

  claim fits(new, size) and 0 <= shifted(own.position, other, is_ahead) <= size

  shape_after(chars, other)
  never_goes_back(other.removed, own.position, chars.size)
  prove every stretch in own.removed {
    left_before(other.removed, stretch.position + stretch.count) + added_count(other) <= size
  }

  prove every stretch in new.removed {
    covers(new.removed, stretch.position + stretch.count - 1)
      and stretch.position + stretch.count <= size
  }
}

pub proof fn both_happen(chars: [Int], own: Splice, other: Splice, is_ahead: Bool, new: Splice) {
  require fits(own, chars.size), fits(other, chars.size), follows_on(own, other, is_ahead, new)

  spec changed = with_splice(chars, other)

  claim fits(new, changed.size)
  claim with_splice(changed, new)
    == if is_ahead { with_both(chars, own, other) } else { with_both(chars, other, own) }

  spec both = if is_ahead { own.removed + other.removed } else { other.removed + own.removed }
  spec position = shifted(own.position, other, is_ahead)
  still_fits(chars, own, other, is_ahead, new)
  shape_after(chars, other)

  // A splice that adds nothing might as well start anywhere.
  letters.survivors_in_stages(changed, new.removed, 0, new.position, changed.size)
  letters.survivors_in_stages(changed, new.removed, 0, position, changed.size)
  prove with_splice(changed, new)
    == survivors(changed, new.removed, 0, position)
      + utf8_chars(own.added)
      + survivors(changed, new.removed, position, changed.size)

  beside_start(other, own.position)
  if own.position < other.position or (own.position == other.position and is_ahead) {
    one_side(chars, own, other, new, both, 0, own.position, 0)
    across(chars, own, other, new, both, own.position, chars.size)
  } else {
    across(chars, own, other, new, both, 0, own.position)
    one_side(chars, own, other, new, both, own.position, chars.size, added_count(other))
  }
}

// A rewritten splice has nothing left to remove just if the other removed all of its characters.
pub proof fn nothing_left(own: Splice, other: Splice, new: Splice) {
  require is_rewritten(own, other, new)
  claim (new.removed.size == 0) == are_within(own.removed, other.removed)

  if new.removed.first() is some(first) {
    prove covers(new.removed, first.position)
  } else {
    prove every stretch in own.removed {
      every at in stretch.position..stretch.position + stretch.count { covers(other.removed, at) }
    } by {
      if not covers(other.removed, at) { removes_what_was_picked(own, other, new, at) }
    }
  }
}

proof fn same_stretches(one: [Stretch], another: [Stretch]) {
  require are_apart(one), are_apart(another), are_within(one, another), are_within(another, one)
  claim one == another
  decreases one.size

  if (one.last(), another.last()) is (some(a), some(b)) {
    prove not covers(one, a.position - 1) and not covers(another, b.position - 1)
    same_stretches(one[..one.size - 1], another[..another.size - 1])
  }
}

// So of two different splices, at most one is dropped.
pub proof fn both_redundant(one: Splice, another: Splice) {
  claim if is_redundant(one, another) and is_redundant(another, one) { one == another }

  if is_redundant(one, another) and is_redundant(another, one) {
    same_stretches(one.removed, another.removed)
  }
}
