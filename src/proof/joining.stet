// Why a joined splice does just what its two parts do in turn.

import ../op { Op }
import ../splice { Splice, Stretch }
import ./letters { covers, fits, reach, survivors, with_splice }
import ./meaning { applied, applied_all, chars_of, spliced }
import ./merging { added_count, left_before, shifted }
import ./node { Node }
import ./tree { get }

// The position just after what a splice adds, once it has happened.
pub spec fn end_of(splice: Splice) -> Int { splice.position + added_count(splice) }

// How many characters a splice removes from its position on, before it skips any.
pub spec fn count_of(splice: Splice) -> Int {
  if splice.removed.first() is some(first) and first.position == splice.position {
    first.count
  } else {
    0
  }
}

pub spec fn skips(splice: Splice) -> Bool {
  any stretch in splice.removed { stretch.position > splice.position }
}

pub spec fn carries_on(earlier: Splice, next: Splice) -> Bool {
  not skips(next) and next.position <= end_of(earlier) <= next.position + count_of(next)
}

// Whether `both` removes each character of the older text that either splice removed, and adds
// what's left of the earlier one's text and then the next one's.
pub spec fn is_joined(earlier: Splice, next: Splice, both: Splice) -> Bool {
  left = (next.position - earlier.position).clamp(0, added_count(earlier))
  utf8_chars(both.added) == utf8_chars(earlier.added)[..left] + utf8_chars(next.added)
    and removes_both(earlier, next, both.removed)
    and (both.position == min(earlier.position, next.position)
      or (both.added.size == 0 and both.removed.size > 0))
}

pub spec fn removes_both(earlier: Splice, next: Splice, removed: [Stretch]) -> Bool {
  every at: Int {
    if at >= 0 {
      covers(removed, at)
        == (covers(earlier.removed, at) or covers(next.removed, shifted(at, earlier, false)))
    }
  }
}

// Whether two operations are splices of one text, and the next carries on from the earlier.
pub spec fn can_join(earlier: Op, next: Op) -> Bool {
  (earlier, next) is (:splice(at, one), :splice(same, another))
    and same == at
    and carries_on(one, another)
}

pub spec fn is_joined_op(earlier: Op, next: Op, both: Op) -> Bool {
  (earlier, next, both) is (:splice(at, one), :splice(_, another), :splice(same, joined))
    and same == at
    and is_joined(one, another, joined)
}

// Whether a run has one more edit than before, which is joined to the last just if it carries on.
pub spec fn has_taken(before: [Op], op: Op, after: [Op]) -> Bool {
  if before.last() is some(latest) and can_join(latest, op) {
    after.last() is some(both)
      and after == before[..before.size - 1] + [both]
      and is_joined_op(latest, op, both)
  } else {
    after == before + [op]
  }
}

// From the end of one stretch to the end of the next, just the gap is left.
pub proof fn past_stretch(splice: Splice, done: Int) {
  require 0 <= done < splice.removed.size

  spec from = reach(splice, done)
  spec start = splice.removed[done].position

  claim left_before(splice.removed, reach(splice, done + 1))
    == left_before(splice.removed, from) + start - from

  letters.in_order(splice)
  merging.never_goes_back(splice.removed, from, start)
}

// The next splice removes all that survives from its position up to `reached`, in the older text.
proof fn reaching(earlier: Splice, next: Splice, reached: Int, at: Int) {
  require carries_on(earlier, next), reached >= earlier.position, at >= 0
  require left_before(earlier.removed, reached) + added_count(earlier)
    == next.position + count_of(next)
  require not covers(earlier.removed, at)

  claim covers(next.removed, shifted(at, earlier, false))
    == (min(earlier.position, next.position) <= at < reached)

  merging.beside_start(earlier, at)
}

pub proof fn removing_both(earlier: Splice, next: Splice, reached: Int, removed: [Stretch]) {
  require carries_on(earlier, next), reached >= earlier.position
  require left_before(earlier.removed, reached) + added_count(earlier)
    == next.position + count_of(next)
  require every at: Int {
    covers(removed, at)
      == (covers(earlier.removed, at) or min(earlier.position, next.position) <= at < reached)
  }

  claim removes_both(earlier, next, removed)

  prove every at: Int {
    if at >= 0 and not covers(earlier.removed, at) {
      covers(removed, at) == covers(next.removed, shifted(at, earlier, false))
    }
  } by {
    reaching(earlier, next, reached, at)
  }
}

// `every at: Int` only covers 64 bits, and a proof's text may be longer. But no stretch goes so
// far.
proof fn however_far(earlier: Splice, next: Splice, removed: [Stretch], at: Int) {
  require removes_both(earlier, next, removed), at >= 0, not covers(earlier.removed, at)
  claim covers(removed, at) == covers(next.removed, shifted(at, earlier, false))

  if at > 1 << 60 { merging.never_goes_back(earlier.removed, 1 << 58, at) }
}

// Past what the earlier splice adds, the joined one leaves what the two do.
proof fn same_survivors(chars: [Int], earlier: Splice, next: Splice, removed: [Stretch], to: Int) {
  require fits(earlier, chars.size), removes_both(earlier, next, removed)
  require earlier.position <= to <= chars.size

  claim survivors(chars, removed, earlier.position, to) == survivors(
    with_splice(chars, earlier),
    next.removed,
    end_of(earlier),
    shifted(to, earlier, false),
  )
  decreases to - earlier.position

  merging.beside_start(earlier, to)
  if earlier.position < to {
    same_survivors(chars, earlier, next, removed, to - 1)
    if not covers(earlier.removed, to - 1) {
      merging.character_after(chars, earlier, to - 1)
      however_far(earlier, next, removed, to - 1)
    }
  }
}

proof fn none_survive(chars: [Int], removed: [Stretch], from: Int, to: Int) {
  require every at in from..to { covers(removed, at) }
  claim survivors(chars, removed, from, to) == []
  decreases to - from

  if from < to { none_survive(chars, removed, from, to - 1) }
}

proof fn joined_fits(chars: [Int], earlier: Splice, next: Splice, both: Splice) {
  require fits(earlier, chars.size), fits(next, with_splice(chars, earlier).size)
  require is_joined(earlier, next, both)
  claim fits(both, chars.size)

  merging.shape_after(chars, earlier)
  prove every stretch in both.removed { stretch.position + stretch.count <= chars.size } by {
    spec last = stretch.position + stretch.count - 1
    prove covers(both.removed, last)
  }
}

proof fn same_text(chars: [Int], earlier: Splice, next: Splice, both: Splice) {
  spec changed = with_splice(chars, earlier)

  require fits(earlier, chars.size), fits(next, changed.size)
  require carries_on(earlier, next), is_joined(earlier, next, both)

  claim fits(both, chars.size) and with_splice(chars, both) == with_splice(changed, next)

  spec start = min(earlier.position, next.position)
  spec rest = survivors(chars, both.removed, earlier.position, chars.size)
  joined_fits(chars, earlier, next, both)
  merging.shape_after(chars, earlier)
  letters.in_order(earlier)
  prove every at in 0..earlier.position { covers(both.removed, at) == (at >= start) } by {
    merging.beside_start(earlier, at)
  }

  // A splice that adds nothing might as well start anywhere.
  letters.survivors_in_stages(chars, both.removed, 0, both.position, chars.size)
  letters.survivors_in_stages(chars, both.removed, 0, start, chars.size)
  letters.survivors_in_stages(chars, both.removed, start, earlier.position, chars.size)
  letters.all_survive(chars, both.removed, 0, start)
  prove with_splice(chars, both) == chars[..start] + utf8_chars(both.added) + rest

  // The two in turn leave the same ending, after what they've left of the earlier one's text.
  same_survivors(chars, earlier, next, both.removed, chars.size)
  letters.survivors_in_stages(changed, next.removed, next.position, end_of(earlier), changed.size)
  letters.all_survive(changed, next.removed, 0, next.position)
  none_survive(changed, next.removed, next.position, end_of(earlier))
  prove with_splice(changed, next) == changed[..next.position] + utf8_chars(next.added) + rest

  letters.all_survive(chars, earlier.removed, 0, earlier.position)
}

proof fn same_document(before: Node?, earlier: Op, next: Op, both: Op) {
  require can_join(earlier, next), is_joined_op(earlier, next, both)
  require applied(applied(before, earlier), next) is not none

  claim applied(before, both) == applied(applied(before, earlier), next)

  if (earlier, next, both) is (:splice(at, one), :splice(_, another), :splice(_, joined)) {
    spec changed = spliced(get(before, at), one)
    tree.overwriting(before, at, changed)
    spec chars = chars_of(get(before, at)) else []
    same_text(chars, one, another, joined)
  }
}

// Joined or not, the run then does what it did before, followed by the new edit.
pub proof fn same_run(start: Node?, before: [Op], op: Op, after: [Op]) {
  require has_taken(before, op, after), applied(applied_all(start, before), op) is not none
  claim applied_all(start, after) == applied(applied_all(start, before), op)

  if before.last() is some(latest) and can_join(latest, op) and after.last() is some(both) {
    same_document(applied_all(start, before[..before.size - 1]), latest, op, both)
  }
}
