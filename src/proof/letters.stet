// What a splice means, in terms of a text's code points.

import ../splice { Splice, Stretch }

// Whether the character at a position is in any of some stretches.
pub spec fn covers(stretches: [Stretch], at: Int) -> Bool {
  any stretch in stretches { stretch.position <= at < stretch.position + stretch.count }
}

// The characters from one position up to another that aren't removed.
pub spec fn survivors(chars: [Int], removed: [Stretch], from: Int, to: Int) -> [Int] {
  decreases to - from

  if to <= from { return [] }
  is_kept = 0 < to <= chars.size and not covers(removed, to - 1)
  survivors(chars, removed, from, to - 1) + if is_kept { [chars[to - 1]] } else { [] }
}

pub spec fn fits(splice: Splice, size: Int) -> Bool {
  splice.position <= size
    and every stretch in splice.removed { stretch.position + stretch.count <= size }
}

pub spec fn with_splice(chars: [Int], splice: Splice) -> [Int] {
  survivors(chars, splice.removed, 0, splice.position)
    + utf8_chars(splice.added)
    + survivors(chars, splice.removed, splice.position, chars.size)
}

// Whether a text has just the characters that are in a stretch.
pub spec fn is_in_stretch(chars: [Int], stretch: Stretch, text: Text) -> Bool {
  end = stretch.position + stretch.count
  end <= chars.size and utf8_chars(text) == chars[stretch.position..end]
}

pub spec fn are_contents(chars: [Int], stretches: [Stretch], contents: [Text]) -> Bool {
  contents.size == stretches.size
    and every at in 0..contents.size { is_in_stretch(chars, stretches[at], contents[at]) }
}

// Takes out what a splice added, and puts back what was in its first few stretches.
pub spec fn without_splice(chars: [Int], splice: Splice, contents: [Text]) -> List<Int>? {
  last = contents.last() else {
    end = splice.position + utf8_chars(splice.added).size
    return if end <= chars.size { chars[..splice.position] + chars[end..] } else { none }
  }

  rest = try without_splice(chars, splice, contents[..contents.size - 1])
  at = (try splice.removed.get(contents.size - 1)).position
  if at <= rest.size { rest[..at] + utf8_chars(last) + rest[at..] } else { none }
}

pub proof fn survivors_in_stages(
  chars: [Int],
  removed: [Stretch],
  from: Int,
  middle: Int,
  to: Int,
) {
  require from <= middle <= to
  claim survivors(chars, removed, from, to)
    == survivors(chars, removed, from, middle) + survivors(chars, removed, middle, to)
  decreases to - middle

  if middle < to { survivors_in_stages(chars, removed, from, middle, to - 1) }
}

pub proof fn all_survive(chars: [Int], removed: [Stretch], from: Int, to: Int) {
  require 0 <= from <= to <= chars.size, every at in from..to { not covers(removed, at) }
  claim survivors(chars, removed, from, to) == chars[from..to]
  decreases to - from

  if from < to { all_survive(chars, removed, from, to - 1) }
}

// The stretches are in order, and no two of them touch.
pub spec fn are_apart(stretches: [Stretch]) -> Bool {
  every later in 0..stretches.size {
    every earlier in 0..later {
      stretches[earlier].position + stretches[earlier].count < stretches[later].position
    }
  }
}

pub proof fn in_order(splice: Splice) {
  claim are_apart(splice.removed)
  claim every stretch in splice.removed { splice.position <= stretch.position }
}

// Where the first few of a splice's stretches end.
pub spec fn reach(splice: Splice, count: Int) -> Int {
  last = splice.removed.get(count - 1) else return splice.position
  last.position + last.count
}

// Of the characters from the end of one stretch to the end of the next, just the gap survives.
pub proof fn next_stretch(chars: [Int], splice: Splice, done: Int) {
  require 0 <= done < splice.removed.size, reach(splice, done + 1) <= chars.size

  spec from = reach(splice, done)
  spec start = splice.removed[done].position
  spec end = reach(splice, done + 1)

  claim splice.position <= from <= start
  claim survivors(chars, splice.removed, from, end) == chars[from..start]

  in_order(splice)
  all_survive(chars, splice.removed, from, start)
}

// All that's before a splice survives, and all that's after its last stretch.
pub proof fn outside_stretches(chars: [Int], splice: Splice) {
  spec end = reach(splice, splice.removed.size)

  require end <= chars.size

  claim splice.position <= end and fits(splice, chars.size)
  claim survivors(chars, splice.removed, 0, splice.position) == chars[..splice.position]
  claim survivors(chars, splice.removed, end, chars.size) == chars[end..]

  in_order(splice)
}

proof fn putting_back(chars: [Int], splice: Splice, contents: [Text], done: Int) {
  require fits(splice, chars.size), are_contents(chars, splice.removed, contents)
  require 0 <= done <= contents.size

  spec end = reach(splice, done)

  claim without_splice(with_splice(chars, splice), splice, contents[..done])
    == chars[..end] + survivors(chars, splice.removed, end, chars.size)

  decreases done

  if done == 0 {
    outside_stretches(chars, splice)
  } else {
    putting_back(chars, splice, contents, done - 1)
    next_stretch(chars, splice, done - 1)
    survivors_in_stages(chars, splice.removed, reach(splice, done - 1), end, chars.size)
  }
}

pub proof fn unsplicing(chars: [Int], splice: Splice, contents: [Text]) {
  require fits(splice, chars.size), are_contents(chars, splice.removed, contents)
  claim without_splice(with_splice(chars, splice), splice, contents) == chars

  putting_back(chars, splice, contents, contents.size)
  outside_stretches(chars, splice)
}

pub proof fn counting_on(bytes: [u8], from: Int, to: Int) {
  require 0 <= from <= to <= bytes.size
  claim bytes[..to].char_count() == bytes[..from].char_count() + bytes[from..to].char_count()
  decreases to - from

  if from < to { counting_on(bytes, from, to - 1) }
}
