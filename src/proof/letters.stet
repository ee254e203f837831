// What a splice means, in terms of a text's code points.

import ../splice { Splice, Stretch }

// Whether the character at a position is in any of some stretches.
pub spec fn covers(stretches: [Stretch], at: Int) -> Bool {
  any stretch in stretches { stretch.position <= at < stretch.position + stretch.count }
}

// The characters from one position up to another that aren't removed.
pub spec fn survivors(chars: [Int], removed: [Stretch], from: Int, to: Int) -> [Int] {
  decreases to - from

  if to <= from { return [] }
  is_kept = 0 < to <= chars.size and not covers(removed, to - 1)
  survivors(chars, removed, from, to - 1) + if is_kept { [chars[to - 1]] } else { [] }
}

pub spec fn fits(splice: Splice, size: Int) -> Bool {
  splice.position <= size
    and every stretch in splice.removed { stretch.position + stretch.count <= size }
}

pub spec fn with_splice(chars: [Int], splice: Splice) -> [Int] {
  survivors(chars, splice.removed, 0, splice.position)
    + utf8_chars(splice.added)
    + survivors(chars, splice.removed, splice.position, chars.size)
}

// Whether a text has just the characters that are in a stretch.
pub spec fn is_in_stretch(chars: [Int], stretch: Stretch, text: Text) -> Bool {
  end = stretch.position + stretch.count
  end <= chars.size and utf8_chars(text) == chars[stretch.position..end]
}

pub spec fn are_contents(chars: [Int], stretches: [Stretch], contents: [Text]) -> Bool {
  contents.size == stretches.size
    and every at in 0..contents.size { is_in_stretch(chars, stretches[at], contents[at]) }
}

// Takes out what a splice added, and puts back what was in its first few stretches.
pub spec fn without_splice(chars: [Int], splice: Splice, contents: [Text]) -> List<Int>? {
  last = contents.last() else {
    end = splice.position + utf8_chars(splice.added).size
    return if end <= chars.size { chars[..splice.position] + chars[end..] } else { none }
  }

  rest = try without_splice(chars, splice, contents[..contents.size - 1])
  at = (try splice.removed.get(contents.size - 1)).position
  if at <= rest.size { rest[..at] + utf8_chars(last) + rest[at..] } else { none }
}
