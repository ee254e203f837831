// A change to part of a text. Positions and counts are in characters, which are code points.

import json { Json }
import ./path { max_index }
import ./proof/joining { carries_on, count_of, is_joined, skips }
import ./proof/letters {
  are_apart, are_contents, covers, fits, reach, survivors, with_splice, without_splice,
}
import ./proof/merging { are_left_of, follows_on, left_before, shifted }

// Some characters that are side by side in a text.
pub data Stretch { position: Size, count: Size } where count > 0

pub fn Stretch.end(self) -> Int { @position + @count }

// Adds a text at `position`, and removes some stretches from there on. All of the positions are in
// the text as it is before the splice. A new splice has at most one stretch, but what other people
// add inside that splits it.
//
// The stretches never touch, and a splice that only removes starts at its first. So two splices
// that remove the same characters and add nothing are equal.
pub data Splice is Json { position: Size, removed: List<Stretch>, added: Frozen<Text> }
  where every at in 1..removed.size { removed[at - 1].end() < removed[at].position },
    "must have its stretches in order, with a gap between each two",
    removed.is_empty()
      or position == removed[0].position
      or (position < removed[0].position and not added.is_empty()),
    "must start at its first stretch, or before that if it adds something"

pub fn Splice.of(position: Size, count: Size, take added: Text) -> Splice {
  removed: List<Stretch> = if count > 0 { [Stretch { position, count }] } else { [] }
  Splice { position, removed, added: Frozen.of(added) }
}

// Whether some text could have its positions and counts.
internal fn Splice.is_possible(self) -> Bool {
  @position <= max_index
    and @removed.all(stretch => stretch.position <= max_index and stretch.count <= max_index)
}

// Returns the new text, and what was in each stretch, or none if the splice reaches past the end.
internal fn Splice.applied_to(self, text: Str) -> (Text, List<Text>)? {
  spec chars = utf8_chars(text)

  claim (result is not none) == fits(self, chars.size)
  claim if result is some((changed, contents)) {
    utf8_chars(changed) == with_splice(chars, self)
      and are_contents(chars, @removed, contents)
      and @is_possible()
  }

  (before, after) = try cut_chars(text, @position)
  var changed = "", contents = List<Text>(), rest = after, reached = Int(@position)
  changed.reserve(text.size + @added.size)
  changed.add(before)
  changed.add(@added)
  for done, stretch in @removed {
    invariant @position <= reached <= chars.size and reached == reach(self, done)
    invariant utf8_chars(rest) == chars[reached..]
      and are_contents(chars, @removed[..done], contents)
    invariant utf8_chars(changed)
      == chars[..@position] + utf8_chars(@added) + survivors(chars, @removed, @position, reached)

    (kept, from_stretch) = try cut_chars(rest, stretch.position - reached)
    (gone, left) = try cut_chars(from_stretch, stretch.count)
    proof {
      letters.next_stretch(chars, self, done)
      letters.survivors_in_stages(chars, @removed, @position, reached, reach(self, done + 1))
    }

    changed.add(kept)
    contents.push(gone)
    rest = left
    reached = stretch.end()
  }

  proof {
    letters.outside_stretches(chars, self)
    letters.survivors_in_stages(chars, @removed, @position, reached, chars.size)
    utf8_chars_size(text)
  }

  changed.add(rest)
  (changed, contents)
}

// Returns the old text, given what `applied_to` returned.
internal fn Splice.undone(self, text: Str, contents: [Text]) -> Text {
  claim without_splice(utf8_chars(text), self, contents) == utf8_chars(result)

  (before, from_added) = cut_chars(text, @position) else panic("the splice fit")
  (_, after) = cut_chars(from_added, @added.char_count()) else panic("the splice added this")
  var restored = before + after
  for done, gone in contents {
    invariant without_splice(utf8_chars(text), self, contents[..done]) == utf8_chars(restored)

    (head, tail) = cut_chars(restored, @removed[done].position) else panic("the splice fit")
    restored = head + gone + tail
  }

  restored
}

// Whether this removes something, and adds nothing.
internal fn Splice.only_removes(self) -> Bool { @added.is_empty() and not @removed.is_empty() }

// Rewrites this splice to follow another that was made on the same text. If both start at the same
// position, `is_ahead` says whether what this one adds comes first.
internal fn Splice.after(self, other: Splice, is_ahead: Bool) -> Splice {
  claim follows_on(self, other, is_ahead, result)
  claim never panics except [as_size]

  proof {
    letters.in_order(self)
    utf8_chars_size(other.added)
    merging.beside_start(other, @position)
  }

  // What's left of a stretch is in one piece, until the other's text is added.
  shift = other.added.char_count()
  var removed = List<Stretch>()
  for done, stretch in @removed {
    invariant are_left_of(removed, @removed[..done], other) and are_apart(removed)
    invariant every new in removed {
      shifted(@position, other, is_ahead) <= new.position
        and new.end() <= shifted(reach(self, done), other, true)
    }

    proof {
      merging.never_goes_back(other.removed, @position, reach(self, done))
      merging.never_goes_back(other.removed, reach(self, done), stretch.position)
      merging.never_goes_back(other.removed, stretch.position, stretch.end())
      merging.beside_start(other, reach(self, done))
      merging.beside_start(other, stretch.end())
    }

    start = other.count_left_before(stretch.position)
    end = other.count_left_before(stretch.end())
    add_stretch(edit removed, start, min(end, other.position))
    add_stretch(edit removed, max(start, other.position) + shift, end + shift)
  }

  position = if @added.is_empty() and removed.first() is some(first) {
    first.position
  } else {
    other.position_after(@position, is_ahead)
  }

  Splice { position, removed, added: @added }
}

// Returns where something that's added at a position goes, once this splice has happened.
// `is_ahead` says whether it comes first, if this splice starts there too.
internal fn Splice.position_after(self, position: Size, is_ahead: Bool) -> Size {
  claim result == shifted(position, self, is_ahead)

  proof {
    merging.beside_start(self, position)
    utf8_chars_size(@added)
  }

  if position < @position or (position == @position and is_ahead) { return position }
  as_size(@count_left_before(position) + @added.char_count())
}

// Returns one splice that does what this one and then the next do, if the next carries on from it.
internal fn Splice.joined(self, next: Splice) -> Splice? {
  claim (result is not none) == carries_on(self, next)
  claim if result is some(both) { is_joined(self, next, both) }
  claim never panics except [as_size]

  proof letters.in_order(self)
  count = try next.unbroken_count()
  end = @position + @added.char_count()
  if not (next.position <= end <= next.position + count) { return none }

  // What the next removes is in one piece of the older text, along with each stretch that it
  // touches.
  start = min(@position, next.position)
  var reached = @position + (next.position + count - end), absorbed = 0
  while @removed.get(absorbed) is some(stretch) and stretch.position <= reached {
    invariant left_before(@removed, reach(self, absorbed)) + reached - reach(self, absorbed)
      == @position + (next.position + count - end)

    proof joining.past_stretch(self, absorbed)
    reached += stretch.count
    absorbed += 1
  }

  var removed = List<Stretch>()
  add_stretch(edit removed, start, reached)
  removed.extend(@removed[absorbed..])
  proof {
    merging.never_goes_back(@removed, reach(self, absorbed), reached)
    joining.removing_both(self, next, reached, removed)
  }

  (left, _) = cut_chars(@added, next.position - start) else panic("the next starts by its end")
  added = left + next.added.value
  position = if added.is_empty() and removed.first() is some(first) {
    first.position
  } else {
    start
  }

  Splice { position, removed, added: Frozen.of(added) }
}

// Returns how many characters this removes, unless it skips any before or between its stretches.
fn Splice.unbroken_count(self) -> Size? {
  claim if result is some(count) {
    not skips(self) and count == count_of(self)
  } else {
    skips(self)
  }

  match @removed {
    [] => 0
    [only] if only.position == @position => only.count
    else => none
  }
}

// Returns how many of the characters before a position aren't removed.
fn Splice.count_left_before(self, position: Int) -> Int {
  proved require position >= 0
  claim result == left_before(@removed, position)

  var left = position
  for done, stretch in @removed {
    invariant left == left_before(@removed[..done], position)

    proof merging.one_more_stretch(@removed, done, position)
    left -= (position - stretch.position).clamp(0, stretch.count)
  }

  left
}

// Adds a stretch unless it's empty, and joins it to the last one if they touch.
fn add_stretch(edit stretches: List<Stretch>, start: Int, end: Int) {
  proved require start >= 0 and are_apart(stretches)
  proved require start >= end or every stretch in stretches { stretch.end() <= start }
  claim are_apart(stretches)
  claim every at: Int {
    covers(stretches, at) == (covers(old stretches, at) or start <= at < end)
  }

  if start >= end { return }

  var position = start
  if stretches.last() is some(last) and last.end() == start {
    position = last.position
    _ = stretches.pop()
  }

  stretches.push(Stretch { position: as_size(position), count: as_size(end - position) })
}

// Only a splice that isn't possible can be shifted out of this range.
pub fn as_size(number: Int) -> Size { number }

// Cuts a text after this many characters, if it has that many.
fn cut_chars(text: Str, count: Size) -> (Str, Str)? {
  spec chars = utf8_chars(text)

  claim (result is not none) == (count <= chars.size)
  claim if result is some((before, after)) {
    utf8_chars(before) == chars[..count] and utf8_chars(after) == chars[count..]
  }

  // Unless a text is ASCII, `first_chars` is some 40 times slower than `char_count`. So this takes
  // as many bytes as it still needs characters, which can't be too many, and counts those.
  var at = 0, left = count
  while left >= 4 and at < text.size {
    invariant left >= 0 and text.bytes[..at].char_count() + left == count
    decreases text.size - at

    part = text[at..].first_bytes(left)
    proof letters.counting_on(text, at, at + part.size)
    at += part.size
    left -= part.char_count()
  }

  last = text[at..].first_chars(left)
  proof {
    letters.counting_on(text, at, at + last.size)
    letters.counting_on(text, at, text.size)
    utf8_chars_cut(text, at + last.size)
  }

  if last.char_count() < left { return none }
  (text[..at + last.size], text[at + last.size..])
}
