// A change to part of a text. Positions and counts are in characters, which are code points.

import json { Json }
import ./path { max_index }

// Some characters that are side by side in a text.
pub data Stretch { position: Size, count: Size } where count > 0

pub fn Stretch.end(self) -> Int { @position + @count }

// Adds a text at `position`, and removes some stretches from there on. All of the positions are in
// the text as it is before the splice. A new splice has at most one stretch, but what other people
// add inside that splits it.
//
// The stretches never touch, and a splice that only removes starts at its first. So two splices
// that remove the same characters and add nothing are equal.
pub data Splice is Json { position: Size, removed: List<Stretch>, added: Frozen<Text> }
  where every at in 1..removed.size { removed[at - 1].end() < removed[at].position },
    "must have its stretches in order, with a gap between each two",
    removed.is_empty()
      or position == removed[0].position
      or (position < removed[0].position and not added.is_empty()),
    "must start at its first stretch, or before that if it adds something"

pub fn Splice.of(position: Size, count: Size, take added: Text) -> Splice {
  removed: List<Stretch> = if count > 0 { [Stretch { position, count }] } else { [] }
  Splice { position, removed, added: Frozen.of(added) }
}

// Whether some text could have its positions and counts.
internal fn Splice.is_possible(self) -> Bool {
  @position <= max_index
    and @removed.all(stretch => stretch.position <= max_index and stretch.count <= max_index)
}

// Returns the new text, and what was in each stretch, or none if the splice reaches past the end.
internal fn Splice.applied_to(self, text: Str) -> (Text, List<Text>)? {
  (before, after) = try cut_chars(text, @position)
  var changed = "", contents = List<Text>(), rest = after, reached = Int(@position)
  changed.reserve(text.size + @added.size)
  changed.add(before)
  changed.add(@added)
  for stretch in @removed {
    (kept, from_stretch) = try cut_chars(rest, stretch.position - reached)
    (gone, left) = try cut_chars(from_stretch, stretch.count)
    changed.add(kept)
    contents.push(gone)
    rest = left
    reached = stretch.end()
  }

  changed.add(rest)
  (changed, contents)
}

// Returns the old text, given what `applied_to` returned.
internal fn Splice.undone(self, text: Str, contents: [Text]) -> Text? {
  (before, from_added) = try cut_chars(text, @position)
  var restored = before + (try cut_chars(from_added, @added.char_count())).1
  for at, gone in contents {
    (head, tail) = try cut_chars(restored, (try @removed.get(at)).position)
    restored = head + gone + tail
  }

  restored
}

// Whether this removes something, and adds nothing.
internal fn Splice.only_removes(self) -> Bool { @added.is_empty() and not @removed.is_empty() }

// Rewrites this splice to follow another that was made on the same text. If both start at the same
// position, `is_ahead` says whether what this one adds comes first.
internal fn Splice.after(self, other: Splice, is_ahead: Bool) -> Splice {
  // What's left of a stretch is in one piece, until the other's text is added.
  shift = other.added.char_count()
  var removed = List<Stretch>()
  for stretch in @removed {
    start = other.count_left_before(stretch.position)
    end = other.count_left_before(stretch.end())
    add_stretch(edit removed, start, min(end, other.position))
    add_stretch(edit removed, max(start, other.position) + shift, end + shift)
  }

  position = if @added.is_empty() and removed.first() is some(first) {
    first.position
  } else {
    other.position_after(@position, is_ahead)
  }

  Splice { position, removed, added: @added }
}

// Returns where something that's added at a position goes, once this splice has happened.
// `is_ahead` says whether it comes first, if this splice starts there too.
internal fn Splice.position_after(self, position: Size, is_ahead: Bool) -> Size {
  if position < @position or (position == @position and is_ahead) { return position }
  @count_left_before(position) + @added.char_count()
}

// Returns how many of the characters before a position aren't removed.
fn Splice.count_left_before(self, position: Int) -> Int {
  var left = position
  for stretch in @removed {
    if stretch.position >= position { break }
    left -= min(stretch.end(), position) - stretch.position
  }

  left
}

// Adds a stretch unless it's empty, and joins it to the last one if they touch.
fn add_stretch(edit stretches: List<Stretch>, start: Int, end: Int) {
  if start >= end { return }

  var position = start
  if stretches.last() is some(last) and last.end() == start {
    position = last.position
    _ = stretches.pop()
  }

  stretches.push(Stretch { position, count: end - position })
}

// Cuts a text after this many characters, if it has that many.
fn cut_chars(text: Str, count: Size) -> (Str, Str)? {
  // Unless a text is ASCII, `first_chars` is some 40 times slower than `char_count`. So this takes
  // as many bytes as it still needs characters, which can't be too many, and counts those.
  var at = 0, left = count
  while left >= 4 and at < text.size {
    part = text[at..].first_bytes(left)
    at += part.size
    left -= part.char_count()
  }

  last = text[at..].first_chars(left)
  if last.char_count() < left { return none }
  (text[..at + last.size], text[at + last.size..])
}
