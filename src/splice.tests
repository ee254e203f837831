fn spliced(text: Str, position: Size, count: Size, added: Str) -> Text? {
  Splice.of(position, count, added).applied_to(text)?.0
}

test spliced {
  "a😀b", 1, 1, "é" => "aéb"
  "a😀b", 3, 0, "!" => "a😀b!"
  "a😀b", 3, 0, ""  => "a😀b"
  "a😀b", 0, 3, ""  => ""
  "a😀b", 4, 0, "!" => none
  "a😀b", 4, 0, ""  => none
  "a😀b", 2, 2, ""  => none
  "", 0, 0, "a"     => "a"
}

test "a splice with several stretches says what was in each, and can be undone" {
  removed = [Stretch { position: 2, count: 2 }, Stretch { position: 5, count: 1 }]
  splice = Splice { position: 1, removed, added: Frozen.of("😀é") }
  expect splice.applied_to("abçdefg") is some(("a😀ébeg", ["çd", "f"]))
  expect splice.undone("a😀ébeg", ["çd", "f"]) == "abçdefg"
  expect splice.applied_to("abçde") is none
}

test "a text is cut between characters of any width" (widths: List<u8>) {
  letters: List<Text> = ["a", "é", "€", "😀"]
  chars = widths.map(width => letters[width % 4])
  text = chars.join("")
  for count in 0..=chars.size {
    (before, after) = cut_chars(text, count) else panic("it has that many")
    expect before == chars[..count].join("") and after == chars[count..].join("")
  }

  expect cut_chars(text, chars.size + each(1, 4, 1 << 48)) is none
}

test "any splice that fits can be undone" (text: Text, splice: Splice) {
  if splice.applied_to(text) is some((changed, contents)) {
    expect splice.undone(changed, contents) == text
  }
}

test "a splice isn't read unless its stretches are in their one proper form" {
  removed = each(
    `{"position":1,"count":0}`,
    `{"position":0,"count":2}`,
    `{"position":2,"count":1}`,
    `{"position":1,"count":2},{"position":2,"count":2}`,
    `{"position":1,"count":2},{"position":3,"count":2}`,
    `{"position":1,"count":1},{"position":6,"count":1},{"position":4,"count":1}`,
  )

  text = `{"position":1,"removed":[` + removed + `],"added":""}`
  expect json.decode<Splice>(text) fails json.Error { .. }
}

const sample = "aé€😀b"

fn stretches_where(is_removed: fn(Int) -> Bool) -> List<Stretch> {
  var removed = List<Stretch>()
  for at in 0..5 {
    if not is_removed(at) { continue }
    if at > 0 and is_removed(at - 1) {
      removed[removed.size - 1].count += 1
    } else {
      removed.push(Stretch { position: at, count: 1 })
    }
  }

  removed
}

// The splice that removes the characters whose bits are set, if it has a proper form.
fn from_bits(position: Size, bits: Int, added: Str) -> Splice? {
  removed = stretches_where(at => (bits >> at) % 2 == 1)
  start = removed.first()?.position else position
  if start < position or (start > position and added.is_empty()) { return none }
  Splice { position, removed, added: Frozen.of(added) }
}

fn all_splices(added: Str) -> List<Splice> {
  var splices = List<Splice>()
  for position in 0..=5 {
    for bits in 0..32 {
      if from_bits(position, bits, added) is some(splice) { splices.push(splice) }
    }
  }

  splices
}

// The ticket's rule, a character at a time.
fn model(first: Splice, second: Splice) -> Text {
  var merged = ""
  for at in 0..=5 {
    if first.position == at { merged.add(first.added) }
    if second.position == at { merged.add(second.added) }
    is_gone = (first.removed + second.removed).any(gone => gone.position <= at < gone.end())
    if sample.char_list().get(at) is some(char) and not is_gone { merged.push_char(char) }
  }

  merged
}

fn in_turn(one: Splice, another: Splice) -> Text? {
  another.applied_to((try one.applied_to(sample)).0)?.0
}

test "every two splices of a short text merge as the model does, in either order" {
  seconds = all_splices(each("", "ÿ", "yz"))
  for first in all_splices(each("", "x", "🙂x")) {
    for second in seconds {
      expect in_turn(first, second.after(first, false)) == model(first, second)
      expect in_turn(second, first.after(second, true)) == model(first, second)
    }
  }
}

test "a stretch is split by what's added inside it, and joined again when that's removed" {
  split = Splice.of(1, 4, "").after(Splice.of(3, 0, "X"), false)
  expect split.removed == [Stretch { position: 1, count: 2 }, Stretch { position: 4, count: 2 }]
  expect split.after(Splice.of(3, 1, ""), false) == Splice.of(1, 4, "")
}

// The rule for joining, a character at a time. No character of the sample is ever added.
fn joined_model(earlier: Splice, position: Size, count: Size, added: Str) -> Splice? {
  end = earlier.position + earlier.added.char_count()
  if end < position or end > position + count { return none }

  text = in_turn(earlier, Splice.of(position, count, "")) else panic("both fit")
  removed = stretches_where(at => not text.char_list().has(sample.char_list()[at]))
  both =
    Text.from_chars(earlier.added.char_list().filter(char => text.char_list().has(char))) + added
  start = if both.is_empty() { removed.first()?.position } else { none }
  Splice { position: start else min(earlier.position, position), removed, added: Frozen.of(both) }
}

test "every keystroke after every splice of a short text is joined as the model says" {
  added = each("", "ÿz")
  for earlier in all_splices(each("", "x", "🙂xñ")) {
    size = (earlier.applied_to(sample) else panic("it fits")).0.char_count()
    for position in 0..=size {
      for count in 0..=size - position {
        next = Splice.of(position, count, added)
        expect earlier.joined(next) == joined_model(earlier, position, count, added)
        if earlier.joined(next) is some(both) {
          expect both.applied_to(sample)?.0 == in_turn(earlier, next)
        }
      }
    }
  }
}

test "a splice that skips characters is never joined" {
  earlier = Splice.of(each(0..=5), 0, "")
  for next in all_splices("x") {
    if next.removed.size > 1 or next.removed.any(stretch => stretch.position > next.position) {
      expect earlier.joined(next) is none
    }
  }
}
