fn spliced(text: Str, position: Size, count: Size, added: Str) -> Text? {
  Splice.of(position, count, added).applied_to(text)?.0
}

test spliced {
  "a😀b", 1, 1, "é" => "aéb"
  "a😀b", 3, 0, "!" => "a😀b!"
  "a😀b", 3, 0, ""  => "a😀b"
  "a😀b", 0, 3, ""  => ""
  "a😀b", 4, 0, "!" => none
  "a😀b", 4, 0, ""  => none
  "a😀b", 2, 2, ""  => none
  "", 0, 0, "a"     => "a"
}

test "a splice with several stretches says what was in each, and can be undone" {
  removed = [Stretch { position: 2, count: 2 }, Stretch { position: 5, count: 1 }]
  splice = Splice { position: 1, removed, added: Frozen.of("😀é") }
  expect splice.applied_to("abçdefg") is some(("a😀ébeg", ["çd", "f"]))
  expect splice.undone("a😀ébeg", ["çd", "f"]) == "abçdefg"
  expect splice.applied_to("abçde") is none
}

test "a text is cut between characters of any width" (widths: List<u8>) {
  letters: List<Text> = ["a", "é", "€", "😀"]
  chars = widths.map(width => letters[width % 4])
  text = chars.join("")
  for count in 0..=chars.size {
    (before, after) = cut_chars(text, count) else panic("it has that many")
    expect before == chars[..count].join("") and after == chars[count..].join("")
  }

  expect cut_chars(text, chars.size + each(1, 4, 1 << 48)) is none
}

test "any splice that fits can be undone" (text: Text, splice: Splice) {
  if splice.applied_to(text) is some((changed, contents)) {
    expect splice.undone(changed, contents) == text
  }
}

test "a splice isn't read unless its stretches are in their one proper form" {
  removed = each(
    `{"position":1,"count":0}`,
    `{"position":0,"count":2}`,
    `{"position":2,"count":1}`,
    `{"position":1,"count":2},{"position":2,"count":2}`,
    `{"position":1,"count":2},{"position":3,"count":2}`,
    `{"position":1,"count":1},{"position":6,"count":1},{"position":4,"count":1}`,
  )

  text = `{"position":1,"removed":[` + removed + `],"added":""}`
  expect json.decode<Splice>(text) fails json.Error { .. }
}
