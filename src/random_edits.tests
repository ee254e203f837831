// Makes random edits, and checks afterward that each increment reached the number it was aimed at.
//
// Every number that's made here has an id in its high bits, and every increment adds a low bit of
// its own, so a document shows where each one went. No letter is typed twice.

import random
import ./notation { after, parse }
import ./op { Cursor, Op }
import ./path { Path, Step }
import ./splice { Splice }
import ./value { Value }

const low_bits = 40

pub type Editor {
  rng: random.Rng,
  can_erase: Bool,
  can_type: Bool,
  last_id: Int = 0,

  // The id that each increment was aimed at, by its amount.
  aims: Map<Int, Int> = Map(),
}

pub fn Editor.new(seed: u64, can_erase: Bool = true, can_type: Bool = false) -> Editor {
  Editor { rng: random.new(seed), can_erase, can_type }
}

pub fn Editor.below(edit self, limit: Int) -> Int { @rng.below(limit) }

pub fn Editor.choice<T: Copy>(edit self, items: [T]) -> T? { @rng.choice(items) }

fn Editor.number(edit self) -> Int {
  @last_id += 1
  @last_id << low_bits
}

// Returns new letters, of two to four bytes each.
fn Editor.letters(edit self, count: Size) -> Text {
  var text = ""
  for _ in 0..count {
    @last_id += 1
    code = [0x100, 0x4e00, 0x20000][@below(3)] + @last_id
    text.push_char(Char.of(u32(code)) else panic("it's a code point"))
  }

  text
}

pub fn Editor.document(edit self) -> Value {
  if @can_type {
    return parse("[[\"{@letters(8)}\",{@number()}],\{\"a\":\"{@letters(3)}\"\},[]]")
  }

  parse("[[{@number()},{@number()}],\{\"a\":{@number()},\"b\":[{@number()}]\},[]]")
}

// A document in which edits often compete for the same value or the same key.
pub fn Editor.cramped_document(edit self) -> Value { parse("\{\"a\":{@number()}\}") }

fn Editor.value(edit self) -> Frozen<Value> {
  if @can_type and @below(3) == 0 { return Frozen.of(:text(@letters(2))) }

  Frozen.of(parse(match @below(3) {
    0 => "[{@number()}]"
    1 => "\{\"a\":{@number()}\}"
    else => "{@number()}"
  }))
}

// Returns an operation that fits the document.
pub fn Editor.op(edit self, document: Value) -> Op {
  if @can_type and @below(3) > 0 and @splice(document) is some(splice) { return splice }

  loop {
    target = @rng.choice(paths(document)) else panic("the top has a path")
    is_child = not target.is_empty()
    match @below(8) {
      0 | 1 => if @rng.choice(vacancies(document)) is some(at) { return :insert(at, @value()) }
      2 => if is_child and @can_erase { return :delete(target) }
      3 => if is_child and @can_erase { return :set(target, @value()) }
      4 => if document.get(target) is some(:integer(number)) and @aims.size < low_bits {
        amount = 1 << @aims.size
        @aims[amount] = (number.to_int() else panic("it's small")) >> low_bits
        return :increment(target, amount)
      }
      else => if is_child {
        places = vacancies(after(document, [:delete(target)]))
        if @rng.choice(places) is some(to) { return :move(target, to) }
      }
    }
  }
}

fn Editor.splice(edit self, document: Value) -> Op? {
  (at, text) = try @rng.choice(texts(document))
  position = @below(text.char_count() + 1)
  count = if @below(2) == 0 { 0 } else { @below(text.char_count() - position + 1) }
  :splice(at, Frozen.of(Splice.of(position, count, @letters(@below(4)))))
}

// Returns a splice that reaches a cursor, as typing, a backspace or a forward delete does.
pub fn Editor.keystroke(edit self, document: Value, cursor: Cursor) -> Op {
  some(:text(text)) = document.get(cursor.at) else panic("a cursor is in a text")
  behind = if @below(3) == 0 { @below(min(cursor.position, 3) + 1) } else { 0 }
  ahead = if @below(3) == 0 { @below(min(text.char_count() - cursor.position, 3) + 1) } else { 0 }
  added = @letters(@below(3))
  :splice(cursor.at, Frozen.of(Splice.of(cursor.position - behind, behind + ahead, added)))
}

pub fn Editor.ops(edit self, document: Value, count: Int) -> List<Op> {
  var ops = List<Op>()
  for _ in 0..count { ops.push(@op(after(document, ops))) }
  ops
}

// No number is there twice, or has an increment that was meant for another. If it's there, it has
// each of its own, unless that's among the dropped operations.
pub fn Editor.check(self, document: Value, dropped: [Op]) {
  found = numbers(document)
  expect Set.of(ids(document)).size == found.size

  for amount, id in @aims {
    was_dropped = dropped.any(op => op is :increment(_, same) and same == amount)
    for number in found {
      expect (number & amount != 0) == (number >> low_bits == id and not was_dropped)
    }
  }
}

pub fn ids(document: Value) -> List<Int> { numbers(document).map(number => number >> low_bits) }

fn numbers(document: Value) -> List<Int> {
  paths(document).filter_map(path => {
    if document.get(path) is some(:integer(number)) { number.to_int() } else { none }
  })
}

pub fn letters(document: Value) -> List<Char> {
  texts(document).flat_map(((_, text)) => text.char_list())
}

fn texts(document: Value) -> List<(Path, Text)> {
  paths(document).filter_map(path => {
    if document.get(path) is some(:text(text)) { (path, text) } else { none }
  })
}

fn paths(value: Value) -> List<Path> {
  steps = match value {
    :list(items) => List.filled_by(items.size, index => Step.index(index))
    :map(fields) => fields.keys.map(key => Step.key(key))
    else => List<Step>()
  }

  var found: List<Path> = [[]]
  for step in steps {
    for rest in paths(value.get([step]) else panic("it's a child")) { found.push([step] + rest) }
  }

  found
}

fn vacancies(document: Value) -> List<Path> {
  var found = List<Path>()
  for path in paths(document) {
    match document.get(path) {
      some(:list(items)) => for index in 0..=items.size { found.push(path + [:index(index)]) }
      some(:map(fields)) => for key in ["a", "b", "c"] {
        if fields.get(key) is none { found.push(path + [:key(key)]) }
      }
      else => {}
    }
  }

  found
}
