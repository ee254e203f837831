// Short ways to write documents and operations in tests.

import ./document { apply_all }
import ./erased { Erased }
import ./op { Op }
import ./path { Path, Step }
import ./splice { Splice }
import ./value { Value }

pub fn parse(source: Str) -> Value {
  Value.from_json(source) catch e { panic("{source}: {e}") }
}

// Reads a path such as "cards/2/title", in which a number is an index.
pub fn path_of(text: Str) -> Path {
  if text.is_empty() { return [] }
  text.split('/').map(part => if part.to_int() is some(n) { Step.index(n) } else { :key(part) })
}

pub fn insert(at: Str, source: Str) -> Op { :insert(path_of(at), Frozen.of(parse(source))) }
pub fn delete(at: Str) -> Op { :delete(path_of(at)) }
pub fn move(from: Str, to: Str) -> Op { :move(path_of(from), path_of(to)) }
pub fn set(at: Str, source: Str) -> Op { :set(path_of(at), Frozen.of(parse(source))) }
pub fn increment(at: Str, amount: Int) -> Op { :increment(path_of(at), amount) }

pub fn splice(at: Str, position: Size, count: Size, added: Str) -> Op {
  :splice(path_of(at), Frozen.of(Splice.of(position, count, added)))
}

// A splice of a document that's just a text, and a stretch that was erased from one.

pub fn typed(position: Size, count: Size, added: Str) -> Op { splice("", position, count, added) }

pub fn removed(text: Str, position: Size) -> Erased {
  Erased { at: [], value: :text(text), position }
}

pub fn after(document: Value, ops: [Op]) -> Value {
  var changed = copy document
  apply_all(edit changed, ops)
  changed
}
