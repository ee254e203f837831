// A document in which every value has an id, so that a test can see what an operation really did.
// It shares no code with `apply` or `follow`.
//
// A new value's ids are made from the first number or letter in it. So they're the same on every
// copy, and a test has to give each new value one of its own. A letter is its own id.

import ./notation { delete, increment, insert, move, parse, set, splice }
import ./op { Op }
import ./path { Step }
import ./value { Value }

// A set keeps a value's `id`, but gives it another `content`.
pub data Traced {
  id: Int,
  content: Int,
  key: Text?,
  children: List<Traced>,
  letters: List<Char> = [],
}

// A key of a map, or anywhere in a list. `content` is the one that the map or the list had.
pub data Place { parent: Int, content: Int, key: Text? }

pub type Effect =
  | insert(id: Int, Place)
  | delete(id: Int)
  | move(id: Int, Place)
  | set(id: Int, content: Int)
  | increment(id: Int, content: Int, amount: Int)
  | splice(id: Int, content: Int, added: Text)

// What an operation did to one copy.
pub data Change { effect: Effect, before: Frozen<Traced>, after: Frozen<Traced> }

pub fn Traced.of(value: Value) -> Traced {
  var last_id = 100 * (first_number(value) else panic("a new value needs a number"))
  numbered(value, none, edit last_id)
}

fn first_number(value: Value) -> Int? {
  match value {
    :integer(number) => number.to_int()
    :text(text) => Int(try text.char_list().first())
    :list(items) => items.filter_map(item => first_number(item)).first()
    :map(fields) => fields.values.filter_map(item => first_number(item)).first()
    else => none
  }
}

fn numbered(value: Value, key: Text?, edit last_id: Int) -> Traced {
  last_id += 1
  var node = Traced { id: last_id, content: last_id, key, children: [] }
  if value is :list(items) {
    for item in items { node.children.push(numbered(item, none, edit last_id)) }
  } else if value is :map(fields) {
    for at, item in fields.values {
      node.children.push(numbered(item, fields.keys[at], edit last_id))
    }
  } else if value is :text(text) {
    node.letters = text.char_list()
  }

  node
}

// Applies an operation that fits.
pub fn Traced.apply(edit self, op: Op) -> Change {
  before = Frozen.of(self)
  effect: Effect = match op {
    :insert(at, value) => :insert(Traced.of(value).id, @put(at, Traced.of(value)))
    :delete(at) => :delete(@cut(at).id)
    :move(from, to) => {
      moved = @cut(from)
      :move(moved.id, @put(to, moved))
    }
    :set(at, value) => {
      id = @at(at).id
      @overwrite(at, Traced.of(value))
      :set(id, @at(at).content)
    }
    :increment(at, amount) => :increment(@at(at).id, @at(at).content, amount)
    :splice(at, change) => {
      var letters = List<Char>()
      for position, letter in @at(at).letters {
        if not change.removed.any(gone => 0 <= position - gone.position < gone.count) {
          letters.push(letter)
        }
      }

      letters = letters[..change.position] + change.added.char_list() + letters[change.position..]
      @overwrite(at, Traced { ..@at(at), letters })
      :splice(@at(at).id, @at(at).content, change.added)
    }
  }

  Change { effect, before, after: Frozen.of(self) }
}

fn Traced.position(self, step: Step) -> Int {
  match step {
    :index(index) => index
    :key(key) => @children.count(child => (child.key else panic("it's in a map")) < key)
  }
}

fn Traced.at(self, path: [Step]) -> read Traced {
  if path.is_empty() { self } else { @children[@position(path[0])].at(path[1..]) }
}

fn Traced.cut(edit self, path: [Step]) -> Traced {
  position = @position(path[0])
  if path.size > 1 { @children[position].cut(path[1..]) } else { @children.remove(position) }
}

fn Traced.put(edit self, path: [Step], node: Traced) -> Place {
  position = @position(path[0])
  if path.size > 1 { return @children[position].put(path[1..], node) }

  key: Text? = if path[0] is :key(name) { name } else { none }
  @children.insert(position, Traced { ..node, key })
  Place { parent: @id, content: @content, key }
}

fn Traced.overwrite(edit self, path: [Step], node: Traced) {
  if path.is_empty() {
    self = Traced { ..node, id: @id, key: @key }
  } else {
    position = @position(path[0])
    @children[position].overwrite(path[1..], node)
  }
}

// The value that has this id, if it's here.
pub fn Traced.find(self, id: Int) -> read Traced? {
  if @id == id { return self }
  for child in @children {
    if child.find(id) is some(found) { return found }
  }

  none
}

pub fn Traced.has(self, id: Int) -> Bool { @find(id) is not none }

// Whether a value is here, and hasn't been overwritten.
pub fn Traced.has_content(self, id: Int, content: Int) -> Bool { @find(id)?.content == content }

pub fn Traced.ids(self) -> List<Int> { [@id] + @children.flat_map(child => child.ids()) }

pub fn Traced.all_letters(self) -> List<Char> {
  @letters + @children.flat_map(child => child.all_letters())
}

// The ids of a value and all that's in it, if it's here.
pub fn Traced.ids_in(self, id: Int) -> List<Int> { @find(id)?.ids() else [] }

pub fn Traced.place(self, id: Int) -> Place? {
  for child in @children {
    if child.id == id {
      return Place { parent: @id, content: @content, key: child.key }
    }

    if child.place(id) is some(place) { return place }
  }

  none
}

// The ids of what comes before a value in its list or its map, and of what comes after it.
pub fn Traced.neighbors(self, id: Int) -> (List<Int>, List<Int>) {
  parent = @find((@place(id) else panic("it's here")).parent) else panic("it has a child")
  ids = parent.children.map(child => child.id)
  at = ids.find(id) else panic("it's a child")
  (copy ids[..at], copy ids[at + 1..])
}

pub fn Effect.id(self) -> Int {
  match self {
    :insert(id, _) | :delete(id) | :move(id, _) | :set(id, _) | :increment(id, _, _) => id
    :splice(id, _, _) => id
  }
}

pub fn Change.from(self) -> Place? {
  if @effect is :move(id, _) { @before.place(id) } else { none }
}

pub fn Change.to(self) -> Place? {
  if @effect is :insert(_, place) | :move(_, place) { place } else { none }
}

pub fn Change.removed(self) -> List<Int> { @before.ids().filter(id => not @after.has(id)) }

pub fn Change.added(self) -> List<Int> { @after.ids().filter(id => not @before.has(id)) }

pub fn Change.removed_letters(self) -> List<Char> {
  left = @after.all_letters()
  @before.all_letters().filter(letter => not left.has(letter))
}

test "a splice takes letters from the text that it names" {
  var traced = Traced.of(parse(`["abc","d"]`))
  change = traced.apply(splice("0", 1, 1, "xy"))
  expect change.effect == :splice(9702, 9702, "xy") and change.removed_letters() == ['b']
  expect Text.from_chars(traced.all_letters()) == "axycd"
}

test "ids stay with their values" {
  var traced = Traced.of(parse(`{"b":[1,2]}`))
  expect traced.ids() == [101, 102, 103, 104]

  list = Place { parent: 102, content: 102, key: none }
  expect traced.apply(insert("b/1", "[3]")).effect == :insert(301, list)
  expect traced.neighbors(301) == ([103], [104])
  expect traced.apply(move("b/2", "a")).from() == list
  expect traced.apply(set("b/1", "4")).removed() == [302]
  expect traced.apply(increment("b/1", 5)).effect == :increment(301, 401, 5)
  expect traced.apply(delete("b/0")).effect == :delete(103)
  expect traced.ids() == [101, 104, 102, 301]
}
