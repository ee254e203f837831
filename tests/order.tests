// Cards are moved out of `todo`, into columns that others delete. Those that end there have to be
// in their old order, within the limits that README.md gives.

import json
import random
import treeot { Op, Value }
import ../src/notation { delete, move }
import ./room { Person, Room, race }

const columns = ["a", "b", "c"]

fn board(cards: Size) -> Text {
  `{"a":[],"b":[],"c":[],"todo":` + json.encode(List.filled_by(cards, n => n)) + `}`
}

fn cards_in(document: Value, column: Str) -> List<Int>? {
  json.decode<List<Int>>((try document.get([:key(column)])).to_json())
}

fn Room.final_todo(edit self) -> List<Int> {
  cards_in(Value.from_json(@settle()), "todo") else panic("nobody deletes it")
}

// Deletes a column that looks empty, or moves a card on from one. Or else moves or deletes a card
// of `todo` that nobody has touched yet.
fn random_edit(document: Value, edit touched: Set<Int>, edit rng: random.Rng) -> Op? {
  column = columns[rng.below(columns.size)]
  contents = try cards_in(document, column)
  if contents.is_empty() and rng.below(3) == 0 { return delete(column) }

  other = columns[rng.below(columns.size)]
  if rng.below(3) == 0 and other != column and cards_in(document, other) is some([_, ..]) {
    return move("{other}/0", "{column}/0")
  }

  todo = try cards_in(document, "todo")
  card = try rng.choice(todo.filter(each => not touched.has(each)))
  touched.add(card)
  from = "todo/{try todo.find(card)}"
  if rng.below(6) == 0 {
    delete(from)
  } else {
    move(from, "{column}/{rng.below(contents.size + 1)}")
  }
}

test "cards go back in their old order, whenever the messages arrive" (seed: u64) {
  var rng = random.new(seed)
  for _ in 0..10 {
    var room = Room.new(board(6)), touched = Set<Int>()
    for _ in 0..24 {
      who = Person.all[rng.below(3)]
      match rng.below(6) {
        0..=3 => if random_edit(room.client(who).document, edit touched, edit rng) is some(op) {
          room.make(who, [op])
        }
        4 => room.submit_if_any(who)
        else => _ = room.receive_next(who)
      }
    }

    expect room.final_todo().is_sorted()
  }
}

test "40 cards go back in order if two movers each delete the other's column" (seed: u64) {
  var rng = random.new(seed), room = Room.new(board(40))
  var cards = List.filled_by(40, n => n)
  rng.shuffle(edit cards)
  for card in cards {
    (who, column) = if rng.below(2) == 0 { (Person.ann, "a") } else { (Person.bo, "b") }
    todo = cards_in(room.client(who).document, "todo") else panic("it's there")
    room.make(who, [move("todo/{todo.find(card) else panic("it hasn't moved")}", "{column}/0")])
  }

  room.make(:ann, [delete("b")])
  room.make(:bo, [delete("a")])
  expect room.final_todo() == cards.sorted()
}

test "one card keeps its place among hundreds that are moved in a row" {
  spared = each(0, 150, 300)
  var room = Room.new(board(301))
  for n in 0..300 {
    room.make(:ann, [move("todo/{if n < spared { 0 } else { 1 }}", "a/{n}")])
  }

  room.make(:ann, [delete("b")])
  room.make(:bo, [move("todo/{spared}", "b/0"), delete("a")])
  _ = room.submit(each(Person.ann, :bo))
  expect room.final_todo() == List.filled_by(301, n => n)
}

test "a card keeps its place among 32 that are moved a commit at a time, but not among 33" {
  count = each(32, 33)
  var room = Room.new(board(count + 1))
  for n in 0..count {
    _ = room.commit(:ann, [move("todo/1", "a/{n}")])
    room.catch_up(:ann)
  }

  _ = room.commit(:ann, [delete("b")])
  _ = room.commit(:bo, [move("todo/0", "b/0"), delete("a")])
  others = List.filled_by(count, n => n + 1)
  expect room.final_todo() == if count == 32 { [0] + others } else { others + [0] }
}

test "a card that's moved back by hand counts as something new in its gap" {
  anns = [move("todo/1", "doing/0"), move("todo/0", "doing/0"), move("doing/1", "todo/0")]
  outcome = race(`{"todo":["x","y"],"doing":[]}`, anns, [delete("doing")])
  expect outcome.document.to_json() == `{"todo":["y","x"]}`
}
