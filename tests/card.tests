// Follows one card while people move it between the columns of a board, and delete those columns.
// Random edits seldom have people fight over one value for long, so these do nothing else.

import random
import treeot { Client, Commit, Op, Snapshot, Value }
import ./room { Person, Room, reasons }

// An edit, as its author saw it.
type Deed = move(from: Text, to: Text) | delete(column: Text, had_card: Bool)

fn Deed.op(self) -> Op {
  match self {
    :move(from, to) => treeot.move([:key(from), :index(0)], [:key(to), :index(0)])
    :delete(column, _) => treeot.delete([:key(column)])
  }
}

fn columns(board: Value) -> List<Text> {
  :map(fields) = board else panic("a board is a map")
  fields.keys
}

fn has_card(board: Value, column: Str) -> Bool { board.get([:key(column), :index(0)]) is not none }

fn column_of_card(board: Value) -> Text? {
  columns(board).first_where(column => has_card(board, column))
}

fn possible_deeds(board: Value) -> List<Deed> {
  var deeds = List<Deed>()
  for column in columns(board) {
    deeds.push(:delete(column, has_card(board, column)))
    if not has_card(board, column) { continue }
    for other in columns(board) {
      if other != column { deeds.push(:move(column, other)) }
    }
  }

  deeds
}

// Rule 5. The card goes if someone deletes a column that they see it in. Otherwise it can only be
// lost if someone moved it, and the columns at both ends of that move are deleted.
fn is_fair(board: Value, deeds: [Deed]) -> Bool {
  has_survived = column_of_card(board) is not none
  if deeds.any(deed => deed is :delete(_, true)) { return not has_survived }

  deleted = deeds.filter_map(deed => if deed is :delete(column, _) { column } else { none })
  has_survived
    or deeds.any(deed => deed is :move(from, to) and deleted.has(from) and deleted.has(to))
}

data Run { board: Value, deeds: List<Deed> }

// Returns every run of up to this many more edits.
fn Run.continuations(self, count: Int) -> List<Run> {
  var runs: List<Run> = [self]
  if count == 0 { return runs }

  for deed in possible_deeds(@board) {
    var next = Run { board: @board, deeds: @deeds + [deed] }
    treeot.apply(edit next.board, deed.op())
    runs.append(next.continuations(count - 1))
  }

  runs
}

test "no two short runs lose a card that has a way back" {
  set_time_limit(120s)
  start = Value.from_json(`{"a":["card"],"b":[],"c":[],"d":[]}`)
  runs = Run { board: start, deeds: [] }.continuations(3)
  for first in runs {
    for second in runs {
      (_, new_second) = treeot.transform_all(
        first.deeds.map(deed => deed.op()),
        second.deeds.map(deed => deed.op()),
      )
      var board = copy first.board
      treeot.apply_all(edit board, new_second.ops())
      expect is_fair(board, first.deeds + second.deeds)
    }
  }
}

// Rules 3 and 4. If all of the loser's moves are dropped, then the card is where the winner left
// it, as long as both the card and that column survive.
test "a loser whose moves are dropped doesn't take the card from where the winner left it" {
  set_time_limit(120s)
  start = Value.from_json(`{"a":["card"],"b":[],"c":[],"d":[]}`)
  runs = Run { board: start, deeds: [] }.continuations(3)
  edits_per_commit = each(1, 3)
  for second in runs {
    var loser = Client.new("bo", Snapshot { revision: 0, document: start })
    for deed in second.deeds { loser.apply(deed.op()) }

    for first in runs {
      left_in = column_of_card(first.board) else continue
      var client = copy loser, kept_moves = second.deeds.count(deed => deed is :move(_, _))
      for sequence, deeds in first.deeds.chunks(edits_per_commit) {
        ops = deeds.map(deed => deed.op())
        update = client.receive(Commit { revision: sequence + 1, client: "ann", sequence, ops })
        kept_moves -= update.dropped.count(dropped => dropped.op is :move(_, _))
      }

      if kept_moves == 0 and columns(client.document).has(left_in) {
        expect column_of_card(client.document) is none or has_card(client.document, left_in)
      }
    }
  }
}

test "a winner keeps the card where she moved it back to, however the messages are timed" {
  var room = Room.new(`{"todo":[1],"doing":[],"done":[]}`)
  room.make(:bo, [Deed.move("todo", "done").op()])
  if each(false, true) { _ = room.client(:bo).next_submission() }
  room.make(:bo, [Deed.delete("doing", false).op()])
  _ = room.client(:bo).next_submission()

  room.make(:ann, [Deed.move("todo", "doing").op()])
  if each(false, true) { _ = room.submit(:ann) }
  if each(false, true) { room.make(:ann, [Deed.move("doing", "doing").op()]) }
  room.make(:ann, [Deed.move("doing", "todo").op()])
  room.confirm(:ann)

  // Bo's submission is based on revision 0, or on Ann's first commit.
  if each(false, true) { _ = room.submit(:bo) }
  expect reasons(room.receive_next(:bo).dropped) == [(0, :outranked)]
  room.confirm(:bo)
  expect room.settle() == `{"done":[],"todo":[1]}`
}

test "a card goes back on every copy if each mover deletes the other's destination" {
  var room = Room.new(`{"todo":[1],"doing":[],"done":[]}`)
  room.make(:bo, [Deed.move("todo", "done").op(), Deed.delete("doing", false).op()])
  room.make(:ann, [Deed.move("todo", "doing").op()])
  if each(false, true) { _ = room.submit(:ann) }
  room.make(:ann, [Deed.delete("done", false).op()])

  room.confirm(:ann)
  room.confirm(:bo)
  expect room.settle() == `{"todo":[1]}`
}

test "no session of three people loses a card that has a way back" (seed: u64) {
  var rng = random.new(seed)
  for _ in 0..50 {
    var room = Room.new(`{"a":["card"],"b":[],"c":[],"d":[],"e":[]}`)
    var deeds = List<Deed>()
    for _ in 0..12 {
      who = Person.all[rng.below(3)]
      match rng.below(8) {
        0..=3 => if rng.choice(possible_deeds(room.client(who).document)) is some(deed) {
          room.make(who, [deed.op()])
          deeds.push(deed)
        }
        4 => _ = room.client(who).next_submission()
        5 => room.submit_if_any(who)
        else => _ = room.receive_next(who)
      }
    }

    for who in Person.all { room.confirm(who) }

    expect is_fair(Value.from_json(room.settle()), deeds)
  }
}

// Rules 3 and 14. Whenever their messages arrive, those who only delete columns can't outrank
// anyone. So the card ends where it was last moved to, if both it and that column survive.
test "a card's only mover is never outranked" (seed: u64) {
  var rng = random.new(seed)
  for _ in 0..20 {
    var room = Room.new(`{"a":["card"],"b":[],"c":[],"d":[],"e":[]}`)
    var deeds = List<Deed>()
    for _ in 0..16 {
      who = Person.all[rng.below(3)]
      match rng.below(3) {
        0 => {
          allowed = possible_deeds(room.client(who).document).filter(deed => match deed {
            :move(_, _) => who is :ann
            :delete(column, had_card) => who is not :ann and column != "a" and not had_card
          })

          deed = rng.choice(allowed) else continue
          room.make(who, [deed.op()])
          deeds.push(deed)
        }
        1 => room.submit_if_any(who)
        else => _ = room.receive_next(who)
      }
    }

    board = Value.from_json(room.settle())
    expect room.drops(:ann).all(((_, reason)) => reason is not :outranked)
    if deeds.last_where(deed => deed is :move(_, _)) is some(:move(_, to))
        and columns(board).has(to) {
      expect column_of_card(board) is none or has_card(board, to)
    }
  }
}
