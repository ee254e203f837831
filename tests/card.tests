// Follows one card while people move it between the columns of a board, and delete those columns.
// Random edits seldom have people fight over one value for long, so these do nothing else.

import random
import treeot { Client, Commit, Op, Server, Snapshot, Value }
import ./room { Person, Room }

// An edit, as its author saw it.
type Deed = move(from: Text, to: Text) | delete(column: Text, had_card: Bool)

fn Deed.op(self) -> Op {
  match self {
    :move(from, to) => treeot.move([:key(from), :index(0)], [:key(to), :index(0)])
    :delete(column, _) => treeot.delete([:key(column)])
  }
}

fn columns(board: Value) -> List<Text> {
  :map(fields) = board else panic("a board is a map")
  fields.keys
}

fn has_card(board: Value, column: Str) -> Bool { board.get([:key(column), :index(0)]) is not none }

fn column_of_card(board: Value) -> Text? {
  columns(board).first_where(column => has_card(board, column))
}

fn possible_deeds(board: Value) -> List<Deed> {
  var deeds = List<Deed>()
  for column in columns(board) {
    deeds.push(:delete(column, has_card(board, column)))
    if not has_card(board, column) { continue }
    for other in columns(board) {
      if other != column { deeds.push(:move(column, other)) }
    }
  }

  deeds
}

// Rule 5. The card goes if someone deletes a column that they see it in. Otherwise it can only be
// lost if someone moved it, and the columns at both ends of that move are deleted.
fn is_fair(board: Value, deeds: [Deed]) -> Bool {
  has_survived = column_of_card(board) is not none
  if deeds.any(deed => deed is :delete(_, true)) { return not has_survived }

  deleted = deeds.filter_map(deed => if deed is :delete(column, _) { column } else { none })
  has_survived
    or deeds.any(deed => deed is :move(from, to) and deleted.has(from) and deleted.has(to))
}

data Run { board: Value, deeds: List<Deed> }

// Returns every run of up to this many more edits.
fn Run.continuations(self, count: Int) -> List<Run> {
  var runs: List<Run> = [self]
  if count == 0 { return runs }

  for deed in possible_deeds(@board) {
    var next = Run { board: @board, deeds: @deeds + [deed] }
    treeot.apply(edit next.board, deed.op())
    runs.append(next.continuations(count - 1))
  }

  runs
}

test "no two short runs lose a card that has a way back" {
  set_time_limit(120s)
  start = Value.from_json(`{"a":["card"],"b":[],"c":[],"d":[]}`)
  runs = Run { board: start, deeds: [] }.continuations(3)
  for first in runs {
    for second in runs {
      (_, new_second) = treeot.transform_all(
        first.deeds.map(deed => deed.op()),
        second.deeds.map(deed => deed.op()),
      )
      var board = copy first.board
      treeot.apply_all(edit board, new_second.ops())
      expect is_fair(board, first.deeds + second.deeds)
    }
  }
}

// Rules 3 and 4. If all of the loser's moves are dropped, then the card is where the winner left
// it, as long as both the card and that column survive.
test "a loser whose moves are dropped doesn't take the card from where the winner left it" {
  set_time_limit(120s)
  start = Value.from_json(`{"a":["card"],"b":[],"c":[],"d":[]}`)
  runs = Run { board: start, deeds: [] }.continuations(3)
  edits_per_commit = each(1, 3)
  for second in runs {
    var loser = Client.new("bo", Snapshot { revision: 0, document: start })
    for deed in second.deeds { loser.apply(deed.op()) }

    for first in runs {
      left_in = column_of_card(first.board) else continue
      var client = copy loser, kept_moves = second.deeds.count(deed => deed is :move(_, _))
      for sequence, deeds in first.deeds.chunks(edits_per_commit) {
        ops = deeds.map(deed => deed.op())
        update = client.receive(Commit { revision: sequence + 1, client: "ann", sequence, ops })
        kept_moves -= update.dropped.count(dropped => dropped.op is :move(_, _))
      }

      if kept_moves == 0 and columns(client.document).has(left_in) {
        expect column_of_card(client.document) is none or has_card(client.document, left_in)
      }
    }
  }
}

fn send(edit client: Client, edit server: Server) {
  _ = client.next_submission()
  if client.unconfirmed_submission() is some(submission) { _ = server.submit(submission) }
}

fn receive_one(edit client: Client, server: Server) {
  if server.commits_after(client.revision).first() is some(commit) { _ = client.receive(commit) }
}

fn settle(edit client: Client, edit server: Server) {
  while not client.is_settled() {
    send(edit client, edit server)
    receive_one(edit client, server)
  }
}

test "a winner keeps the card where she moved it back to, however the messages are timed" {
  var server = Server.new(Value.from_json(`{"todo":[1],"doing":[],"done":[]}`))
  var ann = Client.new("ann", server.snapshot()), bo = Client.new("bo", server.snapshot())
  bo.apply(Deed.move("todo", "done").op())
  if each(false, true) { _ = bo.next_submission() }
  bo.apply(Deed.delete("doing", false).op())
  _ = bo.next_submission()

  ann.apply(Deed.move("todo", "doing").op())
  if each(false, true) { send(edit ann, edit server) }
  if each(false, true) { ann.apply(Deed.move("doing", "doing").op()) }
  ann.apply(Deed.move("doing", "todo").op())
  settle(edit ann, edit server)

  // Bo's submission is based on revision 0, or on Ann's first commit.
  if each(false, true) { send(edit bo, edit server) }
  dropped = bo.receive(server.commits_after(0)[0]).dropped
  expect dropped.map(edit_made => (edit_made.index, edit_made.reason)) == [(0, :outranked)]
  settle(edit bo, edit server)

  for commit in server.commits_after(ann.revision) { _ = ann.receive(commit) }
  expect server.document.to_json() == `{"done":[],"todo":[1]}`
  expect ann.document == server.document and bo.document == server.document
}

test "a card goes back on every copy if each mover deletes the other's destination" {
  var server = Server.new(Value.from_json(`{"todo":[1],"doing":[],"done":[]}`))
  var ann = Client.new("ann", server.snapshot()), bo = Client.new("bo", server.snapshot())
  bo.apply(Deed.move("todo", "done").op())
  bo.apply(Deed.delete("doing", false).op())
  ann.apply(Deed.move("todo", "doing").op())
  if each(false, true) { send(edit ann, edit server) }
  ann.apply(Deed.delete("done", false).op())

  settle(edit ann, edit server)
  settle(edit bo, edit server)
  receive_one(edit ann, server)
  expect server.document.to_json() == `{"todo":[1]}`
  expect ann.document == server.document and bo.document == server.document
}

test "no session of three people loses a card that has a way back" (seed: u64) {
  var rng = random.new(seed)
  for _ in 0..50 {
    var server = Server.new(Value.from_json(`{"a":["card"],"b":[],"c":[],"d":[],"e":[]}`))
    var clients = ["ann", "bo", "cy"].map(id => Client.new(id, server.snapshot()))
    var deeds = List<Deed>()
    for _ in 0..12 {
      edit client = clients[rng.below(clients.size)]
      match rng.below(8) {
        0..=3 => if rng.choice(possible_deeds(client.document)) is some(deed) {
          client.apply(deed.op())
          deeds.push(deed)
        }
        4 => _ = client.next_submission()
        5 => send(edit client, edit server)
        else => receive_one(edit client, server)
      }
    }

    for edit client in clients { settle(edit client, edit server) }

    expect is_fair(server.document, deeds)
  }
}

// Rules 3 and 14. Whenever their messages arrive, those who only delete columns can't outrank
// anyone. So the card ends where it was last moved to, if both it and that column survive.
test "a card's only mover is never outranked" (seed: u64) {
  var rng = random.new(seed)
  for _ in 0..20 {
    var room = Room.new(`{"a":["card"],"b":[],"c":[],"d":[],"e":[]}`)
    var deeds = List<Deed>()
    for _ in 0..16 {
      who = Person.all[rng.below(3)]
      client = copy room.seats[Int(who)].client
      match rng.below(3) {
        0 => {
          allowed = possible_deeds(client.document).filter(deed => match deed {
            :move(_, _) => who is :ann
            :delete(column, had_card) => who is not :ann and column != "a" and not had_card
          })

          deed = rng.choice(allowed) else continue
          room.make(who, [deed.op()])
          deeds.push(deed)
        }
        1 => if not client.is_settled() { _ = room.submit(who) }
        else => room.receive(who, client.revision + 1)
      }
    }

    board = Value.from_json(room.settle())
    expect room.drops(:ann).all(((_, reason)) => reason is not :outranked)
    if deeds.last_where(deed => deed is :move(_, _)) is some(:move(_, to))
        and columns(board).has(to) {
      expect column_of_card(board) is none or has_card(board, to)
    }
  }
}
