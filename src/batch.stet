// Transforms runs of operations, and keeps track of which ones were dropped along the way.

part proof/accounting, proof/ending, proof/routes

import ./note { Note, Noted, is_idle, is_placing, note_at, noted, without_idle, written_notes }
import ./op { Op }
import ./path { ChildPath }
import ./proof/joining { has_taken }
import ./swap as swaps { Swap, is_stopover, swap_pair }
import ./transform { Reason }
import ./turn as turns { Fate, Turn }

// An operation that can't be made any more, as its author wrote it. `index` is its position in the
// list, the submission or the commit that it came in. For a Client's own edit, it's the number of
// edits made before it.
pub data Dropped { index: Size, op: Op, reason: Reason }

// Operations to apply in turn, and those that have been dropped from among them.
pub type Batch { entries: List<Entry> = [], dropped: List<Dropped> = [] }

// The origins are the edits that an operation stands for, which are reported if it's dropped. A
// repair has none, and a joined splice has one for each keystroke. The turn is frozen to make an
// entry cheap to move and to copy, as each one is for every commit, even if nothing meets it.
data Entry { turn: Frozen<Turn>, origins: Frozen<List<Origin>> }

data Origin { index: Size, op: Op }

fn Entry.of(take turn: Turn, take origins: Frozen<List<Origin>> = Frozen.of([])) -> Entry {
  Entry { turn: Frozen.of(turn), origins }
}

internal fn Batch.empty() -> Batch { Batch {} }

// A batch that's to have priority needs its commit's revision.
pub fn Batch.of(ops: [Op], notes: [Note] = [], revision: Size? = none) -> Batch {
  claim result.op_list() == ops
    and result.run() == noted(ops, notes, revision)
    and result.is_as_written()
  claim every before: Node {
    applied_with_homes(before, result.entries) == applied_all(before, ops)
  }

  claim result.dropped.is_empty()
  claim every index, op in ops { result.entries[index].mentions(Origin { index, op }) == 1 }
  claim result.accounts_for(ops)

  var batch = Batch {}
  for index, op in ops { batch.push(index, op, note_at(notes, index, revision)) }

  batch
}

fn Batch.push(edit self, index: Size, op: Op, take note: Note = Note {}) {
  @entries.push(Entry.of(Turn { op, note }, Frozen.of([Origin { index, op }])))
}

// Like `push`, but joins a splice to the last operation if it carries on from that.
internal fn Batch.push_or_join(edit self, index: Size, op: Op) {
  claim has_taken((old self).op_list(), op, @op_list())

  // Joined or not, the edit is there to be reported, and so is each earlier one.
  claim every origin: Origin {
    @mentions(origin)
      == (old self).mentions(origin) + if origin.index == index and origin.op == op { 1 } else { 0 }
  }

  if edit @entries.last() is some(latest) and latest.turn.op.joined(op) is some(both) {
    latest.turn.edit_value(turn => turn.op = both)
    latest.origins.edit_value(origins => origins.push(Origin { index, op }))
  } else {
    @push(index, op)
  }
}

// Returns the operations to apply, in order, including any repairs.
pub fn Batch.ops(self) -> List<Op> { @entries.map(entry => entry.turn.op) }

// Returns what a message has to carry along with `ops`.
internal fn Batch.notes(self) -> List<Note> {
  claim result == written_notes(@run()) and noted(@op_list(), result, none) == @run()

  if @entries.all(entry => entry.turn.note == Note {}) { return [] }
  @entries.map(entry => entry.turn.note)
}

// Returns the operations that were dropped, in the order that they were made.
pub fn Batch.dropped_ops(self) -> List<Dropped> {
  claim is_permutation(result, @dropped)
  claim every later in 0..result.size {
    every earlier in 0..later { result[earlier].index <= result[later].index }
  }

  @dropped.sorted_by(dropped => dropped.index)
}

// Like `dropped_ops`, without those that happened anyway.
internal fn Batch.overridden_ops(self) -> List<Dropped> {
  claim every dropped in @dropped { result.has(dropped) == (dropped.reason is not :already_done) }
  claim every ops: List<Op> {
    if @accounts_for(ops) { are_overridden_in(result, ops) }
  }

  sorted = @dropped_ops()
  prove every ops: List<Op> {
    if @accounts_for(ops) { are_listed_once(sorted, ops) }
  } by {
    dropped_once(self, sorted, ops)
  }

  sorted.filter(dropped => dropped.reason is not :already_done)
}

// Like `dropped_ops`, but each is only returned once.
internal fn Batch.take_dropped(edit self) -> List<Dropped> {
  claim is_permutation(result, old @dropped) and @dropped.is_empty() and @entries == old @entries

  dropped = @dropped_ops()
  @dropped.clear()
  dropped
}

internal fn Batch.is_empty(self) -> Bool { @entries.is_empty() }

// Whether a later commit could drop one of its operations, and so change where a value is.
internal fn Batch.places_values(self) -> Bool {
  @entries.any(entry => is_placing(entry.turn.op, entry.turn.note))
}

// Drops its idle moves as already done. That's only true once their values' places are certain:
// when it's committed, or if no unconfirmed edit has placed a value.
internal fn Batch.drop_idle(edit self) {
  claim @run() == without_idle((old self).run())
  claim every origin: Origin { @mentions(origin) == (old self).mentions(origin) }
  claim every before: Node {
    if applied_all(before, (old self).op_list()) is some(after) {
      applied_all(before, @op_list()) == after
    }
  }

  if not @entries.any(entry => is_idle(entry.turn.op, entry.turn.note)) { return }

  entries = replace(edit @entries, [])
  for done, entry in entries {
    invariant @run() == without_idle(run_of(entries[..done]))
    invariant every origin: Origin {
      @mentions(origin) + mentions_in(entries[done..], origin) == (old self).mentions(origin)
    }

    invariant every before: Node {
      if applied_entries(before, entries[..done]) is some(after) {
        applied_entries(before, @entries) == after
      }
    }

    proof swaps.moving_again(entry.turn.op)
    if is_idle(entry.turn.op, entry.turn.note) {
      _ = @settle(entry, :dropped(:already_done))
    } else {
      @entries.push(entry)
    }
  }
}

// Rewrites a submission and a commit that its author hadn't seen, so that each follows the other.
internal fn Batch.rebase(edit self, edit commit: Batch) {
  claim if (old commit).is_as_written() { @run() == rebased((old commit).run(), (old self).run()) }

  transform_batches(edit commit, edit self)
  if not @places_values() { @drop_idle() }
}

// Rewrites each of two runs to follow the other, when nothing else is going to come before them.
pub fn transform_runs(first: [Op], second: [Op]) -> (Batch, Batch) {
  claim every before: Node {
    if applied_all(before, first) is some(one) and applied_all(before, second) is some(another) {
      applied_all(one, result.1.op_list()) is some(merged)
        and applied_all(another, result.0.op_list()) == merged
    }
  }

  claim result.0.accounts_for(first) and result.1.accounts_for(second)

  var new_first = Batch.of(first, revision: 0), new_second = Batch.of(second)
  transform_batches(edit new_first, edit new_second)
  new_first.drop_idle()
  new_second.drop_idle()
  (new_first, new_second)
}

// Finds the stopovers and their pauses. It goes by the operations and their notes alone, since
// they're all that the server gets.
fn Batch.mark_stopovers(edit self) {
  claim @op_list() == (old self).op_list() and @run() == (old self).run()
  claim every origin: Origin { @mentions(origin) == (old self).mentions(origin) }
  claim every at, entry in @entries { entry.turn == later_turn(@run(), at) }

  var is_pause = false
  for at in 0..@entries.size {
    is_arrival = at + 1 < @entries.size
      and is_stopover(@entries[at].turn.op, @entries[at + 1].turn.op, @entries[at + 1].turn.note)
    stops_over = is_arrival or is_pause
    is_pause = is_arrival
    turn = @entries[at].turn
    if turn.stops_over != stops_over or turn.is_new_repair or turn.home is not none {
      @entries[at].turn.edit_value(own => {
        own.stops_over = stops_over
        own.is_new_repair = false
        own.home = none
      })
    }
  }
}

type Crossing = of_first(Entry) | of_second(Entry)

// Takes two batches that start from the same document, and rewrites each to follow the other. If
// operations compete, those of `first` win.
//
// Think of a route from the end of `first` to the end of `second`, which goes back through one and
// then forward through the other. Each backward step that's followed by a forward one is swapped
// for what they transform to, until the route goes only forward and then only back.
//
// That ends, since a swap only adds steps as repairs, in place of one that it drops: a move of
// `first` may become three repairs of `second`, and each of those a repair of `first`, and that
// only a delete, which is never taken back.
pub fn transform_batches(edit first: Batch, edit second: Batch) {
  claim converge(old first.entries, old second.entries, first.entries, second.entries)

  // Nothing but the operations and their notes decides what becomes of `second`. So a client that
  // has kept its batch, and a server that makes a new one from a submission, get the same answer.
  claim if (old first).is_as_written() { second.run() == merged(old first.run(), old second.run()) }

  // Each operation is either still there or reported as dropped, as it was written, and just once.
  claim every origin: Origin {
    first.mentions(origin) == (old first).mentions(origin)
      and second.mentions(origin) == (old second).mentions(origin)
  }

  claim terminates

  second.mark_stopovers()
  spec marked = second.entries

  // Both are stacks. `behind` has the backward steps that we've passed, and `ahead` has the rest.
  var behind = turned(replace(edit first.entries, []))
  var ahead = steps_forward(replace(edit second.entries, []))
  spec original = Route { done: [], behind, ahead }
  spec expected = outcome(legs_back(behind), legs(ahead))
  proof starting_out(old first.entries, marked)

  while ahead.pop() is some(crossing) {
    invariant Route { done: second.entries, behind, ahead }.can_replace(original)
    invariant run_of(second.entries) + outcome(legs_back(behind), legs(ahead)) == expected
    invariant first.entries.is_empty() and every origin: Origin {
      first.mentions(origin) + mentions_in(behind, origin) + mentions_back(ahead, origin)
          == (old first).mentions(origin)
        and second.mentions(origin) + mentions_forth(ahead, origin) == (old second).mentions(origin)
    }

    decreases (
      load(legs_back(behind)) + load(legs(ahead)),
      if is_stepping_back(legs(ahead)) { ahead.size } else { 0 },
      behind.size,
    )

    proof any_step(Route { done: second.entries, behind, ahead }, crossing)
    match take crossing {
      :of_first(entry) => behind.push(entry)
      :of_second(later) => if behind.pop() is some(earlier) {
        proof swap_makes_progress(earlier.turn, later.turn)
        ahead.append(cross(edit first, edit second, earlier, later))
      } else {
        second.entries.push(later)
      }
    }
  }

  spec finished = Route { done: second.entries, behind, ahead }
  proof turned_around(old first.entries, marked, finished)
  first.entries = turned(behind)
}

// These move the entries, where `reversed` and `map` would copy each one for every commit.

fn turned(take entries: List<Entry>) -> List<Entry> {
  claim result == (old entries).reversed()

  entries.reverse()
  entries
}

fn steps_forward(take entries: List<Entry>) -> List<Crossing> {
  claim result == forward(old entries)

  var steps = List<Crossing>()
  steps.reserve(entries.size)
  while entries.pop() is some(entry) { steps.push(:of_second(entry)) }
  steps
}

// Returns the steps that replace a backward one and the forward one after it, as a stack.
fn cross(
  edit first: Batch,
  edit second: Batch,
  take earlier: Entry,
  take later: Entry,
) -> List<Crossing> {
  claim is_detour(earlier, later, result)
  claim legs(result) == swapped((old earlier).turn, (old later).turn)
  claim first.entries == old first.entries and second.entries == old second.entries
  claim every origin: Origin {
    first.mentions(origin) + mentions_back(result, origin)
        == (old first).mentions(origin) + mentions_in([old earlier], origin)
      and second.mentions(origin) + mentions_forth(result, origin)
        == (old second).mentions(origin) + mentions_in([old later], origin)
  }

  swap = swap_pair(earlier.turn, later.turn)
  spec planned = swap
  earlier_fate = earlier.turn.fate(swap.first, swap.home, later.turn)
  later_fate = later.turn.fate(swap.second, none, earlier.turn)
  spec (back_fate, forth_fate) = (earlier_fate, later_fate)
  back = first.settle(earlier, earlier_fate)
  var forth = second.settle(later, later_fate)
  if swap.stopover is some((arrival, pause)) {
    forth.insert(0, Entry.of(Turn.stopover(pause)))
    forth.insert(0, Entry.of(Turn.stopover(arrival)))
  }

  proof carrying_back((old earlier).turn, planned, back_fate, back)
  proof carrying_forth((old later).turn, planned, forth_fate, forth)
  prove every origin: Origin {
    second.mentions(origin) + mentions_in(forth, origin)
      == (old second).mentions(origin) + mentions_in([old later], origin)
  }

  proof detour(old earlier, old later, planned, back, forth)
  back.map(entry => Crossing.of_first(entry))
    + forth.reversed().map(entry => Crossing.of_second(entry))
}

// Returns the entries that take this one's place, and lists it if it was dropped.
fn Batch.settle(edit self, take entry: Entry, take fate: Fate) -> List<Entry> {
  claim turns_of(result) == (old fate).turns() and @entries == old @entries
  claim every origin: Origin {
    @mentions(origin) + mentions_in(result, origin)
      == (old self).mentions(origin) + mentions_in([old entry], origin)
  }

  match take fate {
    :kept(turn) => [Entry.of(turn, entry.origins)]
    :repaired(repair, turn) => [Entry.of(repair), Entry.of(turn, entry.origins)]
    :followed(turn, repair) => [Entry.of(turn, entry.origins), Entry.of(repair)]
    :dropped(reason) => {
      for origin in entry.origins {
        @dropped.push(Dropped { index: origin.index, op: origin.op, reason })
      }

      []
    }
  }
}

// The same as `ops`, for claims.
internal spec fn Batch.op_list(self) -> [Op] { ops_of(@entries) }

internal spec fn Batch.run(self) -> [Noted] { run_of(@entries) }

// Whether it has nothing that a batch made from its operations and notes wouldn't have.
internal spec fn Batch.is_as_written(self) -> Bool {
  every entry in @entries {
    entry.turn == Turn { op: entry.turn.op, note: entry.turn.note }
  }
}

// What a submission becomes after a commit.
pub spec fn rebased(commit: [Noted], submission: [Noted]) -> [Noted] {
  opaque
  tidied(merged(commit, submission))
}

spec fn tidied(run: [Noted]) -> [Noted] {
  if run.any(each => is_placing(each.op, each.note)) { run } else { without_idle(run) }
}

// What a run of operations becomes after one that has priority.
spec fn merged(first: [Noted], second: [Noted]) -> [Noted] {
  opaque
  behind = first.reversed().map(each => Leg.back(Turn { op: each.op, note: each.note }))
  outcome(behind, legs_forth(second).reversed())
}

// How many times an operation, as it was written, is in a batch or among those that it has dropped.
spec fn Batch.mentions(self, origin: Origin) -> Int {
  mentions_in(@entries, origin)
    + @dropped.count(dropped => dropped.index == origin.index and dropped.op == origin.op)
}

// Whether it mentions each of these operations once, and no others.
internal spec fn Batch.accounts_for(self, ops: [Op]) -> Bool {
  every origin: Origin {
    @mentions(origin) == if ops.get(origin.index) == origin.op { 1 } else { 0 }
  }
}

// Whether a report has only operations of this run, each once, in order, and none as already done.
pub spec fn are_overridden_in(report: [Dropped], ops: [Op]) -> Bool {
  are_listed_once(report, ops) and every dropped in report { dropped.reason is not :already_done }
}

spec fn ops_of(entries: [Entry]) -> [Op] { entries.map(entry => entry.turn.op) }

spec fn run_of(entries: [Entry]) -> [Noted] {
  entries.map(entry => Noted { op: entry.turn.op, note: entry.turn.note })
}
