// A run of operations, which keeps track of the ones that have been dropped from it. merge.stet
// rewrites one batch past another.

part proof/accounting

import ./fate as fates { Fate }
import ./note { Note, Noted, note_at, noted, written_notes }
import ./op { Op }
import ./proof/joining { has_taken }
import ./transform { Reason }
import ./turn as turns { Turn }

// An operation that can't be made any more, as its author wrote it. `index` is its position in the
// list, the submission or the commit that it came in. For a Client's own edit, it's the number of
// edits made before it.
pub data Dropped { index: Size, op: Op, reason: Reason }

// Operations to apply in turn, and those that have been dropped from among them.
pub type Batch { internal entries: List<Entry> = [], dropped: List<Dropped> = [] }

// The origins are the edits that an operation stands for, which are reported if it's dropped. A
// repair has none, and a joined splice has one for each keystroke. The turn is frozen to make an
// entry cheap to move and to copy, as each one is for every commit, even if nothing meets it.
internal data Entry { turn: Frozen<Turn>, origins: Frozen<List<Origin>> }

internal data Origin { index: Size, op: Op }

internal fn Entry.of(take turn: Turn, take origins: Frozen<List<Origin>> = Frozen.of([])) -> Entry {
  Entry { turn: Frozen.of(turn), origins }
}

internal fn Batch.empty() -> Batch { Batch {} }

// A batch that's to have priority needs its commit's revision.
pub fn Batch.of(ops: [Op], notes: [Note] = [], revision: Size? = none) -> Batch {
  claim result.op_list() == ops
    and result.run() == noted(ops, notes, revision)
    and result.is_as_written()
  claim every before: Node {
    applied_with_homes(before, result.entries) == applied_all(before, ops)
  }

  claim result.dropped.is_empty()
  claim every index, op in ops { result.entries[index].mentions(Origin { index, op }) == 1 }
  claim result.accounts_for(ops)

  var batch = Batch {}
  for index, op in ops { batch.push(index, op, note_at(notes, index, revision)) }

  batch
}

fn Batch.push(edit self, index: Size, op: Op, take note: Note = Note {}) {
  @entries.push(Entry.of(Turn { op, note }, Frozen.of([Origin { index, op }])))
}

// Like `push`, but joins a splice to the last operation if it carries on from that.
internal fn Batch.push_or_join(edit self, index: Size, op: Op) {
  claim has_taken((old self).op_list(), op, @op_list())

  // Joined or not, the edit is there to be reported, and so is each earlier one.
  claim every origin: Origin {
    @mentions(origin)
      == (old self).mentions(origin) + if origin.index == index and origin.op == op { 1 } else { 0 }
  }

  if edit @entries.last() is some(latest) and latest.turn.op.joined(op) is some(both) {
    latest.turn.edit_value(turn => turn.op = both)
    latest.origins.edit_value(origins => origins.push(Origin { index, op }))
  } else {
    @push(index, op)
  }
}

// Returns the operations to apply, in order, including any repairs.
pub fn Batch.ops(self) -> List<Op> { @entries.map(entry => entry.turn.op) }

// Returns what a message has to carry along with `ops`.
internal fn Batch.notes(self) -> List<Note> {
  claim result == written_notes(@run()) and noted(@op_list(), result, none) == @run()

  if @entries.all(entry => entry.turn.note == Note {}) { return [] }
  @entries.map(entry => entry.turn.note)
}

// Returns the operations that were dropped, in the order that they were made.
pub fn Batch.dropped_ops(self) -> List<Dropped> {
  claim is_permutation(result, @dropped)
  claim every later in 0..result.size {
    every earlier in 0..later { result[earlier].index <= result[later].index }
  }

  @dropped.sorted_by(dropped => dropped.index)
}

// Like `dropped_ops`, without those that happened anyway.
internal fn Batch.overridden_ops(self) -> List<Dropped> {
  claim every dropped in @dropped { result.has(dropped) == (dropped.reason is not :already_done) }
  claim every ops: List<Op> {
    if @accounts_for(ops) { are_overridden_in(result, ops) }
  }

  sorted = @dropped_ops()
  prove every ops: List<Op> {
    if @accounts_for(ops) { are_listed_once(sorted, ops) }
  } by {
    dropped_once(self, sorted, ops)
  }

  sorted.filter(dropped => dropped.reason is not :already_done)
}

// Like `dropped_ops`, but each is only returned once.
internal fn Batch.take_dropped(edit self) -> List<Dropped> {
  claim is_permutation(result, old @dropped) and @dropped.is_empty() and @entries == old @entries

  dropped = @dropped_ops()
  @dropped.clear()
  dropped
}

internal fn Batch.is_empty(self) -> Bool { @entries.is_empty() }

// Returns the entries that take this one's place, and lists it if it was dropped.
internal fn Batch.settle(edit self, take entry: Entry, take fate: Fate) -> List<Entry> {
  claim turns_of(result) == (old fate).turns() and @entries == old @entries
  claim every origin: Origin {
    @mentions(origin) + mentions_in(result, origin)
      == (old self).mentions(origin) + mentions_in([old entry], origin)
  }

  match take fate {
    :kept(turn) => [Entry.of(turn, entry.origins)]
    :repaired(repair, turn) => [Entry.of(repair), Entry.of(turn, entry.origins)]
    :rerouted(stopover, pause, repair, turn) => {
      [Entry.of(stopover), Entry.of(pause), Entry.of(repair), Entry.of(turn, entry.origins)]
    }
    :followed(turn, repair) => [Entry.of(turn, entry.origins), Entry.of(repair)]
    :dropped(reason) => {
      for origin in entry.origins {
        @dropped.push(Dropped { index: origin.index, op: origin.op, reason })
      }

      []
    }
  }
}

// The same as `ops`, for claims.
internal spec fn Batch.op_list(self) -> [Op] { ops_of(@entries) }

internal spec fn Batch.run(self) -> [Noted] { run_of(@entries) }

// Whether it has nothing that a batch made from its operations and notes wouldn't have.
internal spec fn Batch.is_as_written(self) -> Bool {
  every entry in @entries {
    entry.turn == Turn { op: entry.turn.op, note: entry.turn.note }
  }
}

// How many times an operation, as it was written, is in a batch or among those that it has dropped.
internal spec fn Batch.mentions(self, origin: Origin) -> Int {
  mentions_in(@entries, origin)
    + @dropped.count(dropped => dropped.index == origin.index and dropped.op == origin.op)
}

// Whether it mentions each of these operations once, and no others.
internal spec fn Batch.accounts_for(self, ops: [Op]) -> Bool {
  every origin: Origin {
    @mentions(origin) == if ops.get(origin.index) == origin.op { 1 } else { 0 }
  }
}

// Whether a report has only operations of this run, each once, in order, and none as already done.
pub spec fn are_overridden_in(report: [Dropped], ops: [Op]) -> Bool {
  are_listed_once(report, ops) and every dropped in report { dropped.reason is not :already_done }
}

internal spec fn ops_of(entries: [Entry]) -> [Op] { entries.map(entry => entry.turn.op) }

internal spec fn run_of(entries: [Entry]) -> [Noted] {
  entries.map(entry => Noted { op: entry.turn.op, note: entry.turn.note })
}

internal spec fn turns_of(entries: [Entry]) -> [Turn] { entries.map(entry => entry.turn) }
