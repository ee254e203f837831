// Transforms runs of operations, and keeps track of which ones were dropped along the way.

import ./op { Op }
import ./transform { Reason, Transformed, transform, transform_repair }

// An operation that can't be made any more. `index` counts its author's operations from 0, and `op`
// is as the author wrote it.
pub data Dropped { index: Size, op: Op, reason: Reason }

// Operations to apply in turn, and those that have been dropped from among them.
pub type Batch { entries: List<Entry> = [], dropped: List<Dropped> = [] }

// A repair has no origin, so nobody is told if it's dropped.
data Entry { op: Op, origin: Frozen<Origin>? }
data Origin { index: Size, op: Op }

pub fn Batch.empty() -> Batch { Batch {} }

pub fn Batch.of(ops: [Op]) -> Batch {
  var batch = Batch {}
  for index, op in ops { batch.push(index, op) }
  batch
}

internal fn Batch.push(edit self, index: Size, op: Op) {
  @entries.push(Entry { op, origin: Frozen.of(Origin { index, op }) })
}

// Returns the operations to apply, in order, including any repairs.
pub fn Batch.ops(self) -> List<Op> { @entries.map(entry => entry.op) }

// Returns the operations that were dropped, in the order that they were made.
pub fn Batch.dropped_ops(self) -> List<Dropped> { @dropped.sorted_by(dropped => dropped.index) }

// Like `dropped_ops`, but each is only returned once.
internal fn Batch.take_dropped(edit self) -> List<Dropped> {
  dropped = @dropped_ops()
  @dropped.clear()
  dropped
}

internal fn Batch.is_empty(self) -> Bool { @entries.is_empty() }

type Crossing = of_first(Entry) | of_second(Entry)

// Takes two batches that start from the same document, and rewrites each to follow the other. If
// operations compete, those of `first` win.
//
// Think of a route from the end of `first` to the end of `second`, which goes back through one and
// then forward through the other. Each backward step that's followed by a forward one is swapped
// for what they transform to, until the route goes only forward and then only back.
//
// That ends, since a swap never lengthens the route, and a step changes sides only as a repair: a
// move of `first` may become a repair of `second`, and that a repair of `first`, and that only a
// delete, which is never taken back.
pub fn transform_batches(edit first: Batch, edit second: Batch) {
  // Both are stacks. `behind` has the backward steps that we've passed, and `ahead` has the rest.
  var behind = replace(edit first.entries, []).reversed()
  var ahead = List<Crossing>()
  for entry in replace(edit second.entries, []).reversed() { ahead.push(:of_second(entry)) }

  while ahead.pop() is some(crossing) {
    match take crossing {
      :of_first(entry) => behind.push(entry)
      :of_second(later) => if behind.pop() is some(earlier) {
        (new_earlier, new_later) = if earlier.origin is none {
          transform_repair(earlier.op, later.op)
        } else {
          transform(earlier.op, later.op)
        }

        for entry in take first.settle(earlier, new_earlier) { ahead.push(:of_first(entry)) }
        for entry in reverse second.settle(later, new_later) { ahead.push(:of_second(entry)) }
      } else {
        second.entries.push(later)
      }
    }
  }

  behind.reverse()
  first.entries = behind
}

// Returns the entries that take this one's place, and makes a note if it was dropped.
fn Batch.settle(edit self, take entry: Entry, take transformed: Transformed) -> List<Entry> {
  match take transformed {
    :kept(op) => [Entry { op, origin: entry.origin }]
    :repaired(repair, op) => [
      Entry { op: repair, origin: none },
      Entry { op, origin: entry.origin },
    ]
    :dropped(reason) => {
      if entry.origin is some(origin) {
        @dropped.push(Dropped { index: origin.index, op: origin.op, reason })
      }

      []
    }
  }
}
