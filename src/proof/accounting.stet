// What a batch's entries do to a document, and where each operation is, to show that none goes
// missing.

part of batch

import ../swap { applied_with_home }
import ./meaning { applied_all }
import ./node { Node }

internal spec fn applied_entries(before: Node?, entries: [Entry]) -> Node? {
  applied_all(before, ops_of(entries))
}

// The same for the run that has priority, whose homes have to fit too.
internal spec fn applied_with_homes(before: Node?, entries: [Entry]) -> Node? {
  claim result is none or result == applied_entries(before, entries)

  last = entries.last() else return before
  last.applied_to(applied_with_homes(before, entries[..entries.size - 1]))
}

internal spec fn Entry.applied_to(self, before: Node?) -> Node? {
  applied_with_home(before, @turn.op, @turn.home())
}

internal spec fn mentions_in(entries: [Entry], origin: Origin) -> Int {
  entries.sum(entry => entry.mentions(origin))
}

internal spec fn Entry.mentions(self, origin: Origin) -> Int {
  @origins.count(own => own.index == origin.index and own.op == origin.op)
}

// Whether a report has only operations of this run, each once and in order.
spec fn are_listed_once(report: [Dropped], ops: [Op]) -> Bool {
  every at, dropped in report {
    ops.get(dropped.index) == dropped.op
      and every earlier in 0..at { report[earlier].index < dropped.index }
  }
}

proof fn dropped_once(batch: Batch, sorted: [Dropped], ops: [Op]) {
  require batch.accounts_for(ops), is_permutation(sorted, batch.dropped)
  require every later in 0..sorted.size {
    every earlier in 0..later { sorted[earlier].index <= sorted[later].index }
  }

  claim are_listed_once(sorted, ops)

  prove every at in 0..sorted.size {
    ops.get(sorted[at].index) == sorted[at].op
      and not sorted[..at].any(
        other => other.index == sorted[at].index and other.op == sorted[at].op
      )
  } by {
    counted_once(batch, sorted, at, Origin { index: sorted[at].index, op: sorted[at].op })
  }
}

proof fn counted_once(batch: Batch, sorted: [Dropped], at: Int, origin: Origin) {
  require is_permutation(sorted, batch.dropped), 0 <= at < sorted.size
  require sorted[at].index == origin.index, sorted[at].op == origin.op

  spec before =
    sorted[..at].count(dropped => dropped.index == origin.index and dropped.op == origin.op)

  claim batch.mentions(origin) > before
}
