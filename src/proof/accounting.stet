// Counts where an operation is while `transform_batches` runs, to show that none goes missing.

part of batch

spec fn mentions_in(entries: [Entry], origin: Origin) -> Int {
  entries.sum(entry => entry.mentions(origin))
}

spec fn mentions_back(steps: [Crossing], origin: Origin) -> Int {
  steps.sum(step => if step is :of_first(entry) { entry.mentions(origin) } else { 0 })
}

spec fn mentions_forth(steps: [Crossing], origin: Origin) -> Int {
  steps.sum(step => if step is :of_second(entry) { entry.mentions(origin) } else { 0 })
}

spec fn Entry.mentions(self, origin: Origin) -> Int {
  @origins.count(own => own.index == origin.index and own.op == origin.op)
}

// Whether a report has only operations of this run, each once and in order.
spec fn are_listed_once(report: [Dropped], ops: [Op]) -> Bool {
  every at, dropped in report {
    ops.get(dropped.index) == dropped.op
      and every earlier in 0..at { report[earlier].index < dropped.index }
  }
}

proof fn dropped_once(batch: Batch, sorted: [Dropped], ops: [Op]) {
  require batch.accounts_for(ops), is_permutation(sorted, batch.dropped)
  require every later in 0..sorted.size {
    every earlier in 0..later { sorted[earlier].index <= sorted[later].index }
  }

  claim are_listed_once(sorted, ops)

  prove every at in 0..sorted.size {
    ops.get(sorted[at].index) == sorted[at].op
      and not sorted[..at].any(
        other => other.index == sorted[at].index and other.op == sorted[at].op
      )
  } by {
    counted_once(batch, sorted, at, Origin { index: sorted[at].index, op: sorted[at].op })
  }
}

proof fn counted_once(batch: Batch, sorted: [Dropped], at: Int, origin: Origin) {
  require is_permutation(sorted, batch.dropped), 0 <= at < sorted.size
  require sorted[at].index == origin.index, sorted[at].op == origin.op

  spec before =
    sorted[..at].count(dropped => dropped.index == origin.index and dropped.op == origin.op)

  claim batch.mentions(origin) > before
}
