// Counts where an operation is while `transform_batches` runs, to show that none goes missing.

part of batch

spec fn mentions_in(entries: [Entry], origin: Origin) -> Int {
  entries.count(entry => entry.comes_from(origin))
}

spec fn mentions_back(steps: [Crossing], origin: Origin) -> Int {
  steps.count(step => step is :of_first(entry) and entry.comes_from(origin))
}

spec fn mentions_forth(steps: [Crossing], origin: Origin) -> Int {
  steps.count(step => step is :of_second(entry) and entry.comes_from(origin))
}

spec fn Entry.comes_from(self, origin: Origin) -> Bool {
  @origin is some(own) and own.index == origin.index and own.op == origin.op
}
