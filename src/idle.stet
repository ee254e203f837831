// Decides when an idle move is dropped as already done. DESIGN.md has an example.
//
// Its value may have got to where it is by its author's other edits, and while one of those can
// still be dropped, it may turn out to be somewhere else. So by rule 16 in NOTES.md, the move is
// done just when its value's place is certain, which is in one of two ways:
// - Its run is `finished`, so that no more commits can come before it.
// - No unconfirmed edit of its author's places a value, as `drop_if_certain` checks.

import ./batch as batches { Batch, Origin, applied_entries, mentions_in, run_of }
import ./note as notes { Note, Noted, is_idle, without_idle }
import ./op { Op }
import ./proof/meaning { applied_all }
import ./proof/node { Node }
import ./swap as swaps

// Returns a batch as it's applied or committed, once it has met all that it's going to.
pub fn finished(take batch: Batch) -> Batch {
  drop_idle(edit batch)
  batch
}

// Drops the idle moves of a batch that may meet more commits, if none of those could change where a
// value is. `earlier` is its author's unconfirmed batch that comes before it, if there is one. A
// later batch mustn't count, since the server has to decide alike without seeing that.
pub fn drop_if_certain(edit batch: Batch, earlier: Batch?) {
  claim if earlier is none { batch.run() == tidied((old batch).run()) }

  if earlier is some(sent) and places_values(sent) { return }
  if not places_values(batch) { drop_idle(edit batch) }
}

fn places_values(batch: Batch) -> Bool {
  batch.entries.any(entry => is_placing(entry.turn.op, entry.turn.note))
}

// Whether an operation gives a value a place that it wouldn't have if the operation were dropped.
fn is_placing(op: Op, note: Note) -> Bool {
  op is :insert(_, _) | :move(_, _) | :set(_, _) and not is_idle(op, note)
}

fn drop_idle(edit batch: Batch) {
  claim batch.run() == without_idle((old batch).run())
  claim every origin: Origin { batch.mentions(origin) == (old batch).mentions(origin) }
  claim every before: Node {
    if applied_all(before, (old batch).op_list()) is some(after) {
      applied_all(before, batch.op_list()) == after
    }
  }

  if not batch.entries.any(entry => is_idle(entry.turn.op, entry.turn.note)) { return }

  entries = replace(edit batch.entries, [])
  for done, entry in entries {
    invariant batch.run() == without_idle(run_of(entries[..done]))
    invariant every origin: Origin {
      batch.mentions(origin) + mentions_in(entries[done..], origin) == (old batch).mentions(origin)
    }

    invariant every before: Node {
      if applied_entries(before, entries[..done]) is some(after) {
        applied_entries(before, batch.entries) == after
      }
    }

    proof swaps.moving_again(entry.turn.op)
    if is_idle(entry.turn.op, entry.turn.note) {
      _ = batch.settle(entry, :dropped(:already_done))
    } else {
      batch.entries.push(entry)
    }
  }
}

// What a submission is left with, while it may still meet more commits.
pub spec fn tidied(run: [Noted]) -> [Noted] {
  if run.any(each => is_placing(each.op, each.note)) { run } else { without_idle(run) }
}
