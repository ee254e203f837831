// Rewrites two runs of operations that start from the same document, so that each follows the
// other.

part proof/ending, proof/routes

import ./batch as batches {
  Batch, Entry, Origin, applied_entries, applied_with_homes, mentions_in, run_of, turns_of,
}
import ./fate { Fate, fates }
import ./idle { drop_if_certain, finished, tidied }
import ./note { Noted }
import ./op { Op }
import ./swap as swaps { Swap, is_stopover, swap_pair }
import ./turn as turns { Turn }

// Rewrites someone's unconfirmed edits and a commit that they hadn't seen, so that each follows the
// other. If they have an `earlier` batch, the commit has to have been rewritten past that first.
pub fn rebase(edit batch: Batch, edit commit: Batch, earlier: Batch? = none) {
  claim if (old commit).is_as_written() and earlier is none {
    batch.run() == rebased((old commit).run(), (old batch).run())
  }

  transform_batches(edit commit, edit batch)
  drop_if_certain(edit batch, earlier)
}

// Rewrites each of two runs to follow the other, when nothing else is going to come before them.
pub fn transform_runs(first: [Op], second: [Op]) -> (Batch, Batch) {
  claim every before: Node {
    if applied_all(before, first) is some(one) and applied_all(before, second) is some(another) {
      applied_all(one, result.1.op_list()) is some(merged)
        and applied_all(another, result.0.op_list()) == merged
    }
  }

  claim result.0.accounts_for(first) and result.1.accounts_for(second)

  // Values only go back in their old order if the moves that have priority have ids, and an id
  // starts with a revision. These are the only such moves here, so any revision will do.
  var new_first = Batch.of(first, revision: 0), new_second = Batch.of(second)
  transform_batches(edit new_first, edit new_second)
  (finished(new_first), finished(new_second))
}

// Gives each operation of the run without priority its role afresh, as a stopover or else as plain.
// It goes by the operations and their notes alone, since they're all that the server gets. So a
// client forgets whatever roles its last merge left.
fn reset_roles(edit batch: Batch) {
  claim batch.op_list() == (old batch).op_list() and batch.run() == (old batch).run()
  claim every origin: Origin { batch.mentions(origin) == (old batch).mentions(origin) }
  claim every at, entry in batch.entries { entry.turn == later_turn(batch.run(), at) }

  edit entries = batch.entries
  var is_pause = false
  for at in 0..entries.size {
    invariant run_of(entries) == (old batch).run()
    invariant every done in 0..at { entries[done].turn == later_turn((old batch).run(), done) }

    is_arrival = at + 1 < entries.size
      and is_stopover(entries[at].turn.op, entries[at + 1].turn.op, entries[at + 1].turn.note)
    stops_over = is_arrival or is_pause
    is_pause = is_arrival

    // Editing a turn may copy it, and most roles stay the same.
    if (stops_over, entries[at].turn.role) is (true, :stopover) | (false, :plain) { continue }
    entries[at].turn.edit_value(turn => turn.role = if stops_over { :stopover } else { :plain })
  }
}

type Crossing = of_first(Entry) | of_second(Entry)

// Takes two batches that start from the same document, and rewrites each to follow the other. If
// operations compete, those of `first` win.
//
// Think of a route from the end of `first` to the end of `second`, which goes back through one and
// then forward through the other. Each backward step that's followed by a forward one is swapped
// for what they transform to, until the route goes only forward and then only back.
//
// That ends, since a swap only adds steps as repairs, in place of one that it drops: a move of
// `first` may become three repairs of `second`, and each of those a repair of `first`, and that
// only a delete, which is never taken back.
fn transform_batches(edit first: Batch, edit second: Batch) {
  claim converge(old first.entries, old second.entries, first.entries, second.entries)

  // Nothing but the operations and their notes decides what becomes of `second`. So a client that
  // has kept its batch, and a server that makes a new one from a submission, get the same answer.
  claim if (old first).is_as_written() { second.run() == merged(old first.run(), old second.run()) }

  // Each operation is either still there or reported as dropped, as it was written, and just once.
  claim every origin: Origin {
    first.mentions(origin) == (old first).mentions(origin)
      and second.mentions(origin) == (old second).mentions(origin)
  }

  claim terminates

  reset_roles(edit second)
  spec marked = second.entries

  // Both are stacks. `behind` has the backward steps that we've passed, and `ahead` has the rest.
  var behind = turned(replace(edit first.entries, []))
  var ahead = as_steps([], replace(edit second.entries, []))
  spec original = Route { done: [], behind, ahead }
  spec expected = outcome(legs_back(behind), legs(ahead))
  proof starting_out(old first.entries, marked)

  while ahead.pop() is some(crossing) {
    invariant Route { done: second.entries, behind, ahead }.can_replace(original)
    invariant run_of(second.entries) + outcome(legs_back(behind), legs(ahead)) == expected
    invariant first.entries.is_empty() and every origin: Origin {
      first.mentions(origin) + mentions_in(behind, origin) + mentions_back(ahead, origin)
          == (old first).mentions(origin)
        and second.mentions(origin) + mentions_forth(ahead, origin) == (old second).mentions(origin)
    }

    decreases (
      load(legs_back(behind)) + load(legs(ahead)),
      if is_stepping_back(legs(ahead)) { ahead.size } else { 0 },
      behind.size,
    )

    proof any_step(Route { done: second.entries, behind, ahead }, crossing)
    match take crossing {
      :of_first(entry) => behind.push(entry)
      :of_second(later) => if behind.pop() is some(earlier) {
        proof swap_makes_progress(earlier.turn, later.turn)
        ahead.append(cross(edit first, edit second, earlier, later))
      } else {
        second.entries.push(later)
      }
    }
  }

  spec ended = Route { done: second.entries, behind, ahead }
  proof turned_around(old first.entries, marked, ended)
  first.entries = turned(behind)
}

// These move the entries, where `reversed` and `map` would copy each one for every commit.

fn turned(take entries: List<Entry>) -> List<Entry> {
  claim result == (old entries).reversed()

  entries.reverse()
  entries
}

// Returns a stack of steps, which go forward through `forth` and then backward through `back`.
fn as_steps(take back: List<Entry>, take forth: List<Entry>) -> List<Crossing> {
  claim result == backward(old back) + forward(old forth)

  var steps = List<Crossing>()
  steps.reserve(back.size + forth.size)
  for entry in take back { steps.push(:of_first(entry)) }
  while forth.pop() is some(entry) { steps.push(:of_second(entry)) }
  steps
}

// Returns the steps that replace a backward one and the forward one after it, as a stack.
fn cross(
  edit first: Batch,
  edit second: Batch,
  take earlier: Entry,
  take later: Entry,
) -> List<Crossing> {
  claim is_detour(earlier, later, result)
  claim legs(result) == swapped((old earlier).turn, (old later).turn)
  claim first.entries == old first.entries and second.entries == old second.entries
  claim every origin: Origin {
    first.mentions(origin) + mentions_back(result, origin)
        == (old first).mentions(origin) + mentions_in([old earlier], origin)
      and second.mentions(origin) + mentions_forth(result, origin)
        == (old second).mentions(origin) + mentions_in([old later], origin)
  }

  swap = swap_pair(earlier.turn, later.turn)
  spec planned = swap
  (earlier_fate, later_fate) = fates(swap, earlier.turn, later.turn)
  spec (back_fate, forth_fate) = (earlier_fate, later_fate)
  back = first.settle(earlier, earlier_fate)
  forth = second.settle(later, later_fate)

  proof carrying_back((old earlier).turn, planned, back_fate, back)
  proof carrying_forth((old later).turn, planned, forth_fate, forth)
  prove every origin: Origin {
    second.mentions(origin) + mentions_in(forth, origin)
      == (old second).mentions(origin) + mentions_in([old later], origin)
  }

  prove every origin: Origin {
    mentions_forth(backward(back) + forward(forth), origin) == mentions_in(forth, origin)
  }

  proof detour(old earlier, old later, planned, back, forth)
  as_steps(back, forth)
}

// What a submission becomes after a commit.
pub spec fn rebased(commit: [Noted], submission: [Noted]) -> [Noted] {
  opaque
  tidied(merged(commit, submission))
}

// What a run of operations becomes after one that has priority.
spec fn merged(first: [Noted], second: [Noted]) -> [Noted] {
  opaque
  behind = first.reversed().map(each => Leg.back(Turn { op: each.op, note: each.note }))
  outcome(behind, legs_forth(second).reversed())
}

// How many times an operation is among the backward steps, and among the forward ones.

spec fn mentions_back(steps: [Crossing], origin: Origin) -> Int {
  steps.sum(step => if step is :of_first(entry) { entry.mentions(origin) } else { 0 })
}

spec fn mentions_forth(steps: [Crossing], origin: Origin) -> Int {
  steps.sum(step => if step is :of_second(entry) { entry.mentions(origin) } else { 0 })
}
