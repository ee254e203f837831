// Why `transform_batches` ends, and what it ends with.

part of merge

// A step of a route, with only what decides how it's transformed.
spec type Leg = back(Turn) | forth(Turn)

spec fn leg_of(step: Crossing) -> Leg {
  match step {
    :of_first(entry) => :back(entry.turn)
    :of_second(entry) => :forth(entry.turn)
  }
}

spec fn legs(steps: [Crossing]) -> [Leg] { steps.map(step => leg_of(step)) }

spec fn legs_back(entries: [Entry]) -> [Leg] { entries.map(entry => Leg.back(entry.turn)) }

spec fn legs_forth(run: [Noted]) -> [Leg] {
  range_list(0, run.size).map(at => Leg.forth(later_turn(run, at)))
}

// How an operation of the run without priority starts out.
spec fn later_turn(run: [Noted], at: Int) -> Turn {
  require 0 <= at < run.size

  stops_over = (at > 0 and is_stopover(run[at - 1].op, run[at].op, run[at].note))
    or (at + 1 < run.size and is_stopover(run[at].op, run[at + 1].op, run[at + 1].note))
  Turn { op: run[at].op, note: run[at].note, role: if stops_over { :stopover } else { :plain } }
}

// The stack of legs that a backward one and a forward one are swapped for.
spec fn swapped(earlier: Turn, later: Turn) -> [Leg] {
  if not (swap_pair(earlier, later) returns _) { return [] }

  swap = swap_pair(earlier, later)
  if not (fates(swap, earlier, later) returns _) { return [] }

  (back, forth) = fates(swap, earlier, later)
  as_legs(back, forth)
}

spec fn as_legs(back: Fate, forth: Fate) -> [Leg] {
  back.turns().map(turn => Leg.back(turn)) + forth.turns().reversed().map(turn => Leg.forth(turn))
}

// A leg only changes sides as repairs that weigh less.
spec fn weight(leg: Leg) -> Int {
  claim result > 0

  match leg {
    :back(turn) if turn.role is not :added => 10
    :forth(turn) if turn.op is :move(_, _) | :insert(_, _) => 3
    :back(turn) if turn.op is :move(_, _) => 2
    else => 1
  }
}

spec fn load(stack: [Leg]) -> Int {
  claim result >= 0

  stack.sum(leg => weight(leg))
}

proof fn swap_makes_progress(earlier: Turn, later: Turn) {
  spec new = swapped(earlier, later)
  spec before = weight(:back(earlier)) + weight(:forth(later))

  claim load(new) < before or (load(new) == before and new is [.., :forth(_)])

  if swap_pair(earlier, later) returns _ {
    spec swap = swap_pair(earlier, later)
    if fates(swap, earlier, later) returns _ {
      spec (back, forth) = fates(swap, earlier, later)
      trading_down(earlier, later, swap, back, forth)
    }
  }
}

proof fn trading_down(earlier: Turn, later: Turn, swap: Swap, back: Fate, forth: Fate) {
  require swap.only_trades(earlier.op, earlier.role is :added, later.op)
  require back.is_true_to(earlier, swap.first, swap.home, none)
  require forth.is_true_to(later, swap.second, none, swap.stopover)

  spec new = as_legs(back, forth)
  spec before = weight(:back(earlier)) + weight(:forth(later))

  claim load(new) < before or (load(new) == before and new is [.., :forth(_)])
}

// Whether the next leg is only going to be stepped over.
spec fn is_stepping_back(ahead: [Leg]) -> Bool { ahead is [.., :back(_)] }

// Returns the forward operations that a route ends up with.
spec fn outcome(behind: [Leg], ahead: [Leg]) -> [Noted] {
  decreases (
    load(behind) + load(ahead),
    if is_stepping_back(ahead) { ahead.size } else { 0 },
    behind.size,
  )

  next = ahead.last() else return []
  rest = ahead[..ahead.size - 1]
  :forth(later) = next else return outcome(behind + [next], rest)
  if behind.last() is not some(:back(earlier)) {
    return [Noted { op: later.op, note: later.note }] + outcome(behind, rest)
  }

  proof swap_makes_progress(earlier, later)
  outcome(behind[..behind.size - 1], rest + swapped(earlier, later))
}

proof fn starting_out(first: [Entry], second: [Entry]) {
  require every at, entry in second { entry.turn == later_turn(run_of(second), at) }
  claim if every entry in first {
    entry.turn == Turn { op: entry.turn.op, note: entry.turn.note }
  } {
    outcome(legs_back(first.reversed()), legs(forward(second)))
      == merged(run_of(first), run_of(second))
  }

  prove legs(forward(second)) == legs_forth(run_of(second)).reversed()
}
