// Why `transform_batches` ends, and what it ends with.

part of batch

// A step of a route, with only what decides how it's transformed.
spec type Leg = back(op: Op, is_repair: Bool, home: ChildPath?) | forth(op: Op, stops_over: Bool)

spec fn leg_of(step: Crossing) -> Leg {
  match step {
    :of_first(entry) => :back(entry.op, entry.is_repair(), entry.home)
    :of_second(entry) => :forth(entry.op, entry.stops_over)
  }
}

spec fn legs(steps: [Crossing]) -> [Leg] { steps.map(step => leg_of(step)) }

spec fn legs_back(entries: [Entry]) -> [Leg] {
  entries.map(entry => Leg.back(entry.op, entry.is_repair(), entry.home))
}

spec fn legs_forth(ops: [Op]) -> [Leg] {
  range_list(0, ops.size).map(at => Leg.forth(ops[at], is_in_stopover(ops, at)))
}

spec fn is_in_stopover(ops: [Op], at: Int) -> Bool {
  is_stopover(ops.get(at - 1), ops.get(at)) or is_stopover(ops.get(at), ops.get(at + 1))
}

// The stack of legs that a backward one and a forward one are swapped for.
spec fn swapped(
  earlier: Op,
  is_repair: Bool,
  home: ChildPath?,
  later: Op,
  stops_over: Bool,
) -> [Leg] {
  if swap_pair(earlier, is_repair, home, later, stops_over) returns _ {
    as_legs(swap_pair(earlier, is_repair, home, later, stops_over), is_repair, stops_over)
  } else {
    []
  }
}

spec fn as_legs(swap: Swap, is_repair: Bool, stops_over: Bool) -> [Leg] {
  back: [Leg] = match swap.first {
    :kept(op) => [:back(op, is_repair, swap.home)]
    :repaired(repair, op) => [:back(repair, true, none), :back(op, is_repair, swap.home)]
    :dropped(_) => []
  }

  forth: [Leg] = match swap.second {
    :kept(op) => [:forth(op, stops_over)]
    :repaired(repair, op) => [:forth(op, stops_over), :forth(repair, false)]
    :dropped(_) => []
  }

  (arrival, pause) = swap.stopover else return back + forth
  back + forth + [:forth(pause, true), :forth(arrival, true)]
}

// A leg only changes sides as repairs that weigh less.
spec fn weight(leg: Leg) -> Int {
  claim result > 0

  match leg {
    :back(_, false, _) => 10
    :forth(:move(_, _) | :insert(_, _), _) => 3
    :back(:move(_, _), true, _) => 2
    else => 1
  }
}

spec fn load(stack: [Leg]) -> Int {
  claim result >= 0

  stack.sum(leg => weight(leg))
}

proof fn swap_makes_progress(
  earlier: Op,
  is_repair: Bool,
  home: ChildPath?,
  later: Op,
  stops_over: Bool,
) {
  spec new = swapped(earlier, is_repair, home, later, stops_over)
  spec before = weight(:back(earlier, is_repair, home)) + weight(:forth(later, stops_over))

  claim load(new) < before or (load(new) == before and new is [.., :forth(_, _)])
}

// Whether the next leg is only going to be stepped over.
spec fn is_stepping_back(ahead: [Leg]) -> Bool { ahead is [.., :back(_, _, _)] }

// Returns the forward operations that a route ends up with.
spec fn outcome(behind: [Leg], ahead: [Leg]) -> [Op] {
  decreases (
    load(behind) + load(ahead),
    if is_stepping_back(ahead) { ahead.size } else { 0 },
    behind.size,
  )

  next = ahead.last() else return []
  rest = ahead[..ahead.size - 1]
  :forth(later, stops_over) = next else return outcome(behind + [next], rest)
  if behind.last() is not some(:back(earlier, is_repair, home)) {
    return [later] + outcome(behind, rest)
  }

  proof swap_makes_progress(earlier, is_repair, home, later, stops_over)
  outcome(behind[..behind.size - 1], rest + swapped(earlier, is_repair, home, later, stops_over))
}

proof fn starting_out(first: [Entry], second: [Entry]) {
  require every at, entry in second { entry.stops_over == is_in_stopover(ops_of(second), at) }
  claim if every entry in first { not entry.is_repair() and entry.home is none } {
    outcome(legs_back(first.reversed()), legs(forward(second)))
      == rebased(ops_of(first), ops_of(second))
  }

  prove legs(forward(second)) == legs_forth(ops_of(second)).reversed()
}
