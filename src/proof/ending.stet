// Why `transform_batches` ends, and what it ends with.

part of batch

// A step of a route, with only what decides how it's transformed.
spec type Leg = back(op: Op, is_repair: Bool) | forth(op: Op)

spec fn leg_of(step: Crossing) -> Leg {
  match step {
    :of_first(entry) => :back(entry.op, entry.origin is none)
    :of_second(entry) => :forth(entry.op)
  }
}

spec fn legs(steps: [Crossing]) -> [Leg] { steps.map(step => leg_of(step)) }

spec fn legs_back(entries: [Entry]) -> [Leg] {
  entries.map(entry => Leg.back(entry.op, entry.origin is none))
}

// The stack of legs that a backward one and a forward one are swapped for.
spec fn swapped(earlier: Op, is_repair: Bool, later: Op) -> [Leg] {
  if is_repair and transform_repair(earlier, later) returns _ {
    as_legs(transform_repair(earlier, later), true)
  } else if not is_repair and transform(earlier, later) returns _ {
    as_legs(transform(earlier, later), false)
  } else {
    []
  }
}

spec fn as_legs(new: (Transformed, Transformed), is_repair: Bool) -> [Leg] {
  back: [Leg] = match new.0 {
    :kept(op) => [:back(op, is_repair)]
    :repaired(repair, op) => [:back(repair, true), :back(op, is_repair)]
    :dropped(_) => []
  }

  forth: [Leg] = match new.1 {
    :kept(op) => [:forth(op)]
    :repaired(repair, op) => [:forth(op), :forth(repair)]
    :dropped(_) => []
  }

  back + forth
}

// A leg only changes sides as a repair that weighs less.
spec fn weight(leg: Leg) -> Int {
  claim result > 0

  match leg {
    :back(_, false) => 4
    :forth(:move(_, _) | :insert(_, _)) => 3
    :back(:move(_, _), true) => 2
    else => 1
  }
}

spec fn load(stack: [Leg]) -> Int {
  claim result >= 0

  stack.sum(leg => weight(leg))
}

proof fn swap_makes_progress(earlier: Op, is_repair: Bool, later: Op) {
  spec new = swapped(earlier, is_repair, later)
  spec before = weight(:back(earlier, is_repair)) + weight(:forth(later))

  claim load(new) < before or (load(new) == before and new is [.., :forth(_)])
}

// Whether the next leg is only going to be stepped over.
spec fn is_stepping_back(ahead: [Leg]) -> Bool { ahead is [.., :back(_, _)] }

// Returns the forward operations that a route ends up with.
spec fn outcome(behind: [Leg], ahead: [Leg]) -> [Op] {
  decreases (
    load(behind) + load(ahead),
    if is_stepping_back(ahead) { ahead.size } else { 0 },
    behind.size,
  )

  next = ahead.last() else return []
  rest = ahead[..ahead.size - 1]
  :forth(later) = next else return outcome(behind + [next], rest)
  if behind.last() is not some(:back(earlier, is_repair)) { return [later] + outcome(behind, rest) }

  proof swap_makes_progress(earlier, is_repair, later)
  outcome(behind[..behind.size - 1], rest + swapped(earlier, is_repair, later))
}

proof fn starting_out(first: [Entry], second: [Entry]) {
  claim if every entry in first { entry.origin is not none } {
    outcome(legs_back(first.reversed()), legs(forward(second)))
      == rebased(ops_of(first), ops_of(second))
  }

  prove legs(forward(second)) == ops_of(second).reversed().map(op => Leg.forth(op))
}
