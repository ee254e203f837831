// Why `transform_batches` converges: each swap leaves a route between the same two documents.

part of merge

import ./meaning { applied, applied_all }
import ./node { Node }

// The state of the loop, as a route that goes forward through `done`, backward through `behind`,
// and then either way through `ahead`, from the top of that stack.
spec data Route { done: List<Entry>, behind: List<Entry>, ahead: List<Crossing> }

spec fn Route.joins(self, start: Node, end: Node) -> Bool {
  corner = applied_entries(start, @done)
  corner is not none and any here: Node {
    applied_stack(here, @behind) == corner and reaches(here, @ahead, end)
  }
}

// Whether this route joins any two documents that the earlier one did.
spec fn Route.can_replace(self, earlier: Route) -> Bool {
  opaque
  every start: Node {
    every end: Node { not earlier.joins(start, end) or @joins(start, end) }
  }
}

// Whether each run's new form fits after the other run, and both give the same tree.
spec fn converge(first: [Entry], second: [Entry], new_first: [Entry], new_second: [Entry]) -> Bool {
  every before: Node {
    if applied_with_homes(before, first) is some(one)
        and applied_entries(before, second) is some(another) {
      applied_entries(one, new_second) is some(merged)
        and applied_with_homes(another, new_first) == merged
    }
  }
}

spec fn applied_stack(before: Node?, stack: [Entry]) -> Node? {
  claim if before is none { result is none }

  top = stack.last() else return before
  applied_stack(top.applied_to(before), stack[..stack.size - 1])
}

// The documents that a stack of steps passes through, also as a stack.
spec data Stops { nodes: List<Node> }

spec fn reaches(here: Node, steps: [Crossing], end: Node) -> Bool {
  opaque
  any stops: Stops { walks(here, steps, stops, end) }
}

spec fn walks(here: Node, steps: [Crossing], stops: Stops, end: Node) -> Bool {
  step = steps.last() else return here == end
  next = stops.nodes.last() else return false
  rest = Stops { nodes: stops.nodes[..stops.nodes.size - 1] }
  is_step(here, step, next) and walks(next, steps[..steps.size - 1], rest, end)
}

spec fn is_step(here: Node, step: Crossing, next: Node) -> Bool {
  match step {
    :of_first(entry) => entry.applied_to(next) == here
    :of_second(entry) => applied(here, entry.turn.op) == next
  }
}

proof fn reaches_by(here: Node, steps: [Crossing], stops: Stops, end: Node) {
  require walks(here, steps, stops, end)
  claim reaches(here, steps, end)
}

proof fn no_steps(here: Node, end: Node) {
  claim reaches(here, [], end) == (here == end)

  if here == end { reaches_by(here, [], Stops { nodes: [] }, end) }
}

proof fn add_step(here: Node, step: Crossing, next: Node, rest: [Crossing], end: Node) {
  require is_step(here, step, next), reaches(next, rest, end)
  claim reaches(here, rest + [step], end)

  prove every stops: Stops {
    if walks(next, rest, stops, end) { reaches(here, rest + [step], end) }
  } by {
    reaches_by(here, rest + [step], Stops { nodes: stops.nodes + [next] }, end)
  }
}

proof fn take_step(here: Node, step: Crossing, rest: [Crossing], end: Node) {
  require reaches(here, rest + [step], end)

  claim any next: Node { is_step(here, step, next) and reaches(next, rest, end) }
}

proof fn add_steps(here: Node, steps: [Crossing], middle: Node, rest: [Crossing], end: Node) {
  require reaches(here, steps, middle), reaches(middle, rest, end)
  claim reaches(here, rest + steps, end)
  decreases steps.size

  if steps.last() is some(step) {
    spec others = steps[..steps.size - 1]
    prove every next: Node {
      if is_step(here, step, next) and reaches(next, others, middle) {
        reaches(here, rest + steps, end)
      }
    } by {
      add_steps(next, others, middle, rest, end)
      add_step(here, step, next, rest + others, end)
    }
  }
}

spec fn backward(entries: [Entry]) -> [Crossing] { entries.map(entry => Crossing.of_first(entry)) }

spec fn forward(entries: [Entry]) -> [Crossing] {
  entries.reversed().map(entry => Crossing.of_second(entry))
}

// A run of operations can be walked either way.

proof fn walking_forward(start: Node, entries: [Entry], end: Node) {
  require applied_entries(start, entries) == end
  claim reaches(start, forward(entries), end)
  decreases entries.size

  if entries.last() is some(last) {
    spec others = entries[..entries.size - 1]
    if applied_entries(start, others) is some(middle) {
      walking_forward(start, others, middle)
      add_step(middle, :of_second(last), end, [], end)
      add_steps(start, forward(others), middle, [:of_second(last)], end)
    }
  } else {
    no_steps(start, end)
  }
}

proof fn walking_back(start: Node, entries: [Entry], end: Node) {
  require applied_with_homes(start, entries) == end
  claim reaches(end, backward(entries), start)
  decreases entries.size

  if entries.last() is some(last) {
    spec others = entries[..entries.size - 1]
    if applied_with_homes(start, others) is some(middle) {
      walking_back(start, others, middle)
      add_step(end, :of_first(last), middle, backward(others), start)
    }
  } else {
    no_steps(start, end)
  }
}

proof fn one_more_entry(start: Node?, entries: [Entry], last: Entry) {
  claim applied_entries(start, entries + [last])
    == applied(applied_entries(start, entries), last.turn.op)
}

proof fn stack_in_order(start: Node?, entries: [Entry]) {
  claim applied_stack(start, entries.reversed()) == applied_with_homes(start, entries)

  if entries.last() is some(last) {
    spec others = entries[..entries.size - 1]
    stack_in_order(start, others)
    bottom_comes_last(start, last, others.reversed())
  }
}

proof fn bottom_comes_last(start: Node?, bottom: Entry, stack: [Entry]) {
  claim applied_stack(start, [bottom] + stack) == bottom.applied_to(applied_stack(start, stack))

  if stack.last() is some(top) {
    bottom_comes_last(top.applied_to(start), bottom, stack[..stack.size - 1])
  }
}

// The three things that the loop can do.

proof fn stepping_back(route: Route, entry: Entry) {
  spec before = Route { ..route, ahead: route.ahead + [:of_first(entry)] }

  claim Route { ..route, behind: route.behind + [entry] }.can_replace(before)

  prove every here: Node {
    every end: Node {
      if reaches(here, before.ahead, end) {
        any next: Node {
          applied_stack(next, route.behind + [entry]) == applied_stack(here, route.behind)
            and reaches(next, route.ahead, end)
        }
      }
    }
  } by {
    take_step(here, :of_first(entry), route.ahead, end)
  }
}

proof fn stepping_forward(done: [Entry], ahead: [Crossing], entry: Entry) {
  spec before = Route { done, behind: [], ahead: ahead + [:of_second(entry)] }
  spec after = Route { done: done + [entry], behind: [], ahead }

  claim after.can_replace(before)

  prove every start: Node {
    every end: Node {
      if before.joins(start, end) { after.joins(start, end) }
    }
  } by {
    one_more_entry(start, done, entry)
    if applied_entries(start, done) is some(here) { take_step(here, :of_second(entry), ahead, end) }
  }
}

// Whether these steps lead from the result of one entry to that of another, on any document.
spec fn is_detour(earlier: Entry, later: Entry, steps: [Crossing]) -> Bool {
  opaque
  every here: Node {
    if earlier.applied_to(here) is some(one) and applied(here, later.turn.op) is some(another) {
      reaches(one, steps, another)
    }
  }
}

// Whether these entries do what a swap says.
spec fn carry_out(swap: Swap, new_earlier: [Entry], new_later: [Entry]) -> Bool {
  every before: Node {
    (swap.first_applied(before) is none
        or applied_with_homes(before, new_earlier) == swap.first_applied(before))
      and (swap.second_applied(before) is none
        or applied_entries(before, new_later) == swap.second_applied(before))
  }
}

proof fn carrying_back(turn: Turn, swap: Swap, fate: Fate, entries: [Entry]) {
  require fate.is_true_to(turn, swap.first, swap.home, none), turns_of(entries) == fate.turns()
  claim every before: Node {
    swap.first_applied(before) is none
      or applied_with_homes(before, entries) == swap.first_applied(before)
  }
}

proof fn carrying_forth(turn: Turn, swap: Swap, fate: Fate, entries: [Entry]) {
  require fate.is_true_to(turn, swap.second, none, swap.stopover), turns_of(entries) == fate.turns()
  require swap.stopover is none or swap.second is :repaired(_, _)
  claim every before: Node {
    swap.second_applied(before) is none
      or applied_entries(before, entries) == swap.second_applied(before)
  }
}

proof fn detour(
  earlier: Entry,
  later: Entry,
  swap: Swap,
  new_earlier: [Entry],
  new_later: [Entry],
) {
  require swap.always_converges(earlier.turn.op, earlier.turn.home(), later.turn.op)
  require carry_out(swap, new_earlier, new_later)

  spec steps = backward(new_earlier) + forward(new_later)

  claim is_detour(earlier, later, steps)

  prove every here: Node {
    if earlier.applied_to(here) is some(one) and applied(here, later.turn.op) is some(another) {
      reaches(one, steps, another)
    }
  } by {
    if earlier.applied_to(here) is some(one)
        and applied(here, later.turn.op) is some(another)
        and applied_entries(one, new_later) is some(merged) {
      walking_forward(one, new_later, merged)
      walking_back(another, new_earlier, merged)
      add_steps(one, forward(new_later), merged, backward(new_earlier), another)
    }
  }
}

proof fn swapping(route: Route, earlier: Entry, later: Entry, steps: [Crossing]) {
  require is_detour(earlier, later, steps)

  spec before = Route {
    ..route,
    behind: route.behind + [earlier],
    ahead: route.ahead + [:of_second(later)],
  }

  claim Route { ..route, ahead: route.ahead + steps }.can_replace(before)

  prove every here: Node {
    every end: Node {
      if reaches(here, before.ahead, end) and earlier.applied_to(here) is some(one) {
        reaches(one, route.ahead + steps, end)
      }
    }
  } by {
    if earlier.applied_to(here) is some(one) and applied(here, later.turn.op) is some(another) {
      add_steps(one, steps, another, route.ahead, end)
    }
  }
}

// What may come of a route once its next step has been popped.
proof fn any_step(route: Route, step: Crossing) {
  spec before = Route { ..route, ahead: route.ahead + [step] }
  spec others = route.behind[..max(route.behind.size - 1, 0)]

  claim match step {
    :of_first(entry) => Route { ..route, behind: route.behind + [entry] }.can_replace(before)
    :of_second(later) => if route.behind.last() is some(earlier) {
      every steps: List<Crossing> {
        if is_detour(earlier, later, steps) {
          Route { ..route, behind: others, ahead: route.ahead + steps }.can_replace(before)
        }
      }
    } else {
      Route { ..route, done: route.done + [later] }.can_replace(before)
    }
  }

  match step {
    :of_first(entry) => stepping_back(route, entry)
    :of_second(later) => if route.behind.last() is some(earlier) {
      prove route.behind == others + [earlier]
      prove every steps: List<Crossing> {
        if is_detour(earlier, later, steps) {
          Route { ..route, behind: others, ahead: route.ahead + steps }.can_replace(before)
        }
      } by {
        swapping(Route { ..route, behind: others }, earlier, later, steps)
      }
    } else {
      stepping_forward(route.done, route.ahead, later)
    }
  }
}

// A route that has been turned around gives the two batches' new forms.
proof fn turned_around(first: [Entry], second: [Entry], route: Route) {
  require route.ahead.size == 0
  require route.can_replace(Route { done: [], behind: first.reversed(), ahead: forward(second) })

  claim converge(first, second, route.behind.reversed(), route.done)

  prove every here: Node {
    if applied_with_homes(here, first) is some(start)
        and applied_entries(here, second) is some(end) {
      applied_entries(start, route.done) is some(merged)
        and applied_stack(end, route.behind) == merged
    }
  } by {
    if applied_with_homes(here, first) is some(start)
        and applied_entries(here, second) is some(end) {
      walking_forward(here, second, end)
      stack_in_order(here, first)
      prove Route { done: [], behind: first.reversed(), ahead: forward(second) }.joins(start, end)
      prove route.joins(start, end)
    }
  }
}
