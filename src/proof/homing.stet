// Why a swap converges, and why a move can always go to the home that it keeps.

part of swap

import ./meaning { applied, applied_transformed }
import ./node { Node }
import ./tree { cut, get, has_vacancy }
import ./view

// Like `applied`, but a move doesn't fit unless its value could go to its home instead.
pub spec fn applied_with_home(before: Node?, op: Op, home: ChildPath?) -> Node? {
  claim result is none or result == applied(before, op)

  place = home else return applied(before, op)
  if op is :move(from, _) and has_vacancy(cut(before, from), place) {
    applied(before, op)
  } else {
    none
  }
}

pub spec fn Swap.first_applied(self, before: Node?) -> Node? {
  match @first {
    :kept(op) => applied_with_home(before, op, @home)
    :repaired(repair, op) => applied_with_home(applied(before, repair), op, @home)
    :dropped(_) => before
  }
}

pub spec fn Swap.second_applied(self, before: Node?) -> Node? {
  (arrival, pause) = @stopover else return applied_transformed(before, @second)
  applied_transformed(applied(applied(before, arrival), pause), @second)
}

pub spec fn Swap.converges(self, before: Node?, first: Op, second: Op) -> Bool {
  merged = @second_applied(applied(before, first))
  merged is not none and merged == @first_applied(applied(before, second))
}

pub spec fn Swap.always_converges(self, first: Op, home: ChildPath?, second: Op) -> Bool {
  every before: Node {
    if applied_with_home(before, first, home) is not none and applied(before, second) is not none {
      @converges(before, first, second)
    }
  }
}

proof fn home_has_room(before: Node, from: ChildPath, home: ChildPath, op: Op) {
  require has_vacancy(cut(before, from), home), applied(before, op) is not none
  require home_after(from, home, op) returns _
  claim if home_after(from, home, op) is some(now) {
    op.path_after(from) is some(source) and has_vacancy(cut(applied(before, op), source), now)
  }

  transform.transform_always_converges(:move(from, home), op)
}

// Two moves of a value come to the same as one.
proof fn stopping_over(before: Node?, from: ChildPath, place: ChildPath, to: ChildPath) {
  require applied(before, :move(from, place)) is not none
  claim applied(applied(before, :move(from, place)), :move(place, to))
    == applied(before, :move(from, to))

  tree.cut_undoes_put(cut(before, from), place, get(before, from))
}

proof fn homing_converges(before: Node, first: Op, home: ChildPath?, second: Op, stops_over: Bool) {
  require applied_with_home(before, first, home) is not none, applied(before, second) is not none
  require swap_with_home(first, home, second, stops_over) returns _
  claim swap_with_home(first, home, second, stops_over).converges(before, first, second)

  transform.transform_always_converges(first, second)
  prove meaning.converges(before, first, second, transform(first, second))
  if first is :move(from, to) {
    spec place = home else from
    tree.put_undoes_cut(before, from)
    if home_after(from, place, second) returns _ { home_has_room(before, from, place, second) }

    // A repair undoes `second`, so the home has the room that it had.
    if transform(first, second).0 is :repaired(repair, _) {
      match second {
        :insert(at, value) => tree.cut_undoes_put(before, at, view.view(value))
        :move(source, target) => stopping_over(before, source, target, source)
        else => {}
      }

      prove applied(applied(before, second), repair) == before
    }

    // Going back by way of the home comes to the same as going straight back.
    stopping_over(applied(before, first), to, place, from)
  }
}

proof fn homing_is_sound(first: Op, home: ChildPath?, second: Op, stops_over: Bool) {
  require swap_with_home(first, home, second, stops_over) returns _

  spec swap = swap_with_home(first, home, second, stops_over)

  claim swap.always_converges(first, home, second) and swap.only_trades(first, false, second)

  prove every before: Node {
    if applied_with_home(before, first, home) is not none and applied(before, second) is not none {
      swap.converges(before, first, second)
    }
  } by {
    homing_converges(before, first, home, second, stops_over)
  }
}

// Any move can be taken back, or replaced by one that leaves the value where it has just been put.
pub proof fn moving_again(op: Op) {
  claim every before: Node {
    if op is :move(from, to) and applied(before, op) is some(after) {
      applied(after, :move(to, from)) == before
        and applied(after, :move(to, to)) == after
        and (from != to or after == before)
    }
  } by {
    if op is :move(from, to) and applied(before, op) is not none {
      tree.put_undoes_cut(before, from)
      stopping_over(before, from, to, from)
    }
  }
}

// A move can go on from where another move of its value has left it.
proof fn taking_over(given_up: Op, op: Op) {
  claim every before: Node {
    if (given_up, op) is (:move(from, place), :move(same, to))
        and same == from
        and applied(before, given_up) is some(after) {
      applied(after, :move(place, to)) == applied(before, op)
    }
  } by {
    if (given_up, op) is (:move(from, place), :move(_, to))
        and applied(before, given_up) is not none {
      stopping_over(before, from, place, to)
    }
  }
}

// Whether a swap is one that `transform_batches` can rely on, both to converge and to end.
pub spec fn Swap.is_sound(self, first: Turn, second: Turn) -> Bool {
  @always_converges(first.op, first.home(), second.op)
    and @only_trades(first.op, first.role is :added, second.op)
}

// A swap only adds repairs in place of an operation that it drops, and only a delete in place of a
// repair that was itself added. That never gets a home.
pub spec fn Swap.only_trades(self, first: Op, is_added: Bool, second: Op) -> Bool {
  is_first_fair = match @first {
    :kept(op) => is_no_heavier(op, first)
    :repaired(_, op) =>
      is_no_heavier(op, first) and @second is :dropped(_) and second is :move(_, _) | :insert(_, _)
    :dropped(_) => true
  }

  is_second_fair = match @second {
    :kept(op) => is_no_heavier(op, second)
    :repaired(repair, op) =>
      is_no_heavier(op, second) and @first is :dropped(_) and (not is_added or repair is :delete(_))
    :dropped(_) => true
  }

  is_first_fair
    and is_second_fair
    and (@stopover is none
      or (@first is :dropped(_) and @second is :repaired(_, _) and not is_added))
    and (@home is none or not is_added)
}

spec fn is_no_heavier(new: Op, op: Op) -> Bool {
  match new {
    :move(_, _) => op is :move(_, _)
    :insert(_, _) => op is :insert(_, _)
    else => true
  }
}
