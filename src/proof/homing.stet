// Why a swap converges, and why a move can always go to the home that it keeps.

part of swap

import ./meaning { applied, applied_transformed }
import ./node { Node }
import ./tree { cut, get, has_vacancy }
import ./view

// Like `applied`, but a move doesn't fit unless its value could go to its home instead.
pub spec fn applied_with_home(before: Node?, op: Op, home: ChildPath?) -> Node? {
  claim result is none or result == applied(before, op)

  place = home else return applied(before, op)
  if op is :move(from, _) and has_vacancy(cut(before, from), place) {
    applied(before, op)
  } else {
    none
  }
}

pub spec fn Swap.first_applied(self, before: Node?) -> Node? {
  match @first {
    :kept(op) => applied_with_home(before, op, @home)
    :repaired(repair, op) => applied_with_home(applied(before, repair), op, @home)
    :dropped(_) => before
  }
}

pub spec fn Swap.second_applied(self, before: Node?) -> Node? {
  (arrival, pause) = @stopover else return applied_transformed(before, @second)
  applied_transformed(applied(applied(before, arrival), pause), @second)
}

pub spec fn Swap.converges(self, before: Node?, first: Op, second: Op) -> Bool {
  merged = @second_applied(applied(before, first))
  merged is not none and merged == @first_applied(applied(before, second))
}

pub spec fn Swap.always_converges(self, first: Op, home: ChildPath?, second: Op) -> Bool {
  every before: Node {
    if applied_with_home(before, first, home) is not none and applied(before, second) is not none {
      @converges(before, first, second)
    }
  }
}

proof fn home_has_room(before: Node, from: ChildPath, home: ChildPath, op: Op) {
  require has_vacancy(cut(before, from), home), applied(before, op) is not none
  require home_after(from, home, op) returns _
  claim if home_after(from, home, op) is some(now) {
    op.path_after(from) is some(source) and has_vacancy(cut(applied(before, op), source), now)
  }

  transform.transform_always_converges(:move(from, home), op)
}

// Two moves of a value come to the same as one.
proof fn stopping_over(before: Node?, from: ChildPath, place: ChildPath, to: ChildPath) {
  require applied(before, :move(from, place)) is not none
  claim applied(applied(before, :move(from, place)), :move(place, to))
    == applied(before, :move(from, to))

  tree.cut_undoes_put(cut(before, from), place, get(before, from))
}

proof fn homing_converges(before: Node, first: Op, home: ChildPath?, second: Op, stops_over: Bool) {
  require applied_with_home(before, first, home) is not none, applied(before, second) is not none
  require swap_with_home(first, home, second, stops_over) returns _
  claim swap_with_home(first, home, second, stops_over).converges(before, first, second)

  transform.transform_always_converges(first, second)
  prove meaning.converges(before, first, second, transform(first, second))
  if first is :move(from, to) {
    spec place = home else from
    tree.put_undoes_cut(before, from)
    if home_after(from, place, second) returns _ { home_has_room(before, from, place, second) }

    // A repair undoes `second`, so the home has the room that it had.
    if transform(first, second).0 is :repaired(repair, _) {
      match second {
        :insert(at, value) => tree.cut_undoes_put(before, at, view.view(value))
        :move(source, target) => stopping_over(before, source, target, source)
        else => {}
      }

      prove applied(applied(before, second), repair) == before
    }

    // Going back by way of the home comes to the same as going straight back.
    stopping_over(applied(before, first), to, place, from)
  }
}

proof fn swap_converges(before: Node, first: Turn, second: Turn) {
  require applied_with_home(before, first.op, first.home) is not none
  require applied(before, second.op) is not none, swap_pair(first, second) returns _
  claim swap_pair(first, second).converges(before, first.op, second.op)

  if first.is_new_repair { return }

  if first.note.is_repair and not second.note.is_repair and is_contest(first.op, second.op) {
    transform.transform_always_converges(second.op, first.op)
  } else {
    homing_converges(before, first.op, first.home, second.op, second.stops_over)
  }
}

pub proof fn swap_always_converges(first: Turn, second: Turn) {
  require swap_pair(first, second) returns _

  spec swap = swap_pair(first, second)

  claim swap.always_converges(first.op, first.home, second.op)

  prove every before: Node {
    if applied_with_home(before, first.op, first.home) is not none
        and applied(before, second.op) is not none {
      swap.converges(before, first.op, second.op)
    }
  } by {
    swap_converges(before, first, second)
  }
}
