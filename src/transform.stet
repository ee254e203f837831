// Rewrites two operations that were made on the same document, so that each can follow the other.

part proof/converging, proof/landing, proof/rearranging

import ./op { Op }
import ./proof/intent { is_faithful, is_faithful_repair }
import ./proof/merging
import ./path { Path, Step, after_insert, after_remove, indexes_in_list, is_below, is_within }
import ./splice { Splice, as_size }

// What's left of an operation once a concurrent one has happened.
pub type Transformed =
  | kept(Op)
  // The other operation was dropped, but has already been applied here. The repair comes first, and
  // clears up what it did.
  | repaired(repair: Op, op: Op)
  | dropped(Reason)

pub type Reason =
  // The value was deleted, or it was part of what a set overwrote.
  | target_gone
  // The list or the map that the value was going into was deleted or overwritten.
  | destination_gone
  // The two can't both happen, and the other one has priority.
  | outranked
  // The other operation did just the same, or this splice only removes what that one removed.
  | already_done

// Returns the operations to apply, in order.
pub fn Transformed.ops(self) -> List<Op> {
  match self {
    :kept(op) => [op]
    :repaired(repair, op) => [repair, op]
    :dropped(_) => []
  }
}

// Returns `first` as it should be applied after `second`, and `second` as it should be applied
// after `first`. If they compete, `first` wins.
pub fn transform(first: Op, second: Op) -> (Transformed, Transformed) {
  claim is_faithful(first, second, result.0, result.1)
  claim is_faithful(second, first, result.1, result.0)
  claim result.0 is not :dropped(:outranked)
  claim if first != second { result is not (:dropped(_), :dropped(_)) }

  // Only an index or a position near 2^56, which no document has, can overflow as it's shifted.
  claim never panics except [after_insert, as_size, "deep values"]

  if first == second and not adds_up(first) {
    (:dropped(:already_done), :dropped(:already_done))
  } else if why_stranded(first, second) is some(reason) {
    (:dropped(reason), erase_after(second, first, reason))
  } else if why_stranded(second, first) is some(reason) {
    (erase_after(first, second, reason), :dropped(reason))
  } else if compete(first, second) {
    proof if first.is_possible() and second.is_possible() { competitors_are_rivals(first, second) }
    (overrule(first, second), :dropped(:outranked))
  } else if (first, second) is (:splice(at, one), :splice(same, another)) and same == at {
    proof merging.both_redundant(one, another)
    (splice_after(at, one, another, true), splice_after(at, another, one, false))
  } else {
    is_ahead = position_in_list(first) <= position_in_list(second)
    (:kept(adjusted(first, second, is_ahead)), :kept(adjusted(second, first, not is_ahead)))
  }
}

// Like `transform`, when the operation that has priority is a repair that mustn't be taken back.
pub fn transform_repair(repair: Op, other: Op) -> (Transformed, Transformed) {
  // With its helpers, this is too long for other proofs to look inside, so it claims all they need.
  claim every document: Node {
    if applied(document, repair) is not none and applied(document, other) is not none {
      converges(document, repair, other, result)
    }
  } by {
    if transform(repair, other) returns _ { transform_converges(document, repair, other) }
    if repair is :move(from, to) and why_stranded(repair, other) is some(:destination_gone) {
      deletion_converges(document, from, to, other)
    }
  }

  claim is_faithful_repair(repair, other, result.0, result.1)
  claim result.1 is not :repaired(:move(_, _), _)
  claim never panics except [after_insert, as_size, "deep values"]

  if repair is :move(from, _) and why_stranded(repair, other) is some(:destination_gone) {
    // The place that it came from is gone too, so the value goes with that. Taking this move back
    // in turn would send the value to and fro forever.
    (:kept(:delete(new_target(from, other))), :kept(adjusted(other, repair, false)))
  } else {
    transform(repair, other)
  }
}

// Whether two people who both do this expect it to happen twice.
fn adds_up(op: Op) -> Bool {
  match op {
    :insert(at, _) => at is [.., :index(_)]
    :increment(_, _) => true
    :splice(_, splice) => splice.removed.is_empty()
    :delete(_) | :move(_, _) | :set(_, _) => false
  }
}

// Says why `op` can't happen, if `other` erases something that it needs.
fn why_stranded(op: Op, other: Op) -> Reason? {
  erased = try erased_path(other)
  is_target_gone = match op {
    :insert(_, _) => false
    :delete(at) | :move(at, _) => other.path_after(at) is none
    :set(at, _) => other.path_after(at) is none
    :increment(at, _) | :splice(at, _) => is_within(at, erased)
  }

  if is_target_gone {
    :target_gone
  } else if landing(op, erased) is some(:inside(_)) {
    :destination_gone
  } else {
    none
  }
}

// Rewrites a delete or a set for a document that already has an operation which it stranded. It
// erases all that its author saw, even what has been moved out since, and none of what was moved
// in.
fn erase_after(eraser: Op, stranded: Op, reason: Reason) -> Transformed {
  :move(from, to) = stranded else return :kept(eraser)
  if reason is :destination_gone {
    :repaired(:move(to, from), eraser)
  } else if eraser == :delete(from) {
    :kept(:delete(to))
  } else if landing(stranded, erased_path(eraser)) is some(:inside(_)) {
    :kept(eraser)
  } else {
    :repaired(:delete(to), eraser)
  }
}

// Whether only one of two operations can happen, though neither strands the other.
fn compete(first: Op, second: Op) -> Bool {
  match (first, second) {
    (:set(one, _), :set(another, _)) => one == another
    (:move(one, _), :move(another, _)) if one == another => true
    else => match (landing(first, lifted_path(second)), landing(second, lifted_path(first))) {
      // Each value would end up inside the other, and both would drop out of the document.
      (some(:inside(_)), some(:inside(_))) => true
      (some(:outside(one)), some(:outside(another))) => one == another and one is [.., :key(_)]
      else => false
    }
  }
}

// Rewrites the winner of a competition for a document that already has the loser.
fn overrule(winner: Op, loser: Op) -> Transformed {
  match loser {
    :move(from, to) => if winner is :move(same, wanted) and same == from {
      :kept(:move(to, wanted))
    } else {
      :repaired(:move(to, from), winner)
    }
    :insert(at, _) => :repaired(:delete(at), winner)
    :delete(_) | :set(_, _) | :increment(_, _) | :splice(_, _) => :kept(winner)
  }
}

// Rewrites one of two splices of the text at a path.
fn splice_after(at: Path, splice: Splice, other: Splice, is_ahead: Bool) -> Transformed {
  rest = splice.after(other, is_ahead)
  proof merging.nothing_left(splice, other, rest)
  if splice.only_removes() and rest.removed.is_empty() {
    :dropped(:already_done)
  } else {
    :kept(:splice(at, Frozen.of(rest)))
  }
}

// Rewrites the paths of an operation that doesn't conflict with the other. If both put a value
// between the same two items, `is_ahead` says whether this one's comes first.
inline fn adjusted(op: Op, other: Op, is_ahead: Bool) -> Op {
  match op {
    :insert(_, value) => :insert(new_destination(op, other, is_ahead), value)
    :delete(at) => :delete(new_target(at, other))
    :move(from, _) => :move(new_target(from, other), new_destination(op, other, is_ahead))
    :set(at, value) => :set(new_target(at, other), value)
    :increment(at, amount) => :increment(new_target(at, other), amount)
    :splice(at, splice) => :splice(new_target(at, other), splice)
  }
}

fn new_target(target: [Step], other: Op) -> Path {
  other.path_after(target) else panic("an operation whose target is gone is dropped")
}

fn new_destination(op: Op, other: Op, is_ahead: Bool) -> Path {
  match (landing(op, lifted_path(other)), landing(other, lifted_path(op))) {
    (some(:outside(own)), some(:outside(theirs))) => {
      if own == theirs and is_ahead { own } else { after_insert(own, theirs) }
    }
    (some(:outside(own)), _) => own
    (some(:inside(rest)), some(:outside(theirs))) => theirs + rest
    else => panic("an operation whose destination is gone is dropped")
  }
}

// Two moves each give their destination for a document that lacks their own value, so those paths
// can't be compared. A Landing gives it for one that lacks both values. The destination is then
// either inside the other value, with a path from there, or outside, in what's left.
type Landing = inside(Path) | outside(Path)

// Returns where an insert or a move puts its value, if the value at `lifted` is taken out as well.
fn landing(op: Op, lifted: Path?) -> Landing? {
  match op {
    :insert(at, _) => landing_at(at, lifted)
    :move(from, to) => if lifted is some(other) and not is_within(other, from) {
      landing_at(to, after_remove(other, from))
    } else {
      :outside(to)
    }
    :delete(_) | :set(_, _) | :increment(_, _) | :splice(_, _) => none
  }
}

fn landing_at(destination: Path, lifted: Path?) -> Landing {
  other = lifted else return :outside(destination)
  if is_below(destination, other) {
    :inside(destination[other.size..])
  } else {
    :outside(after_remove(destination, other))
  }
}

// Returns where in its list an operation puts its value, for comparing with another that lands in
// the same gap once both values are lifted. This counts in the list as both authors saw it, where
// gap n is at 2n, and item n at 2n + 1. So if both swap the same two items, those do swap.
fn position_in_list(op: Op) -> Int {
  match op {
    :insert([.., :index(index)], _) => 2 * index
    :move(from, to) if to is [.., :index(index)] => {
      if from.size == to.size and indexes_in_list(to, from) is some((_, old_index)) {
        2 * index + (index - old_index).sign() + 1
      } else {
        2 * index
      }
    }
    else => 0
  }
}

// Returns the path of the value that an operation takes out of its list or its map.
fn lifted_path(op: Op) -> Path? {
  match op {
    :delete(at) | :move(at, _) => at
    :insert(_, _) | :set(_, _) | :increment(_, _) | :splice(_, _) => none
  }
}

// Returns the path of the value that an operation throws away.
pub fn erased_path(op: Op) -> Path? {
  match op {
    :delete(at) => at
    :set(at, _) => at
    :insert(_, _) | :move(_, _) | :increment(_, _) | :splice(_, _) => none
  }
}
