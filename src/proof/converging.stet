// Why the two orders agree, for each kind of answer that `transform` gives.

part of transform

import ./letters
import ./meaning { spliced, text_of }
import ./merging { with_both }

// Two trees differ only in the node at this path.
spec fn is_same_outside(one: Node?, another: Node?, path: [Step]) -> Bool {
  get(one, path) is not none
    and get(another, path) is not none
    and cut(one, path) == cut(another, path)
}

proof fn put_below(tree: Node?, at: [Step], new: Node?, outer: [Step]) {
  require is_below(at, outer), put(tree, at, new) is not none
  claim is_same_outside(tree, put(tree, at, new), outer)

  spec rest = at[outer.size..]
  trees.get_in_stages(tree, outer, rest)
  if outer.size > 0 {
    trees.put_undoes_cut(tree, outer)
    trees.put_inside(cut(tree, outer), outer, get(tree, outer), rest, new)
    trees.cut_undoes_put(cut(tree, outer), outer, put(get(tree, outer), rest, new))
  }
}

proof fn cut_below(tree: Node?, at: [Step], outer: [Step]) {
  require is_below(at, outer), cut(tree, at) is not none
  claim is_same_outside(tree, cut(tree, at), outer)

  trees.put_undoes_cut(tree, at)
  put_below(cut(tree, at), at, get(tree, at), outer)
}

proof fn overwrite_within(tree: Node?, at: [Step], new: Node?, outer: [Step]) {
  require is_within(at, outer), overwrite(tree, at, new) is not none
  claim is_same_outside(tree, overwrite(tree, at, new), outer)

  // An overwrite further down is a removal and an insertion, which are both below `outer`.
  if at == outer {
    trees.overwriting(tree, at, new)
  } else {
    cut_below(tree, at, outer)
    put_below(cut(tree, at), at, new, outer)
  }
}

// A move can be taken back, redirected, or finished off by a delete.
proof fn after_move(document: Node?, from: [Step], to: [Step]) {
  spec moved = put(cut(document, from), to, get(document, from))

  require moved is not none

  claim cut(moved, to) == cut(document, from) and get(moved, to) == get(document, from)
  claim put(cut(moved, to), from, get(moved, to)) == document

  trees.cut_undoes_put(cut(document, from), to, get(document, from))
  trees.put_undoes_cut(document, from)
}

// Whether `rewritten`, applied after `other`, gives what `op` would have given by itself.
spec fn prevails(document: Node?, op: Op, other: Op, rewritten: Transformed) -> Bool {
  meaning.applied_transformed(applied(document, other), rewritten) == applied(document, op)
}

proof fn eraser_prevails(document: Node?, eraser: Op, stranded: Op, reason: Reason) {
  require applied(document, eraser) is not none, applied(document, stranded) is not none
  require eraser != stranded, why_stranded(stranded, eraser) returns _
  require why_stranded(stranded, eraser) == reason
  claim prevails(document, eraser, stranded, erase_after(eraser, stranded, reason))

  // Once any repair is made, what's left of the stranded operation is all in the erased value.
  if erased_path(eraser) is some(erased) {
    match stranded {
      :insert(at, value) => put_below(document, at, view(value), erased)
      :delete(at) => cut_below(document, at, erased)
      :set(at, value) => overwrite_within(document, at, view(value), erased)
      :increment(at, _) | :splice(at, _) =>
        overwrite_within(document, at, written(get(document, at), stranded), erased)
      :move(from, to) => {
        after_move(document, from, to)
        if is_below(from, erased) {
          cut_below(document, from, erased)
          if is_below(to, erased) {
            put_below(cut(document, from), to, get(document, from), erased)
          }
        }
      }
    }
  }
}

proof fn winner_prevails(document: Node?, winner: Op, loser: Op) {
  require applied(document, winner) is not none, applied(document, loser) is not none
  require compete(winner, loser)
  claim prevails(document, winner, loser, overrule(winner, loser))

  // The winner takes back, redirects or overwrites whatever the loser did.
  match loser {
    :insert(at, value) => trees.cut_undoes_put(document, at, view(value))
    :move(from, to) => after_move(document, from, to)
    :set(at, value) => trees.overwriting(document, at, view(value))
    else => {}
  }
}

// Whether there's an integer or a text at a path.
spec fn is_leaf(tree: Node?, at: [Step]) -> Bool {
  get(tree, at)?.kind is some(:integer(_) | :text(_))
}

proof fn leaf_is_empty(tree: Node?, at: [Step], path: [Step]) {
  require is_leaf(tree, at)
  claim if is_below(path, at) { get(tree, path) is none and not has_vacancy(tree, path) }

  if is_below(path, at) { trees.get_in_stages(tree, at, path[at.size..]) }
}

// Only another write can change an integer or a text, as there's nothing inside it.
proof fn leaf_is_left_alone(document: Node?, at: [Step], other: Op, followed: [Step]) {
  require is_leaf(document, at), applied(document, other) is not none
  require other.path_after(at) returns _, other.path_after(at) == followed
  claim if changes_contents(other, at, followed) {
    other is :set(same, _) | :increment(same, _) | :splice(same, _) and same == at
  }

  match other {
    :insert(path, _) | :delete(path) => leaf_is_empty(document, at, path)
    :set(path, _) | :increment(path, _) | :splice(path, _) => leaf_is_empty(document, at, path)
    :move(from, to) => {
      leaf_is_empty(document, at, from)
      if not is_within(at, from) {
        following.beside_cut(document, from, at, document)
        leaf_is_empty(cut(document, from), after_remove(at, from), to)
      }
    }
  }
}

spec fn share_a_text(a: Op, b: Op) -> Bool {
  (a, b) is (:splice(at, _), :splice(same, _)) and same == at
}

// Applies `other`, and then what `own` becomes.
pub proof fn splice_follows_splice(
  document: Node?,
  at: Path,
  own: Splice,
  other: Splice,
  is_ahead: Bool,
) {
  spec text = get(document, at)
  spec changed = overwrite(document, at, spliced(text, other))

  require spliced(text, own) is not none, spliced(text, other) is not none
  require splice_after(at, own, other, is_ahead) returns _

  spec chars = meaning.chars_of(text) else []
  spec merged = if is_ahead { with_both(chars, own, other) } else { with_both(chars, other, own) }

  claim meaning.applied_transformed(changed, splice_after(at, own, other, is_ahead))
    == overwrite(document, at, text_of(merged))

  spec rest = own.after(other, is_ahead)
  merging.both_happen(chars, own, other, is_ahead, rest)
  trees.overwriting(document, at, spliced(text, other))
  if rest.added.is_empty() and rest.removed.is_empty() {
    letters.outside_stretches(letters.with_splice(chars, other), rest)
  }
}

proof fn write_commutes(document: Node?, write: Op, other: Op, is_ahead: Bool) {
  require applied(document, write) is not none, applied(document, other) is not none
  require is_write(write), is_independent(write, other), not share_a_text(write, other)
  require adjusted(write, other, is_ahead) returns _, adjusted(other, write, not is_ahead) returns _

  spec merged = applied(applied(document, write), adjusted(other, write, not is_ahead))

  claim merged is not none
    and merged == applied(applied(document, other), adjusted(write, other, is_ahead))

  prove adjusted(other, write, not is_ahead) == other
  if write is :set(at, value) {
    following.follows(document, other, at, new_target(at, other), view(value))
    trees.overwriting(applied(document, other), new_target(at, other), view(value))
  } else if write is :increment(at, _) | :splice(at, _) {
    spec total = written(get(document, at), write)
    if other is :increment(same, more) and same == at {
      trees.overwriting(document, at, total)
      trees.overwriting(document, at, plus(get(document, at), more))
      trees.overwriting(document, at, plus(total, more))
    } else {
      leaf_is_left_alone(document, at, other, new_target(at, other))
      following.follows(document, other, at, new_target(at, other), total)
      trees.overwriting(applied(document, other), new_target(at, other), total)
    }
  }
}

proof fn transform_converges(document: Node?, first: Op, second: Op) {
  require applied(document, first) is not none, applied(document, second) is not none
  require transform(first, second) returns _
  claim converges(document, first, second, transform(first, second))

  spec is_ahead = position_in_list(first) <= position_in_list(second)
  if first == second and not adds_up(first) {
    return
  } else if why_stranded(first, second) is some(reason) {
    eraser_prevails(document, second, first, reason)
  } else if why_stranded(second, first) is some(reason) {
    eraser_prevails(document, first, second, reason)
  } else if compete(first, second) {
    winner_prevails(document, first, second)
  } else if (first, second) is (:splice(at, one), :splice(same, another)) and same == at {
    splice_follows_splice(document, at, one, another, true)
    splice_follows_splice(document, at, another, one, false)
  } else if is_write(first) {
    write_commutes(document, first, second, is_ahead)
  } else if is_write(second) {
    write_commutes(document, second, first, not is_ahead)
  } else {
    rearrangements_commute(document, first, second, is_ahead)
  }
}

pub proof fn transform_always_converges(first: Op, second: Op) {
  require transform(first, second) returns _
  claim meaning.always_converges(first, second, transform(first, second))

  prove every document: Node {
    if applied(document, first) is not none and applied(document, second) is not none {
      converges(document, first, second, transform(first, second))
    }
  } by {
    transform_converges(document, first, second)
  }
}

// A move into what's erased only changes that, so it comes to the same as a delete of its value.
proof fn deletion_converges(document: Node?, from: ChildPath, to: ChildPath, other: Op) {
  spec repair = Op.move(from, to)

  require applied(document, repair) is not none, applied(document, other) is not none
  require why_stranded(repair, other) returns _, why_stranded(repair, other) == :destination_gone
  require new_target(from, other) returns _, adjusted(other, repair, false) returns _

  spec deleted = Op.delete(new_target(from, other))

  claim converges(document, repair, other, (:kept(deleted), :kept(adjusted(other, repair, false))))

  if erased_path(other) is some(erased) {
    put_below(cut(document, from), to, get(document, from), after_remove(erased, from))
  }

  if is_write(other) {
    write_commutes(document, other, :delete(from), false)
  } else {
    rearrangements_commute(document, other, :delete(from), false)
  }
}
