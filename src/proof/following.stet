// A path that's followed through an operation leads to the same node as before.

import ../op { Op }
import ../path { Step, after_remove, is_below, is_within }
import ./crossing { is_pushed, takes_key }
import ./meaning { applied, written }
import ./node { Node }
import ./tree as trees { cut, get, overwrite, put }
import ./view { view }

// Whether an operation changes what's in the value that it takes from `before` to `after`.
pub spec fn changes_contents(op: Op, before: [Step], after: [Step]) -> Bool {
  match op {
    :insert(at, _) => is_below(at, after)
    :delete(at) => is_below(at, before)
    :move(from, to) => is_below(from, before) or is_below(to, after)
    :set(at, _) | :increment(at, _) | :splice(at, _) => is_within(at, before)
  }
}

// The node is still there, and it makes no difference whether it's overwritten before or after.
pub proof fn follows(tree: Node?, op: Op, before: [Step], after: [Step], new: Node?) {
  require applied(tree, op) is not none, get(tree, before) is not none, new is not none
  require op.path_after(before) returns _, op.path_after(before) == after
  require not changes_contents(op, before, after)

  claim get(applied(tree, op), after) == get(tree, before)
  claim overwrite(applied(tree, op), after, new) == applied(overwrite(tree, before, new), op)

  match op {
    :insert(at, value) => {
      crossing.vacant_key_leads_nowhere(tree, at, before)
      beside_put(tree, at, view(value), before, after, new)
    }
    :delete(at) => beside_cut(tree, at, before, new)
    :move(from, to) => if is_within(before, from) {
      spec rest = before[from.size..]
      spec changed = overwrite(get(tree, from), rest, new)
      trees.put_undoes_cut(tree, from)
      inside_put(cut(tree, from), from, get(tree, from), rest, new)
      inside_put(cut(tree, from), to, get(tree, from), rest, new)
      trees.cut_undoes_put(cut(tree, from), from, changed)
    } else {
      beside_cut(tree, from, before, new)
      crossing.vacant_key_leads_nowhere(cut(tree, from), to, after_remove(before, from))
      beside_put(cut(tree, from), to, get(tree, from), after_remove(before, from), after, new)
    }
    :set(at, value) => beside_overwrite(tree, at, view(value), before, new)
    :increment(at, _) | :splice(at, _) => {
      if is_below(before, at) {
        trees.get_in_stages(tree, at, before[at.size..])
      } else {
        beside_overwrite(tree, at, written(get(tree, at), op), before, new)
      }
    }
  }
}

pub proof fn beside_put(
  tree: Node?,
  at: [Step],
  x: Node?,
  path: [Step],
  pushed: [Step],
  new: Node?,
) {
  require put(tree, at, x) is not none, is_pushed(path, at, pushed)
  require not is_below(at, path), not takes_key(at, path)

  claim get(put(tree, at, x), pushed) == get(tree, path)
  claim overwrite(put(tree, at, x), pushed, new) == put(overwrite(tree, path, new), at, x)

  // With the node at `path` taken out, these are two insertions, which commute.
  spec gap = after_remove(at, path)
  spec rest = cut(tree, path)
  crossing.crossing_of_gap_and_node(at, path, pushed)
  crossing.put_leaves_other(tree, gap, path, at, pushed, x)
  trees.put_undoes_cut(tree, path)
  crossing.puts_commute(rest, gap, path, at, pushed, x, get(tree, path))
  crossing.puts_commute(rest, gap, path, at, pushed, x, new)
  trees.cut_undoes_put(put(rest, gap, x), pushed, get(tree, path))
}

pub proof fn beside_cut(tree: Node?, at: [Step], path: [Step], new: Node?) {
  require cut(tree, at) is not none, not is_within(path, at), not is_within(at, path)
  require get(tree, path) is not none, new is not none

  spec pulled = after_remove(path, at)

  claim get(cut(tree, at), pulled) == get(tree, path)
  claim cut(overwrite(tree, path, new), at) == overwrite(cut(tree, at), pulled, new)
  claim get(overwrite(tree, path, new), at) == get(tree, at)

  // A removal is an insertion in reverse.
  trees.put_undoes_cut(tree, at)
  trees.overwriting(tree, path, new)
  beside_put(cut(tree, at), at, get(tree, at), pulled, path, new)
  trees.cut_undoes_put(overwrite(cut(tree, at), pulled, new), at, get(tree, at))
}

proof fn beside_overwrite(tree: Node?, at: [Step], x: Node?, path: [Step], new: Node?) {
  require overwrite(tree, at, x) is not none, not is_within(path, at), not is_within(at, path)
  require get(tree, path) is not none, new is not none

  claim get(overwrite(tree, at, x), path) == get(tree, path)
  claim get(overwrite(tree, path, new), at) == get(tree, at)
  claim overwrite(overwrite(tree, at, x), path, new) == overwrite(overwrite(tree, path, new), at, x)

  beside_cut(tree, at, path, new)
  beside_put(cut(tree, at), at, x, after_remove(path, at), path, new)
}

pub proof fn inside_put(tree: Node?, at: [Step], x: Node?, rest: [Step], new: Node?) {
  require put(tree, at, x) is not none

  claim get(put(tree, at, x), at + rest) == get(x, rest)
  claim rest.size == 0 or cut(put(tree, at, x), at + rest) == put(tree, at, cut(x, rest))
  claim overwrite(put(tree, at, x), at + rest, new) == put(tree, at, overwrite(x, rest, new))

  // An overwrite is a removal and an insertion, and both happen inside x.
  trees.cut_undoes_put(tree, at, x)
  trees.get_in_stages(put(tree, at, x), at, rest)
  if cut(x, rest) is not none {
    trees.put_undoes_cut(x, rest)
    trees.put_inside(tree, at, cut(x, rest), rest, get(x, rest))
    trees.put_inside(tree, at, cut(x, rest), rest, new)
    trees.cut_undoes_put(put(tree, at, cut(x, rest)), at + rest, get(x, rest))
  }
}
