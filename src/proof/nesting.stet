// How deep a document is, and why edits that each keep to the limit can't add up to more.

import ../op { Op }
import ../path { Step }
import ./meaning { applied, applied_all }
import ./node { Node, child }
import ./tree { cut, get, overwrite, put }
import ./view { view }

// Whether no path in a tree has more than this many steps.
pub spec fn is_no_deeper(tree: Node, steps: Int) -> Bool {
  steps >= 0 and every inner in tree.children { is_no_deeper(inner, steps - 1) }
}

// Whether an operation fits a tree, but breaks the limit that README.md gives.
pub spec fn is_too_deep(before: Node?, op: Op) -> Bool {
  applied(before, op) is not none and match op {
    :insert(at, value) => not is_no_deeper(view(value), 1000 - at.size)
    :set(at, value) => not is_no_deeper(view(value), 1000 - at.size)
    :move(from, to) => to.size > from.size
      and get(before, from) is some(moved)
      and not is_no_deeper(moved, 1000 - to.size)
    :delete(_) | :increment(_, _) | :splice(_, _) => false
  }
}

// Whether any operation of a run is too deep when its turn comes.
pub spec fn goes_too_deep(before: Node?, ops: [Op]) -> Bool {
  last = ops.last() else return false
  others = ops[..ops.size - 1]
  goes_too_deep(before, others) or is_too_deep(applied_all(before, others), last)
}

// The first operation that's too deep, or that doesn't fit, decides.
pub proof fn stopping_early(before: Node?, ops: [Op], count: Int) {
  require 0 <= count <= ops.size
  claim if goes_too_deep(before, ops[..count]) { goes_too_deep(before, ops) }
  claim if applied_all(before, ops[..count]) is none {
    applied_all(before, ops) is none
      and goes_too_deep(before, ops) == goes_too_deep(before, ops[..count])
  }
}

pub proof fn run_keeps_depth(before: Node, ops: [Op], steps: Int) {
  require steps >= 1000, is_no_deeper(before, steps), not goes_too_deep(before, ops)
  claim if applied_all(before, ops) is some(after) { is_no_deeper(after, steps) }

  if ops.last() is some(last) {
    spec others = ops[..ops.size - 1]
    run_keeps_depth(before, others, steps)
    if applied_all(before, others) is some(middle) { op_keeps_depth(middle, last, steps) }
  }
}

proof fn op_keeps_depth(before: Node, op: Op, steps: Int) {
  require steps >= 1000, is_no_deeper(before, steps), not is_too_deep(before, op)
  claim if applied(before, op) is some(after) { is_no_deeper(after, steps) }

  match op {
    :insert(at, value) => putting(before, at, view(value), 1000 - at.size, steps)
    :delete(at) => cutting(before, at, steps)
    :move(from, to) => {
      getting(before, from, steps)
      if cut(before, from) is some(rest) and get(before, from) is some(moved) {
        putting(
          rest,
          to,
          moved,
          if to.size > from.size { 1000 - to.size } else { steps - from.size },
          steps,
        )
      }
    }
    :set(at, value) => overwriting(before, at, view(value), 1000 - at.size, steps)
    :increment(at, amount) => {
      if meaning.plus(get(before, at), amount) is some(sum) {
        overwriting(before, at, sum, 0, steps)
      }
    }
    :splice(at, splice) => {
      if meaning.spliced(get(before, at), splice) is some(text) {
        overwriting(before, at, text, 0, steps)
      }
    }
  }
}

proof fn with_more_room(tree: Node, steps: Int, more: Int) {
  require is_no_deeper(tree, steps), more >= steps
  claim is_no_deeper(tree, more)

  prove every inner in tree.children { is_no_deeper(inner, more - 1) } by {
    with_more_room(inner, steps - 1, more - 1)
  }
}

proof fn getting(tree: Node, path: [Step], steps: Int) {
  require is_no_deeper(tree, steps)
  claim if get(tree, path) is some(found) {
    path.size <= steps and is_no_deeper(found, steps - path.size)
  }

  if path.size > 0 and child(tree, path[0]) is some(inner) { getting(inner, path[1..], steps - 1) }
}

proof fn cutting(tree: Node, path: [Step], steps: Int) {
  require is_no_deeper(tree, steps)
  claim if cut(tree, path) is some(rest) { is_no_deeper(rest, steps) }

  if path.size > 1 and child(tree, path[0]) is some(inner) { cutting(inner, path[1..], steps - 1) }
}

proof fn putting(tree: Node, path: [Step], new: Node, height: Int, steps: Int) {
  claim if is_no_deeper(tree, steps)
      and is_no_deeper(new, height)
      and path.size + height <= steps
      and put(tree, path, new) is some(grown) {
    is_no_deeper(grown, steps)
  }

  if path.size > 1 and child(tree, path[0]) is some(inner) {
    putting(inner, path[1..], new, height, steps - 1)
  } else if is_no_deeper(new, height) and height < steps {
    with_more_room(new, height, steps - 1)
  }
}

proof fn overwriting(tree: Node, path: [Step], new: Node, height: Int, steps: Int) {
  require is_no_deeper(tree, steps)
  claim if is_no_deeper(new, height)
      and path.size + height <= steps
      and overwrite(tree, path, new) is some(changed) {
    is_no_deeper(changed, steps)
  }

  cutting(tree, path, steps)
  if cut(tree, path) is some(rest) { putting(rest, path, new, height, steps) }
  if is_no_deeper(new, height) and height <= steps { with_more_room(new, height, steps) }
}
