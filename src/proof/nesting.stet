// How deep a document is, and what edits can do to that.

import ./node { Node }

// Whether no path in a tree has more than this many steps.
pub spec fn is_no_deeper(tree: Node, steps: Int) -> Bool {
  steps >= 0 and every child in tree.children { is_no_deeper(child, steps - 1) }
}
