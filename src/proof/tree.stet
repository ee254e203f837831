// What can be done to a Node at the end of a path, and the laws that those edits obey.

import ../path { Step }
import ./node { Node, child, with_child, with_new_child, without_child }

pub spec fn get(tree: Node?, path: [Step]) -> Node? {
  claim if tree is none { result is none }

  if path.size == 0 { tree } else { get(child(tree, path[0]), path[1..]) }
}

// Inserts a node, so that it ends up at the path.
pub spec fn put(tree: Node?, path: [Step], new: Node?) -> Node? {
  claim (result is not none) == (has_vacancy(tree, path) and new is not none)

  if path.size == 0 { return none }
  if path.size == 1 { return with_new_child(tree, path[0], new) }
  with_child(tree, path[0], put(child(tree, path[0]), path[1..], new))
}

pub spec fn has_vacancy(tree: Node?, path: [Step]) -> Bool {
  claim if result { tree is not none and path.size > 0 }

  if path.size == 0 { return false }
  if path.size == 1 {
    return tree is some(parent) and node.gap(parent, path[0]) is not none
  }

  has_vacancy(child(tree, path[0]), path[1..])
}

// Returns what's left when the node at the path is taken out.
pub spec fn cut(tree: Node?, path: [Step]) -> Node? {
  claim (result is not none) == (path.size > 0 and get(tree, path) is not none)

  if path.size == 0 { return none }
  if path.size == 1 { return without_child(tree, path[0]) }
  with_child(tree, path[0], cut(child(tree, path[0]), path[1..]))
}

pub spec fn overwrite(tree: Node?, path: [Step], new: Node?) -> Node? {
  if path.size > 0 { put(cut(tree, path), path, new) } else if tree is none { none } else { new }
}

pub proof fn overwrite_in_stages(tree: Node?, path: [Step], new: Node?) {
  require path.size > 0

  spec inner = child(tree, path[0])

  claim overwrite(tree, path, new) == with_child(tree, path[0], overwrite(inner, path[1..], new))
}

pub proof fn cut_undoes_put(tree: Node?, path: [Step], new: Node?) {
  spec grown = put(tree, path, new)

  claim if grown is not none { get(grown, path) == new and cut(grown, path) == tree }

  if path.size > 1 { cut_undoes_put(child(tree, path[0]), path[1..], new) }
}

pub proof fn put_undoes_cut(tree: Node?, path: [Step]) {
  claim if cut(tree, path) is not none { put(cut(tree, path), path, get(tree, path)) == tree }

  if path.size > 1 { put_undoes_cut(child(tree, path[0]), path[1..]) }
}

pub proof fn overwriting(tree: Node?, path: [Step], new: Node?) {
  spec changed = overwrite(tree, path, new)

  claim (changed is not none) == (get(tree, path) is not none and new is not none)
  claim if changed is not none {
    get(changed, path) == new and cut(changed, path) == cut(tree, path)
  }

  claim if changed is not none { overwrite(changed, path, get(tree, path)) == tree }

  put_undoes_cut(tree, path)
  cut_undoes_put(cut(tree, path), path, new)
}

pub proof fn get_in_stages(tree: Node?, path: [Step], rest: [Step]) {
  claim get(tree, path + rest) == get(get(tree, path), rest)
  claim if rest.size > 0 {
    has_vacancy(tree, path + rest) == has_vacancy(get(tree, path), rest)
  }

  if path.size > 0 { get_in_stages(child(tree, path[0]), path[1..], rest) }
}

pub proof fn vacant_key_is_empty(tree: Node?, path: [Step]) {
  require has_vacancy(tree, path), path[path.size - 1] is :key(_)
  claim get(tree, path) is none
}

// It makes no difference whether a node gets a new part before it's inserted or after.
pub proof fn put_inside(tree: Node?, path: [Step], outer: Node?, rest: [Step], inner: Node?) {
  require rest.size > 0, put(tree, path, outer) is not none
  claim put(put(tree, path, outer), path + rest, inner) == put(tree, path, put(outer, rest, inner))

  if path.size > 1 {
    put_inside(child(tree, path[0]), path[1..], outer, rest, inner)
  }
}
