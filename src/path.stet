// Paths, which say where a value is in a document.

import json { Json }
import ./proof/crossing { is_pushed }

// One step down: to the value that has this key in a map, or this index in a list.
pub type Step = key(Text) | index(Size)

// In JSON, a key is a string and an index is a number.
pub Step is Json { tag = :untagged }

// It's printed the same way, so a path reads as `["todo", 0]`.
pub Step is Shown {
  fn text(self) -> Text { json.encode(self) }
}

// The steps from the top of a document to a value. The empty path is the whole document.
pub type Path = List<Step>

// A path to something that's in a list or a map, which rules out the whole document.
pub type ChildPath = Path where not it.is_empty(), "can't be the whole document"

// A List can't have more items than this, or a Text more characters.
pub const max_index = 1 << 48

// Whether some document could have this path. A larger index could never apply, but might overflow
// as it's shifted, before we'd found that out. So test a path from outside before you shift it.
pub fn is_possible(path: [Step]) -> Bool {
  path.all(step => if step is :index(index) { index <= max_index } else { true })
}

// Whether a path leads to `outer`, or to something that's inside it.
pub fn is_within(path: [Step], outer: [Step]) -> Bool {
  path.size >= outer.size and path[..outer.size] == outer
}

// Whether a path leads to something that's inside `outer`, and not to `outer` itself.
pub fn is_below(path: [Step], outer: [Step]) -> Bool {
  path.size > outer.size and is_within(path, outer)
}

// Returns what a path becomes when a value is inserted. If it ran through the index that the new
// value takes, it's pushed along.
pub fn after_insert(path: [Step], inserted: [Step]) -> Path {
  claim is_pushed(path, inserted, result)

  var shifted = copy path
  if indexes_in_list(path, inserted) is some((own, other)) and own >= other {
    shifted[inserted.size - 1] = :index(own + 1)
  }

  shifted
}

// Returns what a path becomes when a value is removed. The path can't be below that value.
pub fn after_remove(path: [Step], removed: [Step]) -> Path {
  claim if not is_within(path, removed) { is_pushed(result, removed, path) }

  var shifted = copy path
  if indexes_in_list(path, removed) is some((own, other)) and own > other {
    shifted[removed.size - 1] = :index(own - 1)
  }

  shifted
}

// If `item` is in a list that `path` runs through, returns the index that each has in that list.
pub fn indexes_in_list(path: [Step], item: [Step]) -> (Size, Size)? {
  [.., :index(other)] = item else return none
  depth = item.size - 1
  if not is_below(path, item[..depth]) { return none }
  :index(own) = path[depth] else return none
  (own, other)
}
