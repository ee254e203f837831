// The limit on how deeply a new edit may nest a document, so that it can still be read as JSON.

import ./document { ApplyError, Undo, apply, take_back }
import ./op { Op }
import ./proof/meaning
import ./proof/nesting
import ./proof/view { view }
import ./value { Value }

// The longest path that a new edit may give a value. It's well within what JSON is read to.
const max_path_size = 1000

fn is_too_deep(document: Value, op: Op) -> Bool {
  match op {
    :insert(at, value) => value.is_deeper_than(max_path_size - at.size)
    :set(at, value) => value.is_deeper_than(max_path_size - at.size)
    :move(from, to) => to.size > from.size
      and document.get(from) is some(value)
      and value.is_deeper_than(max_path_size - to.size)
    :delete(_) | :increment(_, _) | :splice(_, _) => false
  }
}

// Like `apply`, but refuses an operation that fits and is too deep.
pub fn apply_within_limit(edit document: Value, op: Op) -> Undo fails ApplyError {
  spec expected = meaning.applied(view(old document), op)

  claim (fails :too_deep) == nesting.is_too_deep(view(old document), op)
  claim (fails :too_deep) or expected == if succeeds { some(view(document)) } else { none }
  claim if succeeds {
    meaning.undone(view(document), result) == some(view(old document))
  }

  claim if fails { document == old document } else { op.is_possible() }
  claim if succeeds { meaning.keeps_erased(view(old document), op, result) }

  is_refused = is_too_deep(document, op)
  undo = apply(edit document, op)
  if not is_refused { return undo }

  take_back(edit document, undo)
  proof view.view_loses_nothing(document, old document)
  fail :too_deep
}
