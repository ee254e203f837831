// The limit on how deeply a new edit may nest a document, so that it can still be read as JSON.

import ./document { ApplyError, Undo, apply, take_back, take_back_all }
import ./op { Op, are_possible }
import ./proof/meaning
import ./proof/nesting { goes_too_deep }
import ./proof/view { view }
import ./value { Value }

// The longest path that a new edit may give a value. It's well within what JSON is read to.
const max_path_size = 1000

fn is_too_deep(document: Value, op: Op) -> Bool {
  match op {
    :insert(at, value) => value.is_deeper_than(max_path_size - at.size)
    :set(at, value) => value.is_deeper_than(max_path_size - at.size)
    :move(from, to) => to.size > from.size
      and document.get(from) is some(value)
      and value.is_deeper_than(max_path_size - to.size)
    :delete(_) | :increment(_, _) | :splice(_, _) => false
  }
}

// Like `apply`, but refuses an operation that fits and is too deep.
pub fn apply_within_limit(edit document: Value, op: Op) -> Undo fails ApplyError {
  spec expected = meaning.applied(view(old document), op)

  claim (fails :too_deep) == nesting.is_too_deep(view(old document), op)
  claim (fails :too_deep) or expected == if succeeds { some(view(document)) } else { none }
  claim if succeeds {
    meaning.undone(view(document), result) == some(view(old document))
  }

  claim if fails { document == old document } else { op.is_possible() }
  claim if succeeds { meaning.keeps_erased(view(old document), op, result) }

  is_refused = is_too_deep(document, op)
  undo = apply(edit document, op)
  if not is_refused { return undo }

  take_back(edit document, undo)
  proof view.view_loses_nothing(document, old document)
  fail :too_deep
}

// Like `apply_all`, but refuses a run if one of its operations is too deep when its turn comes.
// Returns how to undo each.
pub fn apply_all_within_limit(edit document: Value, ops: [Op]) -> List<Undo> fails ApplyError {
  spec expected = meaning.applied_all(view(old document), ops)

  claim (fails :too_deep) == goes_too_deep(view(old document), ops)
  claim (fails :too_deep) or expected == if succeeds { some(view(document)) } else { none }
  claim if fails { document == old document } else { are_possible(ops) }
  claim if succeeds { meaning.all_keep_erased(view(old document), ops, result) }

  var undos = List<Undo>()
  for done, op in ops {
    invariant meaning.applied_all(view(old document), ops[..done]) == some(view(document))
    invariant meaning.undone_all(view(document), undos) == some(view(old document))
    invariant not goes_too_deep(view(old document), ops[..done])

    undo = apply_within_limit(edit document, op) catch error {
      take_back_all(edit document, undos)
      proof view.view_loses_nothing(document, old document)
      proof nesting.stopping_early(view(old document), ops, done + 1)
      fail error
    }

    undos.push(undo)
  }

  undos
}
