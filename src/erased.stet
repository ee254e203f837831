// What a commit took out of a document, for its receipt.

import json { Json }
import ./document { Undo }
import ./op { Op }
import ./path { Path }
import ./proof/meaning
import ./proof/node { Node }
import ./splice { Splice }
import ./value { Value }

// All that was at the path of a delete or a set, just before it. Or one stretch that a splice
// removed from the text at that path, and its position just before that splice.
pub data Erased is Json { at: Path, value: Value, position: Size? = none }

// Returns what a run erased, in order, given what `apply_all_within_limit` returned for it.
pub fn erased_by(take undos: List<Undo>) -> List<Erased> {
  claim every before: Node {
    every ops: List<Op> {
      if meaning.all_keep_erased(before, ops, old undos) { meaning.erases(before, ops, result) }
    }
  }

  var erased = List<Erased>()
  for done, undo in take undos {
    invariant every before: Node {
      every ops: List<Op> {
        if meaning.all_keep_erased(before, ops, old undos) {
          meaning.erases(before, ops[..done], erased)
        }
      }
    }

    match take undo {
      :by(_) => {}
      :undelete(at, value) => erased.push(Erased { at, value: value.into_owned() })
      :unset(at, value) => erased.push(Erased { at, value: value.into_owned() })
      :unsplice(at, splice, contents) => erased.append(erased_stretches(at, splice, contents))
    }
  }

  erased
}

fn erased_stretches(at: Path, splice: Splice, contents: [Text]) -> List<Erased> {
  claim meaning.lists_contents(at, splice, contents, result)

  List.filled_by(contents.size, index => {
    Erased { at, value: :text(contents[index]), position: splice.removed[index].position }
  })
}
