// Applies operations to a document, and takes them back.

import ./op { Op, are_possible }
import ./path { ChildPath, Path }
import ./proof/letters
import ./proof/meaning
import ./proof/tree
import ./proof/view { view }
import ./splice { Splice }
import ./value { Value }

// Why an operation doesn't fit a document. Only `Client.apply` fails with `too_deep`.
pub table ApplyError | message: Str {
  no_value           | "there's no value at that path"
  no_vacancy         | "that path isn't a free key of a map, or an index from 0 to a list's size"
  not_an_integer     | "only an integer can be incremented"
  too_deep           | "that would put a value more than 1,000 steps deep"
  not_a_text         | "only a text can be spliced"
  past_the_end       | "that splice reaches past the end of its text"
}

pub ApplyError is Shown {
  fn text(self) -> Text { @message }
}

// How to take back an operation. Each case but the first holds what the operation erased.
pub type Undo =
  | by(Op)
  | undelete(at: ChildPath, value: Frozen<Value>)
  | unset(at: Path, value: Frozen<Value>)
  // If a splice were undone by a set, a run of keystrokes would keep the whole text for each one.
  | unsplice(at: Path, splice: Frozen<Splice>, contents: List<Text>)

// Changes the document, and returns how to change it back.
pub fn apply(edit document: Value, op: Op) -> Undo fails ApplyError {
  spec expected = meaning.applied(view(old document), op)

  claim expected == if succeeds { some(view(document)) } else { none }
  claim if succeeds {
    meaning.undone(view(document), result) == some(view(old document))
  }

  claim if fails { document == old document } else { op.is_possible() }
  claim if succeeds { meaning.keeps_erased(view(old document), op, result) }
  claim never fails :too_deep

  match op {
    :insert(at, value) => {
      if not document.has_vacancy(at) { fail :no_vacancy }
      proof tree.cut_undoes_put(view(document), at, view(value))
      document.insert_at(at, value)
      :by(:delete(at))
    }
    :delete(at) => :undelete(at, Frozen.of(document.remove_at(at) else fail :no_value))
    :move(from, to) => {
      proof tree.put_undoes_cut(view(document), from)
      value = document.remove_at(from) else fail :no_value
      if not document.has_vacancy(to) {
        document.insert_at(from, value)
        proof view.view_loses_nothing(document, old document)
        fail :no_vacancy
      }

      proof tree.cut_undoes_put(view(document), to, view(value))
      document.insert_at(to, value)
      :by(:move(to, from))
    }
    :set(at, value) => :unset(at, Frozen.of(overwrite(edit document, at, value)))
    :increment(at, amount) => {
      :integer(number) = (document.get(at) else fail :no_value) else fail :not_an_integer
      :by(:set(at, Frozen.of(overwrite(edit document, at, :integer(number.add_int(amount))))))
    }
    :splice(at, splice) => {
      :text(text) = (document.get(at) else fail :no_value) else fail :not_a_text
      (changed, contents) = splice.applied_to(text) else fail :past_the_end
      proof letters.unsplicing(utf8_chars(text), splice, contents)
      _ = overwrite(edit document, at, :text(changed))
      :unsplice(at, splice, contents)
    }
  }
}

pub fn take_back(edit document: Value, undo: Undo) {
  claim meaning.undone(view(old document), undo) == some(view(document))

  op = match undo {
    :by(reverse_op) => reverse_op
    :undelete(at, value) => :insert(at, value)
    :unset(at, value) => :set(at, value)
    :unsplice(at, splice, contents) => {
      some(:text(text)) = document.get(at) else panic("what was just spliced is a text")
      :set(at, Frozen.of(:text(splice.undone(text, contents))))
    }
  }

  _ = apply(edit document, op) catch _ { panic("what was just applied can be undone") }
}

// Returns the value that was there.
fn overwrite(edit document: Value, at: Path, take value: Value) -> Value fails ApplyError {
  proof tree.overwriting(view(document), at, view(value))
  document.replace_at(at, value) else fail :no_value
}

// Applies all of the operations, or else none of them.
pub fn apply_all(edit document: Value, ops: [Op]) fails ApplyError {
  spec expected = meaning.applied_all(view(old document), ops)

  claim expected == if succeeds { some(view(document)) } else { none }
  claim if fails { document == old document } else { are_possible(ops) }
  claim never fails :too_deep

  var undos = List<Undo>()
  for done, op in ops {
    invariant meaning.applied_all(view(old document), ops[..done]) == some(view(document))
    invariant meaning.undone_all(view(document), undos) == some(view(old document))

    undo = apply(edit document, op) catch error {
      take_back_all(edit document, undos)
      proof view.view_loses_nothing(document, old document)
      fail error
    }

    undos.push(undo)
  }
}

// Takes back a run, from its last operation to its first.
pub fn take_back_all(edit document: Value, undos: [Undo]) {
  spec expected = meaning.undone_all(view(old document), undos)

  claim expected == some(view(document))

  for left, undo in reverse undos {
    invariant meaning.undone_all(view(document), undos[..left]) == expected

    take_back(edit document, undo)
  }
}
