// Operations, and what each one does to a document.

import json { Json }
import ./path {
  ChildPath, Path, Step, after_insert, after_remove, is_below, is_possible, is_within, max_index,
}
import ./proof/joining { can_join, is_joined_op }
import ./proof/letters
import ./proof/meaning
import ./proof/nesting { goes_too_deep }
import ./proof/node { Node }
import ./proof/tree
import ./proof/view { view }
import ./splice { Splice }
import ./value { Value }

// Values are frozen so that rewriting an operation, which happens once for each concurrent one,
// doesn't copy them.
pub type Op =
  // Adds a value at an index from 0 to a list's size, or under a key that a map doesn't have yet.
  | insert(at: ChildPath, value: Frozen<Value>)
  | delete(at: ChildPath)
  // Takes a value out, and then inserts it. So `to` is the path that it has afterward.
  | move(from: ChildPath, to: ChildPath)
  // Overwrites a value that's already there.
  | set(at: Path, value: Frozen<Value>)
  | increment(at: Path, amount: Int)
  // Changes part of a text.
  | splice(at: Path, splice: Frozen<Splice>)

pub Op is Json

// Returns where the value at a path is after this operation, or none if it's gone. Use it to keep a
// selection on the same value.
pub fn Op.follow(self, path: [Step]) -> Path? {
  // It only loses a value that's deleted, or is part of what's overwritten.
  claim if is_possible(path) {
    (result is none) == match self {
      :delete(at) => is_within(path, at)
      :set(at, _) => is_below(path, at)
      :insert(_, _) | :move(_, _) | :increment(_, _) | :splice(_, _) => false
    }
  }

  if is_possible(path) { @path_after(path) } else { none }
}

// A place in the text at a path, which has `position` characters before it.
pub data Cursor { at: Path, position: Size }

// Returns where a cursor is after this operation, or none if its text is deleted or overwritten. It
// goes where a character typed at it, with priority, would go.
pub fn Op.follow_cursor(self, cursor: Cursor) -> Cursor? {
  if cursor.position > max_index { return none }

  at = try @follow(cursor.at)
  match self {
    :set(same, _) if same == at => none
    :splice(same, splice) if same == at => {
      Cursor { at, position: splice.position_after(cursor.position, is_ahead: true) }
    }
    else => Cursor { at, position: cursor.position }
  }
}

// Like `follow`, for a path that's known not to overflow.
internal fn Op.path_after(self, path: [Step]) -> Path? {
  match self {
    :insert(at, _) => after_insert(path, at)
    :delete(at) => if is_within(path, at) { none } else { after_remove(path, at) }
    :move(from, to) => if is_within(path, from) {
      to + path[from.size..]
    } else {
      after_insert(after_remove(path, from), to)
    }
    :set(at, _) => if is_below(path, at) { none } else { copy path }
    :increment(_, _) | :splice(_, _) => copy path
  }
}

// Returns one operation that does what this one and then the next do, if both are splices of one
// text and the next carries on from this one.
internal fn Op.joined(self, next: Op) -> Op? {
  claim (result is not none) == can_join(self, next)
  claim if result is some(both) { is_joined_op(self, next, both) }

  (:splice(at, earlier), :splice(same, later)) = (self, next) else return none
  if same == at { :splice(at, Frozen.of(try earlier.joined(later))) } else { none }
}

// Whether some document could have the operation's paths and positions.
internal fn Op.is_possible(self) -> Bool {
  match self {
    :insert(at, _) | :delete(at) => is_possible(at)
    :move(from, to) => is_possible(from) and is_possible(to)
    :set(at, _) | :increment(at, _) => is_possible(at)
    :splice(at, splice) => is_possible(at) and splice.is_possible()
  }
}

pub fn are_possible(ops: [Op]) -> Bool { ops.all(op => op.is_possible()) }

// Why an operation doesn't fit a document. Only `Client.apply` fails with `too_deep`.
pub table ApplyError | message: Str {
  no_value           | "there's no value at that path"
  no_vacancy         | "that path isn't a free key of a map, or an index from 0 to a list's size"
  not_an_integer     | "only an integer can be incremented"
  too_deep           | "that would put a value more than 1,000 steps deep"
  not_a_text         | "only a text can be spliced"
  past_the_end       | "that splice reaches past the end of its text"
}

pub ApplyError is Shown {
  fn text(self) -> Text { @message }
}

// How to take back an operation. A splice isn't undone by a set, since a run of keystrokes would
// then keep a copy of the whole text for each one.
pub type Undo = by(Op) | unsplice(at: Path, splice: Frozen<Splice>, contents: List<Text>)

// Changes the document, and returns how to change it back.
pub fn apply(edit document: Value, op: Op) -> Undo fails ApplyError {
  spec expected = meaning.applied(view(old document), op)

  claim expected == if succeeds { some(view(document)) } else { none }
  claim if succeeds {
    meaning.undone(view(document), result) == some(view(old document))
  }

  claim if fails { document == old document } else { op.is_possible() }
  claim if succeeds { meaning.keeps_erased(view(old document), op, result) }
  claim never fails :too_deep

  match op {
    :insert(at, value) => {
      if not document.has_vacancy(at) { fail :no_vacancy }
      proof tree.cut_undoes_put(view(document), at, view(value))
      document.insert_at(at, value)
      :by(:delete(at))
    }
    :delete(at) => :by(:insert(at, Frozen.of(document.remove_at(at) else fail :no_value)))
    :move(from, to) => {
      proof tree.put_undoes_cut(view(document), from)
      value = document.remove_at(from) else fail :no_value
      if not document.has_vacancy(to) {
        document.insert_at(from, value)
        proof view.view_loses_nothing(document, old document)
        fail :no_vacancy
      }

      proof tree.cut_undoes_put(view(document), to, view(value))
      document.insert_at(to, value)
      :by(:move(to, from))
    }
    :set(at, value) => overwrite(edit document, at, value)
    :increment(at, amount) => {
      :integer(number) = (document.get(at) else fail :no_value) else fail :not_an_integer
      overwrite(edit document, at, :integer(number.add_int(amount)))
    }
    :splice(at, splice) => {
      :text(text) = (document.get(at) else fail :no_value) else fail :not_a_text
      (changed, contents) = splice.applied_to(text) else fail :past_the_end
      proof letters.unsplicing(utf8_chars(text), splice, contents)
      _ = overwrite(edit document, at, :text(changed))
      :unsplice(at, splice, contents)
    }
  }
}

fn take_back(edit document: Value, undo: Undo) {
  claim meaning.undone(view(old document), undo) == some(view(document))

  op = match undo {
    :by(reverse_op) => reverse_op
    :unsplice(at, splice, contents) => {
      some(:text(text)) = document.get(at) else panic("what was just spliced is a text")
      :set(at, Frozen.of(:text(splice.undone(text, contents))))
    }
  }

  _ = apply(edit document, op) catch _ { panic("what was just applied can be undone") }
}

fn overwrite(edit document: Value, at: Path, take value: Value) -> Undo fails ApplyError {
  proof tree.overwriting(view(document), at, view(value))
  :by(:set(at, Frozen.of(document.replace_at(at, value) else fail :no_value)))
}

// The longest path that a new edit may give a value. It's well within what JSON is read to.
const max_path_size = 1000

fn is_too_deep(document: Value, op: Op) -> Bool {
  match op {
    :insert(at, value) => value.is_deeper_than(max_path_size - at.size)
    :set(at, value) => value.is_deeper_than(max_path_size - at.size)
    :move(from, to) => to.size > from.size
      and document.get(from) is some(value)
      and value.is_deeper_than(max_path_size - to.size)
    :delete(_) | :increment(_, _) | :splice(_, _) => false
  }
}

// Like `apply`, but refuses an operation that fits and is too deep.
pub fn apply_within_limit(edit document: Value, op: Op) -> Undo fails ApplyError {
  spec expected = meaning.applied(view(old document), op)

  claim (fails :too_deep) == nesting.is_too_deep(view(old document), op)
  claim (fails :too_deep) or expected == if succeeds { some(view(document)) } else { none }
  claim if succeeds {
    meaning.undone(view(document), result) == some(view(old document))
  }

  claim if fails { document == old document } else { op.is_possible() }
  claim if succeeds { meaning.keeps_erased(view(old document), op, result) }

  is_refused = is_too_deep(document, op)
  undo = apply(edit document, op)
  if not is_refused { return undo }

  take_back(edit document, undo)
  proof view.view_loses_nothing(document, old document)
  fail :too_deep
}

// Applies all of the operations, or else none of them. Returns how to undo each.
pub fn apply_all(edit document: Value, ops: [Op], limits_depth: Bool = false) -> List<Undo>
    fails ApplyError {
  spec expected = meaning.applied_all(view(old document), ops)

  claim (fails :too_deep) == (limits_depth and goes_too_deep(view(old document), ops))
  claim (fails :too_deep) or expected == if succeeds { some(view(document)) } else { none }
  claim if fails { document == old document } else { are_possible(ops) }
  claim if succeeds { meaning.all_keep_erased(view(old document), ops, result) }

  var undos = List<Undo>()
  for done, op in ops {
    invariant meaning.applied_all(view(old document), ops[..done]) == some(view(document))
    invariant meaning.undone_all(view(document), undos) == some(view(old document))
    invariant not (limits_depth and goes_too_deep(view(old document), ops[..done]))

    undo = {
      if limits_depth { apply_within_limit(edit document, op) } else { apply(edit document, op) }
    } catch error {
      for left, undo in reverse undos {
        invariant meaning.undone_all(view(document), undos[..left]) == some(view(old document))

        take_back(edit document, undo)
      }

      proof view.view_loses_nothing(document, old document)
      proof nesting.stopping_early(view(old document), ops, done + 1)
      fail error
    }

    undos.push(undo)
  }

  undos
}

// All that was at the path of a delete or a set, just before it. Or one stretch that a splice
// removed from the text at that path, and its position just before that splice.
pub data Erased is Json { at: Path, value: Value, position: Size? = none }

// Returns what a run erased, in order, given what `apply_all` returned for it.
pub fn erased_by(ops: [Op], take undos: List<Undo>) -> List<Erased> {
  proved require undos.size == ops.size
  claim every before: Node {
    if meaning.all_keep_erased(before, ops, old undos) { meaning.erases(before, ops, result) }
  }

  var erased = List<Erased>()
  for done, undo in take undos {
    invariant every before: Node {
      if meaning.all_keep_erased(before, ops, old undos) {
        meaning.erases(before, ops[..done], erased)
      }
    }

    match take undo {
      :by(:insert(at, value)) => erased.push(Erased { at, value: value.into_owned() })
      // An increment is undone by a set too.
      :by(:set(at, value)) => if ops[done] is :set(_, _) {
        erased.push(Erased { at, value: value.into_owned() })
      }
      :by(_) => {}
      :unsplice(at, splice, contents) => erased.append(erased_stretches(at, splice, contents))
    }
  }

  erased
}

fn erased_stretches(at: Path, splice: Splice, contents: [Text]) -> List<Erased> {
  claim meaning.lists_contents(at, splice, contents, result)

  List.filled_by(contents.size, index => {
    Erased { at, value: :text(contents[index]), position: splice.removed[index].position }
  })
}
