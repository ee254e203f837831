// The package's laws. Most are functions that make the real calls, and are proved to return true.
// Nothing imports this file. The lemmas that it cites are in src/proof/, and the laws of a server
// and its clients are in src/proof/protocol.stet.

import ./src/op { are_possible }
import ./src/proof/following { changes_contents }
import ./src/proof/intent { is_faithful_repair, is_settled_fairly, lands_in_place }
import ./src/proof/letters
import ./src/proof/meaning { text_of }
import ./src/proof/merging { with_both }
import ./src/proof/tree { overwrite }
import ./src/proof/view { view }
import ./src/transform
import ./treeot { Cursor, Op, Path, Value }

// If two operations each fit a document, then each one's transformed form fits after the other, and
// both orders give the same document.
pub fn both_orders_agree(document: Value, first: Op, second: Op) -> Bool {
  claim result

  var one = copy document, another = copy document
  treeot.apply(edit one, first) catch _ { return true }
  treeot.apply(edit another, second) catch _ { return true }

  (new_first, new_second) = treeot.transform(first, second) catch _ { return false }
  proof {
    transform.transform_always_converges(first, second)
    meaning.applying_its_ops(view(one), new_second)
    meaning.applying_its_ops(view(another), new_first)
  }

  treeot.apply_all(edit one, new_second.ops()) catch _ { return false }
  treeot.apply_all(edit another, new_first.ops()) catch _ { return false }

  proof view.view_loses_nothing(one, another)
  one == another
}

// The same, for two runs of operations.
pub fn both_orders_of_runs_agree(document: Value, first: [Op], second: [Op]) -> Bool {
  claim result

  var one = copy document, another = copy document
  treeot.apply_all(edit one, first) catch _ { return true }
  treeot.apply_all(edit another, second) catch _ { return true }

  (new_first, new_second) = treeot.transform_all(first, second) catch _ { return false }
  treeot.apply_all(edit one, new_second.ops()) catch _ { return false }
  treeot.apply_all(edit another, new_first.ops()) catch _ { return false }

  proof view.view_loses_nothing(one, another)
  one == another
}

// If two operations each fit a document, then a value that either one inserts or moves lands in the
// list or the map that its author chose, and if they compete, `first` wins.
pub proof fn values_land_in_place(document: Value, first: Op, second: Op) {
  require are_possible([first, second]), meaning.applied(view(document), first) is not none
  require meaning.applied(view(document), second) is not none
  require transform.transform(first, second) returns _

  spec new = transform.transform(first, second)

  claim lands_in_place(first, second, new.0, new.1) and lands_in_place(second, first, new.1, new.0)
  claim is_settled_fairly(first, second, new.0, new.1)

  transform.transform_keeps_places(view(document), first, second)
}

// A repair only turns into a delete if the place that it moves a value back to is erased.
pub proof fn repairs_are_faithful(repair: Op, other: Op) {
  require transform.transform_repair(repair, other) returns _

  spec new = transform.transform_repair(repair, other)

  claim is_faithful_repair(repair, other, new.0, new.1)
}

// A new splice fits unless it reaches past the end, and puts its text in place of the characters
// that its author picked.
pub proof fn a_splice_replaces_what_was_picked(
  text: Text,
  position: Size,
  count: Size,
  added: Text,
) {
  spec chars = utf8_chars(text)
  spec end = position + count

  claim meaning.applied(view(:text(text)), treeot.splice([], position, count, added))
    == if end <= chars.size {
      text_of(chars[..position] + utf8_chars(added) + chars[end..])
    } else {
      none
    }

  if end <= chars.size and treeot.splice([], position, count, added) is :splice(_, splice) {
    letters.outside_stretches(chars, splice)
    letters.survivors_in_stages(chars, splice.removed, position, end, chars.size)
    if count > 0 { letters.next_stretch(chars, splice, 0) }
  }
}

// Two splices that each fit a text both happen. What either removes is gone, and all else stays in
// order. What each adds is in one piece where its splice started, and in a tie, `first`'s is first.
// Identical splices that remove something happen once.
pub proof fn both_splices_happen(document: Value, at: Path, first: Op, second: Op) {
  require meaning.applied(view(document), first) is not none
  require meaning.applied(view(document), second) is not none
  require transform.transform(first, second) returns _

  spec after_first = meaning.applied(view(document), first)
  spec merged = meaning.applied_transformed(after_first, transform.transform(first, second).1)

  claim if (first, second) is (:splice(path, one), :splice(same, another))
      and path == at
      and same == at
      and document.get(at) is some(:text(text)) {
    merged
      == if one == another and one.removed.size > 0 {
        after_first
      } else {
        overwrite(view(document), at, text_of(with_both(utf8_chars(text), one, another)))
      }
  }

  if (first, second) is (:splice(path, one), :splice(same, another)) and path == at and same == at {
    if first != second or one.removed.size == 0 {
      transform.splice_follows_splice(view(document), at, another, one, false)
    }
  }
}

// A cursor goes where a character that's typed at it, with priority, would go. There's none if that
// would be dropped, or has an impossible index.
pub fn a_cursor_goes_where_typing_would(cursor: Cursor, op: Op) -> Bool {
  claim result

  typing = treeot.splice(cursor.at, cursor.position, 0, "x")
  followed = op.follow_cursor(cursor)
  if not are_possible([typing]) { return followed is none }

  match transform.transform(typing, op).0 {
    :kept(:splice(at, splice)) => followed == Cursor { at, position: splice.position }
    :dropped(:target_gone) => followed is none
    else => false
  }
}

// After any operation, `follow` leads to the very value that the path led to before. This holds for
// every document, so it holds for those in which no neighbor looks the same.
pub fn a_path_follows_its_value(document: Value, op: Op, path: Path) -> Bool {
  claim result or (op.follow(path) is some(followed) and changes_contents(op, path, followed))

  value = document.get(path) else return true
  var changed = copy document
  treeot.apply(edit changed, op) catch _ { return true }
  followed = op.follow(path) else return true

  proof if not changes_contents(op, path, followed) {
    following.follows(view(document), op, path, followed, view(value))
    if changed.get(followed) is some(found) { view.view_loses_nothing(found, value) }
  }

  changed.get(followed) == value
}
