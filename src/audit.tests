// Checks each commit against what the authors of its edits saw and meant, by ids and not by paths.
// These are the rules in NOTES.md, worded without regard to how operations are transformed.

import ./batch { Dropped }
import ./op { Op }
import ./traced { Change, Effect, Place, Traced }
import ./transform { Reason }

// `revision` is the last one that the author had seen. `joined` has the later keystrokes that were
// sent as one splice with this edit. Nobody made a repair, so its author is its commit's.
pub data Edit {
  author: Int,
  revision: Int,
  op: Op,
  change: Change,
  dropped: Reason? = none,
  joined: List<Change> = [],
  is_repair: Bool = false,
}

// Makes one edit of some keystrokes, which have to be dropped all together or not at all.
pub fn as_one(burst: [Edit]) -> Edit {
  expect burst.all(each => each.dropped == burst[0].dropped)
  Edit { ..burst[0], joined: burst[1..].map(each => each.change) }
}

fn Edit.changes(self) -> List<Change> { [@change] + @joined }

fn Edit.typed(self) -> List<Char> {
  @changes().flat_map(change => {
    if change.effect is :splice(_, _, added) { added.char_list() } else { [] }
  })
}

// The letters that its author removed, other than those that this very edit typed.
fn Edit.picked(self) -> List<Char> {
  @changes().flat_map(change => change.removed_letters()).filter(letter => not @typed().has(letter))
}

// Keystrokes together add what they typed, without what they went on to remove.
fn Edit.effect(self) -> Effect {
  :splice(id, content, _) = @change.effect else return @change.effect
  removed = @changes().flat_map(change => change.removed_letters())
  :splice(id, content, Text.from_chars(@typed().filter(letter => not removed.has(letter))))
}

// Notes a drop, which has to name the edit as it was written, and only once.
pub fn mark_dropped(edit edits: List<Edit>, dropped: [Dropped]) {
  for each in dropped {
    expect edits[each.index].op == each.op and edits[each.index].dropped is none
    edits[each.index].dropped = each.reason
  }
}

// The server's document. For each commit, the history has what it did and the edits that it
// dropped. `past` has the document as it was before each of that commit's operations.
pub data Audit {
  document: Traced,
  history: List<List<Edit>> = [],
  past: List<List<Frozen<Traced>>> = [],
}

// A commit that's being checked. `recent` has its edits, and all in the history that an author
// hadn't seen.
data Merge { edits: List<Edit>, recent: List<Edit>, before: Traced, after: Traced }

// Takes in edits that are applied as they were written.
pub fn Audit.accept(edit self, edits: [Edit]) {
  var states = List<Frozen<Traced>>()
  for each in edits { states.push(@document.apply(each.op).before) }
  @past.push(states)
  @history.push(edits)
}

// Takes in the operations that one author's edits were transformed to.
pub fn Audit.check(edit self, edits: [Edit], ops: [Op]) {
  before = copy @document
  var changes = List<Change>()
  for op in ops { changes.push(@document.apply(op)) }
  @past.push(changes.map(change => change.before))

  first = edits.first() else panic("a commit has edits")
  merge = Merge { edits, recent: @since(first.revision) + edits, before, after: @document }

  var kept = edits.filter(each => each.dropped is none)
  var made = List<Edit>()
  for at, change in changes {
    var done = Edit { ..first, op: ops[at], change, dropped: none, joined: [] }
    if kept.first() is some(next) and merge.carries_out(change, next) {
      if change.effect is :splice(_, _, _) { check_typing(change, next) }
      kept.remove(0)
    } else {
      merge.check_repair(change)
      done.is_repair = true
    }

    made.push(done)
  }

  // Each edit that wasn't dropped is made, in turn, on the value and in the place that it named.
  expect kept.map(each => each.op) == []

  for each in edits {
    rivals = @since(each.revision).filter(other => other.author != each.author)
    if each.dropped is some(reason) {
      expect merge.is_true(reason, each, rivals)
      if reason is :already_done and each.change.effect is :move(id, to) {
        expect @has_been(id, to, each.revision)
      }
    } else if each.change.effect is :set(id, _) {
      expect not rivals.any(
        other => other.dropped is none and other.change.effect is :set(same, _) and same == id
      )
    }
  }

  expect merge.unexplained_losses() == []
  expect merge.unexplained_moves() == []
  @history.push(made + edits.filter(each => each.dropped is not none))
}

fn Audit.since(self, revision: Int) -> List<Edit> {
  @history[revision..].flat_map(commit => commit)
}

// Rule 16. Whether the server's document has really had a value in a place, since a revision.
fn Audit.has_been(self, id: Int, place: Place, revision: Int) -> Bool {
  @document.place(id) == place
    or @past[revision..].any(states => states.any(state => state.place(id) == place))
}

fn Merge.moves_of(self, id: Int) -> List<Edit> {
  @recent.filter(each => each.change.effect is :move(same, _) and same == id)
}

// Whether a change does what an edit's author did. In a list it may only land past a neighbor that
// someone else moved, or whose move was dropped.
fn Merge.carries_out(self, change: Change, meant: Edit) -> Bool {
  change.effect == meant.effect() and crossed(change, meant.change.after).all(id => {
    @moves_of(id).any(each => each.dropped is not none or not @edits.has(each))
  })
}

// Returns the neighbors in a list that a value has landed on the other side of than it was in
// `seen`.
fn crossed(change: Change, seen: Traced) -> List<Int> {
  if change.to() is not some(Place { key: none, .. }) { return [] }

  (before, after) = change.after.neighbors(change.effect.id())
  (seen_before, seen_after) = seen.neighbors(change.effect.id())
  before.filter(id => seen_after.has(id)) + after.filter(id => seen_before.has(id))
}

// Rules 11 and 12. A splice removes just those of the picked letters that are still there, and
// leaves the letters that its author saw in the order that they saw.
fn check_typing(change: Change, meant: Edit) {
  present = change.before.all_letters()
  removed = change.removed_letters()
  picked = meant.picked()
  expect removed == present.filter(letter => picked.has(letter))

  id = change.effect.id()
  now = change.after.find(id)?.letters else panic("it was just spliced")
  expect Set.of(now).size == now.size
  for keystroke in meant.changes() {
    own = keystroke.removed_letters()
    expect removed.filter(letter => own.has(letter)) == own.filter(letter => present.has(letter))

    seen = keystroke.after.find(id)?.letters else panic("it was just spliced")
    expect now.filter(letter => seen.has(letter)) == seen.filter(letter => now.has(letter))
  }
}

// An operation that nobody wrote may only be a repair. That takes back a move which couldn't stand,
// or deletes something, which then needs an explanation as any loss does.
fn Merge.check_repair(self, change: Change) {
  if change.effect is :delete(_) { return }

  expect change.effect is :move(_, _)
  moves = @moves_of(change.effect.id())
  expect moves.any(each => @has_failed(each))
  if moves is [only] and only.change.from() == change.to() {
    expect crossed(change, only.change.before).all(id => not @moves_of(id).is_empty())
  } else {
    expect moves.any(each => @ways_back(each).any(place => place == change.to()))
  }
}

// A value goes back to where it was moved from, or to where it was for someone who hadn't seen
// that.
fn Merge.ways_back(self, move: Edit) -> List<Place> {
  id = move.change.effect.id()
  rivals = (@moves_of(id) + @edits).filter(each => each.author != move.author)
  [move.change.from() else panic("it's a move")]
    + rivals.filter_map(each => each.change.after.place(id))
}

fn Merge.is_gone(self, place: Place?) -> Bool {
  place is some(at) and not @after.has_content(at.parent, at.content)
}

fn Merge.has_failed(self, each: Edit) -> Bool {
  each.dropped is not none or @is_gone(each.change.to())
}

// `rivals` are the edits of others that its author hadn't seen.
fn Merge.is_true(self, reason: Reason, dropped: Edit, rivals: [Edit]) -> Bool {
  change = dropped.change
  id = change.effect.id()
  failed = @recent.filter(each => each.change != change and @has_failed(each))
  match (reason, dropped.effect()) {
    (:target_gone, :increment(_, content, _) | :splice(_, content, _)) =>
      not @after.has_content(id, content)
    (:target_gone, :delete(_) | :move(_, _) | :set(_, _)) => not @after.has(id)
    (:destination_gone, _) => @is_gone(change.to())
    (:already_done, :delete(_)) => not @after.has(id)
    (:already_done, :splice(_, _, added)) => added.is_empty()
      and not dropped.picked().is_empty()
      and not dropped.picked().any(letter => @after.all_letters().has(letter))
    (:already_done, :move(_, to)) => rivals.any(each => each.change.effect == change.effect)
      or failed.any(each => each.change.effect.id() == id and each.change.from() == to)
    (:outranked, :set(_, _)) =>
      rivals.any(each => each.change.effect is :set(same, _) and same == id)
    (:outranked, :insert(_, to) | :move(_, to)) => {
      // These are the values that were put somewhere, or may have gone back, behind its author's
      // back.
      placings = rivals.filter_map(each => (each.change.effect.id(), try each.change.to()))
        + failed.filter_map(each => (each.change.effect.id(), try each.change.from()))
      views = [change.before]
        + rivals.map(each => each.change.after)
        + failed.map(each => each.change.before)
      rivals.any(each => not each.is_repair and each.change.effect is :move(same, _) and same == id)
        or placings.any(((other, place)) => other != id and place == to and to.key is not none)
        or all_inside(id, views).has(to.parent)
    }
    else => false
  }
}

// Returns a value and all that's in it, if these views of the document are taken together.
fn all_inside(outer: Int, views: [Frozen<Traced>]) -> List<Int> {
  var inside: List<Int> = [outer], done = 0
  while done < inside.size {
    for view in views {
      for id in view.ids_in(inside[done]) { inside.push_unique(id) }
    }

    done += 1
  }

  inside
}

// Returns the values that have changed places, though the commit keeps no move of theirs, and
// nothing was wrong with where they were.
fn Merge.unexplained_moves(self) -> List<Int> {
  @before.ids().filter(id => {
    place = @before.place(id)
    @after.has(id)
      and @after.place(id) != place
      and not @is_gone(place)
      and not @moves_of(id).any(each => {
        (each.dropped is none and @edits.has(each))
          or (each.dropped is some(:outranked) and each.change.to() == place)
      })
  })
}

// Returns the values that are gone, and shouldn't be. One loss may explain another, but never
// itself.
fn Merge.unexplained_losses(self) -> List<Int> {
  var unexplained =
    (@before.ids() + @edits.flat_map(each => each.change.added())).filter(id => not @after.has(id))
  loop {
    explained = @recent.flat_map(each => @explained_by(each, unexplained))
    if not unexplained.any(id => explained.has(id)) { return unexplained }
    unexplained.retain(id => not explained.has(id))
  }
}

// A value may go if it's part of what someone saw and erased, or if it was made by an edit that
// couldn't stand. A move that couldn't stand only explains a loss if it has no way back.
fn Merge.explained_by(self, each: Edit, unexplained: [Int]) -> List<Int> {
  change = each.change
  id = change.effect.id()
  has_failed = each.dropped is not none or @is_erased(change.to(), unexplained)
  match change.effect {
    :delete(_) => change.removed()
    :set(_, content) => change.removed()
      + if @is_erased(Place { parent: id, content, key: none }, unexplained) {
        change.added()
      } else {
        []
      }
    :insert(_, _) => if has_failed { change.added() } else { [] }
    :move(_, _) => if has_failed and @has_no_way_back(each, unexplained) {
      all_inside(
        id,
        @recent.map(other => other.change.before) + @recent.map(other => other.change.after),
      )
    } else {
      []
    }
    :increment(_, _, _) | :splice(_, _, _) => []
  }
}

// The exception to rule 5. The place that its author took a value from is erased, or an edit has
// filled its key, or has moved it into that very value or anything that's in it. An edit that was
// outranked only counts if two people moved the value, and its author was the one who lost.
fn Merge.has_no_way_back(self, move: Edit, unexplained: [Int]) -> Bool {
  id = move.change.effect.id()
  losers = @moves_of(id).filter(each => each.dropped is some(:outranked)).map(each => each.author)
  is_contested = @moves_of(id).any(each => each.author != move.author)
  blockers = @recent.filter(each => {
    each.change.effect.id() != id
      and (each.dropped is not some(:outranked) or (is_contested and losers.has(each.author)))
  })

  home = move.change.from() else panic("it's a move")
  @is_erased(home, unexplained)
    or (home.key is not none and blockers.any(each => each.change.to() == home))
    or all_inside(id, blockers.map(each => each.change.after)).has(home.parent)
}

// Whether a place is gone, for a reason that's already known. A set is such a reason, whatever
// became of the value that it overwrote.
fn Merge.is_erased(self, place: Place?, unexplained: [Int]) -> Bool {
  at = place else return false
  is_overwritten = @recent.any(each => {
    each.change.effect is :set(id, _)
      and id == at.parent
      and each.change.before.has_content(id, at.content)
  })

  @is_gone(at) and (is_overwritten or not unexplained.has(at.parent))
}
