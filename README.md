# treeot

This package lets several people edit one JSON document at the same time, such as a board of cards
or a shared note. Each person's edits show at once on their own copy. A central server puts them in
one order, and rewrites each so that it still means the same thing after the others, which is called
operational transformation. An edit that can't be made any more is dropped, and its author is told.
The package does the bookkeeping for the server and its clients, and leaves the network and the disk
to you.

It's proved that the copies end up identical, and that an edit does what its author meant when it
meets one other edit. That it still does so over a longer session is only tested. The last section
has the full list.

## A server and two clients
Make a project with `stet new . tool empty`, and add the package with `stet add DIR you/treeot`,
where DIR is this folder. Then put this in src/main.stet, and run it with `stet run src/main.stet`.

```stet
import json
import you/treeot { Client, Commit, Server, Snapshot, Submission, Value }

// The server takes a submission, and answers with a commit that has to go to every client.
fn serve(edit server: Server, message: Str) -> Text {
  receipt = server.submit(json.decode<Submission>(message))
  json.encode(receipt.commit)
}

fn receive(name: Str, edit client: Client, message: Str) {
  update = client.receive(json.decode<Commit>(message))
  for dropped in update.dropped {
    Console.print("{name}'s edit {dropped.index} was dropped: {dropped.reason}")
  }
}

fn main() {
  var server = Server.new(Value.from_json(`["To do", "Maybe", "Done"]`))
  snapshot = json.encode(server.snapshot())
  var ann = Client.new("ann", json.decode<Snapshot>(snapshot))
  var bo = Client.new("bo", json.decode<Snapshot>(snapshot))

  // Ann deletes the second column, while Bo renames the second and the third.
  ann.apply(treeot.delete([:index(1)]))
  bo.apply(treeot.set([:index(1)], :text("Someday")))
  bo.apply(treeot.set([:index(2)], :text("Shipped")))

  // Both send their edits before they hear of the other's, and Ann's arrive first.
  var commits = List<Text>()
  if ann.next_submission() is some(sent) { commits.push(serve(edit server, json.encode(sent))) }
  if bo.next_submission() is some(sent) { commits.push(serve(edit server, json.encode(sent))) }

  for commit in commits {
    receive("Ann", edit ann, commit)
    receive("Bo", edit bo, commit)
  }

  Console.print("The server has {server.document.to_json()}")
  Console.print("Ann has {ann.document.to_json()}")
  Console.print("Bo has {bo.document.to_json()}")
}
```

It prints this. Bo's first edit lost its column, and his second followed its own to a new index.

```text
Bo's edit 0 was dropped: target_gone
The server has ["To do","Shipped"]
Ann has ["To do","Shipped"]
Bo has ["To do","Shipped"]
```

`Snapshot`, `Submission` and `Commit` are the only messages, and your network may repeat, reorder or
lose them. Pass each on whole. demo/main.stet is another small program, and this table has all that
an app has to call.

| When | Call |
|-|-|
| Someone joins | `Client.new(id, server.snapshot())`, with an id that's never been used |
| They edit | `client.apply(op)`, and send `client.next_submission()` if there is one. If they're typing, wait for a pause first |
| The server gets a submission | `server.submit(submission)`, and send the receipt's commit to every client, its author too |
| A client gets a commit | `client.receive(commit)`, which says what changed, which of its own edits were dropped, and which of the commit's it overrode. Then send `client.next_submission()` if there is one, unless they're still typing |
| A client reconnects, times out, fails with `:missed_commits`, or has a submission refused with `:forgotten_revision` | Give it `server.commits_after(client.revision)`, and send `client.unconfirmed_submission()` if there is one |
| `commits_after` refuses a client's revision, or its submission is refused for any other reason, such as `:too_deep` | Start a new client from a snapshot. The old one's unconfirmed edits aren't carried over |
| Every client has reached a revision | `server.forget_through(revision)`, to free the history |
| The server restarts | `Server.resume(snapshot, commits)`. Save each new commit before you send it. The history then starts at that snapshot, so use one that your slowest client has reached |

## Operations
A document is a `Value`, which holds whatever JSON can. A path is a list of steps, each a
`:key("title")` or an `:index(2)`, and prints as `["title", 2]`.

| Operation | What it does |
|-|-|
| `insert(at, value)` | Adds a value to a list, or under a key that the map doesn't have yet. |
| `delete(at)` | Removes a value. |
| `move(from, to)` | Takes a value out, and then inserts it. So `to` is the path that it has *afterward*. |
| `set(at, value)` | Overwrites a value that's already there. |
| `increment(at, amount)` | Adds to an integer. Integers have no limit, so this can't overflow. |
| `splice(at, position, count, text)` | Removes `count` characters of a text from `position` on, and adds `text` there. |

`apply` and `apply_all` change a document, or else fail and leave it alone. `op.follow(path)` says
where a value is after an operation, which keeps a selection on it.

## When edits conflict
The server gives priority to whichever edit reached it first. That one is `first` in this table, and
the other is `second`. The reason is what the author of a dropped edit is told.

| When | What happens | The reason |
|-|-|-|
| An edit's target is deleted, or is part of what a `set` overwrites | The edit is dropped, even if it moves its target out. So is an increment or a splice of a value that's set. | `:target_gone` |
| A value is inserted or moved into something that's deleted or overwritten | That's dropped, and a moved value goes back to where it was, if it still can. | `:destination_gone` |
| Both set the same value, move the same value, or fill the same key, or each moves a value into the other's | `first` wins, and `second` is dropped. | `:outranked` |
| Both do exactly the same when they meet, other than an increment, an insert in a list or a splice that removes nothing | It happens once, and neither needs applying again. | `:already_done` |
| Both put a value in the same gap of a list | Both happen, and `first`'s comes first. | |
| A splice only removes, and the other splice removes all of that | It's dropped. | `:already_done` |
| Any other two splices of one text | Both happen. If they start at the same position, what `first` adds comes first. | |

## Pitfalls
**Sending after each edit can part a correction.** The first keystroke then goes alone, and someone
else's typing can land between it and the rest. On `"Buy milj"`, Bo presses backspace and types `k`
while Ann adds `" today"`, and it can end as `"Buy mil todayk"`. So wait for a pause in the typing
before you call `next_submission`, even when a commit has just come. The client then sends the whole
burst as one splice.

**Equal values that are inserted under one key become one.** If Ann and Bo each make an empty note
at `Untitled`, they share it, and all that either then does to it. Her `milk` and his `secret` end
up in one text, even if each went on to rename the note. So give each new entry a key of its own,
such as the client's id and a counter, and keep its title in a field.

**The same fix can happen twice.** Two splices only count as one if they're identical when they
meet. They aren't if one person types on, or has just typed right in front of the fix. If both
change `"teh"` to `"the"`, and Bo goes on to type `n`, it ends as `"thethen"`. No setting prevents
that, but nothing is lost, and either person can delete the extra letters. It's rarer if you show
people each other's cursors. For a short field that's replaced whole, use `set`, so that one wins.

**A card can be lost though nobody deleted it.** Ann moves a card from `todo` to `doing` and deletes
the empty `todo`, while Bo deletes the empty `doing`. Her move can't stand, and the card has no way
back. A new card is lost too if the column that it was made in is deleted, even if it had been moved
out. Rule 5 in NOTES.md lists the cases. The server's receipt has the card in its `erased`, perhaps
inside its column, so save that and offer a trash can. A new card that never got into the server's
document is in its author's `Update.dropped` instead.

## When one person undoes another's work
An edit that was made without seeing a commit can undo part of it, as when Bo deletes the column
that Ann has just added a card to. If she had moved the card there, her move is taken back, though
the server had accepted it. Ann isn't told, and just sees it happen.

`Update.overridden` tells Bo, when he receives her commit. It lists the commit's operations that are
dropped because of his unconfirmed edits, whether those are sent or waiting. Each is a `Dropped`,
with the operation as the commit has it, its position there, and the reason. They're in the commit's
order, and those that are `:already_done` are left out. The list is empty for a client's own commit,
and for one that it has received before.

```stet
fn receive(edit client: treeot.Client, commit: treeot.Commit) {
  for lost in client.receive(commit).overridden {
    Console.print("You undid edit {lost.index} of {commit.client}'s commit: {lost.reason}")
  }
}
```

`Receipt.erased` has each value that a commit took out of the server's document, so that you can
keep a trash can. There's one entry for each delete and each set in the commit, in order, including
any that the server added to clear up after a dropped edit. `at` is the operation's path, and
`value` is all that was there just before it. Among them is one for each stretch that a splice
removes, in the text's order. Its `value` is the removed characters, and its `position` is where
they were just before that splice. Other entries have no `position`. The list is empty for a repeat,
so save it along with the commit.

```stet
fn submit(edit server: treeot.Server, edit trash: List<treeot.Erased>, sent: treeot.Submission) {
  receipt = server.submit(sent)
  for erased in receipt.erased {
    Console.print("{sent.client} erased {erased.value.to_json()} at {erased.at}")
    trash.push(erased)
  }
}
```

## Typing
Give a client one splice for each keystroke. It shows each at once, and joins a burst of them into
one splice until you take its next submission. Two people who splice the same text both keep their
work. This shows that for two splices, without a server.

```stet
import you/treeot { Cursor, Value }

fn main() {
  var note = Value.text("Buy milk")
  anns = treeot.splice([], 4, 0, "oat ")
  bos = treeot.splice([], 8, 0, " today")

  (_, bos_after_anns) = treeot.transform(anns, bos)
  treeot.apply(edit note, anns)
  treeot.apply_all(edit note, bos_after_anns.ops())
  Console.print(note.to_json())  // "Buy oat milk today"

  cursor = anns.follow_cursor(Cursor { at: [], position: 8 }) else return
  Console.print("{cursor.position}")  // 12
}
```

Characters are Unicode code points, so convert the positions of an editor that counts in UTF-16.
Positions start at 0. A splice that doesn't fit fails with `:no_value`, `:not_a_text` or
`:past_the_end`.

A character that either person removes is gone, and what the other added inside that stretch stays.
What one splice adds stays in one piece. But **letters that two people type at one spot at the same
moment can interleave,** since each submission has a splice of its own.

`op.follow_cursor(cursor)` says where a cursor is after any operation, so call it for each one in
`Update.applied`. A cursor goes where a character typed at it, with priority, would go, so it stays
put when someone else types exactly there. There's none if its text is deleted or overwritten.

## Transforming without a server
`transform(first, second)` takes two operations that were made on the same document, and returns
each as it should be applied after the other.

```stet
import you/treeot { Value }

fn main() {
  var board = Value.from_json(`["To do", "Maybe", "Done"]`)
  anns = treeot.delete([:index(1)])
  bos = treeot.set([:index(2)], :text("Shipped"))

  (_, bos_after_anns) = treeot.transform(anns, bos)
  treeot.apply(edit board, anns)
  treeot.apply_all(edit board, bos_after_anns.ops())
  Console.print(board.to_json())  // ["To do","Shipped"]
}
```

Each result is `:kept(op)`, `:dropped(reason)` or `:repaired(repair, op)`, and its `.ops()` is what
to apply. `transform_all` does the same for two lists of operations, and returns two batches, which
have `.ops()` and `.dropped_ops()`.

### Repairs
A dropped edit has already been applied on its author's copy, and perhaps on the server. So the edit
that stopped it may come with a *repair*, which clears up first. Here Ann moves a card to a column
that Bo deletes, and the repair moves it back.

```stet
import json
import you/treeot { Value }

fn main() {
  var board = Value.from_json(`{"todo": ["card"], "doing": []}`)
  anns = treeot.move([:key("todo"), :index(0)], [:key("doing"), :index(0)])
  bos = treeot.delete([:key("doing")])

  (_, bos_after_anns) = treeot.transform(anns, bos)
  for op in bos_after_anns.ops() { Console.print(json.encode(op)) }

  treeot.apply(edit board, anns)
  treeot.apply_all(edit board, bos_after_anns.ops())
  Console.print(board.to_json())
}
```

```text
{"move":[["doing",0],["todo",0]]}
{"delete":["doing"]}
{"todo":["card"]}
```

A server's commits have repairs too. A repair is nobody's wish, so it never outranks a later move of
its value, even from a commit. A move that only does what a repair has done is `:already_done` if
its value really is there. If that depends on an edit of its author's that could still be dropped,
they're told on the commit of the submission that has the move.

## The fine print
NOTES.md has the rules that must always hold, and the rarer cases. DESIGN.md explains how moves are
taken back, for those who change the package.

### Messages
A submission or a commit may have `notes`, which say such things as which of its operations are
repairs. Pass those on and save them with it. One that has none is still read. A client works out
its own commit just as the server does, so upgrade the two together.

The server believes a submission's client id, so check that against who sent it. It believes its
notes too. False ones can get other people's concurrent moves dropped, but can't make copies differ.

### When keystrokes are joined
`client.apply` joins a new splice to the client's latest operation if all of these hold:

- That operation is a splice of the same text, and `next_submission` hasn't returned it yet.
- The new splice *carries on* from it. The earlier one's *end* is its position plus the length of
  what it adds. That has to be at least the new one's position, and at most its position plus its
  count, as it is for typing, a backspace and a forward delete. If commits have arrived in between,
  this goes by the earlier splice as it's been rewritten.
- The new splice doesn't skip characters before or between its stretches. One that `treeot.splice`
  makes never does.

The joined splice removes each character of the older text that either removed. It adds what's left
of the earlier one's text, and then the new one's. If they cancel out, it removes and adds nothing,
and is still sent. The next keystroke can join it in turn. Nothing else is joined.

| On `"Buy milj"`, as (position, count, text) | What's submitted |
|-|-|
| (8, 0, "u"), (9, 0, "g") | (8, 0, "ug") |
| (7, 1, ""), (7, 0, "k") | (7, 1, "k") |
| (8, 0, "x"), (8, 1, "") | (8, 0, "") |
| (8, 0, "x"), (0, 0, "y") | Both, as they were made |

A joined splice meets other people's edits as any splice does. So a correction stays in one piece if
all of it goes in one submission, and two people who type the same fix make it once if their splices
are still identical when they meet. "Pitfalls" has the cases in which that isn't so.

If a joined splice is dropped, `Update.dropped` lists each of its keystrokes as it was made, with
the number of edits before it. A receipt and `overridden` only know the joined splice.

### Rewritten splices
If someone types inside what a splice removes, it's rewritten to remove several stretches. It's a
`:splice(at, splice)`, where `splice.removed` lists each `Stretch { position, count }`, and
`splice.added` goes at `splice.position`. All of those positions are in the text as it is before the
splice. The stretches are in order and never touch. `splice.position` is where the first one starts,
or may be earlier if the splice adds something. JSON that breaks those rules isn't read.

```json
{"splice":[["title"],{"position":1,"removed":[{"position":1,"count":2},{"position":4,"count":2}],"added":""}]}
```

## Limits
### The order of values that go back
Values whose moves are taken back return to their list in their old order. There's a limit to that
for neighbors that are out of the list at the same time, since their order can't always be told:

- Each move remembers up to 32 other moves out of its list that came in the opposite order to their
  values. Several in a row of one commit count as one. Beyond that, the value whose move reached the
  server first comes first.
- If two people moved one of the values, or something new was put in the gap that they left, it's
  settled as for two inserts in one gap.
- A card that's moved back by hand counts as something new in its gap. Say that `todo` has `x` and
  `y`, and Ann moves `y` and then `x` to `doing`, and then `y` back. If Bo deletes `doing`, `x`
  lands after `y`.

### Indexes
No list has more than 2^48 items, so an index over that fits no document, and nor does a splice's
position or count. `transform`, `transform_all`, `server.submit` and `client.receive` fail with
`:impossible_index` if they're given one. `follow` returns none for such a path, and `follow_cursor`
for such a cursor.

### Depth
An insert or a set is too deep if it would put any value, counting what's inside its own, at a path
of more than 1,000 steps. So is such a move, if its destination's path is longer than its source's.
`client.apply` fails with `:too_deep` for such an edit. So does `server.submit`, if any operation of
the commit that it would make is too deep. That includes a repair, and an edit that's only too deep
after other people's, which its author's client had accepted. To check a move to a longer path takes
time in proportion to the size of its value. A splice is never too deep.

Nothing else has this limit, so a deeper document that was saved still opens. JSON is read to 10,000
levels, so don't give `Server.new` one that's deeper than that. A JavaScript build reads fewer: it
runs out of stack and panics at a few thousand.

### Time
The server sets no limit on sizes, so set your own for callers that you don't trust. Merging takes
time in proportion to the product of the two sides' operations, about a second for 1,000 against
1,000. These figures are for an optimized build.

- One delete or set takes back 10,000 moves into it, or erases 10,000 values that were moved out of
  it, in about a twentieth of a second. If each move was a commit of its own, that's about half a
  second.
- **An edit that stands still has to pass each repair that came before it,** and a repair counts as
  an operation. So if 10,000 moves alternate between two lists and one is deleted, that takes about
  ten seconds, and about twenty if the 5,000 that stand all come last.
- A splice costs more for each stretch that it has, and for what it adds. A million pasted
  characters against 10,000 scattered keystrokes take seconds. A burst of typing is one operation,
  so two bursts of 10,000 keystrokes merge in about a millisecond.
- Applying a splice takes time in proportion to its text. 10,000 keystrokes in a text of 100,000
  characters take well under a second.

## What's proved and what's tested
`stet prove` checks the proofs, and `stet test --scripts` runs the tests. The main laws are in
proved.stet and src/proof/protocol.stet, and the rest of src/proof/ has the reasons.

That an edit does what its author meant is only proved when one operation meets one other. For
longer runs, and so through a server, it's proved that the copies agree. That each edit still does
what was meant, or is dropped for a true reason, is only tested.

### What's proved
These hold for all documents and operations, whenever the call doesn't panic.

**Two operations**
- If two operations each fit a document, then each one's transformed form fits after the other, and
  both orders give identical documents.
- A path that `follow` gives leads to the very value that the old one led to. If the operation
  changed that value or something in it, this is only tested.
- An operation that `transform` keeps makes the same edit, and its target is the one that `follow`
  gives. For two splices of one text, see below.
- A kept insert or move lands in the list or the map that its author chose, with the same key, or at
  an index that's only shifted as an item's would be. Of two inserts in one gap, `first`'s comes
  first.
- `transform` drops an operation whose target or destination is gone, and `second` if the two
  compete. It never outranks `first`, and only drops both if they're the same. A reason that it
  gives is true.
- A repair takes back what the dropped operation did, or deletes a value that it had moved out of
  what's being erased. A repair that moves a value back only turns into a delete if the place that
  it's going to is erased. How it meets later edits once it's in a commit is only tested.
- `transform` never panics, unless the stack runs out. It and `transform_all` only fail for an
  impossible index.
- Applying operations does what a plain model says, or else fails and changes nothing.

**Splices**
- A new splice fits a text unless it reaches past the end, and then replaces just the characters
  that were picked.
- Two splices of one text give that text without what either removes, with the rest in order, and
  with what each adds in one piece where its splice started, `first`'s first in a tie. Identical
  splices that remove something happen once.
- A rewritten splice adds the same text, and removes just the picked characters that are left. It's
  dropped as already done in just the two cases in the table of conflicts.
- A cursor goes where `transform` puts a character that's typed at it with priority. There's none
  just if that would be dropped, or has an impossible index.

**Joining**
- A client joins an edit to the last one that's waiting just if both are splices of one text, and
  the new one carries on and skips nothing. Any other edit is kept as it was made, and what's been
  submitted doesn't change.
- A joined splice removes just the characters of the older text that either removed, and adds what's
  left of the earlier one's text and then the new one's.
- It does to the document exactly what its keystrokes did one by one.

**Runs of operations**
- Two runs that each fit a document give identical documents in both orders, and `transform_all`
  always ends.
- `transform_all` either keeps each operation, once, or lists it once as dropped, as it was written.

**The server and its clients**
- A commit is its submission, transformed past what others had committed since its base, without the
  moves that repairs have already made. A submission that's refused or answered as a repeat changes
  nothing.
- A client that starts from the server's document and gets its commits always has that document
  followed by its own unconfirmed edits, and so just that document once it's settled. That holds
  whatever the commits' notes say.
- The server accepts such a client's submission, if the history goes back to its base, has no commit
  with that client's id since then, and its commit isn't too deep. The client can then take in every
  commit up to its own, which is the one that it expects. If it sends the submission again on a
  later base, that gives the same commit, or is a repeat of it.
- A client refuses an edit that's too deep, and takes any other that fits. The server makes no
  commit that's too deep, and no submission takes its document deeper than 1,000 steps, or than it
  already was.
- `overridden` only has operations of the commit, at their true positions, once each and in order,
  and none that's `:already_done`. It's empty for a client's own commit and for a repeated one.
- A receipt's `erased` has just one entry for each delete and each set in the commit, in order, with
  its path and all that was there, and one for each stretch of a splice, with its position and its
  characters. It's empty for a repeat.
- Once a submission is committed, nothing that its author sent before seeing that is committed
  again, through any submissions, trimming and restarts. That assumes each commit is saved.
- `resume` rebuilds the document from any snapshot and the commits that follow it, and refuses a
  gap. `forget_through` only drops the commits up to its revision.

### What's only tested
Tests check each of these, and nothing proves it.

- The order within a list when a move shares a gap with another value, and that a pair of edits
  loses and duplicates nothing. Every pair of edits to seven small documents is compared with a
  model that has ids in place of paths.
- That each edit in a run keeps its target, its destination and its order among its neighbors, that
  the reason for a drop is true, and that nothing is duplicated, or lost except as rule 5 in
  NOTES.md says. src/audit.tests checks those by ids, on random runs. It doesn't check the order
  against a neighbor that someone else moved, or whose move was dropped. tests/card.tests checks
  for losses when people fight over one value, that a loser whose moves are all dropped doesn't take
  it from where the winner left it, and that its only mover is never outranked.
- That a move is only `:already_done` if the server's document has had its value there. The audit
  checks that, and tests/renaming.tests tries every short run of renames.
- That values go back to a list in their old order, which tests/order.tests checks on random
  sessions.
- That over a run or a session, what someone types stays once and in order, and a splice only
  removes letters that its author picked. The same audit checks those, with no letter typed twice,
  and checks a joined splice against each of its keystrokes.
- Which error an operation that doesn't fit gets, and which edits a receipt lists as dropped.
- That a client reports each of its dropped edits once, joined or not, and that the laws above add
  up over a whole session with many clients. Three clients use a network that loses, repeats and
  reorders, and a server that restarts and trims its history, and every commit gets the same audit.
- That `overridden` has the right operations. In those sessions, each of another person's inserts,
  sets, increments and splices that add something is either applied or reported. So is each move,
  unless the client had moved that value or overridden an edit to it. Deletes, other splices and
  reasons are checked by examples.
- That no submission, commit or pair of runs causes a panic.
- How long things take, by test/bulk.stet and test/large.stet, and that the examples here work in a
  new project, by test/readme.sh.
- JSON, and that a snapshot or a commit at the limit on depth can be read back.

A client also checks at run time that each commit with its id is the one that it expects. That
catches two clients that share an id, unless they send the same edits, which then count only once.
