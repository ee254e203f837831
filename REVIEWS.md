# Reviews

## 2027-01-07, at 1b41526
One bug was found.

### Bug: a move is dropped as outranked though nobody else moved the card, which can then be lost
The board is `{"todo":["card"],"doing":[],"done":[]}`, and everyone starts at revision 0.

1. Ann moves `todo/0` to `doing/0`, and submits that. It's commit 1, and she receives it.
2. Bo, who has received nothing, deletes the empty `doing`. That's commit 2.
3. Ann, who hasn't received commit 2, moves `doing/0` to `done/0`. That's commit 3.

**The right answer** is `{"done":["card"],"todo":[]}`. The card and `done` are both there, and only
Ann has moved the card. SPEC.md says that an edit follows its target through a move. NOTES.md says
that when a move is taken back, its author's later edits to that value follow it back, and rule 3
says that an edit which can be made is made. The same three edits do give that answer if Bo's
reaches the server before both of Ann's, or after both.

**What it did.** Every copy ends as `{"done":[],"todo":["card"]}`. Commit 3 is empty, and Ann is
told that her move to `done` was `:outranked`.

**With a third person, the card is lost.** Cy receives only commit 1, and so sees an empty `todo`.
He deletes it, as commit 4. It should end as `{"done":["card"]}`, as it does if Ann's second move
arrives before Bo's delete. It ends as `{"done":[]}`, though nobody deleted a column that they saw
the card in. Only Cy's receipt has the card.

### For the owner to decide
Each of these was seen. They follow from the tickets or from NOTES.md, but could hurt a user.

- **A client that follows README.md's table still splits a correction.** The table says to send
  after each edit, so the first keystroke after a pause always goes alone. On `"Buy milj"`, Bo
  backspaces and types `k`, while Ann's `" today"` arrives first. That ends as `"Buy mil todayk"`,
  which is the ticket's own complaint. If both make that fix, it can end as `"Buy milkk"`, and `cat`
  against `dog` on `""` as `"cdatog"`. Should README.md tell apps to wait for a pause before they
  call `next_submission`? It now says that a correction stays in one piece, and that two people who
  type the same fix make it once.
- **Whether two splices count as one depends on the next keystroke.** On `"teh"`, (0, 3, "the")
  against (0, 3, "the") and (3, 0, "n") gives `"thethen"`. On `"Untitled"`, two people select it all
  and type `Tea` and `Toast`, and each sends the `T` alone. That gives `"Teaoast"`.
- **What's typed just before a replaced word can land after it.** On `"Buy milk"`, Ann's
  (4, 4, "eggs") and Bo's (4, 0, "oat ") give `"Buy eggsoat "`.
- **Emptying a column before deleting it doesn't keep its cards safe.** On `{"a":["card"],"b":[]}`,
  Ann moves the card to `b` and deletes `a`. If Bo deletes the empty `b`, the card is lost. If he
  deletes `a`, he's told that his delete was `:already_done`, and yet it erases the card from `b`.
  A card that Ann makes in `inbox` and moves out is lost if Bo deletes `inbox`. Each time the card
  is in his receipt, and Ann isn't told.
- **A restart can cost an offline client all its edits.** After `Server.resume` from a snapshot
  that's newer than the client's revision, its submission is refused with `:forgotten_revision`,
  and README.md has it start again without them.
- **Two clients that share an id can lose an edit with no error.** Each adds 1 to `0`. Both are
  confirmed, and it ends as `1`.
- **Inserts can swap sides.** On `["x"]`, a delete of `x`, an insert after it and an insert before
  it, arriving in that order, give `["after","before"]`.
- **One large paste can hold the server for seconds.** A million pasted `é`s against 10,000
  scattered keystrokes took 5 s, and twice as much of both took 22 s. README.md's guide of a second
  for 1,000 operations against 1,000 suggests far less.

### What else was tried, and was right
All but the last were run from another project, which had added the package with `stet add`.

- Odd JSON through snapshots, submissions and receipts: null, huge numbers, NUL, half surrogates,
  repeated keys, and malformed operations and splices. A snapshot 10,000 levels deep reads back.
  Increments and indexes at the ends of their ranges.
- Known answers, some 550,000 in all. Cards that are moved into a deleted column go back in their
  old order, with or without inserts around them. If all of one person's moves are dropped, the
  board is the other's.
- 400,000 draws of two edits against one, with that one arriving before, between and after them.
  Wherever only the middle order differed, a move had been dropped as in the bug above.
- Times at two sizes: bursts of 100,000 keystrokes, splices of 20,000 stretches, a map of 400,000
  keys, 100,000 inserts in one list or map, 200,000 digits and 600 clients. Apart from the paste
  above, the slowest was 12 s for the server, for 100,000 inserts at the front of a list.
- The project's own audit, on smaller documents with more moves: 900,000 pairs of runs and 109,000
  network sessions. It passed, so it doesn't catch the bug above.
