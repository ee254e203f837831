# Reviews

## 2027-01-07, at 1b41526
One bug was found.

### Bug: a move is dropped as outranked though nobody else moved the card, which can then be lost
The board is `{"todo":["card"],"doing":[],"done":[]}`, and everyone starts at revision 0.

1. Ann moves `todo/0` to `doing/0`, and submits that. It's commit 1, and she receives it.
2. Bo, who has received nothing, deletes the empty `doing`. That's commit 2.
3. Ann, who hasn't received commit 2, moves `doing/0` to `done/0`. That's commit 3.

**The right answer** is `{"done":["card"],"todo":[]}`. The card and `done` are both there, and only
Ann has moved the card. SPEC.md says that an edit follows its target through a move. NOTES.md says
that when a move is taken back, its author's later edits to that value follow it back, and rule 3
says that an edit which can be made is made. The same three edits do give that answer if Bo's
reaches the server before both of Ann's, or after both.

**What it did.** Every copy ends as `{"done":[],"todo":["card"]}`. Commit 3 is empty, and Ann is
told that her move to `done` was `:outranked`.

**With a third person, the card is lost.** Cy receives only commit 1, and so sees an empty `todo`.
He deletes it, as commit 4. It should end as `{"done":["card"]}`, as it does if Ann's second move
arrives before Bo's delete. It ends as `{"done":[]}`, though nobody deleted a column that they saw
the card in. Only Cy's receipt has the card.

### For the owner to decide
Each of these was seen. They follow from the tickets or from NOTES.md, but could hurt a user.

- **A client that follows README.md's table still splits a correction.** The table says to send
  after each edit, so the first keystroke after a pause always goes alone. On `"Buy milj"`, Bo
  backspaces and types `k`, while Ann's `" today"` arrives first. That ends as `"Buy mil todayk"`,
  which is the ticket's own complaint. If both make that fix, it can end as `"Buy milkk"`, and `cat`
  against `dog` on `""` as `"cdatog"`. Should README.md tell apps to wait for a pause before they
  call `next_submission`? It now says that a correction stays in one piece, and that two people who
  type the same fix make it once.
- **Whether two splices count as one depends on the next keystroke.** On `"teh"`, (0, 3, "the")
  against (0, 3, "the") and (3, 0, "n") gives `"thethen"`. On `"Untitled"`, two people select it all
  and type `Tea` and `Toast`, and each sends the `T` alone. That gives `"Teaoast"`.
- **What's typed just before a replaced word can land after it.** On `"Buy milk"`, Ann's
  (4, 4, "eggs") and Bo's (4, 0, "oat ") give `"Buy eggsoat "`.
- **Emptying a column before deleting it doesn't keep its cards safe.** On `{"a":["card"],"b":[]}`,
  Ann moves the card to `b` and deletes `a`. If Bo deletes the empty `b`, the card is lost. If he
  deletes `a`, he's told that his delete was `:already_done`, and yet it erases the card from `b`.
  A card that Ann makes in `inbox` and moves out is lost if Bo deletes `inbox`. Each time the card
  is in his receipt, and Ann isn't told.
- **A restart can cost an offline client all its edits.** After `Server.resume` from a snapshot
  that's newer than the client's revision, its submission is refused with `:forgotten_revision`,
  and README.md has it start again without them.
- **Two clients that share an id can lose an edit with no error.** Each adds 1 to `0`. Both are
  confirmed, and it ends as `1`.
- **Inserts can swap sides.** On `["x"]`, a delete of `x`, an insert after it and an insert before
  it, arriving in that order, give `["after","before"]`.
- **One large paste can hold the server for seconds.** A million pasted `é`s against 10,000
  scattered keystrokes took 5 s, and twice as much of both took 22 s. README.md's guide of a second
  for 1,000 operations against 1,000 suggests far less.

### What else was tried, and was right
All but the last were run from another project, which had added the package with `stet add`.

- Odd JSON through snapshots, submissions and receipts: null, huge numbers, NUL, half surrogates,
  repeated keys, and malformed operations and splices. A snapshot 10,000 levels deep reads back.
  Increments and indexes at the ends of their ranges.
- Known answers, some 550,000 in all. Cards that are moved into a deleted column go back in their
  old order, with or without inserts around them. If all of one person's moves are dropped, the
  board is the other's.
- 400,000 draws of two edits against one, with that one arriving before, between and after them.
  Wherever only the middle order differed, a move had been dropped as in the bug above.
- Times at two sizes: bursts of 100,000 keystrokes, splices of 20,000 stretches, a map of 400,000
  keys, 100,000 inserts in one list or map, 200,000 digits and 600 clients. Apart from the paste
  above, the slowest was 12 s for the server, for 100,000 inserts at the front of a list.
- The project's own audit, on smaller documents with more moves: 900,000 pairs of runs and 109,000
  network sessions. It passed, so it doesn't catch the bug above.

## 2027-01-07, a second review, at 9a121d9
Four more bugs were found, and the one above is still there. Everything was run from another
project, which had added the package with `stet add`. Times are from `stet build`.

### Bug 1: one delete holds the server for over a minute, after a bulk move
The document is `{"inbox":[…],"archive":[],"spam":[]}`, with 10,000 short texts in `inbox`. Both
people start at revision 0.

1. Ann archives them all, by moving `inbox/0` to `archive/0`, then to `archive/1`, and so on. That's
   one submission of 400 KB, which the server commits in 0.1 s.
2. Bo, who hasn't seen that, deletes the empty `archive`. His submission has that one operation.

**The right answer** is to put the texts back within a second or so. README.md says that merging
takes time in proportion to the product of the two sides' operations, about a second for 1,000
against 1,000. This is 10,000 against 1, a hundredth of that. If Bo deletes `spam`, it takes 0.01 s.

**What it did.** The document was right, but `server.submit` took 81 s for Bo's delete, and his
`client.receive` took 79 s for Ann's commit. Twice the moves take four times as long: 0.7 s for
1,000, 4 s for 2,500 and 20 s for 5,000. A limit on the size of Bo's submission wouldn't help.

- If his delete arrives first, her submission takes 84 s.
- If he deletes `inbox`, it takes 50 s, and 227 s for 20,000 moves.
- If he sets `archive` to `[]`, it's as slow: 6 s for 3,000 moves.

### Bug 2: two cards swap places, though neither move stands
The board is `{"todo":["x","y"],"doing":[],"done":[]}`, and both start at revision 0.

1. Ann moves `todo/0` to `doing/0`, and deletes `done`. That's commit 1.
2. Bo moves `todo/1` to `done/0`, and deletes `doing`. That's commit 2.

**The right answer** is `{"todo":["x","y"]}`. README.md says that a value which is moved into
something that's deleted "stays where it was", and nobody reordered `todo`. That is the answer if
Bo's commit comes first, or if either of them deletes before moving.

**What it did.** Every copy ends as `{"todo":["y","x"]}`. Bo is told that both moves were dropped as
`:destination_gone`. It's the same if a third person deletes `done`, between Ann's commit and Bo's.

### Bug 3: README.md's trash can doesn't compile for a user
Add the package to a project with `stet add`, as README.md says. Write `import you/treeot`, and
paste in the `submit` function from "When one person undoes another's work".

**The right answer** is that it builds, as the other three examples do. It's the only one that shows
how to use `Receipt.erased`.

**What it did.** It's refused at `{erased.at}`, with the error `not-printable`, since the path can't
be interpolated. The same function builds and runs in this package's own demo/.

### Bug 4: a move that nobody made is reported as already done
The document is `{"draft":"text"}`, and both start at revision 0.

1. Ann inserts 2 at `notes`, and then 1 at `plan`. That's commit 1.
2. Bo moves `draft` to `plan`, then `plan` to `notes`, and then `notes` back to `plan`.

**The right answer** is that all three moves are `:outranked`, as they are if Ann makes her inserts
in the other order. README.md has `:already_done` mean that both did the same, and it happened once.

**What it did.** It ends as `{"draft":"text","notes":2,"plan":1}`, which is right. But Bo's receipt
and his update both give his last move as `:already_done`, which says that his text is at `plan`.

### For the owner to decide
Each of these was seen. They follow from README.md or NOTES.md, but could hurt a user.

- **Two new notes with the same default name become one.** On `{}`, Ann inserts `""` at `Untitled`,
  types `milk` and renames it `Shopping`. Bo does the same with `secret` and `Diary`. It ends as
  `{"Shopping":"milksecret"}`. If Bo just makes his `Untitled` and deletes it again, that erases her
  `Shopping`. If the two start with different contents, all of his note is dropped, though both
  ended with different names. Should README.md tell apps to give each new entry a key of its own?
- **A loser's move can destroy a card that the winner moved to safety.** On
  `{"todo":["card"],"doing":[],"done":[]}`, Ann deletes `done` and moves the card to `doing`, and
  that's committed. Bo had moved it to `done` and deleted the empty `todo`. It ends as
  `{"doing":[]}`. If Ann moves before she deletes, the card stays in `doing`. Rule 5 allows the
  loss, since Bo's move has no way back, but hers was sound and had priority.
- **The same fix is made twice if one person typed in front of it first.** On `"teh cat"`, Ann makes
  (0, 3, "the"). Bo makes (0, 0, "See ") and (4, 3, "the"). It ends as `"theSee the cat"`, whether
  or not his two are joined.
- **A JavaScript build doesn't read 10,000 levels,** which README.md gives as the limit. With
  `stet run --js`, a snapshot 3,000 levels deep opens, and one of 5,000 runs out of stack and
  panics. No edit can make one that deep.

### What else was tried, and was right
- 350,000 sessions of two to four people who move, insert, set and delete on small boards, with
  every message sent as JSON, against a new model with ids. I set aside those with the first
  review's bug. In the rest, nothing that someone saw and erased survived, a surviving value's last
  kept move stood if its destination did, and no `:target_gone` or `:destination_gone` was false. I
  traced the shortest losses, which were within rule 5. Bugs 2 and 4 came up here.
- Three people who make the very same run of edits get it once, in 166,000 draws, and in 20,000 more
  of corrections to a text with repeated letters.
- 37,000 pairs of runs, each cut into commits and submissions in three ways. One ended differently,
  where a dropped edit left a move that goes nowhere, which NOTES.md has a rule for.
- A document at the limit on depth, through a submission, a commit and a snapshot, in a task and in
  a JavaScript build. Snapshots that are both deep and large. More malformed messages.
- A restart from 200,000 commits, and a submission from before them all, each under a second. So was
  one delete or set against 10,000 sets, inserts or moves that stay inside its target.
- The rest of the interface from another project, and `stet release`, which passes.
