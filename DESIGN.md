# How a merge takes moves back
This is for someone who's changing the package. README.md and NOTES.md say what it has to do. In
each example Ann's edits are committed first, and tests/design.tests plays them all.

A merge has two runs of operations. `first` is a commit, and has priority. `second` is what someone
made without seeing that commit. Each operation of one has to meet each of the other.

| Module in src/ | Its job |
|-|-|
| transform.stet | Rewrites two operations by their paths alone. |
| turn.stet, note.stet | Hold an operation in the middle of a merge, with its note and its role. |
| swap.stet | Decides what two turns become when paths aren't enough. |
| fate.stet | Gives the resulting operations their notes and roles. |
| merge.stet | Swaps pairs until each run follows the other. |
| batch.stet | Holds a run, and what's been dropped from it. |
| idle.stet | Says when an idle move is done. |
| standing.stet | Remembers the order of values that have left one list. |

## Repairs, notes and roles
When an operation is dropped, its author's copy has already applied it. So the other run gets a
*repair*, which clears up what it did. If Ann moves a card from `todo` to `doing` while Bo deletes
`doing`, his commit is a repair that moves the card back, and then his delete.

A repair has to meet the rest of the run too, and later other people's runs. It's nobody's wish, so
it gives way to a move of its value. A repair that the merge adds to `first` is never taken back in
turn. If it can't stand, it deletes its value, which is the loss that rule 5 allows.

An operation remembers two kinds of thing. Its *note* is sent and saved with it, so that the server
and every client rewrite it alike. Its *role* only lasts for the merge of one commit. The copies
agree whatever the notes say. Those only decide which edit gives way, in what order values go back,
and how long that takes.

## Home
If two people move the same value, the winner is rewritten to start from where the loser put it. It
may still have to be taken back, and the loser's place may be gone by then. So the winner's role
keeps its *home*, which is where it really started. Like a move's destination, that's the path that
the value would have once it was there.

> On `{"todo":["card"],"doing":[],"done":[]}`, Ann moves the card to `doing` and deletes `done`. Bo
> moves it to `done` and deletes `doing`. Her move wins, and now goes from `done` to `doing`. Both
> of those are deleted, but her home is `todo/0`, so it ends as `{"todo":["card"]}`.

## Stopover
A winner is taken back in three moves: a *stopover* at its home, a *pause* that leaves the value
there, and a move on to the loser's place. If the last one can't stand, the value stays at home.

> If Ann only makes her move, Bo's commit takes the card from `doing` to `todo`, pauses, takes it on
> to `done`, and deletes `doing`.

The pause is how a later merge knows a stopover. Say that Ann's next move, perhaps in a later
commit, is straight back to `todo`. That's identical to the stopover, and if both were dropped as
already done, the card would go on to `done`. So her move stays, and outranks that last step.

## Doom
When many moves go into something that's erased, each needs a repair. To rewrite each move past all
of the earlier repairs would take quadratic time. So a repair's note has the *doom* that it comes
before, which is the path that's about to be erased. The next move into that is taken back as soon
as it meets the repair, and the repairs end up last first.

> On `{"inbox":["a","b"],"archive":[]}`, Ann moves `a` and then `b` to `archive`, which Bo deletes.
> Her first move meets his delete, and leaves a repair whose doom is `archive`. Her second only has
> to meet that repair. His commit moves `b` back, moves `a` back, and deletes `archive`.

Values that were moved *out* of what's erased have to be deleted, and `has_caught` does the same job
for those. After the first, each such repair goes behind the eraser, where no later move meets it.

## Idle
A move that's identical to a repair isn't done yet. The repair only takes the value one move back,
and there may be more. So the move goes on as an *idle* one, which leaves its value where it is, and
takes over from any further repair. idle.stet drops it as already done once there can't be one.

> On `{"draft":"text"}`, Bo moves `draft` to `plan`, then to `notes`, and then back to `plan`. Ann
> inserts at `notes`. His second move is outranked, and its repair is just the same as his third,
> which goes idle. If that's all, it's already done. But if Ann goes on to insert at `plan`, the
> text goes back to `draft`, and his third move is outranked like the others.

## Standing
Once two neighbors have both left a list, their ways back lead to the same gap, so paths no longer
say which came first. A move's *standing* does. It has the move's id, which is its place among the
commits. We take it that the value which was moved first was ahead, and list only the exceptions. A
repair inherits the standing of the move that it takes back.

> On `{"todo":["x","y"],"doing":[],"done":[]}`, Ann moves `y` to `doing` and deletes `done`. Bo
> moves `x` to `done` and deletes `doing`. As his move passes hers, it notes that `x` was ahead,
> though it was moved later. Both go back to `todo/0`, and it ends as `{"todo":["x","y"]}`.
