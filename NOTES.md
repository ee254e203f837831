# Notes

## Open questions
- **Must rule 15 also hold when only some of the moves fail?** It holds if the delete or the set
  stops them all. But an edit that stands is still rewritten past each earlier repair. So if Ann
  sorts 10,000 texts into `archive` and `spam`, and Bo deletes `archive`, the server takes 10 to 20
  seconds, and four times that for twice as many. To mend that, a merge would have to count
  positions in a list for a whole run at once, and no longer go pair by pair, as its proofs do.

## Rules that must always hold
These hold for splices as they do for the other operations.

1. Whichever of two edits I apply first, I end up with the same document as everyone else.
2. My edit changes the thing that I aimed it at, wherever that has moved, and never its neighbor.
3. If my edit can't be made any more, I'm told that it was dropped. Otherwise it's made.
4. When two of us write to the same place, the same one of us wins on every copy.
5. Moving things around never duplicates anything, and never loses what nobody deleted. The
   exception is a value whose move can't stand, and which has no way back: the place that it came
   from has been erased, or an edit with priority has filled its key or moved that place inside it.
   If two people moved it, the loser's later edits count as having priority here. The value is then
   lost, with all that's in it. A new value that's put in something which is erased goes with it,
   even if its author had gone on to move it out.
6. My edits count once, however often the network repeats them.
7. An edit that's refused changes nothing.
8. If an operation that someone else has committed is dropped because of my unconfirmed edit, I'm
   told, once, unless it's dropped as already done.
9. Nothing leaves the server's document without being in a receipt, whole.
10. No edit that the server accepts makes its document too deep to be read back.
11. What I type stays, once and in order, unless someone who could see it removes it, or its whole
    text is erased.
12. What I remove from a text is only ever the characters that I picked.
13. A joined splice does to my text exactly what its keystrokes did one by one.
14. If a move is taken back, that doesn't cancel a later move of the same value by someone who had
    seen the first.
15. One delete or set that meets a bulk move takes time in proportion to the number of moves. See
    the open question.
16. I'm only told that my move was already done if the value really got to where I was moving it, or
    had never left there.

## Other rules
- Of two competing writes, the one that reaches the server first wins. The later one comes back as
  dropped.
- A value that's moved out of something that someone else deletes goes with it. A delete takes all
  that its author saw there.
- A value that's moved into something that someone else deletes survives. The move is taken back,
  even if the server had already accepted it. If it has no way back, it's lost, as rule 5 says.
- A value never goes further back than its last move. If both ends of that move are erased, it's
  lost, even if an earlier place survives.
- A delete or a set that's reported as dropped still erases what was moved out of its target.
- Inserts on either side of an item that a third person deletes may swap sides. If the delete
  reaches the server first, the two share a gap, and go in order of arrival.
- When a move is taken back, its author's later edits to that value follow it back. An edit of
  theirs that needed the key which it had left is dropped, unless that edit has priority.
- If two people move the same value, and the winner's move is taken back, the value may go to where
  the loser put it, though they're told that their move was dropped. If that place can't take it
  either, it goes back to where it came from. A winner who moves it straight back keeps it there.
- Someone isn't a winner if their first move never met the other person's. Ann moves a card from
  `todo` to `doing` and straight back, while Bo deletes `doing` and only then moves the card to
  `done`. His delete has already sent the card back, so his move stands.
- A winner's way back shows in the loser's commit as three moves: to where the value came from, a
  move that leaves it there, and on to the loser's place. Whenever a move is followed by one that
  leaves its value there, an identical move with priority isn't dropped as already done. It stays,
  and outranks the other person's later moves of that value.
- A commit takes a run of moves back last first. Of the values that were moved out of what it
  erases, it deletes the first before the delete or the set, and the others after.
- A move that only does what a repair has done is dropped as outranked, or as having lost its target
  or its destination, if that happens to it before it's known to be done. Until then it stays in its
  submission, as a move that leaves its value where it is. It's never in the commit.
- When a committed edit is undone by someone who hadn't seen it, that person is told, and its author
  isn't. They just see it happen.
- `overridden` can list a repair, but not one that gave way to a move of its value, which counts as
  already done. It isn't corrected if the edit that overrode is later dropped or refused.
- A commit that has no notes doesn't say which of its operations are repairs, so each of its moves
  counts as one that somebody made.
- `overridden` doesn't list an edit that's undone without being dropped: one that both people made
  and the second then undid, or one that's made and then goes with a value that's lost under rule 5.
  What's erased is still in the receipt.
- Two splices are identical if they are when they meet, since a commit only has the rewritten form.
  If Cy removes all of a typo before Ann's and Bo's identical fixes arrive, those only add, and so
  both happen. If Ann deletes the `a` of `ab` and then replaces `b` with `x`, while Bo replaces `ab`
  with `x`, there's one `x`.
- If Ann and Bo make the same fix, but one of them first typed right in front of it, both happen.
- A client that sends after each edit sends the first keystroke after a pause alone, so a correction
  can still be split.
- Two people who insert the same value at the same key share it, and all that either then does to
  it. Two notes that are both made empty as `Untitled` become one.
- An operation that's been dropped no longer counts as a client's latest, so a keystroke can join
  the splice that came before it.
- A splice that skips characters isn't joined to the one before it, but the next keystroke can join
  it, as it can one that was split by rewriting.
- If a joined splice is left only removing, it starts at its first stretch, as any such splice does.
  That's then its end, even if the last keystroke was further left.
- A splice that removes and adds nothing is never already done. It's only dropped with its text.
- What's typed on either side of a stretch that's removed may end up at one position, and then goes
  in order of arrival.
- A cursor isn't checked against a document, so one that's past the end of its text is still
  followed.
- A client that's further behind than the server's history has to start again from a snapshot, and
  can't find out whether its last submission was committed.
- An operation that doesn't fit is refused for that, however deep it is. In a commit, the first
  operation that doesn't fit or is too deep decides the error. A repeat is never too deep.
- The server doesn't remember a refusal. If a submission that was too deep comes again, and other
  people's edits have made room, it's committed.
- A map lists its keys in the order of their bytes. A number with a point or an exponent is kept as
  it was written, and can't be incremented.
- JSON is read to 10,000 levels, which is the parser's limit. `-0` is read as `0`, and half of a
  surrogate pair as U+FFFD. A JavaScript build runs out of stack at a few thousand levels.
