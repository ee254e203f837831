# Notes

## Rules that must always hold
README.md and the tests cite these by number.

1. Whichever of two edits I apply first, I end up with the same document as everyone else.
2. My edit changes the thing that I aimed it at, wherever that has moved, and never its neighbor.
3. If my edit can't be made any more, I'm told that it was dropped. Otherwise it's made.
4. When two of us write to the same place, the same one of us wins on every copy.
5. Moving things around never duplicates anything, and never loses what nobody deleted. The
   exception is a value whose move can't stand, and which has no way back: the place that it came
   from has been erased, or an edit with priority has filled its key or moved that place inside it.
   If two people moved it, the loser's later edits count as having priority here. The value is then
   lost, with all that's in it. A new value that's put in something which is erased goes with it,
   even if its author had gone on to move it out.
6. My edits count once, however often the network repeats them.
7. An edit that's refused changes nothing.
8. If an operation that someone else has committed is dropped because of my unconfirmed edit, I'm
   told, once, unless it's dropped as already done.
9. Nothing leaves the server's document without being in a receipt, whole.
10. No edit that the server accepts makes its document too deep to be read back.
11. What I type stays, once and in order, unless someone who could see it removes it, or its whole
    text is erased.
12. What I remove from a text is only ever the characters that I picked.
13. A joined splice does to my text exactly what its keystrokes did one by one.
14. If a move is taken back, that doesn't cancel a later move of the same value by someone who had
    seen the first.
15. One delete or set that stops all of the moves of a bulk move takes time in proportion to their
    number.
16. I'm only told that my move was already done if the value really got to where I was moving it, or
    had never left there.

## Other rules
These are the ones that neither SPEC.md nor README.md gives.

### Erasing
- A delete or a set erases all that its author saw there, including what someone else has moved out
  since. It does so even if it's reported as dropped.
- What's inserted or typed on either side of something that a third person removes may end up in one
  gap. It then goes in order of arrival, and so may swap sides.

### Taking moves back
- A value goes back to where its move started, and no further unless the move before is taken back
  too. Its author's later edits to it follow it back. An edit of theirs that needed the key which it
  had left is dropped, unless that edit has priority.
- If two people move the same value, and the winner's move is taken back, the value may go to where
  the loser put it, though they're told that their move was dropped. If that place can't take it
  either, it goes back to where it came from. A winner who moves it straight back keeps it there.
  But someone whose move was taken back before it met the other person's isn't a winner.
- A commit takes a run of moves back last first. Of the values that were moved out of what it
  erases, it deletes the first before the delete or the set, and the others after.
- A winner's way back shows in the loser's commit as three moves: to where the value came from, a
  move that leaves it there, and on to the loser's place. Whenever a move is followed by one that
  leaves its value there, an identical move with priority isn't dropped as already done. It stays,
  and outranks the other person's later moves of that value.
- A move that only does what a repair has done stays in its submission until it's known to be done,
  as a move that leaves its value where it is. Until then it can still be outranked, or lose its
  target or its destination. It's never in the commit.
- In a commit that has no notes, each move counts as one that somebody made, and none as a repair.

### What `overridden` lists
- It can list a repair, but not one that gave way to a move of its value, which counts as already
  done.
- It leaves out an edit that's undone without being dropped: one that both people made and the
  second then undid, or one that's made and then goes with a value that's lost under rule 5.
- It isn't corrected if the edit that overrode is later dropped or refused.

### Typing
- Two splices are identical if they are when they meet, since a commit only has the rewritten form.
  If Cy removes all of a typo before Ann's and Bo's identical fixes arrive, those only add, and so
  both happen. If Ann deletes the `a` of `ab` and then replaces `b` with `x`, while Bo replaces `ab`
  with `x`, there's one `x`.
- A splice that removes and adds nothing is never already done. It's only dropped with its text.
- A keystroke can join a splice that skips characters, or that was split by rewriting, or that was
  only followed by operations which have since been dropped.
- If a joined splice is left only removing, it starts at its first stretch, as any such splice does.
  That's then its end, even if the last keystroke was further left.
- A cursor isn't checked against a document, so one that's past the end of its text is still
  followed.

### Refusals
- An operation that doesn't fit is refused for that, however deep it is. In a commit, the first
  operation that doesn't fit or is too deep decides the error. A repeat is never too deep.
- The server doesn't remember a refusal. If a submission that was too deep comes again, and other
  people's edits have made room, it's committed.
- A client that's further behind than the server's history can't find out whether its last
  submission was committed.

### JSON
- A map lists its keys in the order of their bytes.
- A number with a point or an exponent is kept as it was written, and can't be incremented.
- `-0` is read as `0`, and half of a surrogate pair as U+FFFD.
