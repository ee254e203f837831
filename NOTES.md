# Notes

## Open questions
- **Is someone a "winner" if their first move never met the other person's?** The package says no.
  Ann moves a card from `todo` to `doing` and straight back. Bo deletes `doing`, and only *then*
  moves the card to `done`. His delete has already sent the card back, so her second move is already
  done. His move isn't dropped, and the card ends in `done`.
- **Does rule 8 cover an edit that's undone without being dropped?** `overridden` only lists dropped
  operations, so it misses two kinds. One is an edit that both people made, and the second then
  undid, which is `:already_done`. The other is an edit that's made, and then goes with a value
  that's lost under rule 5. On `{"todo":[1],"done":[]}`, Ann adds 5 to the card and then deletes
  `done`, while Bo moves it to `done` and deletes `todo`. Bo is only told that his move was dropped,
  though his receipt does have the 6. Her delete might have come in a later commit than her edit,
  so a list of one commit's operations can't cover this.

## Rules that must always hold
1. Whichever of two edits I apply first, I end up with the same document as everyone else.
2. My edit changes the thing that I aimed it at, wherever that has moved, and never its neighbor.
3. If my edit can't be made any more, I'm told that it was dropped. Otherwise it's made.
4. When two of us write to the same place, the same one of us wins on every copy.
5. Moving things around never duplicates anything, and never loses what nobody deleted. The
   exception is a value whose move can't stand, and which has no way back: the place that it came
   from has been erased, or an edit with priority has filled its key or moved that place inside it.
   If two people moved it, the loser's later edits count as having priority here. The value is then
   lost, with all that's in it. A new value that's put in something which is erased goes with it,
   even if its author had gone on to move it out.
6. My edits count once, however often the network repeats them.
7. An edit that's refused changes nothing.
8. If my unconfirmed edit undoes an edit that someone else has committed, I'm told, once.
9. Nothing leaves the server's document without being in a receipt, whole.
10. No edit that the server accepts makes its document too deep to be read back.

## Other rules
- Of two competing writes, the one that reaches the server first wins. The later one comes back as
  dropped.
- A value that's moved out of something that someone else deletes goes with it. A delete takes all
  that its author saw there.
- A value that's moved into something that someone else deletes survives. The move is taken back,
  even if the server had already accepted it. If it has no way back, it's lost, as rule 5 says.
- A value never goes further back than its last move. If both ends of that move are erased, it's
  lost, even if an earlier place survives.
- A delete or a set that's reported as dropped still erases what was moved out of its target.
- Inserts on either side of an item that a third person deletes may swap sides. If the delete
  reaches the server first, the two share a gap, and go in order of arrival.
- When a move is taken back, its author's later edits to that value follow it back. An edit of
  theirs that needed the key which it had left is dropped, unless that edit has priority.
- If two people move the same value, and the winner's move is taken back, the value may go to where
  the loser put it, though they're told that their move was dropped. If that place can't take it
  either, it goes back to where it came from. A winner who moves it straight back keeps it there.
- That way back shows in the loser's commit as three moves: to where the value came from, a move
  that leaves it there, and on to the loser's place. Whenever a move is followed by one that leaves
  its value there, an identical move with priority isn't dropped as already done. It stays, and
  outranks the other person's later moves of that value.
- When a committed edit is undone by someone who hadn't seen it, that person is told, and its author
  isn't. They just see it happen.
- `overridden` can list a repair, since a commit doesn't say which of its operations are repairs. It
  isn't corrected if the edit that overrode is later dropped or refused.
- A client that's further behind than the server's history has to start again from a snapshot, and
  can't find out whether its last submission was committed.
- An operation that doesn't fit is refused for that, however deep it is. In a commit, the first
  operation that doesn't fit or is too deep decides the error. A repeat is never too deep.
- The server doesn't remember a refusal. If a submission that was too deep comes again, and other
  people's edits have made room, it's committed.
- A map lists its keys in the order of their bytes. A number with a point or an exponent is kept as
  it was written, and can't be incremented.
- JSON is read to 10,000 levels, which is the parser's limit. `-0` is read as `0`, and half of a
  surrogate pair as U+FFFD.
