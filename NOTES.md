# Notes

## Open questions
SPEC.md leaves these open. Each has the answer that the package gives today.

- **Who wins a competing write?** The one that reaches the server first. The later one comes back
  as dropped, so its author always hears of it.
- **A card is moved out of a column that someone else deletes. Does it survive?** No. A delete takes
  all that its author saw there, and follows it through a move like any other edit.
- **A card is moved into a column that someone else deletes. Does it survive?** Yes. Nobody asked to
  delete it, so the move is taken back, even if the server had already accepted it.
- **What if that card can't go back?** It's lost, which is the exception in rule 5. Keeping it would
  mean putting it somewhere that nobody chose, or undoing a later edit that has priority. On
  `{"a":1,"list":[]}`, Ann moves `a` into the list and inserts a new `a`. If the server gets Bo's
  delete of the list after that, the 1 is lost, and nobody is told. It's also lost if Ann moves `a`
  into the list and inserts a `b`, while Bo renames `a` to `b`, inserts a new `a` and deletes the
  list. Keeping it there would mean dropping Bo's insert, which nothing was wrong with at the time.

## Rules that must always hold
1. Whichever of two edits I apply first, I end up with the same document as everyone else.
2. My edit changes the thing that I aimed it at, wherever that has moved, and never its neighbor.
3. If my edit can't be made any more, I'm told that it was dropped. Otherwise it's made.
4. When two of us write to the same place, the same one of us wins on every copy.
5. Moving things around never duplicates anything, and never loses what nobody deleted. The one
   exception is a value whose move can't stand, and which has no way back: the place that it came
   from has been erased, or an edit with priority has filled its key or moved that place inside it.
   If two people moved it, the loser's later edits count as having priority here. The value is then
   lost, with all that's in it.
6. My edits count once, however often the network repeats them.
7. An edit that's refused changes nothing.

## Other rules
- When a move is taken back, its author's later edits to that value follow it back. An edit of
  theirs that needed the key which it had left is dropped, unless that edit has priority.
- If two people move the same value, and the winner's move is taken back, the value may go to where
  the loser put it, though they're told that their move was dropped. If that place can't take it
  either, it goes back to where it came from.
- A new value that's put in something which is erased goes with it, even if its author had gone on
  to move it out.
- Nobody is told that an edit which the server has already committed is later overwritten, deleted
  or moved back. They just see that happen.
- A client that's further behind than the server's history has to start again from a snapshot, and
  can't find out whether its last submission was committed.
- A map lists its keys in the order of their bytes. A number with a point or an exponent is kept as
  it was written, and can't be incremented.
- JSON is read to 10,000 levels, which is the parser's limit. Operations have no limit on depth, as
  two moves that each kept to one might not do so together. At some hundreds of thousands of levels,
  the stack runs out.
