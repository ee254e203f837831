# Notes

## Open questions
SPEC.md leaves these open. Each has the answer that the package gives today.

- **Who wins a competing write?** The one that reaches the server first. The later one comes back
  as dropped, so its author always hears of it.
- **A card is moved out of a column that someone else deletes. Does it survive?** No. A delete takes
  all that its author saw there, and follows it through a move like any other edit.
- **A card is moved into a column that someone else deletes. Does it survive?** Yes. Nobody asked to
  delete it, so the move is taken back, even if the server had already accepted it.
- **What if that card can't go back?** It's lost, which is the exception in rule 5. Keeping it would
  mean putting it somewhere that nobody chose, or undoing a later edit that has priority. On
  `{"a":1,"list":[]}`, Ann moves `a` into the list and inserts a new `a`. If the server gets Bo's
  delete of the list after that, the 1 is lost, and nobody is told. It's also lost if Ann moves `a`
  into the list and inserts a `b`, while Bo renames `a` to `b`, inserts a new `a` and deletes the
  list. Keeping it there would mean dropping Bo's insert, which nothing was wrong with at the time.
- **Should a card go further back than its last move?** It doesn't. Ann moves a card from `a` to `b`
  to `c`, and deletes `b`. Bo's delete of `c` then loses it, though `a` is still there. Keeping it
  would mean tracking every place that a value has been, across commits.
- **A new card is made in a column that someone else deletes, and then moved out. Does it survive?**
  No. Ann adds a card to `inbox` and moves it to `done`. If the server gets Bo's delete of `inbox`
  after that, the card is lost, though Bo never saw it, and nobody is told. Keeping it would mean
  turning her move into an insert.
- **Can a delete or a set that's reported as dropped still erase something?** Yes, what was moved
  out of its target. On `{"x":{"a":1}}`, Ann moves `x/a` to `y` and sets `x`. Bo's later set of `x`
  is outranked, but `y` is deleted. Bo's copy no longer has that value, so keeping it would mean
  sending values along with moves.
- **Two people insert on either side of an item that a third deletes. Do they keep their sides?**
  Not always. If the delete reaches the server first, the two share a gap, and go in order of
  arrival. Keeping their sides would mean remembering deleted items.
- **Should the server limit a document's depth?** It doesn't, as two moves that each kept to a limit
  might not do so together. One submission of 20 KB can nest a document over 10,000 levels deep,
  and its snapshots then can't be read from JSON, by a new client or after a restart. At some
  hundreds of thousands of levels, the stack runs out.

## Rules that must always hold
1. Whichever of two edits I apply first, I end up with the same document as everyone else.
2. My edit changes the thing that I aimed it at, wherever that has moved, and never its neighbor.
3. If my edit can't be made any more, I'm told that it was dropped. Otherwise it's made.
4. When two of us write to the same place, the same one of us wins on every copy.
5. Moving things around never duplicates anything, and never loses what nobody deleted. The
   exception is a value whose move can't stand, and which has no way back: the place that it came
   from has been erased, or an edit with priority has filled its key or moved that place inside it.
   If two people moved it, the loser's later edits count as having priority here. The value is then
   lost, with all that's in it. A new value that's put in something which is erased goes with it,
   even if its author had gone on to move it out.
6. My edits count once, however often the network repeats them.
7. An edit that's refused changes nothing.

## Other rules
- When a move is taken back, its author's later edits to that value follow it back. An edit of
  theirs that needed the key which it had left is dropped, unless that edit has priority.
- If two people move the same value, and the winner's move is taken back, the value may go to where
  the loser put it, though they're told that their move was dropped. That holds even if the winner
  had moved it straight back. If that place can't take it either, it goes back to where it came
  from.
- Nobody is told that an edit which the server has already committed is later overwritten, deleted
  or moved back. They just see that happen.
- A client that's further behind than the server's history has to start again from a snapshot, and
  can't find out whether its last submission was committed.
- A map lists its keys in the order of their bytes. A number with a point or an exponent is kept as
  it was written, and can't be incremented.
- JSON is read to 10,000 levels, which is the parser's limit. `-0` is read as `0`, and half of a
  surrogate pair as U+FFFD.
