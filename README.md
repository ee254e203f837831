# treeot

Operational transformation for nested maps and lists. When two people edit a document at once, it
rewrites each one's operations so that they still mean the same thing after the other's, and every
copy ends up identical. It has the bookkeeping for a central server and its clients, and leaves the
network and the disk to you.

Add it to a project with `stet add DIR you/treeot`, where DIR is this folder.

```stet
import you/treeot { Value }

fn main() {
  var board = Value.from_json(`["To do", "Maybe", "Done"]`)
  anns = treeot.delete([:index(1)])
  bos = treeot.set([:index(2)], :text("Shipped"))

  (_, bos_after_anns) = treeot.transform(anns, bos)
  treeot.apply(edit board, anns)
  treeot.apply_all(edit board, bos_after_anns.ops())
  Console.print(board.to_json())  // ["To do","Shipped"]
}
```

demo/main.stet does the same kind of thing through a server and two clients.

## Operations
A document is a `Value`, which holds whatever JSON can. A path is a list of steps, each a
`:key("title")` or an `:index(2)`.

| Operation | What it does |
|-|-|
| `insert(at, value)` | Adds a value to a list, or under a key that the map doesn't have yet. |
| `delete(at)` | Removes a value. |
| `move(from, to)` | Takes a value out, and then inserts it. So `to` is the path that it has *afterward*. |
| `set(at, value)` | Overwrites a value that's already there. |
| `increment(at, amount)` | Adds to an integer. Integers have no limit, so this can't overflow. |

`apply` and `apply_all` change a document, or else fail and leave it alone. `op.follow(path)` says
where a value is after an operation, which keeps a cursor on it.

## Transforming
`transform(first, second)` returns each operation as it should be applied after the other. That's
`:kept(op)`, `:dropped(reason)`, or `:repaired(repair, op)` if what the dropped one did has to be
cleared up first. In each case, `.ops()` is what to apply. `transform_all` does the same for two
lists of operations, and returns two batches, which have `.ops()` and `.dropped_ops()`.

| When | What happens | The reason |
|-|-|-|
| An edit's target is deleted, or is part of what a `set` overwrites | The edit is dropped, even if it moves its target out. So is an increment of a number that's set. | `:target_gone` |
| A value is inserted or moved into something that's deleted or overwritten | That's dropped, and a moved value stays where it was. | `:destination_gone` |
| Both set the same value, move the same value, or fill the same key, or each moves a value into the other's | `first` wins, and `second` is dropped. | `:outranked` |
| Both do exactly the same, other than an increment or an insert in a list | It happens once, and neither needs applying again. | `:already_done` |
| Both put a value in the same gap of a list | Both happen, and `first`'s comes first. | |

No list has more than 2^48 items, so an index over that fits no document. `transform`,
`transform_all`, `server.submit` and `client.receive` fail with `:impossible_index` if they're given
one, and `follow` returns none for such a path.

## The server and its clients
The server gives priority to whatever reached it first. `Snapshot`, `Submission` and `Commit` are
the messages, which `json.encode` writes and `json.decode` reads. They may be repeated,
reordered or lost.

| When | Call |
|-|-|
| Someone joins | `Client.new(id, server.snapshot())`, with an id that's never been used |
| They edit | `client.apply(op)`, and send `client.next_submission()` if there is one |
| The server gets a submission | `server.submit(submission)`, and send the receipt's commit to every client, its author too |
| A client gets a commit | `client.receive(commit)`, which says what changed and which of its own edits were dropped. Then send `client.next_submission()` if there is one |
| A client reconnects, times out, or fails with `:missed_commits` | Give it `server.commits_after(client.revision)`, and send `client.unconfirmed_submission()` if there is one |
| A client is too far behind, or its `unconfirmed_submission()` is refused | Start a new client from a snapshot |
| Every client has reached a revision | `server.forget_through(revision)`, to free the history |
| The server restarts | `Server.resume(snapshot, commits)`. Save each new commit before you send it |

The server believes a submission's client id, so check that against who sent it. It also sets no
limit on sizes, so set your own for callers that you don't trust: merging takes time in proportion
to the product of the two sides' operations, about a second for 1,000 against 1,000, and a document
that's nested over 10,000 levels deep can't be read from JSON.

## What's proved and what's tested
These are proved for all documents and operations, of calls that return. proved.stet states the
first two, and src/proof/ has the reasons.
- If two operations, or two runs of them, each fit a document, then each one's transformed form fits
  after the other, and both orders give identical documents.
- A path that `follow` gives leads to the very value that the old one led to, unless the operation
  changed that value's contents. An operation that `transform` keeps makes the same edit, and its
  target is the one that `follow` gives.
- `transform` drops an operation whose target is gone. It never outranks `first`, and only drops
  both if they're the same. A reason that it gives is true, though `:outranked` is only tested where
  a move is involved.
- Applying operations does what a plain model says, or else fails and changes nothing.
- A submission that the server refuses or answers as a repeat changes nothing. It isn't committed
  while its author has a commit in the history that came after its base.
- A client that starts from the server's document and gets its commits always has that document
  followed by its own unconfirmed edits, and so just that document once it's settled.

These are only tested:
- Which moves compete, where in a list a value lands, and that nothing is lost or duplicated. Every
  pair of edits to five small documents is compared with a model that has ids in place of paths.
- That edits in a run keep their targets, that dropped ones are reported, that `transform_all`
  always ends, and that the server's commit is the one that its client expects. Random runs, and
  three clients on a network that loses, repeats and reorders, have to end with each increment on
  its own number, once, or else reported as dropped.
- JSON, and resuming or trimming the server's history.

A client checks at run time that each commit with its id is the one that it expects.
