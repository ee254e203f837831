// Two people edit a board at once. Ann deletes the second column, while Bo renames a card in the
// third and votes for one in the second.

import treeot { Client, Path, Server, Value }

const board = """
  [
    \{"name": "To do", "cards": [\{"title": "Write", "votes": 0\}]\},
    \{"name": "Maybe", "cards": [\{"title": "Paint", "votes": 0\}]\},
    \{"name": "Done", "cards": [\{"title": "Plan", "votes": 0\}]\}
  ]
  """

fn first_card(column: Size, field: Str) -> Path {
  [:index(column), :key("cards"), :index(0), :key(field)]
}

// A real program would send the submission and the commits over its network, as JSON.
fn sync(edit client: Client, edit server: Server) {
  loop {
    if client.next_submission() is some(submission) { _ = server.submit(submission) }
    for commit in server.commits_after(client.revision) {
      for dropped in client.receive(commit).dropped {
        Console.print("Edit {dropped.index} was dropped: {dropped.reason}")
      }
    }

    if client.is_settled() { return }
  }
}

fn main() {
  var server = Server.new(Value.from_json(board))
  var ann = Client.new("ann", server.snapshot())
  var bo = Client.new("bo", server.snapshot())

  ann.apply(treeot.delete([:index(1)]))
  bo.apply(treeot.set(first_card(2, "title"), :text("Plan the launch")))
  bo.apply(treeot.increment(first_card(1, "votes"), 1))

  sync(edit ann, edit server)
  sync(edit bo, edit server)
  sync(edit ann, edit server)

  Console.print("Ann sees {ann.document.to_json()}")
  Console.print("Bo sees  {bo.document.to_json()}")
}
