// Runs the laws, to show that real servers and clients meet their conditions.

import ../notation { delete, insert, move, parse, splice }

test "a client that's two commits behind has its submission confirmed" {
  start = parse("[[1],[2]]")
  var server = Server.new(start), client = Client.new("ann", server.snapshot())
  client.apply(delete("1"))
  _ = client.next_submission()
  _ = server.submit(Submission { client: "bo", sequence: 0, base: 0, ops: [move("0/0", "1/0")] })
  _ = server.submit(Submission { client: "cy", sequence: 0, base: 0, ops: [insert("0", "3")] })
  expect a_submission_is_confirmed(server, client, start)
}

test "a submission isn't committed again after a restart, or once it's forgotten" {
  sent = Submission { client: "ann", sequence: 0, base: 0, ops: [insert("0", "1")] }
  loss = each(Event.forget_through(1), :save_snapshot)
  events = [
    Event.submit(sent),
    :restart,
    :submit(sent),
    loss,
    :submit(sent),
    :restart,
    :submit(sent),
  ]
  expect a_submission_counts_once(Server.new(parse("[]")), sent, events)
}

test "keystrokes that are joined do what they did one by one" {
  edits = [splice("", 2, 0, "xy"), splice("", 3, 2, ""), splice("", 1, 2, "Z")]
  expect joining_changes_nothing(:text("abcd"), edits)
}
