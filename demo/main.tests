import system { FakeLog, FakeStdout }

test "the rename finds its card, and the vote is dropped" {
  var stdout = FakeStdout.new()
  code = with Console = edit stdout, Log = FakeLog.new() { main() }
  merged = `[{"cards":[{"title":"Write","votes":0}],"name":"To do"},`
    + `{"cards":[{"title":"Plan the launch","votes":0}],"name":"Done"}]`

  expect code == 0
  expect stdout.out.utf8_lossy().lines()
    == ["Edit 1 was dropped: target_gone", "Ann sees {merged}", "Bo sees  {merged}"]
}
