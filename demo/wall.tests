import system { FakeLog, FakeStdout }

test "the second wall is refused, as README.md shows" {
  var stdout = FakeStdout.new()
  code = with Console = edit stdout, Log = FakeLog.new() { main() }
  expect code == 0
  expect stdout.out.utf8_lossy().lines() == [
    "built a wall between 0 and 1",
    "no wall between 1 and 2: it would cut off 1",
    "1 was farther",
    "2 was rerouted",
  ]
}
