import system { FakeLog, FakeStdout }

test "the north room is sent the long way round, and then cut off" {
  var stdout = FakeStdout.new()
  code = with Console = edit stdout, Log = FakeLog.new() { main() }
  expect code == 0

  printed = stdout.out.utf8_lossy()
  expect printed.contains("The north door shuts: 17 changed, 12 with a different step.")
  expect printed.contains("# ^ < < < < < < < < #     # . . . . . . ~ . . #")
  expect printed.contains("# X < < # ? ? ? ? ? #     # . . . # ? ? ? ? ? #")
}
