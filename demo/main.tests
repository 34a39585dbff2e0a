import system { FakeLog, FakeStdout }

test "the town comes back, and its one overload is undone" {
  var stdout = FakeStdout.new()
  code = with Console = edit stdout, Log = FakeLog.new() { main() }
  printed = stdout.out.utf8_lossy()
  expect code == 0 and printed.count("OVERLOAD: undo") == 1
  expect printed.contains("everyone is running")
}
