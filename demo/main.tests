import system { FakeLog, FakeStdout }

test "each bush falls into step, and the two lock" {
  var stdout = FakeStdout.new()
  code = with Console = edit stdout, Log = FakeLog.new() { main() }
  expect code == 0
  expect stdout.out.utf8_lossy()
    .ends_with("Firing together: ABCD, EFGH\nLocked from tick 40, repeating every 12 ticks.\n")
}
