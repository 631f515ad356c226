import system { FakeLog, FakeStdout }

test "the first example prints what README.md shows" {
  var stdout = FakeStdout.new()
  code = with Console = edit stdout, Log = FakeLog.new() { main() }
  expect code == 0
  expect stdout.out.utf8_lossy() == """
    tick 7: [1]
    tick 8: [0]
    tick 18: [0, 1]
    tick 28: [0, 1]
    tick 38: [0, 1]
    tick 48: [0, 1]
    groups: [[0, 1]]
    repeats every 10 from 18

    """
}
