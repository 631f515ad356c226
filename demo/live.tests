import system { FakeLog, FakeStdout }

test "the live example prints what README.md shows" {
  var stdout = FakeStdout.new()
  code = with Console = edit stdout, Log = FakeLog.new() { main() }
  expect code == 0
  expect stdout.out.utf8_lossy() == """
    tick 10: [0]
    tick 15: [1]
    tick 17: [0]
    tick 22: [1]
    tick 26: [0]
    tick 34: [0]
    refused cue 0, for timer 1 at tick 40: the player has already reached that tick
    phases [6, 3], periods [8, 20], stopped [false, true]

    """
}
