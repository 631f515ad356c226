import system { FakeLog, FakeStdout }

test "the example of strengths prints what README.md shows" {
  var stdout = FakeStdout.new()
  code = with Console = edit stdout, Log = FakeLog.new() { main() }
  expect code == 0
  expect stdout.out.utf8_lossy() == """
    fires at [18, 23, 43]
    refused cue 0, for timer 0 at tick 51: its strength must be from 0 to 1000

    """
}
