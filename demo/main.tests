import system { FakeLog, FakeStdout }

test "each bush falls into step and the two lock, as README.md shows" {
  var stdout = FakeStdout.new()
  code = with Console = edit stdout, Log = FakeLog.new() { main() }
  expect code == 0
  expect stdout.out.utf8_lossy() == """
    A ............#.........#..........#...........#...........#...........#......
    B ...#........#.........#..........#...........#...........#...........#......
    C ........#.............#..........#...........#...........#...........#......
    D ...#........#.........#..........#...........#...........#...........#......
    E .............#.............#...........#...........#...........#...........#
    F ......#.........#..........#...........#...........#...........#...........#
    G .#...........#.............#...........#...........#...........#...........#
    H .#...........#.............#...........#...........#...........#...........#
    Firing together: ABCD, EFGH
    Locked from tick 40, repeating every 12 ticks.

    """
}
