import pulses { Network, Player, Response, Span, Timer, max_tick, run_with_cues }
import random
import ./helpers { agreed_lock, as_pairs, at, lone_timer, phases, played, span_of, ticks_of }

type Period = Int where 1 <= it <= max_tick

test "a retune scales the phase to the new cycle, and comes before a tap" {
  cues = [
    at(10, 0, :retune(15, [])),
    at(23, 0, :retune(4, [])),
    at(29, 0, :tap),
    at(29, 0, :retune(8, [Response { from_phase: 2, shift: -1 }])),
  ]
  expect ticks_of(0, played(lone_timer(), cues, 50)) == [11, 24, 28, 36, 44]

  var player = Player.with_cues(lone_timer(), cues)
  player.skip(10)
  expect player.snapshot().phases == [14] and player.snapshot().periods == [15]
  player.skip(29)
  expect player.snapshot().phases == [1] and player.snapshot().periods == [8]
}

test "timers that take turns still do so evenly at a faster or a slower tempo" {
  network = Network([0, 25, 50, 75].map(phase => Timer { period: 100, phase }), [])
  faster = List.filled_by(4, timer => at(125, timer, :retune(50, [])))
  expect phases(network, faster, 125) == [13, 25, 38, 0]
  expect as_pairs(played(network, faster, 200)).filter(beat => beat.0 > 100)
    == [(125, [3]), (137, [2]), (150, [1]), (162, [0]), (175, [3]), (187, [2]), (200, [1])]
  expect span_of(agreed_lock(network, faster, 200)) == Span { start: 125, length: 50 }
  expect run_with_cues(network, faster, 200).groups == [[0], [1], [2], [3]]

  slower = List.filled_by(4, timer => at(125, timer, :retune(200, [])))
  expect as_pairs(played(network, slower, 330)).filter(beat => beat.0 > 100)
    == [(126, [3]), (176, [2]), (226, [1]), (276, [0]), (326, [3])]
}

test "a much shorter period can merge phases that were close" {
  network = Network([10, 19, 20].map(phase => Timer { period: 100, phase }), [])
  result = run_with_cues(network, List.filled_by(3, timer => at(1, timer, :retune(10, []))), 20)
  expect as_pairs(result.beats) == [(8, [2]), (9, [0, 1]), (18, [2]), (19, [0, 1])]
  expect span_of(result.lock) == Span { start: 1, length: 10 } and result.groups == [[0, 1], [2]]
}

test "a stopped timer keeps its place through retunes, and two equal ones act as one" {
  cues = [
    at(8, 0, :stop),
    at(9, 0, :retune(4, [])),
    at(9, 0, :retune(4, [])),
    at(12, 0, :retune(4, [Response { from_phase: 0, shift: 1 }])),
    at(15, 0, :retune(10, [])),
    at(20, 0, :start),
  ]
  expect [8, 9, 12, 15].map(tick => phases(lone_timer(), cues, tick)[0]) == [7, 2, 2, 5]
  expect ticks_of(0, played(lone_timer(), cues, 40)) == [24, 34]
}

test "a stopped timer can be retuned, and stays stopped" {
  cues = [at(9, 0, :stop), at(12, 0, :retune(3, [])), at(13, 0, :retune(6, [])), at(20, 0, :start)]
  expect ticks_of(0, played(lone_timer(), cues, 30)) == [21, 27]
}

test "a retune is exact for the longest periods" {
  tenth = max_tick / 10
  network = Network([Timer { period: max_tick, phase: 7 * tenth - 1 }], [])
  cues = [at(1, 0, :retune(3 * tenth, []))]
  expect phases(network, cues, 1) == [210_000_000_000_000_000]
  expect ticks_of(0, played(network, cues, max_tick)).first() == 90_000_000_000_000_001
}

test "a retune between any two periods keeps a timer's share of its cycle, to within one tick" (
  old_period: Period,
  period: Period,
  seed: u64,
) {
  var rng = random.new(seed)
  before = each(0, rng.below(old_period), old_period - 1)
  network = Network([Timer { period: old_period, phase: before }], [])
  retune = at(1, 0, :retune(period, []))
  kept = phases(network, [retune, at(1, 0, :stop)], 1)[0]
  expect i128(kept) * old_period <= i128(before) * period < i128(kept + 1) * old_period
  expect ticks_of(0, played(network, [retune], period - kept)) == [period - kept]
}
