import pulses {
  Beat, Cue, Link, Lock, Network, Player, Pulse, Refusal, Response, Snapshot, Span, Timer,
  find_lock, find_lock_with_cues, find_span, find_span_with_cues, max_strength, max_tick,
  run_with_cues,
}
import random
import ./helpers {
  agreed_lock, as_pairs, at, late_nudge, lone_timer, phases, played, shifted_by, span_of, ticks_of,
  two_fireflies, with_rows,
}

test "a tap is one pulse, and two taps are two" {
  network = Network([Timer { period: 10, responses: late_nudge }], [])
  cues = [3, 16, 22, 22].map(tick => at(tick, 0, :tap))
  expect ticks_of(0, played(network, cues, 45)) == [10, 17, 22, 32, 42]
  expect agreed_lock(network, cues, 45)
    == Lock { start: 22, length: 10, beats: [Beat { tick: 32, timers: [0] }] }
}

test "a soft tap advances a timer less, and a hard one more" {
  network = Network([shifted_by(5, 20)], [])
  cues = [at(3, 0, :tap_with(50)), at(20, 0, :tap_with(300))]
  expect phases(network, cues, 3) == [5] and phases(network, cues, 20) == [17]
  expect ticks_of(0, played(network, cues, 50)) == [18, 23, 43]
  expect span_of(agreed_lock(network, cues, 50)) == Span { start: 20, length: 20 }
}

test "a tap that holds back is rounded toward zero, and stops at phase 0" {
  network = Network([shifted_by(-3, 10)], [])
  cues = [at(5, 0, :tap_with(50)), at(15, 0, :tap_with(200))]
  expect phases(network, cues, 5) == [4] and phases(network, cues, 15) == [0]
  expect ticks_of(0, played(network, cues, 40)) == [11, 25, 35]
}

test "a hard tap does nothing before the first row, and after it can set off a chain" {
  network = Network([with_rows(10, [(5, 1)]), shifted_by(100, 30)], [Link { from: 0, to: 1 }])
  cues = [at(3, 0, :tap_with(1000)), at(6, 0, :tap_with(900))]
  expect as_pairs(played(network, cues, 30)) == [(6, [0, 1]), (16, [0, 1]), (26, [0, 1])]
}

test "the pulses that a hard tap sets off are no harder" {
  network = Network([shifted_by(1, 10), shifted_by(2, 30)], [Link { from: 0, to: 1 }])
  expect phases(network, [at(3, 0, :tap_with(1000))], 3) == [0, 5]
}

test "the second tap in a tick looks up the phase that the first left" {
  network = Network([with_rows(20, [(0, 2), (6, 10)])], [])
  expect ticks_of(0, played(network, [at(4, 0, :tap_with(150)); 2], 30)) == [4, 24]
}

test "taps in one tick go hardest first, in whatever order they're given" {
  network = Network([with_rows(40, [(0, 2), (6, 10)])], [])
  cues = [at(4, 0, :tap_with(50)), at(4, 0, :tap), at(4, 0, :tap_with(150))]
  order = each([0, 1, 2], [0, 2, 1], [1, 0, 2], [1, 2, 0], [2, 0, 1], [2, 1, 0])
  var player = Player.with_cues(network, [cues[order[0]], cues[order[1]]])
  player.skip(3)
  player.cue(cues[order[2]])
  player.skip(4)
  expect player.snapshot().phases == [4 + 3 + 10 + 5]
}

test "a ghost note doesn't cancel an accent in its tick" {
  order = each([50, 1000], [1000, 50])
  cues = order.map(strength => at(4, 0, :tap_with(strength)))
  expect ticks_of(0, played(Network([with_rows(20, [(0, 2), (5, -1)])], []), cues, 30)) == [4, 24]
}

test "the harder of two taps looks up its row first" {
  network = Network([with_rows(20, [(0, 2), (6, 10)])], [])
  cues = [at(4, 0, :tap_with(50)), at(4, 0, :tap_with(150))]
  expect phases(network, cues, 4) == [12] and ticks_of(0, played(network, cues, 30)).first() == 12
}

test "a tap comes before its tick's pulses from links" {
  timers = [Timer { period: 10 }, with_rows(30, [(0, 2), (12, 10)])]
  network = Network(timers, [Link { from: 0, to: 1 }])
  cues = [at(10, 1, :tap_with(150))]
  expect phases(network, cues, 10) == [0, 23]
  expect ticks_of(1, played(network, cues, 30)).first() == 17
}

test "a hard tap is lost on a stopped timer and follows a retune, and a silent one delays a lock" {
  network = Network([shifted_by(4, 10)], [])
  cues = [
    at(3, 0, :stop),
    at(4, 0, :tap_with(1000)),
    at(6, 0, :start),
    at(6, 0, :retune(12, with_rows(12, [(0, -1), (3, 3)]).responses)),
    at(6, 0, :tap_with(200)),
    at(30, 0, :tap_with(0)),
  ]
  expect phases(network, cues, 4) == [2] and phases(network, cues, 6) == [9]
  expect ticks_of(0, played(network, cues, 50)) == [9, 21, 33, 45]
  expect span_of(agreed_lock(network, cues, 50)) == Span { start: 30, length: 12 }
}

test "a soft tap brings a huge shift inside the cycle" {
  network = Network([shifted_by(9 * max_tick, max_tick)], [])
  expect ticks_of(0, played(network, [at(1, 0, :tap_with(10))], max_tick)).first() == max_tick / 10
}

test "a strike is an ordinary firing, and happens once in its tick" {
  links = [Link { from: 0, to: 1 }, Link { from: 1, to: 0 }]
  network = Network([shifted_by(100, 10), shifted_by(100, 12)], links)
  cues = [at(4, 1, :strike), at(4, 1, :strike), at(14, 0, :strike)]
  expect as_pairs(played(network, cues, 30)) == [(4, [0, 1]), (14, [0, 1]), (24, [0, 1])]
  expect span_of(agreed_lock(network, cues, 30)) == Span { start: 14, length: 10 }
}

test "a retune scales the phase to the new cycle, and comes before a tap" {
  cues = [
    at(10, 0, :retune(15, [])),
    at(23, 0, :retune(4, [])),
    at(29, 0, :tap),
    at(29, 0, :retune(8, [Response { from_phase: 2, shift: -1 }])),
  ]
  expect ticks_of(0, played(lone_timer(), cues, 50)) == [11, 24, 28, 36, 44]

  var player = Player.with_cues(lone_timer(), cues)
  player.skip(10)
  expect player.snapshot().phases == [14] and player.snapshot().periods == [15]
  player.skip(29)
  expect player.snapshot().phases == [1] and player.snapshot().periods == [8]
}

test "timers that take turns still do so evenly at a faster or a slower tempo" {
  network = Network([0, 25, 50, 75].map(phase => Timer { period: 100, phase }), [])
  faster = List.filled_by(4, timer => at(125, timer, :retune(50, [])))
  expect phases(network, faster, 125) == [13, 25, 38, 0]
  expect as_pairs(played(network, faster, 200)).filter(beat => beat.0 > 100)
    == [(125, [3]), (137, [2]), (150, [1]), (162, [0]), (175, [3]), (187, [2]), (200, [1])]
  expect span_of(agreed_lock(network, faster, 200)) == Span { start: 125, length: 50 }
  expect run_with_cues(network, faster, 200).groups == [[0], [1], [2], [3]]

  slower = List.filled_by(4, timer => at(125, timer, :retune(200, [])))
  expect as_pairs(played(network, slower, 330)).filter(beat => beat.0 > 100)
    == [(126, [3]), (176, [2]), (226, [1]), (276, [0]), (326, [3])]
}

test "a stopped timer keeps its place through retunes, and two equal ones act as one" {
  cues = [
    at(8, 0, :stop),
    at(9, 0, :retune(4, [])),
    at(9, 0, :retune(4, [])),
    at(12, 0, :retune(4, [Response { from_phase: 0, shift: 1 }])),
    at(15, 0, :retune(10, [])),
    at(20, 0, :start),
  ]
  expect [8, 9, 12, 15].map(tick => phases(lone_timer(), cues, tick)[0]) == [7, 2, 2, 5]
  expect ticks_of(0, played(lone_timer(), cues, 40)) == [24, 34]
}

test "a retune is exact for the longest periods" {
  tenth = max_tick / 10
  network = Network([Timer { period: max_tick, phase: 7 * tenth - 1 }], [])
  cues = [at(1, 0, :retune(3 * tenth, []))]
  expect phases(network, cues, 1) == [210_000_000_000_000_000]
  expect ticks_of(0, played(network, cues, max_tick)).first() == 90_000_000_000_000_001
}

type Period = Int where 1 <= it <= max_tick

test "a retune between any two periods keeps a timer's share of its cycle, to within one tick" (
  old_period: Period,
  period: Period,
  seed: u64,
) {
  var rng = random.new(seed)
  before = each(0, rng.below(old_period), old_period - 1)
  network = Network([Timer { period: old_period, phase: before }], [])
  retune = at(1, 0, :retune(period, []))
  kept = phases(network, [retune, at(1, 0, :stop)], 1)[0]
  expect i128(kept) * old_period <= i128(before) * period < i128(kept + 1) * old_period
  expect ticks_of(0, played(network, [retune], period - kept)) == [period - kept]
}

const slow_link = Link { from: 0, to: 1, delay: 5 }
const pause: List<Cue> = [at(13, 0, :stop), at(17, 0, :strike), at(18, 0, :tap), at(30, 0, :start)]

fn leader_and_follower() -> Network {
  Network([shifted_by(100, 10), shifted_by(100, 20)], [slow_link])
}

test "a stopped timer stands still and loses what reaches it, but its pulses still arrive" {
  expect ticks_of(0, played(leader_and_follower(), pause, 70)) == [10, 37, 47, 57, 67]
  expect ticks_of(1, played(leader_and_follower(), pause, 70)) == [15, 35, 42, 52, 62]
  expect span_of(agreed_lock(leader_and_follower(), pause, 70)) == Span { start: 42, length: 10 }

  var player = Player.with_cues(leader_and_follower(), pause)
  player.skip(14)
  expect player.snapshot() == Snapshot {
    phases: [2, 14],
    periods: [10, 20],
    stopped: [true, false],
    in_flight: [Pulse { link: slow_link, ticks_left: 1 }],
  }
}

test "cues can be given live, and don't reach a copy that was made before" {
  var player = Player(leader_and_follower())
  player.cue(at(30, 0, :start))
  var beats = player.play(12), earlier = copy player
  player.cue(at(13, 0, :stop))
  beats.append(player.play(16))
  player.cue(at(18, 0, :tap))
  player.cue(at(17, 0, :strike))
  beats.append(player.play(70))
  expect beats == played(leader_and_follower(), pause, 70)
  expect ticks_of(0, earlier.play(30)) == [20, 30]
}

test "a stop or a start comes before the rest of its tick, and a second one does nothing" {
  expect ticks_of(0, played(lone_timer(), [at(10, 0, :strike), at(10, 0, :stop)], 30)) == []
  expect ticks_of(
    0,
    played(lone_timer(), [at(2, 0, :stop), at(5, 0, :strike), at(5, 0, :start)], 15),
  ) == [5, 15]
  expect ticks_of(0, played(lone_timer(), [at(4, 0, :start)], 20)) == [10, 20]
  expect ticks_of(0, played(lone_timer(), [at(2, 0, :stop), at(4, 0, :stop), at(7, 0, :start)], 20))
    == [15]
}

test "a stopped timer can be retuned, and stays stopped" {
  cues = [at(9, 0, :stop), at(12, 0, :retune(3, [])), at(13, 0, :retune(6, [])), at(20, 0, :start)]
  expect ticks_of(0, played(lone_timer(), cues, 30)) == [21, 27]
}

test "a player skips any silence at once, and can be started after it" {
  far = 100_000_000_000_000_000
  var player = Player.with_cues(lone_timer(), [at(14, 0, :stop)])
  player.skip(far)
  expect player.snapshot().phases == [3]
  player.cue(at(far + 1, 0, :start))
  expect player.next_beat()?.tick == far + 7
}

test "with no limit, next_beat moves a player that has nothing left to fire to the last tick" {
  var player = Player.with_cues(lone_timer(), [at(4, 0, :stop)])
  expect player.next_beat() is none and player.now == max_tick
  expect player.cue(at(max_tick, 0, :start)) fails Refusal { problem: :too_late, .. }
}

test "a network that's all stopped locks once its pulses have landed" {
  result = run_with_cues(lone_timer(), [at(14, 0, :stop)], max_tick)
  expect result.beats == [Beat { tick: 10, timers: [0] }] and result.groups == []
  expect agreed_lock(lone_timer(), [at(14, 0, :stop)], each(15, max_tick))
    == Lock { start: 14, length: 1, beats: [] }
  expect agreed_lock(lone_timer(), [at(14, 0, :stop)], 14) is none

  delay = each(5, max_tick - 11)
  echo = Network([Timer { period: 10 }], [Link { from: 0, to: 0, delay }])
  expect agreed_lock(echo, [at(14, 0, :stop)], max_tick)
    == Lock { start: 10 + delay, length: 1, beats: [] }
}

test "a lock waits for the last cue" {
  network = two_fireflies()
  cues = [at(42, 1, :strike)]
  expect agreed_lock(network, cues, 41) is none and find_lock(network, 41)?.start == 18
  later = as_pairs(played(network, cues, 100)).filter(beat => beat.0 > 38)
  expect later[..4] == [(42, [1]), (45, [0]), (53, [1]), (54, [0])]
  expect later[4..] == [(64, [0, 1]), (74, [0, 1]), (84, [0, 1]), (94, [0, 1])]
  expect span_of(agreed_lock(network, cues, 100)) == Span { start: 64, length: 10 }
  expect find_lock_with_cues(network, cues, max_tick) == agreed_lock(network, cues, 100)
}

test "a lock's start and length can be asked for alone, with or without cues" {
  network = two_fireflies()
  expect find_span(network, 28) == Span { start: 18, length: 10 }
  expect find_span(network, 27) is none
  expect find_span_with_cues(network, [at(42, 1, :strike)], 74) == Span { start: 64, length: 10 }
  expect find_span_with_cues(network, [at(42, 1, :strike)], 73) is none
  expect find_span_with_cues(network, [at(0, 1, :strike)], 74) fails Refusal {
    problem: :bad_tick,
    ..,
  }
}

test "a lock waits even for a cue that does nothing" {
  expect span_of(agreed_lock(lone_timer(), [at(33, 0, each(:start, :tap))], 43))
    == Span { start: 33, length: 10 }
  expect agreed_lock(lone_timer(), [at(33, 0, :start)], each(32, 33, 42)) is none
}

test "a run or a search refuses a wrong cue, even one after its end" {
  cues = [at(50, 0, :stop), at(50, 0, :start)]
  expect run_with_cues(lone_timer(), cues, 5) fails Refusal { position: 1, .. }
  expect find_lock_with_cues(lone_timer(), cues, 5) fails Refusal { position: 1, .. }
  expect find_span_with_cues(lone_timer(), cues, 5) fails Refusal { position: 1, .. }
}

test "the longest period doesn't overflow when it's stopped or started at the last tick" {
  cues = [at(1, 0, :stop), at(2, 0, :retune(max_tick, [])), at(max_tick, 0, :start)]
  var player = Player.with_cues(lone_timer(), cues)
  expect player.next_beat() is none
  expect player.snapshot()
    == Snapshot { phases: [1], periods: [max_tick], stopped: [false], in_flight: [] }
}

test "a cue can be for the first tick or the last" {
  network = Network([Timer { period: max_tick }], [])
  expect ticks_of(0, played(network, [at(max_tick, 0, :strike), at(1, 0, :strike)], max_tick))
    == [1, max_tick]
}

test "a copy has the waiting cues, and takes new ones on its own" {
  var player = Player.with_cues(lone_timer(), [at(3, 0, :strike)]), other = copy player
  other.cue(at(5, 0, :strike))
  player.cue(at(6, 0, :strike))
  expect other.play(9).map(beat => beat.tick) == [3, 5]
  expect player.play(9).map(beat => beat.tick) == [3, 6]
}

test "a cue needs one of the network's timers, and a tick in range" {
  expect Player.with_cues(lone_timer(), [at(1, each(-1, 1), :tap)]) fails Refusal {
    problem: :unknown_timer,
    ..,
  }

  tick = each(Int.min_value(), 0, max_tick + 1, Int.max_value())
  expect Player.with_cues(lone_timer(), [at(tick, 0, :tap)]) fails Refusal {
    problem: :bad_tick,
    ..,
  }
}

test "a retune is refused for whatever a new timer would be" {
  expect Player.with_cues(lone_timer(), [
    at(1, 0, :retune(each(-1, 0, max_tick + 1), [])),
  ]) fails Refusal { problem: :bad_retune(:bad_period), .. }
  rows = [1, each(0, 1, 4)].map(from_phase => Response { from_phase, shift: 1 })
  expect Player.with_cues(lone_timer(), [at(1, 0, :retune(4, rows))]) fails Refusal {
    problem: :bad_retune(:bad_response(1)),
    ..,
  }
}

test "a strength that's out of range is refused, and the show goes on" {
  network = Network([shifted_by(5, 20)], [])
  var player = Player(network)
  player.skip(2)
  expect player.cue(at(3, 0, :tap_with(-1))) fails Refusal { problem: :bad_strength, .. }
  expect player.cue_all([at(3, 0, :tap_with(50)), at(4, 0, :tap_with(1001))]) fails Refusal {
    position: 1,
    problem: :bad_strength,
    ..,
  }

  player.cue(at(5, 0, :tap_with(100)))
  expect player.play(40).map(beat => beat.tick) == [15, 35]
  expect ticks_of(0, played(network, [at(5, 0, :tap)], 40)) == [15, 35]
}

test "a run or a search refuses a bad strength, even for a stopped timer" {
  strength = each(Int.min_value(), -1, max_strength + 1, Int.max_value())
  cues = [at(1, 0, :stop), at(2, 0, :tap_with(strength))]
  expect run_with_cues(lone_timer(), cues, 5) fails Refusal {
    position: 1,
    problem: :bad_strength,
    ..,
  }

  expect find_lock_with_cues(lone_timer(), cues, 5) fails Refusal {
    position: 1,
    problem: :bad_strength,
    ..,
  }
}

test "two retunes clash only if they differ, for one timer in one tick" {
  first = at(5, 0, :retune(8, []))
  var player = Player.with_cues(Network([Timer { period: 10 }; 2], []), [first, first])
  expect player.cue(at(5, 0, each(:retune(9, []), :retune(8, late_nudge)))) fails Refusal {
    problem: :clashing_retunes,
    ..,
  }

  player.cue_all([first, at(6, 0, :retune(9, [])), at(5, 1, :retune(7, []))])
  expect player.play(10) == [Beat { tick: 9, timers: [1] }, Beat { tick: 10, timers: [0] }]
}

test "a refused list names its first wrong cue, and none of it is kept" {
  var player = Player(lone_timer())
  player.skip(12)
  expect player.cue_all([
    at(13, 0, :strike),
    at(each(1, 12), 0, :tap),
    at(14, 7, :tap),
  ]) fails Refusal { position: 1, problem: :too_late, .. }
  expect player.next_beat() == Beat { tick: 20, timers: [0] }
}

test "refused cues leave a player as it was" {
  var player = Player.with_cues(lone_timer(), [at(25, 0, :stop)])
  player.skip(12)
  expect player.cue(at(12, 0, :tap)) fails Refusal { problem: :too_late, .. }
  expect player.cue(at(13, 1, :tap)) fails Refusal { problem: :unknown_timer, .. }
  expect player.cue(at(13, 0, :retune(0, []))) fails Refusal {
    problem: :bad_retune(:bad_period),
    ..,
  }

  expect player.cue(at(13, 0, :retune(4, [Response { from_phase: 4, shift: 1 }]))) fails Refusal {
    problem: :bad_retune(:bad_response(0)),
    ..,
  }

  expect player.cue(at(25, 0, :start)) fails Refusal { problem: :stop_and_start, .. }
  expect player.cue_all([
    at(15, 0, :strike),
    at(16, 0, :retune(5, [])),
    at(16, 0, :retune(6, [])),
  ]) fails Refusal { position: 2, problem: :clashing_retunes, .. }
  player.cue(at(25, 0, :stop))
  expect player.play(100) == [Beat { tick: 20, timers: [0] }]
}

test "a refusal says which cue is wrong and why" {
  expect "{Refusal { position: 2, cue: at(12, 0, :tap), problem: :too_late }}"
    == "cue 2, for timer 0 at tick 12: the player has already reached that tick"
  expect "{Refusal { position: 1, cue: at(4, 0, :tap_with(1001)), problem: :bad_strength }}"
    == "cue 1, for timer 0 at tick 4: its strength must be from 0 to 1000"
}
