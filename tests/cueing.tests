import pulses {
  Beat, Cue, Link, Lock, Network, Player, Pulse, Refusal, Response, Snapshot, Span, Timer,
  find_lock, find_lock_with_cues, find_span, find_span_with_cues, max_strength, max_tick,
  run_with_cues,
}
import ./helpers {
  agreed_lock, as_pairs, at, late_nudge, lone_timer, phases, played, shifted_by, span_of, ticks_of,
  two_fireflies,
}

test "a strike is an ordinary firing, and happens once in its tick" {
  links = [Link { from: 0, to: 1 }, Link { from: 1, to: 0 }]
  network = Network([shifted_by(100, 10), shifted_by(100, 12)], links)
  cues = [at(4, 1, :strike), at(4, 1, :strike), at(14, 0, :strike)]
  expect as_pairs(played(network, cues, 30)) == [(4, [0, 1]), (14, [0, 1]), (24, [0, 1])]
  expect span_of(agreed_lock(network, cues, 30)) == Span { start: 14, length: 10 }
}

const slow_link = Link { from: 0, to: 1, delay: 5 }
const pause: List<Cue> = [at(13, 0, :stop), at(17, 0, :strike), at(18, 0, :tap), at(30, 0, :start)]

fn leader_and_follower() -> Network {
  Network([shifted_by(100, 10), shifted_by(100, 20)], [slow_link])
}

test "a stopped timer stands still and loses what reaches it, but its pulses still arrive" {
  expect ticks_of(0, played(leader_and_follower(), pause, 70)) == [10, 37, 47, 57, 67]
  expect ticks_of(1, played(leader_and_follower(), pause, 70)) == [15, 35, 42, 52, 62]
  expect span_of(agreed_lock(leader_and_follower(), pause, 70)) == Span { start: 42, length: 10 }

  var player = Player.with_cues(leader_and_follower(), pause)
  player.skip(14)
  expect player.snapshot() == Snapshot {
    phases: [2, 14],
    periods: [10, 20],
    stopped: [true, false],
    in_flight: [Pulse { link: slow_link, ticks_left: 1 }],
  }
}

test "cues can be given live, and don't reach a copy that was made before" {
  var player = Player(leader_and_follower())
  player.cue(at(30, 0, :start))
  var beats = player.play(12), earlier = copy player
  player.cue(at(13, 0, :stop))
  beats.append(player.play(16))
  player.cue(at(18, 0, :tap))
  player.cue(at(17, 0, :strike))
  beats.append(player.play(70))
  expect beats == played(leader_and_follower(), pause, 70)
  expect ticks_of(0, earlier.play(30)) == [20, 30]
}

test "a stop or a start comes before the rest of its tick, and a second one does nothing" {
  expect ticks_of(0, played(lone_timer(), [at(10, 0, :strike), at(10, 0, :stop)], 30)) == []
  expect ticks_of(
    0,
    played(lone_timer(), [at(2, 0, :stop), at(5, 0, :strike), at(5, 0, :start)], 15),
  ) == [5, 15]
  expect ticks_of(0, played(lone_timer(), [at(4, 0, :start)], 20)) == [10, 20]
  expect ticks_of(0, played(lone_timer(), [at(2, 0, :stop), at(4, 0, :stop), at(7, 0, :start)], 20))
    == [15]
}

test "a player skips any silence at once, and can be started after it" {
  far = 100_000_000_000_000_000
  var player = Player.with_cues(lone_timer(), [at(14, 0, :stop)])
  player.skip(far)
  expect player.snapshot().phases == [3]
  player.cue(at(far + 1, 0, :start))
  expect player.next_beat()?.tick == far + 7
}

test "with no limit, next_beat moves a player that has nothing left to fire to the last tick" {
  var player = Player.with_cues(lone_timer(), [at(4, 0, :stop)])
  expect player.next_beat() is none and player.now == max_tick
  expect player.cue(at(max_tick, 0, :start)) fails Refusal { problem: :too_late, .. }
}

test "a network that's all stopped locks once its pulses have landed" {
  result = run_with_cues(lone_timer(), [at(14, 0, :stop)], max_tick)
  expect result.beats == [Beat { tick: 10, timers: [0] }] and result.groups == []
  expect agreed_lock(lone_timer(), [at(14, 0, :stop)], each(15, max_tick))
    == Lock { start: 14, length: 1, beats: [] }
  expect agreed_lock(lone_timer(), [at(14, 0, :stop)], 14) is none

  delay = each(5, max_tick - 11)
  echo = Network([Timer { period: 10 }], [Link { from: 0, to: 0, delay }])
  expect agreed_lock(echo, [at(14, 0, :stop)], max_tick)
    == Lock { start: 10 + delay, length: 1, beats: [] }
}

test "a lock waits for the last cue" {
  network = two_fireflies()
  cues = [at(42, 1, :strike)]
  expect agreed_lock(network, cues, 41) is none and find_lock(network, 41)?.start == 18
  later = as_pairs(played(network, cues, 100)).filter(beat => beat.0 > 38)
  expect later[..4] == [(42, [1]), (45, [0]), (53, [1]), (54, [0])]
  expect later[4..] == [(64, [0, 1]), (74, [0, 1]), (84, [0, 1]), (94, [0, 1])]
  expect span_of(agreed_lock(network, cues, 100)) == Span { start: 64, length: 10 }
  expect find_lock_with_cues(network, cues, max_tick) == agreed_lock(network, cues, 100)
}

test "a lock's start and length can be asked for alone, with or without cues" {
  network = two_fireflies()
  expect find_span(network, 28) == Span { start: 18, length: 10 }
  expect find_span(network, 27) is none
  expect find_span_with_cues(network, [at(42, 1, :strike)], 74) == Span { start: 64, length: 10 }
  expect find_span_with_cues(network, [at(42, 1, :strike)], 73) is none
  expect find_span_with_cues(network, [at(0, 1, :strike)], 74) fails Refusal {
    problem: :bad_tick,
    ..,
  }
}

test "a lock waits even for a cue that does nothing" {
  expect span_of(agreed_lock(lone_timer(), [at(33, 0, each(:start, :tap))], 43))
    == Span { start: 33, length: 10 }
  expect agreed_lock(lone_timer(), [at(33, 0, :start)], each(32, 33, 42)) is none
}

test "a run or a search refuses a wrong cue, even one after its end" {
  cues = [at(50, 0, :stop), at(50, 0, :start)]
  expect run_with_cues(lone_timer(), cues, 5) fails Refusal { position: 1, .. }
  expect find_lock_with_cues(lone_timer(), cues, 5) fails Refusal { position: 1, .. }
  expect find_span_with_cues(lone_timer(), cues, 5) fails Refusal { position: 1, .. }
}

test "the longest period doesn't overflow when it's stopped or started at the last tick" {
  cues = [at(1, 0, :stop), at(2, 0, :retune(max_tick, [])), at(max_tick, 0, :start)]
  var player = Player.with_cues(lone_timer(), cues)
  expect player.next_beat() is none
  expect player.snapshot()
    == Snapshot { phases: [1], periods: [max_tick], stopped: [false], in_flight: [] }
}

test "a cue can be for the first tick or the last" {
  network = Network([Timer { period: max_tick }], [])
  expect ticks_of(0, played(network, [at(max_tick, 0, :strike), at(1, 0, :strike)], max_tick))
    == [1, max_tick]
}

test "a copy has the waiting cues, and takes new ones on its own" {
  var player = Player.with_cues(lone_timer(), [at(3, 0, :strike)]), other = copy player
  other.cue(at(5, 0, :strike))
  player.cue(at(6, 0, :strike))
  expect other.play(9).map(beat => beat.tick) == [3, 5]
  expect player.play(9).map(beat => beat.tick) == [3, 6]
}

test "a cue needs one of the network's timers, and a tick in range" {
  expect Player.with_cues(lone_timer(), [at(1, each(-1, 1), :tap)]) fails Refusal {
    problem: :unknown_timer,
    ..,
  }

  tick = each(Int.min_value(), 0, max_tick + 1, Int.max_value())
  expect Player.with_cues(lone_timer(), [at(tick, 0, :tap)]) fails Refusal {
    problem: :bad_tick,
    ..,
  }
}

test "a retune is refused for whatever a new timer would be" {
  expect Player.with_cues(lone_timer(), [
    at(1, 0, :retune(each(-1, 0, max_tick + 1), [])),
  ]) fails Refusal { problem: :bad_retune(:bad_period), .. }
  rows = [1, each(0, 1, 4)].map(from_phase => Response { from_phase, shift: 1 })
  expect Player.with_cues(lone_timer(), [at(1, 0, :retune(4, rows))]) fails Refusal {
    problem: :bad_retune(:bad_response(1)),
    ..,
  }
}

test "a strength that's out of range is refused, and the show goes on" {
  network = Network([shifted_by(5, 20)], [])
  var player = Player(network)
  player.skip(2)
  expect player.cue(at(3, 0, :tap_with(-1))) fails Refusal { problem: :bad_strength, .. }
  expect player.cue_all([at(3, 0, :tap_with(50)), at(4, 0, :tap_with(1001))]) fails Refusal {
    position: 1,
    problem: :bad_strength,
    ..,
  }

  player.cue(at(5, 0, :tap_with(100)))
  expect player.play(40).map(beat => beat.tick) == [15, 35]
  expect ticks_of(0, played(network, [at(5, 0, :tap)], 40)) == [15, 35]
}

test "a run or a search refuses a bad strength, even for a stopped timer" {
  strength = each(Int.min_value(), -1, max_strength + 1, Int.max_value())
  cues = [at(1, 0, :stop), at(2, 0, :tap_with(strength))]
  expect run_with_cues(lone_timer(), cues, 5) fails Refusal {
    position: 1,
    problem: :bad_strength,
    ..,
  }

  expect find_lock_with_cues(lone_timer(), cues, 5) fails Refusal {
    position: 1,
    problem: :bad_strength,
    ..,
  }
}

test "two retunes clash only if they differ, for one timer in one tick" {
  first = at(5, 0, :retune(8, []))
  var player = Player.with_cues(Network([Timer { period: 10 }; 2], []), [first, first])
  expect player.cue(at(5, 0, each(:retune(9, []), :retune(8, late_nudge)))) fails Refusal {
    problem: :clashing_retunes,
    ..,
  }

  player.cue_all([first, at(6, 0, :retune(9, [])), at(5, 1, :retune(7, []))])
  expect player.play(10) == [Beat { tick: 9, timers: [1] }, Beat { tick: 10, timers: [0] }]
}

test "a refused list names its first wrong cue, and none of it is kept" {
  var player = Player(lone_timer())
  player.skip(12)
  expect player.cue_all([
    at(13, 0, :strike),
    at(each(1, 12), 0, :tap),
    at(14, 7, :tap),
  ]) fails Refusal { position: 1, problem: :too_late, .. }
  expect player.next_beat() == Beat { tick: 20, timers: [0] }
}

test "refused cues leave a player as it was" {
  var player = Player.with_cues(lone_timer(), [at(25, 0, :stop)])
  player.skip(12)
  expect player.cue(at(12, 0, :tap)) fails Refusal { problem: :too_late, .. }
  expect player.cue(at(13, 1, :tap)) fails Refusal { problem: :unknown_timer, .. }
  expect player.cue(at(13, 0, :retune(0, []))) fails Refusal {
    problem: :bad_retune(:bad_period),
    ..,
  }

  expect player.cue(at(13, 0, :retune(4, [Response { from_phase: 4, shift: 1 }]))) fails Refusal {
    problem: :bad_retune(:bad_response(0)),
    ..,
  }

  expect player.cue(at(25, 0, :start)) fails Refusal { problem: :stop_and_start, .. }
  expect player.cue_all([
    at(15, 0, :strike),
    at(16, 0, :retune(5, [])),
    at(16, 0, :retune(6, [])),
  ]) fails Refusal { position: 2, problem: :clashing_retunes, .. }
  player.cue(at(25, 0, :stop))
  expect player.play(100) == [Beat { tick: 20, timers: [0] }]
}

test "a refusal says which cue is wrong and why" {
  expect "{Refusal { position: 2, cue: at(12, 0, :tap), problem: :too_late }}"
    == "cue 2, for timer 0 at tick 12: the player has already reached that tick"
  expect "{Refusal { position: 1, cue: at(4, 0, :tap_with(1001)), problem: :bad_strength }}"
    == "cue 1, for timer 0 at tick 4: its strength must be from 0 to 1000"
}
