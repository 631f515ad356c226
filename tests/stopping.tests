import pulses {
  Beat, Link, Lock, Network, Player, Pulse, Refusal, Snapshot, Span, Timer, max_tick, run_with_cues,
}
import ./helpers {
  agreed_lock, at, leader_and_follower, lone_timer, pause, played, slow_link, span_of, ticks_of,
}

test "a stopped timer stands still and loses what reaches it, but its pulses still arrive" {
  expect ticks_of(0, played(leader_and_follower(), pause, 70)) == [10, 37, 47, 57, 67]
  expect ticks_of(1, played(leader_and_follower(), pause, 70)) == [15, 35, 42, 52, 62]
  expect span_of(agreed_lock(leader_and_follower(), pause, 70)) == Span { start: 42, length: 10 }

  var player = Player.with_cues(leader_and_follower(), pause)
  player.skip(14)
  expect player.snapshot() == Snapshot {
    phases: [2, 14],
    periods: [10, 20],
    stopped: [true, false],
    in_flight: [Pulse { link: slow_link, ticks_left: 1 }],
  }
}

test "a stop or a start comes before the rest of its tick, and a second one does nothing" {
  expect ticks_of(0, played(lone_timer(), [at(10, 0, :strike), at(10, 0, :stop)], 30)) == []
  expect ticks_of(
    0,
    played(lone_timer(), [at(2, 0, :stop), at(5, 0, :strike), at(5, 0, :start)], 15),
  ) == [5, 15]
  expect ticks_of(0, played(lone_timer(), [at(4, 0, :start)], 20)) == [10, 20]
  expect ticks_of(0, played(lone_timer(), [at(2, 0, :stop), at(4, 0, :stop), at(7, 0, :start)], 20))
    == [15]
}

test "a player skips any silence at once, and can be started after it" {
  far = 100_000_000_000_000_000
  var player = Player.with_cues(lone_timer(), [at(14, 0, :stop)])
  player.skip(far)
  expect player.snapshot().phases == [3]
  player.cue(at(far + 1, 0, :start))
  expect player.next_beat()?.tick == far + 7
}

test "with no limit, next_beat moves a player that has nothing left to fire to the last tick" {
  var player = Player.with_cues(lone_timer(), [at(4, 0, :stop)])
  expect player.next_beat() is none and player.now == max_tick
  expect player.cue(at(max_tick, 0, :start)) fails Refusal { problem: :too_late, .. }
}

test "the longest period doesn't overflow when it's stopped or started at the last tick" {
  cues = [at(1, 0, :stop), at(2, 0, :retune(max_tick, [])), at(max_tick, 0, :start)]
  var player = Player.with_cues(lone_timer(), cues)
  expect player.next_beat() is none
  expect player.snapshot()
    == Snapshot { phases: [1], periods: [max_tick], stopped: [false], in_flight: [] }
}

test "a network that's all stopped locks once its pulses have landed" {
  result = run_with_cues(lone_timer(), [at(14, 0, :stop)], max_tick)
  expect result.beats == [Beat { tick: 10, timers: [0] }] and result.groups == []
  expect agreed_lock(lone_timer(), [at(14, 0, :stop)], each(15, max_tick))
    == Lock { start: 14, length: 1, beats: [] }
  expect agreed_lock(lone_timer(), [at(14, 0, :stop)], 14) is none

  delay = each(5, max_tick - 11)
  echo = Network([Timer { period: 10 }], [Link { from: 0, to: 0, delay }])
  expect agreed_lock(echo, [at(14, 0, :stop)], max_tick)
    == Lock { start: 10 + delay, length: 1, beats: [] }
}
