import pulses {
  Action, Beat, Link, Lock, Network, Player, Run, Span, Timer, max_tick, run_with_cues,
}
import random
import ./drawing { draw }
import ./helpers {
  agreed_lock, as_pairs, at, late_nudge, phases, played, shifted_by, span_of, ticks_of, with_rows,
}

// Runs a band of eight voices that all hear one another, while a drummer taps some of them hard,
// a little faster than their period.
fn tapped_band(voices: [Int]) -> Run {
  links = List
    .filled_by(64, index => Link { from: index / 8, to: index % 8 })
    .filter(link => link.from != link.to)
  network = Network(List.filled(8, with_rows(500, [(1, -2), (250, 10)])), links)
  cues =
    voices.flat_map(voice => List.filled_by(100, n => at(480 * (n + 1), voice, :tap_with(1000))))
  run_with_cues(network, cues, 48_000)
}

test "a tap is one pulse, and two taps are two" {
  network = Network([Timer { period: 10, responses: late_nudge }], [])
  cues = [3, 16, 22, 22].map(tick => at(tick, 0, :tap))
  expect ticks_of(0, played(network, cues, 45)) == [10, 17, 22, 32, 42]
  expect agreed_lock(network, cues, 45)
    == Lock { start: 22, length: 10, beats: [Beat { tick: 32, timers: [0] }] }
}

test "a soft tap advances a timer less, and a hard one more" {
  network = Network([shifted_by(5, 20)], [])
  cues = [at(3, 0, :tap_with(50)), at(20, 0, :tap_with(300))]
  expect phases(network, cues, 3) == [5] and phases(network, cues, 20) == [17]
  expect ticks_of(0, played(network, cues, 50)) == [18, 23, 43]
  expect span_of(agreed_lock(network, cues, 50)) == Span { start: 20, length: 20 }
}

test "a tap that holds back is rounded toward zero, and stops at phase 0" {
  network = Network([shifted_by(-3, 10)], [])
  cues = [at(5, 0, :tap_with(50)), at(15, 0, :tap_with(200))]
  expect phases(network, cues, 5) == [4] and phases(network, cues, 15) == [0]
  expect ticks_of(0, played(network, cues, 40)) == [11, 25, 35]
}

test "a soft tap brings a huge shift inside the cycle" {
  network = Network([shifted_by(9 * max_tick, max_tick)], [])
  expect ticks_of(0, played(network, [at(1, 0, :tap_with(10))], max_tick)).first() == max_tick / 10
}

test "a hard tap does nothing before the first row, and after it can set off a chain" {
  network = Network([with_rows(10, [(5, 1)]), shifted_by(100, 30)], [Link { from: 0, to: 1 }])
  cues = [at(3, 0, :tap_with(1000)), at(6, 0, :tap_with(900))]
  expect as_pairs(played(network, cues, 30)) == [(6, [0, 1]), (16, [0, 1]), (26, [0, 1])]
}

test "the pulses that a hard tap sets off are no harder" {
  network = Network([shifted_by(1, 10), shifted_by(2, 30)], [Link { from: 0, to: 1 }])
  expect phases(network, [at(3, 0, :tap_with(1000))], 3) == [0, 5]
}

test "a hard tap is lost on a stopped timer and follows a retune, and a silent one delays a lock" {
  network = Network([shifted_by(4, 10)], [])
  cues = [
    at(3, 0, :stop),
    at(4, 0, :tap_with(1000)),
    at(6, 0, :start),
    at(6, 0, :retune(12, with_rows(12, [(0, -1), (3, 3)]).responses)),
    at(6, 0, :tap_with(200)),
    at(30, 0, :tap_with(0)),
  ]
  expect phases(network, cues, 4) == [2] and phases(network, cues, 6) == [9]
  expect ticks_of(0, played(network, cues, 50)) == [9, 21, 33, 45]
  expect span_of(agreed_lock(network, cues, 50)) == Span { start: 30, length: 12 }
}

test "a tap comes before its tick's pulses from links" {
  timers = [Timer { period: 10 }, with_rows(30, [(0, 2), (12, 10)])]
  network = Network(timers, [Link { from: 0, to: 1 }])
  cues = [at(10, 1, :tap_with(150))]
  expect phases(network, cues, 10) == [0, 23]
  expect ticks_of(1, played(network, cues, 30)).first() == 17
}

test "the second tap in a tick looks up the phase that the first left" {
  network = Network([with_rows(20, [(0, 2), (6, 10)])], [])
  expect ticks_of(0, played(network, [at(4, 0, :tap_with(150)); 2], 30)) == [4, 24]
}

test "taps in one tick go hardest first, in whatever order they're given" {
  network = Network([with_rows(40, [(0, 2), (6, 10)])], [])
  cues = [at(4, 0, :tap_with(50)), at(4, 0, :tap), at(4, 0, :tap_with(150))]
  order = each([0, 1, 2], [0, 2, 1], [1, 0, 2], [1, 2, 0], [2, 0, 1], [2, 1, 0])
  var player = Player.with_cues(network, [cues[order[0]], cues[order[1]]])
  player.skip(3)
  player.cue(cues[order[2]])
  player.skip(4)
  expect player.snapshot().phases == [4 + 3 + 10 + 5]
}

test "the harder of two taps looks up its row first" {
  network = Network([with_rows(20, [(0, 2), (6, 10)])], [])
  cues = [at(4, 0, :tap_with(50)), at(4, 0, :tap_with(150))]
  expect phases(network, cues, 4) == [12] and ticks_of(0, played(network, cues, 30)).first() == 12
}

test "a ghost note doesn't cancel an accent in its tick" {
  order = each([50, 1000], [1000, 50])
  cues = order.map(strength => at(4, 0, :tap_with(strength)))
  expect ticks_of(0, played(Network([with_rows(20, [(0, 2), (5, -1)])], []), cues, 30)) == [4, 24]
}

test "a tap that would fire a timer by itself still does, whatever taps share its tick" (
  seed: u64,
  tap_seed: u64,
) {
  // With no links, only its taps can fire a timer early.
  (timers, _) = draw(seed)
  network = Network(timers, [])
  var rng = random.new(tap_seed)
  for timer in 0..timers.size {
    tick = rng.between(1, 15)
    taps = List.filled_by(rng.between(2, 4), _ => {
      action: Action = if rng.chance(0.3) { :tap } else { :tap_with(rng.between(0, 400)) }
      at(tick, timer, action)
    })

    if taps.any(tap => ticks_of(timer, played(network, [tap], tick)).has(tick)) {
      expect ticks_of(timer, played(network, taps, tick)).has(tick)
    }
  }
}

test "hard taps on one voice split it from its band, and on every voice bring the band along" {
  everyone = List.filled_by(8, voice => voice)
  split = tapped_band([0])
  expect everyone.map(voice => ticks_of(voice, split.beats).size) == [100] + List.filled(7, 97)
  expect split.groups == [[0], [1, 2, 3, 4, 5, 6, 7]] and split.lock is none

  together = tapped_band(everyone)
  expect everyone.map(voice => ticks_of(voice, together.beats).size) == List.filled(8, 100)
  expect together.groups == [everyone] and together.lock is none
}
