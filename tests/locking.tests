import pulses {
  Beat, Link, Lock, Network, Refusal, Run, Span, Timer, find_lock, find_lock_with_cues, find_span,
  find_span_with_cues, max_tick, run_with_cues,
}
import ./helpers {
  agreed_lock, as_pairs, at, eager, lone_timer, played, searched_lock, span_of, two_fireflies,
}

test "unlinked timers repeat after the least common multiple of their periods" {
  network = Network([Timer { period: 4 }, Timer { period: 6, phase: 1 }], [])
  expect searched_lock(network, [], each(0..12)) is none
  expect span_of(searched_lock(network, [], each(12, 13, max_tick)))
    == Span { start: 0, length: 12 }
}

test "phases that recur aren't a lock while the pulses in flight still differ" {
  // The phase repeats from tick 0, but the link takes until tick 23 to fill.
  network = Network([Timer { period: 5 }], [Link { from: 0, to: 0, delay: 23 }])
  expect find_lock(network, 27) is none
  expect find_lock(network, 28)
    == Lock { start: 23, length: 5, beats: [Beat { tick: 25, timers: [0] }] }
}

test "a steady beat isn't a lock if a pulse on its way will upset it" {
  network = Network([Timer { period: 4 }, eager(4)], [Link { from: 0, to: 1, delay: 1001 }])
  expect searched_lock(network, [], 1000) is none
  expect span_of(searched_lock(network, [], max_tick)) == Span { start: 1005, length: 4 }
}

test "a lock can be as long as the longest run" {
  network = Network([Timer { period: max_tick, phase: 7 }], [])
  expect span_of(searched_lock(network, [], max_tick)) == Span { start: 0, length: max_tick }

  echo = Network([eager(max_tick, 7)], [Link { from: 0, to: 0, delay: max_tick }])
  expect searched_lock(echo, [], max_tick) is none
}

test "a long silence doesn't make the search play a long stretch of what follows it" {
  // From its first firing on, this timer triggers itself on every tick.
  period = 1_000_000_000_000
  network = Network([eager(period)], [Link { from: 0, to: 0, delay: 1 }])
  expect searched_lock(network, [], period) is none
  expect span_of(searched_lock(network, [], max_tick)) == Span { start: period, length: 1 }
}

test "a link that holds thousands of pulses doesn't slow the search" {
  network = Network([Timer { period: 2 }], [Link { from: 0, to: 0, delay: 40_000 }])
  expect span_of(searched_lock(network, [], max_tick)) == Span { start: 40_000, length: 2 }
}

test "a crowd that falls into step is found to be locked, however far off until is" {
  // They fire one by one, until timer 0 triggers them all at once.
  (count, period) = (20_000, 100_000)
  timers = [Timer { period }] + List.filled_by(count, phase => eager(period, phase))
  network = Network(timers, List.filled_by(count, index => Link { from: 0, to: index + 1 }))
  expect span_of(searched_lock(network, [], each(2 * period, max_tick)))
    == Span { start: period, length: period }
}

test "a lock waits for the last cue" {
  network = two_fireflies()
  cues = [at(42, 1, :strike)]
  expect agreed_lock(network, cues, 41) is none and find_lock(network, 41)?.start == 18
  later = as_pairs(played(network, cues, 100)).filter(beat => beat.0 > 38)
  expect later[..4] == [(42, [1]), (45, [0]), (53, [1]), (54, [0])]
  expect later[4..] == [(64, [0, 1]), (74, [0, 1]), (84, [0, 1]), (94, [0, 1])]
  expect span_of(agreed_lock(network, cues, 100)) == Span { start: 64, length: 10 }
  expect find_lock_with_cues(network, cues, max_tick) == agreed_lock(network, cues, 100)
}

test "a lock waits even for a cue that does nothing" {
  expect span_of(agreed_lock(lone_timer(), [at(33, 0, each(:start, :tap))], 43))
    == Span { start: 33, length: 10 }
  expect agreed_lock(lone_timer(), [at(33, 0, :start)], each(32, 33, 42)) is none
}

test "a cue after a run's end takes away its lock, which changes its groups" {
  network = Network([Timer { period: 10 }, Timer { period: 10, phase: 5 }], [])
  strike = at(60, 1, :strike)
  locked = run_with_cues(network, [strike], 100)
  expect span_of(locked.lock) == Span { start: 60, length: 10 } and locked.groups == [[0, 1]]
  expect run_with_cues(network, [strike, at(1000, 0, :tap_with(0))], 100)
    == Run { beats: locked.beats, groups: [[0], [1]], lock: none }
}

test "a lock's start and length can be asked for alone, with or without cues" {
  network = two_fireflies()
  expect find_span(network, 28) == Span { start: 18, length: 10 }
  expect find_span(network, 27) is none
  expect find_span_with_cues(network, [at(42, 1, :strike)], 74) == Span { start: 64, length: 10 }
  expect find_span_with_cues(network, [at(42, 1, :strike)], 73) is none
  expect find_span_with_cues(network, [at(0, 1, :strike)], 74) fails Refusal {
    problem: :bad_tick,
    ..,
  }
}
