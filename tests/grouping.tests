import pulses { Beat, Link, Network, Run, Timer, groups_in, run }
import ./helpers { eager, shifted_by }

// With so few ticks and timers, generated beats often overlap.
type Few = Int where 0 <= it < 4

fn groups_of(beats: [(Int, List<Int>)]) -> List<List<Int>> {
  groups_in(beats.map(((tick, timers)) => Beat { tick, timers }))
}

test "timers that only sometimes coincide aren't a group" {
  timers = [4, 8, 4, 8, 6].map(period => Timer { period })
  expect run(Network(timers, []), 24).groups == [[0, 2], [1, 3], [4]]
}

test "a timer that's held back forever is in no group" {
  result = run(Network([shifted_by(-9, 9), Timer { period: 3 }], [Link { from: 1, to: 0 }]), 50)
  expect result.lock is not none
  expect result.groups == [[1]]
}

test "a pair that falls into step is found though the whole network hasn't locked" {
  timers: List<Timer> = [Timer { period: 10 }, eager(10, 4), Timer { period: 97 }]
  result = run(Network(timers, [Link { from: 0, to: 1 }]), 100)
  expect result.lock is none
  expect result.beats[0].timers == [1]
  expect result.groups == [[0, 1], [2]]
}

test "without a lock, a chance meeting makes a group that a longer run parts" {
  network = Network([Timer { period: 100 }, Timer { period: 101, phase: 1 }], [])
  meeting = Beat { tick: 100, timers: [0, 1] }
  expect run(network, 150) == Run { beats: [meeting], groups: [[0, 1]], lock: none }
  expect run(network, 250) == Run {
    beats: [meeting, Beat { tick: 200, timers: [0] }, Beat { tick: 201, timers: [1] }],
    groups: [[0], [1]],
    lock: none,
  }
}

test "a late lock decides the groups, whatever came just before it" {
  result = run(Network([Timer { period: 10 }, shifted_by(1, 10, 2)], [Link { from: 0, to: 1 }]), 90)
  expect result.lock?.start == 80
  expect result.groups == [[0, 1]]
}

test "a run of no ticks has nothing in it" {
  expect run(Network([Timer { period: 1 }], []), 0) == Run { beats: [], groups: [], lock: none }
}

test "no beats, or only silent ones, have no groups" {
  expect groups_of([]) == []
  expect groups_of([(3, []), (4, [])]) == []
}

test "a stretch with gaps is grouped by the beats that it has" {
  beats = run(Network([4, 8, 6].map(period => Timer { period }), []), 24).beats
  expect groups_in(beats) == [[0], [1], [2]]
  expect groups_in(beats.filter(beat => beat.tick % 8 == 0)) == [[0, 1], [2]]
  expect groups_in(beats.filter(beat => beat.tick == 4 or beat.tick == 18)) == [[0], [2]]
}

test "the order of the beats, and of the timers in them, doesn't change the groups" {
  expect groups_of([(1, [0]), (2, [1, 0]), (1, [1])]) == [[0, 1]]
}

test "a firing that's listed twice counts once" {
  expect groups_of([(1, [0, 1, 0])]) == [[0, 1]]
  expect groups_of([(1, [0, 1]), (1, [1])]) == [[0, 1]]
}

test "any numbers can be ticks and timers" {
  (low, high) = (Int.min_value(), Int.max_value())
  expect groups_of([(high, [high, low, 0]), (low, [low, high])]) == [[low, high], [0]]
}

test "any beats are grouped by the set of ticks at which each timer fires" (
  beats: List<(Few, List<Few>)>,
) {
  patterns = List.filled_by(4, timer => List.filled_by(4, tick => {
    beats.any(((at, timers)) => at == tick and timers.any(other => other == timer))
  }))

  var expected = List<List<Int>>()
  for timer, pattern in patterns {
    fellows = [0, 1, 2, 3].filter(other => patterns[other] == pattern)
    if pattern.has(true) and fellows[0] == timer { expected.push(fellows) }
  }

  expect groups_of(beats.map(((tick, timers)) => (Int(tick), timers.map(timer => Int(timer)))))
    == expected
}
