import pulses { Link, Network, Run, Timer, run }
import ./networks { eager, shifted_by }

test "timers that only sometimes coincide aren't a group" {
  timers = [4, 8, 4, 8, 6].map(period => Timer { period })
  expect run(Network(timers, []), 24).groups == [[0, 2], [1, 3], [4]]
}

test "a timer that's held back forever is in no group" {
  result = run(Network([shifted_by(-9, 9), Timer { period: 3 }], [Link { from: 1, to: 0 }]), 50)
  expect result.lock is not none
  expect result.groups == [[1]]
}

test "a pair that falls into step is found though the whole network hasn't locked" {
  timers: List<Timer> = [Timer { period: 10 }, eager(10, 4), Timer { period: 97 }]
  result = run(Network(timers, [Link { from: 0, to: 1 }]), 100)
  expect result.lock is none
  expect result.beats[0].timers == [1]
  expect result.groups == [[0, 1], [2]]
}

test "a late lock decides the groups, whatever came just before it" {
  result = run(Network([Timer { period: 10 }, shifted_by(1, 10, 2)], [Link { from: 0, to: 1 }]), 90)
  expect result.lock?.start == 80
  expect result.groups == [[0, 1]]
}

test "a run of no ticks has nothing in it" {
  expect run(Network([Timer { period: 1 }], []), 0) == Run { beats: [], groups: [], lock: none }
}
