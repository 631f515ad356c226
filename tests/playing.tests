import pulses { Beat, Link, Network, Player, Pulse, Snapshot, Timer, max_tick }
import ./helpers { as_pairs, eager, played, shifted_by, with_rows }

test "unlinked timers fire on their own periods, from their starting phases" {
  network = Network([Timer { period: 3 }, Timer { period: 4, phase: 2 }], [])
  expect as_pairs(played(network, [], 10)) == [(2, [1]), (3, [0]), (6, [0, 1]), (9, [0]), (10, [1])]
}

test "a pulse advances or holds back its receiver when it arrives" {
  sender = Timer { period: 100, phase: 98 }
  links = [Link { from: 0, to: 1, delay: 3 }]
  expect as_pairs(played(Network([sender, shifted_by(2, 10)], links), [], 20))
    == [(2, [0]), (8, [1]), (18, [1])]
  expect as_pairs(played(Network([sender, shifted_by(-2, 10)], links), [], 20))
    == [(2, [0]), (12, [1])]
  expect as_pairs(played(Network([sender, shifted_by(-50, 10)], links), [], 20))
    == [(2, [0]), (15, [1])]
  expect as_pairs(played(Network([sender, shifted_by(50, 10)], links), [], 20))
    == [(2, [0]), (5, [1]), (15, [1])]
}

test "a chain of triggers around a ring fires each timer once" {
  links = [Link { from: 2, to: 1 }, Link { from: 1, to: 0 }, Link { from: 0, to: 2 }]
  network = Network([eager(9), eager(7), eager(5)], links)
  expect as_pairs(played(network, [], 10)) == [(5, [0, 1, 2]), (10, [0, 1, 2])]
}

test "a timer that's due can't be held back in that tick" {
  network = Network([Timer { period: 5 }, shifted_by(-3, 5)], [Link { from: 0, to: 1 }])
  expect as_pairs(played(network, [], 10)) == [(5, [0, 1]), (10, [0, 1])]
}

test "the second of two pulses sees the phase that the first left" {
  timers: List<Timer> = [Timer { period: 100, phase: 98 }, with_rows(10, [(0, 4), (5, -1)])]
  network = Network(timers, [Link { from: 0, to: 1 }; 2])
  expect as_pairs(played(network, [], 10)) == [(2, [0]), (7, [1])]
}

test "a player stops between events, and never goes back" {
  link = Link { from: 0, to: 1, delay: 5 }
  var player = Player(Network([Timer { period: 10 }, eager(50)], [link]))
  expect player.next_beat() == Beat { tick: 10, timers: [0] }
  expect player.next_beat(until: 12) is none
  expect player.play(until: 3) == [] and player.now == 12
  expect player.snapshot() == Snapshot {
    phases: [2, 12],
    periods: [10, 50],
    stopped: [false, false],
    in_flight: [Pulse { link, ticks_left: 3 }],
  }

  expect player.next_beat() == Beat { tick: 15, timers: [1] }
}

test "a skip sends and delivers pulses as usual, and never goes back" {
  link = Link { from: 0, to: 1, delay: 5 }
  var player = Player(Network([Timer { period: 10 }, eager(50)], [link]))
  player.skip(until: 20)
  player.skip(until: each(0, 19, 20))
  expect player.now == 20
  expect player.snapshot() == Snapshot {
    phases: [0, 5],
    periods: [10, 50],
    stopped: [false, false],
    in_flight: [Pulse { link, ticks_left: 5 }],
  }

  expect player.next_beat() == Beat { tick: 25, timers: [1] }
}

test "a snapshot lists pulses by how soon they arrive, and then by sender, delay and receiver" {
  links = [(1, 0, 3), (0, 1, 5), (0, 0, 5), (0, 1, 3), (0, 1, 5)].map(((from, to, delay)) => Link {
    from,
    to,
    delay,
  })

  var player = Player(Network([Timer { period: 4 }, Timer { period: 6 }], links))
  player.skip(8)
  snapshot = player.snapshot()
  expect snapshot.phases == [0, 2]
  expect snapshot.in_flight.map(pulse => pulse.ticks_left) == [1, 1, 1, 1, 3, 5, 5, 5]
  expect snapshot.in_flight.map(pulse => (pulse.link.from, pulse.link.to, pulse.link.delay))
    == [(0, 0, 5), (0, 1, 5), (0, 1, 5), (1, 0, 3), (0, 1, 3), (0, 0, 5), (0, 1, 5), (0, 1, 5)]
}

test "a copy of a player plays on by itself" {
  var player =
    Player(Network([Timer { period: 10 }, eager(50)], [Link { from: 0, to: 1, delay: 5 }]))
  player.skip(until: 12)
  var scout = copy player
  scout.skip(until: 100)
  expect scout.next_beat() == Beat { tick: 105, timers: [1] }
  expect player.next_beat() == Beat { tick: 15, timers: [1] }
}

test "a player that has reached the last tick stays there" {
  link = Link { from: 0, to: 0, delay: max_tick }
  var player = Player(Network([Timer { period: max_tick }], [link]))
  player.skip(until: max_tick)
  expect player.next_beat() is none and player.play(max_tick) == [] and player.now == max_tick
  expect player.snapshot() == Snapshot {
    phases: [0],
    periods: [max_tick],
    stopped: [false],
    in_flight: [Pulse { link, ticks_left: max_tick }],
  }
}

test "the longest periods and delays take no longer, and don't overflow" {
  timers: List<Timer> = [Timer { period: max_tick, phase: max_tick - 1 }, eager(max_tick, 1)]
  links = [Link { from: 0, to: 1, delay: max_tick - 1 }, Link { from: 1, to: 0, delay: max_tick }]
  expect as_pairs(played(Network(timers, links), [], max_tick))
    == [(1, [0]), (max_tick - 1, [1]), (max_tick, [1])]
}

test "a chain of 50,000 triggers is resolved in one tick" {
  count = 50_000
  timers = List.filled(count, eager(9)) + [Timer { period: 2 }]
  links = List.filled_by(count, to => Link { from: to + 1, to })
  expect as_pairs(played(Network(timers, links), [], 3))
    == [(2, List.filled_by(count + 1, timer => timer))]
}
