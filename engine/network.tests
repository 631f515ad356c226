const pair: List<Timer> = [Timer { period: 4 }, Timer { period: 6 }]

fn message(timers: List<Timer>, link: Link) -> Text? {
  _ = Network(timers, [link]) catch problem { return "{problem}" }
  none
}

test "a network needs timers, and names the first that's wrong" {
  expect Network([], []) fails :no_timers
  expect Network(pair + [Timer { period: 0 }], []) fails :bad_timer(2, :bad_period)
}

test "a link has to join two of the network's timers" {
  outside = each(-1, 2)
  expect Network(pair, [Link { from: outside, to: 0 }]) fails :unknown_timer(_)
  expect Network(pair, [Link { from: 0, to: outside }]) fails :unknown_timer(_)
}

test "a delay can be anything from 0 to max_tick" {
  expect Network(pair, [Link { from: 0, to: 1, delay: each(0, max_tick) }]).links.size == 1
  expect Network(pair, [Link { from: 0, to: 1, delay: each(-1, max_tick + 1) }]) fails :bad_delay(_)
}

test "of two bad links, the same one is reported in either order" {
  early = Link { from: 0, to: 1, delay: -1 }
  lost = Link { from: 1, to: 7 }
  expect Network(pair, [early, lost]) fails :bad_delay(_)
  expect Network(pair, [lost, early]) fails :bad_delay(_)
}

test "a network's timers are checked first, then a link's ends, and then its delay" {
  expect message([], Link { from: 0, to: 0 }) == "a network needs at least one timer"

  lost = Link { from: 0, to: 7, delay: -1 }
  expect message([Timer { period: 4 }, Timer { period: 6, phase: 6 }], lost)
    == "timer 1: its phase must be at least 0 and less than its period"
  expect message(pair, lost) == "link from 0 to 7: there's no such timer"
  expect message(pair, Link { ..lost, to: 1 })
    == "link from 0 to 1: its delay must be 0 to 1000000000000000000"
}

test "a problem says where it is" {
  expect "{Problem.bad_timer(3, :bad_response(1))}"
    == "timer 3: response 1 must start inside the cycle, after any row before it"
  expect "{Problem.unknown_timer(Link { from: 1, to: 7 })}"
    == "link from 1 to 7: there's no such timer"
}
