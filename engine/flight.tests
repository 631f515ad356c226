import ./timer { Timer }

const near = Link { from: 0, to: 1, delay: 2 }
const also_near = Link { from: 0, to: 2, delay: 2 }
const far = Link { from: 0, to: 1, delay: 7 }
const back = Link { from: 1, to: 0, delay: 7 }

fn three_timers() -> Network {
  Network(List.filled(3, Timer { period: 9 }), [far, back, also_near, near])
}

test "the pulses of overlapping firings land in order of arrival" {
  network = three_timers()
  var flight = Flight(network), landed = List<(Int, List<Link>)>()
  flight.launch(network, 0, 10)
  flight.launch(network, 0, 11)
  while flight.next_arrival() is some(tick) { landed.push((tick, copy flight.land(network))) }
  expect landed == [(12, [near, also_near]), (13, [near, also_near]), (17, [far]), (18, [far])]
}

test "a timer with no links sends nothing" {
  network = three_timers()
  var flight = Flight(network)
  flight.launch(network, 2, 10)
  expect flight.next_arrival() is none
}

test "only the pulses that haven't landed are listed" {
  network = three_timers()
  var flight = Flight(network)
  flight.launch(network, 1, 9)
  flight.launch(network, 0, 10)
  _ = flight.land(network)
  expect flight.pulses(network, 13)
    == [Pulse { link: back, ticks_left: 3 }, Pulse { link: far, ticks_left: 4 }]
}

test "a fingerprint depends on the ages of the firings in flight, and not on those that landed" (
  later: u32,
) {
  network = three_timers()
  var early = Flight(network), late = Flight(network)
  late.launch(network, 1, 1)
  _ = late.land(network)
  early.launch(network, 0, 10)
  late.launch(network, 0, 10 + Int(later))
  expect early.may_match(11, late, 11 + Int(later))
  expect not early.may_match(10, late, 11 + Int(later))
}
