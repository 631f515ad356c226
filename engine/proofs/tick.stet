// Why playing a tick, or passing over the ticks between events, follows the rules.

part of tick

// What's true in the middle of a tick, when `fired` have fired so far.
spec fn are_partway(
  network: Network,
  tick: Int,
  cycles: Cycles,
  flight: Flight,
  fired: [Int],
) -> Bool {
  tick > 0
    and cycles.are_at(network, tick)
    and flight.belongs_to(network)
    and (every timer in fired { fires(network, timer, tick) })
    and (every index in 0..network.timers.size {
      fired.has(index) == (cycles.last_fired[index] == tick)
    })
    and (every index, timer in network.timers {
      cycles.phase(network, index, tick)
        == if fired.has(index) {
          0
        } else {
          timer.after_pulses(
            phase_after(network, index, tick - 1) + 1,
            heard(network, tick, flight, fired, index),
          )
        }
    })
    and every link in network.links {
      every arrival: Int {
        copies = flight.copies(network, link, arrival)
        is_sent = if arrival == tick + link.delay {
          fired.has(link.from)
        } else {
          is_in_flight(network, link, tick - 1, arrival)
        }

        if arrival == tick { copies <= Int(is_sent) } else { copies == Int(is_sent) }
      }
    }
}

// How many of this tick's pulses have reached a timer so far.
spec fn heard(network: Network, tick: Int, flight: Flight, fired: [Int], timer: Int) -> Int {
  claim result >= 0

  network.links.count(link => link.to == timer and has_landed(network, tick, flight, fired, link))
}

spec fn has_landed(network: Network, tick: Int, flight: Flight, fired: [Int], link: Link) -> Bool {
  tick > 0
    and rules.delivers(network, link, tick, fired)
    and flight.copies(network, link, tick) == 0
}

// The timers that haven't fired in this tick, and the links that haven't delivered.
spec fn steps_left(
  network: Network,
  tick: Int,
  cycles: Cycles,
  flight: Flight,
  fired: [Int],
) -> Int {
  cycles.last_fired.count(last => last < tick)
    + network.links.count(link => not has_landed(network, tick, flight, fired, link))
}

proof fn no_step_is_left_out(
  network: Network,
  tick: Int,
  cycles: Cycles,
  flight: Flight,
  fired: [Int],
) {
  require are_partway(network, tick, cycles, flight, fired)
  claim if steps_left(network, tick, cycles, flight, fired) <= 0 {
    flight.next_arrival() != tick and every due in cycles.agenda.ticks() { due != tick }
  }

  next_arrival_is_earliest(flight, network)
}

proof fn tick_begins(network: Network, tick: Int, cycles: Cycles, flight: Flight) {
  require tick <= max_tick, follow_the_rules(network, cycles, flight, tick - 1)
  claim are_partway(network, tick, cycles, flight, [])

  events_are_ahead(network, cycles, flight, tick - 1)
  prove every link in network.links { not has_landed(network, tick, flight, [], link) }
}

proof fn due_timer_fires(
  network: Network,
  tick: Int,
  cycles: Cycles,
  flight: Flight,
  fired: [Int],
  timer: Int,
) {
  require are_partway(network, tick, cycles, flight, fired)
  require 0 <= timer < network.timers.size, cycles.agenda.ticks()[timer] == tick
  claim fires(network, timer, tick)

  so_far = heard(network, tick, flight, fired, timer)
  all = rules.pulses_for(network, timer, tick, fired)
  pulses_add_up(
    network.timers[timer],
    phase_after(network, timer, tick - 1) + 1,
    so_far,
    all - so_far,
  )
  rules.triggered_timers_fire(network, timer, tick, fired)
}

proof fn landed_pulses_are_heard(
  network: Network,
  tick: Int,
  before: Flight,
  after: Flight,
  fired: [Int],
  first: Link,
  timer: Int,
) {
  require every link in network.links {
    Int(has_landed(network, tick, after, fired, link))
      == Int(has_landed(network, tick, before, fired, link)) + Int(travel_together(link, first))
  }

  claim heard(network, tick, after, fired, timer)
    == heard(network, tick, before, fired, timer)
      + network.links.filter(link => travel_together(link, first)).count(link => link.to == timer)
}

proof fn tick_ends(network: Network, tick: Int, cycles: Cycles, flight: Flight, fired: [Int]) {
  require are_partway(network, tick, cycles, flight, fired)
  require every due in cycles.agenda.ticks() { due != tick }
  require flight.next_arrival() != tick
  claim follow_the_rules(network, cycles, flight, tick) and are_firing(network, fired, tick)

  next_arrival_is_earliest(flight, network)
  prove if flight.next_arrival() is some(next) { next > tick }

  rules.settled_tick_is_complete(network, tick, fired)
}

internal proof fn events_are_ahead(network: Network, cycles: Cycles, flight: Flight, now: Int) {
  require follow_the_rules(network, cycles, flight, now)
  claim every due in cycles.agenda.ticks() { now < due <= now + max_tick }
  claim if flight.next_arrival() is some(arrival) { now < arrival <= now + max_tick }

  next_arrival_is_earliest(flight, network)
  prove every timer in 0..network.timers.size { cycles.agenda.ticks()[timer] > now } by {
    rules.phases_stay_in_the_cycle(network, timer, now)
  }
}

// Until the next event, nothing fires and nothing has to change.
internal proof fn time_passes(
  network: Network,
  cycles: Cycles,
  flight: Flight,
  now: Int,
  later: Int,
) {
  require follow_the_rules(network, cycles, flight, now), now <= later <= max_tick
  require every due in cycles.agenda.ticks() { later < due }
  require if flight.next_arrival() is some(arrival) { later < arrival }
  decreases later - now
  claim follow_the_rules(network, cycles, flight, later) and is_silent(network, now, later)

  if now < later {
    time_passes(network, cycles, flight, now, later - 1)
    tick_begins(network, later, cycles, flight)
    tick_ends(network, later, cycles, flight, [])
  }
}

// Two players that are in the same state have the same firings in flight, matching fingerprints,
// and equally long to wait.
internal proof fn same_states_look_alike(
  network: Network,
  a_cycles: Cycles,
  a_flight: Flight,
  a: Tick,
  b_cycles: Cycles,
  b_flight: Flight,
  b: Tick,
) {
  require follow_the_rules(network, a_cycles, a_flight, a),
    follow_the_rules(network, b_cycles, b_flight, b)
  claim if is_same_state(network, a, b) {
    a_flight.may_match(a, b_flight, b) and have_same_firings(network, a_flight, a, b_flight, b)
  }

  claim if is_same_state(network, a, b) {
    a_cycles.agenda.earliest_tick() - a == b_cycles.agenda.earliest_tick() - b
  }

  claim if is_same_state(network, a, b) {
    arrives_as_soon(a_flight, a, b_flight, b) and arrives_as_soon(b_flight, b, a_flight, a)
  }

  if is_same_state(network, a, b) {
    same_flights_may_match(network, a_flight, a, b_flight, b)
    events_are_ahead(network, a_cycles, a_flight, a)
    events_are_ahead(network, b_cycles, b_flight, b)
    same_copies_arrive_as_soon(network, a_flight, a, b_flight, b)
  }
}

// A firing that has a pulse on any link still has one on its sender's slowest.
internal proof fn same_firings_send_the_same_pulses(
  network: Network,
  a_cycles: Cycles,
  a_flight: Flight,
  a: Tick,
  b_cycles: Cycles,
  b_flight: Flight,
  b: Tick,
) {
  require follow_the_rules(network, a_cycles, a_flight, a),
    follow_the_rules(network, b_cycles, b_flight, b)
  claim if have_same_firings(network, a_flight, a, b_flight, b) {
    rules.have_same_pulses(network, a, b)
  }

  if have_same_firings(network, a_flight, a, b_flight, b) {
    links_are_in_order(network)
    prove every link in network.links {
      every ticks_left in 1..=link.delay {
        is_in_flight(network, link, a, a + ticks_left)
          == is_in_flight(network, link, b, b + ticks_left)
      }
    } by {
      if network.links.last_where(other => other.from == link.from) is some(slowest) {
        later = ticks_left + slowest.delay - link.delay
        slowest_pulses_agree(network, a_flight, a, b_flight, b, slowest, later)
        prove is_in_flight(network, slowest, a, a + later)
          == is_in_flight(network, slowest, b, b + later)
      }
    }
  }
}

internal spec fn arrives_as_soon(flight: Flight, now: Int, other: Flight, other_now: Int) -> Bool {
  if other.next_arrival() is some(theirs) {
    flight.next_arrival() is some(ours) and ours - now <= theirs - other_now
  }
}

proof fn same_copies_arrive_as_soon(
  network: Network,
  flight: Flight,
  now: Tick,
  other: Flight,
  other_now: Tick,
) {
  require flight.belongs_to(network), other.belongs_to(network)
  require have_same_copies(network, flight, now, other, other_now)
  require if other.next_arrival() is some(next) { other_now < next <= other_now + max_tick }
  claim arrives_as_soon(flight, now, other, other_now)

  next_arrival_is_earliest(flight, network)
  next_arrival_is_earliest(other, network)
}
