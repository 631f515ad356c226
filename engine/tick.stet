// Plays one tick.

part proofs/tick

import ./cycles { Cycles, have_heard }
import ./flight {
  Flight, have_same_copies, have_same_firings, next_arrival_is_earliest, same_flights_may_match,
  slowest_pulses_agree, travel_together,
}
import ./network { Link, Network, links_are_in_order }
import ./rules
import ./rules { are_firing, fires, is_in_flight, is_same_state, is_silent, phase_after }
import ./sheet { Sheet }
import ./timer { Tick, max_tick, pulses_add_up }

// Carries out the cues for a tick, which comes before the rest of its work.
internal fn play_cues(network: Network, tick: Int, edit cycles: Cycles, edit sheet: Sheet) {
  while sheet.next_tick() == tick {
    (timer, plan) = sheet.take_next()
    cycles.obey(network, timer, plan, tick)
  }
}

// Returns the timers that fired. A pulse with no delay is due as soon as it's launched, so this
// loop also follows chains of triggers.
//
// The order of the work within a tick can't matter, because every pulse that reaches a timer goes
// through the same table. Only their number counts, and more of them never undo a firing.
internal fn play_tick(
  network: Network,
  tick: Int,
  edit cycles: Cycles,
  edit flight: Flight,
) -> List<Int> {
  proved require tick <= max_tick and follow_the_rules(network, cycles, flight, tick - 1)
  claim terminates
  claim follow_the_rules(network, cycles, flight, tick)
  claim are_firing(network, result, tick) and is_ascending(result)

  proof tick_begins(network, tick, cycles, flight)
  var fired = List<Int>()

  // Each timer fires at most once in a tick, and each link delivers at most once.
  most_steps = network.timers.size + network.links.size
  for step in 0..most_steps {
    // Each timer has taken just the pulses that have landed, and the rest are still in flight.
    invariant are_partway(network, tick, cycles, flight, fired)
    invariant every i in 0..fired.size {
      every j in 0..i { fired[j] != fired[i] }
    }

    invariant steps_left(network, tick, cycles, flight, fired) <= most_steps - step

    if cycles.agenda.earliest_tick() == tick {
      timer = fire_next(network, tick, edit cycles, edit flight, proof_only(fired))
      fired.push(timer)
    } else if flight.next_arrival() == tick {
      deliver_next(network, tick, edit cycles, edit flight, proof_only(fired))
    } else {
      break
    }
  }

  proof no_step_is_left_out(network, tick, cycles, flight, fired)
  proof tick_ends(network, tick, cycles, flight, fired)
  if fired.size > 1 { fired.sort() }
  fired
}

// Fires one of the timers that are due, and returns it.
inline fn fire_next(
  network: Network,
  tick: Int,
  edit cycles: Cycles,
  edit flight: Flight,
  fired: ProofOnly<List<Int>>,
) -> Int {
  proved require are_partway(network, tick, cycles, flight, fired)
  proved require cycles.agenda.earliest_tick() == tick
  claim not fired.has(result) and are_partway(network, tick, cycles, flight, fired + [result])
  claim steps_left(network, tick, cycles, flight, fired + [result])
    < steps_left(network, tick, old cycles, old flight, fired)

  timer = cycles.fire_next(network, tick)
  proof due_timer_fires(network, tick, old cycles, flight, fired, timer)
  flight.launch(network, timer, tick)
  prove every link in network.links {
    has_landed(network, tick, flight, fired + [timer], link)
      == has_landed(network, tick, old flight, fired, link)
  }

  prove every index in 0..network.timers.size {
    heard(network, tick, flight, fired + [timer], index)
      == heard(network, tick, old flight, fired, index)
  }

  timer
}

// Delivers one firing's pulses that are due.
inline fn deliver_next(
  network: Network,
  tick: Int,
  edit cycles: Cycles,
  edit flight: Flight,
  fired: ProofOnly<List<Int>>,
) {
  proved require are_partway(network, tick, cycles, flight, fired)
  proved require flight.next_arrival() == tick
  claim are_partway(network, tick, cycles, flight, fired)
  claim steps_left(network, tick, cycles, flight, fired)
    < steps_left(network, tick, old cycles, old flight, fired)

  links = flight.land(network)
  cycles.receive_all(network, links, tick)
  prove network.links.count(link => not has_landed(network, tick, flight, fired, link)) + links.size
    == network.links.count(link => not has_landed(network, tick, old flight, fired, link))
  prove every index, timer in network.timers {
    if not fired.has(index) {
      cycles.phase(network, index, tick) == timer.after_pulses(
        phase_after(network, index, tick - 1) + 1,
        heard(network, tick, flight, fired, index),
      )
    }
  } by {
    landed_pulses_are_heard(network, tick, old flight, flight, fired, links[0], index)
    pulses_add_up(
      timer,
      phase_after(network, index, tick - 1) + 1,
      heard(network, tick, old flight, fired, index),
      links.count(link => link.to == index),
    )
  }
}

// The phases and the pulses in flight are those that the rules give after tick `now`.
internal spec fn follow_the_rules(
  network: Network,
  cycles: Cycles,
  flight: Flight,
  now: Int,
) -> Bool {
  cycles.are_at(network, now)
    and flight.belongs_to(network)
    and (every timer in 0..network.timers.size {
      cycles.phase(network, timer, now) == phase_after(network, timer, now)
    })
    and every link in network.links {
      every arrival: Int {
        flight.copies(network, link, arrival) == Int(is_in_flight(network, link, now, arrival))
      }
    }
}

pub spec fn is_ascending(timers: [Int]) -> Bool {
  every i in 1..timers.size { timers[i - 1] < timers[i] }
}
