// Plays one tick.

part proofs/tick

import ./cue { Cue, is_cued }
import ./cycles { Cycles }
import ./flight { Flight, next_arrival_is_earliest, travel_together }
import ./lists { is_ascending }
import ./network { Link, Network }
import ./rules
import ./rules {
  are_firing, fires, is_in_flight, is_silent, is_stopped, phase_after, phase_on_hearing,
  phase_when_cued, tuning,
}
import ./sheet { Sheet }
import ./timer { max_tick, pulses_add_up }

// Carries out the cues for a tick, which comes before the rest of its work.
internal inline fn play_cues(network: Network, tick: Int, edit cycles: Cycles, edit sheet: Sheet) {
  proved require tick <= max_tick and sheet.is_at(network, tick - 1)
  proved require cycle_by_the_rules(network, sheet.given, cycles, tick - 1)
  claim terminates
  claim identical(sheet.given, old sheet.given) and sheet.is_at(network, tick)
  claim are_cued(network, sheet.given, cycles, tick)

  proof cues_begin(network, tick, cycles, sheet)
  waiting = sheet.size()
  for done in 0..waiting {
    // Each timer has either obeyed its cues, or is still as the tick before left it.
    invariant are_partly_cued(network, tick, cycles, sheet)
    invariant sheet.size() <= waiting - done

    if sheet.next_tick() != tick { break }
    obey_next(network, tick, edit cycles, edit sheet)
  }
}

// Carries out one timer's cues.
fn obey_next(network: Network, tick: Int, edit cycles: Cycles, edit sheet: Sheet) {
  proved require are_partly_cued(network, tick, cycles, sheet)
  require sheet.next_tick() == tick
  claim identical(sheet.given, old sheet.given) and sheet.size() < (old sheet).size()
  claim are_partly_cued(network, tick, cycles, sheet)

  (timer, plan) = sheet.take_next()
  proof rules.phases_stay_in_the_cycle(network, sheet.given, timer, tick - 1)
  cycles.obey(network, timer, plan, tick)
  prove has_obeyed(network, sheet.given, cycles, timer, tick)
}

// Returns the timers that fired. A pulse with no delay is due as soon as it's launched, so this
// loop also follows chains of triggers.
//
// The order of the work within a tick can't matter, because the taps are over, and every pulse
// that reaches a timer goes through the same table. Only their number counts, and more of them
// never undo a firing.
internal inline fn play_tick(
  network: Network,
  cues: ProofOnly<List<Cue>>,
  tick: Int,
  edit cycles: Cycles,
  edit flight: Flight,
) -> List<Int> {
  proved require are_cued(network, cues, cycles, tick)
    and flies_by_the_rules(network, cues, flight, tick - 1)
  claim terminates
  claim follow_the_rules(network, cues, cycles, flight, tick)
  claim are_firing(network, cues, result, tick) and is_ascending(result)

  proof tick_begins(network, cues, tick, cycles, flight)
  var fired = List<Int>()

  // Each timer fires at most once in a tick, and each link delivers at most once.
  most_steps = network.timers.size + network.links.size
  for step in 0..most_steps {
    // Each timer has taken just the pulses that have landed, and the rest are still in flight.
    invariant are_partway(network, cues, tick, cycles, flight, fired)
    invariant every i in 0..fired.size {
      every j in 0..i { fired[j] != fired[i] }
    }

    invariant steps_left(network, cues, tick, cycles, flight, fired) <= most_steps - step

    if cycles.agenda.earliest_tick() == tick {
      timer = fire_next(network, cues, tick, edit cycles, edit flight, proof_only(fired))
      fired.push(timer)
    } else if flight.next_arrival() == tick {
      deliver_next(network, cues, tick, edit cycles, edit flight, proof_only(fired))
    } else {
      break
    }
  }

  proof no_step_is_left_out(network, cues, tick, cycles, flight, fired)
  proof tick_ends(network, cues, tick, cycles, flight, fired)
  if fired.size > 1 { fired.sort() }
  fired
}

// Fires one of the timers that are due, and returns it.
inline fn fire_next(
  network: Network,
  cues: ProofOnly<List<Cue>>,
  tick: Int,
  edit cycles: Cycles,
  edit flight: Flight,
  fired: ProofOnly<List<Int>>,
) -> Int {
  proved require are_partway(network, cues, tick, cycles, flight, fired)
  require cycles.agenda.earliest_tick() == tick
  claim not fired.has(result) and are_partway(network, cues, tick, cycles, flight, fired + [result])
  claim steps_left(network, cues, tick, cycles, flight, fired + [result])
    < steps_left(network, cues, tick, old cycles, old flight, fired)

  timer = cycles.fire_next(network, tick)
  proof due_timer_fires(network, cues, tick, old cycles, flight, fired, timer)
  flight.launch(network, timer, tick)
  prove every link in network.links {
    has_landed(network, cues, tick, flight, fired + [timer], link)
      == has_landed(network, cues, tick, old flight, fired, link)
  }

  timer
}

// Delivers one firing's pulses that are due.
inline fn deliver_next(
  network: Network,
  cues: ProofOnly<List<Cue>>,
  tick: Int,
  edit cycles: Cycles,
  edit flight: Flight,
  fired: ProofOnly<List<Int>>,
) {
  proved require are_partway(network, cues, tick, cycles, flight, fired)
  require flight.next_arrival() == tick
  claim are_partway(network, cues, tick, cycles, flight, fired)
  claim steps_left(network, cues, tick, cycles, flight, fired)
    < steps_left(network, cues, tick, old cycles, old flight, fired)

  links = flight.land(network)
  prove every link in network.links {
    Int(has_landed(network, cues, tick, flight, fired, link))
      == Int(has_landed(network, cues, tick, old flight, fired, link))
        + Int(travel_together(link, links[0]))
  }

  cycles.receive_all(network, links, tick)
  prove network.links.count(link => not has_landed(network, cues, tick, flight, fired, link))
      + links.size
    == network.links.count(link => not has_landed(network, cues, tick, old flight, fired, link))
  prove every index in 0..network.timers.size {
    if not fired.has(index) {
      cycles.phase_spec(network, index, tick) == phase_on_hearing(
        network,
        cues,
        index,
        tick,
        heard(network, cues, tick, flight, fired, index),
      )
    }
  } by {
    landed_pulses_are_heard(network, cues, tick, old flight, flight, fired, links[0], index)
    pulses_add_up(
      tuning(network, cues, index, tick),
      phase_when_cued(network, cues, index, tick),
      heard(network, cues, tick, old flight, fired, index),
      links.count(link => link.to == index),
    )
  }
}

// The timers and the pulses in flight are as the rules give them after tick `now`.
internal spec fn follow_the_rules(
  network: Network,
  cues: [Cue],
  cycles: Cycles,
  flight: Flight,
  now: Int,
) -> Bool {
  cycle_by_the_rules(network, cues, cycles, now) and flies_by_the_rules(network, cues, flight, now)
}

internal spec fn cycle_by_the_rules(
  network: Network,
  cues: [Cue],
  cycles: Cycles,
  now: Int,
) -> Bool {
  cycles.are_at(network, now)
    and every timer in 0..network.timers.size { has_played(network, cues, cycles, timer, now) }
}

// The timers are as the rules give them once a tick's cues have been carried out.
internal spec fn are_cued(network: Network, cues: [Cue], cycles: Cycles, tick: Int) -> Bool {
  tick > 0
    and cycles.are_at(network, tick)
    and every timer in 0..network.timers.size { has_obeyed(network, cues, cycles, timer, tick) }
}

internal spec fn flies_by_the_rules(
  network: Network,
  cues: [Cue],
  flight: Flight,
  now: Int,
) -> Bool {
  flight.belongs_to(network) and every link in network.links {
    every arrival: Int {
      flight.copies(network, link, arrival) == Int(is_in_flight(network, cues, link, now, arrival))
    }
  }
}
