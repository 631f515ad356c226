// Why playing a tick, or passing over the ticks between events, follows the rules.

part of tick

spec fn is_set(network: Network, cues: [Cue], cycles: Cycles, timer: Int, tick: Int) -> Bool {
  require 0 <= timer < network.timers.size, cycles.last_fired.size == network.timers.size

  cycles.tuning_spec(network, timer) == tuning(network, cues, timer, tick)
    and cycles.is_stopped_spec(timer) == is_stopped(cues, timer, tick)
}

spec fn has_played(network: Network, cues: [Cue], cycles: Cycles, timer: Int, tick: Int) -> Bool {
  require 0 <= timer < network.timers.size, cycles.last_fired.size == network.timers.size

  is_set(network, cues, cycles, timer, tick)
    and cycles.last_fired[timer] <= tick
    and cycles.phase_spec(network, timer, tick) == phase_after(network, cues, timer, tick)
}

spec fn has_obeyed(network: Network, cues: [Cue], cycles: Cycles, timer: Int, tick: Int) -> Bool {
  require 0 <= timer < network.timers.size, cycles.last_fired.size == network.timers.size, tick > 0

  is_set(network, cues, cycles, timer, tick)
    and cycles.last_fired[timer] < tick
    and cycles.phase_spec(network, timer, tick) == phase_when_cued(network, cues, timer, tick)
}

// What's true while a tick's cues are being carried out.
spec fn are_partly_cued(network: Network, tick: Int, cycles: Cycles, sheet: Sheet) -> Bool {
  tick > 0
    and cycles.are_at(network, tick)
    and (every cue in sheet.given {
      cue.is_valid(network)
        and (cue.tick == tick or sheet.is_waiting(cue.timer, cue.tick) == (cue.tick > tick))
    })
    and every timer in 0..network.timers.size {
      if sheet.is_waiting(timer, tick) {
        has_played(network, sheet.given, cycles, timer, tick - 1)
      } else {
        has_obeyed(network, sheet.given, cycles, timer, tick)
      }
    }
}

// A timer that has no cue in a tick needs nothing done to it.
proof fn uncued_timers_have_obeyed(network: Network, cues: [Cue], cycles: Cycles, tick: Int) {
  require tick <= max_tick, cycle_by_the_rules(network, cues, cycles, tick - 1)
  claim cycles.are_at(network, tick)
  claim every timer in 0..network.timers.size {
    is_cued(cues, timer, tick) or has_obeyed(network, cues, cycles, timer, tick)
  }

  prove every timer in 0..network.timers.size {
    cycles.phase_spec(network, timer, tick - 1) < cycles.tuning_spec(network, timer).period
  } by {
    rules.phases_stay_in_the_cycle(network, cues, timer, tick - 1)
  }
}

proof fn cues_begin(network: Network, tick: Int, cycles: Cycles, sheet: Sheet) {
  require tick <= max_tick, sheet.is_at(network, tick - 1)
  require cycle_by_the_rules(network, sheet.given, cycles, tick - 1)
  claim are_partly_cued(network, tick, cycles, sheet)

  uncued_timers_have_obeyed(network, sheet.given, cycles, tick)
}

// What's true in the middle of a tick, when `fired` have fired so far.
spec fn are_partway(
  network: Network,
  cues: [Cue],
  tick: Int,
  cycles: Cycles,
  flight: Flight,
  fired: [Int],
) -> Bool {
  tick > 0
    and cycles.are_at(network, tick)
    and flight.belongs_to(network)
    and (every timer in fired { fires(network, cues, timer, tick) })
    and (every index in 0..network.timers.size {
      fired.has(index) == (cycles.last_fired[index] == tick)
    })
    and (every index in 0..network.timers.size { is_set(network, cues, cycles, index, tick) })
    and (every index in 0..network.timers.size {
      cycles.phase_spec(network, index, tick)
        == if fired.has(index) {
          0
        } else {
          phase_on_hearing(
            network,
            cues,
            index,
            tick,
            heard(network, cues, tick, flight, fired, index),
          )
        }
    })
    and every link in network.links {
      every arrival: Int {
        copies = flight.copies(network, link, arrival)
        is_sent = if arrival == tick + link.delay {
          fired.has(link.from)
        } else {
          is_in_flight(network, cues, link, tick - 1, arrival)
        }

        if arrival == tick { copies <= Int(is_sent) } else { copies == Int(is_sent) }
      }
    }
}

// How many of this tick's pulses have reached a timer so far.
spec fn heard(
  network: Network,
  cues: [Cue],
  tick: Int,
  flight: Flight,
  fired: [Int],
  timer: Int,
) -> Int {
  claim result >= 0

  network.links.count(
    link => link.to == timer and has_landed(network, cues, tick, flight, fired, link)
  )
}

spec fn has_landed(
  network: Network,
  cues: [Cue],
  tick: Int,
  flight: Flight,
  fired: [Int],
  link: Link,
) -> Bool {
  tick > 0
    and rules.delivers(network, cues, link, tick, fired)
    and flight.copies(network, link, tick) == 0
}

// The timers that haven't fired in this tick, and the links that haven't delivered.
spec fn steps_left(
  network: Network,
  cues: [Cue],
  tick: Int,
  cycles: Cycles,
  flight: Flight,
  fired: [Int],
) -> Int {
  cycles.last_fired.count(last => last < tick)
    + network.links.count(link => not has_landed(network, cues, tick, flight, fired, link))
}

proof fn no_step_is_left_out(
  network: Network,
  cues: [Cue],
  tick: Int,
  cycles: Cycles,
  flight: Flight,
  fired: [Int],
) {
  require are_partway(network, cues, tick, cycles, flight, fired)
  claim if steps_left(network, cues, tick, cycles, flight, fired) <= 0 {
    flight.next_arrival() != tick and every due in cycles.agenda.ticks() { due != tick }
  }
}

proof fn tick_begins(network: Network, cues: [Cue], tick: Int, cycles: Cycles, flight: Flight) {
  require are_cued(network, cues, cycles, tick), flies_by_the_rules(network, cues, flight, tick - 1)
  claim are_partway(network, cues, tick, cycles, flight, [])

  prove every link in network.links { not has_landed(network, cues, tick, flight, [], link) }
}

proof fn due_timer_fires(
  network: Network,
  cues: [Cue],
  tick: Int,
  cycles: Cycles,
  flight: Flight,
  fired: [Int],
  timer: Int,
) {
  require are_partway(network, cues, tick, cycles, flight, fired)
  require 0 <= timer < network.timers.size, cycles.agenda.ticks()[timer] == tick
  claim fires(network, cues, timer, tick)

  so_far = heard(network, cues, tick, flight, fired, timer)
  all = rules.pulses_for(network, cues, timer, tick, fired)
  pulses_add_up(
    tuning(network, cues, timer, tick),
    phase_when_cued(network, cues, timer, tick),
    so_far,
    all - so_far,
  )
  rules.triggered_timers_fire(network, cues, timer, tick, fired)
}

proof fn landed_pulses_are_heard(
  network: Network,
  cues: [Cue],
  tick: Int,
  before: Flight,
  after: Flight,
  fired: [Int],
  first: Link,
  timer: Int,
) {
  require every link in network.links {
    Int(has_landed(network, cues, tick, after, fired, link))
      == Int(has_landed(network, cues, tick, before, fired, link))
        + Int(travel_together(link, first))
  }

  claim heard(network, cues, tick, after, fired, timer)
    == heard(network, cues, tick, before, fired, timer)
      + network.links.filter(link => travel_together(link, first)).count(link => link.to == timer)
}

proof fn tick_ends(
  network: Network,
  cues: [Cue],
  tick: Int,
  cycles: Cycles,
  flight: Flight,
  fired: [Int],
) {
  require are_partway(network, cues, tick, cycles, flight, fired)
  require every due in cycles.agenda.ticks() { due != tick }
  require flight.next_arrival() != tick
  claim follow_the_rules(network, cues, cycles, flight, tick)
    and are_firing(network, cues, fired, tick)

  next_arrival_is_earliest(flight, network)
  prove if flight.next_arrival() is some(next) { next > tick }

  rules.settled_tick_is_complete(network, cues, tick, fired)
}

internal proof fn later_cues_are_followed(
  network: Network,
  cues: [Cue],
  more: [Cue],
  cycles: Cycles,
  flight: Flight,
  now: Int,
) {
  require follow_the_rules(network, cues, cycles, flight, now), every cue in more { cue.tick > now }
  claim follow_the_rules(network, cues + more, cycles, flight, now)

  rules.later_cues_leave_the_past(network, cues, more, now)
}

internal proof fn events_are_ahead(
  network: Network,
  cues: [Cue],
  cycles: Cycles,
  flight: Flight,
  now: Int,
) {
  require follow_the_rules(network, cues, cycles, flight, now)
  claim if cycles.are_all_stopped() {
    now + max_tick < cycles.agenda.earliest_tick()
  } else {
    now < cycles.agenda.earliest_tick() <= now + max_tick
  }

  claim if flight.next_arrival() is some(arrival) { now < arrival <= now + max_tick }

  next_arrival_is_earliest(flight, network)
  prove every timer in 0..network.timers.size {
    cycles.phase_spec(network, timer, now) < cycles.tuning_spec(network, timer).period
  } by {
    rules.phases_stay_in_the_cycle(network, cues, timer, now)
  }
}

// Until the next event, nothing fires and nothing has to change.
internal proof fn time_passes(
  network: Network,
  cues: [Cue],
  cycles: Cycles,
  flight: Flight,
  now: Int,
  later: Int,
) {
  require follow_the_rules(network, cues, cycles, flight, now), now <= later <= max_tick
  require every due in cycles.agenda.ticks() { later < due }
  require if flight.next_arrival() is some(arrival) { later < arrival }
  require every cue in cues { cue.tick <= now or later < cue.tick }
  decreases later - now
  claim follow_the_rules(network, cues, cycles, flight, later)
    and is_silent(network, cues, now, later)

  if now < later {
    time_passes(network, cues, cycles, flight, now, later - 1)
    uncued_timers_have_obeyed(network, cues, cycles, later)
    tick_ends(network, cues, later, cycles, flight, [])
  }
}
