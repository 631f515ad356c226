// Why a comparison can leave out the stopped timers, and a search all but one tick before each
// event.

part of seek

proof fn due_ticks_decide_the_phases(a: Player, b: Player) {
  require can_be_compared(a, b)

  spec cues = a.given()
  claim every timer in 0..a.network.timers.size {
    (phase_after(a.network, cues, timer, a.now) == phase_after(a.network, cues, timer, b.now))
      == (is_stopped(cues, timer, last_cue(cues))
        or a.cycles.agenda.ticks()[timer] - a.now == b.cycles.agenda.ticks()[timer] - b.now)
  } by {
    rules.settings_are_final(a.network, cues, a.now, last_cue(cues))
    rules.settings_are_final(a.network, cues, b.now, last_cue(cues))
    if is_stopped(cues, timer, last_cue(cues)) {
      rules.last_stop_holds(a.network, cues, timer, a.now)
      rules.last_stop_holds(a.network, cues, timer, b.now)
    }
  }
}

// Equal states pass both tests of their flights, and flights that pass have the same pulses.
proof fn firings_decide_the_pulses(a: Player, b: Player) {
  require can_be_compared(a, b)

  spec same_firings = a.flight.has_same_firings_spec(a.network, a.now, b.flight, b.now)
  claim if is_same_state(a.network, a.given(), a.now, b.now) {
    same_firings and a.flight.may_match(a.now, b.flight, b.now)
  }

  claim if same_firings { rules.have_same_pulses(a.network, a.given(), a.now, b.now) }

  same_states_look_alike(a.network, a.given(), a.cycles, a.flight, a.now, b.cycles, b.flight, b.now)
  same_firings_send_the_same_pulses(
    a.network,
    a.given(),
    a.cycles,
    a.flight,
    a.now,
    b.cycles,
    b.flight,
    b.now,
  )
}

proof fn only_one_tick_can_match(player: Player, target: Player) {
  require can_be_compared(player, target)
  claim every tick in player.now..min(player.next_event(), max_tick + 1) {
    if is_same_state(player.network, player.given(), tick, target.now) {
      player.is_at_rest() or player.next_event() - tick == target.next_event() - target.now
    }
  } by {
    time_passes(player.network, player.given(), player.cycles, player.flight, player.now, tick)
    same_states_look_alike(
      player.network,
      player.given(),
      player.cycles,
      player.flight,
      tick,
      target.cycles,
      target.flight,
      target.now,
    )
  }
}

proof fn at_rest_all_ticks_match_or_none(player: Player, target: Player) {
  require player.is_past_its_cues()
  claim every tick in player.now..=max_tick {
    if player.is_at_rest() {
      is_same_state(player.network, player.given(), tick, target.now)
        == is_same_state(player.network, player.given(), player.now, target.now)
    }
  } by {
    rest_lasts(player.network, player.given(), player.cycles, player.flight, player.now, tick)
  }
}

// With every timer stopped, no pulse in flight and no cue to come, the state stays as it is.
proof fn rest_lasts(
  network: Network,
  cues: [Cue],
  cycles: Cycles,
  flight: Flight,
  now: Int,
  later: Int,
) {
  require follow_the_rules(network, cues, cycles, flight, now),
    last_cue(cues) <= now <= later <= max_tick
  require cycles.are_all_stopped(), flight.next_arrival() is none
  claim is_same_state(network, cues, later, now) and is_same_state(network, cues, now, later)

  time_passes(network, cues, cycles, flight, now, later)
}

// After their cues, two players that are in the same state have the same firings in flight,
// matching fingerprints, and equally long to wait.
proof fn same_states_look_alike(
  network: Network,
  cues: [Cue],
  a_cycles: Cycles,
  a_flight: Flight,
  a: Tick,
  b_cycles: Cycles,
  b_flight: Flight,
  b: Tick,
) {
  require follow_the_rules(network, cues, a_cycles, a_flight, a),
    follow_the_rules(network, cues, b_cycles, b_flight, b)
  require a >= last_cue(cues), b >= last_cue(cues)
  claim if is_same_state(network, cues, a, b) {
    a_flight.may_match(a, b_flight, b) and a_flight.has_same_firings_spec(network, a, b_flight, b)
  }

  claim if is_same_state(network, cues, a, b) {
    is_due_as_soon(a_cycles, a, b_cycles, b) and is_due_as_soon(b_cycles, b, a_cycles, a)
  }

  claim if is_same_state(network, cues, a, b) {
    arrives_as_soon(a_flight, a, b_flight, b) and arrives_as_soon(b_flight, b, a_flight, a)
  }

  if is_same_state(network, cues, a, b) {
    same_flights_may_match(network, a_flight, a, b_flight, b)
    events_are_ahead(network, cues, a_cycles, a_flight, a)
    events_are_ahead(network, cues, b_cycles, b_flight, b)
    same_phases_are_due_as_soon(network, cues, a_cycles, a, b_cycles, b)
    same_phases_are_due_as_soon(network, cues, b_cycles, b, a_cycles, a)
    same_copies_arrive_as_soon(network, a_flight, a, b_flight, b)
  }
}

// A firing that has a pulse on any link still has one on its sender's slowest.
proof fn same_firings_send_the_same_pulses(
  network: Network,
  cues: [Cue],
  a_cycles: Cycles,
  a_flight: Flight,
  a: Tick,
  b_cycles: Cycles,
  b_flight: Flight,
  b: Tick,
) {
  require follow_the_rules(network, cues, a_cycles, a_flight, a),
    follow_the_rules(network, cues, b_cycles, b_flight, b)
  claim if a_flight.has_same_firings_spec(network, a, b_flight, b) {
    rules.have_same_pulses(network, cues, a, b)
  }

  if a_flight.has_same_firings_spec(network, a, b_flight, b) {
    links_are_in_order(network)
    prove every link in network.links {
      every ticks_left in 1..=link.delay {
        is_in_flight(network, cues, link, a, a + ticks_left)
          == is_in_flight(network, cues, link, b, b + ticks_left)
      }
    } by {
      if network.links.last_where(other => other.from == link.from) is some(slowest) {
        later = ticks_left + slowest.delay - link.delay
        slowest_pulses_agree(network, a_flight, a, b_flight, b, slowest, later)
      }
    }
  }
}

spec fn is_due_as_soon(cycles: Cycles, now: Int, other: Cycles, other_now: Int) -> Bool {
  ours = cycles.agenda.earliest_tick()
  theirs = other.agenda.earliest_tick()
  other.are_all_stopped() or (not cycles.are_all_stopped() and ours - now <= theirs - other_now)
}

proof fn same_phases_are_due_as_soon(
  network: Network,
  cues: [Cue],
  cycles: Cycles,
  now: Int,
  other: Cycles,
  other_now: Int,
) {
  require cycle_by_the_rules(network, cues, cycles, now),
    cycle_by_the_rules(network, cues, other, other_now)
  require now >= last_cue(cues), other_now >= last_cue(cues)
  require every timer in 0..network.timers.size {
    phase_after(network, cues, timer, now) == phase_after(network, cues, timer, other_now)
  }

  claim is_due_as_soon(cycles, now, other, other_now)

  rules.settings_are_final(network, cues, now, other_now)
}

spec fn arrives_as_soon(flight: Flight, now: Int, other: Flight, other_now: Int) -> Bool {
  if other.next_arrival() is some(theirs) {
    flight.next_arrival() is some(ours) and ours - now <= theirs - other_now
  }
}

proof fn same_copies_arrive_as_soon(
  network: Network,
  flight: Flight,
  now: Tick,
  other: Flight,
  other_now: Tick,
) {
  require flight.belongs_to(network), other.belongs_to(network)
  require have_same_copies(network, flight, now, other, other_now)
  require if other.next_arrival() is some(next) { other_now < next <= other_now + max_tick }
  claim arrives_as_soon(flight, now, other, other_now)

  next_arrival_is_earliest(flight, network)
  next_arrival_is_earliest(other, network)
}
