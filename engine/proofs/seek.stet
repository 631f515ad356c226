// Why a comparison can leave out the stopped timers, and a search all but one tick before each
// event.

part of seek

proof fn due_ticks_decide_the_phases(a: Player, b: Player) {
  require can_be_compared(a, b)

  spec cues = a.given()
  claim every timer in 0..a.network.timers.size {
    (phase_after(a.network, cues, timer, a.now) == phase_after(a.network, cues, timer, b.now))
      == (is_stopped(cues, timer, last_cue(cues))
        or a.cycles.agenda.ticks()[timer] - a.now == b.cycles.agenda.ticks()[timer] - b.now)
  } by {
    rules.settings_are_final(a.network, cues, a.now, last_cue(cues))
    rules.settings_are_final(a.network, cues, b.now, last_cue(cues))
    if is_stopped(cues, timer, last_cue(cues)) {
      rules.last_stop_holds(a.network, cues, timer, a.now)
      rules.last_stop_holds(a.network, cues, timer, b.now)
    }
  }
}

// Equal states pass both tests of their flights, and flights that pass have the same pulses.
proof fn firings_decide_the_pulses(a: Player, b: Player) {
  require can_be_compared(a, b)

  spec same_firings = a.flight.has_same_firings_spec(a.network, a.now, b.flight, b.now)
  claim if is_same_state(a.network, a.given(), a.now, b.now) {
    same_firings and a.flight.may_match(a.now, b.flight, b.now)
  }

  claim if same_firings { rules.have_same_pulses(a.network, a.given(), a.now, b.now) }

  same_states_look_alike(a.network, a.given(), a.cycles, a.flight, a.now, b.cycles, b.flight, b.now)
  same_firings_send_the_same_pulses(
    a.network,
    a.given(),
    a.cycles,
    a.flight,
    a.now,
    b.cycles,
    b.flight,
    b.now,
  )
}

proof fn only_one_tick_can_match(player: Player, target: Player) {
  require can_be_compared(player, target)
  claim every tick in player.now..min(player.next_event(), max_tick + 1) {
    if is_same_state(player.network, player.given(), tick, target.now) {
      player.is_at_rest() or player.next_event() - tick == target.next_event() - target.now
    }
  } by {
    time_passes(player.network, player.given(), player.cycles, player.flight, player.now, tick)
    same_states_look_alike(
      player.network,
      player.given(),
      player.cycles,
      player.flight,
      tick,
      target.cycles,
      target.flight,
      target.now,
    )
  }
}

proof fn at_rest_all_ticks_match_or_none(player: Player, target: Player) {
  require player.is_past_its_cues()
  claim every tick in player.now..=max_tick {
    if player.is_at_rest() {
      is_same_state(player.network, player.given(), tick, target.now)
        == is_same_state(player.network, player.given(), player.now, target.now)
    }
  } by {
    events_are_ahead(player.network, player.given(), player.cycles, player.flight, player.now)
    rest_lasts(player.network, player.given(), player.cycles, player.flight, player.now, tick)
  }
}
