// Why a tick's outcome depends only on the state before it, and not on the order of its work.

part of rules

// Nothing is left to fire in this tick.
pub spec fn is_settled(network: Network, cues: [Cue], tick: Int, fired: [Int]) -> Bool {
  require tick > 0

  every timer in 0..network.timers.size {
    if is_triggered(network, cues, timer, tick, fired) { fired.has(timer) }
  }
}

proof fn more_firings_never_undo_a_trigger(
  network: Network,
  cues: [Cue],
  timer: Int,
  tick: Int,
  few: [Int],
  many: [Int],
) {
  require tick > 0, every each in few { many.has(each) }
  claim if is_triggered(network, cues, timer, tick, few) {
    is_triggered(network, cues, timer, tick, many)
  }

  if 0 <= timer < network.timers.size {
    first = pulses_for(network, cues, timer, tick, few)
    all = pulses_for(network, cues, timer, tick, many)
    pulses_add_up(
      tuning(network, cues, timer, tick),
      phase_when_cued(network, cues, timer, tick),
      first,
      all - first,
    )
  }
}

proof fn chain_ends_settled(
  network: Network,
  cues: [Cue],
  tick: Int,
  fired: [Int],
  waiting: [Int],
) {
  require tick > 0
  require every timer in 0..network.timers.size { fired.has(timer) or waiting.has(timer) }
  decreases waiting.size
  claim is_settled(network, cues, tick, set_off(network, cues, tick, fired, waiting))

  if waiting.find_where(timer => is_triggered(network, cues, timer, tick, fired)) is some(next) {
    chain_ends_settled(network, cues, tick, fired + [waiting[next]], waiting.without(next))
  }
}

proof fn chain_has_only_triggered(
  network: Network,
  cues: [Cue],
  tick: Int,
  fired: [Int],
  waiting: [Int],
) {
  require tick > 0
  require every timer in fired { is_triggered(network, cues, timer, tick, fired) }
  decreases waiting.size
  claim every timer in set_off(network, cues, tick, fired, waiting) {
    is_triggered(network, cues, timer, tick, set_off(network, cues, tick, fired, waiting))
  }

  if waiting.find_where(timer => is_triggered(network, cues, timer, tick, fired)) is some(next) {
    more = fired + [waiting[next]]
    prove every timer in more { is_triggered(network, cues, timer, tick, more) } by {
      more_firings_never_undo_a_trigger(network, cues, timer, tick, fired, more)
    }

    chain_has_only_triggered(network, cues, tick, more, waiting.without(next))
  }
}

proof fn chain_stays_within(
  network: Network,
  cues: [Cue],
  tick: Int,
  fired: [Int],
  waiting: [Int],
  settled: [Int],
) {
  require tick > 0, is_settled(network, cues, tick, settled)
  require every timer in fired { settled.has(timer) }
  decreases waiting.size
  claim every timer in set_off(network, cues, tick, fired, waiting) { settled.has(timer) }

  if waiting.find_where(timer => is_triggered(network, cues, timer, tick, fired)) is some(next) {
    more_firings_never_undo_a_trigger(network, cues, waiting[next], tick, fired, settled)
    chain_stays_within(network, cues, tick, fired + [waiting[next]], waiting.without(next), settled)
  }
}

proof fn all_fired_are_the_triggered(network: Network, cues: [Cue], tick: Int) {
  require tick > 0
  claim is_settled(network, cues, tick, all_fired(network, cues, tick))
  claim every timer in all_fired(network, cues, tick) {
    is_triggered(network, cues, timer, tick, all_fired(network, cues, tick))
      and fires(network, cues, timer, tick)
  }

  everyone = range_list(0, network.timers.size)
  chain_ends_settled(network, cues, tick, [], everyone)
  chain_has_only_triggered(network, cues, tick, [], everyone)
}

// The next two let a tick's timers be fired in any order.
pub proof fn triggered_timers_fire(
  network: Network,
  cues: [Cue],
  timer: Int,
  tick: Int,
  fired: [Int],
) {
  require tick > 0, every each in fired { fires(network, cues, each, tick) }
  claim if is_triggered(network, cues, timer, tick, fired) { fires(network, cues, timer, tick) }

  all_fired_are_the_triggered(network, cues, tick)
  more_firings_never_undo_a_trigger(
    network,
    cues,
    timer,
    tick,
    fired,
    all_fired(network, cues, tick),
  )
}

pub proof fn settled_tick_is_complete(network: Network, cues: [Cue], tick: Int, fired: [Int]) {
  require tick > 0,
    is_settled(network, cues, tick, fired),
    every each in fired { fires(network, cues, each, tick) }
  claim every timer in 0..network.timers.size {
    fires(network, cues, timer, tick) == fired.has(timer)
      and phase_after(network, cues, timer, tick)
        == if fired.has(timer) { 0 } else { phase_reached(network, cues, timer, tick, fired) }
  }

  none_fire_outside(network, cues, tick, fired)
  all = all_fired(network, cues, tick)
  prove every link in network.links {
    delivers(network, cues, link, tick, fired) == delivers(network, cues, link, tick, all)
  }
}

proof fn none_fire_outside(network: Network, cues: [Cue], tick: Int, settled: [Int]) {
  require tick > 0, is_settled(network, cues, tick, settled)
  claim every timer in 0..network.timers.size {
    if fires(network, cues, timer, tick) { settled.has(timer) }
  }

  chain_stays_within(network, cues, tick, [], range_list(0, network.timers.size), settled)
}

// Only a timer's own cues change its period and table, or stop or start it.
pub proof fn settings_last(network: Network, cues: [Cue], timer: Int, after: Int, tick: Int) {
  require 0 <= timer < network.timers.size,
    0 <= after <= tick,
    is_left_alone(cues, timer, after, tick)
  decreases tick
  claim tuning(network, cues, timer, tick) == tuning(network, cues, timer, after)
  claim is_stopped(cues, timer, tick) == is_stopped(cues, timer, after)

  if after < tick { settings_last(network, cues, timer, after, tick - 1) }
}

pub proof fn uncued_phase_grows(network: Network, cues: [Cue], timer: Int, tick: Int) {
  require 0 <= timer < network.timers.size, tick > 0, not is_cued(cues, timer, tick)
  claim tuning(network, cues, timer, tick) == tuning(network, cues, timer, tick - 1)
  claim is_stopped(cues, timer, tick) == is_stopped(cues, timer, tick - 1)
  claim phase_when_cued(network, cues, timer, tick)
    == phase_after(network, cues, timer, tick - 1) + Int(not is_stopped(cues, timer, tick))
}

pub proof fn only_time_moves_a_lone_timer(
  network: Network,
  cues: [Cue],
  timer: Int,
  since: Int,
  tick: Int,
) {
  require 0 <= timer < network.timers.size, 0 <= since <= tick
  require runs_alone(network, cues, timer, since, tick)
  decreases tick

  spec phase = phase_alone(network, cues, timer, since, tick)
  claim phase_after(network, cues, timer, tick) == phase
  claim if tick > since { fires(network, cues, timer, tick) == (phase == 0) }

  phases_stay_in_the_cycle(network, cues, timer, since)
  if tick > since {
    only_time_moves_a_lone_timer(network, cues, timer, since, tick - 1)
    settings_last(network, cues, timer, since, tick)
    uncued_phase_grows(network, cues, timer, tick)
    timers_follow_their_pulses(network, cues, timer, tick)
  }
}

pub proof fn settings_are_final(network: Network, cues: [Cue], a: Int, b: Int) {
  require a >= last_cue(cues), b >= last_cue(cues)
  claim every timer in 0..network.timers.size {
    tuning(network, cues, timer, a) == tuning(network, cues, timer, b)
      and is_stopped(cues, timer, a) == is_stopped(cues, timer, b)
  } by {
    // No timer has a cue between the two.
    settings_last(network, cues, timer, min(a, b), max(a, b))
  }
}

// A timer that the cues leave stopped keeps its phase for good.
pub proof fn last_stop_holds(network: Network, cues: [Cue], timer: Int, tick: Int) {
  require 0 <= timer < network.timers.size,
    tick >= last_cue(cues),
    is_stopped(cues, timer, last_cue(cues))
  decreases tick
  claim phase_after(network, cues, timer, tick) == phase_after(network, cues, timer, last_cue(cues))

  if tick > last_cue(cues) {
    last_stop_holds(network, cues, timer, tick - 1)
    settings_last(network, cues, timer, last_cue(cues), tick)
    stops_and_strikes_are_obeyed(network, cues, timer, tick)
  }
}

proof fn same_phases_are_reached(network: Network, cues: [Cue], a: Int, b: Int, fired: [Int]) {
  require a >= last_cue(cues), b >= last_cue(cues), is_same_state(network, cues, a, b)
  claim every timer in 0..network.timers.size {
    phase_reached(network, cues, timer, a + 1, fired)
        == phase_reached(network, cues, timer, b + 1, fired)
      and is_triggered(network, cues, timer, a + 1, fired)
        == is_triggered(network, cues, timer, b + 1, fired)
  }

  settings_are_final(network, cues, a + 1, b + 1)
  prove every timer in 0..network.timers.size {
    phase_when_cued(network, cues, timer, a + 1) == phase_when_cued(network, cues, timer, b + 1)
  }

  prove every link in network.links {
    delivers(network, cues, link, a + 1, fired) == delivers(network, cues, link, b + 1, fired)
  }
}

proof fn next_states_are_the_same(network: Network, cues: [Cue], a: Int, b: Int) {
  require a >= last_cue(cues), b >= last_cue(cues), is_same_state(network, cues, a, b)
  claim fire_alike(network, cues, a + 1, b + 1)
  claim is_same_state(network, cues, a + 1, b + 1)

  fired_a = all_fired(network, cues, a + 1)
  fired_b = all_fired(network, cues, b + 1)
  all_fired_are_the_triggered(network, cues, a + 1)
  all_fired_are_the_triggered(network, cues, b + 1)
  same_phases_are_reached(network, cues, a, b, fired_a)
  same_phases_are_reached(network, cues, a, b, fired_b)

  // Either tick's firings would settle the other, so neither has more.
  none_fire_outside(network, cues, a + 1, fired_b)

  // And the other way round.
  none_fire_outside(network, cues, b + 1, fired_a)
  settled_tick_is_complete(network, cues, b + 1, fired_a)
}

// Both lists have played alike before this tick, and hold the same for it.
spec fn begin_alike(network: Network, a: [Cue], b: [Cue], tick: Int) -> Bool {
  tick > 0
    and (every earlier in 0..tick { play_alike(network, a, b, earlier) })
    and every timer in 0..network.timers.size { cue_alike(a, b, timer, tick) }
}

proof fn alike_phases_are_reached(network: Network, a: [Cue], b: [Cue], tick: Int, fired: [Int]) {
  require begin_alike(network, a, b, tick)
  claim every timer in 0..network.timers.size {
    tuning(network, a, timer, tick) == tuning(network, b, timer, tick)
      and is_stopped(a, timer, tick) == is_stopped(b, timer, tick)
      and phase_reached(network, a, timer, tick, fired)
        == phase_reached(network, b, timer, tick, fired)
  }

  prove every link in network.links {
    delivers(network, a, link, tick, fired) == delivers(network, b, link, tick, fired)
  }
}

proof fn next_ticks_play_alike(network: Network, a: [Cue], b: [Cue], tick: Int) {
  require begin_alike(network, a, b, tick)
  claim play_alike(network, a, b, tick)

  fired_a = all_fired(network, a, tick)
  fired_b = all_fired(network, b, tick)
  all_fired_are_the_triggered(network, a, tick)
  all_fired_are_the_triggered(network, b, tick)
  alike_phases_are_reached(network, a, b, tick, fired_a)
  alike_phases_are_reached(network, a, b, tick, fired_b)
  none_fire_outside(network, a, tick, fired_b)
  settled_tick_is_complete(network, b, tick, fired_a)
}
