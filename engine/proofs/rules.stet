// Why a tick's outcome depends only on the state before it, and not on the order of its work.

part of rules

// Nothing is left to fire in this tick.
pub spec fn is_settled(network: Network, tick: Int, fired: [Int]) -> Bool {
  require tick > 0

  every timer in 0..network.timers.size {
    if is_triggered(network, timer, tick, fired) { fired.has(timer) }
  }
}

proof fn more_firings_never_undo_a_trigger(
  network: Network,
  timer: Int,
  tick: Int,
  few: [Int],
  many: [Int],
) {
  require tick > 0, every each in few { many.has(each) }
  claim if is_triggered(network, timer, tick, few) { is_triggered(network, timer, tick, many) }

  if 0 <= timer < network.timers.size {
    first = pulses_for(network, timer, tick, few)
    all = pulses_for(network, timer, tick, many)
    pulses_add_up(
      network.timers[timer],
      phase_after(network, timer, tick - 1) + 1,
      first,
      all - first,
    )
  }
}

proof fn chain_ends_settled(network: Network, tick: Int, fired: [Int], waiting: [Int]) {
  require tick > 0
  require every timer in 0..network.timers.size { fired.has(timer) or waiting.has(timer) }
  decreases waiting.size
  claim is_settled(network, tick, set_off(network, tick, fired, waiting))

  if waiting.find_where(timer => is_triggered(network, timer, tick, fired)) is some(next) {
    chain_ends_settled(network, tick, fired + [waiting[next]], waiting.without(next))
  }
}

proof fn chain_has_only_triggered(network: Network, tick: Int, fired: [Int], waiting: [Int]) {
  require tick > 0
  require every timer in fired { is_triggered(network, timer, tick, fired) }
  decreases waiting.size
  claim every timer in set_off(network, tick, fired, waiting) {
    is_triggered(network, timer, tick, set_off(network, tick, fired, waiting))
  }

  if waiting.find_where(timer => is_triggered(network, timer, tick, fired)) is some(next) {
    more = fired + [waiting[next]]
    prove every timer in more { is_triggered(network, timer, tick, more) } by {
      more_firings_never_undo_a_trigger(network, timer, tick, fired, more)
    }

    chain_has_only_triggered(network, tick, more, waiting.without(next))
  }
}

proof fn chain_stays_within(
  network: Network,
  tick: Int,
  fired: [Int],
  waiting: [Int],
  settled: [Int],
) {
  require tick > 0, is_settled(network, tick, settled)
  require every timer in fired { settled.has(timer) }
  decreases waiting.size
  claim every timer in set_off(network, tick, fired, waiting) { settled.has(timer) }

  if waiting.find_where(timer => is_triggered(network, timer, tick, fired)) is some(next) {
    more_firings_never_undo_a_trigger(network, waiting[next], tick, fired, settled)
    chain_stays_within(network, tick, fired + [waiting[next]], waiting.without(next), settled)
  }
}

proof fn all_fired_are_the_triggered(network: Network, tick: Int) {
  require tick > 0
  claim is_settled(network, tick, all_fired(network, tick))
  claim every timer in all_fired(network, tick) {
    is_triggered(network, timer, tick, all_fired(network, tick)) and fires(network, timer, tick)
  }

  everyone = range_list(0, network.timers.size)
  chain_ends_settled(network, tick, [], everyone)
  chain_has_only_triggered(network, tick, [], everyone)
}

// The next two let a tick's timers be fired in any order.
pub proof fn triggered_timers_fire(network: Network, timer: Int, tick: Int, fired: [Int]) {
  require tick > 0, every each in fired { fires(network, each, tick) }
  claim if is_triggered(network, timer, tick, fired) { fires(network, timer, tick) }

  all_fired_are_the_triggered(network, tick)
  more_firings_never_undo_a_trigger(network, timer, tick, fired, all_fired(network, tick))
}

pub proof fn settled_tick_is_complete(network: Network, tick: Int, fired: [Int]) {
  require tick > 0,
    is_settled(network, tick, fired),
    every each in fired { fires(network, each, tick) }
  claim every timer in 0..network.timers.size {
    fires(network, timer, tick) == fired.has(timer)
      and phase_after(network, timer, tick)
        == if fired.has(timer) { 0 } else { phase_reached(network, timer, tick, fired) }
  }

  none_fire_outside(network, tick, fired)
  all = all_fired(network, tick)
  prove every link in network.links {
    delivers(network, link, tick, fired) == delivers(network, link, tick, all)
  }
}

proof fn none_fire_outside(network: Network, tick: Int, settled: [Int]) {
  require tick > 0, is_settled(network, tick, settled)
  claim every timer in 0..network.timers.size {
    if fires(network, timer, tick) { settled.has(timer) }
  }

  chain_stays_within(network, tick, [], range_list(0, network.timers.size), settled)
}

proof fn same_phases_are_reached(network: Network, a: Int, b: Int, fired: [Int]) {
  require a >= 0, b >= 0, is_same_state(network, a, b)
  claim every timer in 0..network.timers.size {
    phase_reached(network, timer, a + 1, fired) == phase_reached(network, timer, b + 1, fired)
  }

  prove every link in network.links {
    delivers(network, link, a + 1, fired) == delivers(network, link, b + 1, fired)
  }
}

proof fn next_states_are_the_same(network: Network, a: Int, b: Int) {
  require a >= 0, b >= 0, is_same_state(network, a, b)
  claim fire_alike(network, a + 1, b + 1)
  claim is_same_state(network, a + 1, b + 1)

  fired_a = all_fired(network, a + 1)
  fired_b = all_fired(network, b + 1)
  all_fired_are_the_triggered(network, a + 1)
  all_fired_are_the_triggered(network, b + 1)
  same_phases_are_reached(network, a, b, fired_a)
  same_phases_are_reached(network, a, b, fired_b)

  // Either tick's firings would settle the other, so neither has more.
  none_fire_outside(network, a + 1, fired_b)

  // And the other way round.
  none_fire_outside(network, b + 1, fired_a)
  settled_tick_is_complete(network, b + 1, fired_a)
}
