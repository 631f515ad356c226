// What a network does, tick by tick. None of this runs: it's what the claims compare the package
// with, so it mustn't share any code with the player.

part proofs/rules

import ./network { Link, Network }
import ./timer { pulses_add_up }

// Whether a timer fires at a tick.
pub spec fn fires(network: Network, timer: Int, tick: Int) -> Bool {
  opaque

  decreases (tick, 3, 0)
  claim if result { tick > 0 and 0 <= timer < network.timers.size }

  tick > 0 and 0 <= timer < network.timers.size and all_fired(network, tick).has(timer)
}

pub spec fn phase_after(network: Network, timer: Int, tick: Int) -> Int {
  opaque

  require 0 <= timer < network.timers.size
  decreases (tick, 4, 0)

  if tick <= 0 { return network.timers[timer].phase }
  if fires(network, timer, tick) { return 0 }
  phase_reached(network, timer, tick, all_fired(network, tick))
}

// Whether, after tick `now`, a link carries a pulse that will arrive at tick `arrival`.
pub spec fn is_in_flight(network: Network, link: Link, now: Int, arrival: Int) -> Bool {
  now < arrival <= now + link.delay and fires(network, link.from, arrival - link.delay)
}

// Nothing fires in the ticks after `after` and up to `until`.
pub spec fn is_silent(network: Network, after: Int, until: Int) -> Bool {
  every tick in after + 1..=until {
    every timer in 0..network.timers.size { not fires(network, timer, tick) }
  }
}

// These are all the timers that fire at the tick, and no others.
pub spec fn are_firing(network: Network, timers: [Int], tick: Int) -> Bool {
  (every timer in timers { fires(network, timer, tick) })
    and every timer in 0..network.timers.size {
      if fires(network, timer, tick) { timers.has(timer) }
    }
}

// All phases and pulses in flight are the same after tick `a` as after tick `b`.
pub spec fn is_same_state(network: Network, a: Int, b: Int) -> Bool {
  opaque

  (every timer in 0..network.timers.size {
    phase_after(network, timer, a) == phase_after(network, timer, b)
  }) and have_same_pulses(network, a, b)
}

pub spec fn have_same_pulses(network: Network, a: Int, b: Int) -> Bool {
  every link in network.links {
    every ticks_left in 1..=link.delay {
      is_in_flight(network, link, a, a + ticks_left)
        == is_in_flight(network, link, b, b + ticks_left)
    }
  }
}

spec fn all_fired(network: Network, tick: Int) -> List<Int> {
  opaque

  require tick > 0
  decreases (tick, 2, network.timers.size + 1)

  set_off(network, tick, [], range_list(0, network.timers.size))
}

// Follows a tick's chain of triggers, by firing one of the waiting timers for as long as any has
// reached its period. So timers can't set one another off in a circle that nothing started.
spec fn set_off(network: Network, tick: Int, fired: [Int], waiting: [Int]) -> List<Int> {
  require tick > 0
  decreases (tick, 2, waiting.size)

  next = waiting.find_where(timer => is_triggered(network, timer, tick, fired)) else return fired
  set_off(network, tick, fired + [waiting[next]], waiting.without(next))
}

// In these, `fired` has the timers that have fired so far in this tick.
pub spec fn is_triggered(network: Network, timer: Int, tick: Int, fired: [Int]) -> Bool {
  decreases (tick, 1, 3)

  tick > 0
    and 0 <= timer < network.timers.size
    and phase_reached(network, timer, tick, fired) == network.timers[timer].period
}

pub spec fn phase_reached(network: Network, timer: Int, tick: Int, fired: [Int]) -> Int {
  require tick > 0, 0 <= timer < network.timers.size
  decreases (tick, 1, 2)

  grown = phase_after(network, timer, tick - 1) + 1
  network.timers[timer].after_pulses(grown, pulses_for(network, timer, tick, fired))
}

pub spec fn pulses_for(network: Network, timer: Int, tick: Int, fired: [Int]) -> Int {
  require tick > 0
  decreases (tick, 1, 1)

  network.links.count(link => link.to == timer and delivers(network, link, tick, fired))
}

pub spec fn delivers(network: Network, link: Link, tick: Int, fired: [Int]) -> Bool {
  require tick > 0
  decreases (tick, 1, 0)

  if link.delay <= 0 { return fired.has(link.from) }
  link.delay < tick and fires(network, link.from, tick - link.delay)
}

// Every pulse arrives once and on time: in each tick, a timer's phase grows by one and then takes
// one pulse for each link whose sender fired that link's delay ago. It fires just when that brings
// it to its period.
pub proof fn timers_follow_their_pulses(network: Network, index: Int, tick: Int) {
  require 0 <= index < network.timers.size, tick > 0

  spec timer = network.timers[index]
  spec arrivals =
    network.links.count(link => link.to == index and fires(network, link.from, tick - link.delay))
  spec reached = timer.after_pulses(phase_after(network, index, tick - 1) + 1, arrivals)
  claim fires(network, index, tick) == (reached == timer.period)
  claim phase_after(network, index, tick) == if reached == timer.period { 0 } else { reached }

  all = all_fired(network, tick)
  all_fired_are_the_triggered(network, tick)
  prove every link in network.links {
    delivers(network, link, tick, all) == fires(network, link.from, tick - link.delay)
  }

  prove arrivals == pulses_for(network, index, tick, all)
}

pub proof fn phases_stay_in_the_cycle(network: Network, index: Int, tick: Int) {
  require 0 <= index < network.timers.size
  decreases tick
  claim 0 <= phase_after(network, index, tick) < network.timers[index].period

  if tick > 0 {
    phases_stay_in_the_cycle(network, index, tick - 1)
    timers_follow_their_pulses(network, index, tick)
  }
}

pub proof fn unlinked_timers_keep_their_periods(network: Network, index: Int, tick: Int) {
  require 0 <= index < network.timers.size, network.is_unlinked(index), tick >= 0
  decreases tick

  spec timer = network.timers[index]
  claim phase_after(network, index, tick) == (timer.phase + tick).floor_mod(timer.period)
  claim if tick > 0 { fires(network, index, tick) == timer.fires_alone_at(tick) }

  if tick > 0 {
    unlinked_timers_keep_their_periods(network, index, tick - 1)
    timers_follow_their_pulses(network, index, tick)
  }
}

// The state decides all that follows it.
pub proof fn same_states_stay_the_same(network: Network, a: Int, b: Int, later: Int) {
  require a >= 0, b >= 0, later >= 0, is_same_state(network, a, b)
  decreases later
  claim is_same_state(network, a + later, b + later)
  claim if later > 0 { fire_alike(network, a + later, b + later) }

  if later > 0 {
    same_states_stay_the_same(network, a, b, later - 1)
    next_states_are_the_same(network, a + later - 1, b + later - 1)
  }
}

pub spec fn fire_alike(network: Network, a: Int, b: Int) -> Bool {
  every timer in 0..network.timers.size { fires(network, timer, a) == fires(network, timer, b) }
}
