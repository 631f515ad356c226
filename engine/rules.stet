// What a network does with some cues, tick by tick. None of this runs: it's what the claims compare
// the package with, so it mustn't share any code with the player.

part proofs/rules

import ./cue {
  Cue, cue_alike, has_cue, is_cued, last_cue, later_cues_are_alike, none_clash,
  shuffled_cues_are_alike, retuning, hardest_first, spelled_out_taps_are_alike, spells_out_taps,
  taps,
}
import ./network { Link, Network }
import ./timer { Timer, pulses_add_up, the_first_tap_fires }

// Whether a timer fires at a tick.
pub spec fn fires(network: Network, cues: [Cue], timer: Int, tick: Int) -> Bool {
  opaque

  decreases (tick, 3, 0)
  claim if result { tick > 0 and 0 <= timer < network.timers.size }

  tick > 0 and 0 <= timer < network.timers.size and all_fired(network, cues, tick).has(timer)
}

pub spec fn phase_after(network: Network, cues: [Cue], timer: Int, tick: Int) -> Int {
  opaque

  require 0 <= timer < network.timers.size
  decreases (tick, 4, 0)

  if tick <= 0 { return network.timers[timer].phase }
  if fires(network, cues, timer, tick) { return 0 }
  phase_reached(network, cues, timer, tick, all_fired(network, cues, tick))
}

// The period and table that a timer has in a tick, which are those of its latest retune.
pub spec fn tuning(network: Network, cues: [Cue], timer: Int, tick: Int) -> Timer {
  opaque

  require 0 <= timer < network.timers.size
  decreases tick
  claim result.is_valid()

  if tick <= 0 { return network.timers[timer] }
  retuning(cues, timer, tick) else tuning(network, cues, timer, tick - 1)
}

pub spec fn is_stopped(cues: [Cue], timer: Int, tick: Int) -> Bool {
  opaque

  decreases tick

  if tick <= 0 or has_cue(cues, timer, tick, :start) { return false }
  has_cue(cues, timer, tick, :stop) or is_stopped(cues, timer, tick - 1)
}

// Whether, after tick `now`, a link carries a pulse that will arrive at tick `arrival`.
pub spec fn is_in_flight(
  network: Network,
  cues: [Cue],
  link: Link,
  now: Int,
  arrival: Int,
) -> Bool {
  now < arrival <= now + link.delay and fires(network, cues, link.from, arrival - link.delay)
}

// Nothing fires in the ticks after `after` and up to `until`.
pub spec fn is_silent(network: Network, cues: [Cue], after: Int, until: Int) -> Bool {
  every tick in after + 1..=until {
    every timer in 0..network.timers.size { not fires(network, cues, timer, tick) }
  }
}

// These are all the timers that fire at the tick, and no others.
pub spec fn are_firing(network: Network, cues: [Cue], timers: [Int], tick: Int) -> Bool {
  (every timer in timers { fires(network, cues, timer, tick) })
    and every timer in 0..network.timers.size {
      if fires(network, cues, timer, tick) { timers.has(timer) }
    }
}

// All phases and pulses in flight are the same after tick `a` as after tick `b`.
pub spec fn is_same_state(network: Network, cues: [Cue], a: Int, b: Int) -> Bool {
  opaque

  (every timer in 0..network.timers.size {
    phase_after(network, cues, timer, a) == phase_after(network, cues, timer, b)
  }) and have_same_pulses(network, cues, a, b)
}

pub spec fn have_same_pulses(network: Network, cues: [Cue], a: Int, b: Int) -> Bool {
  every link in network.links {
    every ticks_left in 1..=link.delay {
      is_in_flight(network, cues, link, a, a + ticks_left)
        == is_in_flight(network, cues, link, b, b + ticks_left)
    }
  }
}

spec fn all_fired(network: Network, cues: [Cue], tick: Int) -> List<Int> {
  opaque

  require tick > 0
  decreases (tick, 2, network.timers.size + 1)

  set_off(network, cues, tick, [], range_list(0, network.timers.size))
}

// Follows a tick's chain of triggers, by firing one of the waiting timers for as long as any has
// reached its period. So timers can't set one another off in a circle that nothing started.
spec fn set_off(
  network: Network,
  cues: [Cue],
  tick: Int,
  fired: [Int],
  waiting: [Int],
) -> List<Int> {
  require tick > 0
  decreases (tick, 2, waiting.size)

  next =
    waiting.find_where(timer => is_triggered(network, cues, timer, tick, fired)) else return fired
  set_off(network, cues, tick, fired + [waiting[next]], waiting.without(next))
}

// In these, `fired` has the timers that have fired so far in this tick.
pub spec fn is_triggered(
  network: Network,
  cues: [Cue],
  timer: Int,
  tick: Int,
  fired: [Int],
) -> Bool {
  decreases (tick, 1, 4)

  tick > 0
    and 0 <= timer < network.timers.size
    and phase_reached(network, cues, timer, tick, fired)
      == tuning(network, cues, timer, tick).period
}

pub spec fn phase_reached(
  network: Network,
  cues: [Cue],
  timer: Int,
  tick: Int,
  fired: [Int],
) -> Int {
  require tick > 0, 0 <= timer < network.timers.size
  decreases (tick, 1, 3)

  phase_on_hearing(network, cues, timer, tick, pulses_for(network, cues, timer, tick, fired))
}

// A timer's phase once `count` pulses have reached it along links. A stopped timer loses them.
pub spec fn phase_on_hearing(
  network: Network,
  cues: [Cue],
  timer: Int,
  tick: Int,
  count: Int,
) -> Int {
  require tick > 0, 0 <= timer < network.timers.size
  decreases (tick, 1, 2)

  phase = phase_when_cued(network, cues, timer, tick)
  if is_stopped(cues, timer, tick) {
    phase
  } else {
    tuning(network, cues, timer, tick).after_pulses_spec(phase, count)
  }
}

// Retunes, stops and starts come first. Then the phase grows, and strikes and taps arrive, the
// hardest tap first.
pub spec fn phase_when_cued(network: Network, cues: [Cue], timer: Int, tick: Int) -> Int {
  opaque

  require tick > 0, 0 <= timer < network.timers.size
  decreases (tick, 1, 1)

  tuned = tuning(network, cues, timer, tick)
  before = phase_after(network, cues, timer, tick - 1)
  kept = tuning(network, cues, timer, tick - 1).after_retune_spec(before, tuned.period)
  if is_stopped(cues, timer, tick) { return kept }
  if has_cue(cues, timer, tick, :strike) { return tuned.period }
  tuned.after_taps_spec(kept + 1, hardest_first(taps(cues, timer, tick)))
}

pub spec fn pulses_for(network: Network, cues: [Cue], timer: Int, tick: Int, fired: [Int]) -> Int {
  require tick > 0
  decreases (tick, 1, 1)

  network.links.count(link => link.to == timer and delivers(network, cues, link, tick, fired))
}

pub spec fn delivers(network: Network, cues: [Cue], link: Link, tick: Int, fired: [Int]) -> Bool {
  require tick > 0
  decreases (tick, 1, 0)

  if link.delay <= 0 { return fired.has(link.from) }
  link.delay < tick and fires(network, cues, link.from, tick - link.delay)
}

// Every pulse arrives once and on time: in each tick, a timer obeys its cues and its phase grows.
// Then, unless it's stopped, it takes one pulse for each link whose sender fired that link's delay
// ago. It fires just when that brings it to its period.
pub proof fn timers_follow_their_pulses(network: Network, cues: [Cue], index: Int, tick: Int) {
  require 0 <= index < network.timers.size, tick > 0

  spec timer = tuning(network, cues, index, tick)
  spec arrivals = network.links.count(
    link => link.to == index and fires(network, cues, link.from, tick - link.delay)
  )
  spec reached = phase_on_hearing(network, cues, index, tick, arrivals)
  claim fires(network, cues, index, tick) == (reached == timer.period)
  claim phase_after(network, cues, index, tick) == if reached == timer.period { 0 } else { reached }

  all = all_fired(network, cues, tick)
  all_fired_are_the_triggered(network, cues, tick)

  prove arrivals == pulses_for(network, cues, index, tick, all)
}

pub proof fn phases_stay_in_the_cycle(network: Network, cues: [Cue], index: Int, tick: Int) {
  require 0 <= index < network.timers.size
  decreases tick
  claim 0 <= phase_after(network, cues, index, tick) < tuning(network, cues, index, tick).period
  claim if tick > 0 and is_stopped(cues, index, tick) {
    phase_when_cued(network, cues, index, tick) < tuning(network, cues, index, tick).period
  }

  if tick > 0 {
    phases_stay_in_the_cycle(network, cues, index, tick - 1)
    timers_follow_their_pulses(network, cues, index, tick)
  }
}

// Whatever else reaches it, a stopped timer stands still, and a running one that's struck fires.
pub proof fn stops_and_strikes_are_obeyed(network: Network, cues: [Cue], index: Int, tick: Int) {
  require 0 <= index < network.timers.size, tick > 0
  claim if is_stopped(cues, index, tick) {
    not fires(network, cues, index, tick)
      and (retuning(cues, index, tick) is not none
        or phase_after(network, cues, index, tick) == phase_after(network, cues, index, tick - 1))
  } else if has_cue(cues, index, tick, :strike) {
    fires(network, cues, index, tick)
  }

  phases_stay_in_the_cycle(network, cues, index, tick - 1)
  timers_follow_their_pulses(network, cues, index, tick)
}

// A tap that would fire a running timer by itself still fires it, whatever other taps and pulses
// share its tick.
pub proof fn no_tap_cancels_a_firing(
  network: Network,
  cues: [Cue],
  index: Int,
  tick: Int,
  strength: Int,
) {
  require 0 <= index < network.timers.size, tick > 0, not is_stopped(cues, index, tick)
  require every cue in cues { cue.action.is_valid() }
  require taps(cues, index, tick).has(strength)

  spec tuned = tuning(network, cues, index, tick)
  spec before = phase_after(network, cues, index, tick - 1)
  spec grown = tuning(network, cues, index, tick - 1).after_retune_spec(before, tuned.period) + 1
  claim if tuned.after_taps_spec(grown, [strength]) == tuned.period {
    fires(network, cues, index, tick)
  }

  phases_stay_in_the_cycle(network, cues, index, tick - 1)
  timers_follow_their_pulses(network, cues, index, tick)
  prove every each in taps(cues, index, tick) { each >= 0 }
  the_first_tap_fires(tuned, grown, strength, hardest_first(taps(cues, index, tick)))
}

// A retune leaves a timer the same share of the way through its cycle, to within one tick of the
// new one. A running timer's phase then grows, and its other cues and pulses may move it.
pub proof fn retunes_keep_the_place(network: Network, cues: [Cue], index: Int, tick: Int) {
  require 0 <= index < network.timers.size, tick > 0
  require not has_cue(cues, index, tick, :strike), taps(cues, index, tick).size == 0

  spec before = phase_after(network, cues, index, tick - 1)
  spec old_period = tuning(network, cues, index, tick - 1).period
  spec period = tuning(network, cues, index, tick).period
  spec kept = phase_when_cued(network, cues, index, tick) - Int(not is_stopped(cues, index, tick))

  // That is, kept / period <= before / old_period < (kept + 1) / period.
  claim kept * old_period <= before * period < (kept + 1) * old_period
  claim if period == old_period { kept == before }

  phases_stay_in_the_cycle(network, cues, index, tick - 1)
}

// The timer has no cue in the ticks after `after` and up to `until`.
pub spec fn is_left_alone(cues: [Cue], timer: Int, after: Int, until: Int) -> Bool {
  every cue in cues { not (cue.timer == timer and after < cue.tick <= until) }
}

// In the ticks after `since` and up to `tick`, the timer is running, and no link or cue reaches it.
pub spec fn runs_alone(network: Network, cues: [Cue], timer: Int, since: Int, tick: Int) -> Bool {
  network.is_unlinked(timer)
    and not is_stopped(cues, timer, since)
    and is_left_alone(cues, timer, since, tick)
}

// The phase that a timer would have after `tick`, if nothing but time had moved it after `since`.
pub spec fn phase_alone(network: Network, cues: [Cue], timer: Int, since: Int, tick: Int) -> Int {
  require 0 <= timer < network.timers.size

  period = tuning(network, cues, timer, since).period
  (phase_after(network, cues, timer, since) + tick - since).floor_mod(period)
}

// Once the cues are over, the state decides all that follows it.
pub proof fn same_states_stay_the_same(network: Network, cues: [Cue], a: Int, b: Int, later: Int) {
  require a >= last_cue(cues), b >= last_cue(cues), later >= 0, is_same_state(network, cues, a, b)
  decreases later
  claim is_same_state(network, cues, a + later, b + later)
  claim if later > 0 { fire_alike(network, cues, a + later, b + later) }

  if later > 0 {
    same_states_stay_the_same(network, cues, a, b, later - 1)
    next_states_are_the_same(network, cues, a + later - 1, b + later - 1)
  }
}

pub spec fn fire_alike(network: Network, cues: [Cue], a: Int, b: Int) -> Bool {
  every timer in 0..network.timers.size {
    fires(network, cues, timer, a) == fires(network, cues, timer, b)
  }
}

// With either list of cues, each timer fires or not in this tick, and ends it the same way.
pub spec fn play_alike(network: Network, a: [Cue], b: [Cue], tick: Int) -> Bool {
  every timer in 0..network.timers.size {
    fires(network, a, timer, tick) == fires(network, b, timer, tick)
      and phase_after(network, a, timer, tick) == phase_after(network, b, timer, tick)
      and tuning(network, a, timer, tick) == tuning(network, b, timer, tick)
      and is_stopped(a, timer, tick) == is_stopped(b, timer, tick)
  }
}

// What has happened by a tick depends only on what the cues hold for the ticks up to it.
pub proof fn alike_cues_play_alike(network: Network, a: [Cue], b: [Cue], until: Int) {
  require until >= 0
  require every tick in 1..=until {
    every timer in 0..network.timers.size { cue_alike(a, b, timer, tick) }
  }

  decreases until
  claim every tick in 0..=until { play_alike(network, a, b, tick) }

  if until > 0 {
    alike_cues_play_alike(network, a, b, until - 1)
    next_ticks_play_alike(network, a, b, until)
  }
}

// So a cue that's given live has the same effect as if it had been there from the start.
pub proof fn later_cues_leave_the_past(network: Network, cues: [Cue], more: [Cue], now: Int) {
  require now >= 0, every cue in more { cue.tick > now }
  claim every tick in 0..=now { play_alike(network, cues, cues + more, tick) }

  prove every tick in 1..=now {
    every timer in 0..network.timers.size { cue_alike(cues, cues + more, timer, tick) }
  } by {
    later_cues_are_alike(cues, more, timer, tick)
  }

  alike_cues_play_alike(network, cues, cues + more, now)
}

pub proof fn cue_order_is_forgotten(network: Network, a: [Cue], b: [Cue], until: Int) {
  require until >= 0, is_permutation(a, b), none_clash(a)
  claim every tick in 0..=until { play_alike(network, a, b, tick) }

  prove every tick in 1..=until {
    every timer in 0..network.timers.size { cue_alike(a, b, timer, tick) }
  } by {
    shuffled_cues_are_alike(a, b, timer, tick)
  }

  alike_cues_play_alike(network, a, b, until)
}

// A tap of strength 100 does exactly what a plain tap does, and a lock waits as long for it.
pub proof fn strength_100_is_plain(network: Network, a: [Cue], b: [Cue], until: Int) {
  require until >= 0, spells_out_taps(a, b)
  claim every tick in 0..=until { play_alike(network, a, b, tick) }
  claim last_cue(a) == last_cue(b)

  prove every tick in 1..=until {
    every timer in 0..network.timers.size { cue_alike(a, b, timer, tick) }
  } by {
    spelled_out_taps_are_alike(a, b, timer, tick)
  }

  alike_cues_play_alike(network, a, b, until)
}
