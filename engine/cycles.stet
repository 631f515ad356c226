// Where each of a network's timers is in its cycle.

import ./agenda { Agenda }
import ./cue { hardest_first, sorted_taps_agree }
import ./network { Link, Network }
import ./sheet { Plan }
import ./timer { Timer, max_tick }

// A stopped timer waits in the agenda as if the time were always this tick. That keeps its phase,
// and puts it after any running timer. Other modules ask `is_stopped` or `are_all_stopped`.
const parked = 2 * max_tick

// It keeps ticks and not phases, so that time can pass without touching any timer.
internal type Cycles {
  pub readonly agenda: Agenda,
  pub readonly last_fired: List<Int>,
  // The timers that have been retuned. Copies of a player share the network, so it can't change.
  retuned: Map<Int, Timer> = Map(),
  // How many firings and pulses there have been. It only paces the search for a lock, so it may
  // wrap.
  pub readonly work: u64 = 0,
}
  claim @agenda.ticks().size == @last_fired.size
  claim every timer in 0..@last_fired.size { @last_fired[timer] < @agenda.ticks()[timer] }

internal fn Cycles.new(network: Network) -> Cycles {
  claim result.are_at(network, 0)
  claim every index, timer in network.timers {
    result.phase_spec(network, index, 0) == timer.phase
      and identical(result.tuning_spec(network, index), timer)
      and not result.is_stopped_spec(index)
  }

  Cycles {
    agenda: Agenda(network.timers.map(timer => timer.period - timer.phase)),
    last_fired: network.timers.map(timer => -timer.phase),
  }
}

// Returns a timer's present period and table.
internal inline fn Cycles.tuning(self, network: Network, index: Int) -> read Timer {
  require 0 <= index < network.timers.size
  claim identical(result, @tuning_spec(network, index))

  // Even a lookup in an empty map would slow a network that has no cues.
  if @retuned.is_empty() { return network.timers[index] }
  @retuned.get(index) else network.timers[index]
}

internal fn Cycles.phase(self, network: Network, timer: Int, tick: Int) -> Int {
  proved require 0 <= timer < network.timers.size and 0 <= tick <= max_tick
  proved require @last_fired.size == network.timers.size and @tuning_spec(network, timer).is_valid()
  proved require -1 <= @phase_spec(network, timer, tick) <= max_tick
  claim result == @phase_spec(network, timer, tick)

  its_time = if @is_stopped(timer) { parked } else { tick }
  @tuning(network, timer).period - (@agenda.tick_of(timer) - its_time)
}

internal fn Cycles.is_stopped(self, timer: Int) -> Bool {
  require 0 <= timer < @last_fired.size
  claim result == @is_stopped_spec(timer)

  @agenda.tick_of(timer) > parked
}

internal fn Cycles.are_all_stopped(self) -> Bool { @agenda.earliest_tick() > parked }

// Carries out a timer's cues, before anything else happens in their tick. Its taps go hardest
// first, so that a softer one can't cancel a firing, and the order they were given in can't matter.
internal fn Cycles.obey(edit self, network: Network, index: Int, take plan: Plan, tick: Int) {
  proved require @are_at(network, tick) and tick > 0 and 0 <= index < network.timers.size
  proved require @last_fired[index] < tick and @phase_spec(network, index, tick - 1) >= 0
  proved require if plan.retuned is some(retuned) { retuned.is_valid() }
  claim @are_at(network, tick) and @last_fired == old @last_fired
  claim every other in 0..network.timers.size {
    other == index
      or (identical(@tuning_spec(network, other), (old self).tuning_spec(network, other))
        and @agenda.ticks()[other] == (old @agenda).ticks()[other])
  }

  claim identical(
    @tuning_spec(network, index),
    plan.retuned else (old self).tuning_spec(network, index),
  )
  claim @is_stopped_spec(index)
    == (plan.switch is :stop or (plan.switch is :unchanged and (old self).is_stopped_spec(index)))
  claim @phase_spec(network, index, tick) == phase_by_plan(
    plan,
    @tuning_spec(network, index),
    @is_stopped_spec(index),
    (old self).tuning_spec(network, index).after_retune_spec(
      (old self).phase_spec(network, index, tick - 1),
      @tuning_spec(network, index).period,
    ),
  )

  var kept = @phase(network, index, tick - 1)
  if plan.retuned is some(retuned) {
    kept = @tuning(network, index).after_retune(kept, retuned.period)
    @retuned[index] = retuned
  }

  timer = @tuning(network, index)
  is_stopped = match plan.switch {
    :stop => true
    :start => false
    :unchanged => @is_stopped(index)
  }

  if is_stopped {
    @agenda.reschedule(index, parked + timer.period - kept)
    return
  }

  var taps = take plan.taps
  if taps.size > 1 {
    // This is faster than sorting with a comparison.
    taps.sort()
    taps.reverse()
  }

  proof sorted_taps_agree((old plan).taps, taps)
  phase = if plan.is_struck { timer.period } else { timer.after_taps(kept + 1, taps) }
  @agenda.reschedule(index, tick + timer.period - phase)
}

// Starts a new cycle for one of the timers that are due at this tick, and returns that timer.
internal fn Cycles.fire_next(edit self, network: Network, tick: Int) -> Int {
  proved require @are_at(network, tick)
  require @agenda.earliest_tick() == tick
  claim @are_at(network, tick) and are_set_alike(self, old self)
  claim 0 <= result < network.timers.size and (old @last_fired)[result] < tick
  claim (old @agenda).ticks()[result] == tick
  claim @last_fired == (old @last_fired).with_item_at(result, tick)
  claim @agenda.ticks()
    == (old @agenda).ticks().with_item_at(result, tick + @tuning_spec(network, result).period)

  timer = @agenda.earliest_timer()
  @agenda.reschedule(timer, tick + @tuning(network, timer).period)
  @last_fired[timer] = tick
  @work = @work +% 1
  timer
}

// Gives the pulses of some links to their receivers, one after another.
internal fn Cycles.receive_all(edit self, network: Network, links: [Link], tick: Int) {
  proved require @are_at(network, tick) and every link in links { network.links.has(link) }
  claim @are_at(network, tick) and @last_fired == old @last_fired
  claim are_set_alike(self, old self) and have_heard(network, old self, self, links, tick)

  for link in links { @receive(network, link, tick) }
  @work = @work +% u64(links.size)
}

// Gives a link's pulse to its receiver, which ignores it if it's stopped, has fired in this tick
// or is about to.
fn Cycles.receive(edit self, network: Network, link: Link, tick: Int) {
  proved require @are_at(network, tick) and network.links.has(link)
  claim @are_at(network, tick) and @last_fired == old @last_fired
  claim are_set_alike(self, old self)
  claim every index in 0..network.timers.size {
    timer = @tuning_spec(network, index)
    before = (old self).phase_spec(network, index, tick)
    hears = index == link.to
      and @last_fired[index] < tick
      and not @is_stopped_spec(index)
      and before < timer.period
    @phase_spec(network, index, tick) == if hears { timer.after_pulse_spec(before) } else { before }
  }

  due = @agenda.tick_of(link.to)
  if due == tick or @last_fired[link.to] == tick or @is_stopped(link.to) { return }
  timer = @tuning(network, link.to)
  phase = timer.after_pulse(timer.period - (due - tick))
  @agenda.reschedule(link.to, tick + timer.period - phase)
}

// There's a cycle for each timer. None has fired after this tick, and each is due within a period
// of it, or of `parked`.
internal spec fn Cycles.are_at(self, network: Network, tick: Int) -> Bool {
  0 <= tick <= max_tick
    and @last_fired.size == network.timers.size
    and every index in 0..network.timers.size {
      timer = @tuning_spec(network, index)
      timer.is_valid()
        and @last_fired[index] <= tick
        and 0 <= @phase_spec(network, index, tick) <= timer.period
    }
}

internal spec fn Cycles.tuning_spec(self, network: Network, index: Int) -> Timer {
  require 0 <= index < network.timers.size

  @retuned.get(index) else network.timers[index]
}

internal spec fn Cycles.is_stopped_spec(self, timer: Int) -> Bool {
  require 0 <= timer < @last_fired.size

  @agenda.ticks()[timer] > parked
}

internal spec fn Cycles.phase_spec(self, network: Network, timer: Int, tick: Int) -> Int {
  require 0 <= timer < network.timers.size, @last_fired.size == network.timers.size

  due = @agenda.ticks()[timer]
  @tuning_spec(network, timer).period - (due - if due > parked { parked } else { tick })
}

// Where a plan leaves a timer, from the phase that it has kept from the tick before.
spec fn phase_by_plan(plan: Plan, timer: Timer, is_stopped: Bool, kept: Int) -> Int {
  if is_stopped { return kept }
  if plan.is_struck { return timer.period }
  timer.after_taps_spec(kept + 1, hardest_first(plan.taps))
}

// The same timers are stopped, and each has the same period and table.
internal spec fn are_set_alike(a: Cycles, b: Cycles) -> Bool {
  identical(a.retuned, b.retuned)
    and a.last_fired.size == b.last_fired.size
    and every timer in 0..a.last_fired.size { a.is_stopped_spec(timer) == b.is_stopped_spec(timer) }
}

// Each timer has taken one pulse for each of these links that reaches it, unless it had fired or
// is stopped.
internal spec fn have_heard(
  network: Network,
  before: Cycles,
  after: Cycles,
  links: [Link],
  tick: Int,
) -> Bool {
  require before.last_fired.size == network.timers.size,
    after.last_fired.size == network.timers.size

  every index in 0..network.timers.size {
    phase = before.phase_spec(network, index, tick)
    after.phase_spec(network, index, tick)
      == if before.last_fired[index] < tick and not before.is_stopped_spec(index) {
        before.tuning_spec(network, index)
          .after_pulses_spec(phase, links.count(link => link.to == index))
      } else {
        phase
      }
  }
}
