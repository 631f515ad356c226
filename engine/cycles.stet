// Where each of a network's timers is in its cycle.

import ./agenda { Agenda }
import ./network { Link, Network }

// It keeps ticks and not phases, so that time can pass without touching any timer.
internal type Cycles { pub readonly agenda: Agenda, pub readonly last_fired: List<Int> }
  claim @agenda.ticks().size == @last_fired.size
  claim every timer in 0..@last_fired.size { @last_fired[timer] < @agenda.ticks()[timer] }

internal fn Cycles.new(network: Network) -> Cycles {
  claim result.belong_to(network) and result.are_at(0) and result.agenda.earliest_tick() > 0

  Cycles {
    agenda: Agenda(network.timers.map(timer => timer.period - timer.phase)),
    last_fired: network.timers.map(timer => -timer.phase),
  }
}

// Starts a new cycle for one of the timers that are due at this tick, and returns that timer.
internal fn Cycles.fire_next(edit self, network: Network, tick: Int) -> Int {
  proved require @belong_to(network) and @are_at(tick) and @agenda.earliest_tick() == tick
  claim @belong_to(network) and @are_at(tick)
  claim 0 <= result < network.timers.size and (old @last_fired)[result] < tick
  claim @last_fired == (old @last_fired).with_item_at(result, tick)

  timer = @agenda.earliest_timer()
  @agenda.reschedule(timer, tick + network.timers[timer].period)
  @last_fired[timer] = tick
  timer
}

// Gives a link's pulse to its receiver, which ignores it if it has fired in this tick or is about
// to.
internal fn Cycles.receive(edit self, network: Network, link: Link, tick: Int) {
  proved require @belong_to(network) and @are_at(tick) and network.links.has(link)
  claim @belong_to(network) and @are_at(tick)

  due = @agenda.ticks()[link.to]
  if due == tick or @last_fired[link.to] == tick { return }
  timer = network.timers[link.to]
  phase = timer.nudged(timer.period - (due - tick))
  @agenda.reschedule(link.to, tick + timer.period - phase)
}

// There's a cycle for each timer, and a timer that no link reaches is in one of its own cycles.
internal spec fn Cycles.belong_to(self, network: Network) -> Bool {
  @last_fired.size == network.timers.size and every index, timer in network.timers {
    if network.is_unlinked(index) {
      timer.fires_alone_at(@last_fired[index])
        and @agenda.ticks()[index] == @last_fired[index] + timer.period
    }
  }
}

// No timer has fired after this tick, and none was due before it.
internal spec fn Cycles.are_at(self, tick: Int) -> Bool {
  every timer in 0..@last_fired.size { @last_fired[timer] <= tick <= @agenda.ticks()[timer] }
}
