// A player's state at one tick, and what it means for that to be right.

import ./cue { Cue }
import ./flight { Pulse, are_in_order }
import ./network { Network }
import ./rules { is_in_flight, is_stopped, phase_after, tuning }

// Each timer's phase and present period, whether it's stopped, and the pulses in flight.
pub data Snapshot {
  phases: List<Int>,
  periods: List<Int>,
  stopped: List<Bool>,
  in_flight: List<Pulse>,
}

pub spec fn is_the_snapshot(network: Network, cues: [Cue], now: Int, snapshot: Snapshot) -> Bool {
  snapshot.phases.size == network.timers.size
    and (every timer, phase in snapshot.phases { phase == phase_after(network, cues, timer, now) })
    and snapshot.periods.size == network.timers.size
    and (every timer, period in snapshot.periods {
      period == tuning(network, cues, timer, now).period
    })
    and snapshot.stopped.size == network.timers.size
    and (every timer, stopped in snapshot.stopped { stopped == is_stopped(cues, timer, now) })
    and are_the_pulses(network, cues, now, snapshot.in_flight)
}

// A pulse is listed once for each link that carries it, and nothing else is.
pub spec fn are_the_pulses(network: Network, cues: [Cue], now: Int, pulses: [Pulse]) -> Bool {
  are_in_order(pulses) and every pulse: Pulse {
    is_carried = is_in_flight(network, cues, pulse.link, now, now + pulse.ticks_left)
    pulses.count_of(pulse) == if is_carried { network.links.count_of(pulse.link) } else { 0 }
  }
}
