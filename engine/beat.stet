// The firings that a player returns, and what it means for them to be right.

import ./cue { Cue }
import ./lists { is_ascending }
import ./network { Network }
import ./rules { are_firing, fires, phase_alone, runs_alone }

// The timers that fired in one tick, in ascending order.
pub data Beat { tick: Int, timers: List<Int> }

// Returns the beats that come after a tick.
pub fn beats_after(beats: [Beat], tick: Int) -> [Beat] {
  proved require no_timer_fires_twice(beats)
  claim result == beats.filter(beat => beat.tick > tick)

  prove every j in 0..beats.size {
    every i in 0..j { beats[i].tick < beats[j].tick }
  }

  start = beats.partition_point(beat => beat.tick <= tick)
  beats[start..]
}

// These are all the firings in the ticks after `after` and up to `until`, and no others.
pub spec fn are_the_beats(
  network: Network,
  cues: [Cue],
  after: Int,
  until: Int,
  beats: [Beat],
) -> Bool {
  no_timer_fires_twice(beats)
    and (every beat in beats {
      after < beat.tick <= until and is_a_beat(network, cues, beat)
    })
    and every tick in after + 1..=until {
      every timer in 0..network.timers.size {
        fires(network, cues, timer, tick) == fires_at(beats, timer, tick)
      }
    }
}

pub spec fn is_a_beat(network: Network, cues: [Cue], beat: Beat) -> Bool {
  beat.timers.size > 0 and are_firing(network, cues, beat.timers, beat.tick)
}

pub spec fn fires_at(beats: [Beat], timer: Int, tick: Int) -> Bool {
  any beat in beats { beat.tick == tick and beat.timers.has(timer) }
}

// No tick has two beats, and no beat has a timer twice.
pub spec fn no_timer_fires_twice(beats: [Beat]) -> Bool {
  (every i in 1..beats.size { beats[i - 1].tick < beats[i].tick })
    and every beat in beats { is_ascending(beat.timers) }
}

// Between its own cues, a running timer that no link reaches keeps its exact period. From any tick
// `since`, it goes on from the phase that it had then, and is in the beats just when it comes to
// its period. The beats are those of the ticks after `after` and up to `until`.
pub spec fn unlinked_keep_their_periods(
  network: Network,
  cues: [Cue],
  after: Int,
  until: Int,
  beats: [Beat],
) -> Bool {
  every timer in 0..network.timers.size {
    every tick in after + 1..=until {
      every since in 0..tick {
        if runs_alone(network, cues, timer, since, tick) {
          fires_at(beats, timer, tick) == (phase_alone(network, cues, timer, since, tick) == 0)
        }
      }
    }
  }
}
