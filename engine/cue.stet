// Something that's done to a timer from outside, and why it may be refused.

import ./network { Network }
import ./timer { Response, Timer, TimerProblem, max_tick }

// `timer` is a position in the network's list.
pub data Cue { tick: Int, timer: Int, action: Action }

pub type Action =
  // The timer receives one pulse, as from a link.
  | tap
  // The timer fires, whatever its phase and table.
  | strike
  // The timer gets a new period and table. It keeps its phase, or the last of the new cycle.
  | retune(Int, List<Response>)
  // The timer's phase stands still, and whatever reaches it is lost.
  | stop
  // A stopped timer goes on from its phase.
  | start

// `position` is where the cue stands in the list that was given, or 0 if it was given by itself.
pub data Refusal { position: Int, cue: Cue, problem: CueProblem }

// `too_late` means that the player has already reached the tick. A clash is with another cue for
// the same timer and tick, which is waiting or is earlier in the list.
pub type CueProblem =
  | unknown_timer
  | bad_tick
  | too_late
  | bad_retune(TimerProblem)
  | clashing_retunes
  | stop_and_start

pub Refusal is Shown {
  fn text(self) -> Text {
    "cue {@position}, for timer {@cue.timer} at tick {@cue.tick}: {@problem}"
  }
}

pub CueProblem is Shown {
  fn text(self) -> Text {
    match self {
      :unknown_timer => "there's no such timer"
      :bad_tick => "its tick must be from 1 to {max_tick}"
      :too_late => "the player has already reached that tick"
      :bad_retune(problem) => "{problem}"
      :clashing_retunes => "the timer has a different retune in that tick"
      :stop_and_start => "the timer can't be both stopped and started in one tick"
    }
  }
}

// Says what's wrong with the cue by itself, for a player that has reached tick `now`.
internal fn Cue.problem(self, network: Network, now: Int) -> CueProblem? {
  if not 0 <= @timer < network.timers.size { return :unknown_timer }
  if not 1 <= @tick <= max_tick { return :bad_tick }
  if @tick <= now { return :too_late }
  if @action is :retune(period, responses) {
    if (Timer { period, responses }).problem() is some(problem) { return :bad_retune(problem) }
  }

  none
}
