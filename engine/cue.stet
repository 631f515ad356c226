// Something that's done to a timer from outside, and why it may be refused.

part proofs/cue

import ./network { Network }
import ./timer { Response, Timer, TimerProblem, max_strength, max_tick }

// `timer` is a position in the network's list.
pub data Cue { tick: Int, timer: Int, action: Action }

pub type Action =
  // The timer receives one pulse, as from a link.
  | tap
  // A tap whose shift is this percentage of its row's, from 0 to `max_strength`. A plain tap's
  // is 100.
  | tap_with(Int)
  // The timer fires, whatever its phase and table.
  | strike
  // The timer gets a new period and table. It stays the same share of the way through its cycle.
  | retune(Int, List<Response>)
  // The timer's phase stands still, and whatever reaches it is lost.
  | stop
  // A stopped timer goes on from its phase.
  | start

// `position` is where the cue stands in the list that was given, or 0 if it was given by itself.
pub data Refusal { position: Int, cue: Cue, problem: CueProblem }

// `too_late` means that the player has already reached the tick. A clash is with another cue for
// the same timer and tick, which is waiting or is earlier in the list.
pub type CueProblem =
  | unknown_timer
  | bad_tick
  | too_late
  | bad_strength
  | bad_retune(TimerProblem)
  | clashing_retunes
  | stop_and_start

pub Refusal is Shown {
  fn text(self) -> Text {
    "cue {@position}, for timer {@cue.timer} at tick {@cue.tick}: {@problem}"
  }
}

pub CueProblem is Shown {
  fn text(self) -> Text {
    match self {
      :unknown_timer => "there's no such timer"
      :bad_tick => "its tick must be from 1 to {max_tick}"
      :too_late => "the player has already reached that tick"
      :bad_strength => "its strength must be from 0 to {max_strength}"
      :bad_retune(problem) => "{problem}"
      :clashing_retunes => "the timer has a different retune in that tick"
      :stop_and_start => "the timer can't be both stopped and started in one tick"
    }
  }
}

// Says what's wrong with the cue by itself, for a player that has reached tick `now`.
internal fn Cue.problem(self, network: Network, now: Int) -> CueProblem? {
  claim (result is none) == (@is_valid(network) and @tick > now)

  if not 0 <= @timer < network.timers.size { return :unknown_timer }
  if not 1 <= @tick <= max_tick { return :bad_tick }
  if @tick <= now { return :too_late }
  if @action is :tap_with(strength) and not 0 <= strength <= max_strength { return :bad_strength }
  if @action is :retune(period, responses) {
    if (Timer { period, responses }).problem() is some(problem) { return :bad_retune(problem) }
  }

  none
}

pub spec fn Cue.is_valid(self, network: Network) -> Bool {
  0 <= @timer < network.timers.size and 1 <= @tick <= max_tick and @action.is_valid()
}

pub spec fn Action.is_valid(self) -> Bool {
  match self {
    :tap_with(strength) => 0 <= strength <= 1000
    :retune(period, responses) => (Timer { period, responses }).is_valid()
    else => true
  }
}

pub spec fn Action.is_tap(self) -> Bool { self is :tap | :tap_with(_) }

pub spec fn Action.strength(self) -> Int {
  if self is :tap_with(strength) { strength } else { 100 }
}

pub spec fn Cue.is_for(self, timer: Int, tick: Int) -> Bool { @timer == timer and @tick == tick }

// They're a stop and a start, or two retunes that differ, for one timer in one tick.
pub spec fn clash(a: Cue, b: Cue) -> Bool {
  a.is_for(b.timer, b.tick)
    and ((a.action is :stop and b.action is :start)
      or (a.action is :start and b.action is :stop)
      or (a.action is :retune(_, _) and b.action is :retune(_, _) and a.action != b.action))
}

pub spec fn none_clash(cues: [Cue]) -> Bool {
  every a in cues {
    every b in cues { not clash(a, b) }
  }
}

// Whether a player that has reached tick `now`, and has been given some cues, may take this one.
pub spec fn is_welcome(network: Network, now: Int, given: [Cue], cue: Cue) -> Bool {
  cue.is_valid(network) and cue.tick > now and every other in given { not clash(cue, other) }
}

// Each of them may be taken after those before it.
pub spec fn are_welcome(network: Network, now: Int, given: [Cue], cues: [Cue]) -> Bool {
  every position, cue in cues { is_welcome(network, now, given + cues[..position], cue) }
}

// It names the first of the cues that can't be taken.
pub spec fn Refusal.is_fair(self, network: Network, now: Int, given: [Cue], cues: [Cue]) -> Bool {
  cues.get(@position) == @cue
    and are_welcome(network, now, given, cues[..@position])
    and not is_welcome(network, now, given + cues[..@position], @cue)
}

// The rest say what a list of cues holds for one timer in one tick.
pub spec fn is_cued(cues: [Cue], timer: Int, tick: Int) -> Bool {
  opaque

  any cue in cues { cue.is_for(timer, tick) }
}

pub spec fn has_cue(cues: [Cue], timer: Int, tick: Int, action: Action) -> Bool {
  opaque

  claim if result { is_cued(cues, timer, tick) }

  any cue in cues { cue.is_for(timer, tick) and cue.action == action }
}

// The strengths of its taps, in the order of the list.
pub spec fn taps(cues: [Cue], timer: Int, tick: Int) -> [Int] {
  opaque

  claim result.size == 0 or is_cued(cues, timer, tick)

  cues
    .filter(cue => cue.is_for(timer, tick) and cue.action.is_tap())
    .map(cue => cue.action.strength())
}

pub spec fn hardest_first(strengths: [Int]) -> [Int] {
  opaque

  decreases strengths.size
  claim is_permutation(result, strengths) and never_get_harder(result)

  last = strengths.last() else return []
  rest = hardest_first(strengths[..strengths.size - 1])
  place = rest.find_where(strength => strength < last) else rest.size
  rest[..place] + [last] + rest[place..]
}

pub spec fn never_get_harder(strengths: [Int]) -> Bool {
  every i in 1..strengths.size { strengths[i - 1] >= strengths[i] }
}

// The timer's new period and table, if it gets any.
pub spec fn retuning(cues: [Cue], timer: Int, tick: Int) -> Timer? {
  opaque

  decreases cues.size
  claim if result is some(tuned) {
    tuned.is_valid()
      and tuned.phase == 0
      and has_cue(cues, timer, tick, :retune(tuned.period, tuned.responses))
  } else {
    every cue in cues {
      not (cue.is_for(timer, tick) and cue.action is :retune(_, _) and cue.action.is_valid())
    }
  }

  cue = cues.last() else return none
  if cue.is_for(timer, tick)
      and cue.action is :retune(period, responses)
      and cue.action.is_valid() {
    return Timer { period, responses }
  }

  retuning(cues[..cues.size - 1], timer, tick)
}

// The tick of the last cue, or 0 if there's none.
pub spec fn last_cue(cues: [Cue]) -> Int {
  opaque

  decreases cues.size
  claim result >= 0 and every cue in cues { cue.tick <= result }
  claim result == 0 or any cue in cues { cue.tick == result }

  cue = cues.last() else return 0
  max(last_cue(cues[..cues.size - 1]), cue.tick)
}

// Both lists do the same to this timer in this tick.
pub spec fn cue_alike(a: [Cue], b: [Cue], timer: Int, tick: Int) -> Bool {
  retuning(a, timer, tick) == retuning(b, timer, tick)
    and has_cue(a, timer, tick, :stop) == has_cue(b, timer, tick, :stop)
    and has_cue(a, timer, tick, :start) == has_cue(b, timer, tick, :start)
    and has_cue(a, timer, tick, :strike) == has_cue(b, timer, tick, :strike)
    and hardest_first(taps(a, timer, tick)) == hardest_first(taps(b, timer, tick))
}

// The lists are the same, except that `b` may give a strength of 100 to any of `a`'s plain taps.
pub spec fn spells_out_taps(a: [Cue], b: [Cue]) -> Bool {
  a.size == b.size and every i, cue in a {
    b[i] == cue or (cue.action is :tap and b[i] == Cue { ..cue, action: :tap_with(100) })
  }
}
