// The cues that a player has accepted and hasn't played yet.

import sorted { SortedMap }
import ./cue { Action, Cue, CueProblem, Refusal }
import ./network { Network }
import ./timer { Timer }

// All of one timer's cues for one tick.
internal data Plan {
  // Its new period and table.
  retuned: Timer? = none,
  // True for a stop, and false for a start.
  stops: Bool? = none,
  // Its strikes and taps.
  arrivals: List<Action> = [],
}

fn Plan.clash(self, action: Action) -> CueProblem? {
  match action {
    :retune(period, responses)
      if @retuned is some(timer) and timer != Timer { period, responses } => :clashing_retunes
    :stop if @stops == false => :stop_and_start
    :start if @stops == true => :stop_and_start
    else => none
  }
}

fn Plan.add(edit self, action: Action) {
  match action {
    :tap | :strike => @arrivals.push(action)
    :retune(period, responses) => @retuned = Timer { period, responses }
    :stop => @stops = true
    :start => @stops = false
  }
}

internal type Sheet {
  // The key is the tick, and then the timer.
  plans: SortedMap<(Int, Int), Plan>,
  // The latest tick of any cue that it has accepted, or 0.
  pub readonly last_tick: Int = 0,
}
  claim @plans.is_valid()

internal fn Sheet.new() -> Sheet { Sheet { plans: SortedMap.new() } }

internal fn Sheet.next_tick(self) -> Int? { @plans.first().map(entry => entry.key.0) }

// Keeps all of the cues, or none of them.
internal fn Sheet.add_all(edit self, network: Network, now: Int, cues: [Cue]) fails Refusal {
  // Trying them on a copy of this sheet would cost more, the more cues were waiting.
  var checked = Sheet()
  for position, cue in cues {
    mistake = cue.problem(network, now) else @clash(cue) else checked.clash(cue)
    if mistake is some(problem) { fail Refusal { position, cue, problem } }
    checked.add(cue)
  }

  for cue in cues { @add(cue) }
}

fn Sheet.clash(self, cue: Cue) -> CueProblem? {
  (try @plans.get((cue.tick, cue.timer))).clash(cue.action)
}

fn Sheet.add(edit self, cue: Cue) {
  @plans.get_or_insert((cue.tick, cue.timer), Plan {}).add(cue.action)
  @last_tick = max(@last_tick, cue.tick)
}

// Removes one of the plans for the next tick, and returns it with its timer.
internal fn Sheet.take_next(edit self) -> (Int, Plan) {
  proved require @next_tick() is not none

  entry = @plans.pop_first() else never
  (entry.key.1, entry.value)
}
