// The cues that a player has accepted and hasn't played yet.

import sorted { SortedMap }
import ./cue { Action, Cue, Refusal }
import ./network { Network }

// All of one timer's cues for one tick. `arrivals` has its strikes and taps.
internal data Plan { arrivals: List<Action> = [] }

internal type Sheet {
  // The key is the tick, and then the timer.
  plans: SortedMap<(Int, Int), Plan>,
}
  claim @plans.is_valid()

internal fn Sheet.new() -> Sheet { Sheet { plans: SortedMap.new() } }

internal fn Sheet.next_tick(self) -> Int? { @plans.first().map(entry => entry.key.0) }

// Keeps all of the cues, or none of them.
internal fn Sheet.add_all(edit self, network: Network, now: Int, cues: [Cue]) fails Refusal {
  for position, cue in cues {
    if cue.problem(network, now) is some(problem) { fail Refusal { position, cue, problem } }
  }

  for cue in cues { @add(cue) }
}

fn Sheet.add(edit self, cue: Cue) {
  @plans.get_or_insert((cue.tick, cue.timer), Plan {}).arrivals.push(cue.action)
}

// Removes one of the plans for the next tick, and returns it with its timer.
internal fn Sheet.take_next(edit self) -> (Int, Plan) {
  proved require @next_tick() is not none

  entry = @plans.pop_first() else never
  (entry.key.1, entry.value)
}
