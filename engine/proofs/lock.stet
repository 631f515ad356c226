// Why the search finds the first repetition, and misses none.

part of lock

proof fn sameness_is_an_equivalence(network: Network, cues: [Cue]) {
  claim every a: Int { is_same_state(network, cues, a, a) }
  claim every a: Int {
    every b: Int {
      every c: Int {
        if is_same_state(network, cues, a, c) and is_same_state(network, cues, b, c) {
          is_same_state(network, cues, a, b)
        }
      }
    }
  }
}

proof fn new_state_rules_out_recurrence(network: Network, cues: [Cue], last: Int) {
  require is_not_seen(network, cues, last, last_cue(cues) - 1, last - 1)
  claim nothing_recurs(network, cues, last)

  prove every end in 0..=last {
    every start in last_cue(cues)..end { not is_same_state(network, cues, start, end) }
  } by {
    same_states_stay_the_same(network, cues, start, end, last - end)
  }
}

// If two ticks' states both recur, then each also comes back after the other's length.
proof fn lengths_are_shared(
  network: Network,
  cues: [Cue],
  tick: Int,
  length: Int,
  other: Int,
  other_length: Int,
) {
  require tick >= last_cue(cues), length > 0, is_same_state(network, cues, tick, tick + length)
  require other >= last_cue(cues),
    other_length > 0,
    is_same_state(network, cues, other, other + other_length)
  decreases max(other - tick, 0)
  claim is_same_state(network, cues, tick, tick + other_length)

  if other <= tick {
    same_states_stay_the_same(network, cues, other, other + other_length, tick - other)
  } else {
    lap = tick + length
    same_states_stay_the_same(network, cues, tick, lap, length)
    lengths_are_shared(network, cues, lap, length, other, other_length)
    same_states_stay_the_same(network, cues, tick, lap, other_length)
  }
}

proof fn first_lap_comes_first(network: Network, cues: [Cue], lap: Span, start: Int) {
  require is_a_lap(network, cues, max_tick, lap), start >= last_cue(cues)
  require start == last_cue(cues)
    or not is_same_state(network, cues, start - 1, start - 1 + lap.length)
  claim comes_first(network, cues, start, lap.length)

  (tick, length) = (lap.start, lap.length)
  prove every end in 0..=max_tick {
    every other in last_cue(cues)..end {
      if is_same_state(network, cues, other, end) { start <= other and length <= end - other }
    }
  } by {
    lengths_are_shared(network, cues, tick, length, other, end - other)
    lengths_are_shared(network, cues, other, end - other, tick, length)
    if other < start {
      same_states_stay_the_same(network, cues, other, other + length, start - 1 - other)
    }
  }
}
