// Why the search finds the first repetition, and misses none.

part of lock

proof fn sameness_is_an_equivalence(network: Network) {
  claim every a: Int { is_same_state(network, a, a) }
  claim every a: Int {
    every b: Int {
      every c: Int {
        if is_same_state(network, a, c) and is_same_state(network, b, c) {
          is_same_state(network, a, b)
        }
      }
    }
  }
}

proof fn new_state_rules_out_recurrence(network: Network, last: Int) {
  require is_not_seen(network, last, -1, last - 1)
  claim nothing_recurs(network, last)

  prove every end in 0..=last {
    every start in 0..end { not is_same_state(network, start, end) }
  } by {
    same_states_stay_the_same(network, start, end, last - end)
  }
}

// If two ticks' states both recur, then each also comes back after the other's length.
proof fn lengths_are_shared(
  network: Network,
  tick: Int,
  length: Int,
  other: Int,
  other_length: Int,
) {
  require tick >= 0, length > 0, is_same_state(network, tick, tick + length)
  require other >= 0, other_length > 0, is_same_state(network, other, other + other_length)
  decreases max(other - tick, 0)
  claim is_same_state(network, tick, tick + other_length)

  if other <= tick {
    same_states_stay_the_same(network, other, other + other_length, tick - other)
  } else {
    lap = tick + length
    same_states_stay_the_same(network, tick, lap, length)
    lengths_are_shared(network, lap, length, other, other_length)
    same_states_stay_the_same(network, tick, lap, other_length)
  }
}

proof fn first_recurrence_comes_first(network: Network, recurrence: Recurrence, start: Int) {
  require recurrence.holds(network, max_tick), start >= 0
  require start == 0 or not is_same_state(network, start - 1, start - 1 + recurrence.length)
  claim comes_first(network, start, recurrence.length)

  Recurrence { tick, length } = recurrence
  prove every end in 0..=max_tick {
    every other in 0..end {
      if is_same_state(network, other, end) { start <= other and length <= end - other }
    }
  } by {
    lengths_are_shared(network, tick, length, other, end - other)
    lengths_are_shared(network, other, end - other, tick, length)
    if other < start {
      same_states_stay_the_same(network, other, other + length, start - 1 - other)
    }
  }
}
