// Why a player keeps the rules for unlinked timers and for the order of cues.

part of player

proof fn unlinked_fire_alone(network: Network, cues: [Cue]) {
  claim every timer in 0..network.timers.size {
    every tick in 1..=max_tick {
      every since in 0..tick {
        if runs_alone(network, cues, timer, since, tick) {
          fires(network, cues, timer, tick) == (phase_alone(network, cues, timer, since, tick) == 0)
        }
      }
    }
  } by {
    rules.only_time_moves_a_lone_timer(network, cues, timer, since, tick)
  }
}

pub proof fn same_cues_give_the_same_beats(
  a: Player,
  b: Player,
  after: Tick,
  until: Until,
  beats: [Beat],
) {
  require identical(a.its_network(), b.its_network()), is_permutation(a.given(), b.given())
  require are_the_beats(a.its_network(), a.given(), after, until, beats)
  claim are_the_beats(b.its_network(), b.given(), after, until, beats)

  rules.cue_order_is_forgotten(a.network, a.given(), b.given(), max(until, 0))
}

pub proof fn same_cues_give_the_same_snapshot(
  a: Player,
  b: Player,
  ours: Snapshot,
  theirs: Snapshot,
) {
  require identical(a.its_network(), b.its_network()), is_permutation(a.given(), b.given())
  require is_the_snapshot(a.its_network(), a.given(), a.now, ours)
  require is_the_snapshot(a.its_network(), b.given(), a.now, theirs)
  claim ours == theirs

  rules.cue_order_is_forgotten(a.network, a.given(), b.given(), a.now)
  prove every pulse: Pulse {
    ours.in_flight.count_of(pulse) == theirs.in_flight.count_of(pulse)
  }

  listings_agree(ours.in_flight, theirs.in_flight)
}
