// Why a player keeps its rules, and which ticks a search has to look at.

part of player

proof fn unlinked_fire_alone(network: Network, cues: [Cue]) {
  claim every index, timer in network.timers {
    every tick in 1..=max_tick {
      if network.is_unlinked(index) and is_left_alone(cues, index, 0, tick) {
        fires(network, cues, index, tick) == timer.fires_alone_at(tick)
      }
    }
  } by {
    rules.unlinked_timers_keep_their_periods(network, cues, index, 0, tick)
  }
}

proof fn only_one_tick_can_match(player: Player, target: Player) {
  require player.is_same_show(target), player.is_past_its_cues(), target.is_past_its_cues()
  claim every tick in player.now..min(player.next_event(), max_tick + 1) {
    if is_same_state(player.network, player.given(), tick, target.now) {
      player.is_at_rest() or player.next_event() - tick == target.next_event() - target.now
    }
  } by {
    time_passes(player.network, player.given(), player.cycles, player.flight, player.now, tick)
    same_states_look_alike(
      player.network,
      player.given(),
      player.cycles,
      player.flight,
      tick,
      target.cycles,
      target.flight,
      target.now,
    )
  }
}

proof fn at_rest_all_ticks_match_or_none(player: Player, target: Player) {
  require player.is_past_its_cues()
  claim every tick in player.now..=max_tick {
    if player.is_at_rest() {
      is_same_state(player.network, player.given(), tick, target.now)
        == is_same_state(player.network, player.given(), player.now, target.now)
    }
  } by {
    events_are_ahead(player.network, player.given(), player.cycles, player.flight, player.now)
    rest_lasts(player.network, player.given(), player.cycles, player.flight, player.now, tick)
  }
}

pub proof fn same_cues_give_the_same_beats(
  a: Player,
  b: Player,
  after: Tick,
  until: Until,
  beats: [Beat],
) {
  require identical(a.its_network(), b.its_network()), is_permutation(a.given(), b.given())
  require are_the_beats(a.its_network(), a.given(), after, until, beats)
  claim are_the_beats(b.its_network(), b.given(), after, until, beats)

  rules.cue_order_is_forgotten(a.network, a.given(), b.given(), max(until, 0))
}

pub proof fn same_cues_give_the_same_snapshot(
  a: Player,
  b: Player,
  ours: Snapshot,
  theirs: Snapshot,
) {
  require identical(a.its_network(), b.its_network()), is_permutation(a.given(), b.given())
  require is_the_snapshot(a.its_network(), a.given(), a.now, ours)
  require is_the_snapshot(a.its_network(), b.given(), a.now, theirs)
  claim ours == theirs

  rules.cue_order_is_forgotten(a.network, a.given(), b.given(), a.now)
  prove every pulse: Pulse {
    ours.in_flight.count_of(pulse) == theirs.in_flight.count_of(pulse)
  }

  listings_agree(ours.in_flight, theirs.in_flight)
}
