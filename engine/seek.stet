// Compares the states of two players of one show, and plays one until they match. Both have to have
// played all their cues. lock.stet builds its search from this.

part proofs/seek

import ./cue { Cue, last_cue }
import ./cycles { Cycles }
import ./flight {
  Flight, have_same_copies, next_arrival_is_earliest, same_flights_may_match, slowest_pulses_agree,
}
import ./network { Network, links_are_in_order }
import ./player { Player }
import ./rules
import ./rules { is_in_flight, is_same_state, is_stopped, phase_after }
import ./tick { cycle_by_the_rules, events_are_ahead, follow_the_rules, time_passes }
import ./timer { Tick, max_tick }

// Moves a player to the first later tick at which its state is the target's, and returns true. It
// gives up at `until`, or once it has played more than `max_work` firings and pulses.
internal fn seek(edit player: Player, target: Player, until: Tick, max_work: u64? = none) -> Bool {
  proved require can_be_compared(player, target)
  claim terminates
  claim player.is_same_show(old player)
    and old player.now <= player.now <= max(old player.now, until)
  claim if result {
    old player.now < player.now
      and is_same_state(player.network, player.given(), player.now, target.now)
  }

  claim is_not_seen(
    player.network,
    player.given(),
    target.now,
    old player.now,
    if result { player.now - 1 } else { player.now },
  )
  claim result or player.now >= until or (max_work is not none and old player.now < player.now)

  // Equal states have equally long to wait, so only one tick before each event can match. At rest,
  // the state never changes again.
  wait = target.next_event() - target.now
  running = running_timers(player)
  start = player.now
  work_before = player.cycles.work
  for reached in start..until + 1 {
    // Each event took at least a tick.
    invariant player.is_same_show(old player) and reached <= player.now <= max(start, until)

    // No tick that has been left behind was a match.
    invariant is_not_seen(player.network, player.given(), target.now, start, player.now - 1)

    proof only_one_tick_can_match(player, target)
    proof at_rest_all_ticks_match_or_none(player, target)
    event = player.next_event()
    candidate = if player.is_at_rest() { max(player.now, start + 1) } else { event - wait }
    if start < candidate and player.now <= candidate <= until {
      player.idle_until(candidate)
      if have_same_state(player, target, running) { return true }
    }

    if event > until { break }
    if max_work is some(most) and player.cycles.work -% work_before > most { return false }
    _ = player.play_next_event()
  }

  player.idle_until(until)
  false
}

// Says whether two players have the same phases and pulses in flight, without making snapshots. A
// stopped timer's phase always matches, so a search needn't spend time on it after each event.
internal inline fn have_same_state(a: Player, b: Player, running: [Int]) -> Bool {
  proved require can_be_compared(a, b) and are_running(a.network, a.given(), running)
  claim result == is_same_state(a.network, a.given(), a.now, b.now)

  proof due_ticks_decide_the_phases(a, b)
  proof firings_decide_the_pulses(a, b)

  // A timer has the same period in both, so its phase is the same if it has as long to wait.
  for timer in running {
    if a.cycles.agenda.tick_of(timer) - a.now != b.cycles.agenda.tick_of(timer) - b.now {
      return false
    }
  }

  // The first test is quick, and rules out nearly all flights that differ.
  a.flight.may_match(a.now, b.flight, b.now)
    and a.flight.has_same_firings(a.network, a.now, b.flight, b.now)
}

// With no cues to come, these stay the same for the rest of the show.
internal fn running_timers(player: Player) -> List<Int> {
  proved require player.is_past_its_cues()
  claim are_running(player.network, player.given(), result)

  proof rules.settings_are_final(
    player.network,
    player.given(),
    player.now,
    last_cue(player.given()),
  )
  var running = List<Int>()
  for timer in 0..player.network.timers.size {
    invariant every other: Int {
      running.has(other) == (0 <= other < timer and not player.cycles.is_stopped_spec(other))
    }

    if not player.cycles.is_stopped(timer) { running.push(timer) }
  }

  running
}

internal spec fn can_be_compared(a: Player, b: Player) -> Bool {
  a.is_same_show(b) and a.is_past_its_cues() and b.is_past_its_cues()
}

// These are all the timers that are running once the cues are over, and no others.
internal spec fn are_running(network: Network, cues: [Cue], timers: [Int]) -> Bool {
  (every timer in timers { 0 <= timer < network.timers.size })
    and every timer in 0..network.timers.size {
      timers.has(timer) != is_stopped(cues, timer, last_cue(cues))
    }
}

// The state after tick `target` isn't that of any tick after `after` and up to `until`.
internal spec fn is_not_seen(
  network: Network,
  cues: [Cue],
  target: Int,
  after: Int,
  until: Int,
) -> Bool {
  every tick in after + 1..=until { not is_same_state(network, cues, tick, target) }
}
