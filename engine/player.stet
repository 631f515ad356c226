// Plays a network, jumping from each event to the next.

part proofs/player

import ./beat { Beat, are_the_beats, is_a_beat, no_timer_fires_twice, unlinked_keep_their_periods }
import ./cue { Cue, Refusal, are_welcome, is_welcome, last_cue }
import ./cycles { Cycles }
import ./flight { Flight, Pulse, listings_agree }
import ./lists { is_ascending }
import ./network { Network }
import ./rules
import ./rules { are_firing, fires, is_silent, phase_after, phase_alone, runs_alone }
import ./sheet { Sheet }
import ./snapshot { Snapshot, is_the_snapshot }
import ./tick {
  events_are_ahead, follow_the_rules, later_cues_are_followed, play_cues, play_tick, time_passes,
}
import ./timer { Tick, Until, max_tick }

// A network in motion. A copy has the same cues waiting, and plays on by itself.
pub type Player {
  internal readonly network: Frozen<Network>,
  // Everything up to and including this tick has happened.
  pub readonly now: Int,
  internal readonly cycles: Cycles,
  internal readonly flight: Flight,
  sheet: Sheet,
}
  claim follow_the_rules(@network, @sheet.given, @cycles, @flight, @now)
  claim @sheet.is_at(@network, @now)

pub fn Player.new(take network: Network) -> Player {
  claim terminates
  claim result.now == 0 and identical(result.network.value, old network) and result.given() == []

  Player {
    now: 0,
    cycles: Cycles(network),
    flight: Flight(network),
    sheet: Sheet(),
    network: Frozen.of(network),
  }
}

// Starts at tick 0 with some cues waiting, which may be in any order.
pub fn Player.with_cues(take network: Network, cues: [Cue]) -> Player fails Refusal {
  claim terminates
  claim succeeds == are_welcome(old network, 0, [], cues)
  claim if succeeds {
    result.now == 0 and identical(result.network.value, old network) and result.given() == cues
  }

  claim if fails refusal { refusal.is_fair(old network, 0, [], cues) }

  var player = Player(network)
  player.cue_all(cues)
  player
}

// Accepts a cue for a tick after `now`.
pub fn Player.cue(edit self, cue: Cue) fails Refusal {
  claim terminates
  claim succeeds == is_welcome(@network, @now, (old self).given(), cue)
  claim identical(@network, old @network) and @now == old @now
  claim if succeeds { @given() == (old self).given() + [cue] } else { identical(self, old self) }

  @cue_all([cue])
}

// Accepts cues for ticks after `now`, in any order. If one is refused, none of them is kept.
pub fn Player.cue_all(edit self, cues: [Cue]) fails Refusal {
  claim terminates
  claim succeeds == are_welcome(@network, @now, (old self).given(), cues)
  claim identical(@network, old @network) and @now == old @now
  claim if succeeds { @given() == (old self).given() + cues } else { identical(self, old self) }
  claim if fails refusal { refusal.is_fair(@network, @now, @given(), cues) }

  @sheet.add_all(@network, @now, cues)
  proof later_cues_are_followed(@network, (old self).given(), cues, @cycles, @flight, @now)
}

// Moves to the next tick at which any timer fires. If none fires by `until`, it moves up to that
// tick and returns none.
pub fn Player.next_beat(edit self, until: Until = max_tick) -> Beat? {
  claim terminates
  claim @is_same_show(old self)
  claim if result is some(beat) {
    old @now < beat.tick <= until and @now == beat.tick and is_ascending(beat.timers)
  } else {
    @now == max(old @now, until)
  }

  claim if result is some(beat) {
    is_silent(@network, @given(), old @now, beat.tick - 1) and is_a_beat(@network, @given(), beat)
  } else {
    is_silent(@network, @given(), old @now, @now)
  }

  claim unlinked_keep_their_periods(
    @network,
    @given(),
    old @now,
    @now,
    if result is some(beat) { [beat] } else { [] },
  ) by {
    unlinked_fire_alone(@network, @given())
  }

  // Each pass takes at least a tick, here and in `play` and `skip`.
  for reached in @now..until {
    invariant @is_same_show(old self) and reached <= @now <= max(old @now, until)
    invariant is_silent(@network, @given(), old @now, @now)

    if @next_event() > until { break }
    timers = @play_next_event()
    if not timers.is_empty() { return Beat { tick: @now, timers } }
  }

  @idle_until(until)
  none
}

// Returns the beats after `now`, up to and including `until`. A player never goes back.
pub fn Player.play(edit self, until: Until) -> List<Beat> {
  claim terminates
  claim @is_same_show(old self) and @now == max(old @now, until)
  claim every beat in result { old @now < beat.tick <= until }
  claim no_timer_fires_twice(result)
  claim are_the_beats(@network, @given(), old @now, @now, result)
  claim unlinked_keep_their_periods(@network, @given(), old @now, @now, result) by {
    unlinked_fire_alone(@network, @given())
  }

  var beats = List<Beat>()
  for reached in @now..until {
    invariant reached <= @now and are_the_beats(@network, @given(), old @now, @now, beats)

    beat = @next_beat(until) else break
    beats.push(beat)
  }

  beats
}

// Moves up to `until` as `play` does, without keeping the beats.
pub fn Player.skip(edit self, until: Until) {
  claim terminates
  claim @is_same_show(old self) and @now == max(old @now, until)

  for reached in @now..until {
    invariant reached <= @now

    if @next_beat(until) is none { break }
  }
}

pub fn Player.snapshot(self) -> Snapshot {
  claim terminates
  claim is_the_snapshot(@network, @given(), @now, result)

  // However hard a timer has been tapped, its phase is inside its cycle.
  claim every timer, phase in result.phases { 0 <= phase < result.periods[timer] } by {
    rules.phases_stay_in_the_cycle(@network, @given(), timer, @now)
  }

  Snapshot {
    phases: List.filled_by(@network.timers.size, timer => @phase(timer)),
    periods: List.filled_by(@network.timers.size, timer => @cycles.tuning(@network, timer).period),
    stopped: List.filled_by(@network.timers.size, timer => @cycles.is_stopped(timer)),
    in_flight: @flight.pulses(@network, @now),
  }
}

fn Player.phase(self, timer: Int) -> Int {
  require 0 <= timer < @network.timers.size
  claim result == phase_after(@network, @given(), timer, @now)

  @cycles.phase(@network, timer, @now)
}

// The public calls end here. They're built from the steps below, and so is the search for a lock.

// Returns the tick of the last cue, or 0 if it has had none.
internal fn Player.last_cue(self) -> Int {
  claim result == last_cue(@given()) and 0 <= result <= max_tick

  @sheet.last_tick
}

// Says whether no event is left, so that only a new cue could change anything.
internal fn Player.is_at_rest(self) -> Bool {
  @cycles.are_all_stopped() and @flight.next_arrival() is none and @sheet.next_tick() is none
}

// Returns the next tick at which a timer is due, a pulse arrives or a cue is waiting. At rest, it's
// a tick that no `until` can reach. An optional would slow the playing of each event.
internal fn Player.next_event(self) -> Int {
  claim terminates
  claim never panics
  claim if @is_at_rest() { max_tick < result } else { @now < result <= @now + max_tick } by {
    events_are_ahead(@network, @given(), @cycles, @flight, @now)
  }

  claim every cue in @given() { cue.tick <= @now or result <= cue.tick }

  var next = @cycles.agenda.earliest_tick()
  if @flight.next_arrival() is some(arrival) { next = min(next, arrival) }
  if @sheet.next_tick() is some(cued) { next = min(next, cued) }
  next
}

internal fn Player.idle_until(edit self, tick: Until) {
  require tick < @next_event()
  claim @is_same_show(old self) and @now == max(old @now, tick)
  claim is_silent(@network, @given(), old @now, @now)

  proof time_passes(@network, @given(), @cycles, @flight, @now, max(@now, tick))
  @now = max(@now, tick)
}

// Plays the whole of the next event's tick, and returns the timers that fired.
internal fn Player.play_next_event(edit self) -> List<Int> {
  require @next_event() <= max_tick
  claim @is_same_show(old self)
  claim @now == (old self).next_event() and @now > old @now
  claim is_ascending(result)
  claim is_silent(@network, @given(), old @now, @now - 1)
    and are_firing(@network, @given(), result, @now)

  tick = @next_event()
  proof time_passes(@network, @given(), @cycles, @flight, @now, tick - 1)
  play_cues(@network, tick, edit @cycles, edit @sheet)
  fired = play_tick(@network, @sheet.given, tick, edit @cycles, edit @flight)
  @now = tick
  fired
}

pub spec fn Player.its_network(self) -> Network { @network.value }

// All the cues that it has accepted, played or not.
pub spec fn Player.given(self) -> List<Cue> { @sheet.given }

// They have the same network and the same cues, though one may be further on.
pub spec fn Player.is_same_show(self, other: Player) -> Bool {
  identical(@network, other.network) and identical(@given(), other.given())
}

internal spec fn Player.is_at_last_cue(self) -> Bool { @now == last_cue(@given()) }

internal spec fn Player.is_past_its_cues(self) -> Bool { @now >= last_cue(@given()) }
