// Finds the first exact repetition of a network's state, from its last cue on.
//
// A lap runs from a tick to the next one that has the same state, and a lock is the first lap. The
// search for it has four steps:
// 1. `origin_of` moves a player to its last cue, since no lock starts before that.
// 2. `any_lap` plays on until it sees some lap, and all laps are equally long. Where a run has been
//    played already, `lap_through` does this from the run's last state.
// 3. `first_lap` moves that lap back to the earliest start that it can have.
// 4. `with_beats` plays it once more to collect its beats, if the caller wants them.
//
// Remembering every state would take memory in proportion to the timers times the events. This
// keeps just a few players, and pays for that by playing some stretches again.

part proofs/lock

import ./beat { Beat, are_the_beats, fires_at }
import ./cue { Cue, last_cue }
import ./network { Network }
import ./player { Player }
import ./rules { fires, is_same_state, same_states_stay_the_same }
import ./seek { have_same_state, is_not_seen, running_timers, seek }
import ./timer { Tick, Until, max_tick }

// The state after tick `start + length` is the state after tick `start`, so the beats between them
// repeat forever. It doesn't start before the last cue, and from there no earlier start and no
// shorter length would do.
pub data Lock { start: Int, length: Int, beats: List<Beat> }

// A lap's start and length, without its beats. A caller only ever gets those of a lock.
pub data Span { start: Int, length: Int }

// Plays every event until it finds a lock, and then plays one lap to collect its beats.
pub fn find(take player: Player, until: Until) -> Lock? {
  proved require player.now == 0
  claim terminates
  claim is_the_first_lock(player.network, player.given(), until, result)

  origin = try origin_of(player, until)
  lap = try any_lap(origin, until)
  with_beats(origin, first_lap(origin, lap))
}

// Makes the same search, and keeps no beats.
pub fn find_span(take player: Player, until: Until) -> Span? {
  proved require player.now == 0
  claim terminates
  claim is_the_first_span(player.network, player.given(), until, result)

  origin = try origin_of(player, until)
  lap = try any_lap(origin, until)
  first_lap(origin, lap)
}

// Returns the lock in a run that has been played already, from `first` to `last`.
pub fn find_in_run(take first: Player, last: Player) -> Lock? {
  proved require first.is_same_show(last) and first.now == 0
  claim terminates
  claim is_the_first_lock(first.network, first.given(), last.now, result)

  origin = try origin_of(first, last.now)
  lap = try lap_through(origin, last)
  with_beats(origin, first_lap(origin, lap))
}

// Moves a player to its last cue. Returns none if that leaves no tick for a lap before `until`.
fn origin_of(take player: Player, until: Until) -> Player? {
  proved require player.now == 0
  claim if result is some(origin) {
    origin.is_same_show(player) and origin.is_at_last_cue() and origin.now < until
  } else {
    nothing_recurs(player.network, player.given(), until)
  }

  if until <= player.last_cue() { return none }
  moved_to(player, player.last_cue())
}

// This is Brent's method: mark a state, and wait for it to come back for as long as it took to get
// there. The wait is counted in firings and pulses, since one tick may have none and another a
// million, as when a scattered crowd falls into step.
fn any_lap(origin: Player, until: Tick) -> Span? {
  proved require origin.is_at_last_cue() and origin.now <= until
  claim terminates
  claim is_any_lap(origin.network, origin.given(), until, result)

  var player = copy origin
  for reached in origin.now..until {
    // Each wait takes at least a tick.
    invariant player.is_same_show(origin) and reached <= player.now <= until

    if player.now == until { break }
    mark = copy player
    if seek(edit player, mark, until, max_work: mark.cycles.work) {
      return Span { start: mark.now, length: player.now - mark.now }
    }
  }

  // The wait may have been too short to notice a late lock.
  lap_through(origin, player)
}

// If any state has recurred then so has the last one, so this replays the run to see whether that
// comes up twice.
fn lap_through(origin: Player, last: Player) -> Span? {
  proved require origin.is_same_show(last) and origin.is_at_last_cue() and origin.now <= last.now
  claim is_any_lap(origin.network, origin.given(), last.now, result)

  var player = copy origin
  proof sameness_is_an_equivalence(origin.network, origin.given())

  // This finds the state at the end of the run, if not before.
  if not have_same_state(player, last, running_timers(last)) {
    _ = seek(edit player, last, last.now)
  }

  start = player.now
  if seek(edit player, last, last.now) { return Span { start, length: player.now - start } }
  proof new_state_rules_out_recurrence(origin.network, origin.given(), last.now)
  none
}

// Once a state recurs, so does each one after it, which allows a binary search.
fn first_lap(origin: Player, lap: Span) -> Span {
  proved require origin.is_at_last_cue() and is_a_lap(origin.network, origin.given(), max_tick, lap)
  claim is_the_first_span(origin.network, origin.given(), lap.start + lap.length, result)

  running = running_timers(origin)
  var behind = copy origin, ahead = moved_to(origin, origin.now + lap.length)
  var low = origin.now, high = lap.start
  while low < high {
    invariant behind.is_same_show(origin) and origin.now <= behind.now <= low
    invariant ahead.is_same_show(origin) and ahead.now <= low + lap.length
    invariant origin.now <= low <= high <= lap.start

    // A lap starts at `high`, and none starts just before `low`.
    invariant is_same_state(origin.network, origin.given(), high, high + lap.length)
    invariant low == origin.now
      or not is_same_state(origin.network, origin.given(), low - 1, low - 1 + lap.length)

    middle = low + (high - low) / 2
    early = moved_to(behind, middle)
    late = moved_to(ahead, middle + lap.length)
    if have_same_state(early, late, running) {
      high = middle
    } else {
      low = middle + 1
      behind = early
      ahead = late
    }
  }

  proof first_lap_comes_first(origin.network, origin.given(), lap, high)
  Span { start: high, length: lap.length }
}

fn with_beats(origin: Player, lap: Span) -> Lock {
  proved require origin.is_at_last_cue()
    and is_a_span(origin.network, origin.given(), max_tick, lap)
  claim result.span() == lap and has_its_beats(origin.network, origin.given(), result)

  Span { start, length } = lap
  var player = moved_to(origin, start)
  Lock { start, length, beats: player.play(start + length) }
}

fn moved_to(take player: Player, tick: Tick) -> Player {
  claim result.is_same_show(player) and result.now == max(player.now, tick)

  player.skip(tick)
  player
}

// There's a span exactly when some state from the last cue on has come back by tick `until`, and
// it's the first.
pub spec fn is_the_first_span(network: Network, cues: [Cue], until: Int, found: Span?) -> Bool {
  span = found else return nothing_recurs(network, cues, until)
  is_a_span(network, cues, until, span) and comes_first(network, cues, span.start, span.length)
}

// A lock is that span with its beats.
pub spec fn is_the_first_lock(network: Network, cues: [Cue], until: Int, found: Lock?) -> Bool {
  lock = found else return nothing_recurs(network, cues, until)
  is_the_first_span(network, cues, until, lock.span()) and has_its_beats(network, cues, lock)
}

pub spec fn nothing_recurs(network: Network, cues: [Cue], until: Int) -> Bool {
  every end in 0..=until {
    every start in last_cue(cues)..end { not is_same_state(network, cues, start, end) }
  }
}

// From the last cue on, no repetition starts earlier or is shorter.
pub spec fn comes_first(network: Network, cues: [Cue], start: Int, length: Int) -> Bool {
  every end in 0..=max_tick {
    every other in last_cue(cues)..end {
      if is_same_state(network, cues, other, end) { start <= other and length <= end - other }
    }
  }
}

// All phases and pulses in flight have recurred by tick `until`.
pub spec fn is_a_span(network: Network, cues: [Cue], until: Int, span: Span) -> Bool {
  end = span.start + span.length
  last_cue(cues) <= span.start < end <= until and is_same_state(network, cues, span.start, end)
}

pub spec fn has_its_beats(network: Network, cues: [Cue], lock: Lock) -> Bool {
  are_the_beats(network, cues, lock.start, lock.start + lock.length, lock.beats)
}

pub spec fn Lock.span(self) -> Span { Span { start: @start, length: @length } }

// The state comes back at the span's end, and no sooner.
spec fn is_a_lap(network: Network, cues: [Cue], until: Int, span: Span) -> Bool {
  is_a_span(network, cues, until, span)
    and is_not_seen(network, cues, span.start, span.start, span.start + span.length - 1)
}

// It's a lap that has ended by tick `until`, or none if there's no such lap.
spec fn is_any_lap(network: Network, cues: [Cue], until: Int, found: Span?) -> Bool {
  lap = found else return nothing_recurs(network, cues, until)
  is_a_lap(network, cues, until, lap)
}

// Unless more cues are given, a lock never breaks: each later lap has exactly the firings that are
// in its beats.
pub proof fn a_lock_repeats_forever(
  network: Network,
  cues: [Cue],
  until: Int,
  lock: Lock,
  laps: Int,
  tick: Int,
) {
  require is_a_span(network, cues, until, lock.span()), has_its_beats(network, cues, lock)
  require laps >= 0, lock.start < tick <= lock.start + lock.length
  decreases laps
  claim every timer in 0..network.timers.size {
    fires(network, cues, timer, tick + laps * lock.length) == fires_at(lock.beats, timer, tick)
  }

  if laps > 0 {
    a_lock_repeats_forever(network, cues, until, lock, laps - 1, tick)
    same_states_stay_the_same(
      network,
      cues,
      lock.start,
      lock.start + lock.length,
      tick - lock.start + (laps - 1) * lock.length,
    )
  }
}
