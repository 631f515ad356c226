// Finds the first exact repetition of a network's state, from its last cue on.
//
// Remembering every state would take memory in proportion to the timers times the events. This
// keeps just a few players, and pays for that by playing some stretches again.

part proofs/lock

import ./beat { Beat, are_the_beats, fires_at }
import ./cue { Cue, last_cue }
import ./network { Network }
import ./player { Player }
import ./rules { fires, is_same_state, same_states_stay_the_same }
import ./seek { have_same_state, is_not_seen, running_timers, seek }
import ./timer { Tick, Until, max_tick }

// The state after tick `start + length` is the state after tick `start`, so the beats between them
// repeat forever. It doesn't start before the last cue, and from there no earlier start and no
// shorter length would do.
pub data Lock { start: Int, length: Int, beats: List<Beat> }

// A lock's start and length, without its beats.
pub data Span { start: Int, length: Int }

// A tick whose state next comes back `length` ticks later.
data Recurrence { tick: Int, length: Int }

// Plays every event until it finds a lock, and then plays one lap to collect its beats.
pub fn find(take player: Player, until: Until) -> Lock? {
  proved require player.now == 0
  claim terminates
  claim is_the_first_lock(player.network, player.given(), until, result)

  if until <= player.last_cue() { return none }
  origin = moved_to(player, player.last_cue())
  first_lock(origin, try find_recurrence(origin, until))
}

// Makes the same search, and keeps no beats.
pub fn find_span(take player: Player, until: Until) -> Span? {
  proved require player.now == 0
  claim terminates
  claim is_the_first_span(player.network, player.given(), until, result)

  if until <= player.last_cue() { return none }
  origin = moved_to(player, player.last_cue())
  first_span(origin, try find_recurrence(origin, until))
}

// Returns the lock in a run that has been played already, from `first` to `last`.
pub fn find_in_run(take first: Player, last: Player) -> Lock? {
  proved require first.is_same_show(last) and first.now == 0
  claim terminates
  claim is_the_first_lock(first.network, first.given(), last.now, result)

  if last.now <= last.last_cue() { return none }
  origin = moved_to(first, last.last_cue())
  first_lock(origin, try recurrence_of_last_state(origin, last))
}

// Here and below, `origin` has just played its last cue.
fn first_lock(origin: Player, recurrence: Recurrence) -> Lock {
  proved require origin.is_at_last_cue()
    and recurrence.holds(origin.network, origin.given(), max_tick)
  claim is_a_lock(origin.network, origin.given(), recurrence.tick + recurrence.length, result)
  claim comes_first(origin.network, origin.given(), result.start, result.length)

  Span { start, length } = first_span(origin, recurrence)
  var player = moved_to(origin, start)
  Lock { start, length, beats: player.play(start + length) }
}

fn first_span(origin: Player, recurrence: Recurrence) -> Span {
  proved require origin.is_at_last_cue()
    and recurrence.holds(origin.network, origin.given(), max_tick)
  claim is_a_span(origin.network, origin.given(), recurrence.tick + recurrence.length, result)
  claim comes_first(origin.network, origin.given(), result.start, result.length)

  start = first_recurring_tick(origin, recurrence)
  proof first_recurrence_comes_first(origin.network, origin.given(), recurrence, start)
  Span { start, length: recurrence.length }
}

// This is Brent's method: mark a state, and wait for it to come back for as long as it took to get
// there. The wait is counted in firings and pulses, since one tick may have none and another a
// million, as when a scattered crowd falls into step.
fn find_recurrence(origin: Player, until: Tick) -> Recurrence? {
  proved require origin.is_at_last_cue() and origin.now <= until
  claim terminates
  claim if result is some(found) {
    found.holds(origin.network, origin.given(), until)
  } else {
    nothing_recurs(origin.network, origin.given(), until)
  }

  var player = copy origin
  for reached in origin.now..until {
    // Each wait takes at least a tick.
    invariant player.is_same_show(origin) and reached <= player.now <= until

    if player.now == until { break }
    mark = copy player
    if seek(edit player, mark, until, max_work: mark.cycles.work) {
      return Recurrence { tick: mark.now, length: player.now - mark.now }
    }
  }

  // The wait may have been too short to notice a late lock.
  recurrence_of_last_state(origin, player)
}

// If any state has recurred then so has the last one, so this replays the run to see whether that
// comes up twice.
fn recurrence_of_last_state(origin: Player, last: Player) -> Recurrence? {
  proved require origin.is_same_show(last) and origin.is_at_last_cue() and origin.now <= last.now
  claim if result is some(found) {
    found.holds(origin.network, origin.given(), last.now)
  } else {
    nothing_recurs(origin.network, origin.given(), last.now)
  }

  var player = copy origin
  proof sameness_is_an_equivalence(origin.network, origin.given())

  // This finds the state at the end of the run, if not before.
  if not have_same_state(player, last, running_timers(last)) {
    _ = seek(edit player, last, last.now)
  }

  tick = player.now
  if seek(edit player, last, last.now) { return Recurrence { tick, length: player.now - tick } }
  proof new_state_rules_out_recurrence(origin.network, origin.given(), last.now)
  none
}

// Once a state recurs, so does each one after it, which allows a binary search.
fn first_recurring_tick(origin: Player, recurrence: Recurrence) -> Int {
  proved require origin.is_at_last_cue()
    and recurrence.holds(origin.network, origin.given(), max_tick)
  claim origin.now <= result <= recurrence.tick
  claim is_same_state(origin.network, origin.given(), result, result + recurrence.length)
  claim result == origin.now
    or not is_same_state(origin.network, origin.given(), result - 1, result - 1 + recurrence.length)

  running = running_timers(origin)
  var behind = copy origin, ahead = moved_to(origin, origin.now + recurrence.length)
  var low = origin.now, high = recurrence.tick
  while low < high {
    invariant behind.is_same_show(origin) and origin.now <= behind.now <= low
    invariant ahead.is_same_show(origin) and ahead.now <= low + recurrence.length
    invariant origin.now <= low <= high <= recurrence.tick
    invariant is_same_state(origin.network, origin.given(), high, high + recurrence.length)
    invariant low == origin.now
      or not is_same_state(origin.network, origin.given(), low - 1, low - 1 + recurrence.length)

    middle = low + (high - low) / 2
    early = moved_to(behind, middle)
    late = moved_to(ahead, middle + recurrence.length)
    if have_same_state(early, late, running) {
      high = middle
    } else {
      low = middle + 1
      behind = early
      ahead = late
    }
  }

  high
}

fn moved_to(take player: Player, tick: Tick) -> Player {
  claim result.is_same_show(player) and result.now == max(player.now, tick)

  player.skip(tick)
  player
}

// There's a lock exactly when some state from the last cue on has come back by tick `until`, and
// it's the first.
pub spec fn is_the_first_lock(network: Network, cues: [Cue], until: Int, found: Lock?) -> Bool {
  lock = found else return nothing_recurs(network, cues, until)
  is_a_lock(network, cues, until, lock) and comes_first(network, cues, lock.start, lock.length)
}

pub spec fn is_the_first_span(network: Network, cues: [Cue], until: Int, found: Span?) -> Bool {
  span = found else return nothing_recurs(network, cues, until)
  is_a_span(network, cues, until, span) and comes_first(network, cues, span.start, span.length)
}

pub spec fn nothing_recurs(network: Network, cues: [Cue], until: Int) -> Bool {
  every end in 0..=until {
    every start in last_cue(cues)..end { not is_same_state(network, cues, start, end) }
  }
}

// From the last cue on, no repetition starts earlier or is shorter.
pub spec fn comes_first(network: Network, cues: [Cue], start: Int, length: Int) -> Bool {
  every end in 0..=max_tick {
    every other in last_cue(cues)..end {
      if is_same_state(network, cues, other, end) { start <= other and length <= end - other }
    }
  }
}

// All phases and pulses in flight have recurred by tick `until`.
pub spec fn is_a_span(network: Network, cues: [Cue], until: Int, span: Span) -> Bool {
  end = span.start + span.length
  last_cue(cues) <= span.start < end <= until and is_same_state(network, cues, span.start, end)
}

// They've recurred, and the beats are those in between.
pub spec fn is_a_lock(network: Network, cues: [Cue], until: Int, lock: Lock) -> Bool {
  is_a_span(network, cues, until, lock.span())
    and are_the_beats(network, cues, lock.start, lock.start + lock.length, lock.beats)
}

pub spec fn Lock.span(self) -> Span { Span { start: @start, length: @length } }

spec fn Recurrence.holds(self, network: Network, cues: [Cue], until: Int) -> Bool {
  last_cue(cues) <= @tick < @tick + @length <= until
    and is_same_state(network, cues, @tick, @tick + @length)
    and is_not_seen(network, cues, @tick, @tick, @tick + @length - 1)
}

// Unless more cues are given, a lock never breaks: each later lap has exactly the firings that are
// in its beats.
pub proof fn a_lock_repeats_forever(
  network: Network,
  cues: [Cue],
  until: Int,
  lock: Lock,
  laps: Int,
  tick: Int,
) {
  require is_a_lock(network, cues, until, lock)
  require laps >= 0, lock.start < tick <= lock.start + lock.length
  decreases laps
  claim every timer in 0..network.timers.size {
    fires(network, cues, timer, tick + laps * lock.length) == fires_at(lock.beats, timer, tick)
  }

  if laps > 0 {
    a_lock_repeats_forever(network, cues, until, lock, laps - 1, tick)
    same_states_stay_the_same(
      network,
      cues,
      lock.start,
      lock.start + lock.length,
      tick - lock.start + (laps - 1) * lock.length,
    )
  }
}
