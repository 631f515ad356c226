// Finds the first exact repetition of a network's state.
//
// Remembering every state would take memory in proportion to the timers times the events. This
// keeps just a few players, and pays for that by playing some stretches again.

import ./network { Network }
import ./player { Beat, Player, Tick }

// The state after tick `start + length` is the state after tick `start`, so the beats between them
// repeat forever. No earlier start and no shorter length would do.
pub data Lock { start: Int, length: Int, beats: List<Beat> }

// A tick whose state next comes back `length` ticks later.
data Recurrence { tick: Int, length: Int }

// Plays only as much of the run as it needs to.
pub fn find(network: Network, until: Tick) -> Lock? {
  origin = Player(network)
  first_lock(origin, try find_recurrence(origin, until))
}

// Returns the lock in a run that has been played already, from `origin` to `last`.
pub fn find_in_run(origin: Player, last: Player) -> Lock? {
  proved require identical(origin.network, last.network)

  first_lock(origin, try recurrence_of_last_state(origin, last))
}

fn first_lock(origin: Player, recurrence: Recurrence) -> Lock {
  var player = moved_to(origin, first_recurring_tick(origin, recurrence))
  play_loop(edit player, recurrence.length)
}

// This is Brent's method: mark a state, wait for it to come back, and double the wait each time
// that it doesn't. The wait is counted in events, since a long silence says nothing about how busy
// the ticks after it will be.
fn find_recurrence(origin: Player, until: Tick) -> Recurrence? {
  var player = copy origin, max_events = 1
  while player.now < until {
    mark = copy player
    if player.seek(mark, until, max_events) {
      return Recurrence { tick: mark.now, length: player.now - mark.now }
    }

    max_events *= 2
  }

  // The wait may have been too short to notice a late lock.
  recurrence_of_last_state(origin, player)
}

// If any state has recurred then so has the last one, so this replays the run to see whether that
// comes up twice.
fn recurrence_of_last_state(origin: Player, last: Player) -> Recurrence? {
  proved require identical(origin.network, last.network)

  var player = copy origin
  if not player.has_same_state(last) and not player.seek(last, last.now) {
    panic("a replay ends in the state that the run ended in")
  }

  tick = player.now
  if player.seek(last, last.now) { Recurrence { tick, length: player.now - tick } } else { none }
}

// Once a state recurs, so does each one after it, which allows a binary search.
fn first_recurring_tick(origin: Player, recurrence: Recurrence) -> Int {
  var behind = copy origin, ahead = moved_to(origin, recurrence.length)
  var low = 0, high = recurrence.tick
  while low < high {
    middle = low + (high - low) / 2
    early = moved_to(behind, middle)
    late = moved_to(ahead, middle + recurrence.length)
    if early.has_same_state(late) {
      high = middle
    } else {
      low = middle + 1
      behind = early
      ahead = late
    }
  }

  high
}

fn moved_to(take player: Player, tick: Tick) -> Player {
  player.skip(tick)
  player
}

// Every Lock is made here, from whole snapshots, so no mistake in the search can declare a false
// one.
fn play_loop(edit player: Player, length: Int) -> Lock {
  require length > 0

  start = player.now
  before = player.snapshot()
  beats = player.play(start + length)
  if player.snapshot() != before { panic("the search only finds states that recur") }
  Lock { start, length, beats }
}
