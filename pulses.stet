// Runs networks of firefly-like timers that nudge one another when they fire.

pub module

// A live show can't afford a panic or a hang. These cover all of the package's code.
//
// A user's program may say `must not panic` too, and its release then checks our code again. That
// release fails if a `proved require` of ours calls an ordinary function that also runs, even by
// way of a spec function. So call only spec functions in a `proved require`, and write a plain
// `require` where you need an ordinary one. test/release.sh catches a slip.
must not panic
must terminate

import ./engine/beat
import ./engine/beat {
  are_the_beats, beats_after, no_timer_fires_twice, unlinked_keep_their_periods,
}
import ./engine/cue
import ./engine/flight
import ./engine/groups
import ./engine/lock as locks
import ./engine/network as networks
import ./engine/player
import ./engine/snapshot
import ./engine/timer

// The longest period, delay or run.
pub const max_tick = timer.max_tick

// The hardest tap, as a percentage of a plain one.
pub const max_strength = timer.max_strength

// Describing a network.
pub type Timer = timer.Timer
pub type Response = timer.Response
pub type Link = networks.Link
pub type Network = networks.Network
pub type Problem = networks.Problem
pub type TimerProblem = timer.TimerProblem

// Playing one.
pub type Player = player.Player
pub type Beat = beat.Beat
pub type Snapshot = snapshot.Snapshot
pub type Pulse = flight.Pulse
pub type Lock = locks.Lock
pub type Span = locks.Span

// The tick that a call goes up to. It's any Int up to `max_tick`, and one below 0 acts as 0 does.
pub type Until = timer.Until

// A tick from 0 to `max_tick`, for a program's own use. No call takes one, so give the type `Until`
// to a value that you pass on as an `until`.
pub type Tick = timer.Tick

// Cueing one from outside.
pub type Cue = cue.Cue
pub type Action = cue.Action
pub type Refusal = cue.Refusal
pub type CueProblem = cue.CueProblem

pub data Run {
  // Every firing, in order of time.
  beats: List<Beat>,
  // The timers that fire together. With a lock, these are the groups in its beats, so they hold
  // forever. Without one, they're the groups in the second half of the run, and may yet break up.
  groups: List<List<Int>>,
  lock: Lock?,
}

// Plays a network from tick 1 up to and including `until`. It keeps every beat, and a lock has its
// lap's beats as well.
pub fn run(network: Network, until: Until) -> Run {
  claim terminates
  claim is_the_run(network, [], until, result)

  run_from(Player(network), until)
}

// Runs a network with some cues, which may be in any order. A lock starts no earlier than the last
// of them, so a run that ends before that has none.
pub fn run_with_cues(network: Network, cues: [Cue], until: Until) -> Run fails Refusal {
  claim terminates
  claim succeeds == cue.are_welcome(network, 0, [], cues)
  claim if succeeds { is_the_run(network, cues, until, result) }
  claim if fails refusal { refusal.is_fair(network, 0, [], cues) }

  run_from(Player.with_cues(network, cues), until)
}

fn run_from(take origin: Player, until: Until) -> Run {
  proved require origin.now == 0
  claim is_the_run(origin.its_network(), origin.given(), until, result)

  var playing = copy origin
  beats = playing.play(until)
  lock = locks.find_in_run(origin, playing)
  second_half = beats_after(beats, until / 2)
  together = if lock is some(found) { groups_in(found.beats) } else { groups_in(second_half) }
  proof if lock is some(found) {
    groups.hold_forever(playing.its_network(), playing.given(), until, found, together)
  }

  Run { beats, groups: together, lock }
}

// Returns the network's first exact repetition, if its state has come back by tick `until`. It
// plays every event until it finds one, and keeps all the beats of a lap. Even a small network can
// have billions, so use `find_span` if you don't need them.
pub fn find_lock(network: Network, until: Until) -> Lock? {
  claim terminates
  claim locks.is_the_first_lock(network, [], until, result)

  locks.find(Player(network), until)
}

// Returns the first exact repetition that starts at or after the last cue's tick. It too plays
// every event until it finds one, and keeps a lap's beats.
pub fn find_lock_with_cues(network: Network, cues: [Cue], until: Until) -> Lock? fails Refusal {
  claim terminates
  claim succeeds == cue.are_welcome(network, 0, [], cues)
  claim if succeeds { locks.is_the_first_lock(network, cues, until, result) }
  claim if fails refusal { refusal.is_fair(network, 0, [], cues) }

  locks.find(Player.with_cues(network, cues), until)
}

// Returns just the start and length of the lock that `find_lock` would. It keeps no beats, but
// still plays every event until it finds the lock.
pub fn find_span(network: Network, until: Until) -> Span? {
  claim terminates
  claim locks.is_the_first_span(network, [], until, result)

  locks.find_span(Player(network), until)
}

// Does the same for the lock that `find_lock_with_cues` would return.
pub fn find_span_with_cues(network: Network, cues: [Cue], until: Until) -> Span? fails Refusal {
  claim terminates
  claim succeeds == cue.are_welcome(network, 0, [], cues)
  claim if succeeds { locks.is_the_first_span(network, cues, until, result) }
  claim if fails refusal { refusal.is_fair(network, 0, [], cues) }

  locks.find_span(Player.with_cues(network, cues), until)
}

// Groups the timers that fire on exactly the same ticks in these beats. A timer that fires on its
// own is a group of one, and one that doesn't fire is in none. Each group is in ascending order,
// and the groups are in order of their first timers.
pub fn groups_in(beats: [Beat]) -> List<List<Int>> {
  claim terminates
  claim groups.are_the_groups(beats, result)

  groups.find(beats)
}

// All that `run` and `run_with_cues` promise of their answer.
pub spec fn is_the_run(network: Network, cues: [Cue], until: Int, outcome: Run) -> Bool {
  (every beat in outcome.beats { 1 <= beat.tick <= until })
    and no_timer_fires_twice(outcome.beats)
    and are_the_beats(network, cues, 0, until, outcome.beats)
    and unlinked_keep_their_periods(network, cues, 0, until, outcome.beats)
    and locks.is_the_first_lock(network, cues, until, outcome.lock)
    and if outcome.lock is some(lock) {
      groups.are_the_groups(lock.beats, outcome.groups)
        and groups.never_part(network, cues, lock.start, outcome.groups)
    } else {
      groups.are_the_groups(outcome.beats.filter(beat => beat.tick > until / 2), outcome.groups)
    }
}

// A start and length that are asked for alone are those of the full search, and there are none
// just when it finds no lock.
pub proof fn spans_are_those_of_locks(network: Network, cues: [Cue], until: Until) {
  claim find_span(network, until) == find_lock(network, until).map(lock => lock.span())
  claim if find_lock_with_cues(network, cues, until) returns found {
    find_span_with_cues(network, cues, until) == found.map(lock => lock.span())
  }
}

// Two players that have accepted the same cues, in any order and at any time, have the same beats
// in any stretch, and the same snapshot at any tick.
pub proof fn cue_order_never_matters(
  a: Player,
  b: Player,
  after: Tick,
  until: Until,
  beats: [Beat],
) {
  require identical(a.its_network(), b.its_network()), is_permutation(a.given(), b.given())
  claim if are_the_beats(a.its_network(), a.given(), after, until, beats) {
    are_the_beats(b.its_network(), b.given(), after, until, beats)
  } by {
    player.same_cues_give_the_same_beats(a, b, after, until, beats)
  }

  claim if a.now == b.now { a.snapshot() == b.snapshot() } by {
    player.same_cues_give_the_same_snapshot(a, b, a.snapshot(), b.snapshot())
  }
}

// The same links in another order give the same beats, groups and lock.
pub proof fn link_order_never_matters(
  timers: List<Timer>,
  links: List<Link>,
  shuffled: List<Link>,
  until: Until,
) {
  require is_permutation(links, shuffled)

  claim if Network.new(timers, links) returns network {
    run(Network.new(timers, shuffled), until) == run(network, until)
      and find_lock(Network.new(timers, shuffled), until) == find_lock(network, until)
  }

  networks.link_order_is_forgotten(timers, links, shuffled)
}
