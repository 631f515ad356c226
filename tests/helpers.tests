// Helpers that build timers, networks and cues by hand, and read the package's answers.

import pulses {
  Action, Beat, Cue, Link, Lock, Network, Player, Response, Span, Timer, find_lock,
  find_lock_with_cues, find_span, find_span_with_cues, run, run_with_cues,
}

pub const late_nudge: List<Response> = [Response { from_phase: 5, shift: 3 }]

// Each row is the phase that it starts from, and its shift.
pub fn with_rows(period: Int, rows: [(Int, Int)]) -> Timer {
  Timer { period, responses: rows.map(((from_phase, shift)) => Response { from_phase, shift }) }
}

// A timer that gives every pulse the same response.
pub fn shifted_by(shift: Int, period: Int, phase: Int = 0) -> Timer {
  Timer { period, phase, responses: [Response { from_phase: 0, shift }] }
}

// A timer that any pulse triggers.
pub fn eager(period: Int, phase: Int = 0) -> Timer { shifted_by(period, period, phase) }

pub fn lone_timer() -> Network { Network([Timer { period: 10 }], []) }

// The first network in README.md.
pub fn two_fireflies() -> Network {
  Network(
    [
      Timer { period: 10, responses: late_nudge },
      Timer { period: 11, phase: 4, responses: late_nudge },
    ],
    [Link { from: 0, to: 1 }, Link { from: 1, to: 0, delay: 1 }],
  )
}

pub const slow_link = Link { from: 0, to: 1, delay: 5 }

// Any pulse fires either of these, so timer 1 answers timer 0 along the slow link.
pub fn leader_and_follower() -> Network {
  Network([shifted_by(100, 10), shifted_by(100, 20)], [slow_link])
}

// The leader is struck and tapped while it's stopped.
pub const pause: List<Cue> = [
  at(13, 0, :stop),
  at(17, 0, :strike),
  at(18, 0, :tap),
  at(30, 0, :start),
]

pub fn at(tick: Int, timer: Int, action: Action) -> Cue { Cue { tick, timer, action } }

// Returns the beats up to a tick, which a player and a run have to agree on.
pub fn played(network: Network, cues: [Cue], until: Int) -> List<Beat> {
  var player = Player.with_cues(network, cues)
  beats = player.play(until)
  expect run_with_cues(network, cues, until).beats == beats
  beats
}

// Pairs are shorter to write out than beats.
pub fn as_pairs(beats: [Beat]) -> List<(Int, List<Int>)> {
  beats.map(beat => (beat.tick, beat.timers))
}

pub fn ticks_of(timer: Int, beats: [Beat]) -> List<Int> {
  beats.filter(beat => beat.timers.has(timer)).map(beat => beat.tick)
}

pub fn phases(network: Network, cues: [Cue], tick: Int) -> List<Int> {
  var player = Player.with_cues(network, cues)
  player.skip(tick)
  player.snapshot().phases
}

// Returns the lock, which both searches have to agree on. They stop soon after it, so `until` can
// be far off. With no cues, this makes the calls that take none.
pub fn searched_lock(network: Network, cues: [Cue], until: Int) -> Lock? {
  (lock, span) = if cues.is_empty() {
    (find_lock(network, until), find_span(network, until))
  } else {
    (find_lock_with_cues(network, cues, until), find_span_with_cues(network, cues, until))
  }

  expect span == span_of(lock)
  lock
}

// Does the same, and a run all the way to `until` has to agree too.
pub fn agreed_lock(network: Network, cues: [Cue], until: Int) -> Lock? {
  lock = searched_lock(network, cues, until)
  outcome = if cues.is_empty() { run(network, until) } else { run_with_cues(network, cues, until) }
  expect outcome.lock == lock
  lock
}

pub fn span_of(found: Lock?) -> Span? {
  found.map(lock => Span { start: lock.start, length: lock.length })
}

// Returns the beats that a lock predicts for its first few laps.
pub fn looped(lock: Lock, laps: Int) -> List<Beat> {
  List
    .filled_by(laps, lap => lap * lock.length)
    .flat_map(later => lock.beats.map(beat => Beat { ..beat, tick: beat.tick + later }))
}
