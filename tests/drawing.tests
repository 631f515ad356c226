// Helpers that draw random networks and cues for the generated tests.

import pulses { Action, Cue, Link, Response, Timer }
import random
import ./helpers { at }

// Draws a network that's small enough for its events to collide often, and for most runs to lock.
// It may have repeated links, links from a timer to itself, and delays of several periods.
pub fn draw(seed: u64) -> (List<Timer>, List<Link>) {
  var rng = random.new(seed)
  count = rng.between(1, 6)
  longest_period = rng.between(2, 14)
  longest_delay = [0, 2, 5, 25][rng.below(4)]
  timers = List.filled_by(count, _ => draw_timer(edit rng, longest_period))
  links = List.filled_by(rng.below(3 * count), _ => Link {
    from: rng.below(count),
    to: rng.below(count),
    delay: rng.between(0, longest_delay),
  })

  (timers, links)
}

fn draw_timer(edit rng: random.Rng, longest_period: Int) -> Timer {
  period = rng.between(1, longest_period)
  var responses = List<Response>()
  for from_phase in 0..period {
    if rng.chance(0.4) {
      responses.push(Response { from_phase, shift: rng.between(-period, period) })
    }
  }

  Timer { period, phase: rng.below(period), responses }
}

// Draws cues for up to tick 60, in no order. They're often crowded into a few ticks, and may
// repeat, but none clash.
pub fn draw_cues(seed: u64, timers: [Timer]) -> List<Cue> {
  var rng = random.new(seed)
  first = rng.between(1, 20)
  last = first + [1, 8, 40][rng.below(3)]
  var cues = List<Cue>()
  for _ in 0..rng.below(16) {
    cue = at(rng.between(first, last), rng.below(timers.size), draw_action(edit rng))
    if not cues.any(other => clash(cue, other)) { cues.push(cue) }
    if rng.chance(0.1) { cues.push(cues[rng.below(cues.size)]) }
  }

  cues
}

pub fn draw_action(edit rng: random.Rng) -> Action {
  match rng.below(14) {
    0..=2 => :tap
    3 => :strike
    4 | 5 => :stop
    6 | 7 => :start
    8..=10 => :tap_with(rng.between(0, 200))
    11 => :tap_with([0, 100, 1000, rng.between(0, 1000)][rng.below(4)])
    else => {
      timer = draw_timer(edit rng, 12)
      :retune(timer.period, timer.responses)
    }
  }
}

pub fn clash(a: Cue, b: Cue) -> Bool {
  a.tick == b.tick and a.timer == b.timer and match (a.action, b.action) {
    (:retune(_, _), :retune(_, _)) => a.action != b.action
    (:stop, :start) | (:start, :stop) => true
    else => false
  }
}
