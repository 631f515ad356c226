// Eight fireflies sit in two bushes. Each sees the rest of its own bush at once, and one pair is
// linked across the gap, with a delay. They start out scattered, with different periods, and end up
// as a call and its answer.

import pulses { Beat, Link, Network, Response, Timer }

const names = "ABCDEFGH"
const bush_size = 4
const last_tick = 76

// A flash that comes early in a firefly's cycle holds it back, and a late one hurries it on.
fn firefly(period: Int, phase: Int) -> Timer {
  Timer {
    period,
    phase,
    responses: [
      Response { from_phase: 1, shift: -1 },
      Response { from_phase: 5, shift: 1 },
      Response { from_phase: 10, shift: 4 },
    ],
  }
}

fn two_bushes() -> Network {
  starts = [(13, 0), (13, 6), (14, 3), (14, 10), (14, 1), (13, 4), (13, 11), (14, 8)]
  var links: List<Link> = [Link { from: 0, to: 5, delay: 6 }, Link { from: 5, to: 0, delay: 6 }]
  for from in 0..names.size {
    for to in 0..names.size {
      if from != to and from / bush_size == to / bush_size { links.push(Link { from, to }) }
    }
  }

  Network(starts.map(((period, phase)) => firefly(period, phase)), links)
}

fn flashes(timer: Int, beats: [Beat]) -> Text {
  var cells = List.filled(last_tick, ".")
  for beat in beats {
    if beat.timers.has(timer) { cells[beat.tick - 1] = "#" }
  }

  cells.join("")
}

fn name(timer: Int) -> Text { names[timer..timer + 1] }

fn main() {
  run = pulses.run(two_bushes(), until: last_tick)
  for timer in 0..names.size { Console.print("{name(timer)} {flashes(timer, run.beats)}") }
  Console.print("Firing together: {run.groups.map(group => group.map(name).join("")).join(", ")}")
  if run.lock is some(lock) {
    Console.print("Locked from tick {lock.start}, repeating every {lock.length} ticks.")
  } else {
    Console.print("Not locked by tick {last_tick}.")
  }
}
