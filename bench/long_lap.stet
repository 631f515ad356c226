// Finds a lap of 62 million beats, which would take 3.8 GB to keep. test/long_lap.sh runs it.

import pulses { Network, Span, Timer, find_span, max_tick }
import tasks

fn main() -> u8 {
  network = Network([251, 250, 249, 247].map(period => Timer { period }), [])
  found = tasks.isolated(tasks.Limits { memory: 1 << 20 }, () => find_span(network, max_tick))
  if found == (Span { start: 0, length: 3_859_313_250 }) { return 0 }
  Log.line("the lock's start or length is wrong")
  1
}
