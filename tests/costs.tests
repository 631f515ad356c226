// No claim limits time or memory, so these draw networks that are large enough to show waste. A
// test measures CPU time in steps, so the limits don't depend on the machine.

import pulses { Link, Network, Timer, find_lock, max_tick, run }
import random
import tasks
import ./networks { eager, shifted_by }

// What goes on before the crowd starts.
type LeadIn = silence | firings | arrivals

// Playing up to the lock takes some 50,000 firings and pulses, which is a small part of the limit.
// Playing on for as many ticks or events again would take 200,000,000.
test "find_lock stops soon after a lock, however much busier that is than what led to it" (
  seed: u64,
  lead_in: LeadIn,
) {
  var rng = random.new(seed)
  start = rng.between(10_000, 30_000)

  // From tick `start` on, the crowd triggers itself on every tick. It's anything from a great many
  // timers with one link each to one timer with a great many.
  links_each = 10.pow(rng.between(0, 4))
  crowd = 10_000 / links_each
  var timers = List.filled(crowd, eager(start))
  var links =
    List.filled_by(10_000, index => Link { from: index % crowd, to: index % crowd, delay: 1 })

  match lead_in {
    :silence => {}
    :firings => timers.push(Timer { period: 1 })
    :arrivals => {
      // It fires at tick 1 and hears an echo on each tick, until the crowd holds it back for good.
      timers.push(shifted_by(-start, start, start - 1))
      for delay in 1..start { links.push(Link { from: crowd, to: crowd, delay }) }
      links.push(Link { from: 0, to: crowd })
    }
  }

  network = Network(timers, links)
  lock = tasks.isolated(tasks.Limits { cpu: :total(2s) }, () => find_lock(network, max_tick))
  expect lock?.start == start and lock?.length == 1
}

// There are millions of pulses in flight, but at most 20,000 firings have sent them, and few
// arrive.
test "a search for a lock costs no more for the pulses that are still in flight" (seed: u64) {
  var rng = random.new(seed)
  count = 10.pow(rng.between(0, 2))
  period = rng.between(1, 50)
  longest = period * rng.between(100, 200)

  // Pulses do nothing to these timers, so they lock once timer 0's longest link has filled.
  timers = List.filled_by(count, index => Timer { period, phase: index % period })
  var links: List<Link> = [Link { from: 0, to: 0, delay: longest }]
  for _ in 0..20_000 {
    delay = longest - rng.below(period)
    links.push(Link { from: rng.below(count), to: rng.below(count), delay })
  }

  network = Network(timers, links)
  until = longest + rng.between(0, 2 * period)
  expected = if until >= longest + period { longest } else { none }
  limits = tasks.Limits { cpu: :total(2s), memory: 32 << 20 }
  expect tasks.isolated(limits, () => run(network, until).lock)?.start == expected
  expect tasks.isolated(limits, () => find_lock(network, until))?.start == expected
}
