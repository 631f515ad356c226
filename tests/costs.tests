// No claim limits time or memory, so these draw networks that are large enough to show waste. A
// test measures CPU time in steps, so the limits don't depend on the machine.

import pulses {
  Action, Link, Network, Player, Span, Timer, find_lock, find_lock_with_cues, find_span,
  find_span_with_cues, max_tick, run,
}
import random
import tasks
import ./drawing { draw, draw_cues }
import ./helpers { at, eager, shifted_by }
import ./model

// What goes on before the crowd starts.
type LeadIn = silence | firings | arrivals

fn each_in_turn(tick: Int) -> Action {
  match tick % 5 {
    0 => :tap
    1 => :strike
    2 => :retune(1 + tick % 9, [])
    3 => :stop
    else => :start
  }
}

// Playing up to the lock takes some 50,000 firings and pulses, which is a small part of the limit.
// Playing on for as many ticks or events again would take 200,000,000.
test "find_lock stops soon after a lock, however much busier that is than what led to it" (
  seed: u64,
  lead_in: LeadIn,
) {
  var rng = random.new(seed)
  start = rng.between(10_000, 30_000)

  // From tick `start` on, the crowd triggers itself on every tick. It's anything from a great many
  // timers with one link each to one timer with a great many.
  links_each = 10.pow(rng.between(0, 4))
  crowd = 10_000 / links_each
  var timers = List.filled(crowd, eager(start))
  var links =
    List.filled_by(10_000, index => Link { from: index % crowd, to: index % crowd, delay: 1 })

  match lead_in {
    :silence => {}
    :firings => timers.push(Timer { period: 1 })
    :arrivals => {
      // It fires at tick 1 and hears an echo on each tick, until the crowd holds it back for good.
      timers.push(shifted_by(-start, start, start - 1))
      for delay in 1..start { links.push(Link { from: crowd, to: crowd, delay }) }
      links.push(Link { from: 0, to: crowd })
    }
  }

  network = Network(timers, links)
  lock = tasks.isolated(tasks.Limits { cpu: :total(2s) }, () => find_lock(network, max_tick))
  expect lock?.start == start and lock?.length == 1
}

// There are millions of pulses in flight, but at most 20,000 firings have sent them, and few
// arrive.
test "a search for a lock costs no more for the pulses that are still in flight" (seed: u64) {
  var rng = random.new(seed)
  count = 10.pow(rng.between(0, 2))
  period = rng.between(1, 50)
  longest = period * rng.between(100, 200)

  // Pulses do nothing to these timers, so they lock once timer 0's longest link has filled.
  timers = List.filled_by(count, index => Timer { period, phase: index % period })
  var links: List<Link> = [Link { from: 0, to: 0, delay: longest }]
  for _ in 0..20_000 {
    delay = longest - rng.below(period)
    links.push(Link { from: rng.below(count), to: rng.below(count), delay })
  }

  network = Network(timers, links)
  until = longest + rng.between(0, 2 * period)
  expected = if until >= longest + period { longest } else { none }
  limits = tasks.Limits { cpu: :total(2s), memory: 32 << 20 }
  expect tasks.isolated(limits, () => run(network, until).lock)?.start == expected
  expect tasks.isolated(limits, () => find_lock(network, until))?.start == expected
}

test "a run with millions of pulses in flight fits in the memory that playing it does" {
  // Each of 300 timers reaches all of them, 100 periods later.
  timers = List.filled_by(300, index => Timer { period: 100, phase: index % 100 })
  links = List.filled_by(90_000, at => Link { from: at / 300, to: at % 300, delay: 10_000 })
  network = Network(timers, links)
  limits = tasks.Limits { memory: 64 << 20 }
  expect tasks.isolated(limits, () => run(network, 10_099).lock) is none
  expect tasks.isolated(limits, () => run(network, 10_100).lock)?.start == 10_000
}

// The lap has 84,390 beats, which would take some 5 MB.
test "a long lap's start and length take little memory" {
  network = Network([31, 30, 29, 23].map(period => Timer { period }), [])
  expect tasks.isolated(tasks.Limits { memory: 1 << 20 }, () => find_span(network, max_tick))
    == Span { start: 0, length: 620_310 }
}

// Two more timers stretch any lock's lap to 5,000 beats or so, which would take some 300 KB.
test "asking for a lock's start and length takes no more memory for a long lap" (
  seed: u64,
  cue_seed: u64?,
) {
  (timers, links) = draw(seed)
  cues = if cue_seed is some(drawn) { draw_cues(drawn, timers) } else { [] }
  short = model.first_lock(model.play(timers, links, 100, cues), cues) else return
  length = Int(5000).round_up(short.length)
  network = Network(timers + [Timer { period: 1 }, Timer { period: length }], links)
  found = tasks.isolated(tasks.Limits { memory: 64 << 10 }, () => {
    if cues.is_empty() {
      find_span(network, max_tick)
    } else {
      find_span_with_cues(network, cues, max_tick)
    }
  })

  expect found == Span { start: short.start, length }
}

test "a long show forgets the cues that it has played" {
  reached = tasks.isolated(tasks.Limits { cpu: :total(5s), memory: 1 << 20 }, () => {
    var player = Player(Network([eager(10)], []))
    for tick in 1..100_000 {
      player.cue(at(tick, 0, each_in_turn(tick)))
      player.skip(tick)
    }

    player.now
  })

  expect reached == 99_999
}

// Visiting each timer or each waiting cue for each cue would take 900,000,000 steps or more.
test "a cue costs no more for the other timers, or for the cues that are waiting" {
  count = 30_000
  network = Network(List.filled(count, eager(max_tick)), [])
  beats = tasks.isolated(tasks.Limits { cpu: :total(2s) }, () => {
    var player = Player(network), played = 0
    for _ in 0..count { player.cue(at(max_tick, 0, :tap)) }
    for timer in 0..count { player.cue(at(max_tick - timer, timer, :stop)) }
    for tick in 1..count {
      player.cue(at(tick, tick, each_in_turn(tick)))
      played += player.play(tick).size
      if tick % 5 == 2 { player.cue(at(tick + 1, tick, :stop)) }
    }

    played
  })

  expect beats > count / 5
}

// Putting each tap in its place as it's given would take some 2,500,000,000 steps.
test "a tap costs little more for the others in its tick" {
  count = 100_000
  network = Network([shifted_by(100, max_tick)], [])
  phases = tasks.isolated(tasks.Limits { cpu: :total(1s) }, () => {
    var player = Player(network)
    for index in 0..count { player.cue(at(1, 0, :tap_with(1 + index % 1000))) }
    player.skip(1)
    player.snapshot().phases
  })

  expect phases == [1 + count / 1000 * 500_500]
}

// The stopped timers' phases always match, so comparing them after each of the 60,000 firings would
// take 1,200,000,000 steps.
test "a search for a lock costs no more for the timers that are stopped" {
  count = 20_000
  timers = List.filled(count, Timer { period: 5 }) + [Timer { period: 2 }, Timer { period: 60_001 }]
  cues = List.filled_by(count, timer => at(1, timer, :stop))
  network = Network(timers, [])
  limits = tasks.Limits { cpu: :total(2s) }
  lock = tasks.isolated(limits, () => find_lock_with_cues(network, cues, max_tick))
  expect lock?.start == 1 and lock?.length == 120_002
}

// Here all the phases match on each lap, and only the pulses in flight differ.
test "stopped timers don't slow the search while a long link fills" {
  count = 20_000
  timers = List.filled(count + 1, Timer { period: 2 })
  cues = List.filled_by(count, timer => at(1, timer, :stop))
  network = Network(timers, [Link { from: count, to: 0, delay: 40_000 }])
  limits = tasks.Limits { cpu: :total(2s) }
  lock = tasks.isolated(limits, () => find_lock_with_cues(network, cues, max_tick))
  expect lock?.start == 40_000 and lock?.length == 2
}

test "silence before a far cue takes no time" {
  network = Network([Timer { period: 10 }], [])
  cues = [at(14, 0, :stop), at(max_tick - 20, 0, :start)]
  lock = tasks.isolated(
    tasks.Limits { cpu: :total(10ms) },
    () => find_lock_with_cues(network, cues, max_tick),
  )
  expect lock?.start == max_tick - 20 and lock?.length == 10
}

// Keeping the room for the cues in each copy would take hundreds of megabytes.
test "copies of a player don't pay for a long list of cues that it has played" {
  cues = List.filled_by(30_000, index => at(index + 1, 0, :tap)) + [at(max_tick, 0, :stop)]
  var player = Player.with_cues(Network([Timer { period: max_tick }], []), cues)
  player.skip(30_000)
  expect tasks.isolated(tasks.Limits { memory: 4 << 20 }, () => List.filled(1000, player).size)
    == 1000
}
