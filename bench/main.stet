// Times runs of networks that are large or awkward in different ways.

import pulses { Action, Cue, Link, Network, Player, Response, Timer }
import random

fn fireflies(count: Int, edit rng: random.Rng) -> List<Timer> {
  responses: List<Response> = [
    Response { from_phase: 100, shift: -5 },
    Response { from_phase: 500, shift: 20 },
  ]
  List.filled_by(count, _ => Timer {
    period: rng.between(1000, 1050),
    phase: rng.below(1000),
    responses,
  })
}

fn scattered(count: Int, links_each: Int, max_delay: Int) -> Network {
  var rng = random.new(1)
  links = List.filled_by(count * links_each, index => Link {
    from: index % count,
    to: rng.below(count),
    delay: rng.between(0, max_delay),
  })

  Network(fireflies(count, edit rng), links)
}

// The first timer triggers all the others, one after another, within a tick.
fn chain(count: Int) -> Network {
  responses: List<Response> = [Response { from_phase: 0, shift: 1000 }]
  timers =
    List.filled_by(count, index => Timer { period: if index == 0 { 10 } else { 1000 }, responses })
  Network(timers, List.filled_by(count - 1, from => Link { from, to: from + 1 }))
}

// The phases recur every other tick, so only the pulses in flight tell the states apart.
fn long_echo(delay: Int) -> Network {
  Network([Timer { period: 2 }], [Link { from: 0, to: 0, delay }])
}

fn time(name: Str, network: Network, until: pulses.Until) {
  start = Clock.monotonic()
  run = pulses.run(network, until)
  elapsed = Clock.monotonic() - start
  firings = run.beats.sum(beat => beat.timers.size)
  outcome = if run.lock is some(lock) { "locked at {lock.start}" } else { "no lock" }
  Console.print("{name}: {firings.with_commas()} firings, {outcome}, {elapsed.ms()} ms")
}

// A million cues of all kinds, one for each tick.
fn many_cues(timers: Int) -> List<Cue> {
  var rng = random.new(2)
  actions: List<Action> = [:tap, :strike, :retune(1_000_000, []), :stop, :start]
  List.filled_by(1_000_000, index => Cue {
    tick: index + 1,
    timer: rng.below(timers),
    action: actions[rng.below(5)],
  })
}

// The timers are so slow that nearly all of the time goes on the cues.
fn time_cues(timers: Int) {
  network = Network(List.filled(timers, Timer { period: 1_000_000 }), [])
  var cues = many_cues(timers), player = Player(network), rng = random.new(3)
  start = Clock.monotonic()
  for cue in cues {
    player.cue(cue)
    player.skip(cue.tick)
  }

  live = Clock.monotonic() - start
  rng.shuffle(edit cues)
  again = Clock.monotonic()
  player = Player.with_cues(network, cues)
  player.skip(cues.size)
  listed = Clock.monotonic() - again
  name = "1,000,000 cues for {timers.with_commas()} timers"
  Console.print("{name}: {live.ms()} ms live, {listed.ms()} ms as a list")
}

// They all go to one timer in one tick, where they have to be sorted by strength.
fn time_taps() {
  responses: List<Response> = [Response { from_phase: 0, shift: 7 }]
  var player = Player(Network([Timer { period: pulses.max_tick, responses }], []))
  var rng = random.new(4)
  start = Clock.monotonic()
  for _ in 0..1_000_000 {
    player.cue(Cue { tick: 1, timer: 0, action: :tap_with(rng.between(0, pulses.max_strength)) })
  }

  player.skip(1)
  Console.print("1,000,000 taps in one tick: {(Clock.monotonic() - start).ms()} ms")
}

fn main() {
  time("100 timers with 4 links each", scattered(100, 4, 300), 10_000_000)
  time("100,000 timers with 8 links each", scattered(100_000, 8, 30), 10_000)
  time("1,000 timers with 1,000 links each", scattered(1000, 1000, 0), 100_000)
  time("a chain of 1,000,000 timers", chain(1_000_000), 30)
  time("an echo of 400,000 ticks", long_echo(400_000), 1_000_000)
  time_cues(100)
  time_cues(100_000)
  time_taps()
}
