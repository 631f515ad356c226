// The limits of `until`, the tick that a call goes up to.

import pulses {
  Network, Player, Refusal, Run, Tick, Timer, Until, find_lock, find_lock_with_cues, find_span,
  find_span_with_cues, max_tick, run, run_with_cues,
}
import ./drawing { draw, draw_cues }
import ./helpers { at }

type Negative = Int where it < 0

test "a tick to go up to can't be after the last, and a Tick can't be below 0 either" {
  expect Until.of(max_tick) == max_tick and Until.of(max_tick + 1) is none
  expect Tick.of(each(-1, max_tick + 1)) is none
}

test "a tick below 0 does nothing, like any other that has passed" {
  network = Network([Timer { period: 10 }], [])
  until = each(-1, Int.min_value())
  var player = Player(network)
  expect player.play(until) == []
  player.skip(until)
  expect player.next_beat(until) is none and player.now == 0
  expect player.play(25).map(beat => beat.tick) == [10, 20]
  expect player.play(until) == [] and player.now == 25 and player.snapshot().phases == [5]

  expect run(network, until) == Run { beats: [], groups: [], lock: none }
  expect find_lock(network, until) is none
  expect run_with_cues(network, [at(1, 1, :tap)], until) fails Refusal {
    problem: :unknown_timer,
    ..,
  }
}

test "every call takes any tick below 0 as it takes 0" (
  seed: u64,
  cue_seed: u64,
  now: u8,
  until: Negative,
) {
  (timers, links) = draw(seed)
  network = Network(timers, links)
  cues = draw_cues(cue_seed, timers)
  expect run(network, until) == run(network, 0)
  expect run_with_cues(network, cues, until) == run_with_cues(network, cues, 0)
  expect find_lock(network, until) is none and find_lock_with_cues(network, cues, until) is none
  expect find_span(network, until) is none and find_span_with_cues(network, cues, until) is none

  wrong = cues + [at(1, timers.size, :tap)]
  refusal = Refusal { position: cues.size, cue: wrong[cues.size], problem: :unknown_timer }
  expect run_with_cues(network, wrong, until) fails found and found == refusal
  expect find_lock_with_cues(network, wrong, until) fails found and found == refusal
  expect find_span_with_cues(network, wrong, until) fails found and found == refusal

  var player = Player.with_cues(network, cues)
  player.skip(now)
  var untouched = copy player
  player.skip(until)
  expect player.play(until) == [] and player.next_beat(until) is none
  expect player.now == now and player.snapshot() == untouched.snapshot()
  expect player.play(300) == untouched.play(300)
}
