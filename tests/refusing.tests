import pulses {
  Beat, Network, Player, Refusal, Response, Timer, find_lock_with_cues, find_span_with_cues,
  max_strength, max_tick, run_with_cues,
}
import ./helpers { at, late_nudge, lone_timer, played, shifted_by, ticks_of }

test "a cue needs one of the network's timers, and a tick in range" {
  expect Player.with_cues(lone_timer(), [at(1, each(-1, 1), :tap)]) fails Refusal {
    problem: :unknown_timer,
    ..,
  }

  tick = each(Int.min_value(), 0, max_tick + 1, Int.max_value())
  expect Player.with_cues(lone_timer(), [at(tick, 0, :tap)]) fails Refusal {
    problem: :bad_tick,
    ..,
  }
}

test "a retune is refused for whatever a new timer would be" {
  expect Player.with_cues(lone_timer(), [
    at(1, 0, :retune(each(-1, 0, max_tick + 1), [])),
  ]) fails Refusal { problem: :bad_retune(:bad_period), .. }
  rows = [1, each(0, 1, 4)].map(from_phase => Response { from_phase, shift: 1 })
  expect Player.with_cues(lone_timer(), [at(1, 0, :retune(4, rows))]) fails Refusal {
    problem: :bad_retune(:bad_response(1)),
    ..,
  }
}

test "a strength that's out of range is refused, and the show goes on" {
  network = Network([shifted_by(5, 20)], [])
  var player = Player(network)
  player.skip(2)
  expect player.cue(at(3, 0, :tap_with(-1))) fails Refusal { problem: :bad_strength, .. }
  expect player.cue_all([at(3, 0, :tap_with(50)), at(4, 0, :tap_with(1001))]) fails Refusal {
    position: 1,
    problem: :bad_strength,
    ..,
  }

  player.cue(at(5, 0, :tap_with(100)))
  expect player.play(40).map(beat => beat.tick) == [15, 35]
  expect ticks_of(0, played(network, [at(5, 0, :tap)], 40)) == [15, 35]
}

test "two retunes clash only if they differ, for one timer in one tick" {
  first = at(5, 0, :retune(8, []))
  var player = Player.with_cues(Network([Timer { period: 10 }; 2], []), [first, first])
  expect player.cue(at(5, 0, each(:retune(9, []), :retune(8, late_nudge)))) fails Refusal {
    problem: :clashing_retunes,
    ..,
  }

  player.cue_all([first, at(6, 0, :retune(9, [])), at(5, 1, :retune(7, []))])
  expect player.play(10) == [Beat { tick: 9, timers: [1] }, Beat { tick: 10, timers: [0] }]
}

test "a run or a search refuses a wrong cue, even one after its end" {
  cues = [at(50, 0, :stop), at(50, 0, :start)]
  expect run_with_cues(lone_timer(), cues, 5) fails Refusal { position: 1, .. }
  expect find_lock_with_cues(lone_timer(), cues, 5) fails Refusal { position: 1, .. }
  expect find_span_with_cues(lone_timer(), cues, 5) fails Refusal { position: 1, .. }
}

test "a run or a search refuses a bad strength, even for a stopped timer" {
  strength = each(Int.min_value(), -1, max_strength + 1, Int.max_value())
  cues = [at(1, 0, :stop), at(2, 0, :tap_with(strength))]
  expect run_with_cues(lone_timer(), cues, 5) fails Refusal {
    position: 1,
    problem: :bad_strength,
    ..,
  }

  expect find_lock_with_cues(lone_timer(), cues, 5) fails Refusal {
    position: 1,
    problem: :bad_strength,
    ..,
  }
}

test "a cue's timer is checked first, then its tick, what it holds, and any clash" {
  var player = Player.with_cues(lone_timer(), [at(20, 0, :retune(8, []))])
  player.skip(12)
  expect player.cue(at(0, 1, :tap_with(2000))) fails Refusal { problem: :unknown_timer, .. }
  expect player.cue(at(0, 0, :tap_with(2000))) fails Refusal { problem: :bad_tick, .. }
  expect player.cue(at(12, 0, :tap_with(2000))) fails Refusal { problem: :too_late, .. }
  expect player.cue(at(13, 0, :tap_with(2000))) fails Refusal { problem: :bad_strength, .. }
  expect player.cue(at(20, 0, :retune(0, []))) fails Refusal {
    problem: :bad_retune(:bad_period),
    ..,
  }

  // This table does nothing, but it isn't the waiting retune's.
  idle: List<Response> = [Response { from_phase: 0, shift: 0 }]
  expect player.cue(at(20, 0, :retune(8, idle))) fails Refusal { problem: :clashing_retunes, .. }
  expect ticks_of(0, player.play(40)) == [20, 28, 36]
}

test "a refused list names its first wrong cue, and none of it is kept" {
  var player = Player(lone_timer())
  player.skip(12)
  expect player.cue_all([
    at(13, 0, :strike),
    at(each(1, 12), 0, :tap),
    at(14, 7, :tap),
  ]) fails Refusal { position: 1, problem: :too_late, .. }
  expect player.next_beat() == Beat { tick: 20, timers: [0] }
}

test "refused cues leave a player as it was" {
  var player = Player.with_cues(lone_timer(), [at(25, 0, :stop)])
  player.skip(12)
  expect player.cue(at(12, 0, :tap)) fails Refusal { problem: :too_late, .. }
  expect player.cue(at(13, 1, :tap)) fails Refusal { problem: :unknown_timer, .. }
  expect player.cue(at(13, 0, :retune(0, []))) fails Refusal {
    problem: :bad_retune(:bad_period),
    ..,
  }

  expect player.cue(at(13, 0, :retune(4, [Response { from_phase: 4, shift: 1 }]))) fails Refusal {
    problem: :bad_retune(:bad_response(0)),
    ..,
  }

  expect player.cue(at(25, 0, :start)) fails Refusal { problem: :stop_and_start, .. }
  expect player.cue_all([
    at(15, 0, :strike),
    at(16, 0, :retune(5, [])),
    at(16, 0, :retune(6, [])),
  ]) fails Refusal { position: 2, problem: :clashing_retunes, .. }
  player.cue(at(25, 0, :stop))
  expect player.play(100) == [Beat { tick: 20, timers: [0] }]
}

test "a refusal says which cue is wrong and why" {
  expect "{Refusal { position: 2, cue: at(12, 0, :tap), problem: :too_late }}"
    == "cue 2, for timer 0 at tick 12: the player has already reached that tick"
  expect "{Refusal { position: 1, cue: at(4, 0, :tap_with(1001)), problem: :bad_strength }}"
    == "cue 1, for timer 0 at tick 4: its strength must be from 0 to 1000"
}
