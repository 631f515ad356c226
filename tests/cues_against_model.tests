import pulses {
  Action, Beat, Cue, Network, Player, Refusal, find_lock_with_cues, find_span_with_cues, groups_in,
  max_tick, run_with_cues,
}
import random
import ./drawing { clash, draw, draw_action, draw_cues }
import ./helpers { at, looped, span_of }
import ./model

fn refusal_of(edit player: Player, cues: [Cue]) -> Refusal? {
  player.cue_all(cues) catch refusal { return refusal }
  none
}

test "cues that are given beforehand match the model after every tick" (seed: u64, cue_seed: u64) {
  (timers, links) = draw(seed)
  cues = draw_cues(cue_seed, timers)
  history = model.play(timers, links, 100, cues)
  var player = Player.with_cues(Network(timers, links), cues), beats = List<Beat>()
  for tick, state in history.states {
    beats.append(player.play(tick))
    expect player.snapshot() == state
  }

  expect beats == history.beats
}

test "cues that are given live, in any order and between any calls, match the model" (
  seed: u64,
  cue_seed: u64,
  call_seed: u64,
) {
  (timers, links) = draw(seed)
  var held = draw_cues(cue_seed, timers)
  history = model.play(timers, links, 100, held)
  var rng = random.new(call_seed), player = Player(Network(timers, links))
  rng.shuffle(edit held)
  while player.now < 100 {
    // A cue is given just in time, or earlier by chance.
    until = min(player.now + rng.below(12), 100)
    var batch = List<Cue>(), later = List<Cue>()
    for cue in held {
      if cue.tick <= until or rng.chance(0.2) { batch.push(cue) } else { later.push(cue) }
    }

    held = later
    if rng.chance(0.5) {
      player.cue_all(batch)
    } else {
      for cue in batch { player.cue(cue) }
    }

    ahead = history.beats.filter(beat => player.now < beat.tick <= until)
    match rng.below(3) {
      0 => expect player.play(until) == ahead
      1 => expect player.next_beat(until) == ahead.first()
      else => player.skip(until)
    }

    expect player.snapshot() == history.states[player.now]
  }
}

test "taps that crowd into one tick match the model, in any order" (seed: u64, tap_seed: u64) {
  (timers, links) = draw(seed)
  var rng = random.new(tap_seed)
  var cues = List.filled_by(8 * timers.size, _ => {
    action: Action = if rng.chance(0.3) { :tap } else { :tap_with(rng.between(0, 250)) }
    at(3 * rng.between(1, 3), rng.below(timers.size), action)
  })

  history = model.play(timers, links, 10, cues)
  rng.shuffle(edit cues)
  var player = Player.with_cues(Network(timers, links), cues)
  for tick, state in history.states {
    player.skip(tick)
    expect player.snapshot() == state
  }
}

test "a list is refused just when a cue is late or clashes, and then has no effect" (
  seed: u64,
  cue_seed: u64,
) {
  (timers, links) = draw(seed)
  var rng = random.new(cue_seed), player = Player(Network(timers, links))
  var accepted = List<Cue>(), beats = List<Beat>()
  for _ in 0..20 {
    batch = List.filled_by(rng.below(5), _ => {
      at(player.now + rng.below(6), rng.below(timers.size), draw_action(edit rng))
    })

    wrong = List.filled_by(batch.size, position => {
      cue = batch[position]
      cue.tick <= player.now or (accepted + batch[..position]).any(other => clash(cue, other))
    })

    refusal = refusal_of(edit player, batch)
    expect refusal?.position == wrong.find(true)
    if refusal is some(found) {
      expect found.cue == batch[found.position]
    } else {
      accepted.extend(batch)
    }

    beats.append(player.play(player.now + rng.below(3)))
  }

  beats.append(player.play(100))
  expect beats == model.play(timers, links, 100, accepted).beats
}

test "a cued run has the model's beats, lock and groups, whatever the order of its cues" (
  seed: u64,
  cue_seed: u64,
  until: u8,
) {
  (timers, links) = draw(seed)
  network = Network(timers, links)
  var cues = draw_cues(cue_seed, timers), rng = random.new(seed)
  history = model.play(timers, links, until, cues)
  expected = model.first_lock(history, cues)
  rng.shuffle(edit cues)
  result = run_with_cues(network, cues, until)
  expect result.beats == history.beats and result.lock == expected
  expect find_lock_with_cues(network, cues, until) == expected
  expect find_span_with_cues(network, cues, until) == span_of(expected)

  grouped = expected?.beats else history.beats.filter(beat => beat.tick > until / 2)
  expect result.groups == groups_in(grouped)
}

test "a cued lock is found on the very tick that it closes, and predicts all that follows" (
  seed: u64,
  cue_seed: u64,
) {
  (timers, links) = draw(seed)
  network = Network(timers, links)
  cues = draw_cues(cue_seed, timers)
  lock = find_lock_with_cues(network, cues, 150) else return
  end = lock.start + lock.length
  expect find_lock_with_cues(network, cues, max_tick) == lock
  expect find_lock_with_cues(network, cues, end) == lock
    and run_with_cues(network, cues, end).lock == lock
  expect find_lock_with_cues(network, cues, end - 1) is none

  later = model.play(timers, links, lock.start + 3 * lock.length, cues).beats
  expect later.filter(beat => beat.tick > lock.start) == looped(lock, 3)
}

test "the drawn cues lead to plenty of locks that are silent, at the last cue and later" {
  var silent = 0, at_last_cue = 0, later = 0
  for seed in 0..300 {
    (timers, links) = draw(u64(seed))
    cues = draw_cues(u64(seed + 300), timers)
    lock = find_lock_with_cues(Network(timers, links), cues, 150) else continue
    if lock.beats.is_empty() { silent += 1 }
    if lock.start == cues.map(cue => cue.tick).max() { at_last_cue += 1 } else { later += 1 }
  }

  expect silent >= 15 and at_last_cue >= 30 and later >= 30
}
