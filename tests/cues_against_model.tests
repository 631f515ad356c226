import pulses { Beat, Cue, Network, Player, Refusal }
import random
import ./model
import ./networks { at, clash, draw, draw_action, draw_cues }

test "cues that are given beforehand match the model after every tick" (seed: u64, cue_seed: u64) {
  (timers, links) = draw(seed)
  cues = draw_cues(cue_seed, timers)
  history = model.play(timers, links, 100, cues)
  var player = Player.with_cues(Network(timers, links), cues), beats = List<Beat>()
  for tick, state in history.states {
    beats.append(player.play(tick))
    expect player.snapshot() == state
  }

  expect beats == history.beats
}

test "cues that are given live, in any order and between any calls, match the model" (
  seed: u64,
  cue_seed: u64,
  call_seed: u64,
) {
  (timers, links) = draw(seed)
  var held = draw_cues(cue_seed, timers)
  history = model.play(timers, links, 100, held)
  var rng = random.new(call_seed), player = Player(Network(timers, links))
  rng.shuffle(edit held)
  while player.now < 100 {
    // A cue is given just in time, or earlier by chance.
    until = min(player.now + rng.below(12), 100)
    var batch = List<Cue>(), later = List<Cue>()
    for cue in held {
      if cue.tick <= until or rng.chance(0.2) { batch.push(cue) } else { later.push(cue) }
    }

    held = later
    if rng.chance(0.5) {
      player.cue_all(batch)
    } else {
      for cue in batch { player.cue(cue) }
    }

    ahead = history.beats.filter(beat => player.now < beat.tick <= until)
    match rng.below(3) {
      0 => expect player.play(until) == ahead
      1 => expect player.next_beat(until) == ahead.first()
      else => player.skip(until)
    }

    expect player.snapshot() == history.states[player.now]
  }
}

fn refusal_of(edit player: Player, cues: [Cue]) -> Refusal? {
  player.cue_all(cues) catch refusal { return refusal }
  none
}

test "a list is refused just when a cue is late or clashes, and then has no effect" (
  seed: u64,
  cue_seed: u64,
) {
  (timers, links) = draw(seed)
  var rng = random.new(cue_seed), player = Player(Network(timers, links))
  var accepted = List<Cue>(), beats = List<Beat>()
  for _ in 0..20 {
    batch = List.filled_by(rng.below(5), _ => {
      at(player.now + rng.below(6), rng.below(timers.size), draw_action(edit rng))
    })

    wrong = List.filled_by(batch.size, position => {
      cue = batch[position]
      cue.tick <= player.now or (accepted + batch[..position]).any(other => clash(cue, other))
    })

    refusal = refusal_of(edit player, batch)
    expect refusal?.position == wrong.find(true)
    if refusal is some(found) {
      expect found.cue == batch[found.position]
    } else {
      accepted.extend(batch)
    }

    beats.append(player.play(player.now + rng.below(3)))
  }

  beats.append(player.play(100))
  expect beats == model.play(timers, links, 100, accepted).beats
}
