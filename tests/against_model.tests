import pulses { Beat, Link, Network, Player, Response, Timer, find_lock, max_tick, run }
import random
import ./drawing { draw }
import ./helpers { agreed_lock, looped, ticks_of }
import ./model

type Call = play | skip | next_beat

// A step aims a little way ahead of the player, or behind it, which may be below 0.
type Reach = Int where -3 <= it <= 20
type Steps = List<(Call, Reach)> where it.size <= 20

fn slowed(timer: Timer, scale: Int) -> Timer {
  responses = timer.responses.map(row => Response {
    from_phase: row.from_phase * scale,
    shift: row.shift * scale,
  })

  Timer { period: timer.period * scale, phase: timer.phase * scale, responses }
}

test "jumping between events matches playing every tick, wherever it pauses" (
  seed: u64,
  pauses: List<u8>,
) {
  (timers, links) = draw(seed)
  history = model.play(timers, links, 100)
  var player = Player(Network(timers, links)), beats = List<Beat>()
  for until in pauses.map(pause => Int(pause) % 100).sorted() + [100] {
    beats.append(player.play(until))
    expect player.now == until
    expect player.snapshot() == history.states[until]
  }

  expect beats == history.beats
}

test "any mix of play, skip and next_beat stays with the model" (seed: u64, steps: Steps) {
  (timers, links) = draw(seed)
  history = model.play(timers, links, 20 * steps.size)
  var player = Player(Network(timers, links))
  for (call, reach) in steps {
    until = player.now + reach
    ahead = history.beats.filter(beat => player.now < beat.tick <= until)
    var expected_now = max(player.now, until)
    match call {
      :play => expect player.play(until) == ahead
      :skip => player.skip(until)
      :next_beat => {
        expect player.next_beat(until) == ahead.first()
        if ahead.first() is some(beat) { expected_now = beat.tick }
      }
    }

    expect player.now == expected_now
    expect player.snapshot() == history.states[expected_now]
  }
}

test "the lock is the first repeated state, and is found on the very tick that it closes" (
  seed: u64,
  until: u8,
) {
  (timers, links) = draw(seed)
  network = Network(timers, links)
  expected = model.first_lock(model.play(timers, links, until))
  expect agreed_lock(network, [], until) == expected
  if expected is some(lock) {
    expect agreed_lock(network, [], lock.start + lock.length) == lock
    expect agreed_lock(network, [], lock.start + lock.length - 1) is none
  }
}

test "timers share a group exactly when they share their ticks" (seed: u64, until: u8) {
  (timers, links) = draw(seed)
  result = run(Network(timers, links), until)

  // A lock's groups have to hold long after the run has ended.
  (after, last) = if result.lock is some(lock) {
    (lock.start, 400)
  } else {
    (Int(until) / 2, Int(until))
  }

  beats = model.play(timers, links, last).beats.filter(beat => beat.tick > after)
  for a in 0..timers.size {
    ticks = ticks_of(a, beats)
    fellows = List.filled_by(timers.size, b => b).filter(b => ticks_of(b, beats) == ticks)
    groups = result.groups.filter(group => group.has(a))
    if ticks.is_empty() { expect groups == [] } else { expect groups == [fellows] }
  }

  expect result.groups.is_sorted()
}

test "looping a lock's beats predicts all that follows" (seed: u64) {
  (timers, links) = draw(seed)
  lock = find_lock(Network(timers, links), 100) else return
  later = model.play(timers, links, lock.start + 3 * lock.length).beats
  expect later.filter(beat => beat.tick > lock.start) == looped(lock, 3)
}

test "shuffling the links changes nothing in a run" (seed: u64, shuffle_seed: u64, until: u8) {
  (timers, links) = draw(seed)
  var rng = random.new(shuffle_seed), shuffled = copy links
  rng.shuffle(edit shuffled)
  result = run(Network(timers, shuffled), until)
  expect result == run(Network(timers, links), until)
  expect result.beats == model.play(timers, links, until).beats
}

test "a network that's slowed down to fill the longest run plays the same pattern" (seed: u64) {
  until = each(25, 100)
  scale = max_tick / until
  (timers, links) = draw(seed)
  history = model.play(timers, links, until)
  slow_links = links.map(link => Link { ..link, delay: link.delay * scale })
  result = run(Network(timers.map(timer => slowed(timer, scale)), slow_links), max_tick)
  expect result.beats == history.beats.map(beat => Beat { ..beat, tick: beat.tick * scale })
  expect result.lock.map(lock => (lock.start, lock.length))
    == model.first_lock(history).map(lock => (lock.start * scale, lock.length * scale))
}

test "the drawn networks include plenty that lock at once, lock later and don't lock" {
  starts = List.filled_by(300, seed => {
    (timers, links) = draw(u64(seed))
    find_lock(Network(timers, links), 100)?.start
  })

  expect starts.count(start => start == 0) >= 30
  expect starts.count(start => start is some(tick) and tick > 0) >= 30
  expect starts.count(start => start is none) >= 30
}
