import pulses { Beat, Network, Player, find_lock }
import ./model
import ./networks { draw }

test "jumping between events matches playing every tick, wherever it pauses" (
  seed: u64,
  pauses: List<u8>,
) {
  (timers, links) = draw(seed)
  history = model.play(timers, links, 100)
  var player = Player(Network(timers, links)), beats = List<Beat>()
  for until in pauses.map(pause => Int(pause) % 100).sorted() + [100] {
    beats.append(player.play(until))
    expect player.now == until
    expect player.snapshot() == history.states[until]
  }

  expect beats == history.beats
}

test "the lock is the first repeated state, and is found on the very tick that it closes" (
  seed: u64,
  until: u8,
) {
  (timers, links) = draw(seed)
  network = Network(timers, links)
  expected = model.first_lock(model.play(timers, links, until))
  expect find_lock(network, until) == expected
  if expected is some(lock) {
    expect find_lock(network, lock.start + lock.length) == lock
    expect find_lock(network, lock.start + lock.length - 1) is none
  }
}
