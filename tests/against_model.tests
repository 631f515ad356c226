import pulses { Beat, Network, Player }
import ./model
import ./networks { draw }

test "jumping between events matches playing every tick, wherever it pauses" (
  seed: u64,
  pauses: List<u8>,
) {
  (timers, links) = draw(seed)
  history = model.play(timers, links, 100)
  var player = Player(Network(timers, links)), beats = List<Beat>()
  for until in pauses.map(pause => Int(pause) % 100).sorted() + [100] {
    beats.append(player.play(until))
    expect player.now == until
    expect player.snapshot() == history.states[until]
  }

  expect beats == history.beats
}
