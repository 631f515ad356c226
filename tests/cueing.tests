import pulses { Link, Network, Player, Span, Timer, max_tick }
import ./helpers {
  agreed_lock, as_pairs, at, leader_and_follower, lone_timer, pause, played, shifted_by, span_of,
  ticks_of,
}

test "a strike is an ordinary firing, and happens once in its tick" {
  links = [Link { from: 0, to: 1 }, Link { from: 1, to: 0 }]
  network = Network([shifted_by(100, 10), shifted_by(100, 12)], links)
  cues = [at(4, 1, :strike), at(4, 1, :strike), at(14, 0, :strike)]
  expect as_pairs(played(network, cues, 30)) == [(4, [0, 1]), (14, [0, 1]), (24, [0, 1])]
  expect span_of(agreed_lock(network, cues, 30)) == Span { start: 14, length: 10 }
}

test "cues can be given live, and don't reach a copy that was made before" {
  var player = Player(leader_and_follower())
  player.cue(at(30, 0, :start))
  var beats = player.play(12), earlier = copy player
  player.cue(at(13, 0, :stop))
  beats.append(player.play(16))
  player.cue(at(18, 0, :tap))
  player.cue(at(17, 0, :strike))
  beats.append(player.play(70))
  expect beats == played(leader_and_follower(), pause, 70)
  expect ticks_of(0, earlier.play(30)) == [20, 30]
}

test "a cue can be for the first tick or the last" {
  network = Network([Timer { period: max_tick }], [])
  expect ticks_of(0, played(network, [at(max_tick, 0, :strike), at(1, 0, :strike)], max_tick))
    == [1, max_tick]
}

test "a copy has the waiting cues, and takes new ones on its own" {
  var player = Player.with_cues(lone_timer(), [at(3, 0, :strike)]), other = copy player
  other.cue(at(5, 0, :strike))
  player.cue(at(6, 0, :strike))
  expect other.play(9).map(beat => beat.tick) == [3, 5]
  expect player.play(9).map(beat => beat.tick) == [3, 6]
}
