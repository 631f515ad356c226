// Makes each of the package's calls, on values that the prover can't foresee. test/release.sh has
// to be able to release it.

must not panic

import pulses { Cue, Link, Network, Player, Response, Timer, Until }

fn main() {
  [word] = Env.args() else return
  number = word.to_int() else return
  until = Until.of(number) else return
  responses: List<Response> = [Response { from_phase: 0, shift: number }]
  network = Network([Timer { period: 4, responses }], [Link { from: 0, to: 0, delay: number }])
  cue = Cue { tick: number, timer: 0, action: :tap_with(number) }

  run = pulses.run(network, until)
  Console.print("{run.groups} {pulses.groups_in(run.beats)}")
  Console.print("{pulses.run_with_cues(network, [cue], until).groups}")
  Console.print("{pulses.find_lock(network, until) is none}")
  Console.print("{pulses.find_lock_with_cues(network, [cue], until) is none}")
  Console.print("{pulses.find_span(network, until) is none}")
  Console.print("{pulses.find_span_with_cues(network, [cue], until) is none}")

  var player = Player(copy network)
  player.cue(cue)
  player.cue_all([cue])
  Console.print("{player.next_beat(until) is none} {player.play(until).size}")
  player = Player.with_cues(network, [cue])
  player.skip(until)
  Console.print("{player.now} {player.snapshot().phases} {player.next_beat() is none}")
}
