import pulses { Cue, Network, Player, Response, Timer }

fn main() {
  // A plain tap advances this timer by 5 ticks.
  timer = Timer { period: 20, responses: [Response { from_phase: 0, shift: 5 }] }
  var player = Player(Network([timer], []))

  // A ghost note advances it by 2, and an accent by 15.
  player.cue(Cue { tick: 3, timer: 0, action: :tap_with(50) })
  player.cue(Cue { tick: 20, timer: 0, action: :tap_with(300) })
  Console.print("fires at {player.play(50).map(beat => beat.tick)}")

  player.cue(Cue { tick: 51, timer: 0, action: :tap_with(1001) }) catch refusal {
    Console.print("refused {refusal}")
  }
}
