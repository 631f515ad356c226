import pulses { Cue, Link, Network, Player, Response, Timer }

fn play_to(edit player: Player, until: pulses.Until) {
  for beat in player.play(until) { Console.print("tick {beat.tick}: {beat.timers}") }
}

fn main() {
  // Any pulse fires either of these, so timer 1 answers timer 0 after 5 ticks.
  responses: List<Response> = [Response { from_phase: 0, shift: 100 }]
  network = Network(
    [Timer { period: 10, responses }, Timer { period: 20, responses }],
    [Link { from: 0, to: 1, delay: 5 }],
  )

  // A change of tempo is planned from the start.
  var player =
    Player.with_cues(network, [Cue { tick: 21, timer: 0, action: :retune(8, responses) }])
  play_to(edit player, 16)

  // The drummer taps along, and drops a voice.
  player.cue(Cue { tick: player.now + 1, timer: 0, action: :tap })
  player.cue(Cue { tick: 26, timer: 1, action: :stop })
  play_to(edit player, 40)

  // This one comes too late, and the show goes on without it.
  player.cue(Cue { tick: 40, timer: 1, action: :start }) catch refusal {
    Console.print("refused {refusal}")
  }

  frame = player.snapshot()
  Console.print("phases {frame.phases}, periods {frame.periods}, stopped {frame.stopped}")
}
