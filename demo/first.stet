import pulses { Link, Network, Response, Timer }

fn main() {
  // From phase 5 on, a pulse advances the cycle by 3 ticks. Before that it does nothing.
  responses: List<Response> = [Response { from_phase: 5, shift: 3 }]
  network = Network(
    [Timer { period: 10, responses }, Timer { period: 11, phase: 4, responses }],
    [Link { from: 0, to: 1 }, Link { from: 1, to: 0, delay: 1 }],
  )

  run = pulses.run(network, until: 50)
  for beat in run.beats { Console.print("tick {beat.tick}: {beat.timers}") }
  Console.print("groups: {run.groups}")
  if run.lock is some(lock) {
    Console.print("repeats every {lock.length} from {lock.start}")
  }
}
