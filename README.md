# pulses

A Stet package that runs networks of firefly-like timers, which nudge one another when they fire. Lights or drums can use it to find a common beat without a conductor. It jumps from one event to the next in whole ticks, and returns the firings, the groups that fire together and any exact repetition. Cues let a visitor or a drummer join in while it plays.

Add it to a program with `stet add PATH/TO/THIS/FOLDER local/pulses`.

```stet
import local/pulses { Link, Network, Response, Timer }

fn main() {
  // From phase 5 on, a pulse advances the cycle by 3 ticks. Before that it does nothing.
  responses: List<Response> = [Response { from_phase: 5, shift: 3 }]
  network = Network(
    [Timer { period: 10, responses }, Timer { period: 11, phase: 4, responses }],
    [Link { from: 0, to: 1 }, Link { from: 1, to: 0, delay: 1 }],
  )

  run = pulses.run(network, until: 50)
  for beat in run.beats { Console.print("tick {beat.tick}: {beat.timers}") }
  Console.print("groups: {run.groups}")
  if run.lock is some(lock) { Console.print("repeats every {lock.length} from {lock.start}") }
}
```
```text
tick 7: [1]
tick 8: [0]
tick 18: [0, 1]
tick 28: [0, 1]
tick 38: [0, 1]
tick 48: [0, 1]
groups: [[0, 1]]
repeats every 10 from 18
```

demo/main.stet is a program to start from. It shows two bushes of fireflies settling into a call and its answer:

```text
A ............#.........#..........#...........#...........#...........#......
B ...#........#.........#..........#...........#...........#...........#......
C ........#.............#..........#...........#...........#...........#......
D ...#........#.........#..........#...........#...........#...........#......
E .............#.............#...........#...........#...........#...........#
F ......#.........#..........#...........#...........#...........#...........#
G .#...........#.............#...........#...........#...........#...........#
H .#...........#.............#...........#...........#...........#...........#
Firing together: ABCD, EFGH
Locked from tick 40, repeating every 12 ticks.
```

## Calls

| Call | What it does |
|-|-|
| `Network(timers, links)` | Checks them, and fails with a `Problem` that says what's wrong. Timers go by their positions in the list. |
| `run(network, until)` | Plays ticks 1 to `until`, and returns the `beats`, the `groups` and any `lock`. |
| `find_lock(network, until)` | Plays every event until it finds a lock, and returns just that, with all the beats of its lap. |
| `find_span(network, until)` | Makes the same search, and returns a `Span`, which is just the lock's `start` and `length`. It keeps no beats. |
| `run_with_cues(network, cues, until)`, `find_lock_with_cues(network, cues, until)`, `find_span_with_cues(network, cues, until)` | Do the same with a list of cues, or fail with a `Refusal`. |
| `groups_in(beats)` | Returns the groups in any beats that you choose. They may have gaps, overlap or be out of order. |
| `Player(network)` | Starts at tick 0, for live use. It keeps no history, and its `now` is the last tick played. |
| `Player.with_cues(network, cues)` | Does the same with cues waiting, or fails with a `Refusal`. |
| `player.cue(cue)`, `player.cue_all(cues)` | Accept more cues for ticks after `now`, or fail with a `Refusal`. |
| `player.next_beat(until)` | Moves to the next firing, or if there isn't one by `until`, moves to `until` and returns none. Left out, `until` is the last tick there is. |
| `player.play(until)`, `player.skip(until)` | Move up to a tick, with or without returning the beats on the way. A tick that has passed does nothing. |
| `player.snapshot()` | Returns each timer's phase, its present period and whether it's stopped, and the pulses in flight, such as for drawing a frame. |

An `until` below 0 acts just as 0 does. A player stays where it is, a run has no beats, groups or lock, and a search finds no lock. Cues are still checked.

## How a network behaves

- **Timers.** A phase starts at `phase` and grows by one each tick. When it reaches `period`, the timer fires and goes back to 0. Nothing fires at tick 0.
- **Links.** A firing sends a pulse along each of the timer's links, which arrives `delay` ticks later. With no delay it arrives in the same tick, and can set off a chain of triggers. A link goes one way, and may lead back to its sender. A link that's given twice carries two pulses.
- **Tables.** Each `Response` covers the phases from its `from_phase` up to the next row's, so rows go in rising order. A pulse adds that row's `shift` to the phase, and does nothing before the first row. Reaching the period fires the timer at once, with nothing carried over. Holding back stops at phase 0. A phase grows before that tick's pulses arrive, so the first of them finds it at 1 or more.
- **Ties.** Pulses that arrive together apply one after another, and each looks up the phase that the last one left. Once a timer reaches its period, it ignores the rest of that tick's pulses.
- **Locks.** A run has locked if all phases and pulses in flight after tick `start + length` are as they were after tick `start`. The lock has the earliest such start from the last cue on, the shortest length and the `beats` between them, which then loop forever. Locked doesn't mean in unison: unlinked timers with periods 4 and 6 lock with a length of 12.
- **Groups.** A group is the timers that fire on exactly the same ticks. `run` looks at the lock's beats, or if there's no lock, at the second half of the run. Those groups are only a guess: timers that met once by chance can be in one, and timers that fell into step late aren't. A timer that fires on its own is a group of one, and a silent one is in none.

## Cues

A `Cue` names a tick from 1 to 10^18, a timer and one of these actions:

| Action | What it does |
|-|-|
| `:tap` | The timer receives one pulse, as from a link. Two taps are two pulses. |
| `:tap_with(strength)` | A soft or hard tap, whose shift is that percentage of a plain one's. See "Strengths". |
| `:strike` | The timer fires, whatever its phase and table. It sends its pulses as usual, and can set off a chain. |
| `:retune(period, responses)` | The timer has this period and table from that tick on. It keeps its place in its cycle: its phase after the tick before is multiplied by the new period, divided by the old one and rounded down. So the same period leaves the phase alone, and two equal retunes in one tick act as one. |
| `:stop` | The timer's phase stands still. It doesn't fire, and pulses, taps and strikes that reach it are lost. Pulses that it has sent still arrive, and it can be retuned. |
| `:start` | A stopped timer goes on from its phase. Starting a running timer, or stopping a stopped one, does nothing. |

In a tick, retunes, stops and starts come first. Then phases grow, and then come strikes, taps and pulses from links, in that order. This is demo/live.stet:

```stet
import local/pulses { Cue, Link, Network, Player, Response, Timer }

fn play_to(edit player: Player, until: pulses.Until) {
  for beat in player.play(until) { Console.print("tick {beat.tick}: {beat.timers}") }
}

fn main() {
  // Any pulse fires either of these, so timer 1 answers timer 0 after 5 ticks.
  responses: List<Response> = [Response { from_phase: 0, shift: 100 }]
  network = Network(
    [Timer { period: 10, responses }, Timer { period: 20, responses }],
    [Link { from: 0, to: 1, delay: 5 }],
  )

  // A change of tempo is planned from the start.
  var player =
    Player.with_cues(network, [Cue { tick: 21, timer: 0, action: :retune(8, responses) }])
  play_to(edit player, 16)

  // The drummer taps along, and drops a voice.
  player.cue(Cue { tick: player.now + 1, timer: 0, action: :tap })
  player.cue(Cue { tick: 26, timer: 1, action: :stop })
  play_to(edit player, 40)

  // This one comes too late, and the show goes on without it.
  player.cue(Cue { tick: 40, timer: 1, action: :start }) catch refusal {
    Console.print("refused {refusal}")
  }

  frame = player.snapshot()
  Console.print("phases {frame.phases}, periods {frame.periods}, stopped {frame.stopped}")
}
```
```text
tick 10: [0]
tick 15: [1]
tick 17: [0]
tick 22: [1]
tick 26: [0]
tick 34: [0]
refused cue 0, for timer 1 at tick 40: the player has already reached that tick
phases [6, 3], periods [8, 20], stopped [false, true]
```

- **Order.** Cues can be given in any order, beforehand or live. A copy of a player has its waiting cues, and takes new ones on its own.
- **Refusals.** A `Refusal` has the `cue`, its `position` in your list and the `problem`. That's an unknown timer, a tick that's out of range or that the player has reached, a strength that's out of range, a period or table that a new timer would be refused for, or a clash. A stop clashes with a start, and a retune with a different retune, for one timer in one tick, counting cues that are waiting. None of a refused list is kept.
- **Locks.** A lock starts no earlier than the last cue's tick, even if that cue does nothing, so a run that ends before then has none. If every timer is stopped, the network locks once its pulses have landed, with a length of 1, no beats and no groups.
- **In a live show, give `next_beat` an `until`.** Without one, a player with nothing left to fire moves to the last tick, and any more cues are too late.

## Strengths

`:tap_with(strength)` says how hard a tap is, as a whole percentage from 0 to 1,000 (`max_strength`). Any other is refused with `:bad_strength`. A plain `:tap` has 100. This is demo/accents.stet:

```stet
import local/pulses { Cue, Network, Player, Response, Timer }

fn main() {
  // A plain tap advances this timer by 5 ticks.
  timer = Timer { period: 20, responses: [Response { from_phase: 0, shift: 5 }] }
  var player = Player(Network([timer], []))

  // A ghost note advances it by 2, and an accent by 15.
  player.cue(Cue { tick: 3, timer: 0, action: :tap_with(50) })
  player.cue(Cue { tick: 20, timer: 0, action: :tap_with(300) })
  Console.print("fires at {player.play(50).map(beat => beat.tick)}")

  player.cue(Cue { tick: 51, timer: 0, action: :tap_with(1001) }) catch refusal {
    Console.print("refused {refusal}")
  }
}
```
```text
fires at [18, 23, 43]
refused cue 0, for timer 0 at tick 51: its strength must be from 0 to 1000
```

- **Shift.** A tap looks up its row in the timer's present table. Its shift is the row's shift times its strength, divided by 100 and rounded toward zero, which is exact for any shift. So at strength 50, +5 becomes +2, -3 becomes -1 and +1 becomes 0.
- **Then it acts as any pulse does.** Reaching the period fires the timer, with nothing carried over, and holding back stops at phase 0. However hard it is, it does nothing before the first row, and is lost on a stopped timer.
- **Taps that share a timer and a tick go hardest first,** in whatever order you gave them. So a tap that would fire the timer by itself still does, and a ghost note can't cancel an accent. Each looks up the phase that the last one left, and once the timer reaches its period it ignores the rest. They all come before that tick's pulses from links.
- **Pulses from links have no strength,** even when a hard tap set them off.
- **A tap of strength 0 moves nothing,** but it's still a cue, so a lock starts no earlier than its tick.

## Limits

Periods, delays and runs can be up to 10^18 ticks (`max_tick`). The cost of playing depends on the firings, pulses and cues, and not on the ticks between them. Looking for a lock plays them a few times more, or some dozens of times if they come in a burst before a very long silence. In bench/main.stet, a `run` of a million firings takes about 1 s with 100 timers and 400 links, and 5 s with 100,000 timers and 800,000 links. `run` keeps every beat, so use a `Player` for a show that doesn't end.

- A cue's cost doesn't grow with the show's age, and grows only with the logarithm of the timers and the cues that are waiting. A player forgets the cues that it has played. Giving and playing a million takes about 0.2 s one at a time, and 1 s as one shuffled list. A million taps of mixed strengths in one tick take about 0.1 s.
- `skip` plays every event, and doesn't jump over the laps of a lock. One timer with a period of 997 takes about 20 s to skip to tick 10^12, so count a show's ticks from its own start. A search for a lock likewise plays every event before the last cue.
- **A search plays every event until it finds a lock,** and has no limit on its work but `until`. Four unlinked timers with periods near 1,000 lock after 10^12 ticks, and with a far `until` it plays all of them, which takes minutes.
- **`run`, `find_lock` and their versions with cues keep all the beats of a lock's lap,** at some 60 bytes each. For unlinked periods 251, 250, 249 and 247 that's 3.8 GB, and for periods near 1,000 it's hundreds of gigabytes. `find_span` and `find_span_with_cues` keep none, so their memory doesn't grow with the lap. For the periods near 250 they need about 1 MB, and 6 s.
- `until` has to be an `Until`, which is any Int up to `max_tick`. Your program checks that as it makes the call, and panics if it's more, so use `Until.of(n)` on a number from outside.
- A program that says `must not panic` can be released with any of the calls. demo/every_call.stet is one.

## What's proved, and what's tested

engine/rules.stet states "How a network behaves" and what cues do, one tick at a time, and shares only its types and the limit `max_tick` with the player. The following are proved for every network, any accepted cues and every run. What's said of `run`, `find_lock` and `find_span` also goes for their versions with cues.

- **Firings.** `run`, `play` and `next_beat` return exactly the firings that those rules give, in order. So every pulse arrives once and on time, and does what its receiver's table says, unless that timer is stopped or has already reached its period in that tick. Timers can't set one another off in a circle that nothing started.
- **No timer fires twice in one tick.**
- **An unlinked timer keeps its exact period.** If no link leads to a running timer, only its own cues can change when it fires.
- **Cues.** A stopped timer never fires, and only a retune changes its phase. A running timer that's struck fires. A retune leaves a timer the same share of the way through its cycle, to within one tick, for any two periods. The same accepted cues give the same beats and snapshots, in any order, and whether beforehand or live. A player holds only the cues that it hasn't played.
- **Strengths.** A tap shifts its timer exactly as "Strengths" says, for any table. A tick's taps go hardest first, and before its pulses from links. A tap that would fire a running timer with no help from other taps or pulses still fires it, whatever taps share its tick. Giving plain taps a strength of 100 changes no firing or phase. However hard the taps, each phase in a snapshot is at least 0 and less than its period. A tap of strength 0 moves nothing.
- **One harder tap never moves a timer less,** or the opposite way, than a softer one would from the same phase. That doesn't hold for several taps together, since a harder one can leave the next in a different row.
- **Refusals.** A list is accepted exactly when each cue is valid, is after the player's tick and clashes with none. Otherwise the refusal names the first that's wrong, and the player is unchanged.
- **Players.** `play` and `skip` stop at the tick that you give. `next_beat` stops at the next firing, or at that tick if it comes first. None of them goes back. After any mix of them, a snapshot has exactly the phases, periods, stopped timers and pulses in flight at `now`.
- **Locks.** `run` and `find_lock` return a lock exactly when all phases and pulses in flight have recurred between the last cue's tick and `until`. No repetition from the last cue's tick on starts earlier or is shorter. The lock's beats are the firings of one lap, and unless more cues are given, every later lap has the same ones. `find_span` returns exactly the start and length of that lock, and none just when there's no lock.
- **Groups.** For any beats, each timer that fires is in one group, with just the timers that fire on the same ticks. With a lock, `run` gives the groups in its beats, and they stay together from then on. Without one, it gives the groups in the run's second half, which may part later.
- **Networks.** One is accepted exactly when its timers and links are valid, and keeps them all. The same links in any order then give the same network, and so the same beats, groups and lock.
- **No call panics or loops forever.**

Where the proofs stop:
- They don't limit time or memory, and a program can still run out of either. A call has to play each event up to `until`, which takes very long for a busy network and a far tick, even once it has locked. So does a search if there's no early lock.
- The check that `until` is at most `max_tick` is in your program, so its panic isn't covered.

Only tested:
- That engine/rules.stet says what this page does. The package is compared with a second model, tests/model.tests, which plays every tick and remembers every state, and with examples worked by hand.
- Which `Problem` a bad network fails with, which `problem` a refusal gives, and their wording.
- The order of the pulses in a snapshot.
- That a program which says `must not panic` can be released.
- That long silences, delays and chains of triggers are quick, that `find_lock` stops soon after a lock, and that pulses still in flight don't add to the cost of finding one. That `find_span`'s memory doesn't grow with the lap. That a cue's cost doesn't grow with the show's age or in step with the timers, the waiting cues or the other taps in its tick, and that stopped timers don't slow the search for a lock. The times above are measured by hand.
