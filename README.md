# pulses

Fireflies fall into step because each one adjusts its own timing when it sees another flash. This Stet package plays networks of timers that do the same, so that lights or drums can find a common beat without a conductor. You describe the timers and the links between them. It tells you when each one fires, which of them fire together, and whether the pattern has begun to repeat.

## Run a network

Time is counted in whole steps called **ticks**, and it's up to you how long a tick lasts. Each **timer** counts ticks, and its count is its **phase**. When the phase reaches the timer's **period**, the timer fires and starts again from 0.

A timer that fires sends a **pulse** along each of its **links**, which may take some ticks to arrive. The receiver has a **table** of responses, which says how far a pulse advances its phase or holds it back.

Add the package to your program with `stet add PATH/TO/THIS/FOLDER local/pulses`, put this in src/main.stet, and run it with `stet run src/main.stet`. To try it from this folder instead, run `stet run demo/first.stet`.

```stet
import local/pulses { Link, Network, Response, Timer }

fn main() {
  // From phase 5 on, a pulse advances the cycle by 3 ticks. Before that it does nothing.
  responses: List<Response> = [Response { from_phase: 5, shift: 3 }]
  network = Network(
    [Timer { period: 10, responses }, Timer { period: 11, phase: 4, responses }],
    [Link { from: 0, to: 1 }, Link { from: 1, to: 0, delay: 1 }],
  )

  run = pulses.run(network, until: 50)
  for beat in run.beats { Console.print("tick {beat.tick}: {beat.timers}") }
  Console.print("groups: {run.groups}")
  if run.lock is some(lock) {
    Console.print("repeats every {lock.length} from {lock.start}")
  }
}
```
```text
tick 7: [1]
tick 8: [0]
tick 18: [0, 1]
tick 28: [0, 1]
tick 38: [0, 1]
tick 48: [0, 1]
groups: [[0, 1]]
repeats every 10 from 18
```

Timers are numbered from 0, in the order that you list them. These two have different periods, but from tick 18 on they fire together. `run` returns three things:

- The **beats** are the ticks at which any timer fired, each with the timers that did.
- The **groups** are the timers that fire on exactly the same ticks.
- There's a **lock** if the network has come back to a state that it was in before, with the same phases and the same pulses on their way. It then repeats one stretch of beats, called a **lap**, forever.

For a larger example, run `stet run demo/main.stet` from this folder. It shows two bushes of fireflies settling into a call and its answer. Each row is a firefly, each column is a tick, and `#` is a flash.

```text
A ............#.........#..........#...........#...........#...........#......
B ...#........#.........#..........#...........#...........#...........#......
C ........#.............#..........#...........#...........#...........#......
D ...#........#.........#..........#...........#...........#...........#......
E .............#.............#...........#...........#...........#...........#
F ......#.........#..........#...........#...........#...........#...........#
G .#...........#.............#...........#...........#...........#...........#
H .#...........#.............#...........#...........#...........#...........#
Firing together: ABCD, EFGH
Locked from tick 40, repeating every 12 ticks.
```

## Play it live

A `Player` moves through a network as far as you ask, and keeps no history, so it suits a show that doesn't end. A **cue** lets a visitor or a drummer join in. It names a tick, a timer and one of these actions:

| Action | What it does |
|-|-|
| `:tap` | The timer receives one pulse, as from a link. |
| `:tap_with(strength)` | The timer receives a softer or a harder tap. |
| `:strike` | The timer fires, whatever its phase and table. |
| `:retune(period, responses)` | The timer has this period and table from that tick on, and keeps its place in its cycle. |
| `:stop` | The timer's phase stands still, and it doesn't fire. |
| `:start` | A stopped timer goes on from its phase. |

You can give cues in any order, beforehand or while it plays. A cue that can't be carried out is refused, and the show goes on. This is demo/live.stet:

```stet
import local/pulses { Cue, Link, Network, Player, Response, Timer }

fn play_to(edit player: Player, until: pulses.Until) {
  for beat in player.play(until) { Console.print("tick {beat.tick}: {beat.timers}") }
}

fn main() {
  // Any pulse fires either of these, so timer 1 answers timer 0 after 5 ticks.
  responses: List<Response> = [Response { from_phase: 0, shift: 100 }]
  network = Network(
    [Timer { period: 10, responses }, Timer { period: 20, responses }],
    [Link { from: 0, to: 1, delay: 5 }],
  )

  // A change of tempo is planned from the start.
  var player =
    Player.with_cues(network, [Cue { tick: 21, timer: 0, action: :retune(8, responses) }])
  play_to(edit player, 16)

  // The drummer taps along, and drops a voice.
  player.cue(Cue { tick: player.now + 1, timer: 0, action: :tap })
  player.cue(Cue { tick: 26, timer: 1, action: :stop })
  play_to(edit player, 40)

  // This one comes too late, and the show goes on without it.
  player.cue(Cue { tick: 40, timer: 1, action: :start }) catch refusal {
    Console.print("refused {refusal}")
  }

  frame = player.snapshot()
  Console.print("phases {frame.phases}, periods {frame.periods}, stopped {frame.stopped}")
}
```
```text
tick 10: [0]
tick 15: [1]
tick 17: [0]
tick 22: [1]
tick 26: [0]
tick 34: [0]
refused cue 0, for timer 1 at tick 40: the player has already reached that tick
phases [6, 3], periods [8, 20], stopped [false, true]
```

A copy of a player has the same cues waiting, and then plays and takes new cues on its own.

To move one beat at a time, call `next_beat`, and in a live show always give it an `until`. Without one, a player with nothing left to fire moves to the last tick there is, and any more cues are too late.

## Tap softly or hard

A tap's **strength** is a whole percentage from 0 to 1,000 (`max_strength`), and a plain `:tap` has 100. It scales the shift that the timer's table gives. This is demo/accents.stet:

```stet
import local/pulses { Cue, Network, Player, Response, Timer }

fn main() {
  // A plain tap advances this timer by 5 ticks.
  timer = Timer { period: 20, responses: [Response { from_phase: 0, shift: 5 }] }
  var player = Player(Network([timer], []))

  // A ghost note advances it by 2, and an accent by 15.
  player.cue(Cue { tick: 3, timer: 0, action: :tap_with(50) })
  player.cue(Cue { tick: 20, timer: 0, action: :tap_with(300) })
  Console.print("fires at {player.play(50).map(beat => beat.tick)}")

  player.cue(Cue { tick: 51, timer: 0, action: :tap_with(1001) }) catch refusal {
    Console.print("refused {refusal}")
  }
}
```
```text
fires at [18, 23, 43]
refused cue 0, for timer 0 at tick 51: its strength must be from 0 to 1000
```

**To lead a band, tap every voice.** Hard taps on one voice can split it from its band, because the pulses that it passes on are no harder than usual. Say that eight timers have a period of 500, and each is linked to all the others with no delay. A pulse holds them back by 2 from phase 1, and advances them by 10 from phase 250. If you tap just one of them at strength 1,000 every 480 ticks, it fires 100 times in 48,000 ticks, in a group of its own, while the other seven fire 97 times. If you tap all eight like that, they fire 100 times as one group.

## Calls

| Call | What it does |
|-|-|
| `Network(timers, links)` | Checks them, and fails with a `Problem` that says what's wrong. |
| `run(network, until)` | Plays ticks 1 to `until`, and returns the `beats`, the `groups` and any `lock`. |
| `find_lock(network, until)` | Plays until it finds a lock, and returns just that, with all the beats of its lap. |
| `find_span(network, until)` | Makes the same search, and returns a `Span`, which is just the lock's `start` and `length`. |
| `run_with_cues(network, cues, until)`, `find_lock_with_cues(network, cues, until)`, `find_span_with_cues(network, cues, until)` | Do the same with a list of cues, or fail with a `Refusal`. |
| `groups_in(beats)` | Returns the groups in any beats that you choose. They may have gaps, overlap or be out of order. |
| `Player(network)` | Starts a player at tick 0. Its `now` is the last tick that it has played. |
| `Player.with_cues(network, cues)` | Does the same with cues waiting, or fails with a `Refusal`. |
| `player.cue(cue)`, `player.cue_all(cues)` | Accept more cues for ticks after `now`, or fail with a `Refusal`. |
| `player.next_beat(until)` | Moves to the next beat and returns it. If there isn't one by `until`, it moves there and returns none. |
| `player.play(until)`, `player.skip(until)` | Move up to a tick, with or without returning the beats on the way. A tick that has passed does nothing. |
| `player.snapshot()` | Returns each timer's phase, its present period and whether it's stopped, and the pulses in flight, such as for drawing a frame. |

## What's proved, and what's only tested

Stet's prover checks claims for every input, where a test tries only some. In short, the beats, groups and locks are proved to be right, while speed, memory and messages are only tested. To check it all yourself, run `stet prove --thorough` and then `stet test --thorough --scripts`.

The proofs compare the package with engine/rules.stet, which states "The rules in full" below, one tick at a time. That file shares only its types and the limit `max_tick` with the code that plays.

### Proved

These hold for every network and any accepted cues. What's said of `run`, `find_lock` and `find_span` also goes for their versions with cues.

About playing:
- `run`, `play` and `next_beat` return exactly the firings that the rules give, in order. So timers can't set one another off in a circle that nothing started.
- Every pulse arrives once and on time. It does what its receiver's table says, unless that timer is stopped or has already reached its period in that tick.
- No timer fires twice in one tick.
- A running timer that no link leads to keeps its exact period between its own cues.
- `play` and `skip` stop at the tick that you give, and `next_beat` stops there or at the next firing. None of them goes back.
- After any mix of calls, a snapshot has exactly the phases, periods, stopped timers and pulses in flight at `now`.
- A network is accepted exactly when its timers and links are valid, and it keeps them all.
- The same links in any order give the same network, and so the same beats, groups and lock.
- No call panics or loops forever.

About locks and groups:
- `run` and `find_lock` return a lock exactly when all phases and pulses in flight have recurred between the last cue's tick and `until`.
- From the last cue's tick on, no repetition starts earlier than the lock or is shorter.
- A lock's beats are the firings of one lap. Every later lap has the same ones, unless more cues are given.
- `find_span` returns exactly that lock's start and length, and none just when there's no lock.
- In any beats, each timer that fires is in one group, with just the timers that fire on the same ticks.
- With a lock, `run` gives the groups in the lock's beats, and they stay together from then on. Without one, it gives the groups in the run's second half.

About cues:
- The same accepted cues give the same beats and snapshots, in any order, and whether beforehand or live.
- A list is accepted exactly when each cue is valid, is after the player's tick and clashes with none. Otherwise the refusal names the first that's wrong, and the player is unchanged.
- A player holds only the cues that it hasn't played.
- A stopped timer never fires, and only a retune changes its phase.
- A running timer that's struck fires.
- A retune leaves a timer the same share of the way through its cycle, to within one tick, for any two periods.

About taps:
- A tap shifts its timer exactly as "Taps" says below, for any table. A tick's taps go hardest first, and before its pulses from links.
- A tap that would fire a running timer with no help still fires it, whatever taps share its tick.
- Giving plain taps a strength of 100 changes no firing or phase, and a tap of strength 0 moves nothing.
- However hard the taps, each phase in a snapshot is at least 0 and less than its period.
- One harder tap never moves a timer less than a softer one would from the same phase, or the opposite way. That doesn't hold for several taps together, since a harder one can leave the next in a different row.

The proofs don't limit time or memory, so a program can still run out of either. Nor do they cover the check that `until` is at most `max_tick`, which is in your program. "Limits" has more on both.

### Only tested

- Tests check that engine/rules.stet says what this page does. They compare the package with examples worked by hand, and with a second model, tests/model.tests, which plays every tick and remembers every state.
- They check that this page's four programs print what it shows.
- They check which `Problem` a bad network fails with, which `problem` a refusal gives, and how each is worded.
- They check the order of the pulses in a snapshot.
- They check that a program which says `must not panic` can be released with any of the calls. demo/every_call.stet is one.
- They check that long silences, delays and chains of triggers are quick.
- They check that a search stops soon after a lock, and isn't slowed by stopped timers or by pulses that are still in flight.
- They check that `find_span`'s memory doesn't grow with the lap.
- They check that a cue's cost doesn't grow with the show's age, or in step with the timers, the waiting cues or the other taps in its tick.

The times in "Limits" are measured by hand.

## The rules in full

### Timers and links

- A timer's phase starts at `phase`, and grows by one each tick. Nothing fires at tick 0.
- A pulse arrives `delay` ticks after its firing. With no delay it arrives in the same tick, and can set off a chain of triggers.
- A link goes one way, and may lead back to its sender. A link that's given twice carries two pulses.
- Each row of a table is a `Response`, which covers the phases from its `from_phase` up to the next row's. So rows go in rising order.
- A pulse adds its row's `shift` to the phase, and does nothing before the first row.
- A pulse that brings a timer to its period fires it at once, with nothing carried over. Holding back stops at phase 0.

### The order within a tick

1. Retunes, stops and starts come first.
2. The phases of running timers grow, so a tick's first tap or pulse finds a phase of 1 or more.
3. Strikes arrive.
4. Taps arrive, the hardest first, in whatever order you gave them. So a ghost note can't cancel an accent.
5. Pulses from links arrive.

Taps and pulses apply one after another, and each looks up the phase that the last one left. Once a timer reaches its period, it ignores any more in that tick.

### Locks

- A run has locked if all phases and pulses in flight after tick `start + length` are as they were after tick `start`. The lock has the earliest such start, the shortest length and the `beats` between them.
- Locked doesn't mean in unison. Unlinked timers with periods 4 and 6 lock with a length of 12.
- A lock starts no earlier than the last cue's tick, even if that cue does nothing. So a run that ends before then has no lock, which can change its groups too.
- If every timer is stopped, the network locks once its pulses have landed. That lock has a length of 1, no beats and no groups.

### Groups

- `run` looks for groups in the lock's beats, or if there's no lock, in the second half of the run.
- Without a lock, the groups are only a guess. Timers that met once by chance can be in one, and timers that fell into step late aren't.
- A timer that fires on its own is a group of one, and a silent one is in none.

### Taps

- A tap looks up its row in the timer's present table. Two taps are two pulses.
- Its shift is the row's shift times its strength, divided by 100 and rounded toward zero, which is exact for any shift. So at strength 50, +5 becomes +2, -3 becomes -1 and +1 becomes 0.
- It then acts as any pulse does. However hard it is, it does nothing before the first row.
- Pulses from links have no strength, even when a hard tap set them off.
- A tap of strength 0 moves nothing, but it's still a cue that a lock has to wait for.

### Strikes, retunes and stops

- A struck timer sends its pulses as usual, and can set off a chain.
- A retune takes the timer's phase after the tick before, multiplies it by the new period, divides it by the old one and rounds down. So the same period leaves the phase alone, and a much shorter one can merge phases that were close.
- Two equal retunes in one tick act as one.
- Pulses, taps and strikes that reach a stopped timer are lost. The pulses that it has sent still arrive, and it can be retuned.
- Starting a running timer, or stopping a stopped one, does nothing.

### Refusals

A `Refusal` has the `cue`, its `position` in your list and the `problem`. None of a refused list is kept. A cue is refused in these cases:

- Its timer isn't in the network.
- Its tick isn't from 1 to `max_tick`, or the player has already reached it.
- Its strength isn't from 0 to `max_strength`, which gives `:bad_strength`.
- It's a retune with a period or a table that a new timer would be refused for.
- It clashes with another cue for the same timer and tick, which is waiting or in the same list. A stop clashes with a start, and a retune with a different retune.

## Limits

Periods, delays and runs can be up to 10^18 ticks, which is `max_tick`, the last tick there is.

Each `until` has the type `Until`, which is any Int up to `max_tick`. Your program checks that as it makes the call, and panics if it's more, so use `Until.of(n)` on a number from outside. One below 0 acts just as 0 does. A player then stays where it is, a run has no beats, groups or lock, and a search finds no lock, though cues are still checked.

**Playing takes time for each event.** An event is a firing, the arrival of a pulse or a cue, and the package jumps over the ticks between them. In bench/main.stet, a `run` of a million firings takes about 1 s with 100 timers and 400 links, and 5 s with 100,000 timers and 800,000 links. No call jumps over the laps of a lock, not even `skip`. One timer with a period of 997 takes about 20 s to skip to tick 10^12, so count a show's ticks from its own start.

**A search plays every event until it finds a lock,** including those before the last cue, and only `until` limits its work. It plays them a few times over, or some dozens of times if they come in a burst before a very long silence. Four unlinked timers with periods near 1,000 lock after 10^12 ticks, and playing that far takes minutes.

**Beats take memory,** at some 60 bytes each. `run` keeps every beat, and both it and `find_lock` keep all those of a lock's lap, with or without cues. For unlinked periods 251, 250, 249 and 247 a lap takes 3.8 GB, and for periods near 1,000 it takes hundreds of gigabytes. `find_span` and `find_span_with_cues` keep no beats, so for the periods near 250 they need about 1 MB, and 6 s.

**Cues are cheap.** A player forgets those that it has played, so a cue's cost doesn't grow with the show's age. It grows only with the logarithm of the timers and the cues that are waiting. Giving and playing a million takes about 0.2 s one at a time, and 1 s as one shuffled list. A million taps of mixed strengths in one tick take about 0.1 s.
