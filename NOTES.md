# Notes

## Rules that must always hold
1. Whatever the cues, no timer fires twice in one tick.
2. The order in which links were declared never matters.
3. An unlinked timer keeps its exact period between its own cues.
4. A pattern is declared locked exactly when all phases and pulses in flight have recurred, from the last cue's tick on. The lock's beats are the firings of its first lap, and of every later lap unless more cues are given. A search for just the start and length gives those of the same lock, or none if there's no lock, and takes no more memory for the beats in a lap.
5. Jumping between events, whether by playing or by skipping, gives the same firings and leaves the same state as playing every tick would.
6. Two timers are in one group only if they fire on exactly the same ticks.
7. Every pulse that's sent arrives once, and on time. One that reaches a stopped timer is lost there.
8. No call panics or hangs, and a program that says `must not panic` can be released with the package.
9. Only the cues that were accepted decide the beats and snapshots. It doesn't matter in what order they're given, or whether beforehand or live, and a refused list changes nothing.
10. Giving and playing a cue takes no longer as a show grows old, and doesn't visit every timer. A player forgets the cues that it has played.
11. A tap of strength 100 does exactly what a plain tap does. However hard a tap is, the timer's phase stays inside its cycle. A tap that would fire a timer by itself still fires it, whatever softer taps share its tick.
12. A retune leaves a timer the same share of the way through its cycle, to within one tick.
13. Wherever a call is given a tick to go up to, one below 0 acts just as 0 does.

## Other rules
- A network with no timers is refused, whatever its links.
- Of several mistakes in a network, the first timer's is reported. Links come after timers, by sender, delay and receiver, and a link's timers are checked before its delay.
- A cue's timer is checked first, then its tick, its strength or its period and table, and any clash. Of two cues that clash, the later is reported.
- A run or a search checks all of its cues, even those after `until`. A bad strength is refused even for a timer that's stopped, where the tap would be lost.
- Two retunes differ unless their periods and rows are equal, even if their tables would do the same.
- A snapshot lists pulses by how soon they arrive, and then by sender, delay and receiver.
- In a search for a lock, pulses in flight count as the same only if their links have the same sender, receiver and delay, and they have as long to go. Those on their way to a stopped timer count too.
