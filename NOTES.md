# Notes

## Open questions
None.

## Rules that must always hold
1. Whatever the cues, no timer fires twice in one tick.
2. The order in which links were declared never matters.
3. An unlinked timer keeps its exact period between its own cues.
4. A pattern is declared locked only when all phases and pulses in flight have recurred, from the last cue's tick on.
5. A repetition that a run reaches from its last cue's tick on is never missed.
6. Jumping between events gives the same firings as playing every tick would.
7. Two timers are in one group only if they fire on exactly the same ticks.
8. Every pulse that's sent arrives once, and on time. One that reaches a stopped timer is lost there.
9. A lock's beats are the firings of its first lap, and of every lap after it, unless more cues are given.
10. Skipping leaves a player just where playing would.
11. No call panics or hangs, and a program that says `must not panic` can be released with the package.
12. The same accepted cues give the same beats and snapshots, in whatever order they're given, and whether beforehand or live.
13. A refused list of cues changes nothing.
14. Giving and playing a cue takes no longer as a show grows old, and doesn't visit every timer. A player forgets the cues that it has played.
15. A tap of strength 100 does exactly what a plain tap does.
16. However hard a tap is, the timer's phase stays inside its cycle.
17. Wherever a call is given a tick to go up to, one below 0 acts just as 0 does.
18. A start and length asked for alone are exactly those of the full search, and there are none exactly when it finds no lock. Asking for them takes no more memory for the beats in a lap.
19. A retune leaves a timer the same share of the way through its cycle, to within one tick.
20. A tap that would fire a timer by itself still fires it, whatever softer taps share its tick.

## Other rules
- Pulses that reach a timer in the same tick apply one after another, each looking up the phase that the last one left.
- A timer can be held back to the start of its cycle, and no further.
- In a run that hasn't locked, a group is the timers that fired on exactly the same ticks in its second half.
- The pulses that a run returns are the firings. A snapshot lists the deliveries that are on their way.
- Asked for its next beat with no `until`, a player with nothing left to fire moves to the last tick, 10^18.
- `skip` plays every event, and doesn't jump over the laps of a lock.
- A network with no timers is refused.
- A snapshot lists pulses by how soon they arrive, and then by sender, delay and receiver.
- Pulses in flight count as the same only if their links have the same sender, receiver and delay, and they have as long to go. Those on their way to a stopped timer count too.
- Of several mistakes in a network, the first timer's is reported. Links come after timers, by sender, delay and receiver.
- Of several wrong cues in a list, the first is reported, and of two that clash, the later. A cue's timer is checked first, then its tick, its strength or its period and table, and any clash.
- Two retunes differ unless their periods and rows are equal, even if their tables would do the same.
- A run or a search checks all of its cues, even those after `until`.
- A bad strength is refused even for a timer that's stopped, where the tap would be lost.
