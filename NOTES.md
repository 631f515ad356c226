# Notes

## Open questions
SPEC.md leaves these open. Each has the answer that the package gives today.
- **How do pulses that reach a timer in the same tick combine?** One after another, each looking up the phase that the last one left. Their shifts aren't looked up once and added.
- **How far can a timer be held back?** To the start of its cycle, and no further.
- **Which timers "fire together" in a run that hasn't locked?** Those that fired on exactly the same ticks in its second half. So unlinked timers with periods 100 and 101 that meet at tick 100 are a group in a run of 150, and a pair that's in step from tick 80 on isn't one in a run of 130. The alternatives are to report no groups without a lock, or to let the caller choose the stretch.
- **Are "the pulses" that it returns the firings, or their deliveries along each link?** The firings. A snapshot lists the deliveries that are on their way.
- **Should `skip` jump over whole laps of a lock?** It doesn't: it plays every event. One timer with a period of 997 takes 21 s to skip to tick 10^12, as a show that counts milliseconds since 1970 would ask.
- **Should `find_lock` have a limit on its work?** It has only `until`. Four unlinked timers with periods near 1,000 lock after 10^12 ticks, and with a far `until` it plays all of them, which takes minutes.
- **Should an `until` below 0 count as a tick that has passed?** It doesn't: it isn't a `Tick`, so the caller panics.

## Rules that must always hold
1. No timer fires twice in one tick.
2. The order in which links were declared never matters.
3. An unlinked timer keeps its exact period.
4. A pattern is declared locked only when all phases and pulses in flight have recurred.
5. A repetition that a run reaches is never missed.
6. Jumping between events gives the same firings as playing every tick would.
7. Two timers are in one group only if they fire on exactly the same ticks.
8. Every pulse that's sent arrives once, and on time.
9. A lock's beats are the firings of its first lap, and of every lap after it.
10. Skipping leaves a player just where playing would.
11. No call panics or hangs.

## Other rules
- A network with no timers is refused.
- A snapshot lists pulses by how soon they arrive, and then by sender, delay and receiver.
- Pulses in flight count as the same only if their links have the same sender, receiver and delay, and they have as long to go.
- Of several mistakes in a network, the first timer's is reported. Links come after timers, by sender, delay and receiver.
