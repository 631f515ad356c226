# Reviews

## 2027-01-08, at de58de2 (taps have strengths)

**No bug found.** Tables are written as "from phase: shift", and phases start at 0 unless given.

### What was tried
All of it ran in a separate program that got the package by `stet add`.
- **Answers.** 150,000 random networks of up to five timers gave the same beats, groups and last snapshots as a new model in Python. They had every kind of cue crowded into a few ticks, self-links, doubled links, and the largest and smallest shifts. A third had periods, delays and cues up to 10^18. The model also found the locks of the other two thirds, and agreed.
- **One thing changed.** With links and cues shuffled, each of those gave the same lock from `find_lock_with_cues`, and the same beats when cued live between refused lists. Each of the 61,167 locks was found with `until` at the end of its first lap, and not a tick sooner.
- **Misuse.** Strengths, ticks and timers that are out of range are refused. A caller can't edit a checked network or a player's `now`. README.md's three programs print what it shows.
- **Size.** A chain of a million timers, 500,000 links into one timer, 500,000 groups, 1.4 million pulses in flight, two million taps in five ticks, 100,000 stopped timers, and ticks scaled by up to 2^40 each took under 2 s a call. The slowest was 1,000 timers retuned to tables of 10,000 rows, with a lock at 5 × 10^17: 5 s to run, against 0.1 s to skip.

### For the owner to decide
README.md or NOTES.md gives each of these rules, so they aren't bugs, but they could hurt a user.
1. **A ghost note can cancel an accent in its tick.** One timer has period 20 and the table 0: +2, 5: -1. A tap of 1,000 at tick 4 fires it at 4 and 24. Add a tap of 50 at 4, even after the accent, and it first fires at 24: the soft tap goes first, and moves it to the row that holds back. With 40 in place of 50 it fires at 4 again. This bears on the open question in NOTES.md, since hardest first would let the accent see the phase that the drummer aimed at.
2. **A cue after `until` changes a run's lock and groups.** Two unlinked timers have period 10 and phases 0 and 5, and timer 1 is struck at 60. A run to 100 locks from 60, with the group [0, 1]. Add a tap of strength 0 at tick 1,000, and the same beats come with no lock and the groups [0] and [1]. Anyone who previews the start of a show with its whole list of cues can meet this.
3. **Without a lock, one chance meeting can make a group.** Unlinked timers with periods 100 and 101 and phases 0 and 1, run to 150, are the group [0, 1]. Only the missing lock shows that it's a guess.
4. **`find_lock` and `skip` can take very long on a tiny network.** With unlinked periods 997, 991, 983 and 977, a search to 10^10 took 1.7 s, so reaching their lock near 10^12 would take minutes. The comment on `find_lock` says that "`until` can be generous", without README.md's warning. Skipping one timer of period 997 to 10^12 took 12 s.
5. **An `until` of -1 ends the caller's program** with a panic, though any other tick that has passed does nothing. A live show that works out its tick from a clock could give one as it starts.

Also tried: `next_beat()` with every timer stopped moves to 10^18, and a `:start` is then refused. The owner has already chosen to keep that.
