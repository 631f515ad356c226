# Reviews

## 2027-01-08, at de58de2 (taps have strengths)

**No bug found.** Tables are written as "from phase: shift", and phases start at 0 unless given.

### What was tried
All of it ran in a separate program that got the package by `stet add`.
- **Answers.** 150,000 random networks of up to five timers gave the same beats, groups and last snapshots as a new model in Python. They had every kind of cue crowded into a few ticks, self-links, doubled links, and the largest and smallest shifts. A third had periods, delays and cues up to 10^18. The model also found the locks of the other two thirds, and agreed.
- **One thing changed.** With links and cues shuffled, each of those gave the same lock from `find_lock_with_cues`, and the same beats when cued live between refused lists. Each of the 61,167 locks was found with `until` at the end of its first lap, and not a tick sooner.
- **Misuse.** Strengths, ticks and timers that are out of range are refused. A caller can't edit a checked network or a player's `now`. README.md's three programs print what it shows.
- **Size.** A chain of a million timers, 500,000 links into one timer, 500,000 groups, 1.4 million pulses in flight, two million taps in five ticks, 100,000 stopped timers, and ticks scaled by up to 2^40 each took under 2 s a call. The slowest was 1,000 timers retuned to tables of 10,000 rows, with a lock at 5 × 10^17: 5 s to run, against 0.1 s to skip.

### For the owner to decide
README.md or NOTES.md gives each of these rules, so they aren't bugs, but they could hurt a user.
1. **A ghost note can cancel an accent in its tick.** One timer has period 20 and the table 0: +2, 5: -1. A tap of 1,000 at tick 4 fires it at 4 and 24. Add a tap of 50 at 4, even after the accent, and it first fires at 24: the soft tap goes first, and moves it to the row that holds back. With 40 in place of 50 it fires at 4 again. This bears on the open question in NOTES.md, since hardest first would let the accent see the phase that the drummer aimed at.
2. **A cue after `until` changes a run's lock and groups.** Two unlinked timers have period 10 and phases 0 and 5, and timer 1 is struck at 60. A run to 100 locks from 60, with the group [0, 1]. Add a tap of strength 0 at tick 1,000, and the same beats come with no lock and the groups [0] and [1]. Anyone who previews the start of a show with its whole list of cues can meet this.
3. **Without a lock, one chance meeting can make a group.** Unlinked timers with periods 100 and 101 and phases 0 and 1, run to 150, are the group [0, 1]. Only the missing lock shows that it's a guess.
4. **`find_lock` and `skip` can take very long on a tiny network.** With unlinked periods 997, 991, 983 and 977, a search to 10^10 took 1.7 s, so reaching their lock near 10^12 would take minutes. The comment on `find_lock` says that "`until` can be generous", without README.md's warning. Skipping one timer of period 997 to 10^12 took 12 s.
5. **An `until` of -1 ends the caller's program** with a panic, though any other tick that has passed does nothing. A live show that works out its tick from a clock could give one as it starts.

Also tried: `next_beat()` with every timer stopped moves to 10^18, and a `:start` is then refused. The owner has already chosen to keep that.

## 2027-01-08, at 037c5e7 (a second look at the same code)

**No bug found.**

### What was tried
- **Long live shows.** 1,500 networks of 7 to 70 timers each took 300 mixed calls, which cued, played, skipped, took snapshots, and went back and forth between a player and an earlier copy. Every answer matched a new model in Python, as did the beats, groups and lock of a run with the cues that had been accepted.
- **Which mistake is named.** 4,500 bad networks and 34,312 refused lists, drawn with one mistake or several, gave the model's message word for word.
- **Other builds.** The package's tests pass as JavaScript (106), and as Wasm and optimized code (the 96 that can run there).
- **Inside a program.** Eight tasks cued one shared player while a ninth played it, and got the beats of a run with those cues. Timers, links, cues, a run and a snapshot came back whole from JSON, with the largest values. A program that uses every call can be released, and `stet prove deps` passes there.
- **Costs.** A live cue took at most 0.25 µs on average with 6 to 115,000 others waiting, also with ticks 44,100 or 2^32 apart. These each took under 2 s a call: a crowd of 100,000 beside one fast timer, a crowd that's held at phase 0, a ring of 100,000, a fan of 100,000 delays, a 100 × 100 grid at three sizes of tick, 500 timers that are all linked, a show that stops with a million echoes on their way, and `groups_in` on 2,000 long histories that differ in one tick.

### For the owner to decide
None of these breaks a rule, but they could hurt a user. The numbers go on from the last review's.

6. **A long lock fills the memory, even from `find_lock`.** README.md says that four unlinked timers with periods near 1,000 take "minutes". With 997, 991, 983 and 977 and an `until` of `max_tick`, the call used under 1 GB for six minutes, and then grew by 1 GB a second until I killed it at 8 GB. That lock has 3.8 billion beats, which would need some 240 GB. Periods 251, 250, 249 and 247 did finish, in 9 s and 3.8 GB. README.md says that memory can run out, but names only `run` as keeping beats, and there's no way to ask for just a lock's start and length.
7. **Tapping one voice harder can split it from the band, and the drummer is still outvoted.** The ticket's story gives no table, so I used 1: -2, 250: +10 for eight voices of period 500, each linked to the others with no delay. Voice 0 is tapped every 480 ticks, 500 times, in a run to 240,000. With plain taps they're one group, which fires 486 times. At strength 1,000, voice 0 fires 500 times, in a group of its own, and the other seven still fire 486 times. That follows from the rule that pulses from links are unchanged. Tapping all eight at 1,000 does bring the band along, which README.md could suggest.
8. **A faster tempo can merge voices for good.** Four unlinked timers of period 100, with phases 0, 25, 50 and 75, take turns every 25 ticks. Retune them all to period 50 at tick 125, and timers 1, 2 and 3 fire together at 125, 175, 225 and so on. Their phases were cut down to the same one, as README.md says, so the pattern is lost.
9. **A waiting cue can't be corrected or taken back.** Give a timer of period 500 a retune to 5 at tick 1,000 by mistake. While the player is still at tick 0, the right retune for that tick is refused as a clash. It can only go in a later tick, after the wrong one has acted, or to a new player that replays the show.
10. **A program that says `must not panic` can't be released with the package.** Put that line above a `main` that prints `pulses.run(Network([Timer { period: 4 }], []), 10).groups`. It runs, but `stet release` refuses it, saying that `run` "may panic" at engine/cycles.stet:56 and 60 other places. The calls that search for a lock, move a player or take a snapshot are refused too. I saw no panic, and this may be a limit of the toolchain, but README.md's "No call panics" would lead a user to expect it to work. With `must only panic explicitly` and `must terminate`, the release passes.
