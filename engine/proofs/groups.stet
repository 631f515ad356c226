// Why timers share a list of ticks just when they fire together, and why a lock's groups last.

part of groups

spec fn is_listed(ticks_by_timer: Map<Int, List<Int>>, timer: Int, tick: Int) -> Bool {
  ticks_by_timer.get(timer) is some(ticks) and ticks.has(tick)
}

spec fn are_its_ticks(beats: [Beat], timer: Int, ticks: List<Int>) -> Bool {
  opaque

  is_ascending(ticks) and every tick: Int { ticks.has(tick) == fires_at(beats, timer, tick) }
}

spec fn share_their_ticks(beats: [Beat], ticks: List<Int>, timers: [Int]) -> Bool {
  ticks.size > 0
    and timers.size > 0
    and (every timer in timers { are_its_ticks(beats, timer, ticks) })
    and every j in 0..timers.size {
      every i in 0..j { timers[i] != timers[j] }
    }
}

proof fn ticks_are_unique(beats: [Beat], timer: Int, a: List<Int>, b: List<Int>) {
  claim if are_its_ticks(beats, timer, a) and are_its_ticks(beats, timer, b) { a == b }

  if are_its_ticks(beats, timer, a) and are_its_ticks(beats, timer, b) {
    same_members_sorted(a, b, (x, y) => x < y)
  }
}

proof fn sorted_timers_are_a_group(beats: [Beat], ticks: List<Int>, timers: [Int], group: [Int]) {
  require share_their_ticks(beats, ticks, timers)
  require every timer: Int {
    if are_its_ticks(beats, timer, ticks) { timers.has(timer) }
  }

  require is_permutation(group, timers), group.sorted((a, b) => a < b)
  claim is_a_group(beats, group)

  // Each of its timers fires at the first of the ticks.
  prove every timer in group {
    are_its_ticks(beats, timer, ticks) and fires_at(beats, timer, ticks[0])
  }

  // To fire together with one of them is to have those ticks.
  prove every timer in group {
    every other: Int {
      are_its_ticks(beats, other, ticks) == fire_together(beats, timer, other)
    }
  }
}

pub proof fn hold_forever(
  network: Network,
  cues: [Cue],
  until: Until,
  lock: Lock,
  groups: [List<Int>],
) {
  require is_a_span(network, cues, until, lock.span()), has_its_beats(network, cues, lock)
  require are_the_groups(lock.beats, groups)
  claim never_part(network, cues, lock.start, groups)

  prove every group in groups {
    every a in group {
      every b in group {
        every tick: Int {
          if tick > lock.start {
            fires(network, cues, a, tick) == fires(network, cues, b, tick)
          }
        }
      }
    }
  } by {
    laps_keep_a_pair_together(network, cues, until, lock, group, a, b, tick)
  }
}

proof fn laps_keep_a_pair_together(
  network: Network,
  cues: [Cue],
  until: Until,
  lock: Lock,
  group: [Int],
  a: Int,
  b: Int,
  tick: Int,
) {
  require is_a_span(network, cues, until, lock.span()), has_its_beats(network, cues, lock)
  require is_a_group(lock.beats, group)
  require tick > lock.start, group.has(a), group.has(b)
  claim fires(network, cues, a, tick) == fires(network, cues, b, tick)

  laps = (tick - lock.start - 1) / lock.length
  in_first_lap = tick - laps * lock.length
  a_lock_repeats_forever(network, cues, until, lock, laps, in_first_lap)
  prove fires_at(lock.beats, a, in_first_lap) == fires_at(lock.beats, b, in_first_lap)
}
