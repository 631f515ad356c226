// Sorts timers into the groups that fire together.

part proofs/groups

import ./beat { Beat, fires_at }
import ./cue { Cue }
import ./lists { is_ascending }
import ./lock { Lock, a_lock_repeats_forever, has_its_beats, is_a_span }
import ./network { Network }
import ./rules { fires }
import ./timer { Until }

pub fn find(beats: [Beat]) -> List<List<Int>> {
  claim are_the_groups(beats, result)

  timers_by_ticks = group_by_ticks(beats)
  groups = timers_by_ticks.map((_, timers) => timers.sorted())
  prove every i, group in groups { is_a_group(beats, group) } by {
    entry = timers_by_ticks.entry_list()[i]
    sorted_timers_are_a_group(beats, entry.key, entry.value, group)
  }

  prove every j in 0..groups.size {
    every i in 0..j { groups[i][0] != groups[j][0] }
  } by {
    first = timers_by_ticks.entry_list()[i]
    second = timers_by_ticks.entry_list()[j]
    prove first.value.has(groups[i][0]) and second.value.has(groups[j][0])
    ticks_are_unique(beats, groups[i][0], first.key, second.key)
  }

  prove every beat in beats {
    every timer in beat.timers {
      any group in groups { group.has(timer) }
    }
  }

  ordered = groups.sorted()
  prove every j in 0..ordered.size {
    every i in 0..j { ordered[i][0] != ordered[j][0] }
  }

  ordered
}

fn group_by_ticks(beats: [Beat]) -> Map<List<Int>, List<Int>> {
  claim every ticks, timers in result { share_their_ticks(beats, ticks, timers) }
  claim every beat in beats {
    every timer in beat.timers {
      any _, timers in result { timers.has(timer) }
    }
  }

  claim every ticks, timers in result {
    every timer: Int {
      if are_its_ticks(beats, timer, ticks) { timers.has(timer) }
    }
  }

  ticks_by_timer = list_ticks(beats)
  var timers_by_ticks = Map<List<Int>, List<Int>>()
  for timer, ticks in ticks_by_timer {
    invariant every key, timers in timers_by_ticks { share_their_ticks(beats, key, timers) }
    invariant every _, timers in timers_by_ticks {
      every other in timers { not _rest.has(other) }
    }

    invariant every other, _ in ticks_by_timer {
      _rest.has(other) or any _, timers in timers_by_ticks { timers.has(other) }
    }

    key = distinct(ticks)
    prove are_its_ticks(beats, timer, key)
    timers_by_ticks.get_or_insert(key, []).push(timer)
  }

  prove every ticks, timers in timers_by_ticks {
    every timer: Int {
      if are_its_ticks(beats, timer, ticks) { timers.has(timer) }
    }
  } by {
    prove fires_at(beats, timer, ticks[0]) and ticks_by_timer.has(timer)
    prove every key, others in timers_by_ticks {
      if others.has(timer) { key == ticks }
    } by {
      ticks_are_unique(beats, timer, key, ticks)
    }
  }

  prove every beat in beats {
    every timer in beat.timers { ticks_by_timer.has(timer) }
  } by {
    prove fires_at(beats, timer, beat.tick) and is_listed(ticks_by_timer, timer, beat.tick)
  }

  timers_by_ticks
}

fn list_ticks(beats: [Beat]) -> Map<Int, List<Int>> {
  claim every _, ticks in result { ticks.size > 0 }
  claim every timer: Int {
    every tick: Int {
      is_listed(result, timer, tick) == fires_at(beats, timer, tick)
    }
  }

  var ticks_by_timer = Map<Int, List<Int>>()
  for beat in beats { add_ticks(edit ticks_by_timer, beat) }

  ticks_by_timer
}

fn add_ticks(edit ticks_by_timer: Map<Int, List<Int>>, beat: Beat) {
  claim if every _, ticks in old ticks_by_timer { ticks.size > 0 } {
    every _, ticks in ticks_by_timer { ticks.size > 0 }
  }

  claim every timer: Int {
    every tick: Int {
      is_listed(ticks_by_timer, timer, tick)
        == (is_listed(old ticks_by_timer, timer, tick)
          or (tick == beat.tick and beat.timers.has(timer)))
    }
  }

  for done, fired in beat.timers {
    invariant every timer: Int {
      every tick: Int {
        is_listed(ticks_by_timer, timer, tick)
          == (is_listed(old ticks_by_timer, timer, tick)
            or (tick == beat.tick and beat.timers[..done].has(timer)))
      }
    }

    ticks_by_timer.get_or_insert(fired, []).push(beat.tick)
  }
}

// A caller's beats may be out of order, or overlap.
fn distinct(ticks: [Int]) -> List<Int> {
  claim is_ascending(result) and every tick: Int { result.has(tick) == ticks.has(tick) }

  var sorted = ticks.sorted()
  sorted.dedup()
  sorted
}

// Each timer that fires is in a group, and the groups are in order of their first timers, so none
// is listed twice.
pub spec fn are_the_groups(beats: [Beat], groups: [List<Int>]) -> Bool {
  (every group in groups { group.size > 0 and is_a_group(beats, group) })
    and (every i in 1..groups.size { groups[i - 1][0] < groups[i][0] })
    and every beat in beats {
      every timer in beat.timers {
        any group in groups { group.has(timer) }
      }
    }
}

// Each of its timers fires, and shares its ticks with just the timers in the group.
pub spec fn is_a_group(beats: [Beat], group: [Int]) -> Bool {
  group.size > 0 and is_ascending(group) and every timer in group {
    (any beat in beats { beat.timers.has(timer) })
      and every other: Int { group.has(other) == fire_together(beats, timer, other) }
  }
}

pub spec fn fire_together(beats: [Beat], a: Int, b: Int) -> Bool {
  every tick: Int { fires_at(beats, a, tick) == fires_at(beats, b, tick) }
}

// Unless more cues are given, two timers of one group fire on the same ticks forever, from the tick
// after `start` on.
pub spec fn never_part(network: Network, cues: [Cue], start: Int, groups: [List<Int>]) -> Bool {
  every group in groups {
    every a in group {
      every b in group {
        every tick: Int {
          if tick > start {
            fires(network, cues, a, tick) == fires(network, cues, b, tick)
          }
        }
      }
    }
  }
}
