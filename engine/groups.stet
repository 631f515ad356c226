// Sorts timers into the groups that fire together.

import ./player { Beat }

pub fn find(beats: [Beat]) -> List<List<Int>> {
  var ticks_by_timer = Map<Int, List<Int>>()
  for beat in beats {
    for timer in beat.timers { ticks_by_timer.get_or_insert(timer, []).push(beat.tick) }
  }

  var timers_by_ticks = Map<List<Int>, List<Int>>()
  for timer, ticks in ticks_by_timer {
    timers_by_ticks.get_or_insert(distinct(ticks), []).push(timer)
  }

  timers_by_ticks.map((_, timers) => timers.sorted()).sorted()
}

// A caller's beats may be out of order, or overlap.
fn distinct(ticks: [Int]) -> List<Int> {
  var sorted = ticks.sorted()
  sorted.dedup()
  sorted
}
