// A slow, plain version that plays every tick and remembers every state. It shares only its record
// types with the package.

import pulses { Beat, Cue, Link, Lock, Pulse, Snapshot, Timer }

// `states` has the state after each tick, starting with tick 0.
pub data History { states: List<Snapshot>, beats: List<Beat> }

pub fn play(take timers: List<Timer>, links: [Link], until: Int, cues: [Cue] = []) -> History {
  var state = Snapshot {
    phases: timers.map(timer => timer.phase),
    periods: timers.map(timer => timer.period),
    stopped: timers.map(_ => false),
    in_flight: [],
  }

  var history = History { states: [state], beats: [] }
  for tick in 1..=until {
    due = cues.filter(cue => cue.tick == tick)
    for cue in due { adjust(edit state, edit timers, cue) }
    fired = play_tick(edit state, timers, links, due)
    if not fired.is_empty() { history.beats.push(Beat { tick, timers: fired }) }
    history.states.push(state)
  }

  history
}

fn adjust(edit state: Snapshot, edit timers: List<Timer>, cue: Cue) {
  match cue.action {
    :retune(period, responses) => {
      timers[cue.timer] = Timer { period, responses }
      state.phases[cue.timer] = state.phases[cue.timer] * period / state.periods[cue.timer]
      state.periods[cue.timer] = period
    }
    :stop => state.stopped[cue.timer] = true
    :start => state.stopped[cue.timer] = false
    :tap | :tap_with(_) | :strike => {}
  }
}

fn play_tick(edit state: Snapshot, timers: [Timer], links: [Link], cues: [Cue]) -> List<Int> {
  for index in 0..timers.size {
    if not state.stopped[index] { state.phases[index] += 1 }
  }

  for edit pulse in state.in_flight { pulse.ticks_left -= 1 }
  var taps = List<(Int, Int)>()
  for cue in cues {
    if state.stopped[cue.timer] { continue }
    if cue.action is :tap { taps.push((100, cue.timer)) }
    if cue.action is :tap_with(strength) { taps.push((strength, cue.timer)) }
    if cue.action is :strike { state.phases[cue.timer] = timers[cue.timer].period }
  }

  while taps.find_max_by(tap => tap.0) is some(hardest) {
    (strength, to) = taps.remove(hardest)
    receive(edit state, timers, to, strength)
  }

  // The package fires timers before it delivers pulses. This does the opposite, which mustn't
  // matter.
  var fired = List<Int>()
  everyone = List.filled_by(timers.size, index => index)
  loop {
    while state.in_flight.find_where(pulse => pulse.ticks_left == 0) is some(at) {
      to = state.in_flight.remove(at).link.to
      receive(edit state, timers, to, 100)
    }

    ripe = everyone.filter(index => state.phases[index] >= timers[index].period)
    if ripe == fired { break }
    for link in links {
      if ripe.has(link.from) and not fired.has(link.from) {
        state.in_flight.push(Pulse { link, ticks_left: link.delay })
      }
    }

    fired = ripe
  }

  for index in fired { state.phases[index] = 0 }
  state.in_flight.sort_by(
    pulse => (pulse.ticks_left, pulse.link.from, pulse.link.delay, pulse.link.to)
  )
  fired
}

fn receive(edit state: Snapshot, timers: [Timer], to: Int, strength: Int) {
  if state.stopped[to] or state.phases[to] >= timers[to].period { return }
  row = timers[to].responses.last_where(response => response.from_phase <= state.phases[to])
  shift = row?.shift else 0
  state.phases[to] = max(0, state.phases[to] + shift.sign() * (shift.abs() * strength / 100))
}

pub fn first_lock(history: History, cues: [Cue] = []) -> Lock? {
  last_cue = cues.map(cue => cue.tick).max() else 0
  for end in last_cue..history.states.size {
    state = history.states[end]
    start = last_cue
      + (history.states[last_cue..end].find_where(earlier => earlier == state) else continue)
    beats = history.beats.filter(beat => start < beat.tick <= end)
    return Lock { start, length: end - start, beats }
  }

  none
}
