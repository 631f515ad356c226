// Why the pulses or taps in one tick can be taken a few at a time.

part of timer

pub proof fn pulses_add_up(timer: Timer, phase: Int, first: Int, more: Int) {
  require first >= 0, more >= 0
  claim timer.after_pulses_spec(timer.after_pulses_spec(phase, first), more)
    == timer.after_pulses_spec(phase, first + more)
}

// If a tap would bring a timer to its period, so do any taps that begin with one as hard.
pub proof fn the_first_tap_fires(timer: Timer, phase: Int, strength: Int, strengths: [Int]) {
  require 0 <= phase <= timer.period, strengths.size > 0, 0 <= strength <= strengths[0]
  decreases strengths.size
  claim if timer.after_taps_spec(phase, [strength]) == timer.period {
    timer.after_taps_spec(phase, strengths) == timer.period
  }

  if strengths.size > 1 {
    the_first_tap_fires(timer, phase, strength, strengths[..strengths.size - 1])
  } else if phase < timer.period {
    // The first finds the same phase and row, and goes at least as far.
    harder_taps_go_further(timer, phase, strength, strengths[0])
  }
}
