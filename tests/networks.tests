// Networks for the other tests to use.

import pulses { Response, Timer }

// A timer that gives every pulse the same response.
pub fn shifted_by(shift: Int, period: Int, phase: Int = 0) -> Timer {
  Timer { period, phase, responses: [Response { from_phase: 0, shift }] }
}

// A timer that any pulse triggers.
pub fn eager(period: Int, phase: Int = 0) -> Timer { shifted_by(period, period, phase) }
