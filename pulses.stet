// Runs networks of firefly-like timers that nudge one another when they fire.

pub module

import ./engine/timer

pub const max_tick = timer.max_tick

pub type Timer = timer.Timer
pub type Response = timer.Response
pub type TimerProblem = timer.TimerProblem
