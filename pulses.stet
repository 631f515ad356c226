// Runs networks of firefly-like timers that nudge one another when they fire.

pub module

import ./engine/network
import ./engine/timer

pub const max_tick = timer.max_tick

pub type Timer = timer.Timer
pub type Response = timer.Response
pub type TimerProblem = timer.TimerProblem
pub type Link = network.Link
pub type Network = network.Network
pub type Problem = network.Problem
