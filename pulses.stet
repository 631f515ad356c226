// Runs networks of firefly-like timers that nudge one another when they fire.

pub module

import ./engine/flight
import ./engine/network
import ./engine/player
import ./engine/timer

pub const max_tick = timer.max_tick

pub type Timer = timer.Timer
pub type Response = timer.Response
pub type TimerProblem = timer.TimerProblem
pub type Link = network.Link
pub type Network = network.Network
pub type Problem = network.Problem
pub type Player = player.Player
pub type Tick = player.Tick
pub type Beat = player.Beat
pub type Snapshot = player.Snapshot
pub type Pulse = flight.Pulse
