// Runs networks of firefly-like timers that nudge one another when they fire.

pub module

import ./engine/flight
import ./engine/lock as locks
import ./engine/network as networks
import ./engine/player
import ./engine/timer

// The longest period, delay or run.
pub const max_tick = timer.max_tick

// Describing a network.
pub type Timer = timer.Timer
pub type Response = timer.Response
pub type Link = networks.Link
pub type Network = networks.Network
pub type Problem = networks.Problem
pub type TimerProblem = timer.TimerProblem

// Playing one.
pub type Player = player.Player
pub type Tick = player.Tick
pub type Beat = player.Beat
pub type Snapshot = player.Snapshot
pub type Pulse = flight.Pulse
pub type Lock = locks.Lock

// Returns the network's first exact repetition, if its state has come back by tick `until`. It
// stops soon after it finds one, so `until` can be generous.
pub fn find_lock(network: Network, until: Tick) -> Lock? { locks.find(network, until) }
