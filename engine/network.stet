// Timers and the links between them, checked and put in one fixed order.

part proofs/network

import ./timer { Timer, TimerProblem, max_tick }

// Each firing of `from` sends a pulse that reaches `to` after `delay` ticks, which may be 0. Timers
// go by their positions in the network's list.
pub data Link { from: Int, to: Int, delay: Int = 0 }

// `bad_timer` holds the position of the timer.
pub type Problem = no_timers | bad_timer(Int, TimerProblem) | unknown_timer(Link) | bad_delay(Link)

pub Problem is Shown {
  fn text(self) -> Text {
    match self {
      :no_timers => "a network needs at least one timer"
      :bad_timer(index, problem) => "timer {index}: {problem}"
      :unknown_timer(link) => "link from {link.from} to {link.to}: there's no such timer"
      :bad_delay(link) => "link from {link.from} to {link.to}: its delay must be 0 to {max_tick}"
    }
  }
}

pub type Network {
  pub readonly timers: List<Timer>,
  // Sorted by sender, then by delay, and then by receiver.
  pub readonly links: List<Link>,
}
  claim is_valid_network(@timers, @links)
  claim every i in 1..@links.size { sending_order(@links[i - 1]) <= sending_order(@links[i]) }

pub Network is Equal

pub fn Network.new(take timers: List<Timer>, links: [Link]) -> Network fails Problem {
  claim terminates
  claim succeeds == is_valid_network(old timers, links)
  claim if succeeds {
    result.timers == old timers and is_permutation(result.links, links)
  }

  // With no timers there would never be a next firing to move to.
  if timers.is_empty() { fail :no_timers }
  for index, timer in timers {
    if timer.problem() is some(problem) { fail :bad_timer(index, problem) }
  }

  // Sorting comes first, so that even the failure doesn't depend on the order of the links.
  sorted_links = links.sorted_by(sending_order)
  for link in sorted_links {
    if not (0 <= link.from < timers.size and 0 <= link.to < timers.size) {
      fail :unknown_timer(link)
    }

    if not 0 <= link.delay <= max_tick { fail :bad_delay(link) }
  }

  Network { timers, links: sorted_links }
}

fn sending_order(link: Link) -> (Int, Int, Int) { (link.from, link.delay, link.to) }

pub spec fn is_valid_network(timers: [Timer], links: [Link]) -> Bool {
  timers.size > 0 and (every timer in timers { timer.is_valid() }) and every link in links {
    0 <= link.from < timers.size and 0 <= link.to < timers.size and 0 <= link.delay <= max_tick
  }
}

// No link reaches the timer, though it may send to others.
pub spec fn Network.is_unlinked(self, timer: Int) -> Bool {
  every link in @links { link.to != timer }
}
