// What follows from sorting a network's links.

part of network

pub proof fn links_are_in_order(network: Network) {
  claim every j, later in network.links {
    every i in 0..j {
      earlier = network.links[i]
      earlier.from < later.from or (earlier.from == later.from and earlier.delay <= later.delay)
    }
  }
}

// Everything else is worked out from the Network alone, so nothing can tell these two apart.
pub proof fn link_order_is_forgotten(timers: List<Timer>, links: List<Link>, shuffled: List<Link>) {
  require is_permutation(links, shuffled)

  claim if Network.new(timers, links) returns network {
    identical(Network.new(timers, shuffled), network)
  }

  if Network.new(timers, links) returns ours and Network.new(timers, shuffled) returns theirs {
    permutation_sorted(ours.links, theirs.links, (a, b) => sending_order(a) < sending_order(b))
  }
}
