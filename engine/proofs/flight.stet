// Why waves stand for the pulses in flight, and why equal flights have matching fingerprints.

part of flight

// It was sent during a run, and hasn't stopped among links that travel together.
spec fn Wave.belongs_to(self, network: Network) -> Bool {
  0 <= @next_link < network.links.size
    and 0 <= @arrival - network.links[@next_link].delay <= max_tick
    and (@next_link == 0
      or not travel_together(network.links[@next_link - 1], network.links[@next_link]))
}

// `first` is where the sender's links begin, among those from position `start` on.
spec fn is_first_link(network: Network, sender: Int, first: Int?, start: Int) -> Bool {
  (if first is some(at) {
    0 <= at < network.links.size and network.links[at].from == sender
  })
    and every position, link in network.links {
      if position >= start and link.from == sender { first is some(at) and at <= position }
    }
}

proof fn filter_is_slice(links: [Link], first: Link, start: Int, end: Int) {
  require 0 <= start <= end <= links.size
  require every position, link in links {
    travel_together(link, first) == (start <= position < end)
  }

  claim links.filter(link => travel_together(link, first)) == links[start..end]

  filter_none(links[..start], link => travel_together(link, first))
  filter_all(links[start..end], link => travel_together(link, first))
}

// No pulse arrives before the next arrival, and one does arrive then.
internal proof fn next_arrival_is_earliest(flight: Flight, network: Network) {
  require flight.belongs_to(network)
  claim every link in network.links {
    every arrival: Int {
      if flight.copies(network, link, arrival) > 0 {
        flight.next_arrival() is some(next) and next <= arrival
      }
    }
  }

  claim if flight.next_arrival() is some(next) {
    any link in network.links { flight.copies(network, link, next) > 0 }
  }
}

// The firing that a wave is left from, as its sender and its tick, moved `shift` ticks later.
spec fn Wave.firing(self, network: Network, shift: Int) -> (Int, Int) {
  next = network.links.get(@next_link) else return (0, 0)
  (next.from, @arrival - next.delay + shift)
}

spec fn Flight.fingerprint_spec(self, network: Network, shift: Int) -> Int {
  @waves.items().sum(wave => wave.hash_spec(network, shift))
}

spec fn Wave.hash_spec(self, network: Network, shift: Int) -> Int {
  (sender, tick) = @firing(network, shift)
  hashing.firing_hash_spec(sender, tick)
}

proof fn shifting_multiplies(network: Network, waves: [Wave], shift: Int) {
  require shift >= 0, every wave in waves { wave.belongs_to(network) }
  decreases waves.size
  claim waves.sum(wave => wave.hash_spec(network, shift))
    == waves.sum(wave => wave.hash_spec(network, 0)) * hashing.tick_weight_spec(shift)

  if waves.last() is some(last) {
    shifting_multiplies(network, waves[..waves.size - 1], shift)
    (sender, tick) = last.firing(network, 0)
    hashing.later_firings_weigh_more(sender, tick, shift)
  }
}

internal spec fn have_same_copies(
  network: Network,
  a: Flight,
  a_now: Int,
  b: Flight,
  b_now: Int,
) -> Bool {
  every link in network.links {
    every ticks_left in -2 * max_tick..=2 * max_tick {
      a.copies(network, link, a_now + ticks_left) == b.copies(network, link, b_now + ticks_left)
    }
  }
}

internal spec fn Flight.has_same_firings_spec(
  self,
  network: Network,
  now: Int,
  other: Flight,
  other_now: Int,
) -> Bool {
  is_permutation(
    @waves.items().map(wave => wave.firing(network, other_now)),
    other.waves.items().map(wave => wave.firing(network, now)),
  )
}

// A firing has a wave for just as long as its slowest pulse is in flight.
proof fn waves_are_slowest_pulses(
  network: Network,
  flight: Flight,
  slowest: Link,
  sent: Int,
  shift: Int,
) {
  require every link in network.links {
    if link.from == slowest.from { link.delay <= slowest.delay }
  }

  require flight.belongs_to(network)
  claim flight.waves.items()
      .map(wave => wave.firing(network, shift))
      .count_of((slowest.from, sent + shift))
    == flight.copies(network, slowest, sent + slowest.delay)
}

proof fn firing_is_in_both(
  network: Network,
  a: Flight,
  a_now: Tick,
  b: Flight,
  b_now: Tick,
  wave: Wave,
) {
  require a.belongs_to(network), b.belongs_to(network), wave.belongs_to(network)
  require have_same_copies(network, a, a_now, b, b_now)
  claim a.waves.items()
      .map(each => each.firing(network, b_now))
      .count_of(wave.firing(network, b_now))
    == b.waves.items()
      .map(each => each.firing(network, a_now))
      .count_of(wave.firing(network, b_now))

  (sender, sent) = wave.firing(network, 0)
  if network.links.last_where(link => link.from == sender) is some(slowest) {
    waves_are_slowest_pulses(network, a, slowest, sent, b_now)
    waves_are_slowest_pulses(network, b, slowest, sent - a_now + b_now, a_now)
  }
}

internal proof fn same_flights_may_match(
  network: Network,
  a: Flight,
  a_now: Tick,
  b: Flight,
  b_now: Tick,
) {
  require a.belongs_to(network),
    b.belongs_to(network),
    have_same_copies(network, a, a_now, b, b_now)
  claim a.has_same_firings_spec(network, a_now, b, b_now)
  claim a.may_match(a_now, b, b_now)

  ours = a.waves.items().map(wave => wave.firing(network, b_now))
  theirs = b.waves.items().map(wave => wave.firing(network, a_now))
  prove every wave in a.waves.items() {
    ours.count_of(wave.firing(network, b_now)) == theirs.count_of(wave.firing(network, b_now))
  } by {
    firing_is_in_both(network, a, a_now, b, b_now, wave)
  }

  prove every wave in b.waves.items() {
    ours.count_of(wave.firing(network, a_now)) == theirs.count_of(wave.firing(network, a_now))
  } by {
    firing_is_in_both(network, b, b_now, a, a_now, wave)
  }

  prove is_permutation(ours, theirs)
  permutation_sum(ours, theirs, firing => hashing.firing_hash_spec(firing.0, firing.1))
  prove a.fingerprint_spec(network, b_now) == b.fingerprint_spec(network, a_now)
  shifting_multiplies(network, a.waves.items(), b_now)
  shifting_multiplies(network, b.waves.items(), a_now)
  hashing.products_wrap(a.fingerprint_spec(network, 0), hashing.tick_weight_spec(b_now))
  hashing.products_wrap(b.fingerprint_spec(network, 0), hashing.tick_weight_spec(a_now))
}

// If the same firings have waves, then a sender's slowest link carries the same pulses.
internal proof fn slowest_pulses_agree(
  network: Network,
  a: Flight,
  a_now: Tick,
  b: Flight,
  b_now: Tick,
  slowest: Link,
  ticks_left: Int,
) {
  require a.belongs_to(network), b.belongs_to(network)
  require a.has_same_firings_spec(network, a_now, b, b_now)
  require every link in network.links {
    if link.from == slowest.from { link.delay <= slowest.delay }
  }

  claim a.copies(network, slowest, a_now + ticks_left)
    == b.copies(network, slowest, b_now + ticks_left)

  waves_are_slowest_pulses(network, a, slowest, a_now + ticks_left - slowest.delay, b_now)
  waves_are_slowest_pulses(network, b, slowest, b_now + ticks_left - slowest.delay, a_now)
}

proof fn sorted_firings_agree(a: [(Int, Int)], b: [(Int, Int)]) {
  require every i in 1..a.size { a[i - 1] <= a[i] }
  require every i in 1..b.size { b[i - 1] <= b[i] }
  claim if is_permutation(a, b) { a == b }

  if is_permutation(a, b) { permutation_sorted(a, b, (x, y) => x < y) }
}

// There's only one way to list the same pulses in order.
internal proof fn listings_agree(a: [Pulse], b: [Pulse]) {
  require are_in_order(a), are_in_order(b), is_permutation(a, b)
  claim a == b

  permutation_sorted(a, b, (x, y) => listing_order(x) < listing_order(y))
}
