// The pulses that have been sent and haven't arrived yet.

part proofs/flight

import ./hashing
import ./hashing { firing_hash, tick_weight }
import ./network { Link, Network, links_are_in_order }
import ./timer { Tick, max_tick }

// A pulse on its way along a link.
pub data Pulse { link: Link, ticks_left: Int }

// What's left of one firing. A network keeps a sender's links together and in order of delay, so a
// firing only has to remember the position of its next link, and when that one's pulse arrives.
type Wave { arrival: Int, next_link: Int }

// Every call has to be given the network that it was made for.
internal type Flight {
  waves: Heap<Wave>,
  // For each timer that sends to any, the position of its first link.
  first_links: List<Int?>,
  // The wrapping sum of `firing_hash` over the firings that have a wave.
  fingerprint: u64 = 0,
}
  claim is_heap(@waves.items(), arrives_before)

internal fn Flight.new(network: Network) -> Flight {
  claim result.belongs_to(network) and result.next_arrival() is none
  claim every link in network.links {
    every arrival: Int { result.copies(network, link, arrival) == 0 }
  }

  var first_links = List<Int?>.filled(network.timers.size, none)
  for position, link in reverse network.links {
    invariant every sender, first in first_links { is_first_link(network, sender, first, position) }

    first_links[link.from] = position
  }

  Flight { waves: Heap(), first_links }
}

internal fn Flight.next_arrival(self) -> Int? { @waves.peek()?.arrival }

// Sends a pulse along each of the sender's links.
internal fn Flight.launch(edit self, network: Network, sender: Int, tick: Int) {
  proved require @belongs_to(network)
    and 0 <= sender < network.timers.size
    and 0 <= tick <= max_tick
  claim @belongs_to(network)
  claim every link in network.links {
    every arrival: Int {
      @copies(network, link, arrival)
        == (old self).copies(network, link, arrival)
          + Int(link.from == sender and arrival == tick + link.delay)
    }
  }

  claim if @next_arrival() is some(next) { next >= tick or (old self).next_arrival() == next }

  proof links_are_in_order(network)
  next_link = @first_links[sender] else return
  @waves.push(Wave { arrival: tick + network.links[next_link].delay, next_link }, arrives_before)
  @fingerprint = @fingerprint +% firing_hash(sender, tick)
  prove @fingerprint_spec(network, 0)
    == (old self).fingerprint_spec(network, 0) + hashing.firing_hash_spec(sender, tick)
}

// Removes one firing's pulses that are due at the next arrival, and returns their links.
internal fn Flight.land(edit self, network: Network) -> [Link] {
  from network
  proved require @belongs_to(network)
  require @next_arrival() is not none
  claim @belongs_to(network)
  claim result.size > 0 and result == network.links.filter(link => travel_together(link, result[0]))
  claim every link in network.links {
    every arrival: Int {
      @copies(network, link, arrival)
        == (old self).copies(network, link, arrival)
          - Int(travel_together(link, result[0]) and (old self).next_arrival() == arrival)
    }
  }

  claim every link in result { network.links.has(link) }
  claim if @next_arrival() is some(next) {
    (old self).next_arrival() is some(landed) and landed <= next
  }

  wave = copy (@waves.peek() else never)
  links = network.links
  first = links[wave.next_link]
  end = wave.end_of_landing(network)
  sent = wave.arrival - first.delay
  if end < links.size and links[end].from == first.from {
    @waves.replace_first(Wave { arrival: sent + links[end].delay, next_link: end }, arrives_before)
    prove @fingerprint_spec(network, 0) == (old self).fingerprint_spec(network, 0)
  } else {
    @waves.pop(arrives_before)
    @fingerprint = @fingerprint -% firing_hash(first.from, sent)
    prove @fingerprint_spec(network, 0)
      == (old self).fingerprint_spec(network, 0) - hashing.firing_hash_spec(first.from, sent)
  }

  links[wave.next_link..end]
}

// Returns the position after the links whose pulses this wave delivers next.
fn Wave.end_of_landing(self, network: Network) -> Int {
  proved require @belongs_to(network)

  spec group = network.links[@next_link]
  claim @next_link < result <= network.links.size
  claim network.links[@next_link..result]
    == network.links.filter(link => travel_together(link, group))

  // Among its sender's slower links, the one at that position is the quickest.
  claim every link in network.links {
    (link.from == group.from and link.delay > group.delay)
      == (network.links.get(result) is some(next)
        and next.from == group.from
        and link.from == group.from
        and next.delay <= link.delay)
  }

  links = network.links
  first = links[@next_link]
  var end = @next_link + 1
  while end < links.size and links[end].from == first.from and links[end].delay == first.delay {
    end += 1
  }

  proof links_are_in_order(network)
  proof filter_is_slice(links, first, @next_link, end)
  end
}

// Lists the pulses by how soon they arrive, and then in the order of the network's links.
internal fn Flight.pulses(self, network: Network, now: Int) -> List<Pulse> {
  proved require @belongs_to(network) and 0 <= now <= max_tick
  claim are_in_order(result)
  claim every pulse: Pulse {
    result.count_of(pulse)
      == network.links.count_of(pulse.link) * @copies(network, pulse.link, now + pulse.ticks_left)
  }

  var pulses = List<Pulse>()
  for done, wave in @waves.unordered() {
    invariant every pulse: Pulse {
      pulses.count_of(pulse)
        == network.links.count_of(pulse.link) * @waves.items()[..done]
          .count(each => each.carries(network, pulse.link, now + pulse.ticks_left))
    }

    wave.list_pulses(network, now, edit pulses)
  }

  pulses.sort_by(listing_order)
  pulses
}

fn Wave.list_pulses(self, network: Network, now: Int, edit pulses: List<Pulse>) {
  proved require @belongs_to(network) and 0 <= now <= max_tick
  claim every pulse: Pulse {
    pulses.count_of(pulse)
      == (old pulses).count_of(pulse)
        + if @carries(network, pulse.link, now + pulse.ticks_left) {
          network.links.count_of(pulse.link)
        } else {
          0
        }
  }

  links = network.links
  first = links[@next_link]
  age = now - (@arrival - first.delay)
  var end = @next_link
  while end < links.size and links[end].from == first.from {
    invariant every pulse: Pulse {
      pulses.count_of(pulse)
        == (old pulses).count_of(pulse)
          + if @carries(network, pulse.link, now + pulse.ticks_left) {
            links[..end].count_of(pulse.link)
          } else {
            0
          }
    }

    pulses.push(Pulse { link: links[end], ticks_left: links[end].delay - age })
    end += 1
  }

  prove every link in links[end..] { link.from > first.from }
}

fn listing_order(pulse: Pulse) -> (Int, Int, Int, Int) {
  (pulse.ticks_left, pulse.link.from, pulse.link.delay, pulse.link.to)
}

pub spec fn are_in_order(pulses: [Pulse]) -> Bool {
  every i in 1..pulses.size { listing_order(pulses[i - 1]) <= listing_order(pulses[i]) }
}

// Returns false for nearly all flights whose pulses differ, and never for two whose pulses are the
// same, each seen from its own `now`. It takes no longer when there are many.
internal fn Flight.may_match(self, now: Int, other: Flight, other_now: Int) -> Bool {
  @fingerprint *% tick_weight(other_now) == other.fingerprint *% tick_weight(now)
}

// Says whether the same firings have pulses in flight, each seen from its own `now`. That decides
// the pulses, of which there may be thousands for each firing.
internal fn Flight.has_same_firings(
  self,
  network: Network,
  now: Int,
  other: Flight,
  other_now: Int,
) -> Bool {
  proved require @belongs_to(network) and other.belongs_to(network)
  proved require 0 <= now <= max_tick and 0 <= other_now <= max_tick
  claim result == @has_same_firings_spec(network, now, other, other_now)

  ours = @sorted_firings(network, other_now)
  theirs = other.sorted_firings(network, now)
  proof sorted_firings_agree(ours, theirs)
  ours == theirs
}

// Lists the sender and the tick of each wave's firing, moved `shift` ticks later.
fn Flight.sorted_firings(self, network: Network, shift: Int) -> List<(Int, Int)> {
  proved require @belongs_to(network) and 0 <= shift <= max_tick
  claim is_permutation(result, @waves.items().map(wave => wave.firing(network, shift)))
  claim every i in 1..result.size { result[i - 1] <= result[i] }

  var firings = @waves.unordered().map(wave => {
    next = network.links[wave.next_link]
    (next.from, wave.arrival - next.delay + shift)
  })

  prove firings == @waves.items().map(wave => wave.firing(network, shift))
  firings.sort()
  firings
}

fn arrives_before(a: Wave, b: Wave) -> Bool { a.arrival < b.arrival }

// How many pulses are on their way along a link, to arrive at this tick. If the network has the
// link twice, each of the two has that many.
internal spec fn Flight.copies(self, network: Network, link: Link, arrival: Int) -> Int {
  @waves.items().count(wave => wave.carries(network, link, arrival))
}

spec fn Wave.carries(self, network: Network, link: Link, arrival: Int) -> Bool {
  network.links.get(@next_link) is some(next)
    and next.from == link.from
    and next.delay <= link.delay
    and arrival == @arrival + link.delay - next.delay
}

internal spec fn travel_together(a: Link, b: Link) -> Bool {
  a.from == b.from and a.delay == b.delay
}

internal spec fn Flight.belongs_to(self, network: Network) -> Bool {
  @first_links.size == network.timers.size
    and (every sender, first in @first_links { is_first_link(network, sender, first, 0) })
    and (every wave in @waves.items() { wave.belongs_to(network) })
    and @fingerprint == hashing.wrapped(@fingerprint_spec(network, 0))
}
