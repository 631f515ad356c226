// The pulses that have been sent and haven't arrived yet.

import splitmix
import ./network { Link, Network }

// A pulse on its way along a link.
pub data Pulse { link: Link, ticks_left: Int }

// What's left of one firing. A network keeps a sender's links together and in order of delay, so a
// firing only has to remember the position of its next link, and when that one's pulse arrives.
type Wave { arrival: Int, next_link: Int }

// Every call has to be given the network that it was made for.
internal type Flight {
  waves: Heap<Wave>,
  // For each timer that sends to any, the position of its first link.
  first_links: List<Int?>,
  // The wrapping sum of `firing_hash` over the firings that have a wave.
  fingerprint: u64 = 0,
}
  claim is_heap(@waves.items(), arrives_before)

internal fn Flight.new(network: Network) -> Flight {
  claim result.next_arrival() is none

  var first_links = List<Int?>.filled(network.timers.size, none)
  for position, link in reverse network.links { first_links[link.from] = position }
  Flight { waves: Heap(), first_links }
}

internal fn Flight.next_arrival(self) -> Int? { @waves.peek()?.arrival }

// Sends a pulse along each of the sender's links.
internal fn Flight.launch(edit self, network: Network, sender: Int, tick: Int) {
  claim if @next_arrival() is some(next) { next >= tick or (old self).next_arrival() == next }

  next_link = @first_links[sender] else return
  @waves.push(Wave { arrival: tick + network.links[next_link].delay, next_link }, arrives_before)
  @fingerprint = @fingerprint +% firing_hash(sender, tick)
}

// Removes one firing's pulses that are due at the next arrival, and returns their links.
internal fn Flight.land(edit self, network: Network) -> [Link] {
  from network
  claim every link in result { network.links.has(link) }
  claim if @next_arrival() is some(next) {
    (old self).next_arrival() is some(landed) and landed <= next
  }

  wave = copy (@waves.peek() else panic("land is only called when a pulse is due"))
  links = network.links
  first = links[wave.next_link]
  var end = wave.next_link + 1
  while end < links.size and links[end].from == first.from and links[end].delay == first.delay {
    end += 1
  }

  sent = wave.arrival - first.delay
  if end < links.size and links[end].from == first.from {
    @waves.replace_first(Wave { arrival: sent + links[end].delay, next_link: end }, arrives_before)
  } else {
    @waves.pop(arrives_before)
    @fingerprint = @fingerprint -% firing_hash(first.from, sent)
  }

  links[wave.next_link..end]
}

// Lists the pulses by how soon they arrive, and then in the order of the network's links.
internal fn Flight.pulses(self, network: Network, now: Int) -> List<Pulse> {
  var pulses = List<Pulse>()
  for wave in @waves.unordered() {
    first = network.links[wave.next_link]
    age = now - (wave.arrival - first.delay)
    for link in network.links[wave.next_link..] {
      if link.from != first.from { break }
      pulses.push(Pulse { link, ticks_left: link.delay - age })
    }
  }

  pulses.sort_by(pulse => (pulse.ticks_left, pulse.link.from, pulse.link.delay, pulse.link.to))
  pulses
}

// Returns false for nearly all flights whose pulses differ, and never for two whose pulses are the
// same, each seen from its own `now`. It takes no longer when there are many.
internal fn Flight.may_match(self, now: Int, other: Flight, other_now: Int) -> Bool {
  @fingerprint *% tick_weight(other_now) == other.fingerprint *% tick_weight(now)
}

fn firing_hash(sender: Int, tick: Int) -> u64 {
  (splitmix.mix(u64(sender)) | 1) *% tick_weight(tick)
}

// Raises an odd constant to the power of the tick. So moving every firing later by n ticks
// multiplies a fingerprint by the weight of n.
fn tick_weight(tick: Int) -> u64 {
  var weight = u64(1), square = splitmix.increment, exponent = tick
  while exponent > 0 {
    if exponent % 2 == 1 { weight = weight *% square }
    square = square *% square
    exponent /= 2
  }

  weight
}

fn arrives_before(a: Wave, b: Wave) -> Bool { a.arrival < b.arrival }
