// Hashes a firing so that a sum of such hashes can be moved in time by one multiplication.

part proofs/hashing

import splitmix

internal fn firing_hash(sender: Size, tick: Int) -> u64 {
  proved require tick >= 0
  claim result == wrapped(firing_hash_spec(sender, tick))

  (splitmix.mix(u64(sender)) | 1) *% tick_weight(tick)
}

// Raises an odd constant to the power of the tick. So moving every firing later by n ticks
// multiplies a fingerprint by the weight of n.
internal fn tick_weight(tick: Int) -> u64 {
  claim if tick >= 0 { result == wrapped(tick_weight_spec(tick)) }
  claim terminates
  claim never panics

  var weight = u64(1), square = splitmix.increment, exponent = tick
  while exponent > 0 {
    invariant if tick >= 0 {
      exponent >= 0
        and wrapped(weight * Int(square).power(exponent)) == wrapped(tick_weight_spec(tick))
    }

    proof squaring_halves(weight, square, exponent)
    if exponent % 2 == 1 { weight = weight *% square }
    square = square *% square
    exponent /= 2
  }

  weight
}

// The same numbers, before they wrap.
internal spec fn firing_hash_spec(sender: Int, tick: Int) -> Int {
  opaque

  if Size.of(sender) is some(known) { sender_hash(u64(known)) * tick_weight_spec(tick) } else { 0 }
}

// This spells out `splitmix.mix`, because a `proved require` leads here, and so it can't call code
// that also runs. The comment above `must not panic` in pulses.stet says why.
spec fn sender_hash(sender: u64) -> u64 {
  once = (sender ^ (sender >> 30)) *% 0xbf58_476d_1ce4_e5b9
  twice = (once ^ (once >> 27)) *% 0x94d0_49bb_1331_11eb
  (twice ^ (twice >> 31)) | 1
}

internal spec fn tick_weight_spec(tick: Int) -> Int { Int(splitmix.increment).power(tick) }

internal spec fn wrapped(n: Int) -> Int { n.floor_mod(1 << 64) }
