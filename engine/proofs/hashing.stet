// Why the arithmetic that wraps agrees with exact powers and products.

part of hashing

internal proof fn later_firings_weigh_more(sender: Int, tick: Int, shift: Int) {
  require tick >= 0, shift >= 0
  claim firing_hash_spec(sender, tick + shift)
    == firing_hash_spec(sender, tick) * tick_weight_spec(shift)

  power_of_sum(splitmix.increment, tick, shift)
}

internal proof fn products_wrap(a: Int, b: Int) {
  claim wrapped(wrapped(a) * wrapped(b)) == wrapped(a * b)
}

proof fn squaring_halves(weight: u64, square: u64, exponent: Int) {
  require exponent > 0

  spec next = if exponent % 2 == 1 { weight *% square } else { weight }
  claim wrapped(next * Int(square *% square).power(exponent / 2))
    == wrapped(weight * Int(square).power(exponent))

  half = exponent / 2
  odd = if exponent % 2 == 1 { Int(square) } else { 1 }
  rest = (Int(square) * square).power(half)
  power_of_product(square, square, half)
  power_of_sum(square, half, half)
  prove Int(square).power(exponent) == odd * rest
  power_of_remainder(Int(square) * square, half, 1 << 64)
  products_wrap(next, Int(square *% square).power(half))
  products_wrap(weight * odd, rest)
}
