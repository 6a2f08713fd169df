// Why one pattern, shifted for each word, has a bit at every multiple of its period.

part of bits

proof fn pattern_has_multiples(period: Int) {
  require 1 <= period <= word_size
  claim every k in 0..word_size { has_bit(multiples[period - 1], k) == (k % period == 0) } by {
    cases period
  }

  claim multiples[period - 1].leading_zeros() == 63 % period
}

// `next` is the first bit to clear in the word that starts at bit `start`.
proof fn pattern_fits_word(period: Size, cleared: Size, start: Int, next: Int, k: Int) {
  require 0 <= next < period, 0 <= k < word_size, (start + next - cleared).floor_mod(period) == 0
  claim ((start + k - cleared).floor_mod(period) == 0)
    == (next <= k and has_bit(multiples[min(period, word_size) - 1], k - next))

  pattern_has_multiples(min(period, word_size))
  multiples_drop_out(k - next, start + next - cleared, period)
}

proof fn drift_keeps_step(period: Size, drift: Int, distance: Int, wraps: Bool) {
  require period > 0, distance.floor_mod(period) == 0
  require drift == multiples[min(period, word_size) - 1].leading_zeros() + 1
  claim 1 <= drift <= period
  claim (distance + word_size - drift + if wraps { period } else { 0 }).floor_mod(period) == 0

  pattern_has_multiples(min(period, word_size))
  whole = distance.floor_div(period) + 63 / period + Int(wraps)
  splits(distance + word_size - drift + if wraps { period } else { 0 }, period, whole, 0)
}
