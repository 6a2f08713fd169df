// Facts about rows that lie end to end, which the proofs of both kernels use.

pub proof fn splits(n: Int, length: Int, whole: Int, rest: Int) {
  require 0 <= rest < length, n == whole * length + rest
  claim n.floor_div(length) == whole and n.floor_mod(length) == rest
  claim if n >= 0 { n / length == whole and n % length == rest }

  if n.floor_div(length) < whole { mul_monotonic(n.floor_div(length) + 1, whole, length) }
  if n.floor_div(length) > whole { mul_monotonic(whole + 1, n.floor_div(length), length) }
}

pub proof fn multiples_drop_out(n: Int, multiple: Int, period: Int) {
  require period > 0, multiple.floor_mod(period) == 0
  claim (n + multiple).floor_mod(period) == n.floor_mod(period)

  splits(
    n + multiple,
    period,
    n.floor_div(period) + multiple.floor_div(period),
    n.floor_mod(period),
  )
}

pub proof fn next_in_column(n: Int, length: Int) {
  require n >= 0, length > 0
  claim (n + length) % length == n % length
  claim every other in n + 1..n + length { other % length != n % length } by {
    if other - n + n % length < length {
      splits(other, length, n / length, other - n + n % length)
    } else {
      splits(other, length, n / length + 1, other - n + n % length - length)
    }
  }

  splits(n + length, length, n / length + 1, n % length)
}
