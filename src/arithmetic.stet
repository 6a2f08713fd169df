// Facts about rows that lie end to end, which the proofs of both kernels use.

pub proof fn splits(n: Int, length: Int, whole: Int, rest: Int) {
  require 0 <= rest < length, n == whole * length + rest
  claim n.floor_div(length) == whole and n.floor_mod(length) == rest
  claim if n >= 0 { n / length == whole and n % length == rest }

  if n.floor_div(length) < whole { mul_monotonic(n.floor_div(length) + 1, whole, length) }
  if n.floor_div(length) > whole { mul_monotonic(whole + 1, n.floor_div(length), length) }
}

pub proof fn multiples_drop_out(n: Int, multiple: Int, period: Int) {
  require period > 0, multiple.floor_mod(period) == 0
  claim (n + multiple).floor_mod(period) == n.floor_mod(period)

  splits(
    n + multiple,
    period,
    n.floor_div(period) + multiple.floor_div(period),
    n.floor_mod(period),
  )
}

pub proof fn next_in_column(n: Int, length: Int) {
  require n >= 0, length > 0
  claim (n + length) % length == n % length
  claim every other in n + 1..n + length { other % length != n % length } by {
    if other - n + n % length < length {
      splits(other, length, n / length, other - n + n % length)
    } else {
      splits(other, length, n / length + 1, other - n + n % length - length)
    }
  }

  splits(n + length, length, n / length + 1, n % length)
}

// A row has whole sprites, so a pixel's column in its sprite is the same counted from any row.
pub proof fn column_in_sprite(y: Int, x: Int, width: Int, length: Int) {
  spec column = x.floor_mod(length)

  require length > 0, 0 <= x < width, width % length == 0

  claim (y * width + x).floor_mod(length) == column
  claim ((y * width + x + 1).floor_mod(length) == 0) == (column == length - 1)
  claim 0 <= x - column <= width - length

  whole = y * (width / length) + x / length
  prove y * width == y * (width / length) * length
  splits(y * width + x, length, whole, column)
  if column == length - 1 {
    splits(y * width + x + 1, length, whole + 1, 0)
  } else {
    splits(y * width + x + 1, length, whole, column + 1)
  }

  if x / length >= width / length { mul_monotonic(width / length, x / length, length) }
  mul_monotonic(x / length + 1, width / length, length)
}

pub proof fn one_row(start: Int, length: Int) {
  require start >= 0, length > 0, start % length == 0
  claim (start + length) % length == 0
  claim every n in start..start + length {
    n % length == n - start and n.floor_mod(length) == n - start
  } by {
    splits(n, length, start / length, n - start)
  }

  splits(start + length, length, start / length + 1, 0)
}

pub proof fn rows_divide(rows: Int, width: Int, length: Int) {
  require rows >= 0, width >= 0, length > 0, width % length == 0
  claim (rows * width) % length == 0

  splits(rows * width, length, rows * (width / length), 0)
}

pub proof fn row_in_strip(y: Int, x: Int, width: Int, count: Int) {
  spec at = y * width + x

  require 0 <= x < width, 0 <= y < count

  claim 0 <= at < count * width and at % width == x and at / width == y
  claim (at < width) == (y == 0) and (at >= (count - 1) * width) == (y == count - 1)

  splits(at, width, y, x)
  mul_nonnegative(y, width)
  mul_monotonic(y + 1, count, width)
  if y > 0 { mul_monotonic(1, y, width) }
  if y < count - 1 { mul_monotonic(y + 2, count, width) }
}
