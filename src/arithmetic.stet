// Facts about rows that lie end to end, which the proofs of both kernels use.

pub proof fn splits(n: Int, length: Int, whole: Int, rest: Int) {
  require 0 <= rest < length, n == whole * length + rest
  claim n.floor_div(length) == whole and n.floor_mod(length) == rest
  claim if n >= 0 { n / length == whole and n % length == rest }
}

pub proof fn multiples_drop_out(n: Int, multiple: Int, period: Int) {
  require period > 0, multiple.floor_mod(period) == 0
  claim (n + multiple).floor_mod(period) == n.floor_mod(period)
}

// A row has whole sprites, so a pixel's column in its sprite is the same counted from any row.
pub proof fn column_in_sprite(y: Int, x: Int, width: Int, length: Int) {
  spec column = x.floor_mod(length)

  require length > 0, 0 <= x < width, width % length == 0

  claim (y * width + x).floor_mod(length) == column
  claim ((y * width + x + 1).floor_mod(length) == 0) == (column == length - 1)
  claim 0 <= x - column <= width - length
}

pub proof fn one_row(start: Int, length: Int) {
  require start >= 0, length > 0, start % length == 0
  claim (start + length) % length == 0
  claim every n in start..start + length {
    n % length == n - start and n.floor_mod(length) == n - start
  }
}

pub proof fn row_in_strip(y: Int, x: Int, width: Int, count: Int) {
  spec at = y * width + x

  require 0 <= x < width, 0 <= y < count

  claim 0 <= at < count * width and at % width == x and at / width == y
  claim (at < width) == (y == 0) and (at >= (count - 1) * width) == (y == count - 1)
}
