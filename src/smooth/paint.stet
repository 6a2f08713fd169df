// Writes enlarged rows, given a byte for each pixel that says which of its places are painted.
//
// The default rules only paint around a corner whose two neighbors are alike, so every color can be
// taken from the pixel above or the one below.

import ../arithmetic { splits }
import ../grid { Cell, place_at, scale_of }
import ../image { Length, pixel }

part proofs/paint

// A pixel's byte has one of these bits for each place that's painted.
pub const top_left: u8 = 1
pub const top_right: u8 = 2
pub const bottom_left: u8 = 4
pub const bottom_right: u8 = 8
pub const top: u8 = 16
pub const bottom: u8 = 32
pub const left: u8 = 64
pub const right: u8 = 128

pub const vector_size = 64
type Vector = [u8; vector_size]

// This many pixels are read to fill a vector, so as many bytes have to follow the last pixel.
pub const read_size = 32

// Rows of up to this many pixels are too short for a loop, so they're painted a column at a time.
const max_narrow_width = 2 * vector_size

// `count` rows that are ready to be painted. `pixels` starts a row above them, and goes on to a row
// below.
pub data Matched { pixels: [u8], painted: [u8], width: Length, count: Length }

// A whole vector is written even if an enlarged row is shorter. This is how far it overshoots.
pub inline fn spare_size<factor>(width: Length) -> Size { max(vector_size - factor * width, 0) }

// Writes the enlarged rows over the start of `large`, which needs room for the spare bytes too.
pub inline fn Matched.write<factor>(self, edit large: [u8]) {
  proved require factor is 2 | 3
  claim @has_written(factor, large, 0, @size(factor))

  if @width <= max_narrow_width {
    @write_narrow<factor>(edit large)
  } else {
    @write_wide<factor>(edit large)
  }
}

// Adds the enlarged rows to the end of `large`.
pub inline fn Matched.append<factor>(self, edit large: List<u8>) {
  proved require factor is 2 | 3
  claim @has_appended(factor, large, old large, @size(factor))

  if @width > max_narrow_width {
    @append_wide<factor>(edit large)
    return
  }

  (start, size) = (large.size, factor * factor * @width * @count)
  large.grow_by(size + spare_size<factor>(@width), 0)
  @write_narrow<factor>(edit large[start..])
  large.truncate(start + size)
}

// A write to memory that isn't in the cache is slow, so it's fetched this many bytes ahead.
const prefetch_distance = 2048

simd fn Matched.write_wide<factor>(self, edit large: [u8]) {
  proved require factor is 2 | 3, @width > max_narrow_width
  claim @has_written(factor, large, 0, @size(factor))

  for y in 0..@count {
    row = @run(y * @width, @width)
    @write_line<factor, 0>(y, row, edit large)
    @write_line<factor, 1>(y, row, edit large)
    if factor == 3 { @write_line<factor, 2>(y, row, edit large) }
  }
}

// Writes line `part` of those that row y becomes.
inline fn Matched.write_line<factor, part>(self, y: Size, row: Run, edit large: [u8]) {
  proved require @is_wide_line(factor, y, part, row)
  proved require @has_written(factor, large, 0, @line_start(factor, y, part))
  claim @has_written(factor, large, 0, @line_start(factor, y, part + 1))

  start = (factor * y + part) * (factor * @width)
  for group in 0..@width / vector_size {
    invariant @has_written(factor, large, 0, start + factor * group * vector_size)

    x = group * vector_size
    at = start + factor * x
    put(edit large, at, @vector<factor, part>(y, row, x, 0))
    put(edit large, at + vector_size, @vector<factor, part>(y, row, x, vector_size))
    if factor == 3 {
      put(edit large, at + 2 * vector_size, @vector<factor, part>(y, row, x, 2 * vector_size))
    }
  }

  if @width % vector_size == 0 { return }
  var x = @width.round_down(vector_size)
  while factor * (@width - x) > vector_size {
    invariant 0 <= x and @has_written(factor, large, 0, start + factor * x)

    put(edit large, start + factor * x, @vector<factor, part>(y, row, x, 0))
    x += vector_size / factor
  }

  (last, skipped) = last_vector<factor>(@width)
  put(edit large, start + factor * last + skipped, @vector<factor, part>(y, row, last, skipped))
}

inline fn put(edit large: [u8], at: Size, vector: Vector) {
  large.prefetch(at + prefetch_distance)
  store(edit large, at, vector)
}

// This saves zeroing the picture first, which is half of all the writes to it.
simd fn Matched.append_wide<factor>(self, edit large: List<u8>) {
  proved require factor is 2 | 3, @width > max_narrow_width
  claim @has_appended(factor, large, old large, @size(factor))

  spec earlier = large
  for y in 0..@count {
    row = @run(y * @width, @width)
    @append_line<factor, 0>(y, row, edit large, proof_only(earlier))
    @append_line<factor, 1>(y, row, edit large, proof_only(earlier))
    if factor == 3 {
      @append_line<factor, 2>(y, row, edit large, proof_only(earlier))
    }
  }
}

// `earlier` is what the picture had before these rows.
inline fn Matched.append_line<factor, part>(
  self,
  y: Size,
  row: Run,
  edit large: List<u8>,
  earlier: ProofOnly<List<u8>>,
) {
  proved require @is_wide_line(factor, y, part, row)
  proved require @has_appended(factor, large, earlier, @line_start(factor, y, part))
  claim @has_appended(factor, large, earlier, @line_start(factor, y, part + 1))

  start = large.size
  spec done = @line_start(factor, y, part)
  for group in 0..@width / vector_size {
    x = group * vector_size
    add(edit large, @vector<factor, part>(y, row, x, 0))
    add(edit large, @vector<factor, part>(y, row, x, vector_size))
    if factor == 3 {
      add(edit large, @vector<factor, part>(y, row, x, 2 * vector_size))
    }
  }

  if @width % vector_size == 0 { return }
  var x = @width.round_down(vector_size)
  while factor * (@width - x) > vector_size {
    invariant 0 <= x and @has_appended(factor, large, earlier, done + factor * x)

    add(edit large, @vector<factor, part>(y, row, x, 0))
    x += vector_size / factor
    large.truncate(start + factor * x)
  }

  (last, skipped) = last_vector<factor>(@width)
  large.truncate(start + factor * last + skipped)
  add(edit large, @vector<factor, part>(y, row, last, skipped))
}

inline fn add(edit large: List<u8>, vector: Vector) {
  large.prefetch(large.size + prefetch_distance)
  large.extend(vector)
}

// The vector of a line that starts `skipped` places after pixel x does.
inline fn Matched.vector<factor, part>(self, y: Size, row: Run, x: Size, skipped: Size) -> Vector {
  proved require @is_wide_line(factor, y, part, row)
  proved require factor * x + skipped + vector_size <= factor * @width
  spec at = @line_start(factor, y, part) + factor * x + skipped
  claim every n in at..at + vector_size { result[n - at] == @output(factor, n) }

  vector = row.enlarged<factor>(x, skipped)[part]
  prove every n in at..at + vector_size { vector[n - at] == @output(factor, n) } by {
    output_in_line(self, factor, y, part, n - @line_start(factor, y, part))
  }

  vector
}

// A line's last vector ends where the line does, so it overlaps the one before. This is its first
// pixel, and how many of that pixel's places it skips.
inline fn last_vector<factor>(width: Length) -> (Int, Size) {
  reach = vector_size.ceil_div(factor)
  (width - reach, factor * reach - vector_size)
}

simd fn Matched.write_narrow<factor>(self, edit large: [u8]) {
  proved require factor is 2 | 3
  claim @has_written(factor, large, 0, @size(factor))

  all = @run(0, @count * @width)
  var x = 0
  while x == 0 or factor * (@width - x) > vector_size {
    @write_column<factor>(all, x, 0, edit large)
    x += vector_size / factor
  }

  (last, skipped) = last_vector<factor>(@width)
  if x < @width { @write_column<factor>(all, last, skipped, edit large) }
}

// Writes a vector of every line, starting `skipped` places after pixel x does.
inline fn Matched.write_column<factor>(self, all: Run, x: Size, skipped: Size, edit large: [u8]) {
  spec column = factor * x + skipped

  proved require factor is 2 | 3, @is_run(all, 0)
  proved require column == 0 or column + vector_size <= factor * @width
  proved require @has_columns(factor, large, column, 0)
  claim @has_columns(factor, large, column + vector_size, 0)

  line = factor * @width
  var from = x, to = factor * x + skipped
  for y in 0..@count {
    invariant from == y * @width + x and to == @line_start(factor, y, 0) + column

    parts = all.enlarged<factor>(from, skipped)
    spec before = large
    store_lines<factor>(edit large, to, line, parts)
    proof row_is_stored(self, factor, all, y, x, skipped, parts, before, large)
    from += @width
    to += factor * line
  }
}

inline fn store_lines<factor>(edit large: [u8], at: Size, line: Size, parts: [Vector; 3]) {
  proved require factor is 2 | 3
  claim at + (factor - 1) * line + vector_size <= large.size
  claim every n in 0..large.size {
    large[n] == stored(factor, parts, line, n - at, (old large)[n])
  }

  edit lines = large[at..][..(factor - 1) * line + vector_size]
  store(edit lines, 0, parts[0])
  store(edit lines, line, parts[1])
  if factor == 3 { store(edit lines, 2 * line, parts[2]) }
}

// For each of a run of pixels: the one above it, itself, the one below, and its painted places.
type Run { above: [u8], own: [u8], below: [u8], painted: [u8] }

inline fn Matched.run(self, start: Size, count: Size) -> Run {
  claim @is_run(result, start)

  size = count + read_size
  Run {
    above: @pixels[start..][..size],
    own: @pixels[start + @width..][..size],
    below: @pixels[start + 2 * @width..][..size],
    painted: @painted[start..][..size],
  }
}

// A vector of each of the `factor` enlarged rows. They start `skipped` places after pixel `first`
// does. This is only fast if `skipped` is a constant.
inline fn Run.enlarged<factor>(self, first: Size, skipped: Size) -> [Vector; 3] {
  proved require factor is 2 | 3
  claim are_vectors_of(factor, result, self, first, skipped)

  (from, phase) = (first + skipped / factor, skipped % factor)
  above = stretched<factor>(@above, from, phase)
  own = stretched<factor>(@own, from, phase)
  below = stretched<factor>(@below, from, phase)
  places = stretched<factor>(@painted, from, phase)
  upper_places = repeated<factor>(top_left, top, top_right, phase)
  middle_places = repeated<factor>(left, 0, right, phase)
  lower_places = repeated<factor>(bottom_left, bottom, bottom_right, phase)

  var upper = copy own, middle = copy own, lower = copy own
  for k in 0..vector_size {
    is_upper = (places[k] & upper_places[k]) != 0
    upper[k] = if is_upper { above[k] } else { own[k] }
    lower[k] = if (places[k] & lower_places[k]) != 0 { below[k] } else { own[k] }

    // A side is only painted along with one of its corners, and in the same color.
    side = if is_upper { upper[k] } else { lower[k] }
    middle[k] = if (places[k] & middle_places[k]) != 0 { side } else { own[k] }
  }

  prove every k in 0..vector_size {
    (at, column) = (first + (skipped + k) / factor, (skipped + k) % factor)
    @has(at)
      and upper[k] == @color(at, place_at(scale_of(factor), column, 0))
      and lower[k] == @color(at, place_at(scale_of(factor), column, factor - 1))
      and (factor == 2 or middle[k] == @color(at, 3 + column))
  } by {
    prove from + (k + phase) / factor == first + (skipped + k) / factor
    prove (k + phase) % factor == (skipped + k) % factor
    cases (skipped + k) % factor
  }

  if factor == 2 { [upper, lower, lower] } else { [upper, middle, lower] }
}

// Gives each lane one of three values, by its column in its enlarged pixel.
inline fn repeated<factor>(first: u8, between: u8, last: u8, phase: Size) -> Vector {
  claim every k in 0..vector_size {
    column = (k + phase) % factor
    result[k] == if column == 0 { first } else if column == factor - 1 { last } else { between }
  }

  var vector: Vector = [0; vector_size]
  for k in 0..vector_size {
    column = (k + phase) % factor
    vector[k] = if column == 0 { first } else if column == factor - 1 { last } else { between }
  }

  vector
}

// Repeats each byte `factor` times.
inline fn stretched<factor>(bytes: [u8], at: Size, phase: Size) -> Vector {
  claim every k in 0..vector_size {
    at + (k + phase) / factor < bytes.size and result[k] == bytes[at + (k + phase) / factor]
  }

  source = bytes[at..][..read_size]
  var narrow = [u8(0); read_size], wide: Vector = [0; vector_size]
  for k in 0..read_size { narrow[k] = source[k] }
  for k in 0..vector_size { wide[k] = narrow[(k + phase) / factor] }
  wide
}

pub inline fn store(edit bytes: [u8], at: Size, vector: [u8; vector_size]) {
  claim 0 <= at <= bytes.size - vector_size
  claim every n in 0..bytes.size {
    bytes[n] == if at <= n < at + vector_size { vector[n - at] } else { (old bytes)[n] }
  }

  edit target = bytes[at..][..vector_size]
  for k in 0..vector_size { target[k] = vector[k] }
}
