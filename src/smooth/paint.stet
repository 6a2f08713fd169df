// Writes enlarged rows, given a byte for each pixel that says which of its places are painted.
//
// The default rules only paint around a corner whose two neighbors are alike, so every color can be
// taken from the pixel above or the one below.

import ../grid { Cell }
import ../image { Length, pixel }

// A pixel's byte has one of these bits for each place that's painted.
pub const top_left: u8 = 1
pub const top_right: u8 = 2
pub const bottom_left: u8 = 4
pub const bottom_right: u8 = 8
pub const top: u8 = 16
pub const bottom: u8 = 32
pub const left: u8 = 64
pub const right: u8 = 128

// What a pixel's byte means.
pub spec fn color_for(place: Cell, marks: u8, above: u8, own: u8, below: u8) -> u8 {
  match place {
    0 => if (marks & top_left) != 0 { above } else { own }
    1 => if (marks & top) != 0 { above } else { own }
    2 => if (marks & top_right) != 0 { above } else { own }
    3 => if (marks & left) == 0 {
      own
    } else {
      side_color(marks, top_left, bottom_left, above, own, below)
    }
    4 => own
    5 => if (marks & right) == 0 {
      own
    } else {
      side_color(marks, top_right, bottom_right, above, own, below)
    }
    6 => if (marks & bottom_left) != 0 { below } else { own }
    7 => if (marks & bottom) != 0 { below } else { own }
    else => if (marks & bottom_right) != 0 { below } else { own }
  }
}

spec fn side_color(marks: u8, upper: u8, lower: u8, above: u8, own: u8, below: u8) -> u8 {
  if (marks & upper) != 0 { above } else if (marks & lower) != 0 { below } else { own }
}

pub const vector_size = 64
type Vector = [u8; vector_size]

// This many pixels are read to fill a vector, so as many bytes have to follow the last pixel.
pub const read_size = 32

// Rows of up to this many pixels are too short for a loop, so they're painted a column at a time.
const max_narrow_width = 2 * vector_size

// `count` rows that are ready to be painted. `pixels` starts a row above them, and goes on to a row
// below.
pub data Matched { pixels: [u8], painted: [u8], width: Length, count: Length }

pub spec fn Matched.color(self, x: Int, y: Int, place: Cell) -> u8 {
  opaque
  at = y * @width + x
  (above, own, below) =
    (pixel(@pixels, at), pixel(@pixels, at + @width), pixel(@pixels, at + 2 * @width))
  color_for(place, pixel(@painted, at), above, own, below)
}

// A whole vector is written even if an enlarged row is shorter. This is how far it overshoots.
pub inline fn spare_size<factor>(width: Length) -> Size { max(vector_size - factor * width, 0) }

// Writes the enlarged rows over the start of `large`, which needs room for the spare bytes too.
pub inline fn Matched.write<factor>(self, edit large: [u8]) {
  if @width <= max_narrow_width {
    @write_narrow<factor>(edit large)
  } else {
    @write_wide<factor>(edit large)
  }
}

// Adds the enlarged rows to the end of `large`.
pub inline fn Matched.append<factor>(self, edit large: List<u8>) {
  if @width > max_narrow_width {
    @append_wide<factor>(edit large)
    return
  }

  (start, size) = (large.size, factor * factor * @width * @count)
  large.grow_by(size + spare_size<factor>(@width), 0)
  @write_narrow<factor>(edit large[start..])
  large.truncate(start + size)
}

// A write to memory that isn't in the cache is slow, so it's fetched this many bytes ahead.
const prefetch_distance = 2048

simd fn Matched.write_wide<factor>(self, edit large: [u8]) {
  @by_rows<factor>((at, vector, _) => {
    large.prefetch(at + prefetch_distance)
    store(edit large, at, vector)
  })
}

// This saves zeroing the picture first, which is half of all the writes to it.
simd fn Matched.append_wide<factor>(self, edit large: List<u8>) {
  start = large.size
  @by_rows<factor>((at, vector, may_overlap) => {
    large.prefetch(large.size + prefetch_distance)
    if may_overlap { large.truncate(start + at) }
    large.extend(vector)
  })
}

// Passes each vector of the enlarged rows to `put`, in order, with its position and whether it
// may overlap the one before.
inline fn Matched.by_rows<factor>(self, put: fn(Size, Vector, Bool)) {
  line = factor * @width
  for y in 0..@count {
    row = @run(y * @width, @width)
    start = y * factor * line
    row.put_line<factor, 0>(@width, start, put)
    row.put_line<factor, 1>(@width, start + line, put)
    if factor == 3 { row.put_line<factor, 2>(@width, start + 2 * line, put) }
  }
}

inline fn Run.put_line<factor, part>(
  self,
  width: Length,
  start: Size,
  put: fn(Size, Vector, Bool),
) {
  for group in 0..width / vector_size {
    x = group * vector_size
    at = start + factor * x
    put(at, @enlarged<factor>(x, 0)[part], false)
    put(at + vector_size, @enlarged<factor>(x, vector_size)[part], false)
    if factor == 3 {
      put(at + 2 * vector_size, @enlarged<factor>(x, 2 * vector_size)[part], false)
    }
  }

  if width % vector_size == 0 { return }
  cover_row<factor>(width.round_down(vector_size), width, (x, skipped) => {
    put(start + factor * x + skipped, @enlarged<factor>(x, skipped)[part], true)
  })
}

simd fn Matched.write_narrow<factor>(self, edit large: [u8]) {
  line = factor * @width
  all = @run(0, @count * @width)
  cover_row<factor>(0, @width, (x, skipped) => {
    var from = x, to = factor * x + skipped
    for _ in 0..@count {
      parts = all.enlarged<factor>(from, skipped)
      edit lines = large[to..][..(factor - 1) * line + vector_size]
      for part in 0..factor { store(edit lines, part * line, parts[part]) }
      from += @width
      to += factor * line
    }
  })
}

// Covers an enlarged row with vectors, from pixel `first` on. It passes `visit` each one's first
// pixel, and how many of that pixel's places it skips.
inline fn cover_row<factor>(first: Size, width: Length, visit: fn(Size, Size)) {
  var x = first
  while x == 0 or factor * (width - x) > vector_size {
    visit(x, 0)
    x += vector_size / factor
  }

  // The last vector ends where the row does, so it overlaps the one before.
  reach = vector_size.ceil_div(factor)
  if x < width { visit(width - reach, factor * reach - vector_size) }
}

// For each of a run of pixels: the one above it, itself, the one below, and its painted places.
type Run { above: [u8], own: [u8], below: [u8], painted: [u8] }

inline fn Matched.run(self, start: Size, count: Size) -> Run {
  size = count + read_size
  Run {
    above: @pixels[start..][..size],
    own: @pixels[start + @width..][..size],
    below: @pixels[start + 2 * @width..][..size],
    painted: @painted[start..][..size],
  }
}

// A vector of each of the `factor` enlarged rows. They start `skipped` places after pixel `first`
// does. This is only fast if `skipped` is a constant.
inline fn Run.enlarged<factor>(self, first: Size, skipped: Size) -> [Vector; 3] {
  (from, phase) = (first + skipped / factor, skipped % factor)
  above = stretched<factor>(@above, from, phase)
  own = stretched<factor>(@own, from, phase)
  below = stretched<factor>(@below, from, phase)
  places = stretched<factor>(@painted, from, phase)
  upper_places = repeated<factor>(top_left, top, top_right, phase)
  middle_places = repeated<factor>(left, 0, right, phase)
  lower_places = repeated<factor>(bottom_left, bottom, bottom_right, phase)

  var upper = copy own, middle = copy own, lower = copy own
  for k in 0..vector_size {
    is_upper = (places[k] & upper_places[k]) != 0
    upper[k] = if is_upper { above[k] } else { own[k] }
    lower[k] = if (places[k] & lower_places[k]) != 0 { below[k] } else { own[k] }

    // A side is only painted along with one of its corners, and in the same color.
    side = if is_upper { upper[k] } else { lower[k] }
    middle[k] = if (places[k] & middle_places[k]) != 0 { side } else { own[k] }
  }

  if factor == 2 { [upper, lower, lower] } else { [upper, middle, lower] }
}

// Gives each lane one of three values, by its column in its enlarged pixel.
inline fn repeated<factor>(first: u8, between: u8, last: u8, phase: Size) -> Vector {
  var vector: Vector = [0; vector_size]
  for k in 0..vector_size {
    column = (k + phase) % factor
    vector[k] = if column == 0 { first } else if column == factor - 1 { last } else { between }
  }

  vector
}

// Repeats each byte `factor` times.
inline fn stretched<factor>(bytes: [u8], at: Size, phase: Size) -> Vector {
  source = bytes[at..][..read_size]
  var narrow = [u8(0); read_size], wide: Vector = [0; vector_size]
  for k in 0..read_size { narrow[k] = source[k] }
  for k in 0..vector_size { wide[k] = narrow[(k + phase) / factor] }
  wide
}

pub inline fn store(edit bytes: [u8], at: Size, vector: [u8; vector_size]) {
  claim 0 <= at <= bytes.size - vector_size
  claim every n in 0..bytes.size {
    bytes[n] == if at <= n < at + vector_size { vector[n - at] } else { (old bytes)[n] }
  }

  edit target = bytes[at..][..vector_size]
  for k in 0..vector_size { target[k] = vector[k] }
}
