// Writes enlarged rows, given a byte for each pixel that says which of its places are painted.
//
// The default rules only paint around a corner whose two neighbors are alike, so every color can be
// taken from the pixel above or the one below.

import ../image { Length }

// A pixel's byte has one of these bits for each place that's painted.
pub const top_left: u8 = 1
pub const top_right: u8 = 2
pub const bottom_left: u8 = 4
pub const bottom_right: u8 = 8
pub const top: u8 = 16
pub const bottom: u8 = 32
pub const left: u8 = 64
pub const right: u8 = 128

pub const vector_size = 64
type Vector = [u8; vector_size]

// This many pixels are read to fill a vector, so as many bytes have to follow the last pixel.
pub const read_size = 32

// `pixels` starts a row above the first one, and goes on to a row below the last. If an enlarged
// row is shorter than a vector, then `large` needs room for a whole one in its last row.
pub inline fn rows<factor>(
  pixels: [u8],
  painted: [u8],
  width: Length,
  count: Size,
  edit large: [u8],
) {
  if width <= 2 * vector_size {
    by_columns<factor>(pixels, painted, width, count, 0, edit large)
    return
  }

  by_rows<factor>(pixels, painted, width, count, edit large)
  done = width - width % vector_size
  if done < width {
    by_columns<factor>(pixels, painted, width, count, done, edit large)
  }
}

// Does each whole group of 64 pixels in each row.
simd fn by_rows<factor>(pixels: [u8], painted: [u8], width: Length, count: Size, edit large: [u8]) {
  line = factor * width
  for y in 0..count {
    near = Rows.at(pixels, painted, width, y * width, width + read_size)
    edit lines = large[y * factor * line..][..factor * line]
    for group in 0..width / vector_size {
      x = group * vector_size
      to = factor * x
      for part in 0..factor {
        for n in 0..factor {
          lines.prefetch((factor + part) * line + to + n * vector_size)
        }
      }

      near.paint<factor, 0>(x, edit lines, to, line)
      if factor == 2 {
        near.paint<2, 0>(x + 32, edit lines, to + 64, line)
      } else {
        near.paint<3, 1>(x + 21, edit lines, to + 64, line)
        near.paint<3, 2>(x + 42, edit lines, to + 128, line)
      }
    }
  }
}

// Does the pixels from column `first` on, going down the image, since their rows are short.
simd fn by_columns<factor>(
  pixels: [u8],
  painted: [u8],
  width: Length,
  count: Size,
  first: Size,
  edit large: [u8],
) {
  line = factor * width
  near = Rows.at(pixels, painted, width, 0, count * width + read_size)
  if line <= vector_size {
    near.paint_column<factor, 0>(0, width, count, edit large)
    return
  }

  var x = first
  while factor * x + vector_size < line {
    near.paint_column<factor, 0>(x, width, count, edit large)
    x += vector_size / factor
  }

  // The last vector ends where the row does, so it overlaps the one before.
  if factor == 2 {
    near.paint_column<2, 0>(width - 32, width, count, edit large)
  } else {
    near.paint_column<3, 2>(width - 22, width, count, edit large)
  }
}

// For each of a run of pixels: the one above it, itself, the one below, and its painted places.
type Rows { above: [u8], own: [u8], below: [u8], painted: [u8] }

inline fn Rows.at(pixels: [u8], painted: [u8], width: Length, start: Size, size: Size) -> Rows {
  Rows {
    above: pixels[start..][..size],
    own: pixels[start + width..][..size],
    below: pixels[start + 2 * width..][..size],
    painted: painted[start..][..size],
  }
}

inline fn Rows.paint_column<factor, skipped>(
  self,
  x: Size,
  width: Length,
  count: Size,
  edit large: [u8],
) {
  line = factor * width
  var from = x, to = factor * x + skipped
  for _ in 0..count {
    @paint<factor, skipped>(from, edit large[to..][..(factor - 1) * line + vector_size], 0, line)
    from += width
    to += factor * line
  }
}

// Writes a vector to each enlarged row. It starts `skipped` places into the pixel at `from`.
inline fn Rows.paint<factor, skipped>(self, from: Size, edit large: [u8], to: Size, line: Size) {
  above = stretched<factor, skipped>(@above, from)
  own = stretched<factor, skipped>(@own, from)
  below = stretched<factor, skipped>(@below, from)
  places = stretched<factor, skipped>(@painted, from)
  upper_places = repeated<factor, skipped>(top_left, top, top_right)
  middle_places = repeated<factor, skipped>(left, 0, right)
  lower_places = repeated<factor, skipped>(bottom_left, bottom, bottom_right)

  var upper = copy own, middle = copy own, lower = copy own
  for k in 0..vector_size {
    is_upper = (places[k] & upper_places[k]) != 0
    upper[k] = if is_upper { above[k] } else { own[k] }
    lower[k] = if (places[k] & lower_places[k]) != 0 { below[k] } else { own[k] }

    // A side is only painted along with one of its corners, and in the same color.
    side = if is_upper { upper[k] } else { lower[k] }
    middle[k] = if (places[k] & middle_places[k]) != 0 { side } else { own[k] }
  }

  store(edit large, to, upper)
  if factor == 3 { store(edit large, to + line, middle) }
  store(edit large, to + (factor - 1) * line, lower)
}

// Gives each lane one of three values, by its column in its enlarged pixel.
inline fn repeated<factor, skipped>(first: u8, between: u8, last: u8) -> Vector {
  var vector: Vector = [0; vector_size]
  for k in 0..vector_size {
    column = (k + skipped) % factor
    vector[k] = if column == 0 { first } else if column == factor - 1 { last } else { between }
  }

  vector
}

// Repeats each byte `factor` times.
inline fn stretched<factor, skipped>(bytes: [u8], at: Size) -> Vector {
  source = bytes[at..][..read_size]
  var narrow = [u8(0); read_size], wide: Vector = [0; vector_size]
  for k in 0..read_size { narrow[k] = source[k] }
  for k in 0..vector_size { wide[k] = narrow[(k + skipped) / factor] }
  wide
}

pub inline fn store(edit bytes: [u8], at: Size, vector: [u8; vector_size]) {
  edit target = bytes[at..][..vector_size]
  for k in 0..vector_size { target[k] = vector[k] }
}
