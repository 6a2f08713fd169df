// What painting has to write. The output counts bytes from the start of the first enlarged line.

part of paint

// What a pixel's byte means.
pub spec fn color_for(place: Cell, marks: u8, above: u8, own: u8, below: u8) -> u8 {
  match place {
    0 => if (marks & top_left) != 0 { above } else { own }
    1 => if (marks & top) != 0 { above } else { own }
    2 => if (marks & top_right) != 0 { above } else { own }
    3 => if (marks & left) == 0 {
      own
    } else {
      side_color(marks, top_left, bottom_left, above, own, below)
    }
    4 => own
    5 => if (marks & right) == 0 {
      own
    } else {
      side_color(marks, top_right, bottom_right, above, own, below)
    }
    6 => if (marks & bottom_left) != 0 { below } else { own }
    7 => if (marks & bottom) != 0 { below } else { own }
    else => if (marks & bottom_right) != 0 { below } else { own }
  }
}

spec fn side_color(marks: u8, upper: u8, lower: u8, above: u8, own: u8, below: u8) -> u8 {
  if (marks & upper) != 0 { above } else if (marks & lower) != 0 { below } else { own }
}

pub spec fn Matched.color(self, x: Int, y: Int, place: Cell) -> u8 {
  @color_of(y * @width + x, place)
}

pub spec fn Matched.color_of(self, at: Int, place: Cell) -> u8 {
  opaque
  (above, own, below) =
    (pixel(@pixels, at), pixel(@pixels, at + @width), pixel(@pixels, at + 2 * @width))
  color_for(place, pixel(@painted, at), above, own, below)
}

pub spec fn Matched.output(self, factor: Int, n: Int) -> u8 {
  opaque
  scale = scale_of(factor)
  (x, y) = (n.floor_mod(scale.factor * @width), n.floor_div(scale.factor * @width))
  place = place_at(scale, x.floor_mod(scale.factor), y.floor_mod(scale.factor))
  @color(x.floor_div(scale.factor), y.floor_div(scale.factor), place)
}

pub spec fn Matched.size(self, factor: Int) -> Int { @line_start(factor, @count, 0) }

pub spec fn Matched.line_start(self, factor: Int, y: Int, part: Int) -> Int {
  (factor * y + part) * (factor * @width)
}

// `count` bytes of the output are in the picture, from `start` on.
pub spec fn Matched.has_written(self, factor: Int, large: [u8], start: Int, count: Int) -> Bool {
  every n in 0..count {
    0 <= start + n < large.size and large[start + n] == @output(factor, n)
  }
}

pub spec fn Matched.has_appended(
  self,
  factor: Int,
  large: [u8],
  earlier: [u8],
  count: Int,
) -> Bool {
  large.size == earlier.size + count and count >= 0 and every n in 0..large.size {
    large[n] == if n < earlier.size { earlier[n] } else { @output(factor, n - earlier.size) }
  }
}

// Every line is right up to this column, and those that start before `end` for a vector more.
spec fn Matched.has_columns(self, factor: Int, large: [u8], column: Int, end: Int) -> Bool {
  require factor > 0

  every n in 0..@size(factor) {
    if n % (factor * @width) < column + if n < end { vector_size } else { 0 } {
      n < large.size and large[n] == @output(factor, n)
    }
  }
}

spec fn Run.has(self, at: Int) -> Bool { 0 <= at < @own.size }

spec fn Run.color(self, at: Int, place: Cell) -> u8 {
  opaque
  color_for(place, pixel(@painted, at), pixel(@above, at), pixel(@own, at), pixel(@below, at))
}

spec fn Matched.is_run(self, run: Run, start: Int) -> Bool {
  every at in 0..run.own.size {
    every place in 0..9 { run.color(at, place) == @color_of(start + at, place) }
  }
}

spec fn Matched.is_wide_line(self, factor: Int, y: Int, part: Int, row: Run) -> Bool {
  factor is 2 | 3 and 0 <= part < factor and @width > max_narrow_width and @is_run(row, y * @width)
}

spec fn are_vectors_of(
  factor: Int,
  vectors: [Vector; 3],
  run: Run,
  first: Int,
  skipped: Size,
) -> Bool {
  require factor is 2 | 3

  every part in 0..factor {
    every k in 0..vector_size {
      (at, column) = (first + (skipped + k) / factor, (skipped + k) % factor)
      run.has(at) and vectors[part][k] == run.color(at, place_at(scale_of(factor), column, part))
    }
  }
}

// The byte at this distance from where the lines were stored. A later line covers an earlier one.
spec fn stored(factor: Int, parts: [Vector; 3], line: Int, at: Int, before: u8) -> u8 {
  if factor == 3 and 0 <= at - 2 * line < vector_size { return parts[2][at - 2 * line] }
  if 0 <= at - line < vector_size { return parts[1][at - line] }
  if 0 <= at < vector_size { parts[0][at] } else { before }
}

pub proof fn output_in_line(matched: Matched, factor: Int, y: Int, part: Int, x: Int) {
  require factor is 2 | 3, 0 <= part < factor, 0 <= x < factor * matched.width
  claim (matched.line_start(factor, y, part) + x).floor_mod(factor * matched.width) == x
  claim matched.output(factor, matched.line_start(factor, y, part) + x)
    == matched.color(x / factor, y, place_at(scale_of(factor), x % factor, part))

  splits(matched.line_start(factor, y, part) + x, factor * matched.width, factor * y + part, x)
  splits(factor * y + part, factor, y, part)
}

proof fn row_is_stored(
  matched: Matched,
  factor: Int,
  all: Run,
  y: Size,
  x: Size,
  skipped: Size,
  parts: [Vector; 3],
  before: [u8],
  large: [u8],
) {
  spec line = factor * matched.width
  spec column = factor * x + skipped
  spec start = matched.line_start(factor, y, 0)

  require factor is 2 | 3, matched.is_run(all, 0), column == 0 or column + vector_size <= line
  require are_vectors_of(factor, parts, all, y * matched.width + x, skipped)
  require large.size == before.size,
    start + column + (factor - 1) * line + vector_size <= large.size
  require every n in 0..large.size {
    large[n] == stored(factor, parts, line, n - start - column, before[n])
  }

  require matched.has_columns(factor, before, column, start)

  claim matched.has_columns(factor, large, column, matched.line_start(factor, y + 1, 0))

  prove matched.line_start(factor, y + 1, 0) == start + factor * line
  prove every n in 0..matched.size(factor) {
    if n % line < column + if n < start + factor * line { vector_size } else { 0 } {
      n < large.size and large[n] == matched.output(factor, n)
    }
  } by {
    if start <= n < start + factor * line {
      part = if n < start + line { 0 } else if n < start + 2 * line { 1 } else { 2 }
      at = n - start - part * line
      output_in_line(matched, factor, y, part, at)
      prove n % line == at
      if column <= at {
        prove large[n] == parts[part][at - column]
        prove at / factor == x + (skipped + (at - column)) / factor
          and at % factor == (skipped + (at - column)) % factor
      } else {
        prove large[n] == before[n]
      }
    } else {
      prove n < before.size and large[n] == before[n]
    }
  }
}
