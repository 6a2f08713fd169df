// What a buffer holds for each pixel of its strip.

part of strip_buffer

spec fn StripBuffer.stored(self, cell: Cell, at: Int) -> u8 {
  pixel(@planes, (cell % 3) * @plane_size + (cell / 3) * @width + at)
}

pub spec fn StripBuffer.around(self, at: Int) -> Neighborhood {
  opaque

  claim every cell in 0..9 { result[cell] == @stored(cell, at) }

  [
    @stored(0, at),
    @stored(1, at),
    @stored(2, at),
    @stored(3, at),
    @stored(4, at),
    @stored(5, at),
    @stored(6, at),
    @stored(7, at),
    @stored(8, at),
  ]
}

pub spec fn StripBuffer.flags_at(self, at: Int) -> u8 { pixel(@flags, at) }

// The cell is another pixel of the sprite, and has this color.
pub spec fn StripBuffer.is_neighbor(self, cell: Cell, at: Int, color: u8) -> Bool {
  cell != center and @around(at)[cell] == color and (@flags_at(at) & flags_by_cell[cell]) == 0
}

pub spec fn StripBuffer.has_neighbor(self, at: Int, color: u8) -> Bool {
  opaque
  any cell in 0..9 { @is_neighbor(cell, at, color) }
}

// A real neighbor has the pixel's color, or a background that it touches does.
pub spec fn StripBuffer.has_twin(self, at: Int) -> Bool {
  own = @around(at)[center]
  @has_neighbor(at, own) or (@background == own and @flags_at(at) != 0)
}

// It has the neighborhoods of `count` rows of the sheet, and knows which of their cells are real.
pub spec fn StripBuffer.shows(self, source: Image, first: Int, count: Int) -> Bool {
  opaque
  every y in 0..count {
    every x in 0..@width {
      @shows_view(
        y * @width + x,
        view_of(source, spot_on_sheet(@tiling, x, first + y)).against(@background),
      )
    }
  }
}

pub spec fn StripBuffer.shows_view(self, at: Int, view: View) -> Bool {
  @around(at) == view.colors and @has_twin(at) == not view.is_lone() and @knows_colors(at, view)
}

// The kernel lets just the sprite's own colors through.
pub spec fn StripBuffer.knows_colors(self, at: Int, view: View) -> Bool {
  opaque
  every cell in 0..9 {
    color = view.colors[cell]
    view.has_color(color) == (color == view.colors[center] or not @is_stray(at, color))
  }
}

// It's the background's color, and no real neighbor has it.
pub spec fn StripBuffer.is_stray(self, at: Int, color: u8) -> Bool {
  @background == color and not @has_neighbor(at, color)
}

spec fn side_flags(across: Axis, x: Int) -> u8 {
  span = span_on_sheet(across, x)
  (if span.has_before { u8(0) } else { left }) | if span.has_after { u8(0) } else { right }
}

spec fn with_ends(flags: u8, is_at_top: Bool, is_at_bottom: Bool) -> u8 {
  upper = if is_at_top { flags | top } else { flags }
  if is_at_bottom { upper | bottom } else { upper }
}

// `rows` has the strip's first row of the sheet, and the rows above and below the whole strip.
spec fn StripBuffer.has_rows(self, source: Image, rows: Span) -> Bool {
  (every n in 0..@size {
    pixel(@planes, @plane_size + @width + n) == pixel(source.pixels, rows.at * @width + n)
  })
    and every x in 0..@width {
      pixel(@planes, @plane_size + x)
          == seen_color(rows.has_before, color_at(source, x, rows.before), @background)
        and pixel(@planes, @plane_size + @width + @size + x)
          == seen_color(rows.has_after, color_at(source, x, rows.after), @background)
    }
}

spec fn StripBuffer.has_sides(self) -> Bool {
  every n in 0..@size + 2 * @width {
    span = span_on_sheet(@tiling.across(), n)
    if 0 <= span.before < @size + 2 * @width and 0 <= span.after < @size + 2 * @width {
      pixel(@planes, n)
          == seen_color(span.has_before, pixel(@planes, @plane_size + span.before), @background)
        and pixel(@planes, 2 * @plane_size + n)
          == seen_color(span.has_after, pixel(@planes, @plane_size + span.after), @background)
    }
  }
}

spec fn StripBuffer.has_flags(self, is_at_top: Bool, is_at_bottom: Bool) -> Bool {
  every n in 0..@size {
    @flags_at(n) == with_ends(
      side_flags(@tiling.across(), n % @width),
      is_at_top and n < @width,
      is_at_bottom and n >= @size - @width,
    )
  }
}

// Counting the row above as 0, this row of the middle plane is row y of the sheet, or else is
// beyond the border there.
spec fn StripBuffer.has_row(self, source: Image, row: Int, y: Int, is_real: Bool) -> Bool {
  every x in 0..@width {
    pixel(@planes, @plane_size + row * @width + x)
      == seen_color(is_real, color_at(source, x, y), @background)
  }
}

proof fn row_is_copied(pixels: StripBuffer, source: Image, rows: Span, count: Int, row: Int) {
  require pixels.has_rows(source, rows), source.width == pixels.width
  require pixels.size == count * pixels.width, 0 <= row <= count + 1
  claim pixels.has_row(
    source,
    row,
    if row == 0 { rows.before } else if row > count { rows.after } else { rows.at + row - 1 },
    if row == 0 { rows.has_before } else { row <= count or rows.has_after },
  )
}

proof fn row_has_sides(
  pixels: StripBuffer,
  source: Image,
  count: Int,
  row: Int,
  y: Int,
  is_real: Bool,
  x: Int,
) {
  spec at = row * pixels.width + x
  spec span = span_on_sheet(pixels.tiling.across(), x)

  require pixels.has_sides(), pixels.has_row(source, row, y, is_real), 0 <= x < pixels.width
  require pixels.size == count * pixels.width, 0 <= row <= count + 1

  claim pixel(pixels.planes, at)
    == seen_color(is_real and span.has_before, color_at(source, span.before, y), pixels.background)
  claim pixel(pixels.planes, pixels.plane_size + at)
    == seen_color(is_real, color_at(source, x, y), pixels.background)
  claim pixel(pixels.planes, 2 * pixels.plane_size + at)
    == seen_color(is_real and span.has_after, color_at(source, span.after, y), pixels.background)

  column_in_sprite(row, x, pixels.width, pixels.tiling.width)
  mul_nonnegative(row, pixels.width)
  mul_monotonic(row, count + 1, pixels.width)
  prove 0 <= span.before < pixels.width and 0 <= span.after < pixels.width
}

proof fn neighbors_are_real(pixels: StripBuffer, at: Int, view: View) {
  spec sides = (if view.has_left { u8(0) } else { left })
    | if view.has_right { u8(0) } else { right }

  spec seen = view.against(pixels.background)

  require pixels.around(at) == seen.colors, view.has_stand_ins()
  require pixels.flags_at(at) == with_ends(sides, not view.has_above, not view.has_below)

  claim pixels.shows_view(at, seen)

  prove every cell in 0..9 {
    ((pixels.flags_at(at) & flags_by_cell[cell]) == 0) == view.reaches(cell % 3 - 1, cell / 3 - 1)
  }

  prove every color: u8 {
    seen.has_color(color) == (color == seen.colors[center] or pixels.has_neighbor(at, color))
  }

  prove pixels.knows_colors(at, seen)
}

proof fn strip_shows_sheet(
  pixels: StripBuffer,
  source: Image,
  sprite_top: Size,
  first: Size,
  last: Size,
) {
  spec down = pixels.tiling.down()
  spec width = pixels.width
  spec count = last - first + 1

  require source.width == width, first <= last < down.length, sprite_top % down.length == 0

  spec rows = Span {
    before: sprite_top + down.neighbor(first, -1),
    at: sprite_top + first,
    after: sprite_top + down.neighbor(last, 1),
    has_before: first > 0 or down.wraps,
    has_after: last < down.length - 1 or down.wraps,
  }

  require pixels.size == count * width, pixels.has_rows(source, rows), pixels.has_sides()
  require pixels.has_flags(not rows.has_before, not rows.has_after)

  claim pixels.shows(source, sprite_top + first, count)

  prove every y in 0..count {
    every x in 0..width {
      pixels.shows_view(
        y * width + x,
        view_of(source, spot_on_sheet(pixels.tiling, x, sprite_top + first + y))
          .against(pixels.background),
      )
    }
  } by {
    (at, spot) = (y * width + x, spot_on_sheet(pixels.tiling, x, sprite_top + first + y))
    splits(sprite_top + first + y, down.length, sprite_top / down.length, first + y)
    prove pixels.has_row(source, y, spot.row.before, spot.row.has_before) by {
      row_is_copied(pixels, source, rows, count, y)
    }

    prove pixels.has_row(source, y + 1, spot.row.at, true) by {
      row_is_copied(pixels, source, rows, count, y + 1)
    }

    prove pixels.has_row(source, y + 2, spot.row.after, spot.row.has_after) by {
      row_is_copied(pixels, source, rows, count, y + 2)
    }

    row_has_sides(pixels, source, count, y, spot.row.before, spot.row.has_before, x)
    row_has_sides(pixels, source, count, y + 1, spot.row.at, true, x)
    row_has_sides(pixels, source, count, y + 2, spot.row.after, spot.row.has_after, x)
    prove pixels.around(at) == view_of(source, spot).against(pixels.background).colors
    arithmetic.row_in_strip(y, x, width, count)
    neighbors_are_real(pixels, at, view_of(source, spot))
  }
}
