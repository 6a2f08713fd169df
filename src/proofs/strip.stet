// What a strip holds for each of its pixels.

part of strip

spec fn Strip.stored(self, cell: Cell, at: Int) -> u8 {
  pixel(@planes, (cell % 3) * @plane_size + (cell / 3) * @width + at)
}

pub spec fn Strip.around(self, at: Int) -> Neighborhood {
  opaque

  claim every cell in 0..9 { result[cell] == @stored(cell, at) }

  [
    @stored(0, at),
    @stored(1, at),
    @stored(2, at),
    @stored(3, at),
    @stored(4, at),
    @stored(5, at),
    @stored(6, at),
    @stored(7, at),
    @stored(8, at),
  ]
}

pub spec fn Strip.flags_at(self, at: Int) -> u8 { pixel(@flags, at) }

// The cell is another pixel of the sprite, and has this color.
pub spec fn Strip.is_neighbor(self, cell: Cell, at: Int, color: u8) -> Bool {
  cell != center and @around(at)[cell] == color and (@flags_at(at) & flags_by_cell[cell]) == 0
}

pub spec fn Strip.has_neighbor(self, at: Int, color: u8) -> Bool {
  opaque
  any cell in 0..9 { @is_neighbor(cell, at, color) }
}

pub spec fn Strip.has_twin(self, at: Int) -> Bool { @has_neighbor(at, @around(at)[center]) }

// It has the neighborhoods of `count` rows of the sheet, and knows which of their pixels are lone.
pub spec fn Strip.shows(self, source: Image, first: Int, count: Int) -> Bool {
  opaque
  every y in 0..count {
    every x in 0..@width {
      @shows_view(y * @width + x, view_of(source, spot_on_sheet(@across, @down, x, first + y)))
    }
  }
}

pub spec fn Strip.shows_view(self, at: Int, view: View) -> Bool {
  @around(at) == view.colors and @has_twin(at) == not view.is_lone()
}

spec fn side_flags(across: Axis, x: Int) -> u8 {
  span = span_on_sheet(across, x)
  (if span.has_before { u8(0) } else { left }) | if span.has_after { u8(0) } else { right }
}

spec fn with_ends(flags: u8, is_at_top: Bool, is_at_bottom: Bool) -> u8 {
  upper = if is_at_top { flags | top } else { flags }
  if is_at_bottom { upper | bottom } else { upper }
}

spec fn Strip.has_rows(self, source: Image, above: Int, first: Int, below: Int) -> Bool {
  (every n in 0..@size {
    pixel(@planes, @plane_size + @width + n) == pixel(source.pixels, first * @width + n)
  })
    and every x in 0..@width {
      pixel(@planes, @plane_size + x) == color_at(source, x, above)
        and pixel(@planes, @plane_size + @width + @size + x) == color_at(source, x, below)
    }
}

spec fn Strip.has_sides(self) -> Bool {
  every n in 0..@size + 2 * @width {
    span = span_on_sheet(@across, n)
    if 0 <= span.before < @size + 2 * @width and 0 <= span.after < @size + 2 * @width {
      pixel(@planes, n) == pixel(@planes, @plane_size + span.before)
        and pixel(@planes, 2 * @plane_size + n) == pixel(@planes, @plane_size + span.after)
    }
  }
}

spec fn Strip.has_flags(self, is_at_top: Bool, is_at_bottom: Bool) -> Bool {
  every n in 0..@size {
    @flags_at(n) == with_ends(
      side_flags(@across, n % @width),
      is_at_top and n < @width,
      is_at_bottom and n >= @size - @width,
    )
  }
}

// Counting the row above as 0, this row of the middle plane is row y of the sheet.
spec fn Strip.has_row(self, source: Image, row: Int, y: Int) -> Bool {
  every x in 0..@width {
    pixel(@planes, @plane_size + row * @width + x) == color_at(source, x, y)
  }
}

proof fn row_is_copied(
  pixels: Strip,
  source: Image,
  above: Int,
  first: Int,
  below: Int,
  count: Int,
  row: Int,
) {
  require pixels.has_rows(source, above, first, below), source.width == pixels.width
  require pixels.size == count * pixels.width, 0 <= row <= count + 1
  claim pixels.has_row(
    source,
    row,
    if row == 0 { above } else if row > count { below } else { first + row - 1 },
  )
}

proof fn row_has_sides(pixels: Strip, source: Image, count: Int, row: Int, y: Int, x: Int) {
  spec at = row * pixels.width + x
  spec span = span_on_sheet(pixels.across, x)

  require pixels.has_sides(), pixels.has_row(source, row, y), 0 <= x < pixels.width
  require pixels.size == count * pixels.width, 0 <= row <= count + 1

  claim pixel(pixels.planes, at) == color_at(source, span.before, y)
  claim pixel(pixels.planes, pixels.plane_size + at) == color_at(source, x, y)
  claim pixel(pixels.planes, 2 * pixels.plane_size + at) == color_at(source, span.after, y)

  column_in_sprite(row, x, pixels.width, pixels.across.length)
  mul_nonnegative(row, pixels.width)
  mul_monotonic(row, count + 1, pixels.width)
  prove 0 <= span.before < pixels.width and 0 <= span.after < pixels.width
}

proof fn twins_are_real(pixels: Strip, at: Int, view: View) {
  spec sides = (if view.has_left { u8(0) } else { left })
    | if view.has_right { u8(0) } else { right }

  require pixels.around(at) == view.colors, view.has_stand_ins()
  require pixels.flags_at(at) == with_ends(sides, not view.has_above, not view.has_below)

  claim pixels.has_twin(at) == not view.is_lone()
}

proof fn strip_shows_sheet(
  pixels: Strip,
  source: Image,
  sprite_top: Size,
  first: Size,
  last: Size,
) {
  spec down = pixels.down
  spec width = pixels.width
  spec count = last - first + 1

  require source.width == width, first <= last < down.length, sprite_top % down.length == 0

  spec above = sprite_top + down.neighbor(first, -1)
  spec below = sprite_top + down.neighbor(last, 1)

  require pixels.size == count * width,
    pixels.has_rows(source, above, sprite_top + first, below),
    pixels.has_sides()
  require pixels.has_flags(
    first == 0 and not down.wraps,
    last == down.length - 1 and not down.wraps,
  )

  claim pixels.shows(source, sprite_top + first, count)

  prove every y in 0..count {
    every x in 0..width {
      pixels.shows_view(
        y * width + x,
        view_of(source, spot_on_sheet(pixels.across, down, x, sprite_top + first + y)),
      )
    }
  } by {
    (at, spot) = (y * width + x, spot_on_sheet(pixels.across, down, x, sprite_top + first + y))
    splits(sprite_top + first + y, down.length, sprite_top / down.length, first + y)
    prove pixels.has_row(source, y, spot.row.before) by {
      row_is_copied(pixels, source, above, sprite_top + first, below, count, y)
    }

    prove pixels.has_row(source, y + 1, spot.row.at) by {
      row_is_copied(pixels, source, above, sprite_top + first, below, count, y + 1)
    }

    prove pixels.has_row(source, y + 2, spot.row.after) by {
      row_is_copied(pixels, source, above, sprite_top + first, below, count, y + 2)
    }

    row_has_sides(pixels, source, count, y, spot.row.before, x)
    row_has_sides(pixels, source, count, y + 1, spot.row.at, x)
    row_has_sides(pixels, source, count, y + 2, spot.row.after, x)
    prove pixels.around(at) == view_of(source, spot).colors
    arithmetic.row_in_strip(y, x, width, count)
    twins_are_real(pixels, at, view_of(source, spot))
  }
}
