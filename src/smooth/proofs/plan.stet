// What a strip's planes hold. A position counts pixels from the start of the strip, so those in the
// row above it are negative.

part of plan

// Painting these rows gives just what the default rules make of the sheet's, from `top` down.
pub spec fn is_matched(
  factor: Int,
  matched: Matched,
  source: Image,
  layout: Layout,
  top: Int,
) -> Bool {
  opaque
  every y in 0..source.height {
    every x in 0..source.width {
      every place in 0..9 {
        if top <= y < top + matched.count and is_place(scale_of(factor), place) {
          is_outcome(
            defaults.drawings(scale_of(factor)),
            view_of(source, layout.spot(x, y)),
            place,
            matched.color(x, y - top, place),
          )
        }
      }
    }
  }
}

pub spec fn Plan.is_for(self, width: Int, layout: Layout) -> Bool {
  @width == width
    and @across == layout.tiling.across()
    and @down == layout.tiling.down()
    and identical(@packing, layout.packing)
}

pub spec fn Plan.can_hold(self, strip: Strip) -> Bool {
  strip.count <= @max_rows
    and strip.first + strip.count <= @down.length
    and strip.sprite_top % @down.length == 0
}

// The window has the strip, and the rows that `Axis.neighbor` puts above and below it.
spec fn Plan.has_rows(self, source: Image, strip: Strip, window: [u8]) -> Bool {
  require @can_hold(strip)

  (start, size) = ((strip.sprite_top + strip.first) * @width, strip.count * @width)
  above = strip.sprite_top + @down.neighbor(strip.first, -1)
  below = strip.sprite_top + @down.neighbor(strip.first + strip.count - 1, 1)
  (every at in 0..size {
    pixel(window, @origin + at) == pixel(source.pixels, start + at)
  })
    and every x in 0..@width {
      (if @has_row_above(strip) {
        pixel(window, @origin - @width + x) == color_at(source, x, above)
      })
        and (if @has_row_below(strip) {
          pixel(window, @origin + size + x) == color_at(source, x, below)
        })
    }
}

// The positions that are in the strip, or in a row next to it that its sprites have.
spec fn Plan.has_position(self, strip: Strip, at: Int) -> Bool {
  size = strip.count * @width
  (if @has_row_above(strip) { -@width } else { 0 })
    <= at
    < if @has_row_below(strip) { size + @width } else { size }
}

spec fn Plan.is_in_one_sprite(self, strip: Strip, at: Int) -> Bool {
  if @packing is some(packed) {
    packed.is_whole(strip.first * @width + at)
  } else {
    (at + 1).floor_mod(@across.length) != 0
  }
}

spec fn Plan.is_whole(self, strip: Strip, at: Int) -> Bool {
  (at >= 0 or @has_row_above(strip))
    and (at < (strip.count - 1) * @width or @has_row_below(strip))
    and (@across.wraps or @is_in_one_sprite(strip, at))
}

spec fn Plan.has_marked_quads(self, strip: Strip, planes: [u64]) -> Bool {
  every at in -@width - 1..strip.count * @width {
    bit(planes, @lead * word_size + at) == @is_whole(strip, at)
  }
}

// The pixel that's `rows` below a position, and those beside it.
spec fn Plan.triple(self, window: [u8], at: Int, rows: Int) -> Triple {
  is_first = @across.wraps and at.floor_mod(@across.length) == 0
  is_last = @across.wraps and (at + 1).floor_mod(@across.length) == 0
  triple_at(window, @origin + at + rows * @width, @across.length, is_first, is_last)
}

spec fn Plan.has_compared(self, window: [u8], planes: [u64], at: Int) -> Bool {
  opaque
  is_compared(
    planes,
    @stride,
    @lead * word_size + at,
    @across.wraps,
    @triple(window, at, 0),
    @triple(window, at, 1),
  )
}

spec fn Plan.has_compared_quads(self, strip: Strip, window: [u8], planes: [u64]) -> Bool {
  every at in -@width..(strip.count + 1) * @width {
    if @has_position(strip, at) { @has_compared(window, planes, at) }
  }
}

proof fn all_are_compared(
  plan: Plan,
  strip: Strip,
  window: [u8],
  first: Int,
  end: Int,
  compared: [u64],
  planes: [u64],
) {
  spec lead = plan.lead
  spec stride = plan.stride
  spec width = plan.width
  spec tile = plan.across.length

  require 1 <= first <= lead <= end < stride,
    end <= compared.size,
    (first - 1) * word_size <= window.size
  require planes.size == compared.size
  require every n in stride * word_size..planes.size * word_size {
    bit(planes, n) == bit(compared, n)
  }

  require every at in -width..(strip.count + 1) * width {
    if plan.has_position(strip, at) { first * word_size <= lead * word_size + at < end * word_size }
  }

  spec pixels = window[(first - 1) * word_size..]
  spec phase = (lead - first + 1) * word_size

  require every word in 0..end - first {
    if plan.across.wraps {
      quads.is_word_wrapped(compared[first - 1..], stride, word, pixels, width, tile, phase)
    } else {
      quads.is_word_compared(compared[first..], stride, word, pixels, width)
    }
  }

  claim plan.has_compared_quads(strip, window, planes)

  skipped = if plan.across.wraps { first - 1 } else { first }

  prove every n: Int {
    n < 0 or pixel(pixels, n) == pixel(window, (first - 1) * word_size + n)
  }

  prove every at in -width..(strip.count + 1) * width {
    if plan.has_position(strip, at) { plan.has_compared(window, planes, at) }
  } by {
    n = (lead - first) * word_size + at
    if plan.across.wraps {
      quads.wrapped_word_gives_bit(
        planes,
        compared[skipped..],
        skipped,
        stride,
        n,
        pixels,
        width,
        tile,
        phase,
      )
    } else {
      quads.plain_word_gives_bit(planes, compared[skipped..], skipped, stride, n, pixels, width)
    }
  }
}

// How far it is from a position to its neighbor in the row.
spec fn Plan.sideways(self, at: Int, step: Int) -> Int {
  tile = @across.length
  if @across.wraps and step < 0 and at.floor_mod(tile) == 0 { return tile - 1 }
  if @across.wraps and step > 0 and (at + 1).floor_mod(tile) == 0 { 1 - tile } else { step }
}

spec fn Plan.sees_neighbor(
  self,
  strip: Strip,
  window: [u8],
  at: Int,
  view: View,
  x: Int,
  y: Int,
) -> Bool {
  require -1 <= x <= 1, -1 <= y <= 1

  if view.reaches(x, y) {
    @has_position(strip, at + y * @width + if @across.wraps { 0 } else { x })
      and pixel(window, @origin + at + y * @width + @sideways(at, x)) == view.color(x, y)
  }
}

spec fn Plan.sees_quads(self, strip: Strip, at: Int, view: View) -> Bool {
  left = if @across.wraps { at } else { at - 1 }
  @is_whole(strip, left - @width) == view.reaches(-1, -1)
    and @is_whole(strip, at - @width) == view.reaches(1, -1)
    and @is_whole(strip, left) == view.reaches(-1, 1)
    and @is_whole(strip, at) == view.reaches(1, 1)
}

proof fn answer_is_stored(
  plan: Plan,
  strip: Strip,
  window: [u8],
  planes: [u64],
  at: Int,
  view: View,
  plane: quads.Plane,
  x: Int,
  y: Int,
) {
  require plan.has_marked_quads(strip, planes), plan.has_compared_quads(strip, window, planes)
  require 0 <= at < strip.count * plan.width,
    plan.sees_quads(strip, at, view),
    -1 <= x <= 1,
    -1 <= y <= 1
  require every dx in -1..2 {
    every dy in -1..2 { plan.sees_neighbor(strip, window, at, view, dx, dy) }
  }

  claim quads.is_answer(
    quads.stored_answer(
      planes,
      plan.stride,
      plan.width,
      plan.across.wraps,
      plan.lead * word_size + at,
      plane,
      x,
      y,
    ),
    plane,
    x,
    y,
    view,
  )

  (width, tile) = (plan.width, plan.across.length)
  row = if y < 0 { at - width } else if y == 0 { at } else { at + width }
  quad = if plan.across.wraps { row } else { row + x }
  prove row == at + y * width
  if plane is not :whole and view.reaches(x, y) {
    multiples_drop_out(min(row, at), width, tile)
    prove row.floor_mod(tile) == at.floor_mod(tile)
      and (row + 1).floor_mod(tile) == (at + 1).floor_mod(tile)
    prove plan.sees_neighbor(strip, window, at, view, x, y)
    prove x == 1 or plan.sees_neighbor(strip, window, at, view, x + 1, y)
    prove y == 1 or plan.sees_neighbor(strip, window, at, view, x, y + 1)
    prove x == 1 or y == 1 or plan.sees_neighbor(strip, window, at, view, x + 1, y + 1)
    prove plan.has_compared(window, planes, quad)
    (upper, lower) = (plan.triple(window, quad, 0), plan.triple(window, quad, 1))
    quads.answer_follows(
      planes,
      plan.stride,
      width,
      plan.across.wraps,
      plan.lead * word_size + at,
      view,
      plane,
      x,
      y,
      upper,
      lower,
    )
  }
}

// The rows around a pixel are where its spot says.
proof fn rows_are_in_window(
  plan: Plan,
  layout: Layout,
  source: Image,
  strip: Strip,
  window: [u8],
  x: Size,
  y: Size,
  step: Int,
  column: Int,
) {
  spec r = y - strip.sprite_top - strip.first
  spec row = layout.spot(x, y).row

  require plan.is_for(source.width, layout), layout.suits(source), plan.can_hold(strip)
  require plan.has_rows(source, strip, window), 0 <= r < strip.count, y < source.height
  require x < source.width, 0 <= column < source.width, -1 <= step <= 1
  require step == 0 or if step < 0 { row.has_before } else { row.has_after }

  claim plan.has_position(strip, (r + step) * plan.width + column)
  claim pixel(window, plan.origin + (r + step) * plan.width + column)
    == color_at(source, column, row.pick(step))

  splits(y, plan.down.length, strip.sprite_top / plan.down.length, strip.first + r)
  if layout.packing is some(packed) {
    prove packed.is_complete_at(source.width, source.height, x, y)
  }

  if 0 <= r + step < strip.count {
    mul_monotonic(r + step + 1, strip.count, plan.width)
    mul_nonnegative(r + step, plan.width)
  } else if step < 0 {
    prove r + step == -1 and plan.has_row_above(strip)
    prove row.before == strip.sprite_top + plan.down.neighbor(strip.first, -1)
  } else {
    prove row.after == strip.sprite_top + plan.down.neighbor(strip.first + strip.count - 1, 1)
  }
}

proof fn columns_are_beside(
  plan: Plan,
  layout: Layout,
  source: Image,
  x: Size,
  y: Size,
  r: Int,
  step: Int,
) {
  spec column = layout.spot(x, y).column

  require plan.is_for(source.width, layout),
    layout.suits(source),
    x < source.width,
    y < source.height,
    -1 <= step <= 1
  require step == 0 or if step < 0 { column.has_before } else { column.has_after }

  claim 0 <= column.pick(step) < source.width
  claim column.pick(step) == x + plan.sideways(r * plan.width + x, step)

  if layout.packing is none {
    arithmetic.column_in_sprite(r, x, plan.width, plan.across.length)
  }
}

proof fn quads_are_seen(plan: Plan, layout: Layout, source: Image, strip: Strip, x: Size, y: Size) {
  spec r = y - strip.sprite_top - strip.first

  require plan.is_for(source.width, layout), layout.suits(source), plan.can_hold(strip)
  require 0 <= r < strip.count, y < source.height, x < source.width

  claim plan.sees_quads(strip, r * plan.width + x, view_of(source, layout.spot(x, y)))

  (width, at) = (plan.width, r * plan.width + x)
  splits(y, plan.down.length, strip.sprite_top / plan.down.length, strip.first + r)
  arithmetic.row_in_strip(r, x, width, strip.count)
  if layout.packing is some(packed) {
    prove packed.is_complete_at(source.width, source.height, x, y)
  } else {
    arithmetic.column_in_sprite(r, x, width, plan.across.length)
    arithmetic.column_in_sprite(r - 1, x, width, plan.across.length)
  }
}

proof fn neighbor_is_seen(
  plan: Plan,
  layout: Layout,
  source: Image,
  strip: Strip,
  window: [u8],
  x: Size,
  y: Size,
  dx: Int,
  dy: Int,
) {
  spec r = y - strip.sprite_top - strip.first
  spec spot = layout.spot(x, y)

  require plan.is_for(source.width, layout), layout.suits(source), plan.can_hold(strip)
  require plan.has_rows(source, strip, window), 0 <= r < strip.count, y < source.height
  require x < source.width, -1 <= dx <= 1, -1 <= dy <= 1

  claim plan.sees_neighbor(strip, window, r * plan.width + x, view_of(source, spot), dx, dy)

  if view_of(source, spot).reaches(dx, dy) {
    columns_are_beside(plan, layout, source, x, y, r, dx)
    rows_are_in_window(plan, layout, source, strip, window, x, y, dy, spot.column.pick(dx))
    rows_are_in_window(plan, layout, source, strip, window, x, y, dy, x)
  }
}

proof fn stand_ins_are_there(layout: Layout, source: Image, x: Size, y: Size) {
  require layout.suits(source), x < source.width, y < source.height
  claim view_of(source, layout.spot(x, y)).has_stand_ins()
}

proof fn strip_is_matched(
  factor: Int,
  plan: Plan,
  layout: Layout,
  source: Image,
  strip: Strip,
  window: [u8],
  planes: [u64],
  matched: Matched,
) {
  spec top = strip.sprite_top + strip.first
  spec width = plan.width

  require plan.is_for(source.width, layout), layout.suits(source), plan.can_hold(strip)
  require plan.has_rows(source, strip, window)
  require plan.has_marked_quads(strip, planes), plan.has_compared_quads(strip, window, planes)
  require corners.is_marked(
    factor,
    planes,
    plan.stride,
    width,
    plan.across.wraps,
    plan.lead,
    (strip.count * width + word_size - 1) / word_size,
    matched.painted,
  )
  require plan.origin - width <= window.size, matched.pixels == window[plan.origin - width..]
  require matched.width == width, matched.count == strip.count

  claim is_matched(factor, matched, source, layout, top)

  prove every y in 0..source.height {
    every x in 0..source.width {
      every place in 0..9 {
        if top <= y < top + matched.count and is_place(scale_of(factor), place) {
          is_outcome(
            defaults.drawings(scale_of(factor)),
            view_of(source, layout.spot(x, y)),
            place,
            matched.color(x, y - top, place),
          )
        }
      }
    }
  } by {
    (at, view) = ((y - top) * width + x, view_of(source, layout.spot(x, y)))
    quads_are_seen(plan, layout, source, strip, x, y)
    stand_ins_are_there(layout, source, x, y)
    prove every dx in -1..2 {
      every dy in -1..2 { plan.sees_neighbor(strip, window, at, view, dx, dy) }
    } by {
      neighbor_is_seen(plan, layout, source, strip, window, x, y, dx, dy)
    }

    pixel_is_matched(factor, plan, strip, window, planes, matched, x, y - top, view, place)
  }
}

proof fn pixel_is_matched(
  factor: Int,
  plan: Plan,
  strip: Strip,
  window: [u8],
  planes: [u64],
  matched: Matched,
  x: Int,
  y: Int,
  view: View,
  place: grid.Cell,
) {
  spec width = plan.width
  spec at = y * width + x

  require plan.has_marked_quads(strip, planes), plan.has_compared_quads(strip, window, planes)
  require corners.is_marked(
    factor,
    planes,
    plan.stride,
    width,
    plan.across.wraps,
    plan.lead,
    (strip.count * width + word_size - 1) / word_size,
    matched.painted,
  )
  require plan.origin - width <= window.size, matched.pixels == window[plan.origin - width..]
  require matched.width == width, 0 <= at < strip.count * width, is_place(scale_of(factor), place)
  require plan.sees_quads(strip, at, view), view.has_stand_ins()
  require every dx in -1..2 {
    every dy in -1..2 { plan.sees_neighbor(strip, window, at, view, dx, dy) }
  }

  claim is_outcome(defaults.drawings(scale_of(factor)), view, place, matched.color(x, y, place))

  prove every plane: quads.Plane {
    every dx in -1..2 {
      every dy in -1..2 {
        quads.is_answer(
          quads.stored_answer(
            planes,
            plan.stride,
            width,
            plan.across.wraps,
            plan.lead * word_size + at,
            plane,
            dx,
            dy,
          ),
          plane,
          dx,
          dy,
          view,
        )
      }
    }
  } by {
    answer_is_stored(plan, strip, window, planes, at, view, plane, dx, dy)
  }

  prove shows(planes, plan.stride, width, plan.across.wraps, plan.lead * word_size + at, view)
  prove plan.sees_neighbor(strip, window, at, view, 0, -1)
    and plan.sees_neighbor(strip, window, at, view, 0, 0)
    and plan.sees_neighbor(strip, window, at, view, 0, 1)
}
