// Where each pixel's neighbors are, on a sheet or in an atlas. Only claims use this.

import ./axis { Axis }
import ./drawing { Drawing }
import ./frame { Frame }
import ./grid { Scale, place_at }
import ./image { Image, pixel }
import ./view { View, is_outcome }

// A column and those on either side of it, or the same of a row. One that has no neighbor on a
// side stands in for it.
pub spec data Span { before: Int, at: Int, after: Int, has_before: Bool, has_after: Bool }

pub spec data Spot { column: Span, row: Span }

pub spec fn Span.pick(self, step: Int) -> Int {
  if step < 0 { @before } else if step == 0 { @at } else { @after }
}

// The span of a column or a row, in a sprite that starts at `start`.
pub spec fn span_in(start: Int, length: Int, wraps: Bool, at: Int) -> Span {
  last = start + length - 1
  Span {
    before: if at > start { at - 1 } else if wraps { last } else { at },
    at,
    after: if at < last { at + 1 } else if wraps { start } else { at },
    has_before: wraps or at > start,
    has_after: wraps or at < last,
  }
}

pub spec fn span_on_sheet(sprites: Axis, at: Int) -> Span {
  span_in(at - at.floor_mod(sprites.length), sprites.length, sprites.wraps, at)
}

pub spec fn spot_on_sheet(across: Axis, down: Axis, x: Int, y: Int) -> Spot {
  Spot { column: span_on_sheet(across, x), row: span_on_sheet(down, y) }
}

pub spec fn spot_in(frame: Frame, x: Int, y: Int) -> Spot {
  Spot {
    column: span_in(frame.x, frame.width, frame.wrap.across, x),
    row: span_in(frame.y, frame.height, frame.wrap.down, y),
  }
}

pub spec fn color_at(image: Image, x: Int, y: Int) -> u8 {
  pixel(image.pixels, y * image.width + x)
}

pub spec fn view_of(source: Image, spot: Spot) -> View {
  (x, y) = (spot.column, spot.row)
  View {
    colors: [
      color_at(source, x.before, y.before),
      color_at(source, x.at, y.before),
      color_at(source, x.after, y.before),
      color_at(source, x.before, y.at),
      color_at(source, x.at, y.at),
      color_at(source, x.after, y.at),
      color_at(source, x.before, y.after),
      color_at(source, x.at, y.after),
      color_at(source, x.after, y.after),
    ],
    has_left: x.has_before,
    has_right: x.has_after,
    has_above: y.has_before,
    has_below: y.has_after,
  }
}

// This is the color for column x and row y of the enlarged picture, given where the neighbors are
// of the pixel that it comes from.
pub spec fn is_right(
  drawings: [Drawing],
  scale: Scale,
  source: Image,
  spot: Spot,
  x: Size,
  y: Size,
  color: u8,
) -> Bool {
  is_outcome(
    drawings,
    view_of(source, spot),
    place_at(scale, x % scale.factor, y % scale.factor),
    color,
  )
}

// The spans are just what `Axis.neighbor` chooses, so its claims hold of them.
pub proof fn spans_follow_the_axis(sprites: Axis, start: Int, at: Size) {
  require at < sprites.length

  spec span = span_in(start, sprites.length, sprites.wraps, start + at)

  claim span.before == start + sprites.neighbor(at, -1)
  claim span.after == start + sprites.neighbor(at, 1)
}

pub proof fn view_has_the_picks(source: Image, spot: Spot, dx: Int, dy: Int) {
  require -1 <= dx <= 1, -1 <= dy <= 1
  claim view_of(source, spot).color(dx, dy)
      == color_at(source, spot.column.pick(dx), spot.row.pick(dy)) by {
    cases dx
    cases dy
  }
}
