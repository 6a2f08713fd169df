// Where each pixel's neighbors are, and what an enlarged picture has to be. Only claims use this.

import ./axis { Axis }
import ./drawing { Drawing }
import ./frame { Frame }
import ./grid { Cell, Scale, place_at }
import ./image { Image, color_at }
import ./orientation { Orientation }
import ./tiling { Tiling }
import ./view { View, is_outcome }

// A column and those on either side of it, or the same of a row. One that has no neighbor on a
// side stands in for it.
pub spec data Span { before: Int, at: Int, after: Int, has_before: Bool, has_after: Bool }

pub spec data Spot { column: Span, row: Span }

pub spec fn Span.pick(self, step: Int) -> Int {
  if step < 0 { @before } else if step == 0 { @at } else { @after }
}

// The span of a column or a row, in a sprite that starts at `start`.
pub spec fn span_in(start: Int, length: Int, wraps: Bool, at: Int) -> Span {
  last = start + length - 1
  Span {
    before: if at > start { at - 1 } else if wraps { last } else { at },
    at,
    after: if at < last { at + 1 } else if wraps { start } else { at },
    has_before: wraps or at > start,
    has_after: wraps or at < last,
  }
}

pub spec fn span_on_sheet(sprites: Axis, at: Int) -> Span {
  span_in(at - at.floor_mod(sprites.length), sprites.length, sprites.wraps, at)
}

pub spec fn spot_on_sheet(tiling: Tiling, x: Int, y: Int) -> Spot {
  Spot { column: span_on_sheet(tiling.across(), x), row: span_on_sheet(tiling.down(), y) }
}

pub spec fn spot_in(frame: Frame, x: Int, y: Int) -> Spot {
  Spot {
    column: span_in(frame.x, frame.width, frame.wrap.across, x),
    row: span_in(frame.y, frame.height, frame.wrap.down, y),
  }
}

pub spec fn view_of(source: Image, spot: Spot) -> View {
  (x, y) = (spot.column, spot.row)
  View {
    colors: [
      color_at(source, x.before, y.before),
      color_at(source, x.at, y.before),
      color_at(source, x.after, y.before),
      color_at(source, x.before, y.at),
      color_at(source, x.at, y.at),
      color_at(source, x.after, y.at),
      color_at(source, x.before, y.after),
      color_at(source, x.at, y.after),
      color_at(source, x.after, y.after),
    ],
    has_left: x.has_before,
    has_right: x.has_after,
    has_above: y.has_before,
    has_below: y.has_after,
  }
}

pub spec fn place_of(scale: Scale, x: Size, y: Size) -> Cell {
  if scale is :double { place_at(scale, x % 2, y % 2) } else { place_at(scale, x % 3, y % 3) }
}

// This is the color for column x and row y of the enlarged picture, given where the neighbors are
// of the pixel that it comes from.
pub spec fn is_right(
  drawings: [Drawing],
  scale: Scale,
  source: Image,
  spot: Spot,
  x: Size,
  y: Size,
  color: u8,
  background: u8?,
) -> Bool {
  is_outcome(drawings, view_of(source, spot).against(background), place_of(scale, x, y), color)
}

pub spec fn has_scale(large: Image, scale: Scale, source: Image) -> Bool {
  large.width == scale.factor * source.width and large.height == scale.factor * source.height
}

// Where the frame has got to, the large picture has just what the rules make of it.
pub spec fn has_sprite(
  large: Image,
  drawings: [Drawing],
  scale: Scale,
  source: Image,
  frame: Frame,
  background: u8?,
) -> Bool {
  opaque
  every y in 0..large.height {
    every x in 0..large.width {
      (small_x, small_y) = (shrunk(x, scale), shrunk(y, scale))
      if frame.has(small_x, small_y) {
        is_right(
          drawings,
          scale,
          source,
          spot_in(frame, small_x, small_y),
          x,
          y,
          color_at(large, x, y),
          background,
        )
      }
    }
  }
}

// Each pixel that's in no frame is a plain block.
pub spec fn has_plain_gaps(large: Image, scale: Scale, source: Image, frames: [Frame]) -> Bool {
  opaque
  every y in 0..large.height {
    every x in 0..large.width {
      (small_x, small_y) = (shrunk(x, scale), shrunk(y, scale))
      (any frame in frames { frame.has(small_x, small_y) })
        or color_at(large, x, y) == color_at(source, small_x, small_y)
    }
  }
}

// The column or row of the source that one of the large picture's comes from.
pub spec fn shrunk(at: Size, scale: Scale) -> Size {
  if scale is :double { at / 2 } else { at / 3 }
}

pub proof fn view_has_the_picks(source: Image, spot: Spot, dx: Int, dy: Int) {
  require -1 <= dx <= 1, -1 <= dy <= 1
  claim view_of(source, spot).color(dx, dy)
    == color_at(source, spot.column.pick(dx), spot.row.pick(dy))
}

// Turning a picture turns each pixel's places in the same way.
pub proof fn place_is_turned(
  scale: Scale,
  move: Orientation,
  width: Int,
  height: Int,
  x: Size,
  y: Size,
  from_x: Size,
  from_y: Size,
) {
  require from_x == move.column(x, y, scale.factor * width - 1),
    from_y == move.row(x, y, scale.factor * height - 1)
  claim place_of(scale, from_x, from_y) == move.sources[place_of(scale, x, y)]
  claim shrunk(from_x, scale) == move.column(shrunk(x, scale), shrunk(y, scale), width - 1)
  claim shrunk(from_y, scale) == move.row(shrunk(x, scale), shrunk(y, scale), height - 1)

  factor = scale.factor
  prove from_x % factor == move.column(x % factor, y % factor, factor - 1)
  prove from_y % factor == move.row(x % factor, y % factor, factor - 1)
}
