// What a packing's bits have to say about its frames.

part of packing

// The bit for the quad at this pixel, counting in reading order.
pub spec fn Packing.is_whole(self, pixel: Int) -> Bool { bit(@whole, @origin + pixel) }

// Some frame has all four pixels of this quad.
pub spec fn has_quad(frames: [Frame], x: Int, y: Int) -> Bool {
  any frame in frames { frame.has(x, y) and frame.has(x + 1, y + 1) }
}

// This many rows have been set, and all the other bits are clear.
pub spec fn Packing.has_rows(self, count: Int) -> Bool {
  opaque
  every n in 0..@whole.size * word_size + max(count, 0) * @width + @origin {
    at = n - @origin
    bit(@whole, n) == (0 <= at < count * @width and has_quad(@frames, at % @width, at / @width))
  }
}

// A pixel's neighbors if no frame wrapped. One in a gap has none, as if it were a frame by itself.
pub spec fn Packing.spot(self, x: Size, y: Size) -> Spot {
  opaque
  found = @frames.first_where(frame => frame.has(x, y))
  alone = Frame { x, y, width: 1, height: 1 }
  spot_in(Frame { ..(found else alone), wrap: :no_wrap }, x, y)
}

// Each pixel's neighbors are in the image, and the four quads around it say which ones it has.
pub spec fn Packing.is_complete(self, width: Length, height: Length) -> Bool {
  opaque
  every y in 0..height {
    every x in 0..width { @is_complete_at(width, height, x, y) }
  }
}

pub spec fn Packing.is_complete_at(self, width: Length, height: Length, x: Size, y: Size) -> Bool {
  (column, row, at) = (@spot(x, y).column, @spot(x, y).row, y * width + x)
  is_plain(column, x, width)
    and is_plain(row, y, height)
    and @is_whole(at - width - 1) == (column.has_before and row.has_before)
    and @is_whole(at - width) == (column.has_after and row.has_before)
    and @is_whole(at - 1) == (column.has_before and row.has_after)
    and @is_whole(at) == (column.has_after and row.has_after)
}

spec fn is_plain(span: Span, at: Int, limit: Int) -> Bool {
  span.at == at
    and span.before == at - Int(span.has_before)
    and span.after == at + Int(span.has_after)
    and 0 <= span.before
    and span.after < limit
}

proof fn bit_is_its_quad(packed: Packing, height: Length, x: Int, y: Int) {
  spec width = packed.width

  require packed.has_rows(height), can_pack(packed.frames, width, height)
  require -1 <= x < width, -1 <= y < height

  claim packed.is_whole(y * width + x) == has_quad(packed.frames, x, y)
}

pub proof fn spot_is_its_frames(packed: Packing, height: Length, x: Size, y: Size) {
  require can_pack(packed.frames, packed.width, height)
  claim every frame in packed.frames {
    if frame.has(x, y) {
      packed.spot(x, y) == spot_in(Frame { ..frame, wrap: :no_wrap }, x, y)
    }
  }

  claim (any frame in packed.frames { frame.has(x, y) })
    or packed.spot(x, y) == spot_in(Frame { x, y, width: 1, height: 1 }, x, y)
}

pub proof fn rows_complete_it(packed: Packing, height: Length) {
  require packed.has_rows(height), can_pack(packed.frames, packed.width, height)
  claim packed.is_complete(packed.width, height)

  prove every y in 0..height {
    every x in 0..packed.width { packed.is_complete_at(packed.width, height, x, y) }
  } by {
    bit_is_its_quad(packed, height, x - 1, y - 1)
    bit_is_its_quad(packed, height, x - 1, y)
    bit_is_its_quad(packed, height, x, y)
    spot_is_its_frames(packed, height, x, y)
    (column, row) = (packed.spot(x, y).column, packed.spot(x, y).row)
    prove has_quad(packed.frames, x, y - 1) == (column.has_after and row.has_before)
  }
}
