// Says which quads of an atlas lie inside one frame, so that it can be enlarged in one pass, as a
// sheet is. A pixel in a gap is in no such quad, so no rule paints it.

import ../frame { Frame }
import ../image { Length }
import ../picture { Span, Spot, spot_in }
import ./bits { bit, word_size }

// A plane like those in quads.stet, but for a whole atlas. Its first pixel is at bit `origin`,
// which leaves room for what's read before the first strip.
pub type Packing {
  width: Length,
  origin: Size,
  whole: List<u64>,
  pub readonly frames: ProofOnly<List<Frame>>,
}

pub fn Packing.new(width: Length, height: Length, take frames: ProofOnly<List<Frame>>) -> Packing {
  origin = width + 2 * word_size
  Packing {
    width,
    origin,
    whole: List.filled(bits.words_for(origin + width * height) + 2, 0),
    frames,
  }
}

// A row of clear bits, with a word to spare.
pub fn Packing.blank_row(self) -> List<u64> { List.filled(bits.words_for(@width) + 1, 0) }

// Rows have to be set from the top down, since this may clear the start of those below.
pub simd fn Packing.set_row(edit self, y: Size, row: [u64]) {
  start = @origin + y * @width
  @whole[start / word_size] |= row[0] <<% (start % word_size)
  next = bits.words_for(start)
  bits.read(row, next * word_size - start, edit @whole[next..][..row.size - 1])
}

// The quad at this pixel, counting in reading order, is inside one frame.
pub spec fn Packing.is_whole(self, pixel: Int) -> Bool { bit(@whole, @origin + pixel) }

// Fills `words` with the bits of the pixels from `first` on, which may be a little before the
// atlas.
pub inline fn Packing.read(self, first: Int, edit words: [u64]) {
  claim every n in 0..words.size * word_size { bit(words, n) == @is_whole(first + n) }

  bits.read(@whole, @origin + first, edit words)
}

// A pixel's neighbors if no frame wrapped. One in a gap has none, as if it were a frame by itself.
pub spec fn Packing.spot(self, x: Size, y: Size) -> Spot {
  opaque
  found = @frames.first_where(frame => frame.has(x, y))
  alone = Frame { x, y, width: 1, height: 1 }
  spot_in(Frame { ..(found else alone), wrap: :no_wrap }, x, y)
}

// Each pixel's neighbors are in the image, and the four quads around it say which ones it has.
pub spec fn Packing.is_complete(self, width: Length, height: Length) -> Bool {
  opaque
  every y in 0..height {
    every x in 0..width { @is_complete_at(width, height, x, y) }
  }
}

pub spec fn Packing.is_complete_at(self, width: Length, height: Length, x: Size, y: Size) -> Bool {
  (column, row, at) = (@spot(x, y).column, @spot(x, y).row, y * width + x)
  is_plain(column, x, width)
    and is_plain(row, y, height)
    and @is_whole(at - width - 1) == (column.has_before and row.has_before)
    and @is_whole(at - width) == (column.has_after and row.has_before)
    and @is_whole(at - 1) == (column.has_before and row.has_after)
    and @is_whole(at) == (column.has_after and row.has_after)
}

spec fn is_plain(span: Span, at: Int, limit: Int) -> Bool {
  span.at == at
    and span.before == at - Int(span.has_before)
    and span.after == at + Int(span.has_after)
    and 0 <= span.before
    and span.after < limit
}
