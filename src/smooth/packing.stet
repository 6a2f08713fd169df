// Says which quads of an atlas lie inside one frame, so that it can be enlarged in one pass, as a
// sheet is. A pixel in a gap is in no such quad, so no rule paints it.

import ../image { Length }
import ./bits { bit, word_size }

// A plane like those in quads.stet, but for a whole atlas. Its first pixel is at bit `origin`,
// which leaves room for what's read before the first strip.
pub type Packing { width: Length, origin: Size, whole: List<u64> }

pub fn Packing.new(width: Length, height: Length) -> Packing {
  origin = width + 2 * word_size
  Packing { width, origin, whole: List.filled(bits.words_for(origin + width * height) + 2, 0) }
}

// A row of clear bits, with a word to spare.
pub fn Packing.blank_row(self) -> List<u64> { List.filled(bits.words_for(@width) + 1, 0) }

// Rows have to be set from the top down, since this may clear the start of those below.
pub simd fn Packing.set_row(edit self, y: Size, row: [u64]) {
  start = @origin + y * @width
  @whole[start / word_size] |= row[0] <<% (start % word_size)
  next = bits.words_for(start)
  bits.read(row, next * word_size - start, edit @whole[next..][..row.size - 1])
}

// The quad at this pixel, counting in reading order, is inside one frame.
pub spec fn Packing.is_whole(self, pixel: Int) -> Bool { bit(@whole, @origin + pixel) }

// Fills `words` with the bits of the pixels from `first` on, which may be a little before the
// atlas.
pub inline fn Packing.read(self, first: Int, edit words: [u64]) {
  claim every n in 0..words.size * word_size { bit(words, n) == @is_whole(first + n) }

  bits.read(@whole, @origin + first, edit words)
}
