// Says which quads of an atlas lie inside one frame, so that it can be enlarged in one pass, as a
// sheet is. A pixel in a gap is in no such quad, so no rule paints it.

import ../frame { Frame, can_pack }
import ../image { Length }
import ../picture { Span, Spot, spot_in }
import ./bits { bit, word_size }

part proofs/packing

// A plane like those in quads.stet, but for a whole atlas. Its first pixel is at bit `origin`,
// which leaves room for what's read before the first strip.
pub type Packing {
  pub readonly width: Length,
  origin: Size,
  whole: List<u64>,
  pub readonly frames: ProofOnly<List<Frame>>,
}

pub fn Packing.new(width: Length, height: Length, take frames: ProofOnly<List<Frame>>) -> Packing {
  claim result.width == width and result.frames == frames and result.has_rows(0)

  origin = width + 2 * word_size
  Packing {
    width,
    origin,
    whole: List.filled(bits.words_for(origin + width * height) + 2, 0),
    frames,
  }
}

// A row of clear bits, with a word to spare.
pub fn Packing.blank_row(self) -> List<u64> {
  claim result.size * word_size >= @width + word_size and every n: Int { not bit(result, n) }

  List.filled(bits.words_for(@width) + 1, 0)
}

// Rows have to be set from the top down, since this may clear the start of those below.
pub simd fn Packing.set_row(edit self, y: Size, row: [u64]) {
  proved require @has_rows(y), row.size * word_size >= @width + word_size
  proved require every x: Int { bit(row, x) == (0 <= x < @width and has_quad(@frames, x, y)) }
  claim @has_rows(y + 1) and @width == old @width and @frames == old @frames

  start = @origin + y * @width
  copy_bits(edit @whole, start, row)
}

// Copies a row's bits to a plane that's clear from `start` on.
inline fn copy_bits(edit plane: [u64], start: Size, row: [u64]) {
  proved require every n: Int { n < start or not bit(plane, n) }
  proved require every n: Int { n < (row.size - 1) * word_size or not bit(row, n) }
  claim every n in 0..plane.size * word_size {
    bit(plane, n) == if n < start { bit(old plane, n) } else { bit(row, n - start) }
  }

  claim start + (row.size - 1) * word_size <= plane.size * word_size

  plane[start / word_size] |= row[0] <<% (start % word_size)
  next = bits.words_for(start)
  bits.read(row, next * word_size - start, edit plane[next..][..row.size - 1])
}

// Fills `words` with the bits of the pixels from `first` on, which may be a little before the
// atlas.
pub inline fn Packing.read(self, first: Int, edit words: [u64]) {
  claim every n in 0..words.size * word_size { bit(words, n) == @is_whole(first + n) }

  bits.read(@whole, @origin + first, edit words)
}
