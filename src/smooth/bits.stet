// Planes, which have a bit for each pixel in reading order. Bit n is bit n % 64 of word n / 64.

import masks
import ../arithmetic { multiples_drop_out, splits }

part proofs/bits

pub const word_size = 64
pub const block_words = 8
pub const block_size = block_words * word_size

// The bits of a block of pixels, which fill one wide vector.
pub type Mask = [u64; block_words]

pub spec fn bit(plane: [u64], n: Int) -> Bool {
  0 <= n < plane.size * word_size and has_bit(plane[n / word_size], n % word_size)
}

// Reads the block that starts `offset` bits from a word. The plane needs a word to spare after it.
pub inline fn block_at(plane: [u64], word: Size, offset: Int) -> Mask {
  claim 0 <= word * word_size + offset <= plane.size * word_size - block_size
  claim every k in 0..block_words {
    every lane in 0..word_size {
      has_bit(result[k], lane) == bit(plane, (word + k) * word_size + lane + offset)
    }
  }

  words = plane[word + (offset >> 6)..][..block_words + 1]
  var mask: Mask = [0; block_words]
  for k in 0..block_words { mask[k] = straddling(words[k], words[k + 1], offset & 63) }
  mask
}

// Fills `words` with the bits from `start` on. The plane needs a word to spare after them.
pub inline fn read(plane: [u64], start: Size, edit words: [u64]) {
  claim every n in 0..words.size * word_size { bit(words, n) == bit(plane, start + n) }

  source = plane[start >> 6..][..words.size + 1]
  for k in 0..words.size { words[k] = straddling(source[k], source[k + 1], start & 63) }
}

// The 64 bits from bit `shift` of the first word on. The mask keeps a branch out of vector code.
inline fn straddling(first: u64, second: u64, shift: masks.Lane64) -> u64 {
  claim every lane in 0..word_size {
    has_bit(result, lane)
      == (has_bit(first, lane + shift) or has_bit(second, lane + shift - word_size))
  }

  from_second = if shift == 0 { u64(0) } else { ~u64(0) }
  (first >> shift) | ((second <<% (-shift & 63)) & from_second)
}

pub inline fn words_for(count: Size) -> Size { (count + word_size - 1) / word_size }

pub inline fn has(word: u64, bit: Int) -> Bool { ((word >> bit) & 1) != 0 }

// Chooses up to 64 bits from `start`, stopping at `end`, in start's word and in the next. Taking
// two words each time avoids an unpredictable branch, but means that a plane needs one to spare.
inline fn choose_run(start: Size, end: Size) -> (u64, u64) {
  proved require start < end
  claim every lane in 0..word_size {
    n = start - start % word_size + lane
    has_bit(result.0, lane) == (start <= n < end)
      and has_bit(result.1, lane) == (n + word_size < min(start + word_size, end))
  }

  run = ~u64(0) >> max(start + word_size - end, 0)
  (run <<% (start & 63), (run >> 1) >> (63 - (start & 63)))
}

pub inline fn set(edit plane: [u64], start: Size, end: Size) {
  claim every n: Int { bit(plane, n) == (bit(old plane, n) or start <= n < end) }

  _ = occupy(edit plane, start, end)
}

// Sets the bits, and returns whether they were all clear.
pub inline fn occupy(edit plane: [u64], start: Size, end: Size) -> Bool {
  claim every n: Int { bit(plane, n) == (bit(old plane, n) or start <= n < end) }
  claim result == every n in start..end { not bit(old plane, n) }

  var taken: u64 = 0, at = start
  while at < end {
    invariant every n: Int {
      bit(plane, n) == (bit(old plane, n) or start <= n < min(at, end))
    }

    invariant (taken == 0) == every n in start..min(at, end) { not bit(old plane, n) }

    (low, high) = choose_run(at, end)
    edit words = plane[at >> 6..][..2]
    taken |= (words[0] & low) | (words[1] & high)
    words[0] |= low
    words[1] |= high
    at += word_size
  }

  taken == 0
}

pub inline fn clear(edit plane: [u64], start: Size, end: Size) {
  claim every n: Int {
    bit(plane, n) == (bit(old plane, n) and not (start <= n < end))
  }

  var at = start
  while at < end {
    (low, high) = choose_run(at, end)
    edit words = plane[at >> 6..][..2]
    words[0] &= ~low
    words[1] &= ~high
    at += word_size
  }
}

// Item n - 1 has the bits whose positions are multiples of n.
const multiples: List<u64> =
  List.filled_by(word_size, n => masks.bitmask_x64(k => k % (n + 1) == 0))

// Clears each bit that's a multiple of `period` away from bit `cleared`, and sets the rest.
pub inline fn set_all_but_every(edit plane: [u64], period: Size, cleared: Size) {
  require period > 0
  claim every n in 0..plane.size * word_size {
    bit(plane, n) == ((n - cleared).floor_mod(period) != 0)
  }

  pattern = multiples[min(period, word_size) - 1]
  drift = pattern.leading_zeros() + 1  // The pattern starts this much earlier in each word.
  var next = cleared % period
  for at in 0..plane.size {
    // `next` is the first bit to clear, counting from the start of this word.
    invariant 0 <= next < period and (at * word_size + next - cleared).floor_mod(period) == 0

    plane[at] = if next < word_size { ~(pattern <<% next) } else { ~u64(0) }
    prove every k in 0..word_size {
      has_bit(plane[at], k) == ((at * word_size + k - cleared).floor_mod(period) != 0)
    } by {
      pattern_fits_word(period, cleared, at * word_size, next, k)
    }

    proof drift_keeps_step(period, drift, at * word_size + next - cleared, next < drift)
    next += period * Int(next < drift) - drift
  }
}
