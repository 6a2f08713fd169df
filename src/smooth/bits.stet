// Planes, which have a bit for each pixel in reading order. Bit n is bit n % 64 of word n / 64.

import masks

pub const word_size = 64
pub const block_words = 8
pub const block_size = block_words * word_size

// The bits of a block of pixels, which fill one wide vector.
pub type Mask = [u64; block_words]

// Reads the block that starts `offset` bits from a word. The plane needs a word to spare after it.
pub inline fn block_at(plane: [u64], word: Size, offset: Int) -> Mask {
  words = plane[word + (offset >> 6)..][..block_words + 1]
  var mask: Mask = [0; block_words]
  for k in 0..block_words { mask[k] = straddling(words[k], words[k + 1], offset & 63) }
  mask
}

// Fills `words` with the bits from `start` on. The plane needs a word to spare after them.
pub inline fn read(plane: [u64], start: Size, edit words: [u64]) {
  source = plane[start >> 6..][..words.size + 1]
  for k in 0..words.size { words[k] = straddling(source[k], source[k + 1], start & 63) }
}

// The 64 bits from bit `shift` of the first word on. The mask keeps a branch out of vector code.
inline fn straddling(first: u64, second: u64, shift: masks.Lane64) -> u64 {
  from_second = if shift == 0 { u64(0) } else { ~u64(0) }
  (first >> shift) | ((second <<% (-shift & 63)) & from_second)
}

pub inline fn words_for(count: Size) -> Size { (count + word_size - 1) / word_size }

pub inline fn has(word: u64, bit: Int) -> Bool { ((word >> bit) & 1) != 0 }

// Replaces words with `change(word, chosen)`, choosing each bit from `start` up to `end` once. The
// plane needs a word to spare, since each step takes two words to avoid an unpredictable branch.
inline fn change_range(edit plane: [u64], start: Size, end: Size, change: fn(u64, u64) -> u64) {
  for at in start..end by word_size {
    run = ~u64(0) >> max(at + word_size - end, 0)
    edit words = plane[at >> 6..][..2]
    words[0] = change(words[0], run <<% (at & 63))
    words[1] = change(words[1], (run >> 1) >> (63 - (at & 63)))
  }
}

pub inline fn set(edit plane: [u64], start: Size, end: Size) {
  change_range(edit plane, start, end, (word, chosen) => word | chosen)
}

// Sets the bits, and returns whether they were all clear.
pub inline fn occupy(edit plane: [u64], start: Size, end: Size) -> Bool {
  var taken: u64 = 0
  change_range(edit plane, start, end, (word, chosen) => {
    taken |= word & chosen
    word | chosen
  })

  taken == 0
}

pub inline fn clear(edit plane: [u64], start: Size, end: Size) {
  change_range(edit plane, start, end, (word, chosen) => word & ~chosen)
}

// Item n - 1 has the bits whose positions are multiples of n.
const multiples: List<u64> =
  List.filled_by(word_size, n => masks.bitmask_x64(k => k % (n + 1) == 0))

// Clears each bit that's a multiple of `period` away from bit `cleared`, and sets the rest.
pub inline fn set_all_but_every(edit plane: [u64], period: Size, cleared: Size) {
  require period > 0

  pattern = multiples[min(period, word_size) - 1]
  drift = pattern.leading_zeros() + 1  // The pattern starts this much earlier in each word.
  var next = cleared % period
  for edit word in plane {
    word = if next < word_size { ~(pattern <<% next) } else { ~u64(0) }
    next += period * Int(next < drift) - drift
  }
}
