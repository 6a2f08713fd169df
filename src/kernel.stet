// Runs a program over a strip of pixels, a block at a time.
//
// Each vector comparison is packed down to a bit for each pixel. One AND then tests a condition for
// a whole block, which is twice as fast as keeping a byte for each pixel.

import masks
import ./grid { Scale, center }
import ./program { Brush, Comparison, Program, slot_count }
import ./strip { Strip, block_size, flags_by_cell }

const word_size = 64
const words = block_size / word_size

// A bit for each pixel of a block, and a color for each.
type Mask = [u64; words]
type Block = [u8; block_size]

// `lines` has a part for each row of an enlarged pixel, of `scale.factor * pixels.capacity` bytes.
// Part n gets row n of each enlarged pixel, end to end.
pub simd fn run(rules: Program, scale: Scale, pixels: Strip, edit lines: [u8]) {
  var slots: [Mask; slot_count] = [[0; words]; slot_count]
  var places: [Block; 9] = [[0; block_size]; 9]
  place_step = if scale is :double { 2 } else { 1 }

  for at in 0..pixels.size by block_size {
    for n, comparison in rules.comparisons { compare(comparison, pixels, at, edit slots[2 * n]) }

    // This is a separate pass because loading a vector just after storing its words would stall.
    for n in 0..rules.comparisons.size {
      answers = copy slots[2 * n]
      for word in 0..words { slots[2 * n + 1][word] = ~answers[word] }
    }

    own = pixels.colors(center, at)
    for place in 0..9 by place_step {
      for k in 0..block_size { places[place][k] = own[k] }
    }

    paintable = not_lone(pixels, at)
    for brush in rules.brushes {
      matched = matches(brush, slots, paintable)
      for stroke in brush.strokes {
        paint(edit places[stroke.place], pixels.colors(stroke.source, at), matched)
      }
    }

    for row in 0..scale.factor {
      edit line = lines[scale.factor * (row * pixels.capacity + at)..]
      match scale {
        :double => interleave_two(places[6 * row], places[6 * row + 2], edit line)
        :triple =>
          interleave_three(places[3 * row], places[3 * row + 1], places[3 * row + 2], edit line)
      }
    }
  }
}

inline fn compare(comparison: Comparison, pixels: Strip, at: Size, edit answers: Mask) {
  match comparison {
    :equal(first, second) => {
      (a, b) = (pixels.colors(first, at), pixels.colors(second, at))
      fill_mask(edit answers, k => a[k] == b[k])
    }
    :greater(first, second) => {
      (a, b) = (pixels.colors(first, at), pixels.colors(second, at))
      fill_mask(edit answers, k => a[k] > b[k])
    }
  }
}

inline fn fill_mask(edit mask: Mask, is_set: fn(Size) -> Bool) {
  for word in 0..words {
    mask[word] = masks.bitmask_x64(k => is_set(word * word_size + k))
  }
}

// The pixels that share their color with a real neighbor. Rules may paint only these.
inline fn not_lone(pixels: Strip, at: Size) -> Mask {
  own = pixels.colors(center, at)
  flags = pixels.border_flags(at)

  var found: Mask = [0; words]
  for cell in 0..9 {
    if cell == center { continue }
    neighbors = pixels.colors(cell, at)
    sides = flags_by_cell[cell]
    var twins: Mask = [0; words]
    fill_mask(edit twins, k => (neighbors[k] == own[k]) & ((flags[k] & sides) != sides))
    for word in 0..words { found[word] |= twins[word] }
  }

  found
}

inline fn matches(brush: Brush, slots: [Mask; slot_count], paintable: Mask) -> Mask {
  var matched: Mask = [0; words]
  for clause in brush.clauses {
    var passing = paintable
    for slot in clause {
      for word in 0..words { passing[word] &= slots[slot][word] }
    }

    for word in 0..words { matched[word] |= passing[word] }
  }

  matched
}

inline fn paint(edit place: Block, colors: [u8], matched: Mask) {
  require colors.size == block_size

  for word in 0..words {
    bits = matched[word]
    start = word * word_size
    var fresh = [u8(0); word_size], kept = [u8(0); word_size]
    for k in 0..word_size { fresh[k] = colors[start + k] }
    for k in 0..word_size { kept[k] = place[start + k] }
    for k in 0..word_size {
      kept[k] = if ((bits >> k) & 1) != 0 { fresh[k] } else { kept[k] }
    }

    for k in 0..word_size { place[start + k] = kept[k] }
  }
}

inline fn interleave_two(a: Block, b: Block, edit line: [u8]) {
  require line.size >= 2 * block_size

  for k in 0..block_size {
    line[2 * k] = a[k]
    line[2 * k + 1] = b[k]
  }
}

inline fn interleave_three(a: Block, b: Block, c: Block, edit line: [u8]) {
  require line.size >= 3 * block_size

  for k in 0..block_size {
    line[3 * k] = a[k]
    line[3 * k + 1] = b[k]
    line[3 * k + 2] = c[k]
  }
}
