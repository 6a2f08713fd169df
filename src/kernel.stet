// Runs a program over a strip of pixels, a block at a time.
//
// Each vector comparison is packed down to a bit for each pixel. One AND then tests a condition for
// a whole block, which is twice as fast as keeping a byte for each pixel.

import masks
import ./drawing { Drawing }
import ./grid { Cell, Scale, center, is_place, place_at }
import ./image { pixel }
import ./program { Brush, Comparison, Program, clause_holds, slot_count, slot_holds }
import ./rule
import ./strip_buffer { StripBuffer, block_size, flags_by_cell }
import ./view { View }

part proofs/kernel

const word_size = 64
const words = block_size / word_size

// A bit for each pixel of a block, and a color for each.
type Mask = [u64; words]
type Block = [u8; block_size]

// `lines` has a part for each row of an enlarged pixel, of `scale.factor * pixels.capacity` bytes.
// Part n gets row n of each enlarged pixel, end to end.
pub simd fn run(rules: Program, scale: Scale, pixels: StripBuffer, edit lines: [u8]) {
  claim has_lines(lines, rules, scale, pixels, pixels.size)

  var slots: [Mask; slot_count] = [[0; words]; slot_count]
  var places: [Block; 9] = [[0; block_size]; 9]
  for at in 0..pixels.size by block_size {
    invariant at % block_size == 0 and has_lines(lines, rules, scale, pixels, at)

    fill_slots(rules, pixels, at, edit slots)
    paint_places(rules, scale, pixels, at, slots, edit places)
    take_back_strays(pixels, at, edit places)
    write_lines(scale, places, pixels.capacity, at, edit lines)
  }
}

inline fn fill_slots(
  rules: Program,
  pixels: StripBuffer,
  at: Size,
  edit slots: [Mask; slot_count],
) {
  claim every slot in 0..2 * rules.comparisons.size { has_slot(slots, slot, rules, pixels, at) }

  for n, comparison in rules.comparisons { compare(comparison, pixels, at, edit slots[2 * n]) }

  // This is a separate pass because loading a vector just after storing its words would stall.
  for n in 0..rules.comparisons.size {
    invariant every slot in 0..2 * rules.comparisons.size {
      if slot % 2 == 0 or slot < 2 * n { has_slot(slots, slot, rules, pixels, at) }
    }

    answers = copy slots[2 * n]
    invert(answers, edit slots[2 * n + 1])
  }
}

inline fn invert(mask: Mask, edit opposite: Mask) {
  claim every k in 0..block_size { has(opposite, k) == not has(mask, k) }

  for word in 0..words { opposite[word] = ~mask[word] }
}

inline fn paint_places(
  rules: Program,
  scale: Scale,
  pixels: StripBuffer,
  at: Size,
  slots: [Mask; slot_count],
  edit places: [Block; 9],
) {
  proved require every slot in 0..2 * rules.comparisons.size {
    has_slot(slots, slot, rules, pixels, at)
  }

  claim every place in 0..9 {
    every k in 0..block_size {
      if is_place(scale, place) { is_brushed(rules, pixels, at + k, place, places[place][k]) }
    }
  }

  own = pixels.colors(center, at)
  for place in 0..9 by if scale is :double { 2 } else { 1 } {
    invariant scale is :triple or place % 2 == 0
    invariant every done in 0..min(place, 9) {
      every k in 0..block_size {
        if is_place(scale, done) { places[done][k] == own[k] }
      }
    }

    copy_block(own, edit places[place])
  }

  paintable = with_twin(pixels, at)  // A lone pixel is never painted.
  for n, brush in rules.brushes {
    invariant every place in 0..9 {
      every k in 0..block_size {
        if is_place(scale, place) {
          is_result_so_far(rules, n, pixels, at + k, place, places[place][k])
        }
      }
    }

    matched = matches(brush, slots, paintable)
    prove every k in 0..block_size {
      has(matched, k)
        == (pixels.has_twin(at + k) and brush.matches(rules.comparisons, pixels.around(at + k)))
    } by {
      slots_decide_brush(slots, rules, brush, pixels, at, k)
    }

    paint_strokes(brush, pixels, at, matched, edit places)
  }
}

// Rules see the background beyond a border, but may only bring in a color that the sprite has next
// to the pixel. So where it hasn't, the places that took the background get their own color back.
inline fn take_back_strays(pixels: StripBuffer, at: Size, edit places: [Block; 9]) {
  claim every place in 0..9 {
    every k in 0..block_size {
      places[place][k] == without_stray(pixels, at + k, (old places)[place][k])
    }
  }

  background = pixels.background else return
  wanted: Block = [background; block_size]
  var lacking: Mask = [0; words]
  invert(with_neighbor(wanted, pixels, at), edit lacking)
  for place in 0..9 {
    var strays: Mask = [0; words]
    fill_mask(edit strays, k => places[place][k] == background)
    narrow(edit strays, lacking)
    paint(edit places[place], pixels.colors(center, at), strays)
  }
}

inline fn copy_block(colors: [u8], edit place: Block) {
  require colors.size == block_size
  claim every k in 0..block_size { place[k] == colors[k] }

  for k in 0..block_size { place[k] = colors[k] }
}

inline fn paint_strokes(
  brush: Brush,
  pixels: StripBuffer,
  at: Size,
  matched: Mask,
  edit places: [Block; 9],
) {
  claim has_strokes(places, old places, brush.strokes, matched, pixels, at)

  for stroke in brush.strokes {
    paint(edit places[stroke.place], pixels.colors(stroke.source, at), matched)
  }
}

inline fn write_lines(
  scale: Scale,
  places: [Block; 9],
  capacity: Size,
  at: Size,
  edit lines: [u8],
) {
  proved require at + block_size <= capacity
  claim has_block(lines, old lines, scale, places, capacity, at)

  match scale {
    :double => {
      interleave_two(places[0], places[2], edit lines, 2 * at)
      interleave_two(places[6], places[8], edit lines, 2 * (capacity + at))
    }
    :triple => for row in 0..3 {
      start = 3 * (row * capacity + at)
      interleave_three(places[3 * row], places[3 * row + 1], places[3 * row + 2], edit lines, start)
    }
  }
}

inline fn compare(comparison: Comparison, pixels: StripBuffer, at: Size, edit answers: Mask) {
  claim every k in 0..block_size { has(answers, k) == comparison.holds(pixels.around(at + k)) }

  match comparison {
    :equal(first, second) => {
      (a, b) = (pixels.colors(first, at), pixels.colors(second, at))
      fill_mask(edit answers, k => a[k] == b[k])
    }
    :greater(first, second) => {
      (a, b) = (pixels.colors(first, at), pixels.colors(second, at))
      fill_mask(edit answers, k => a[k] > b[k])
    }
  }
}

inline fn fill_mask(edit mask: Mask, is_set: pure fn(Size) -> Bool) {
  claim every k in 0..block_size { has(mask, k) == is_set(k) }

  for word in 0..words {
    mask[word] = masks.bitmask_x64(k => is_set(word * word_size + k))
  }
}

// The pixels that touch their own color, in the sprite or as its background.
inline fn with_twin(pixels: StripBuffer, at: Size) -> Mask {
  claim every k in 0..block_size { has(result, k) == pixels.has_twin(at + k) }

  own = pixels.colors(center, at)
  var found = with_neighbor(own, pixels, at)
  if pixels.background is some(background) {
    flags = pixels.border_flags(at)
    var joined: Mask = [0; words]
    fill_mask(edit joined, k => (own[k] == background) & (flags[k] != 0))
    add(edit found, joined)
  }

  found
}

// The pixels that have a real neighbor of the color that's wanted for each.
inline fn with_neighbor(wanted: [u8], pixels: StripBuffer, at: Size) -> Mask {
  require wanted.size == block_size
  claim every k in 0..block_size { has(result, k) == pixels.has_neighbor(at + k, wanted[k]) }

  flags = pixels.border_flags(at)

  var found: Mask = [0; words]
  for cell in 0..9 {
    invariant every k in 0..block_size {
      has(found, k) == any done in 0..cell { pixels.is_neighbor(done, at + k, wanted[k]) }
    }

    if cell == center { continue }
    neighbors = pixels.colors(cell, at)
    sides = flags_by_cell[cell]
    var alike: Mask = [0; words]
    fill_mask(edit alike, k => (neighbors[k] == wanted[k]) & ((flags[k] & sides) == 0))
    add(edit found, alike)
  }

  found
}

inline fn matches(brush: Brush, slots: [Mask; slot_count], paintable: Mask) -> Mask {
  claim every k in 0..block_size {
    has(result, k)
      == (has(paintable, k) and any clause in brush.clauses { all_set(slots, clause, k) })
  }

  var matched: Mask = [0; words]
  for clause in brush.clauses {
    var passing = paintable
    for m, slot in clause {
      invariant every k in 0..block_size {
        has(passing, k) == (has(paintable, k) and all_set(slots, clause[..m], k))
      }

      narrow(edit passing, slots[slot])
    }

    add(edit matched, passing)
  }

  matched
}

inline fn add(edit mask: Mask, more: Mask) {
  claim every k in 0..block_size { has(mask, k) == (has(old mask, k) or has(more, k)) }

  for word in 0..words { mask[word] |= more[word] }
}

inline fn narrow(edit mask: Mask, kept: Mask) {
  claim every k in 0..block_size { has(mask, k) == (has(old mask, k) and has(kept, k)) }

  for word in 0..words { mask[word] &= kept[word] }
}

inline fn paint(edit place: Block, colors: [u8], matched: Mask) {
  require colors.size == block_size
  claim every k in 0..block_size {
    place[k] == if has(matched, k) { colors[k] } else { (old place)[k] }
  }

  for word in 0..words {
    bits = matched[word]
    start = word * word_size
    var fresh = [u8(0); word_size], kept = [u8(0); word_size]
    for k in 0..word_size { fresh[k] = colors[start + k] }
    for k in 0..word_size { kept[k] = place[start + k] }
    for k in 0..word_size {
      kept[k] = if ((bits >> k) & 1) != 0 { fresh[k] } else { kept[k] }
    }

    for k in 0..word_size { place[start + k] = kept[k] }
  }
}

inline fn interleave_two(a: Block, b: Block, edit lines: [u8], start: Size) {
  require start + 2 * block_size <= lines.size
  claim every n in 0..lines.size {
    (k, column) = ((n - start) / 2, (n - start) % 2)
    lines[n]
      == if n < start or k >= block_size {
        (old lines)[n]
      } else if column == 0 {
        a[k]
      } else {
        b[k]
      }
  }

  edit line = lines[start..][..2 * block_size]
  for k in 0..block_size {
    line[2 * k] = a[k]
    line[2 * k + 1] = b[k]
  }
}

inline fn interleave_three(a: Block, b: Block, c: Block, edit lines: [u8], start: Size) {
  require start + 3 * block_size <= lines.size
  claim every n in 0..lines.size {
    (k, column) = ((n - start) / 3, (n - start) % 3)
    lines[n]
      == if n < start or k >= block_size {
        (old lines)[n]
      } else if column == 0 {
        a[k]
      } else if column == 1 {
        b[k]
      } else {
        c[k]
      }
  }

  edit line = lines[start..][..3 * block_size]
  for k in 0..block_size {
    line[3 * k] = a[k]
    line[3 * k + 1] = b[k]
    line[3 * k + 2] = c[k]
  }
}
