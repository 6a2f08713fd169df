// What the general kernel has worked out at each stage.

part of kernel

// The place has a color that the program paints there, or else the pixel's own.
spec fn is_brushed(rules: Program, pixels: StripBuffer, at: Int, place: Cell, color: u8) -> Bool {
  opaque
  is_result_so_far(rules, rules.brushes.size, pixels, at, place, color)
}

spec fn without_stray(pixels: StripBuffer, at: Int, color: u8) -> u8 {
  if pixels.is_stray(at, color) { pixels.around(at)[center] } else { color }
}

pub spec fn is_result(
  rules: Program,
  pixels: StripBuffer,
  at: Int,
  place: Cell,
  color: u8,
) -> Bool {
  opaque
  any brushed: u8 {
    is_brushed(rules, pixels, at, place, brushed) and color == without_stray(pixels, at, brushed)
  }
}

// The byte of `lines` for a place of the pixel at `at`.
pub spec fn line_index(scale: Scale, capacity: Int, at: Int, column: Int, row: Int) -> Int {
  if scale is :double {
    2 * (row * capacity + at) + column
  } else {
    3 * (row * capacity + at) + column
  }
}

// The first `count` pixels have been enlarged.
pub spec fn has_lines(
  lines: [u8],
  rules: Program,
  scale: Scale,
  pixels: StripBuffer,
  count: Int,
) -> Bool {
  every at in 0..count {
    every row in 0..scale.factor {
      every column in 0..scale.factor {
        is_result(
          rules,
          pixels,
          at,
          place_at(scale, column, row),
          pixel(lines, line_index(scale, pixels.capacity, at, column, row)),
        )
      }
    }
  }
}

spec fn has(mask: Mask, k: Int) -> Bool {
  0 <= k < block_size and has_bit(mask[k / word_size], k % word_size)
}

spec fn has_slot(
  slots: [Mask; slot_count],
  slot: Size,
  rules: Program,
  pixels: StripBuffer,
  at: Int,
) -> Bool {
  slot < slot_count and every k in 0..block_size {
    has(slots[slot], k) == slot_holds(slot, rules.comparisons, pixels.around(at + k))
  }
}

spec fn all_set(slots: [Mask; slot_count], clause: [program.Slot], k: Int) -> Bool {
  every slot in clause { has(slots[slot], k) }
}

spec fn has_place(strokes: [rule.Stroke], place: Cell) -> Bool {
  any stroke in strokes { stroke.place == place }
}

spec fn gives(strokes: [rule.Stroke], colors: grid.Neighborhood, place: Cell, color: u8) -> Bool {
  any stroke in strokes { stroke.place == place and colors[stroke.source] == color }
}

spec fn has_strokes(
  places: [Block; 9],
  before: [Block; 9],
  strokes: [rule.Stroke],
  matched: Mask,
  pixels: StripBuffer,
  at: Int,
) -> Bool {
  every place in 0..9 {
    every k in 0..block_size {
      if has(matched, k) and has_place(strokes, place) {
        gives(strokes, pixels.around(at + k), place, places[place][k])
      } else {
        places[place][k] == before[place][k]
      }
    }
  }
}

spec fn is_result_so_far(
  rules: Program,
  count: Size,
  pixels: StripBuffer,
  at: Int,
  place: Cell,
  color: u8,
) -> Bool {
  require count <= rules.brushes.size

  colors = pixels.around(at)
  is_painted = any n in 0..count {
    rules.brushes[n].matches(rules.comparisons, colors)
      and has_place(rules.brushes[n].strokes, place)
  }

  if pixels.has_twin(at) and is_painted {
    rules.paints(colors, place, color)
  } else {
    color == colors[center]
  }
}

spec fn has_block(
  lines: [u8],
  before: [u8],
  scale: Scale,
  places: [Block; 9],
  capacity: Int,
  start: Int,
) -> Bool {
  every at in 0..start + block_size {
    every row in 0..scale.factor {
      every column in 0..scale.factor {
        n = line_index(scale, capacity, at, column, row)
        pixel(lines, n)
          == if at < start {
            pixel(before, n)
          } else {
            places[place_at(scale, column, row)][at - start]
          }
      }
    }
  }
}

proof fn slots_decide_brush(
  slots: [Mask; slot_count],
  rules: Program,
  brush: Brush,
  pixels: StripBuffer,
  at: Int,
  k: Int,
) {
  require rules.brushes.has(brush), 0 <= k < block_size
  require every slot in 0..2 * rules.comparisons.size { has_slot(slots, slot, rules, pixels, at) }
  claim every clause in brush.clauses {
    all_set(slots, clause, k) == clause_holds(clause, rules.comparisons, pixels.around(at + k))
  }
}

// If the program paints what some rules do, and those agree, then its result is their outcome.
pub proof fn result_is_the_outcome(
  rules: Program,
  drawings: [Drawing],
  pixels: StripBuffer,
  at: Int,
  seen: View,
  place: Cell,
  color: u8,
) {
  require is_result(rules, pixels, at, place, color),
    pixels.shows_view(at, seen),
    drawing.all_agree(drawings)
  require every other: u8 {
    rules.paints(seen.colors, place, other) == view.is_painted(drawings, seen.colors, place, other)
  }

  claim view.is_outcome(drawings, seen, place, color)

  prove every brushed: u8 {
    if is_brushed(rules, pixels, at, place, brushed) {
      view.is_outcome(drawings, seen, place, without_stray(pixels, at, brushed))
    }
  } by {
    if not seen.is_lone() {
      prove every other: u8 {
        if rules.paints(seen.colors, place, other) { other == brushed }
      } by {
        view.agreement_gives_one_color(drawings, seen.colors, place, brushed, other)
      }
    }
  }
}
