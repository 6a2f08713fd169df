// What a strip's planes hold. A position counts pixels from the start of the strip, so those in the
// row above it are negative.

part of plan

// The positions that are in the strip, or in a row next to it that its sprites have.
spec fn Plan.has_position(self, strip: Strip, at: Int) -> Bool {
  size = strip.count * @width
  (if @has_row_above(strip) { -@width } else { 0 })
    <= at
    < if @has_row_below(strip) { size + @width } else { size }
}

spec fn Plan.is_in_one_sprite(self, strip: Strip, at: Int) -> Bool {
  if @packing is some(packed) {
    packed.is_whole(strip.first * @width + at)
  } else {
    (at + 1).floor_mod(@across.length) != 0
  }
}

spec fn Plan.is_whole(self, strip: Strip, at: Int) -> Bool {
  (at >= 0 or @has_row_above(strip))
    and (at < (strip.count - 1) * @width or @has_row_below(strip))
    and (@across.wraps or @is_in_one_sprite(strip, at))
}

spec fn Plan.has_marked_quads(self, strip: Strip, planes: [u64]) -> Bool {
  every at in -@width - 1..strip.count * @width {
    bit(planes, @lead * word_size + at) == @is_whole(strip, at)
  }
}

// The pixel that's `rows` below a position, and those beside it.
spec fn Plan.triple(self, window: [u8], at: Int, rows: Int) -> Triple {
  is_first = @across.wraps and at.floor_mod(@across.length) == 0
  is_last = @across.wraps and (at + 1).floor_mod(@across.length) == 0
  triple_at(window, @origin + at + rows * @width, @across.length, is_first, is_last)
}

spec fn Plan.has_compared(self, window: [u8], planes: [u64], at: Int) -> Bool {
  opaque
  is_compared(
    planes,
    @stride,
    @lead * word_size + at,
    @across.wraps,
    @triple(window, at, 0),
    @triple(window, at, 1),
  )
}

spec fn Plan.has_compared_quads(self, strip: Strip, window: [u8], planes: [u64]) -> Bool {
  every at in -@width..(strip.count + 1) * @width {
    if @has_position(strip, at) { @has_compared(window, planes, at) }
  }
}

proof fn seams_are_marked(plan: Plan, strip: Strip, first: Int, end: Int, planes: [u64]) {
  require plan.across.wraps, 1 <= first <= end <= planes.size
  require every n in (first - 1) * word_size..end * word_size {
    bit(planes, n) == plan.is_in_one_sprite(strip, n - plan.lead * word_size)
  }

  claim quads.marks_seams(
    planes[first - 1..],
    end - first + 1,
    plan.across.length,
    (plan.lead - first + 1) * word_size,
  )

  prove every n in 0..(end - first + 1) * word_size {
    bit(planes[first - 1..], n) == bit(planes, (first - 1) * word_size + n)
  }
}

proof fn all_are_compared(
  plan: Plan,
  strip: Strip,
  window: [u8],
  first: Int,
  end: Int,
  compared: [u64],
  planes: [u64],
) {
  spec lead = plan.lead
  spec stride = plan.stride
  spec width = plan.width
  spec tile = plan.across.length

  require 1 <= first <= lead <= end < stride,
    end <= compared.size,
    (first - 1) * word_size <= window.size
  require every n: Int { n < stride * word_size or bit(planes, n) == bit(compared, n) }
  require every at in -width..(strip.count + 1) * width {
    if plan.has_position(strip, at) { first * word_size <= lead * word_size + at < end * word_size }
  }

  spec pixels = window[(first - 1) * word_size..]
  spec phase = (lead - first + 1) * word_size

  require every word in 0..end - first {
    if plan.across.wraps {
      quads.is_word_wrapped(compared[first - 1..], stride, word, pixels, width, tile, phase)
    } else {
      quads.is_word_compared(compared[first..], stride, word, pixels, width)
    }
  }

  claim plan.has_compared_quads(strip, window, planes)

  skipped = if plan.across.wraps { first - 1 } else { first }
  prove quads.still_has(planes, compared[skipped..], skipped, stride) by {
    prove every n in 0..12 * stride * word_size {
      bit(compared[skipped..], n) == bit(compared, skipped * word_size + n)
    }
  }

  prove every n: Int {
    n < 0 or pixel(pixels, n) == pixel(window, (first - 1) * word_size + n)
  }

  prove every at in -width..(strip.count + 1) * width {
    if plan.has_position(strip, at) { plan.has_compared(window, planes, at) }
  } by {
    n = (lead - first) * word_size + at
    if plan.across.wraps {
      quads.wrapped_word_gives_bit(
        planes,
        compared[skipped..],
        skipped,
        stride,
        n,
        pixels,
        width,
        tile,
        phase,
      )
      prove starts_tile(n + word_size, tile, phase) == (at.floor_mod(tile) == 0)
      prove starts_tile(n + word_size + 1, tile, phase) == ((at + 1).floor_mod(tile) == 0)
      (is_first, is_last) = (at.floor_mod(tile) == 0, (at + 1).floor_mod(tile) == 0)
      prove triple_at(pixels, n + tile, tile, is_first, is_last) == plan.triple(window, at, 0)
      prove triple_at(pixels, n + tile + width, tile, is_first, is_last)
        == plan.triple(window, at, 1)
    } else {
      quads.plain_word_gives_bit(planes, compared[skipped..], skipped, stride, n, pixels, width)
    }
  }
}
