// Enlarges an image by the default rules, which have a kernel of their own in this folder.

import parallel
import ../arithmetic { splits }
import ../defaults
import ../grid { Scale, scale_of }
import ../image { Image, Length }
import ../picture
import ../strips { wanted_rows }
import ./paint { Matched }
import ./plan { Layout, Plan, Strip }

part proofs/smooth

// The scratch space for a sprite of up to 32 by 32 is on the stack. It has to be zeroed for every
// sprite, so more would slow the smallest ones.
const stack_bytes = 1216
const stack_words = 168

// A picture of this many bytes is shared among the cores. A smaller one is quicker to make in one
// core's cache.
const min_shared_size = 3 << 19
const small_band = 1 << 18

// After its first 2 MB, the system zeroes a very large picture a huge page at a time, on the core
// that first touches it. A band that starts just inside a page is painted while it's in that cache.
const huge_page = 1 << 21
const min_huge_size = 4 * huge_page

pub fn enlarge(scale: Scale, source: Image, layout: Layout) -> List<u8> {
  proved require layout.suits(source)
  claim is_enlarged(scale.factor, source, layout, result, source.height)
  claim result.size == scale.factor * scale.factor * source.pixels.size

  match scale {
    :double => enlarge_by<2>(source, layout)
    :triple => enlarge_by<3>(source, layout)
  }
}

inline fn enlarge_by<factor>(source: Image, layout: Layout) -> List<u8> {
  proved require factor is 2 | 3, layout.suits(source)
  claim is_enlarged(factor, source, layout, result, source.height)
    and result.size == factor * factor * source.pixels.size

  // These arrive while the picture is being allocated.
  for at in 0..512 by 64 { source.pixels.prefetch(at) }

  size = factor * factor * source.pixels.size
  spare = paint.spare_size<factor>(source.width)
  if size >= min_shared_size and spare == 0 { return enlarge_in_bands<factor>(source, layout) }

  var large = List<u8>()
  large.reserve_exact(size + spare)
  whole = Plan.new(source.width, source.height, layout)
  is_small = whole.window_size <= stack_bytes and whole.planes_size <= stack_words
  if is_small and layout.tiling.height == source.height {
    append_small<factor>(whole, source, proof_only(layout), edit large)
  } else {
    append_strips<factor>(source, layout, edit large)
  }

  large
}

simd fn append_small<factor>(
  whole: Plan,
  source: Image,
  layout: ProofOnly<Layout>,
  edit large: List<u8>,
) {
  proved require factor is 2 | 3, layout.suits(source)
  proved require large.is_empty(), whole.is_for(source.width, layout)
  proved require whole.can_hold(Strip { sprite_top: 0, first: 0, count: source.height })
  claim is_enlarged(factor, source, layout, large, source.height)
    and large.size == factor * factor * source.pixels.size

  var window = [u8(0); stack_bytes], planes = [u64(0); stack_words], painted = [u8(0); stack_bytes]
  strip = Strip { sprite_top: 0, first: 0, count: source.height }
  whole.match_rules<factor>(source, strip, edit window, edit planes, edit painted)
  matched = whole.matched(source, strip, window, painted)
  proof output_is_right(factor, source, layout, matched, 0)
  matched.append<factor>(edit large)
}

simd fn append_strips<factor>(source: Image, layout: Layout, edit large: List<u8>) {
  proved require factor is 2 | 3, layout.suits(source)
  proved require large.is_empty()
  claim is_enlarged(factor, source, layout, large, source.height)
    and large.size == factor * factor * source.pixels.size

  each_strip<factor>(source, layout, 0, source.height, (y, matched) => {
    invariant is_enlarged(factor, source, layout, large, y)
      and large.size == row_start(factor, source, y)

    proof output_is_right(factor, source, layout, matched, y)
    matched.append<factor>(edit large)
  })
}

fn enlarge_in_bands<factor>(source: Image, layout: Layout) -> List<u8> {
  proved require factor is 2 | 3, layout.suits(source)
  claim is_enlarged(factor, source, layout, result, source.height)
    and result.size == factor * factor * source.pixels.size

  row_size = factor * factor * source.width
  var large = List.filled(row_size * source.height, u8(0))
  bounds = band_bounds(large.size, row_size)
  parallel.parts(edit large, bounds, (n, edit band) => {
    invariant every at in 0..bounds[n] { is_right(factor, source, layout, at, large[at]) }

    paint_band<factor>(source, layout, bounds[n] / row_size, bounds[n + 1] / row_size, edit band)
  })

  large
}

// `band` is what the rows from `top` up to `bottom` become.
inline fn paint_band<factor>(
  source: Image,
  layout: Layout,
  top: Size,
  bottom: Size,
  edit band: [u8],
) {
  proved require factor is 2 | 3, layout.suits(source), top <= bottom <= source.height
  claim has_rows(factor, source, layout, band, top, bottom)

  row_size = factor * factor * source.width
  each_strip<factor>(source, layout, top, bottom, (y, matched) => {
    invariant has_rows(factor, source, layout, band, top, y)

    proof output_is_right(factor, source, layout, matched, y)
    matched.write<factor>(edit band[(y - top) * row_size..])
  })
}

// Divides a picture's bytes into bands of whole rows.
fn band_bounds(size: Size, row_size: Length) -> List<Int> {
  proved require size % row_size == 0
  claim result.size > 0 and result[0] == 0 and result[result.size - 1] == size
  claim every bound in result { bound % row_size == 0 }

  var bounds: List<Int> = [0], at = 0
  while at < size {
    at += if size >= min_huge_size and at >= huge_page { huge_page } else { small_band }
    bound = min(at.round_up(row_size), size)
    if bound != bounds[bounds.size - 1] { bounds.push(bound) }
  }

  bounds
}

// Matches the rules in the rows from `top` up to `bottom`, and passes `finish` each strip, after
// the number of its first row.
inline fn each_strip<factor>(
  source: Image,
  layout: Layout,
  top: Size,
  bottom: Size,
  finish: fn(Int, Matched),
) {
  proved require factor is 2 | 3, layout.divides(source.width)

  max_rows = min(wanted_rows(source.width), min(layout.tiling.height, bottom - top))
  strips = Plan.new(source.width, max_rows, layout)

  // The window and the painted places share an allocation.
  split = strips.window_size
  var bytes = List.filled(split + strips.painted_size, u8(0))
  var planes = List.filled(strips.planes_size, u64(0))

  var y = top
  while y < bottom {
    strip = strips.strip_at(y, bottom)
    strips.match_rules<factor>(source, strip, edit bytes[..split], edit planes, edit bytes[split..])
    finish(y, strips.matched(source, strip, bytes[..split], bytes[split..]))
    y += strip.count
  }
}
