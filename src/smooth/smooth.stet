// Enlarges an image by the default rules, which have a kernel of their own in this folder.

import parallel
import ../grid { Scale }
import ../image { Image, Length }
import ./paint { Matched }
import ./plan { Layout, Plan, Strip }

// Strips of about this many pixels stay in the cache. A wide image still gets several rows in each,
// since the two extra rows of every strip are overhead.
const strip_pixels = 4096
const min_strip_rows = 8

// The scratch space for a sprite of up to 32 by 32 is on the stack. It has to be zeroed for every
// sprite, so more would slow the smallest ones.
const stack_bytes = 1216
const stack_words = 168

// A picture of this many bytes is shared among the cores. A smaller one is quicker to make in one
// core's cache.
const min_shared_size = 3 << 19
const small_band = 1 << 18

// After its first 2 MB, the system zeroes a very large picture a huge page at a time, on the core
// that first touches it. A band that starts just inside a page is painted while it's in that cache.
const huge_page = 1 << 21
const min_huge_size = 4 * huge_page

pub fn enlarge(scale: Scale, source: Image, layout: Layout) -> List<u8> {
  proved require layout.divides(source.width)

  match scale {
    :double => enlarge_by<2>(source, layout)
    :triple => enlarge_by<3>(source, layout)
  }
}

inline fn enlarge_by<factor>(source: Image, layout: Layout) -> List<u8> {
  proved require factor is 2 | 3, layout.divides(source.width)

  // These arrive while the picture is being allocated.
  for at in 0..512 by 64 { source.pixels.prefetch(at) }

  size = factor * factor * source.pixels.size
  spare = paint.spare_size<factor>(source.width)
  if size >= min_shared_size and spare == 0 { return enlarge_in_bands<factor>(source, layout) }

  var large = List<u8>()
  large.reserve_exact(size + spare)
  whole = Plan.new(source.width, source.height, layout)
  is_small = whole.window_size <= stack_bytes and whole.planes_size <= stack_words
  if is_small and layout.down.length == source.height {
    append_small<factor>(whole, source, edit large)
  } else {
    append_strips<factor>(source, layout, edit large)
  }

  large
}

simd fn append_small<factor>(whole: Plan, source: Image, edit large: List<u8>) {
  proved require factor is 2 | 3,
    whole.width == source.width,
    whole.can_hold(Strip { sprite_top: 0, first: 0, count: source.height })

  var window = [u8(0); stack_bytes], planes = [u64(0); stack_words], painted = [u8(0); stack_bytes]
  strip = Strip { sprite_top: 0, first: 0, count: source.height }
  whole.match_rules<factor>(source, strip, edit window, edit planes, edit painted)
  whole.matched(source, strip, window, painted).append<factor>(edit large)
}

simd fn append_strips<factor>(source: Image, layout: Layout, edit large: List<u8>) {
  proved require factor is 2 | 3, layout.divides(source.width)

  each_strip<factor>(source, layout, 0, source.height, (_, matched) => {
    matched.append<factor>(edit large)
  })
}

fn enlarge_in_bands<factor>(source: Image, layout: Layout) -> List<u8> {
  proved require factor is 2 | 3, layout.divides(source.width)

  row_size = factor * factor * source.width
  var large = List.filled(row_size * source.height, u8(0))
  bounds = band_bounds(large.size, row_size)
  parallel.parts(edit large, bounds, (n, edit band) => {
    (top, bottom) = (bounds[n] / row_size, bounds[n + 1] / row_size)
    each_strip<factor>(source, layout, top, bottom, (y, matched) => {
      matched.write<factor>(edit band[(y - top) * row_size..])
    })
  })

  large
}

// Divides a picture's bytes into bands of whole rows.
fn band_bounds(size: Size, row_size: Length) -> List<Int> {
  var bounds: List<Int> = [0], at = 0
  while at < size {
    at += if size >= min_huge_size and at >= huge_page { huge_page } else { small_band }
    bounds.push(min(at.round_up(row_size), size))
  }

  bounds.dedup()
  bounds
}

// Matches the rules in the rows from `top` up to `bottom`, and passes `finish` each strip, after
// the number of its first row.
inline fn each_strip<factor>(
  source: Image,
  layout: Layout,
  top: Size,
  bottom: Size,
  finish: fn(Size, Matched),
) {
  proved require factor is 2 | 3, layout.divides(source.width)

  wanted_rows = max(strip_pixels / source.width, min_strip_rows)
  strips = Plan.new(source.width, min(wanted_rows, min(layout.down.length, bottom - top)), layout)

  // The window and the painted places share an allocation.
  split = strips.window_size
  var bytes = List.filled(split + strips.painted_size, u8(0))
  var planes = List.filled(strips.planes_size, u64(0))

  var y = top
  while y < bottom {
    strip = strips.strip_at(y, bottom)
    strips.match_rules<factor>(source, strip, edit bytes[..split], edit planes, edit bytes[split..])
    finish(y, strips.matched(source, strip, bytes[..split], bytes[split..]))
    y += strip.count
  }
}
