// Enlarges an image by the default rules, which have a kernel of their own in this folder.

import parallel
import ../grid { Scale }
import ../image { Image, Length }
import ./paint
import ./plan { Layout, Plan, Strip }

// Strips of about this many pixels stay in the cache. A wide image still gets several rows in each,
// since the two extra rows of every strip are overhead.
const strip_pixels = 4096
const min_strip_rows = 8

// The scratch space for a sprite of up to 32 by 32 is on the stack. It has to be zeroed for every
// sprite, so more would slow the smallest ones.
const stack_bytes = 1216
const stack_words = 168

// A picture of this many bytes is shared among the cores. A smaller one is quicker to make in one
// core's cache.
const min_shared_size = 3 << 19
const small_band = 1 << 18

// After its first 2 MB, the system zeroes a very large picture a huge page at a time, on the core
// that first touches it. A band that starts just inside a page is painted while it's in that cache.
const huge_page = 1 << 21
const min_huge_size = 4 * huge_page

pub fn enlarge(scale: Scale, source: Image, layout: Layout) -> List<u8> {
  match scale {
    :double => enlarge_by<2>(source, layout)
    :triple => enlarge_by<3>(source, layout)
  }
}

inline fn enlarge_by<factor>(source: Image, layout: Layout) -> List<u8> {
  // These arrive while the picture is being allocated.
  for at in 0..512 by 64 { source.pixels.prefetch(at) }

  row_size = factor * factor * source.width
  size = row_size * source.height
  spare = max(paint.vector_size - factor * source.width, 0)
  if size >= min_shared_size and spare == 0 { return enlarge_in_bands<factor>(source, layout) }

  var large = List<u8>()
  large.reserve_exact(size + spare)

  whole = Plan.new(source.width, source.height, layout)
  if layout.down.length == source.height
      and whole.window_size <= stack_bytes
      and whole.planes_size <= stack_words {
    large.grow_to(size + spare, 0)
    enlarge_on_stack<factor>(whole, source, edit large)
  } else {
    var scratch = Scratch.new(source.width, source.height, layout), y = 0
    while y < source.height {
      // Growing by a strip at a time leaves the zeros in the cache for painting.
      strip = scratch.plan.strip_at(y, source.height)
      large.grow_to((y + strip.count) * row_size + spare, 0)
      scratch.enlarge<factor>(source, strip, edit large[y * row_size..])
      y += strip.count
    }
  }

  large.truncate(size)
  large
}

simd fn enlarge_on_stack<factor>(whole: Plan, source: Image, edit large: [u8]) {
  var window = [u8(0); stack_bytes], planes = [u64(0); stack_words], painted = [u8(0); stack_bytes]
  strip = Strip { sprite_top: 0, first: 0, count: source.height }
  whole.enlarge<factor>(source, strip, edit window, edit planes, edit painted, edit large)
}

fn enlarge_in_bands<factor>(source: Image, layout: Layout) -> List<u8> {
  row_size = factor * factor * source.width
  var large = List.filled(row_size * source.height, u8(0))
  bounds = band_bounds(large.size, row_size)
  parallel.parts(edit large, bounds, (n, edit band) => {
    (top, bottom) = (bounds[n] / row_size, bounds[n + 1] / row_size)
    var scratch = Scratch.new(source.width, bottom - top, layout), y = top
    while y < bottom {
      strip = scratch.plan.strip_at(y, bottom)
      scratch.enlarge<factor>(source, strip, edit band[(y - top) * row_size..])
      y += strip.count
    }
  })

  large
}

// Divides a picture's bytes into bands of whole rows.
fn band_bounds(size: Size, row_size: Length) -> List<Int> {
  var bounds: List<Int> = [0], at = 0
  while at < size {
    at += if size >= min_huge_size and at >= huge_page { huge_page } else { small_band }
    bounds.push(min(at.round_up(row_size), size))
  }

  bounds.dedup()
  bounds
}

// `bytes` holds the window, and then the painted places.
type Scratch { plan: Plan, bytes: List<u8>, planes: List<u64> }

fn Scratch.new(width: Length, rows: Length, layout: Layout) -> Scratch {
  max_rows = min(max(strip_pixels / width, min_strip_rows), min(layout.down.length, rows))
  strips = Plan.new(width, max_rows, layout)
  Scratch {
    plan: strips,
    bytes: List.filled(strips.window_size + strips.painted_size, u8(0)),
    planes: List.filled(strips.planes_size, u64(0)),
  }
}

simd fn Scratch.enlarge<factor>(edit self, source: Image, strip: Strip, edit large: [u8]) {
  split = @plan.window_size
  @plan.enlarge<factor>(
    source,
    strip,
    edit @bytes[..split],
    edit @planes,
    edit @bytes[split..],
    edit large,
  )
}
