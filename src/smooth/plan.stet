// Lays out the scratch space for a strip of rows, and takes a strip through the two passes
// before painting: comparing its pixels, and matching the rules.
//
// Rows lie end to end, so a vector runs on from one to the next, and stays full in a narrow image.

import ../arithmetic { multiples_drop_out }
import ../axis { Axis }
import ../image { Image, Length }
import ../view { View }
import ./bits { bit, block_words, word_size, words_for }
import ./corners
import ./packing { Packing }
import ./paint { Matched }
import ./quads { Triple, is_compared, pixel, shows, starts_tile, triple_at }

part proofs/plan

// How an image is divided into sprites. The axes are those of each sprite in a grid. An atlas has
// its own axes, which don't wrap, and a packing.
pub data Layout { across: Axis, down: Axis, packing: read Packing? = none }

pub spec fn Layout.divides(self, width: Int) -> Bool {
  width % @across.length == 0 and (@packing is none or not @across.wraps)
}

pub type Plan {
  width: Length,
  pub readonly max_rows: Length,
  across: Axis,
  down: Axis,
  packing: read Packing?,
  // The word of each plane at which a strip starts. Before it are the row above and a spare word.
  lead: Size,
  // The words in each plane.
  stride: Size,
  // Where a strip starts in its window, which is all the pixels that are read for it.
  origin: Size,
  pub readonly window_size: Size,
  pub readonly planes_size: Size,
  pub readonly painted_size: Size,
}
  claim @width % @across.length == 0 and (@packing is none or not @across.wraps)
  claim (@lead - 1) * word_size > @width
  claim (@stride - @lead - 1) * word_size >= (@max_rows + 1) * @width
  claim @origin == (@lead - 1) * word_size + if @across.wraps { @across.length } else { 0 }

pub inline fn Plan.new(width: Length, max_rows: Length, layout: Layout) -> Plan {
  proved require layout.divides(width)

  lead = words_for(width + 1) + 1
  words = words_for((max_rows + 1) * width)
  stride = lead + words + block_words + 1
  margin = if layout.across.wraps { layout.across.length } else { 0 }
  origin = margin + (lead - 1) * word_size
  Plan {
    width,
    max_rows,
    across: layout.across,
    down: layout.down,
    packing: layout.packing,
    lead,
    stride,
    origin,
    window_size: (words + words_for(origin + width + margin + paint.read_size)) * word_size,
    planes_size: quads.plane_count(layout.across.wraps) * stride,
    painted_size: max_rows * width + word_size,
  }
}

// `count` rows, from row `first` of the sprites whose top row is at `sprite_top` on the sheet.
pub data Strip { sprite_top: Size, first: Size, count: Length }

// The longest strip that starts at row `y` of the sheet, and ends before row `bottom`.
pub inline fn Plan.strip_at(self, y: Size, bottom: Size) -> Strip {
  first = y % @down.length
  count = min(@max_rows, min(@down.length - first, bottom - y))
  Strip { sprite_top: y - first, first, count }
}

// Matches the rules in a strip, and passes it to `finish` to be painted. The scratch space needs at
// least the plan's sizes, and it doesn't matter what's in it.
pub inline fn Plan.match_rules<factor>(
  self,
  source: Image,
  strip: Strip,
  edit spare_window: [u8],
  edit planes: [u64],
  edit painted: [u8],
  finish: fn(Matched),
) {
  proved require factor is 2 | 3, strip.count <= @max_rows

  (start, size) = ((strip.sprite_top + strip.first) * @width, strip.count * @width)
  is_in_place = not @down.wraps and @origin <= start <= source.pixels.size - @window_size + @origin
  if not is_in_place { @copy_window(source, strip, edit spare_window) }
  window = if is_in_place { source.pixels[start - @origin..] } else { spare_window[..] }

  @compare(window, strip, edit planes)

  // Comparing has read up to two rows beyond the strip, so those are in the cache already.
  upcoming = source.pixels[min(start + size + 2 * @width, source.pixels.size)..]
  if @across.wraps {
    corners.find<factor, 1>(planes, @stride, @width, @lead, words_for(size), edit painted, upcoming)
  } else {
    corners.find<factor, 0>(planes, @stride, @width, @lead, words_for(size), edit painted, upcoming)
  }

  finish(Matched { pixels: window[@origin - @width..], painted, width: @width, count: strip.count })
}

inline fn Plan.has_row_above(self, strip: Strip) -> Bool { @down.wraps or strip.first > 0 }

inline fn Plan.has_row_below(self, strip: Strip) -> Bool {
  @down.wraps or strip.first + strip.count < @down.length
}

inline fn Plan.copy_window(self, source: Image, strip: Strip, edit window: [u8]) {
  (start, size) = ((strip.sprite_top + strip.first) * @width, strip.count * @width)
  window[@origin..][..size].copy_from(source.pixels[start..][..size])
  if @has_row_above(strip) {
    above = @down.neighbor(strip.first, -1)
    window[@origin - @width..@origin].copy_from(source.row(strip.sprite_top + above))
  }

  if @has_row_below(strip) {
    below = @down.neighbor(strip.first + strip.count - 1, 1)
    window[@origin + size..][..@width].copy_from(source.row(strip.sprite_top + below))
  }
}

// Fills in the planes for a strip, and for the rows above and below it if its sprites have those.
inline fn Plan.compare(self, window: [u8], strip: Strip, edit planes: [u64]) {
  proved require strip.count <= @max_rows
  claim @has_marked_quads(strip, planes) and @has_compared_quads(strip, window, planes)

  size = strip.count * @width
  first = if @has_row_above(strip) { 1 } else { @lead }
  end = @lead + words_for(if @has_row_below(strip) { size + @width } else { size })
  pixels = window[(first - 1) * word_size..]
  proof mul_monotonic(strip.count, @max_rows, @width)
  proof mul_monotonic(1, strip.count, @width)

  before_strip = (@lead - first) * word_size
  @mark_sprites(strip, first, end, edit planes)
  spec marked = planes
  if @across.wraps {
    proof seams_are_marked(self, strip, first, end, planes)
    quads.compare_wrapping(
      pixels,
      @width,
      @across.length,
      edit planes[first - 1..],
      @stride,
      end - first,
      proof_only(word_size + before_strip),
    )
  } else {
    quads.compare(pixels, @width, edit planes[first..], @stride, end - first)
  }

  spec compared = planes
  prove every n in first * word_size..end * word_size { bit(compared, n) == bit(marked, n) }
  @mark_borders(strip, first, end, edit planes)
  proof all_are_compared(self, strip, window, first, end, compared, planes)
}

// Fills in words of the first plane, as if no sprite wrapped and none ended at a row.
inline fn Plan.mark_sprites(self, strip: Strip, first: Size, end: Size, edit planes: [u64]) {
  proved require 1 <= first <= end
  claim end <= planes.size
  claim every n in first * word_size - (if @packing is none { word_size } else { 0 })
      ..end * word_size {
    bit(planes, n) == @is_in_one_sprite(strip, n - @lead * word_size)
  }

  before_strip = (@lead - first) * word_size
  if @packing is some(packed) {
    packed.read(strip.first * @width - before_strip, edit planes[first..end])
    prove every n in first * word_size..end * word_size {
      bit(planes, n) == bit(planes[first..end], n - first * word_size)
    }
  } else {
    // The quads in each sprite's last column aren't whole, and a strip starts just after one.
    bits.set_all_but_every(
      edit planes[first - 1..end],
      @across.length,
      word_size + before_strip - 1,
    )
    prove every n in (first - 1) * word_size..end * word_size {
      bit(planes, n) == bit(planes[first - 1..end], n - (first - 1) * word_size)
    }
  }
}

inline fn Plan.mark_borders(self, strip: Strip, first: Size, end: Size, edit planes: [u64]) {
  proved require first <= @lead <= end <= planes.size
  spec start = @lead * word_size
  spec size = strip.count * @width
  claim every n: Int {
    is_cleared = (not @has_row_above(strip) and n < start)
      or (not @has_row_below(strip) and start + size - @width <= n < start + size)
    bit(planes, n)
      == (not is_cleared
        and (bit(old planes, n) or (@across.wraps and first * word_size <= n < end * word_size)))
  }

  // The quads in a tile's last column were completed from its first.
  if @across.wraps { planes[first..end].fill(~u64(0)) }
  if not @has_row_above(strip) { planes[..@lead].fill(0) }
  if not @has_row_below(strip) {
    spec before = planes
    bits.clear(edit planes[@lead..], (strip.count - 1) * @width, strip.count * @width)
    prove every n: Int {
      if n >= @lead * word_size {
        bit(planes, n) == bit(planes[@lead..], n - @lead * word_size)
          and bit(before, n) == bit(before[@lead..], n - @lead * word_size)
      }
    }
  }
}
