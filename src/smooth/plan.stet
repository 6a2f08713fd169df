// Lays out the scratch space for a strip of rows, and takes a strip through the two passes
// before painting: comparing its pixels, and matching the rules.
//
// Rows lie end to end, so a vector runs on from one to the next, and stays full in a narrow image.

import ../arithmetic { multiples_drop_out, splits }
import ../axis { Axis }
import ../defaults
import ../grid { is_place, scale_of }
import ../image { Image, Length, color_at, pixel }
import ../picture { Spot, spot_on_sheet, view_of }
import ../tiling { Tiling }
import ../view { View, is_outcome }
import ./bits { bit, block_words, word_size, words_for }
import ./corners
import ./packing { Packing }
import ./paint { Matched }
import ./quads { Triple, is_compared, shows, triple_at }

part proofs/plan

// An atlas has no grid, so it's tiled as one sprite that doesn't wrap, and a packing divides that.
pub data Layout { tiling: Tiling, packing: read Packing? = none }

pub spec fn Layout.divides(self, width: Int) -> Bool {
  width % @tiling.width == 0 and (@packing is none or not @tiling.wrap.across)
}

pub spec fn Layout.suits(self, source: Image) -> Bool {
  @divides(source.width)
    and source.height % @tiling.height == 0
    and if @packing is some(packed) {
      @tiling.down() == Axis { length: source.height, wraps: false }
        and packed.is_complete(source.width, source.height)
    }
}

pub spec fn Layout.spot(self, x: Size, y: Size) -> Spot {
  if @packing is some(packed) { packed.spot(x, y) } else { spot_on_sheet(@tiling, x, y) }
}

pub type Plan {
  pub readonly width: Length,
  max_rows: Length,
  // The tiling's axes, which every strip asks about.
  across: Axis,
  down: Axis,
  packing: read Packing?,
  // The word of each plane at which a strip starts. Before it are the row above and a spare word.
  lead: Size,
  // The words in each plane.
  stride: Size,
  // Where a strip starts in its window, which is all the pixels that are read for it.
  origin: Size,
  pub readonly window_size: Size,
  pub readonly planes_size: Size,
  pub readonly painted_size: Size,
}
  claim @width % @across.length == 0 and (@packing is none or not @across.wraps)
  claim (@lead - 1) * word_size > @width
  claim (@stride - @lead - 1) * word_size >= (@max_rows + 1) * @width
  claim @origin == (@lead - 1) * word_size + if @across.wraps { @across.length } else { 0 }

pub inline fn Plan.new(width: Length, max_rows: Length, layout: Layout) -> Plan {
  proved require layout.divides(width)
  claim result.is_for(width, layout) and result.max_rows == max_rows

  across = layout.tiling.across()
  lead = words_for(width + 1) + 1
  words = words_for((max_rows + 1) * width)
  stride = lead + words + block_words + 1
  margin = if across.wraps { across.length } else { 0 }
  origin = margin + (lead - 1) * word_size
  Plan {
    width,
    max_rows,
    across,
    down: layout.tiling.down(),
    packing: layout.packing,
    lead,
    stride,
    origin,
    window_size: (words + words_for(origin + width + margin + paint.read_size)) * word_size,
    planes_size: quads.plane_count(across.wraps) * stride,
    painted_size: max_rows * width + word_size,
  }
}

// `count` rows, from row `first` of the sprites whose top row is at `sprite_top` on the sheet.
pub data Strip { sprite_top: Size, first: Size, count: Length }

// The longest strip that starts at row `y` of the sheet, and ends before row `bottom`.
pub inline fn Plan.strip_at(self, y: Size, bottom: Size) -> Strip {
  claim result.sprite_top + result.first == y and y + result.count <= bottom and @can_hold(result)

  first = y % @down.length
  count = min(@max_rows, min(@down.length - first, bottom - y))
  Strip { sprite_top: y - first, first, count }
}

// Matches the rules in a strip, which `matched` then returns. The scratch space needs at least the
// plan's sizes, and it doesn't matter what's in it.
pub inline fn Plan.match_rules<factor>(
  self,
  source: Image,
  strip: Strip,
  edit spare_window: [u8],
  edit planes: [u64],
  edit painted: [u8],
) {
  proved require factor is 2 | 3, @can_hold(strip), @width == source.width
  claim every layout: Layout {
    if @is_for(source.width, layout) and layout.suits(source) {
      is_matched(
        factor,
        @matched(source, strip, spare_window, painted),
        source,
        layout,
        strip.sprite_top + strip.first,
      )
    }
  }

  if not @is_in_place(source, strip) { @copy_window(source, strip, edit spare_window) }
  window = @window(source, strip, spare_window)
  prove @has_rows(source, strip, window)

  @compare(window, strip, edit planes)

  // Comparing has read up to two rows beyond the strip, so those are in the cache already.
  size = strip.count * @width
  upcoming = source.pixels[min(@start_of(strip) + size + 2 * @width, source.pixels.size)..]
  if @across.wraps {
    corners.find<factor, 1>(planes, @stride, @width, @lead, words_for(size), edit painted, upcoming)
  } else {
    corners.find<factor, 0>(planes, @stride, @width, @lead, words_for(size), edit painted, upcoming)
  }

  prove every layout: Layout {
    if @is_for(source.width, layout) and layout.suits(source) {
      is_matched(
        factor,
        @matched(source, strip, spare_window, painted),
        source,
        layout,
        strip.sprite_top + strip.first,
      )
    }
  } by {
    strip_is_matched(
      factor,
      self,
      layout,
      source,
      strip,
      window,
      planes,
      @matched(source, strip, spare_window, painted),
    )
  }
}

pub inline fn Plan.matched(
  self,
  source: Image,
  strip: Strip,
  spare_window: [u8],
  painted: [u8],
) -> Matched {
  pixels = @window(source, strip, spare_window)[@origin - @width..]
  Matched { pixels, painted, width: @width, count: strip.count }
}

inline fn Plan.start_of(self, strip: Strip) -> Size { (strip.sprite_top + strip.first) * @width }

// Most strips are read where they are, and the rest are copied to a spare window.
inline fn Plan.is_in_place(self, source: Image, strip: Strip) -> Bool {
  not @down.wraps and @origin <= @start_of(strip) <= source.pixels.size - @window_size + @origin
}

inline fn Plan.window(self, source: Image, strip: Strip, spare_window: [u8]) -> [u8] {
  if @is_in_place(source, strip) {
    source.pixels[@start_of(strip) - @origin..]
  } else {
    spare_window
  }
}

inline fn Plan.has_row_above(self, strip: Strip) -> Bool { @down.wraps or strip.first > 0 }

inline fn Plan.has_row_below(self, strip: Strip) -> Bool {
  @down.wraps or strip.first + strip.count < @down.length
}

inline fn Plan.copy_window(self, source: Image, strip: Strip, edit window: [u8]) {
  proved require @can_hold(strip), @width == source.width
  claim @has_rows(source, strip, window)

  (start, size) = (@start_of(strip), strip.count * @width)
  window[@origin..][..size].copy_from(source.pixels[start..][..size])
  if @has_row_above(strip) {
    above = @down.neighbor(strip.first, -1)
    window[@origin - @width..@origin].copy_from(source.row(strip.sprite_top + above))
  }

  if @has_row_below(strip) {
    below = @down.neighbor(strip.first + strip.count - 1, 1)
    window[@origin + size..][..@width].copy_from(source.row(strip.sprite_top + below))
  }
}

// Fills in the planes for a strip, and for the rows above and below it if its sprites have those.
inline fn Plan.compare(self, window: [u8], strip: Strip, edit planes: [u64]) {
  proved require strip.count <= @max_rows
  claim @has_marked_quads(strip, planes) and @has_compared_quads(strip, window, planes)

  size = strip.count * @width
  first = if @has_row_above(strip) { 1 } else { @lead }
  end = @lead + words_for(if @has_row_below(strip) { size + @width } else { size })
  pixels = window[(first - 1) * word_size..]

  before_strip = (@lead - first) * word_size
  @mark_sprites(strip, first, end, edit planes)
  if @across.wraps {
    quads.compare_wrapping(
      pixels,
      @width,
      @across.length,
      edit planes[first - 1..],
      @stride,
      end - first,
      proof_only(word_size + before_strip),
    )
  } else {
    quads.compare(pixels, @width, edit planes[first..], @stride, end - first)
  }

  spec compared = planes
  @mark_borders(strip, first, end, edit planes)
  proof all_are_compared(self, strip, window, first, end, compared, planes)
}

// Fills in words of the first plane, as if no sprite wrapped and none ended at a row.
inline fn Plan.mark_sprites(self, strip: Strip, first: Size, end: Size, edit planes: [u64]) {
  proved require 1 <= first <= end
  claim end <= planes.size
  claim every n in first * word_size - (if @packing is none { word_size } else { 0 })
      ..end * word_size {
    bit(planes, n) == @is_in_one_sprite(strip, n - @lead * word_size)
  }

  before_strip = (@lead - first) * word_size
  if @packing is some(packed) {
    packed.read(strip.first * @width - before_strip, edit planes[first..end])
  } else {
    // The quads in each sprite's last column aren't whole, and a strip starts just after one.
    bits.set_all_but_every(
      edit planes[first - 1..end],
      @across.length,
      word_size + before_strip - 1,
    )
  }
}

inline fn Plan.mark_borders(self, strip: Strip, first: Size, end: Size, edit planes: [u64]) {
  proved require first <= @lead <= end <= planes.size
  spec start = @lead * word_size
  spec size = strip.count * @width
  claim every n: Int {
    is_cleared = (not @has_row_above(strip) and n < start)
      or (not @has_row_below(strip) and start + size - @width <= n < start + size)
    bit(planes, n)
      == (not is_cleared
        and (bit(old planes, n) or (@across.wraps and first * word_size <= n < end * word_size)))
  }

  // The quads in a tile's last column were completed from its first.
  if @across.wraps { planes[first..end].fill(~u64(0)) }
  if not @has_row_above(strip) { planes[..@lead].fill(0) }
  if not @has_row_below(strip) {
    spec before = planes
    bits.clear(edit planes[@lead..], (strip.count - 1) * @width, strip.count * @width)
    prove every n: Int {
      if n >= @lead * word_size {
        bit(planes, n) == bit(planes[@lead..], n - @lead * word_size)
          and bit(before, n) == bit(before[@lead..], n - @lead * word_size)
      }
    }
  }
}
