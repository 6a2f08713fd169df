// Holds a copy of a strip, laid out so that the general kernel needs no special case for borders.
//
// The rows are stored end to end, with an extra one above and one below. There are three such
// planes: each pixel's left neighbor, the pixel itself and its right neighbor. So each cell of a
// neighborhood is at a fixed distance from its pixel, and a vector can run on from one row to the
// next, which keeps it full even when the image is narrow.

import ./arithmetic { column_in_sprite, splits }
import ./axis { Axis }
import ./grid { Cell, Neighborhood, center }
import ./image { Image, Length, color_at, pixel }
import ./picture { Span, span_on_sheet, spot_on_sheet, view_of }
import ./tiling { Tiling }
import ./view { View, seen_color }

part proofs/strip_buffer

// The kernel works on this many pixels at a time. A buffer is padded to a whole number of blocks.
pub const block_size = 512

// Beyond a border that doesn't wrap is the background, or else a stand-in for the missing neighbor.
// A pixel's flags name the sides on which it has such a border.
const left: u8 = 1
const right: u8 = 2
const top: u8 = 4
const bottom: u8 = 8

// If a pixel has any of a cell's flags, then that cell isn't a real neighbor.
pub const flags_by_cell: [u8; 9] = [
  top | left,
  top,
  top | right,
  left,
  0,
  right,
  bottom | left,
  bottom,
  bottom | right,
]

pub type StripBuffer {
  pub readonly width: Length,
  pub readonly tiling: Tiling,
  pub readonly background: u8?,
  plane_size: Size,
  planes: List<u8>,
  flags: List<u8>,
  column_flags: List<u8>,
  // The most pixels that the buffer can hold, including its padding.
  pub readonly capacity: Size,
  pub readonly size: Size = 0,
}
  claim @width % @tiling.width == 0 and @size <= @capacity and @capacity % block_size == 0
  claim @plane_size == @capacity + 2 * @width
  claim @column_flags.size == @width
    and every x, flags in @column_flags { flags == side_flags(@tiling.across(), x) }

// `width` is that of a whole sheet.
pub fn StripBuffer.new(
  width: Length,
  max_rows: Length,
  tiling: Tiling,
  background: u8?,
) -> StripBuffer {
  proved require width % tiling.width == 0
  claim result.width == width and result.tiling == tiling
  claim result.background == background and result.capacity >= width * max_rows

  capacity = (width * max_rows).round_up(block_size)
  plane_size = capacity + 2 * width

  StripBuffer {
    width,
    tiling,
    background,
    plane_size,
    planes: List.filled(3 * plane_size, u8(0)),
    flags: List.filled(capacity, u8(0)),
    column_flags: flag_columns(width, tiling.across()),
    capacity,
  }
}

fn flag_columns(width: Length, across: Axis) -> List<u8> {
  proved require width % across.length == 0
  claim result.size == width and every x, flags in result { flags == side_flags(across, x) }

  var column_flags = List.filled(width, u8(0)), start = 0
  if across.wraps { return column_flags }
  while start < width {
    invariant start >= 0 and start % across.length == 0
    invariant every x, flags in column_flags {
      flags == if x < start { side_flags(across, x) } else { 0 }
    }

    column_flags[start] |= left
    column_flags[start + across.length - 1] |= right
    start += across.length
  }

  column_flags
}

// Replaces what the buffer holds with the rows from `first` to `last` of the sprites whose top row
// is at `sprite_top` on the sheet.
pub fn StripBuffer.load(edit self, source: Image, sprite_top: Size, first: Size, last: Size) {
  require source.width == @width, first <= last < @tiling.height
  proved require sprite_top % @tiling.height == 0, (last - first + 1) * @width <= @capacity
  claim @size == (last - first + 1) * @width
    and @shows(source, sprite_top + first, last - first + 1)
  claim @width == old @width
    and @tiling == old @tiling
    and @background == old @background
    and @capacity == old @capacity

  @size = (last - first + 1) * @width
  size = @size + 2 * @width
  (above, below) = (@tiling.down().neighbor(first, -1), @tiling.down().neighbor(last, 1))
  copy_rows(
    edit @planes[@plane_size..][..size],
    source.row(sprite_top + above),
    source.pixels[(sprite_top + first) * @width..][..@size],
    source.row(sprite_top + below),
  )

  is_at_top = first == 0 and not @tiling.wrap.down
  is_at_bottom = last == @tiling.height - 1 and not @tiling.wrap.down
  if @background is some(color) {
    if is_at_top { @planes[@plane_size..][..@width].fill(color) }
    if is_at_bottom {
      @planes[@plane_size + @width + @size..][..@width].fill(color)
    }
  }

  shift_sideways(
    edit @planes[..@plane_size][..size],
    @planes[@plane_size..2 * @plane_size][..size],
    edit @planes[2 * @plane_size..][..size],
    @tiling.across(),
    @background,
  )

  fill_flags(edit @flags[..@size], @column_flags, is_at_top, is_at_bottom)

  proof strip_shows_sheet(self, source, sprite_top, first, last)
}

fn copy_rows(edit plane: [u8], above: [u8], rows: [u8], below: [u8]) {
  plane[..above.size].copy_from(above)
  plane[above.size..][..rows.size].copy_from(rows)
  plane[above.size + rows.size..].copy_from(below)
}

fn shift_sideways(edit lefts: [u8], own: [u8], edit rights: [u8], across: Axis, background: u8?) {
  proved require own.size % across.length == 0, lefts.size == own.size, rights.size == own.size
  claim every n in 0..own.size {
    span = span_on_sheet(across, n)
    lefts[n] == seen_color(span.has_before, pixel(own, span.before), background)
      and rights[n] == seen_color(span.has_after, pixel(own, span.after), background)
  }

  lefts[1..].copy_from(own[..own.size - 1])
  rights[..own.size - 1].copy_from(own[1..])

  last = across.length - 1
  (before_first, after_last) = (across.neighbor(0, -1), across.neighbor(last, 1))
  beyond = if across.wraps { none } else { background }
  var start = 0
  while start < own.size {
    invariant every n in 0..min(start, own.size) {
      span = span_on_sheet(across, n)
      lefts[n] == seen_color(span.has_before, pixel(own, span.before), background)
        and rights[n] == seen_color(span.has_after, pixel(own, span.after), background)
    }

    invariant every n in start + 1..own.size { lefts[n] == own[n - 1] and rights[n - 1] == own[n] }

    proof arithmetic.one_row(start, across.length)
    lefts[start] = beyond else own[start + before_first]
    rights[start + last] = beyond else own[start + after_last]
    start += across.length
  }
}

fn fill_flags(edit flags: [u8], by_column: [u8], is_at_top: Bool, is_at_bottom: Bool) {
  spec width = by_column.size

  require by_column.size > 0
  proved require flags.size % width == 0
  claim every n, each in flags {
    each == with_ends(
      by_column[n % width],
      is_at_top and n < width,
      is_at_bottom and n >= flags.size - width,
    )
  }

  var start = 0
  while start < flags.size {
    invariant start >= 0 and start % width == 0
    invariant every n in 0..min(start, flags.size) { flags[n] == by_column[n % width] }

    flags[start..][..by_column.size].copy_from(by_column)
    start += by_column.size
  }

  if is_at_top { add_flag(edit flags[..by_column.size], top) }
  if is_at_bottom { add_flag(edit flags[flags.size - by_column.size..], bottom) }
}

inline fn add_flag(edit flags: [u8], flag: u8) {
  claim every n, each in flags { each == (old flags)[n] | flag }

  for edit each in flags { each |= flag }
}

// One cell of the neighborhood of each pixel in the block that starts at `at`.
pub inline fn StripBuffer.colors(self, cell: Cell, at: Size) -> [u8] {
  claim result.size == block_size
  claim every k in 0..block_size { result[k] == @around(at + k)[cell] }

  @planes[(cell % 3) * @plane_size + (cell / 3) * @width + at..][..block_size]
}

pub inline fn StripBuffer.border_flags(self, at: Size) -> [u8] {
  claim result.size == block_size
  claim every k in 0..block_size { result[k] == @flags_at(at + k) }

  @flags[at..][..block_size]
}
