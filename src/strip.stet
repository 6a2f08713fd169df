// Lays out a few rows of an image so that the kernel needs no special case for borders.
//
// The rows are stored end to end, with an extra one above and one below. There are three such
// planes: each pixel's left neighbor, the pixel itself and its right neighbor. So each cell of a
// neighborhood is at a fixed distance from its pixel, and a vector can run on from one row to the
// next, which keeps it full even when the image is narrow.

import ./axis { Axis }
import ./grid { Cell }
import ./image { Image, Length }

// The kernel works on this many pixels at a time. A strip is padded to a whole number of blocks.
pub const block_size = 512

// A pixel stands in for its missing neighbor at a border that doesn't wrap. Its flags name the
// sides on which it does so.
const left: u8 = 1
const right: u8 = 2
const top: u8 = 4
const bottom: u8 = 8

// If a pixel has all of a cell's flags, then that cell is the pixel itself and not a real neighbor.
pub const flags_by_cell: [u8; 9] = [
  top | left,
  top,
  top | right,
  left,
  0,
  right,
  bottom | left,
  bottom,
  bottom | right,
]

pub type Strip {
  width: Length,
  across: Axis,
  down: Axis,
  plane_size: Size,
  planes: List<u8>,
  flags: List<u8>,
  column_flags: List<u8>,
  // The most pixels that the strip can hold, including its padding.
  pub readonly capacity: Size,
  pub readonly size: Size = 0,
}

// `width` is that of a whole sheet, and the axes are those of each sprite on it.
pub fn Strip.new(width: Length, max_rows: Length, across: Axis, down: Axis) -> Strip {
  capacity = (width * max_rows).round_up(block_size)
  plane_size = capacity + 2 * width

  var column_flags = List.filled(width, u8(0))
  if not across.wraps {
    for start in 0..width by across.length {
      column_flags[start] |= left
      column_flags[start + across.length - 1] |= right
    }
  }

  Strip {
    width,
    across,
    down,
    plane_size,
    planes: List.filled(3 * plane_size, u8(0)),
    flags: List.filled(capacity, u8(0)),
    column_flags,
    capacity,
  }
}

// Replaces what the strip holds with the rows from `first` to `last` of the sprites whose top row
// is at `sprite_top` on the sheet.
pub fn Strip.load(edit self, source: Image, sprite_top: Size, first: Size, last: Size) {
  require source.width == @width, first <= last < @down.length

  @size = (last - first + 1) * @width
  edit own = @planes[@plane_size..][..@size + 2 * @width]
  own[..@width].copy_from(source.row(sprite_top + @down.neighbor(first, -1)))
  own[@width..][..@size].copy_from(source.pixels[(sprite_top + first) * @width..][..@size])
  own[@width + @size..].copy_from(source.row(sprite_top + @down.neighbor(last, 1)))
  @fill_side_planes()
  @fill_flags(first == 0, last == @down.length - 1)
}

fn Strip.fill_side_planes(edit self) {
  size = @size + 2 * @width
  shift_sideways(
    edit @planes[..@plane_size][..size],
    @planes[@plane_size..2 * @plane_size][..size],
    edit @planes[2 * @plane_size..][..size],
    @across,
  )
}

fn shift_sideways(edit lefts: [u8], own: [u8], edit rights: [u8], across: Axis) {
  lefts[1..].copy_from(own[..own.size - 1])
  rights[..own.size - 1].copy_from(own[1..])

  last = across.length - 1
  (before_first, after_last) = (across.neighbor(0, -1), across.neighbor(last, 1))
  for start in 0..own.size by across.length {
    lefts[start] = own[start + before_first]
    rights[start + last] = own[start + after_last]
  }
}

fn Strip.fill_flags(edit self, is_at_top: Bool, is_at_bottom: Bool) {
  for start in 0..@size by @width { @flags[start..][..@width].copy_from(@column_flags) }
  if @down.wraps { return }
  if is_at_top {
    for edit flags in @flags[..@width] { flags |= top }
  }

  if is_at_bottom {
    for edit flags in @flags[@size - @width..@size] { flags |= bottom }
  }
}

// One cell of the neighborhood of each pixel in the block that starts at `at`.
pub inline fn Strip.colors(self, cell: Cell, at: Size) -> [u8] {
  claim result.size == block_size

  @planes[(cell % 3) * @plane_size + (cell / 3) * @width + at..][..block_size]
}

pub inline fn Strip.border_flags(self, at: Size) -> [u8] {
  claim result.size == block_size

  @flags[at..][..block_size]
}
