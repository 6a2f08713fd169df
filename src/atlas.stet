// Enlarges a sheet whose sprites are packed at any positions and sizes.

import ./axis { Axis }
import ./frame { Frame }
import ./grid { Scale }
import ./image { Image }
import ./program { Program }
import ./sheet { Rules }
import ./smooth/bits
import ./smooth/packing { Packing }
import ./smooth/plan { Layout }
import ./smooth/smooth

// Overlapping frames are refused because each would paint the shared pixels from its own neighbors.
pub type FrameError = outside(Frame) | overlapping(Frame)

pub FrameError is Shown {
  fn text(self) -> Text {
    match self {
      :outside(frame) => "{describe(frame)} isn't inside the image"
      :overlapping(frame) => "{describe(frame)} overlaps an earlier one"
    }
  }
}

fn describe(frame: Frame) -> Text {
  "the frame of {frame.width} by {frame.height} at ({frame.x}, {frame.y})"
}

pub fn enlarge(rules: Rules, scale: Scale, source: Image, frames: [Frame]) -> Image
    fails FrameError {
  (sprites, packed) = arrange(source, frames) else fail first_error(source, frames)
  var large = match rules {
    :defaults => enlarge_packed(scale, source, packed)
    :custom(_) => sheet.enlarge_one(:custom(Program.new([])), scale, source, :no_wrap)
  }

  for n in sprites {
    frame = frames[n]
    if rules is :defaults and frame.wrap is :no_wrap { continue }
    sprite = image.crop(source, frame.x, frame.y, frame.width, frame.height)
    enlarged = sheet.enlarge_one(rules, scale, sprite, frame.wrap)
    image.paste(edit large, enlarged, scale.factor * frame.x, scale.factor * frame.y)
  }

  large
}

// Enlarges all the frames at once by the default rules, as if none of them wrapped.
fn enlarge_packed(scale: Scale, source: Image, packed: Packing) -> Image {
  layout = Layout {
    across: Axis { length: source.width, wraps: false },
    down: Axis { length: source.height, wraps: false },
    packing: packed,
  }

  image.enlarged(source, scale.factor, smooth.enlarge(scale, source, layout))
}

// Returns the positions in `frames` of the distinct sprites, and how they're packed. It's none if
// a frame is outside the image or overlaps another.
//
// It sweeps down the image with one row of bits, which only changes at a frame's top and bottom.
fn arrange(source: Image, frames: [Frame]) -> (List<Int>, Packing)? {
  var by_top = RowLists.new(source.height, frames.size), by_bottom = copy by_top
  for n, frame in frames {
    if not is_inside(frame, source) { return none }

    // Packers trim a blank sprite to nothing.
    if frame.width == 0 or frame.height == 0 { continue }
    by_top.add(frame.y, n)
    by_bottom.add(frame.y + frame.height - 1, n)
  }

  var sprites = List<Int>(), packed = Packing.new(source.width, source.height, proof_only(frames))
  var taken = packed.blank_row(), whole = packed.blank_row()
  var latest_by_left = List.filled(source.width, no_frame)
  for y in 0..source.height {
    for n in by_top.at(y) {
      Frame { x, width, .. } = frames[n]
      if bits.occupy(edit taken, x, x + width) {
        bits.set(edit whole, x, x + width - 1)
        latest_by_left[x] = n
        sprites.push(n)
      } else if latest_by_left[x] == no_frame or frames[latest_by_left[x]] != frames[n] {
        // Packers list a frame again for each animation that uses it, but this is no such repeat.
        return none
      }
    }

    // The quads of a frame's last row reach outside it, as do those of its last column.
    for n in by_bottom.at(y) {
      Frame { x, width, .. } = frames[n]
      bits.clear(edit taken, x, x + width)
      bits.clear(edit whole, x, x + width)
    }

    packed.set_row(y, whole)
  }

  (sprites, packed)
}

const no_frame = -1

// A linked list of frames for each row, which is several times quicker to make than a sorted list.
type RowLists { first_by_row: List<Int>, next_by_frame: List<Int> }

fn RowLists.new(rows: Size, frames: Size) -> RowLists {
  RowLists {
    first_by_row: List.filled(rows, no_frame),
    next_by_frame: List.filled(frames, no_frame),
  }
}

fn RowLists.add(edit self, row: Size, frame: Size) {
  @next_by_frame[frame] = replace(edit @first_by_row[row], frame)
}

fn RowLists.at(self, row: Size) -> RowList {
  RowList { frame: @first_by_row[row], next_by_frame: @next_by_frame }
}

type RowList { frame: Int, next_by_frame: [Int] }

RowList is Iterator {
  fn next(edit self) -> Int? {
    claim result is none or no_frame <= @frame < old @frame

    if @frame == no_frame { return none }
    earlier = @next_by_frame[@frame]
    if not (no_frame <= earlier < @frame) { panic("frames are added in order") }
    replace(edit @frame, earlier)
  }
}

// Blames the first frame in the list that can't be arranged with those before it.
fn first_error(source: Image, frames: [Frame]) -> FrameError {
  positions = List.filled_by(frames.size, n => n)
  frame = frames[positions.partition_point(n => arrange(source, frames[..n + 1]) is not none)]
  if is_inside(frame, source) { :overlapping(frame) } else { :outside(frame) }
}

fn is_inside(frame: Frame, source: Image) -> Bool {
  fits(frame.x, frame.width, source.width) and fits(frame.y, frame.height, source.height)
}

fn fits(start: Int, length: Int, limit: Size) -> Bool {
  claim result == (start >= 0 and length >= 0 and start + length <= limit)

  0 <= start <= limit and 0 <= length <= limit - start
}
