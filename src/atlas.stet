// Enlarges a sheet whose sprites are packed at any positions and sizes.

import ./axis { Axis, Wrap }
import ./grid { Scale }
import ./image { Image }
import ./program { Program }
import ./sheet { Rules }
import ./smooth/bits
import ./smooth/packing { Packing }
import ./smooth/plan { Layout }
import ./smooth/smooth

// Where one sprite is in an atlas. x and y are those of its top left pixel.
pub data Frame { x: Int, y: Int, width: Int, height: Int, wrap: Wrap = :no_wrap }

// Overlapping frames are refused because each would paint the shared pixels from its own neighbors.
pub type FrameError = outside(Frame) | overlapping(Frame)

pub FrameError is Shown {
  fn text(self) -> Text {
    match self {
      :outside(frame) => "{describe(frame)} isn't inside the image"
      :overlapping(frame) => "{describe(frame)} overlaps an earlier one"
    }
  }
}

fn describe(frame: Frame) -> Text {
  "the frame of {frame.width} by {frame.height} at ({frame.x}, {frame.y})"
}

pub fn enlarge(rules: Rules, scale: Scale, source: Image, frames: [Frame]) -> Image
    fails FrameError {
  (sprites, packed) = arrange(source, frames) else fail first_error(source, frames)
  var large = match rules {
    :defaults => enlarge_packed(scale, source, packed)
    :custom(_) => sheet.enlarge_one(:custom(Program.new([])), scale, source, :no_wrap)
  }

  for n in sprites {
    frame = frames[n]
    if rules is :defaults and frame.wrap is :no_wrap { continue }
    sprite = image.crop(source, frame.x, frame.y, frame.width, frame.height)
    enlarged = sheet.enlarge_one(rules, scale, sprite, frame.wrap)
    image.paste(edit large, enlarged, scale.factor * frame.x, scale.factor * frame.y)
  }

  large
}

// Enlarges all the frames at once by the default rules, as if none of them wrapped.
fn enlarge_packed(scale: Scale, source: Image, packed: Packing) -> Image {
  layout = Layout {
    across: Axis { length: source.width, wraps: false },
    down: Axis { length: source.height, wraps: false },
    packing: packed,
  }

  image.enlarged(source, scale.factor, smooth.enlarge(scale, source, layout))
}

// Returns the positions in `frames` of the distinct sprites, and how they're packed. It's none if
// a frame is outside the image or overlaps another.
//
// Packers list a frame again for each animation that uses it, and trim a blank sprite to nothing.
// This leaves out both kinds.
fn arrange(source: Image, frames: [Frame]) -> (List<Int>, Packing)? {
  var sprites = List<Int>()
  sprites.reserve_exact(frames.size)
  for n, frame in frames {
    if not is_inside(frame, source) { return none }
    if frame.width > 0 and frame.height > 0 { sprites.push(n) }
  }

  sprites.sort_by_int(n => frames[n].y * source.width + frames[n].x)
  sprites.dedup_by(n => frames[n])
  packed = try sweep(source, frames, sprites)
  (sprites, packed)
}

// Goes down the image with one row of bits, which only changes at a frame's top and bottom.
fn sweep(source: Image, frames: [Frame], by_top: [Int]) -> Packing? {
  var by_bottom = copy by_top
  by_bottom.sort_by_int(n => last_row(frames[n]))

  var packed = Packing.new(source.width, source.height)
  var taken = List.filled(bits.words_for(source.width), u64(0)), whole = copy taken
  var begun = 0, ended = 0
  for y in 0..source.height {
    while begun < by_top.size and frames[by_top[begun]].y == y {
      Frame { x, width, .. } = frames[by_top[begun]]
      if not bits.occupy(edit taken, x, x + width) { return none }
      if width > 1 { bits.set(edit whole, x, x + width - 1) }
      begun += 1
    }

    // The quads of a frame's last row reach outside it, as do those of its last column.
    while ended < by_bottom.size and last_row(frames[by_bottom[ended]]) == y {
      Frame { x, width, .. } = frames[by_bottom[ended]]
      bits.clear(edit taken, x, x + width)
      bits.clear(edit whole, x, x + width)
      ended += 1
    }

    packed.set_row(y, whole)
  }

  packed
}

fn last_row(frame: Frame) -> Int { frame.y + frame.height - 1 }

// Blames the first frame in the list that can't be arranged with those before it.
fn first_error(source: Image, frames: [Frame]) -> FrameError {
  positions = List.filled_by(frames.size, n => n)
  frame = frames[positions.partition_point(n => arrange(source, frames[..n + 1]) is not none)]
  if is_inside(frame, source) { :overlapping(frame) } else { :outside(frame) }
}

fn is_inside(frame: Frame, source: Image) -> Bool {
  fits(frame.x, frame.width, source.width) and fits(frame.y, frame.height, source.height)
}

fn fits(start: Int, length: Int, limit: Size) -> Bool {
  claim result == (start >= 0 and length >= 0 and start + length <= limit)

  0 <= start <= limit and 0 <= length <= limit - start
}
