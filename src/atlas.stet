// Enlarges a sheet whose sprites are packed at any positions and sizes.

import ./axis { Wrap }
import ./grid { Scale }
import ./image { Image }
import ./program { Program }
import ./sheet { Rules }

// Where one sprite is in an atlas. x and y are those of its top left pixel.
pub data Frame { x: Int, y: Int, width: Int, height: Int, wrap: Wrap = :no_wrap }

// Overlapping frames are refused because each would paint the shared pixels from its own neighbors.
pub type FrameError = outside(Frame) | overlapping(Frame)

pub FrameError is Shown {
  fn text(self) -> Text {
    match self {
      :outside(frame) => "{describe(frame)} isn't inside the image"
      :overlapping(frame) => "{describe(frame)} overlaps an earlier one"
    }
  }
}

fn describe(frame: Frame) -> Text {
  "the frame of {frame.width} by {frame.height} at ({frame.x}, {frame.y})"
}

pub fn enlarge(rules: Rules, scale: Scale, source: Image, frames: [Frame]) -> Image
    fails FrameError {
  sprites = distinct_frames(source, frames)
  var large = sheet.enlarge_one(:custom(Program.new([])), scale, source, :no_wrap)
  for frame in sprites {
    sprite = image.crop(source, frame.x, frame.y, frame.width, frame.height)
    enlarged = sheet.enlarge_one(rules, scale, sprite, frame.wrap)
    image.paste(edit large, enlarged, scale.factor * frame.x, scale.factor * frame.y)
  }

  large
}

// Packers list a frame again for each animation that uses it, and trim a blank sprite to nothing.
// This leaves out both kinds, and checks the rest.
fn distinct_frames(source: Image, frames: [Frame]) -> Set<Frame> fails FrameError {
  var distinct = Set<Frame>(), is_taken = List.filled(source.pixels.size, false)
  for frame in frames {
    if not fits(frame.x, frame.width, source.width)
        or not fits(frame.y, frame.height, source.height) {
      fail :outside(frame)
    }

    if frame.width == 0 or frame.height == 0 or distinct.has(frame) { continue }
    for y in frame.y..frame.y + frame.height {
      edit row = is_taken[y * source.width + frame.x..][..frame.width]
      if row.has(true) { fail :overlapping(frame) }
      row.fill(true)
    }

    distinct.add(frame)
  }

  distinct
}

fn fits(start: Int, length: Int, limit: Size) -> Bool {
  claim result == (start >= 0 and length >= 0 and start + length <= limit)

  0 <= start <= limit and 0 <= length <= limit - start
}
