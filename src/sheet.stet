// Enlarges a sheet of sprites, with the kernel that suits its rules.

import ./axis { Axis, Wrap }
import ./grid { Scale }
import ./image { Image }
import ./kernel
import ./program { Program }
import ./smooth/plan { Layout }
import ./smooth/smooth
import ./strip { Strip }

// The default rules have a kernel of their own. Any others are a program for the general one.
pub type Rules = defaults | custom(Program)

// Strips of about this many pixels stay in the cache. A wide image still gets several rows in each,
// since the two extra rows of every strip are overhead.
const strip_pixels = 4096
const min_strip_rows = 8

// A single sprite is a sheet of one.
pub fn enlarge_one(rules: Rules, scale: Scale, sprite: Image, wrap: Wrap) -> Image {
  across = Axis { length: sprite.width, wraps: wrap.across }
  down = Axis { length: sprite.height, wraps: wrap.down }
  enlarge(rules, scale, sprite, across, down)
}

// The axes are those of each sprite on the sheet.
pub fn enlarge(rules: Rules, scale: Scale, source: Image, across: Axis, down: Axis) -> Image {
  require source.width % across.length == 0, source.height % down.length == 0

  pixels = match rules {
    :defaults => smooth.enlarge(scale, source, Layout { across, down })
    :custom(custom) => run_program(custom, scale, source, across, down)
  }

  image.enlarged(source, scale.factor, pixels)
}

// Feeds an image to the general kernel a strip at a time, and puts the enlarged rows in order.
fn run_program(rules: Program, scale: Scale, source: Image, across: Axis, down: Axis) -> List<u8> {
  proved require source.width % across.length == 0

  factor = scale.factor
  width = factor * source.width
  height = factor * source.height
  max_rows = min(max(strip_pixels / source.width, min_strip_rows), down.length)

  var current = Strip.new(source.width, max_rows, across, down)
  var lines = List.filled(factor * factor * current.capacity, u8(0))
  var pixels = List<u8>()
  pixels.reserve_exact(width * height)

  for sprite_top in 0..source.height by down.length {
    for first in 0..down.length by max_rows {
      rows = min(max_rows, down.length - first)
      current.load(source, sprite_top, first, first + rows - 1)
      kernel.run(rules, scale, current, edit lines)
      for row in 0..rows {
        for part in 0..factor {
          pixels.extend(lines[part * factor * current.capacity + row * width..][..width])
        }
      }
    }
  }

  pixels
}
