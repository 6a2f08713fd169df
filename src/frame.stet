// Where one sprite is in an atlas.

import ./axis { Wrap }
import ./image { Image }

// x and y are those of its top left pixel.
pub data Frame { x: Int, y: Int, width: Int, height: Int, wrap: Wrap = :no_wrap }

pub spec fn Frame.has(self, x: Int, y: Int) -> Bool {
  @x <= x < @x + @width and @y <= y < @y + @height
}

pub spec fn Frame.is_empty(self) -> Bool { @width <= 0 or @height <= 0 }

pub spec fn Frame.is_within(self, width: Int, height: Int) -> Bool {
  @x >= 0
    and @y >= 0
    and @width >= 0
    and @height >= 0
    and @x + @width <= width
    and @y + @height <= height
}

// They're different frames, and they share a pixel.
pub spec fn overlap(one: Frame, other: Frame) -> Bool {
  (x, y) = (max(one.x, other.x), max(one.y, other.y))
  one != other and one.has(x, y) and other.has(x, y)
}

pub spec fn can_pack(frames: [Frame], width: Int, height: Int) -> Bool {
  (every frame in frames { frame.is_within(width, height) }) and every one in frames {
    every other in frames { not overlap(one, other) }
  }
}

// It's one of the sprites of this size that a sheet divides into.
pub spec fn Frame.is_on_grid(self, width: Int, height: Int, wrap: Wrap) -> Bool {
  @width == width > 0
    and @height == height > 0
    and @wrap == wrap
    and @x >= 0
    and @y >= 0
    and @x % width == 0
    and @y % height == 0
}

pub spec fn whole_frame(image: Image, wrap: Wrap) -> Frame {
  Frame { x: 0, y: 0, width: image.width, height: image.height, wrap }
}
