// Where one sprite is in an atlas.

import ./axis { Wrap }

// x and y are those of its top left pixel.
pub data Frame { x: Int, y: Int, width: Int, height: Int, wrap: Wrap = :no_wrap }

pub spec fn Frame.has(self, x: Int, y: Int) -> Bool {
  @x <= x < @x + @width and @y <= y < @y + @height
}
