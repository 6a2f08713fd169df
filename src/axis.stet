// Says which pixel lies beyond a sprite's border.

import ./image { Length }

// The directions in which a tile repeats.
pub table Wrap | across: Bool | down: Bool {
  no_wrap      | false        | false
  horizontal   | true         | false
  vertical     | false        | true
  both         | true         | true
}

// A sprite's columns, or its rows.
pub data Axis { length: Length, wraps: Bool }

pub type Step = Int where it == -1 or it == 1

// Past an end is the other end if the sprite wraps. Otherwise the end stands in for its neighbor.
pub fn Axis.neighbor(self, at: Size, step: Step) -> Size {
  require at < @length

  // The answer is in the same sprite, and is the pixel itself or one that touches it.
  claim result < @length
  claim if @wraps { result == (at + step).floor_mod(@length) } else { (result - at).abs() <= 1 }

  if 0 <= at + step < @length { return at + step }
  if @wraps { @length - 1 - at } else { at }
}
