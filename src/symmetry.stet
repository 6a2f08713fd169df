// Where each pixel of a turned or mirrored picture comes from.

import ./frame { Frame }
import ./grid { Orientation, Scale }
import ./picture { place_of, shrunk }
import ./view

part proofs/symmetry

// These make up the eight ways to turn and mirror a sprite.
pub data Symmetry { swaps_axes: Bool, flips_across: Bool, flips_down: Bool }

pub spec fn Symmetry.fits(self, one: Frame, other: Frame) -> Bool {
  (one.width, one.height, one.wrap.across, one.wrap.down)
    == if @swaps_axes {
      (other.height, other.width, other.wrap.down, other.wrap.across)
    } else {
      (other.width, other.height, other.wrap.across, other.wrap.down)
    }
}

pub spec fn Symmetry.orientation(self) -> Orientation {
  match (@swaps_axes, @flips_across, @flips_down) {
    (false, false, false) => :as_drawn
    (false, true, false) => :mirrored
    (false, false, true) => :mirrored_turned_twice
    (false, true, true) => :turned_twice
    (true, false, false) => :mirrored_turned_left
    (true, true, false) => :turned_left
    (true, false, true) => :turned_right
    (true, true, true) => :mirrored_turned_right
  }
}

// The column and the row that a position of a copy comes from, given the original's last ones.
pub spec fn Symmetry.column(self, x: Int, y: Int, last: Int) -> Int {
  across = if @swaps_axes { y } else { x }
  if @flips_across { last - across } else { across }
}

pub spec fn Symmetry.row(self, x: Int, y: Int, last: Int) -> Int {
  down = if @swaps_axes { x } else { y }
  if @flips_down { last - down } else { down }
}

pub fn Symmetry.of(orientation: Orientation) -> Symmetry {
  claim result.orientation() == orientation

  (swaps_axes, flips_across, flips_down) = match orientation {
    :as_drawn => (false, false, false)
    :turned_right => (true, false, true)
    :turned_twice => (false, true, true)
    :turned_left => (true, true, false)
    :mirrored => (false, true, false)
    :mirrored_turned_right => (true, true, true)
    :mirrored_turned_twice => (false, false, true)
    :mirrored_turned_left => (true, false, false)
  }

  Symmetry { swaps_axes, flips_across, flips_down }
}

// The position in the original, which has this size, that a position of its copy comes from.
pub fn Symmetry.source(self, x: Int, y: Int, width: Size, height: Size) -> (Int, Int) {
  claim result.0 == @column(x, y, width - 1) and result.1 == @row(x, y, height - 1)

  (across, down) = if @swaps_axes { (y, x) } else { (x, y) }
  (
    if @flips_across { width - 1 - across } else { across },
    if @flips_down { height - 1 - down } else { down },
  )
}

pub fn Symmetry.undone(self) -> Symmetry {
  if not @swaps_axes { return self }
  Symmetry { swaps_axes: true, flips_across: @flips_down, flips_down: @flips_across }
}
