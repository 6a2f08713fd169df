// The eight ways to turn and mirror a rule's drawing or a picture. Users see this type, so what
// only the package calls is `internal`.

import ./frame { Frame }
import ./grid { Cell }

// `sources` says, for each cell of a grid in this orientation, which cell it was as drawn.
pub table Orientation   | sources: [Cell; 9]          | description: Str {
  as_drawn              | [0, 1, 2, 3, 4, 5, 6, 7, 8] | "as drawn"
  turned_right          | [6, 3, 0, 7, 4, 1, 8, 5, 2] | "turned right"
  turned_twice          | [8, 7, 6, 5, 4, 3, 2, 1, 0] | "turned twice"
  turned_left           | [2, 5, 8, 1, 4, 7, 0, 3, 6] | "turned left"
  mirrored              | [2, 1, 0, 5, 4, 3, 8, 7, 6] | "mirrored"
  mirrored_turned_right | [8, 5, 2, 7, 4, 1, 6, 3, 0] | "mirrored and turned right"
  mirrored_turned_twice | [6, 7, 8, 3, 4, 5, 0, 1, 2] | "mirrored and turned twice"
  mirrored_turned_left  | [0, 3, 6, 1, 4, 7, 2, 5, 8] | "mirrored and turned left"
}

pub fn Orientation.apply(self, cells: [u8; 9]) -> [u8; 9] {
  claim every cell in 0..9 { result[cell] == cells[@sources[cell]] }

  var moved = cells
  for cell in 0..9 { moved[cell] = cells[@sources[cell]] }
  moved
}

internal fn Orientation.undone(self) -> Orientation {
  claim every cell in 0..9 {
    @sources[result.sources[cell]] == cell and result.sources[@sources[cell]] == cell
  }

  match self {
    :turned_right => :turned_left
    :turned_left => :turned_right
    else => self
  }
}

// To find where a copy's pixel came from, swap its column and row or not, and then flip either. A
// picture moves as the grid does, so this follows from the sources of the grid's first two cells.
// It's worked out as the package is built, since maps ask about it for each pixel.
const steps = find_steps()

fn find_steps() -> [(Bool, Bool, Bool); 8] {
  var found = [(false, false, false); 8]
  for n, move in Orientation.all {
    found[n] = (move.sources[1] is 3 | 5, move.sources[0] is 2 | 8, move.sources[0] is 6 | 8)
  }

  found
}

internal inline fn Orientation.swaps_axes(self) -> Bool { steps[Int(self)].0 }

inline fn Orientation.flips_across(self) -> Bool { steps[Int(self)].1 }

inline fn Orientation.flips_down(self) -> Bool { steps[Int(self)].2 }

// The position in the original, which has this size, that a position of its copy comes from.
internal inline fn Orientation.source(
  self,
  x: Int,
  y: Int,
  width: Size,
  height: Size,
) -> (Int, Int) {
  claim result.0 == @column(x, y, width - 1) and result.1 == @row(x, y, height - 1)

  if self is :as_drawn { return (x, y) }  // Most of a map's cells are, so this saves time.
  (across, down) = if @swaps_axes() { (y, x) } else { (x, y) }
  (
    if @flips_across() { width - 1 - across } else { across },
    if @flips_down() { height - 1 - down } else { down },
  )
}

// The column and the row that a position of a copy comes from, given the original's last ones.
pub spec fn Orientation.column(self, x: Int, y: Int, last: Int) -> Int {
  across = if @swaps_axes() { y } else { x }
  if @flips_across() { last - across } else { across }
}

pub spec fn Orientation.row(self, x: Int, y: Int, last: Int) -> Int {
  down = if @swaps_axes() { x } else { y }
  if @flips_down() { last - down } else { down }
}

// A picture of 3 by 3 moves just as the table says.
claim every move: Orientation {
  every cell in 0..9 {
    (x, y) = (cell % 3, cell / 3)
    move.sources[cell] == 3 * move.row(x, y, 2) + move.column(x, y, 2)
  }
}

// The other frame has the size and wrap that the first has in this orientation.
pub spec fn Orientation.fits(self, one: Frame, other: Frame) -> Bool {
  (one.width, one.height, one.wrap.across, one.wrap.down)
    == if @swaps_axes() {
      (other.height, other.width, other.wrap.down, other.wrap.across)
    } else {
      (other.width, other.height, other.wrap.across, other.wrap.down)
    }
}
