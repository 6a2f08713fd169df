// What a pixel sees around it, and what the rules then make of it. Only claims use this.

import ./drawing { Drawing, all_agree, clash, never_clash }
import ./grid { Cell, Neighborhood, center, is_center_unique }
import ./orientation { Orientation }

part proofs/view

// What rules see where a pixel has no neighbor. A stand-in is the nearest pixel of its sprite, seen
// again. The background is never called one.
pub type Beyond = stand_ins | background

pub data View {
  colors: Neighborhood,
  has_left: Bool,
  has_right: Bool,
  has_above: Bool,
  has_below: Bool,
  beyond: Beyond = :stand_ins,
}

// Whether the cells in this direction are real neighbors, and not beyond the sprite's border.
pub spec fn View.reaches(self, dx: Int, dy: Int) -> Bool {
  (dx == 0 or if dx < 0 { @has_left } else { @has_right })
    and (dy == 0 or if dy < 0 { @has_above } else { @has_below })
}

pub spec fn View.color(self, dx: Int, dy: Int) -> u8 {
  require -1 <= dx <= 1, -1 <= dy <= 1

  @colors[center + 3 * dy + dx]
}

// Stand-ins are what lies beyond its borders, and each has the color of the pixel nearest to it.
pub spec fn View.has_stand_ins(self) -> Bool {
  c = @colors
  @beyond is :stand_ins
    and (@has_left or (c[0] == c[1] and c[3] == c[4] and c[6] == c[7]))
    and (@has_right or (c[2] == c[1] and c[5] == c[4] and c[8] == c[7]))
    and (@has_above or (c[0] == c[3] and c[1] == c[4] and c[2] == c[5]))
    and (@has_below or (c[6] == c[3] and c[7] == c[4] and c[8] == c[5]))
}

// What rules see in a cell, given the nearest pixel of the sprite, which is the cell if it's real.
pub spec fn seen_color(is_real: Bool, nearest: u8, background: u8?) -> u8 {
  if is_real { nearest } else { background else nearest }
}

// The background, if there is one, takes the place of each stand-in.
pub spec fn View.against(self, background: u8?) -> View {
  if background is none { return self }
  View {
    ..self,
    beyond: :background,
    colors: [
      seen_color(@reaches(-1, -1), @colors[0], background),
      seen_color(@reaches(0, -1), @colors[1], background),
      seen_color(@reaches(1, -1), @colors[2], background),
      seen_color(@reaches(-1, 0), @colors[3], background),
      seen_color(@reaches(0, 0), @colors[4], background),
      seen_color(@reaches(1, 0), @colors[5], background),
      seen_color(@reaches(-1, 1), @colors[6], background),
      seen_color(@reaches(0, 1), @colors[7], background),
      seen_color(@reaches(1, 1), @colors[8], background),
    ],
  }
}

// The pixel has this color, or one of its real neighbors does.
pub spec fn View.has_color(self, color: u8) -> Bool {
  opaque
  any cell in 0..9 {
    @reaches(cell % 3 - 1, cell / 3 - 1) and @colors[cell] == color
  }
}

pub spec fn View.has_twin(self, dx: Int, dy: Int) -> Bool {
  require -1 <= dx <= 1, -1 <= dy <= 1

  (@reaches(dx, dy) or @beyond is :background) and @color(dx, dy) == @colors[center]
}

// None of its real neighbors has its color, and nor does a background that it touches. Unlike
// `grid.is_center_unique`, this ignores stand-ins, so a pixel on a border isn't its own twin.
pub spec fn View.is_lone(self) -> Bool {
  not (@has_twin(-1, -1) or @has_twin(0, -1) or @has_twin(1, -1) or @has_twin(-1, 0))
    and not (@has_twin(1, 0) or @has_twin(-1, 1) or @has_twin(0, 1) or @has_twin(1, 1))
}

// Some rule, in some orientation, gives the place this color.
pub spec fn is_painted(drawings: [Drawing], colors: Neighborhood, place: Cell, color: u8) -> Bool {
  opaque
  any drawn in drawings {
    any orientation: Orientation { drawn.turned(orientation).paints(colors, place, color) }
  }
}

// Paint only takes if the sprite has its color there, which it may not if that's the background.
pub spec fn takes_paint(drawings: [Drawing], view: View, place: Cell, color: u8) -> Bool {
  is_painted(drawings, view.colors, place, color) and view.has_color(color)
}

// The place has the color of all the paint that it takes, or else the pixel's own. A lone pixel
// keeps its own in any case.
pub spec fn is_outcome(drawings: [Drawing], view: View, place: Cell, color: u8) -> Bool {
  opaque
  if view.is_lone() { return color == view.colors[center] }
  (color == view.colors[center] or takes_paint(drawings, view, place, color)) and every other: u8 {
    other == color or not takes_paint(drawings, view, place, other)
  }
}
