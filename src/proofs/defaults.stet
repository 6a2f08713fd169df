// Works out from the table's own marks what the default rules paint, one corner at a time.

part of defaults

// The rules for the corner in the direction (x, y) paint a place, which is numbered as it would be
// for the top left corner.
pub spec fn cuts(scale: Scale, colors: Neighborhood, x: Int, y: Int, place: Cell) -> Bool {
  opaque
  seen = from_corner(colors, x, y)
  paint_as_drawn(scale, seen, place)
    or paint_as_drawn(scale, transposed(seen), 3 * (place % 3) + place / 3)
}

// The mirror image that has this corner at the top left.
pub spec fn from_corner(colors: Neighborhood, x: Int, y: Int) -> Neighborhood {
  c = if x < 0 { colors } else { mirrored(colors) }
  if y < 0 { c } else { [c[6], c[7], c[8], c[3], c[4], c[5], c[0], c[1], c[2]] }
}

spec fn mirrored(c: Neighborhood) -> Neighborhood {
  [c[2], c[1], c[0], c[5], c[4], c[3], c[8], c[7], c[6]]
}

spec fn transposed(c: Neighborhood) -> Neighborhood {
  [c[0], c[3], c[6], c[1], c[4], c[7], c[2], c[5], c[8]]
}

pub spec fn paint_as_drawn(scale: Scale, colors: Neighborhood, place: Cell) -> Bool {
  opaque
  any drawn in drawings(scale) {
    drawn.fits(colors) and drawn.is_ranked(colors) and drawn.paint[place] == 'a'
  }
}

// The table's patterns as comparisons, which is the form that the kernel's proof needs.
pub spec fn spelled_out(scale: Scale, colors: Neighborhood, place: Cell) -> Bool {
  (a, b, c, d) = (colors[0], colors[1], colors[2], colors[3])
  (e, f, g, h) = (colors[4], colors[5], colors[6], colors[7])
  outline = a != b and a != e and f == e and h != b
  diagonal_outline = outline and c != b and g != b
  lines_side_by_side = a != b and a != e and c == e and g == e and f != b and h != b and b > e
  line = a == e and f == e and h == e and g != b
  diagonal_line = a == e and c == e and g == e and f != b and h != b
  sloping_line = a == e and c == b and f == e and g == e and h == e
  diagonal_edge = a == b and c != b and g != b and f == e and h == e and (scale is :triple or b > e)
  sloping_edge = a != e and c == b and f == e and g == e

  takes_both_sides = diagonal_outline or lines_side_by_side or diagonal_line
  takes_top = takes_both_sides or sloping_line or sloping_edge
  b == d and b != e and match place {
    0 => takes_top or outline or line or diagonal_edge
    1 => scale is :triple and takes_top
    3 => scale is :triple and takes_both_sides
    else => false
  }
}

pub proof fn spell_out(scale: Scale, colors: Neighborhood) {
  spec reflected = transposed(colors)

  claim cuts(scale, colors, -1, -1, 0)
    == (spelled_out(scale, colors, 0) or spelled_out(scale, reflected, 0))
  claim cuts(scale, colors, -1, -1, 1)
    == (spelled_out(scale, colors, 1) or spelled_out(scale, reflected, 3))
  claim cuts(scale, colors, -1, -1, 3)
    == (spelled_out(scale, colors, 3) or spelled_out(scale, reflected, 1))

  spell_out_as_drawn(scale, colors)
  spell_out_as_drawn(scale, reflected)
}

proof fn spell_out_as_drawn(scale: Scale, colors: Neighborhood) {
  claim every place in 0..9 {
    paint_as_drawn(scale, colors, place) == spelled_out(scale, colors, place)
  } by {
    cases scale
    cases place
  }
}

// Each rule gives its corner, and perhaps a side next to that, the color of both neighbors there.
proof fn paint_starts_at_the_corner(scale: Scale, colors: Neighborhood, place: Cell) {
  claim if paint_as_drawn(scale, colors, place) {
    (place == 0 or (place is 1 | 3 and scale is :triple))
      and paint_as_drawn(scale, colors, 0)
      and colors[1] == colors[3]
      and colors[1] != colors[4]
  }
}

pub proof fn cuts_start_at_the_corner(scale: Scale, colors: Neighborhood, x: Int, y: Int) {
  spec seen = from_corner(colors, x, y)

  claim if cuts(scale, colors, x, y, 1) or cuts(scale, colors, x, y, 3) {
    cuts(scale, colors, x, y, 0)
  }

  claim if cuts(scale, colors, x, y, 0) { seen[1] == seen[3] and seen[1] != seen[4] }

  spell_out_as_drawn(scale, seen)
  spell_out_as_drawn(scale, transposed(seen))
}

proof fn paint_is_from_above(
  scale: Scale,
  drawn: Drawing,
  colors: Neighborhood,
  place: Cell,
  color: u8,
) {
  require drawings(scale).has(drawn)
  claim drawn.paints(colors, place, color)
    == (drawn.fits(colors)
      and drawn.is_ranked(colors)
      and drawn.paint[place] == 'a'
      and color == colors[1])
}

spec fn paint_when_turned(
  scale: Scale,
  turn: Orientation,
  colors: Neighborhood,
  place: Cell,
  color: u8,
) -> Bool {
  seen = turn.undone().apply(colors)
  paint_as_drawn(scale, seen, turn.sources[place]) and color == seen[1]
}

proof fn painted_by_turns(scale: Scale, colors: Neighborhood, place: Cell, color: u8) {
  claim is_painted(drawings(scale), colors, place, color)
    == any turn: Orientation { paint_when_turned(scale, turn, colors, place, color) }

  prove every drawn in drawings(scale) {
    every turn: Orientation {
      seen = turn.undone().apply(colors)
      drawn.turned(turn).paints(colors, place, color)
        == (drawn.fits(seen)
          and drawn.is_ranked(seen)
          and drawn.paint[turn.sources[place]] == 'a'
          and color == seen[1])
    }
  } by {
    prove turn.apply(turn.undone().apply(colors)) == colors
    view.turning_both(drawn, turn, turn.undone().apply(colors), place, color)
    paint_is_from_above(scale, drawn, turn.undone().apply(colors), turn.sources[place], color)
  }
}

// Whether the rules of any corner paint a place.
pub spec fn is_cut(scale: Scale, colors: Neighborhood, place: Cell) -> Bool {
  match place {
    0 => cuts(scale, colors, -1, -1, 0)
    2 => cuts(scale, colors, 1, -1, 0)
    6 => cuts(scale, colors, -1, 1, 0)
    8 => cuts(scale, colors, 1, 1, 0)
    1 => cuts(scale, colors, -1, -1, 1) or cuts(scale, colors, 1, -1, 1)
    7 => cuts(scale, colors, -1, 1, 1) or cuts(scale, colors, 1, 1, 1)
    3 => cuts(scale, colors, -1, -1, 3) or cuts(scale, colors, -1, 1, 3)
    5 => cuts(scale, colors, 1, -1, 3) or cuts(scale, colors, 1, 1, 3)
    else => false
  }
}

// The cell whose color a place is painted in.
spec fn source_of(place: Cell) -> Cell {
  if place < 3 { 1 } else if place > 5 { 7 } else { place }
}

proof fn painted_by_corners(scale: Scale, colors: Neighborhood, place: Cell, color: u8) {
  claim is_painted(drawings(scale), colors, place, color)
    == (is_cut(scale, colors, place) and color == colors[source_of(place)])

  painted_by_turns(scale, colors, place, color)
  prove every seen: Neighborhood {
    every cell in 0..9 {
      if paint_as_drawn(scale, seen, cell) { cell is 0 | 1 | 3 and seen[1] == seen[3] }
    }
  } by {
    paint_starts_at_the_corner(scale, seen, cell)
  }

  prove Orientation.as_drawn.apply(colors) == from_corner(colors, -1, -1)
  prove Orientation.mirrored.apply(colors) == from_corner(colors, 1, -1)
  prove Orientation.mirrored_turned_twice.apply(colors) == from_corner(colors, -1, 1)
  prove Orientation.turned_twice.apply(colors) == from_corner(colors, 1, 1)
  prove Orientation.mirrored_turned_left.apply(colors) == transposed(from_corner(colors, -1, -1))
  prove Orientation.turned_left.apply(colors) == transposed(from_corner(colors, 1, -1))
  prove Orientation.turned_right.apply(colors) == transposed(from_corner(colors, -1, 1))
  prove Orientation.mirrored_turned_right.apply(colors) == transposed(from_corner(colors, 1, 1))
  prove (any turn: Orientation { paint_when_turned(scale, turn, colors, place, color) })
    == (paint_when_turned(scale, :as_drawn, colors, place, color)
      or paint_when_turned(scale, :turned_right, colors, place, color)
      or paint_when_turned(scale, :turned_twice, colors, place, color)
      or paint_when_turned(scale, :turned_left, colors, place, color)
      or paint_when_turned(scale, :mirrored, colors, place, color)
      or paint_when_turned(scale, :mirrored_turned_right, colors, place, color)
      or paint_when_turned(scale, :mirrored_turned_twice, colors, place, color)
      or paint_when_turned(scale, :mirrored_turned_left, colors, place, color))
  prove is_painted(drawings(scale), colors, place, color)
      == (is_cut(scale, colors, place) and color == colors[source_of(place)]) by {
    cases place
  }
}

pub spec fn outcome(scale: Scale, view: View, place: Cell) -> u8 {
  is_changed = not view.is_lone() and is_cut(scale, view.colors, place)
  view.colors[if is_changed { source_of(place) } else { 4 }]
}

pub proof fn outcome_is_right(scale: Scale, view: View, place: Cell) {
  require view.has_stand_ins()
  claim is_outcome(drawings(scale), view, place, outcome(scale, view, place))

  stand_ins_add_no_color(view)  // So `outcome` needn't ask whether the paint takes.
  prove every color: u8 {
    is_painted(drawings(scale), view.colors, place, color)
      == (is_cut(scale, view.colors, place) and color == view.colors[source_of(place)])
  } by {
    painted_by_corners(scale, view.colors, place, color)
  }
}

// A corner takes the color of both neighbors there, and is never cut if both are background.
pub proof fn paint_always_takes(scale: Scale, view: View, background: u8, place: Cell, color: u8) {
  spec seen = view.against(background)

  claim if is_painted(drawings(scale), seen.colors, place, color) { seen.has_color(color) }

  painted_by_corners(scale, seen.colors, place, color)
  corner_has_a_real_side(scale, view, background, -1, -1)
  corner_has_a_real_side(scale, view, background, 1, -1)
  corner_has_a_real_side(scale, view, background, -1, 1)
  corner_has_a_real_side(scale, view, background, 1, 1)
}

proof fn corner_has_a_real_side(scale: Scale, view: View, background: u8, x: Int, y: Int) {
  spec seen = view.against(background)

  require x is -1 | 1, y is -1 | 1

  claim every place in 0..9 {
    if place is 0 | 1 | 3 and cuts(scale, seen.colors, x, y, place) {
      seen.color(x, 0) == seen.color(0, y) and seen.has_color(seen.color(x, 0))
    }
  }

  spell_out_as_drawn(scale, from_corner(seen.colors, x, y))
  spell_out_as_drawn(scale, transposed(from_corner(seen.colors, x, y)))
}

pub proof fn never_conflict(scale: Scale) {
  claim all_agree(drawings(scale))

  prove every colors: Neighborhood {
    every place in 0..9 {
      every color: u8 {
        if is_painted(drawings(scale), colors, place, color) { color == colors[source_of(place)] }
      }
    }
  } by {
    painted_by_corners(scale, colors, place, color)
  }

  view.one_color_means_agreement(drawings(scale))
}
