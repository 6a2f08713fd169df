// What follows from the definition of an outcome.

part of view

// Without a background, every color that rules see is the sprite's, so all their paint takes.
pub proof fn stand_ins_add_no_color(view: View) {
  require view.has_stand_ins()
  claim every cell in 0..9 { view.has_color(view.colors[cell]) }
}

pub proof fn background_replaces_stand_ins(view: View, background: u8?, dx: Int, dy: Int) {
  require -1 <= dx <= 1, -1 <= dy <= 1
  claim view.against(background).reaches(dx, dy) == view.reaches(dx, dy)
  claim view.against(background).color(dx, dy)
    == seen_color(view.reaches(dx, dy), view.color(dx, dy), background)
}

pub spec fn View.is_surrounded(self) -> Bool {
  @has_left and @has_right and @has_above and @has_below
}

// Real neighbors in the background's color only differ from it in that their paint always takes.
pub proof fn background_acts_as_margin(
  drawings: [Drawing],
  view: View,
  background: u8,
  inside: View,
  place: Cell,
  color: u8,
  in_margin: u8,
) {
  spec seen = view.against(background)

  require inside.is_surrounded(), inside.colors == seen.colors
  require is_outcome(drawings, seen, place, color), is_outcome(drawings, inside, place, in_margin)

  claim color == in_margin
    or (color == view.colors[center]
      and in_margin == background
      and is_painted(drawings, seen.colors, place, background)
      and not seen.has_color(background))

  prove seen.is_lone() == inside.is_lone()  // The background is a twin wherever the margin is.
}

pub spec fn paint_alike(one: [Drawing], other: [Drawing]) -> Bool {
  every colors: Neighborhood {
    every place in 0..9 {
      every color: u8 {
        is_painted(one, colors, place, color) == is_painted(other, colors, place, color)
      }
    }
  }
}

// Wherever rules paint a place, they paint it one color.
pub spec fn paint_one_color(drawings: [Drawing]) -> Bool {
  every colors: Neighborhood {
    every place in 0..9 {
      every one: u8 {
        every other: u8 {
          if not is_center_unique(colors)
              and is_painted(drawings, colors, place, one)
              and is_painted(drawings, colors, place, other) {
            one == other
          }
        }
      }
    }
  }
}

pub proof fn one_color_means_agreement(drawings: [Drawing]) {
  claim paint_one_color(drawings) == all_agree(drawings)

  prove every drawn in drawings {
    every turn: Orientation {
      every colors: Neighborhood {
        every place in 0..9 {
          every color: u8 {
            if drawn.turned(turn).paints(colors, place, color) {
              is_painted(drawings, colors, place, color)
            }
          }
        }
      }
    }
  }

  prove if paint_one_color(drawings) { all_agree(drawings) }
  prove every colors: Neighborhood {
    every place in 0..9 {
      every one: u8 {
        every other: u8 {
          if all_agree(drawings)
              and not is_center_unique(colors)
              and is_painted(drawings, colors, place, one)
              and is_painted(drawings, colors, place, other) {
            one == other
          }
        }
      }
    }
  } by {
    agreement_gives_one_color(drawings, colors, place, one, other)
  }
}

pub proof fn agreement_gives_one_color(
  drawings: [Drawing],
  colors: Neighborhood,
  place: Cell,
  one: u8,
  other: u8,
) {
  require all_agree(drawings), not is_center_unique(colors)
  require is_painted(drawings, colors, place, one), is_painted(drawings, colors, place, other)
  claim one == other

  prove every first: Drawing {
    every second: Drawing {
      if first.paints(colors, place, one)
          and second.paints(colors, place, other)
          and never_clash(first, second) {
        one == other
      }
    }
  } by {
    prove not clash(first, second, colors, place)
  }
}

// Turning a rule and the colors together changes nothing.
pub proof fn turning_both(
  drawn: Drawing,
  orientation: Orientation,
  colors: Neighborhood,
  place: Cell,
  color: u8,
) {
  claim drawn.turned(orientation).paints(orientation.apply(colors), place, color)
    == drawn.paints(colors, orientation.sources[place], color)

  turned = drawn.turned(orientation)
  moved = orientation.apply(colors)
  prove every cell in 0..9 {
    back = orientation.undone().sources[cell]
    turned.pattern[back] == drawn.pattern[cell]
      and turned.paint[back] == drawn.paint[cell]
      and moved[back] == colors[cell]
  }

  prove orientation.sources[center] == center
  prove turned.fits(moved) == drawn.fits(colors)
  prove turned.is_ranked(moved) == drawn.is_ranked(colors)
}

spec fn are_combined(first: Orientation, second: Orientation, both: Orientation) -> Bool {
  every cell in 0..9 { both.sources[cell] == first.sources[second.sources[cell]] }
}

proof fn turns_combine(drawn: Drawing, first: Orientation, second: Orientation) {
  claim any both: Orientation { drawn.turned(both) == drawn.turned(first).turned(second) }

  prove any both: Orientation { are_combined(first, second, both) } by {
    cases first
    cases second
  }

  prove every both: Orientation {
    if are_combined(first, second, both) {
      drawn.turned(both) == drawn.turned(first).turned(second)
    }
  }
}

proof fn paint_turns_too(
  drawings: [Drawing],
  turn: Orientation,
  colors: Neighborhood,
  place: Cell,
  color: u8,
) {
  require is_painted(drawings, colors, turn.sources[place], color)
  claim is_painted(drawings, turn.apply(colors), place, color)

  prove every drawn in drawings {
    every first: Orientation {
      if drawn.turned(first).paints(colors, turn.sources[place], color) {
        is_painted(drawings, turn.apply(colors), place, color)
      }
    }
  } by {
    turning_both(drawn.turned(first), turn, colors, place, color)
    turns_combine(drawn, first, turn)
  }
}

// Turning a picture turns each pixel's neighbors in the same way.
pub proof fn view_is_turned(original: View, copied: View, move: Orientation) {
  require copied.beyond == original.beyond
  require every dx in -1..2 {
    every dy in -1..2 {
      copied.color(dx, dy) == original.color(move.column(dx, dy, 0), move.row(dx, dy, 0))
        and copied.reaches(dx, dy) == original.reaches(move.column(dx, dy, 0), move.row(dx, dy, 0))
    }
  }

  claim copied.colors == move.apply(original.colors) and copied.is_lone() == original.is_lone()
  claim every color: u8 { copied.has_color(color) == original.has_color(color) }

  prove every cell in 0..9 { copied.colors[cell] == original.colors[move.sources[cell]] }

  prove every cell in 0..9 {
    from = move.sources[cell]
    copied.reaches(cell % 3 - 1, cell / 3 - 1) == original.reaches(from % 3 - 1, from / 3 - 1)
  }
}

pub proof fn outcome_turns_too(
  drawings: [Drawing],
  turn: Orientation,
  view: View,
  turned: View,
  place: Cell,
  color: u8,
) {
  require turned.colors == turn.apply(view.colors), turned.is_lone() == view.is_lone()
  require every other: u8 { turned.has_color(other) == view.has_color(other) }
  require is_outcome(drawings, view, turn.sources[place], color)
  claim is_outcome(drawings, turned, place, color)

  prove every other: u8 {
    is_painted(drawings, turned.colors, place, other)
      == is_painted(drawings, view.colors, turn.sources[place], other)
  } by {
    if is_painted(drawings, turned.colors, place, other) {
      paint_turns_too(drawings, turn.undone(), turned.colors, turn.sources[place], other)
    }
  }
}
