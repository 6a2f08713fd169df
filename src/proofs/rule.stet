// Why comparing each cell with its letter's home is enough, and other steps of the expansion's
// proof.

part of rule

// Where each cell is in `nearest_first`.
const nearness: [Cell; 9] = [5, 1, 6, 2, 0, 3, 7, 4, 8]

spec fn is_home(drawn: Drawing, cell: Cell) -> Bool {
  is_small(drawn.pattern[cell]) and every other in 0..9 {
    if drawn.pattern[other] == drawn.pattern[cell] { nearness[cell] <= nearness[other] }
  }
}

// Each of the nearest `count` cells has its letter's color just if it's a small letter.
spec fn match_homes(drawn: Drawing, colors: Neighborhood, count: Int) -> Bool {
  every home in 0..9 {
    every cell in 0..9 {
      if is_home(drawn, home) and nearness[cell] < count {
        (if drawn.pattern[cell] == drawn.pattern[home] { colors[cell] == colors[home] })
          and (if drawn.pattern[cell] + 32 == drawn.pattern[home] { colors[cell] != colors[home] })
      }
    }
  }
}

spec fn all_differ(colors: Neighborhood, cells: [Cell]) -> Bool {
  every a in cells {
    every b in cells { a == b or colors[a] != colors[b] }
  }
}

proof fn homes_decide(drawn: Drawing, colors: Neighborhood, homes: [Cell]) {
  require match_homes(drawn, colors, 9), all_differ(colors, homes)
  require every cell in 0..9 { homes.has(cell) == is_home(drawn, cell) }
  claim drawn.fits(colors)

  prove every cell in 0..9 {
    if is_small(drawn.pattern[cell]) {
      any home in 0..9 {
        is_home(drawn, home) and drawn.pattern[home] == drawn.pattern[cell]
      }
    }
  } by {
    has_home(drawn, cell)
  }
}

proof fn has_home(drawn: Drawing, cell: Cell) {
  require is_small(drawn.pattern[cell])
  claim any home in 0..9 {
    is_home(drawn, home) and drawn.pattern[home] == drawn.pattern[cell]
  }

  decreases nearness[cell]

  nearer = range_list(0, 9).find_where(
    other => drawn.pattern[other] == drawn.pattern[cell] and nearness[other] < nearness[cell]
  )
  if nearer is some(other) { has_home(drawn, other) } else { prove is_home(drawn, cell) }
}

proof fn turning_keeps_validity(drawn: Drawing, orientation: Orientation) {
  require drawn.is_valid()
  claim drawn.turned(orientation).is_valid()

  prove every cell in 0..9 {
    drawn.turned(orientation).pattern[orientation.undone().sources[cell]] == drawn.pattern[cell]
  }
}
