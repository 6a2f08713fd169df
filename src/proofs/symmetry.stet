// Turning a picture turns each pixel's neighbors and places in the same way.

part of symmetry

pub proof fn view_is_turned(original: view.View, copied: view.View, move: Symmetry) {
  require copied.beyond == original.beyond
  require every dx in -1..2 {
    every dy in -1..2 {
      copied.color(dx, dy) == original.color(move.column(dx, dy, 0), move.row(dx, dy, 0))
        and copied.reaches(dx, dy) == original.reaches(move.column(dx, dy, 0), move.row(dx, dy, 0))
    }
  }

  claim copied.colors == move.orientation().apply(original.colors)
    and copied.is_lone() == original.is_lone()
  claim every color: u8 { copied.has_color(color) == original.has_color(color) }

  prove every cell in 0..9 {
    copied.colors[cell] == original.colors[move.orientation().sources[cell]]
  }

  prove every cell in 0..9 {
    from = move.orientation().sources[cell]
    copied.reaches(cell % 3 - 1, cell / 3 - 1) == original.reaches(from % 3 - 1, from / 3 - 1)
  }
}

pub proof fn place_is_turned(
  scale: Scale,
  move: Symmetry,
  width: Int,
  height: Int,
  x: Size,
  y: Size,
  from_x: Size,
  from_y: Size,
) {
  require from_x == move.column(x, y, scale.factor * width - 1),
    from_y == move.row(x, y, scale.factor * height - 1)
  claim place_of(scale, from_x, from_y) == move.orientation().sources[place_of(scale, x, y)]
  claim shrunk(from_x, scale) == move.column(shrunk(x, scale), shrunk(y, scale), width - 1)
  claim shrunk(from_y, scale) == move.row(shrunk(x, scale), shrunk(y, scale), height - 1)

  factor = scale.factor
  prove from_x % factor == move.column(x % factor, y % factor, factor - 1)
  prove from_y % factor == move.row(x % factor, y % factor, factor - 1)
}
