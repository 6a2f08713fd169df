// Images and maps for the other tests.

import enlarger { Image, MapCell, Orientation, TileMap, Wrap }
import random { Rng }

pub fn drawn_by(width: Int, height: Int, color: fn(Int, Int) -> u8) -> Image {
  Image.new(width, height, List.filled_by(width * height, at => color(at % width, at / width)))
}

pub fn color_at(image: Image, x: Int, y: Int) -> u8 { image.pixels[y * image.width + x] }

pub fn cut(image: Image, left: Int, top: Int, width: Int, height: Int) -> Image {
  drawn_by(width, height, (x, y) => color_at(image, left + x, top + y))
}

// Reads rows of digits, in which a dot is 0.
pub fn picture(text: Str) -> Image {
  rows = text.words().list()
  drawn_by(rows[0].size, rows.size, (x, y) => if rows[y][x] == '.' { 0 } else { rows[y][x] - '0' })
}

// It has few colors, so that patterns match often. They lie on both sides of a signed byte's limit.
pub fn noise(edit rng: Rng, width: Int, height: Int) -> Image {
  palette: [u8; 5] = [0, 255, 127, 128, 1]
  count = 2 + rng.below(4)
  drawn_by(width, height, (_, _) => palette[rng.below(count)])
}

// The first three are among the colors of `noise`, or may be, and the last never is.
pub const backgrounds: List<u8> = [0, 255, 128, 9]

// Runs a test with no background, and again with one.
pub fn with_and_without_background(edit rng: Rng) -> u8? {
  each(none, some(backgrounds[rng.below(backgrounds.size)]))
}

// Every way that nine pixels can be alike or different.
pub fn all_neighborhoods() -> List<List<u8>> {
  var found: List<List<u8>> = [[0]]
  for _ in 1..9 {
    found =
      found.flat_map(start => List.filled_by(Set.of(start).size + 1, next => start + [u8(next)]))
  }

  found
}

expect all_neighborhoods().size == 21_147

// Reads rows of tile numbers that are split by "/". "1m" is tile 1 mirrored.
pub fn tile_map(text: Str, wrap: Wrap = :no_wrap) -> TileMap {
  cells = text.words().list().filter(word => word != "/").map(word => MapCell {
    tile: word.trim_suffix("m").to_int() else panic("a cell is a number"),
    orientation: if word.ends_with("m") { :mirrored } else { :as_drawn },
  })

  rows = text.count("/") + 1
  TileMap { columns: cells.size / rows, rows, cells, wrap }
}

pub const without_quarter_turns: List<Orientation> = [
  :as_drawn,
  :turned_twice,
  :mirrored,
  :mirrored_turned_twice,
]

// A map that's accepted for this many tiles, with any wrap.
pub fn random_map(edit rng: Rng, columns: Int, rows: Int, tiles: Int, are_square: Bool) -> TileMap {
  orientations = if are_square { copy Orientation.all[..] } else { without_quarter_turns }
  cells = List.filled_by(columns * rows, _ => MapCell {
    tile: rng.below(tiles),
    orientation: orientations[rng.below(orientations.size)],
  })

  TileMap { columns, rows, cells, wrap: Wrap.all[rng.below(4)] }
}
