// Enlarges two maps of a million cells: one that repeats, and one in which hardly two cells have
// the same neighbors.

import enlarger { Image, MapCell, Orientation, RuleSet, TileMap, lay_map }
import random

const side = 1000

fn check_diagonal_lines() {
  sheet = Image.new(32, 16, List.filled_by(32 * 16, at => u8(at % 32 == 16 + at / 32)))
  slant = List.filled_by(side * side, at => (at % side - at / side).floor_mod(4))
  cells = slant.map(step => MapCell { tile: Int(step == 0) })
  map = TileMap { columns: side, rows: side, cells, wrap: :both }
  new = RuleSet.default(:triple).enlarge_maps(sheet, 16, 16, [map])
  if new.sources != [0, 1, 1, 0, 0] { panic("the sources are wrong") }

  // The first row repeats "2 3 0 4", and each later one is a column further to the right.
  expected = TileMap { ..map, cells: slant.map(step => MapCell { tile: [2, 3, 0, 4][step] }) }
  if new.maps != [expected] { panic("the new map is wrong") }
}

// These tiles are small enough for the whole picture to be compared.
fn check_random_blocks() {
  var rng = random.new(1)
  sheet = Image.new(32, 4, List.filled_by(32 * 4, at => u8((at % 32) / 4)))
  cells = List.filled_by(side * side, _ => MapCell {
    tile: rng.below(8),
    orientation: Orientation.all[rng.below(8)],
  })

  map = TileMap { columns: side, rows: side, cells, wrap: :horizontal }
  rules = RuleSet.default(:double)
  new = rules.enlarge_maps(sheet, 4, 4, [map])
  if lay_map(new.sheet, 8, 8, new.maps[0]) != rules.enlarge(lay_map(sheet, 4, 4, map), map.wrap) {
    panic("the new map has a seam")
  }
}

fn main() {
  check_diagonal_lines()
  check_random_blocks()
}
