import enlarger { InvalidMap, MapCell, MapMistake, Orientation, TileMap, UnevenSheet, lay_map }
import random
import ./model
import ./samples { noise, picture, random_map, tile_map, without_quarter_turns }

fn one_cell(tile: Int, orientation: Orientation) -> TileMap {
  TileMap { columns: 1, rows: 1, cells: [MapCell { tile, orientation }] }
}

// What's wrong with a map, for a sheet of four tiles of 1 by 2.
fn mistake_of(map: TileMap) -> MapMistake? {
  _ = lay_map(picture("0010 0001"), 1, 2, map) catch InvalidMap(invalid) {
    expect invalid.map is none
    return invalid.mistake
  }

  none
}

test "each cell's tile is laid in its position" {
  expect lay_map(picture("0010 0001"), 2, 2, tile_map("1 0 / 0 1"))
    == picture("1000 0100 0010 0001")
  expect lay_map(picture("1234 5678"), 2, 1, tile_map("3 0 2 / 1 1m 0")) == picture("781256 344312")
}

test "a tile is laid in each orientation as a rule's drawing is" (orientation: Orientation) {
  tile = picture("012 345 678")
  expect lay_map(tile, 3, 3, one_cell(0, orientation)).pixels
    == orientation.sources.map(cell => u8(cell))
}

test "a tile is mirrored before it's turned" {
  expect lay_map(picture("12 34"), 2, 2, one_cell(0, :turned_right)) == picture("31 42")
  expect lay_map(picture("12 34"), 2, 2, one_cell(0, :mirrored_turned_right)) == picture("42 31")
}

test "a map is laid as the plain model lays it" (seed: u32, are_square: Bool) {
  var rng = random.new(seed)
  width = 1 + rng.below(6)
  height = if are_square { width } else { 1 + rng.below(6) }
  (across, down) = (1 + rng.below(3), 1 + rng.below(3))
  sheet = noise(edit rng, across * width, down * height)
  (columns, rows) = (1 + rng.below(5), 1 + rng.below(5))
  map = random_map(edit rng, columns, rows, across * down, are_square)
  expect lay_map(sheet, width, height, map) == model.lay_map(sheet, width, height, map)
}

test "tiles have to fill the sheet, before the map is looked at" {
  (width, height) = each((3, 2), (2, 3), (8, 2), (0, 2), (2, 0), (-2, 2), (2, Int.min_value()))
  map = TileMap { columns: 0, rows: 0, cells: [] }
  expect lay_map(picture("0010 0001"), width, height, map) fails UnevenSheet { .. }
}

test "a map needs a column and a row, before its cells are counted" {
  (columns, rows) = each((0, 1), (1, 0), (0, 0), (-1, -1), (Int.min_value(), 2))
  expect mistake_of(TileMap { ..tile_map("9"), columns, rows }) == :too_small(columns, rows)
}

test "a map needs columns times rows cells, before they're looked at" {
  // The last two products would be 3 if they wrapped around.
  (columns, rows) = each((2, 2), (1, 2), (5, 7378697629483820647), (7378697629483820647, 5))
  expect mistake_of(TileMap { ..tile_map("9 9 9"), columns, rows })
    == :wrong_cell_count(columns, rows, 3)
}

test "a cell has to name a tile of the sheet" {
  tile = each(4, -1, Int.max_value(), Int.min_value())
  expect mistake_of(tile_map("0 1 2 / 3 0 {tile} / 7 7 7")) == :missing_tile(2, 1, tile)
}

test "only a square tile can have a quarter turn" (orientation: Orientation) {
  is_accepted = without_quarter_turns.has(orientation)
  expect mistake_of(one_cell(3, orientation))
    == if is_accepted { none } else { :quarter_turn(0, 0) }
}

test "the first bad cell is blamed, and for its missing tile before its turn" {
  cells = [MapCell { tile: 0 }, MapCell { tile: 0, orientation: :turned_left }, MapCell { tile: 4 }]
  expect mistake_of(TileMap { columns: 1, rows: 3, cells }) == :quarter_turn(0, 1)
  expect mistake_of(one_cell(4, :turned_right)) == :missing_tile(0, 0, 4)
}
