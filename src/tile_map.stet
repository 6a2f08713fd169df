// A map of numbered tiles: which ones are refused, and the picture that the others make.

import ./axis { Wrap }
import ./image { Image, color_at }
import ./orientation { Orientation }
import ./tiling { Tiling }

pub data MapCell { tile: Int, orientation: Orientation = :as_drawn }

// The cells are in reading order. The wrap applies to the map's outer edges.
pub data TileMap { columns: Int, rows: Int, cells: List<MapCell>, wrap: Wrap = :no_wrap }

pub type MapMistake =
  | too_small(columns: Int, rows: Int)
  | wrong_cell_count(columns: Int, rows: Int, cell_count: Size)
  | missing_tile(column: Size, row: Size, tile: Int)
  | quarter_turn(column: Size, row: Size)

// `map` is its position in the list, if there's a list.
pub data InvalidMap { map: Size?, mistake: MapMistake }

pub InvalidMap is Shown {
  fn text(self) -> Text {
    name = if @map is some(n) { "map {n}" } else { "the map" }
    reason = match @mistake {
      :too_small(columns, rows) => "{columns} by {rows} is less than one column or row"
      :wrong_cell_count(columns, rows, cell_count) =>
        "{columns} by {rows} doesn't make {cell_count.with_noun("cell", "cells")}"
      :missing_tile(column, row, tile) =>
        "column {column}, row {row} names tile {tile}, which the sheet lacks"
      :quarter_turn(column, row) =>
        "column {column}, row {row} gives a quarter turn to a tile that isn't square"
    }

    "{name}: {reason}"
  }
}

pub fn first_mistake(map: TileMap, tiling: Tiling) -> MapMistake? {
  claim (result is none) == is_valid(map, tiling)
  claim if result is some(mistake) { is_first_mistake(mistake, map, tiling) }

  if map.columns < 1 or map.rows < 1 { return :too_small(map.columns, map.rows) }
  if map.columns.checked_mul(map.rows) != map.cells.size {
    return :wrong_cell_count(map.columns, map.rows, map.cells.size)
  }

  for at, cell in map.cells {
    (column, row) = (at % map.columns, at / map.columns)
    if not (0 <= cell.tile < tiling.count()) { return :missing_tile(column, row, cell.tile) }

    if cell.orientation.swaps_axes() and tiling.width != tiling.height {
      return :quarter_turn(column, row)
    }
  }

  none
}

// The color at a position in the cell, once it's laid.
pub fn cell_color(cell: MapCell, sheet: Image, tiling: Tiling, x: Size, y: Size) -> u8 {
  claim result == color_in_cell(cell, sheet, tiling, x, y)

  (left, top) = tiling.corner(cell.tile)
  (from_x, from_y) = cell.orientation.source(x, y, tiling.width, tiling.height)
  sheet.row(top + from_y)[left + from_x]
}

pub fn lay(map: TileMap, sheet: Image, tiling: Tiling) -> Image {
  proved require is_valid(map, tiling)
  claim is_laid(result, map, sheet, tiling)

  laid_tiling = Tiling { ..tiling, columns: map.columns, rows: map.rows }
  var laid = laid_tiling.blank()
  for at, cell in map.cells {
    invariant laid_tiling.fits(laid)
    invariant every done in 0..at {
      every y in 0..tiling.height {
        every x in 0..tiling.width {
          laid_tiling.color(laid, done, x, y) == color_in_cell(map.cells[done], sheet, tiling, x, y)
        }
      }
    }

    piece =
      image.drawn_by(tiling.width, tiling.height, (x, y) => cell_color(cell, sheet, tiling, x, y))
    laid_tiling.paste(edit laid, at, piece)
  }

  prove every y in 0..laid.height {
    every x in 0..laid.width { color_at(laid, x, y) == laid_color(map, sheet, tiling, x, y) }
  } by {
    laid_tiling.has_pixel(x, y)
  }

  laid
}

// The claims above are written in these terms.

spec fn has_tile(cell: MapCell, tiling: Tiling) -> Bool {
  0 <= cell.tile < tiling.columns * tiling.rows
}

pub spec fn can_lay(cell: MapCell, tiling: Tiling) -> Bool {
  has_tile(cell, tiling)
    and (tiling.width == tiling.height
      or cell.orientation is :as_drawn | :turned_twice | :mirrored | :mirrored_turned_twice)
}

spec fn is_whole(map: TileMap) -> Bool {
  map.columns >= 1 and map.rows >= 1 and map.cells.size == map.columns * map.rows
}

pub spec fn is_valid(map: TileMap, tiling: Tiling) -> Bool {
  is_whole(map) and every cell in map.cells { can_lay(cell, tiling) }
}

// The cell here if it can't be laid, and all of those before it can.
spec fn first_bad_cell(map: TileMap, tiling: Tiling, column: Int, row: Int) -> MapCell? {
  at = row * map.columns + column
  is_first = is_whole(map)
    and column < map.columns
    and 0 <= at < map.cells.size
    and not can_lay(map.cells[at], tiling)
    and every earlier in 0..at { can_lay(map.cells[earlier], tiling) }
  if is_first { map.cells[at] } else { none }
}

pub spec fn is_first_mistake(mistake: MapMistake, map: TileMap, tiling: Tiling) -> Bool {
  match mistake {
    :too_small(columns, rows) =>
      columns == map.columns and rows == map.rows and min(columns, rows) < 1
    :wrong_cell_count(columns, rows, count) => columns == map.columns >= 1
      and rows == map.rows >= 1
      and count == map.cells.size
      and count != columns * rows
    :missing_tile(column, row, tile) => first_bad_cell(map, tiling, column, row) is some(cell)
      and cell.tile == tile
      and not has_tile(cell, tiling)
    :quarter_turn(column, row) =>
      first_bad_cell(map, tiling, column, row) is some(cell) and has_tile(cell, tiling)
  }
}

pub spec fn color_in_cell(cell: MapCell, sheet: Image, tiling: Tiling, x: Int, y: Int) -> u8 {
  move = cell.orientation
  tiling.color(
    sheet,
    cell.tile,
    move.column(x, y, tiling.width - 1),
    move.row(x, y, tiling.height - 1),
  )
}

pub spec fn laid_color(map: TileMap, sheet: Image, tiling: Tiling, x: Int, y: Int) -> u8 {
  opaque
  cell = map.cells.get((y / tiling.height) * map.columns + x / tiling.width) else return 0
  color_in_cell(cell, sheet, tiling, x % tiling.width, y % tiling.height)
}

pub spec fn is_laid(laid: Image, map: TileMap, sheet: Image, tiling: Tiling) -> Bool {
  laid.width == map.columns * tiling.width
    and laid.height == map.rows * tiling.height
    and every y in 0..laid.height {
      every x in 0..laid.width { color_at(laid, x, y) == laid_color(map, sheet, tiling, x, y) }
    }
}

pub proof fn cell_has_its_colors(
  map: TileMap,
  sheet: Image,
  tiling: Tiling,
  column: Int,
  row: Int,
  x: Int,
  y: Int,
) {
  require is_valid(map, tiling), 0 <= column < map.columns, 0 <= row < map.rows
  require 0 <= x < tiling.width, 0 <= y < tiling.height
  claim 0 <= row * map.columns + column < map.cells.size
  claim laid_color(map, sheet, tiling, column * tiling.width + x, row * tiling.height + y)
    == color_in_cell(map.cells[row * map.columns + column], sheet, tiling, x, y)
}
