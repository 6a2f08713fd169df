// A map of numbered tiles: which ones are refused, and the picture that the others make.

import ./axis { Wrap }
import ./grid { Orientation }
import ./image { Image }
import ./symmetry { Symmetry }
import ./tiling { Tiling }

pub data MapCell { tile: Int, orientation: Orientation = :as_drawn }

// The cells are in reading order. The wrap applies to the map's outer edges.
pub data TileMap { columns: Int, rows: Int, cells: List<MapCell>, wrap: Wrap = :no_wrap }

pub type MapMistake =
  | too_small(columns: Int, rows: Int)
  | wrong_cell_count(columns: Int, rows: Int, cell_count: Size)
  | missing_tile(column: Size, row: Size, tile: Int)
  | quarter_turn(column: Size, row: Size)

// `map` is its position in the list, if there's a list.
pub data InvalidMap { map: Size?, mistake: MapMistake }

pub InvalidMap is Shown {
  fn text(self) -> Text {
    name = if @map is some(n) { "map {n}" } else { "the map" }
    reason = match @mistake {
      :too_small(columns, rows) => "{columns} by {rows} is less than one column or row"
      :wrong_cell_count(columns, rows, cell_count) =>
        "{columns} by {rows} doesn't make {cell_count.with_noun("cell", "cells")}"
      :missing_tile(column, row, tile) =>
        "column {column}, row {row} names tile {tile}, which the sheet lacks"
      :quarter_turn(column, row) =>
        "column {column}, row {row} gives a quarter turn to a tile that isn't square"
    }

    "{name}: {reason}"
  }
}

pub fn first_mistake(map: TileMap, tiling: Tiling) -> MapMistake? {
  if map.columns < 1 or map.rows < 1 { return :too_small(map.columns, map.rows) }
  if map.columns.checked_mul(map.rows) != map.cells.size {
    return :wrong_cell_count(map.columns, map.rows, map.cells.size)
  }

  for at, cell in map.cells {
    (column, row) = (at % map.columns, at / map.columns)
    if not (0 <= cell.tile < tiling.count()) { return :missing_tile(column, row, cell.tile) }

    if Symmetry.of(cell.orientation).swaps_axes and tiling.width != tiling.height {
      return :quarter_turn(column, row)
    }
  }

  none
}

// The color at a position in the cell, once it's laid.
pub fn cell_color(cell: MapCell, sheet: Image, tiling: Tiling, x: Size, y: Size) -> u8 {
  (left, top) = tiling.corner(cell.tile)
  (from_x, from_y) = Symmetry.of(cell.orientation).source(x, y, tiling.width, tiling.height)
  sheet.row(top + from_y)[left + from_x]
}

pub fn lay(map: TileMap, sheet: Image, tiling: Tiling) -> Image {
  places = Tiling { ..tiling, columns: map.columns, rows: map.rows }
  var laid = places.blank()
  for at, cell in map.cells {
    piece =
      image.drawn_by(tiling.width, tiling.height, (x, y) => cell_color(cell, sheet, tiling, x, y))
    places.paste(edit laid, at, piece)
  }

  laid
}
