// Finds a cell's look without laying its map. Rules see one pixel in each direction, so only the
// cell's tile and the pixels that touch it matter.

import ./axis { Axis }
import ./grid { Scale }
import ./image { Image, Length }
import ./sheet { Rules }
import ./symmetry { Symmetry }
import ./tile_map { TileMap, cell_color }
import ./tiling { Tiling }

// A tile as it's drawn, in a margin of the pixels that are laid around it. The margin is turned to
// suit the tile, which rules can't tell from turning the tile. Where the map ends there's no
// margin, since one of stand-ins would keep a pixel there from being lone.
pub data Patch { tile: Size, left: Size, top: Size, image: Image }

// One cell of a map. `move` takes a position in its tile to one in the cell.
type Site {
  map: read TileMap,
  tiles: read Image,
  tiling: Tiling,
  column: Size,
  row: Size,
  move: Symmetry,
}

pub fn Patch.of_cell(map: TileMap, tiles: Image, tiling: Tiling, at: Size) -> Patch {
  cell = map.cells[at]
  move = Symmetry.of(cell.orientation).undone()
  site = Site { map, tiles, tiling, column: at % map.columns, row: at / map.columns, move }
  (left, right) = (site.margin(-1, 0), site.margin(1, 0))
  (top, bottom) = (site.margin(0, -1), site.margin(0, 1))
  (width, height) = (left + tiling.width + right, top + tiling.height + bottom)
  (tile_x, tile_y) = tiling.corner(cell.tile)

  var pixels = List<u8>()
  pixels.reserve_exact(width * height)
  for y in -top..tiling.height + bottom {
    if left == 1 { pixels.push(site.color(-1, y)) }
    if 0 <= y < tiling.height {
      pixels.extend(tiles.row(tile_y + y)[tile_x..][..tiling.width])
    } else {
      for x in 0..tiling.width { pixels.push(site.color(x, y)) }
    }

    if right == 1 { pixels.push(site.color(tiling.width, y)) }
  }

  Patch { tile: cell.tile, left, top, image: image.from_rows(width, height, pixels) }
}

// The tile's part of the enlarged patch.
pub fn Patch.look(self, rules: Rules, scale: Scale, tiling: Tiling) -> Image {
  factor = scale.factor
  large = sheet.enlarge_one(rules, scale, @image, :no_wrap)
  image.crop(large, factor * @left, factor * @top, factor * tiling.width, factor * tiling.height)
}

// 1 if the map goes on beyond this side of the tile, or else 0.
fn Site.margin(self, dx: Int, dy: Int) -> Size {
  (across, down) = @move.source(dx, dy, 1, 1)
  Int(
    (@map.wrap.across or 0 <= @column + across < @map.columns)
      and (@map.wrap.down or 0 <= @row + down < @map.rows)
  )
}

// The laid color at a position that's counted as the tile's own are, and may be just outside it.
fn Site.color(self, x: Int, y: Int) -> u8 {
  (across, down) = @move.source(x, y, @tiling.width, @tiling.height)
  columns = Axis { length: @map.columns, wraps: @map.wrap.across }
  rows = Axis { length: @map.rows, wraps: @map.wrap.down }
  (column, cell_x) = locate(columns, @column, @tiling.width, across)
  (row, cell_y) = locate(rows, @row, @tiling.height, down)
  cell_color(@map.cells[row * @map.columns + column], @tiles, @tiling, cell_x, cell_y)
}

// Along one axis, the cell that a position spills into, and the position in that cell.
fn locate(cells: Axis, cell: Size, length: Length, at: Int) -> (Size, Size) {
  if at < 0 { return (cells.neighbor(cell, -1), length - 1) }
  if at >= length { return (cells.neighbor(cell, 1), 0) }
  (cell, at)
}
