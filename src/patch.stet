// Finds a cell's look without laying its map. Rules see one pixel in each direction, so only the
// cell's tile and the pixels that touch it matter.

import ./axis { Axis }
import ./drawing { Drawing }
import ./frame { whole_frame }
import ./grid { Scale }
import ./image { Image, Length, color_at, pixel }
import ./orientation { Orientation }
import ./picture { place_is_turned, place_of, shrunk, spot_in, view_of }
import ./sheet { Rules }
import ./tile_map { TileMap, cell_color, is_laid, is_valid, laid_color }
import ./tiling { Tiling }
import ./view { is_outcome, view_is_turned }

part proofs/patch

// A tile as it's drawn, in a margin of the pixels that are laid around it. The margin is turned to
// suit the tile, which rules can't tell from turning the tile. Where the map ends there's no
// margin, since one of stand-ins would keep a pixel there from being lone.
pub data Patch { tile: Size, left: Size, top: Size, image: Image }

// One cell of a map. `move` takes a position in its tile to one in the cell.
type Site {
  map: read TileMap,
  tiles: read Image,
  tiling: Tiling,
  column: Size,
  row: Size,
  move: Orientation,
}

pub fn Patch.of_cell(map: TileMap, tiles: Image, tiling: Tiling, at: Size) -> Patch {
  proved require is_valid(map, tiling)
  claim at < map.cells.size and result.is_of(map, tiles, tiling, at)

  cell = map.cells[at]
  move = cell.orientation.undone()
  site = Site { map, tiles, tiling, column: at % map.columns, row: at / map.columns, move }
  (left, right) = (site.margin(-1, 0), site.margin(1, 0))
  (top, bottom) = (site.margin(0, -1), site.margin(0, 1))
  (width, height) = (left + tiling.width + right, top + tiling.height + bottom)
  (tile_x, tile_y) = tiling.corner(cell.tile)

  var pixels = List<u8>()
  pixels.reserve_exact(width * height)
  for y in -top..tiling.height + bottom {
    invariant site.has_rows(pixels, left, top, width, y + top)

    spec before = pixels
    if left == 1 { pixels.push(site.color(-1, y)) }
    if 0 <= y < tiling.height {
      pixels.extend(tiles.row(tile_y + y)[tile_x..][..tiling.width])
      prove every x in 0..tiling.width {
        site.near(x, y) == color_at(tiles, tile_x + x, tile_y + y)
      } by {
        tile_is_its_own_middle(site, cell, x, y)
      }
    } else {
      for x in 0..tiling.width {
        invariant every n in 0..left + x { pixels[before.size + n] == site.near(n - left, y) }

        pixels.push(site.color(x, y))
      }
    }

    if right == 1 { pixels.push(site.color(tiling.width, y)) }
    proof row_is_added(site, before, pixels, left, top, width, y + top)
  }

  Patch { tile: cell.tile, left, top, image: image.from_rows(width, height, pixels) }
}

// The tile's part of the enlarged patch.
pub fn Patch.look(self, rules: Rules, scale: Scale, tiling: Tiling) -> Image {
  claim every drawings: List<Drawing> {
    if rules.follow(drawings, scale) { @has_look(result, drawings, scale, tiling) }
  }

  factor = scale.factor
  large = sheet.enlarge_one(rules, scale, @image, :no_wrap)
  look =
    image.crop(large, factor * @left, factor * @top, factor * tiling.width, factor * tiling.height)

  // Without this, a project that adds the package may not find the proof.
  prove every drawings: List<Drawing> {
    if rules.follow(drawings, scale) { @has_look(look, drawings, scale, tiling) }
  } by {
    middle_is_the_look(self, large, look, drawings, scale, tiling)
  }

  look
}

// 1 if the map goes on beyond this side of the tile, or else 0.
fn Site.margin(self, dx: Int, dy: Int) -> Size {
  proved require -1 <= dx <= 1, -1 <= dy <= 1
  claim result == Int(@reaches(dx, dy))

  (across, down) = @move.source(dx, dy, 1, 1)
  Int(
    (@map.wrap.across or 0 <= @column + across < @map.columns)
      and (@map.wrap.down or 0 <= @row + down < @map.rows)
  )
}

// The laid color at a position that's counted as the tile's own are, and may be just outside it.
fn Site.color(self, x: Int, y: Int) -> u8 {
  proved require @is_sound(), -1 <= x <= @tiling.width, -1 <= y <= @tiling.height
  proved require @reaches(step_of(x, @tiling.width), step_of(y, @tiling.height))
  claim result == @near(x, y)

  (across, down) = @move.source(x, y, @tiling.width, @tiling.height)
  columns = Axis { length: @map.columns, wraps: @map.wrap.across }
  rows = Axis { length: @map.rows, wraps: @map.wrap.down }
  (column, cell_x) = locate(columns, @column, @tiling.width, across)
  (row, cell_y) = locate(rows, @row, @tiling.height, down)
  proof tile_map.cell_has_its_colors(@map, @tiles, @tiling, column, row, cell_x, cell_y)
  cell_color(@map.cells[row * @map.columns + column], @tiles, @tiling, cell_x, cell_y)
}

// Along one axis, the cell that a position spills into, and the position in that cell.
fn locate(cells: Axis, cell: Size, length: Length, at: Int) -> (Size, Size) {
  proved require cell < cells.length, -1 <= at <= length
  claim result.0 < cells.length and result.1 < length
  claim if cells.wraps or 0 <= cell + step_of(at, length) < cells.length {
    result.0 * length + result.1 == wrapped(cell * length + at, cells.length * length)
  }

  if at < 0 { return (cells.neighbor(cell, -1), length - 1) }
  if at >= length { return (cells.neighbor(cell, 1), 0) }
  (cell, at)
}
