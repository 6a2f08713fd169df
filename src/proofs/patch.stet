// What a patch and a look have to be, and why a patch's look is its cell's.

part of patch

// With the cell's orientation, `look` is what the rules make of the cell's part of the laid map.
pub spec fn is_look(
  look: Image,
  drawings: [Drawing],
  scale: Scale,
  map: TileMap,
  tiles: Image,
  tiling: Tiling,
  at: Int,
) -> Bool {
  opaque
  0 <= at < map.cells.size and every laid: Image {
    every y in 0..scale.factor * tiling.height {
      every x in 0..scale.factor * tiling.width {
        if is_laid(laid, map, tiles, tiling) {
          is_look_at(look, drawings, scale, map, laid, tiling, at, x, y)
        }
      }
    }
  }
}

pub spec fn is_look_at(
  look: Image,
  drawings: [Drawing],
  scale: Scale,
  map: TileMap,
  laid: Image,
  tiling: Tiling,
  at: Int,
  x: Int,
  y: Int,
) -> Bool {
  map.columns >= 1
    and map.cells.get(at) is some(cell)
    and Size.of(x) is some(across)
    and Size.of(y) is some(down)
    and {
      move = cell.orientation
      spot = spot_in(
        whole_frame(laid, map.wrap),
        (at % map.columns) * tiling.width + shrunk(across, scale),
        (at / map.columns) * tiling.height + shrunk(down, scale),
      )
      color = color_at(look, move.column(x, y, look.width - 1), move.row(x, y, look.height - 1))
      is_outcome(drawings, view_of(laid, spot), place_of(scale, across, down), color)
    }
}

// `look` is what the rules make of the patch's tile.
pub spec fn Patch.has_look(
  self,
  look: Image,
  drawings: [Drawing],
  scale: Scale,
  tiling: Tiling,
) -> Bool {
  opaque
  look.width == scale.factor * tiling.width
    and look.height == scale.factor * tiling.height
    and every y in 0..look.height {
      every x in 0..look.width {
        is_outcome(
          drawings,
          @view(shrunk(x, scale), shrunk(y, scale)),
          place_of(scale, x, y),
          color_at(look, x, y),
        )
      }
    }
}

// What a pixel of the patch's tile sees.
spec fn Patch.view(self, x: Int, y: Int) -> view.View {
  view_of(@image, spot_in(whole_frame(@image, :no_wrap), @left + x, @top + y))
}

proof fn middle_is_the_look(
  patch: Patch,
  large: Image,
  look: Image,
  drawings: [Drawing],
  scale: Scale,
  tiling: Tiling,
) {
  spec factor = scale.factor
  spec whole = whole_frame(patch.image, :no_wrap)

  require picture.has_scale(large, scale, patch.image)
  require picture.has_sprite(large, drawings, scale, patch.image, whole, none)
  require look.width == factor * tiling.width, look.height == factor * tiling.height
  require factor * patch.left + look.width <= large.width
  require factor * patch.top + look.height <= large.height
  require every y in 0..look.height {
    every x in 0..look.width {
      color_at(look, x, y) == color_at(large, factor * patch.left + x, factor * patch.top + y)
    }
  }

  claim patch.has_look(look, drawings, scale, tiling)

  // These steps keep the search short.
  prove every y in 0..look.height {
    every x in 0..look.width {
      seen = patch.view(shrunk(x, scale), shrunk(y, scale))
      is_outcome(drawings, seen, place_of(scale, x, y), color_at(look, x, y))
    }
  } by {
    (across, down) = (factor * patch.left + x, factor * patch.top + y)
    prove shrunk(across, scale) == patch.left + shrunk(x, scale)
    prove shrunk(down, scale) == patch.top + shrunk(y, scale)
    prove place_of(scale, across, down) == place_of(scale, x, y)
    prove whole.has(shrunk(across, scale), shrunk(down, scale))
    spot = spot_in(whole, shrunk(across, scale), shrunk(down, scale))
    color = color_at(large, across, down)
    prove picture.is_right(drawings, scale, patch.image, spot, across, down, color, none)
  }
}

pub spec fn Patch.is_of(self, map: TileMap, tiles: Image, tiling: Tiling, at: Size) -> Bool {
  opaque
  map.columns >= 1
    and map.cells.get(at) is some(cell)
    and @tile == cell.tile
    and @shows(site_of(map, tiles, tiling, at))
}

spec fn site_of(map: TileMap, tiles: Image, tiling: Tiling, at: Size) -> Site {
  require map.columns >= 1, at < map.cells.size

  move = map.cells[at].orientation.undone()
  Site { map, tiles, tiling, column: at % map.columns, row: at / map.columns, move }
}

spec fn Patch.shows(self, site: Site) -> Bool {
  @left == Int(site.reaches(-1, 0))
    and @top == Int(site.reaches(0, -1))
    and @image.width == @left + site.tiling.width + Int(site.reaches(1, 0))
    and @image.height == @top + site.tiling.height + Int(site.reaches(0, 1))
    and site.has_rows(@image.pixels, @left, @top, @image.width, @image.height)
}

spec fn Site.has_rows(self, pixels: [u8], left: Int, top: Int, width: Int, count: Int) -> Bool {
  every y in 0..count {
    every x in 0..width { pixel(pixels, y * width + x) == @near(x - left, y - top) }
  }
}

spec fn Site.is_sound(self) -> Bool {
  is_valid(@map, @tiling)
    and @column < @map.columns
    and @row < @map.rows
    and (not @move.swaps_axes() or @tiling.width == @tiling.height)
}

// The map goes on in this direction from the tile.
spec fn Site.reaches(self, dx: Int, dy: Int) -> Bool {
  (@map.wrap.across or 0 <= @column + @move.column(dx, dy, 0) < @map.columns)
    and (@map.wrap.down or 0 <= @row + @move.row(dx, dy, 0) < @map.rows)
}

spec fn Site.near(self, x: Int, y: Int) -> u8 {
  opaque
  (width, height) = (@tiling.width, @tiling.height)
  laid_color(
    @map,
    @tiles,
    @tiling,
    wrapped(@column * width + @move.column(x, y, width - 1), @map.columns * width),
    wrapped(@row * height + @move.row(x, y, height - 1), @map.rows * height),
  )
}

spec fn wrapped(at: Int, length: Int) -> Int {
  if at < 0 { length - 1 } else if at >= length { 0 } else { at }
}

spec fn step_of(at: Int, length: Int) -> Int {
  if at < 0 { -1 } else if at >= length { 1 } else { 0 }
}

proof fn cell_is_inside(cell: Int, count: Int, length: Int) {
  require 0 <= cell < count, length >= 1
  claim 0 <= cell * length <= count * length - length
  claim (cell == 0) == (cell * length == 0)
  claim (cell == count - 1) == (cell * length + length == count * length)
}

proof fn tile_is_its_own_middle(site: Site, cell: tile_map.MapCell, x: Int, y: Int) {
  spec tiling = site.tiling

  require site.is_sound(), site.map.cells.get(site.row * site.map.columns + site.column) == cell
  require site.move == cell.orientation.undone(), 0 <= x < tiling.width, 0 <= y < tiling.height

  claim site.near(x, y) == tiling.color(site.tiles, cell.tile, x, y)

  (across, down) =
    (site.move.column(x, y, tiling.width - 1), site.move.row(x, y, tiling.height - 1))
  tile_map.cell_has_its_colors(site.map, site.tiles, tiling, site.column, site.row, across, down)
}

proof fn row_is_added(
  site: Site,
  before: [u8],
  pixels: [u8],
  left: Int,
  top: Int,
  width: Int,
  count: Int,
) {
  require count >= 0,
    width >= 1,
    before.size == count * width,
    site.has_rows(before, left, top, width, count)
  require before.is_prefix_of(pixels), pixels.size == before.size + width
  require every x in 0..width { pixels[before.size + x] == site.near(x - left, count - top) }
  claim site.has_rows(pixels, left, top, width, count + 1)
}

// What the pixel at a position in the cell sees in the laid map.
spec fn Site.view(self, laid: Image, x: Int, y: Int) -> view.View {
  view_of(laid, @spot(laid, x, y))
}

spec fn Site.spot(self, laid: Image, x: Int, y: Int) -> picture.Spot {
  spot_in(whole_frame(laid, @map.wrap), @column * @tiling.width + x, @row * @tiling.height + y)
}

proof fn neighbor_is_in_the_patch(
  patch: Patch,
  site: Site,
  laid: Image,
  move: Orientation,
  x: Int,
  y: Int,
  dx: Int,
  dy: Int,
) {
  spec width = site.tiling.width
  spec height = site.tiling.height
  spec from_x = move.column(x, y, width - 1)
  spec from_y = move.row(x, y, height - 1)
  spec from_dx = move.column(dx, dy, 0)
  spec from_dy = move.row(dx, dy, 0)

  require site.is_sound(),
    site.move == move.undone(),
    patch.shows(site),
    is_laid(laid, site.map, site.tiles, site.tiling)
  require 0 <= x < width, 0 <= y < height, -1 <= dx <= 1, -1 <= dy <= 1

  claim site.view(laid, x, y).color(dx, dy) == patch.view(from_x, from_y).color(from_dx, from_dy)
  claim site.view(laid, x, y).reaches(dx, dy)
    == patch.view(from_x, from_y).reaches(from_dx, from_dy)

  cell_is_inside(site.column, site.map.columns, width)
  cell_is_inside(site.row, site.map.rows, height)
  own = spot_in(whole_frame(patch.image, :no_wrap), patch.left + from_x, patch.top + from_y)
  spot = site.spot(laid, x, y)
  picture.view_has_the_picks(patch.image, own, from_dx, from_dy)
  picture.view_has_the_picks(laid, spot, dx, dy)
  (near_x, near_y) = (own.column.pick(from_dx) - patch.left, own.row.pick(from_dy) - patch.top)
  prove color_at(patch.image, own.column.pick(from_dx), own.row.pick(from_dy))
    == site.near(near_x, near_y)
  prove spot.column.pick(dx)
    == wrapped(site.column * width + site.move.column(near_x, near_y, width - 1), laid.width)
  prove spot.row.pick(dy)
    == wrapped(site.row * height + site.move.row(near_x, near_y, height - 1), laid.height)
}

proof fn pixel_has_the_look(
  patch: Patch,
  look: Image,
  drawings: [Drawing],
  scale: Scale,
  site: Site,
  laid: Image,
  move: Orientation,
  x: Size,
  y: Size,
) {
  spec from_x = move.column(x, y, look.width - 1)
  spec from_y = move.row(x, y, look.height - 1)

  require site.is_sound(),
    site.move == move.undone(),
    patch.shows(site),
    is_laid(laid, site.map, site.tiles, site.tiling)
  require patch.has_look(look, drawings, scale, site.tiling), x < look.width, y < look.height

  claim is_outcome(
    drawings,
    site.view(laid, shrunk(x, scale), shrunk(y, scale)),
    place_of(scale, x, y),
    color_at(look, from_x, from_y),
  )

  prove look.width == scale.factor * site.tiling.width
    and look.height == scale.factor * site.tiling.height
  place_is_turned(scale, move, site.tiling.width, site.tiling.height, x, y, from_x, from_y)
  original = patch.view(shrunk(from_x, scale), shrunk(from_y, scale))
  copied = site.view(laid, shrunk(x, scale), shrunk(y, scale))
  prove every dx in -1..2 {
    every dy in -1..2 {
      copied.color(dx, dy) == original.color(move.column(dx, dy, 0), move.row(dx, dy, 0))
        and copied.reaches(dx, dy) == original.reaches(move.column(dx, dy, 0), move.row(dx, dy, 0))
    }
  } by {
    neighbor_is_in_the_patch(patch, site, laid, move, shrunk(x, scale), shrunk(y, scale), dx, dy)
  }

  view_is_turned(original, copied, move)
  view.outcome_turns_too(
    drawings,
    move,
    original,
    copied,
    place_of(scale, x, y),
    color_at(look, from_x, from_y),
  )
}

pub proof fn cell_has_the_look(
  patch: Patch,
  look: Image,
  drawings: [Drawing],
  scale: Scale,
  map: TileMap,
  tiles: Image,
  tiling: Tiling,
  at: Size,
) {
  require is_valid(map, tiling),
    patch.is_of(map, tiles, tiling, at),
    patch.has_look(look, drawings, scale, tiling)
  claim is_look(look, drawings, scale, map, tiles, tiling, at)

  site = site_of(map, tiles, tiling, at)
  prove every laid: Image {
    every y in 0..look.height {
      every x in 0..look.width {
        if is_laid(laid, map, tiles, tiling) {
          is_look_at(look, drawings, scale, map, laid, tiling, at, x, y)
        }
      }
    }
  } by {
    pixel_has_the_look(patch, look, drawings, scale, site, laid, map.cells[at].orientation, x, y)
  }
}
