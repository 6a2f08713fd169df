// Why the promise about a new sheet and new maps follows from the tiles that they're made of.

part of retile

proof fn tiles_make_the_answer(
  new: EnlargedMaps,
  tiles: [Tile],
  new_tiling: Tiling,
  job: Job,
  maps: [TileMap],
) {
  require is_made_of(new, tiles, new_tiling, job, maps),
    every map in maps { is_valid(map, job.tiling) }
  claim is_answer_in(new_tiling, new, job, maps)

  prove every n, tile in tiles { new_tiling.shows(new.sheet, n, tile.look) }
  prove ends_with_repeats(new, new_tiling)
  prove every later in 0..tiles.size {
    every earlier in 0..later {
      if look_alike(new.sheet, new_tiling, earlier, later) {
        tiles[earlier].look == tiles[later].look
      }
    }
  } by {
    image.same_colors_are_equal(tiles[earlier].look, tiles[later].look)
  }

  prove every n, map in maps {
    keeps_the_cells(new.maps[n], map, new.sources)
      and has_no_seams(new.maps[n], new.sheet, new_tiling, map, job)
  } by {
    looks_leave_no_seams(new.maps[n], new.sheet, new_tiling, map, tiles, job)
  }
}

proof fn looks_leave_no_seams(
  new: TileMap,
  new_sheet: Image,
  new_tiling: Tiling,
  map: TileMap,
  tiles: [Tile],
  job: Job,
) {
  require is_valid(map, job.tiling),
    is_renumbered(new, map, tiles, job),
    job.divides(new_tiling, tiles.size)
  require every n, tile in tiles { new_tiling.shows(new_sheet, n, tile.look) }
  claim has_no_seams(new, new_sheet, new_tiling, map, job)

  prove every laid: Image {
    every large: Image {
      if is_laid(laid, map, job.sheet, job.tiling) and is_laid(large, new, new_sheet, new_tiling) {
        has_sprite(large, job.drawings, job.scale, laid, whole_frame(laid, map.wrap), none)
      }
    }
  } by {
    prove every y in 0..large.height {
      every x in 0..large.width { is_right_at(large, laid, map.wrap, job, x, y) }
    } by {
      pixel_has_no_seam(new, new_sheet, new_tiling, map, tiles, job, laid, large, x, y)
    }
  }
}

spec fn is_right_at(large: Image, laid: Image, wrap: Wrap, job: Job, x: Size, y: Size) -> Bool {
  spot = spot_in(whole_frame(laid, wrap), shrunk(x, job.scale), shrunk(y, job.scale))
  picture.is_right(job.drawings, job.scale, laid, spot, x, y, color_at(large, x, y), none)
}

// Along one axis, a large pixel is in the same cell as its source, and has the same place counted
// from there.
proof fn scaling_keeps_the_cell(scale: Scale, length: Int, large: Int, at: Size) {
  require length >= 1, large == scale.factor * length
  claim (at / large) * length + shrunk(at % large, scale) == shrunk(at, scale)
  claim (at % large) % scale.factor == at % scale.factor
}

proof fn pixel_has_no_seam(
  new: TileMap,
  new_sheet: Image,
  new_tiling: Tiling,
  map: TileMap,
  tiles: [Tile],
  job: Job,
  laid: Image,
  large: Image,
  x: Size,
  y: Size,
) {
  require is_valid(map, job.tiling),
    is_renumbered(new, map, tiles, job),
    job.divides(new_tiling, tiles.size)
  require every n, tile in tiles { new_tiling.shows(new_sheet, n, tile.look) }
  require is_laid(laid, map, job.sheet, job.tiling), is_laid(large, new, new_sheet, new_tiling)
  require x < large.width, y < large.height
  claim is_right_at(large, laid, map.wrap, job, x, y)

  (column, row) = (x / new_tiling.width, y / new_tiling.height)
  (cell_x, cell_y) = (x % new_tiling.width, y % new_tiling.height)
  arithmetic.row_in_strip(row, column, map.columns, map.rows)
  at = row * map.columns + column
  cell = new.cells[at]
  prove stands_for(cell, map, at, tiles, job)
  look = tiles[cell.tile].look
  move = cell.orientation
  (from_x, from_y) =
    (move.column(cell_x, cell_y, look.width - 1), move.row(cell_x, cell_y, look.height - 1))
  prove tile_map.can_lay(map.cells[at], job.tiling) and new_tiling.shows(new_sheet, cell.tile, look)
  prove 0 <= from_x < look.width and 0 <= from_y < look.height
  prove color_at(large, x, y) == tile_map.color_in_cell(cell, new_sheet, new_tiling, cell_x, cell_y)
  prove patch.is_look_at(look, job.drawings, job.scale, map, laid, job.tiling, at, cell_x, cell_y)
  scaling_keeps_the_cell(job.scale, job.tiling.width, new_tiling.width, x)
  scaling_keeps_the_cell(job.scale, job.tiling.height, new_tiling.height, y)
}

pub proof fn new_map_can_be_laid(
  new: EnlargedMaps,
  new_tiling: Tiling,
  job: Job,
  maps: [TileMap],
  n: Size,
) {
  require is_answer(new, job, maps), job.divides(new_tiling, new.sources.size)
  require n < maps.size, is_valid(maps[n], job.tiling)
  claim is_answer_in(new_tiling, new, job, maps) and is_valid(new.maps[n], new_tiling)
}
