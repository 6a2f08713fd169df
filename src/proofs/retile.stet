// What's true of the new tiles as they're gathered.

part of retile

// The drawings came in a List, so a claim about every List covers them.
pub spec fn Job.is_sound(self) -> Bool {
  @rules.follow(@drawings, @scale) and @drawings.size <= 1 << 48
}

spec fn Job.suits(self, look: Image) -> Bool {
  look.width == @scale.factor * @tiling.width and look.height == @scale.factor * @tiling.height
}

spec fn Catalog.list(self) -> [Tile] { @tiles.keys() }

spec fn Catalog.is_sound(self, job: Job) -> Bool {
  job.is_sound() and every around, number in @recent { is_tile_for(around, number, @list(), job) }
}

spec fn is_tile_for(around: Patch, number: Int, tiles: [Tile], job: Job) -> Bool {
  0 <= number < tiles.size
    and tiles[number].source == around.tile
    and around.has_look(tiles[number].look, job.drawings, job.scale, job.tiling)
}

spec fn has_old_tiles(tiles: [Tile], job: Job) -> Bool {
  job.old_count() <= tiles.size
    and every n in 0..job.old_count() { tiles[n].source == n and is_alone(tiles[n].look, job, n) }
}

// The new cell has the old one's orientation, and a tile with its source and its look.
spec fn stands_for(cell: MapCell, map: TileMap, at: Int, tiles: [Tile], job: Job) -> Bool {
  0 <= at < map.cells.size
    and 0 <= cell.tile < tiles.size
    and cell.orientation == map.cells[at].orientation
    and tiles[cell.tile].source == map.cells[at].tile
    and is_look(tiles[cell.tile].look, job.drawings, job.scale, map, job.sheet, job.tiling, at)
}

spec fn is_renumbered(new: TileMap, map: TileMap, tiles: [Tile], job: Job) -> Bool {
  opaque
  new.columns == map.columns
    and new.rows == map.rows
    and new.wrap == map.wrap
    and new.cells.size == map.cells.size
    and every at, cell in new.cells { stands_for(cell, map, at, tiles, job) }
}

proof fn more_tiles_change_nothing(
  new: TileMap,
  map: TileMap,
  tiles: [Tile],
  more: [Tile],
  job: Job,
) {
  require is_renumbered(new, map, tiles, job), tiles.is_prefix_of(more)
  claim is_renumbered(new, map, more, job)
}

// Any spare slots repeat the last tile.
spec fn has_tiles(large: Image, new_tiling: Tiling, tiles: [Tile]) -> Bool {
  tiles.size >= 1
    and new_tiling.fits(large)
    and every at in 0..new_tiling.columns * new_tiling.rows {
      new_tiling.shows(large, at, tiles[min(at, tiles.size - 1)].look)
    }
}

spec fn is_made_of(
  new: EnlargedMaps,
  tiles: [Tile],
  new_tiling: Tiling,
  job: Job,
  maps: [TileMap],
) -> Bool {
  new.sources.size == tiles.size
    and (every n, tile in tiles { new.sources[n] == tile.source })
    and job.divides(new_tiling, tiles.size)
    and has_tiles(new.sheet, new_tiling, tiles)
    and has_old_tiles(tiles, job)
    and new.maps.size == maps.size
    and (every n, map in maps { is_renumbered(new.maps[n], map, tiles, job) })
    and (every tile in job.old_count()..tiles.size { is_used(tile, new.maps) })
    and every later in 0..tiles.size {
      every earlier in 0..later { tiles[earlier] != tiles[later] }
    }
}
