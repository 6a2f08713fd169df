// What `enlarge_maps` returns, and what it promises of that, in terms of just the sheets and maps.

part of retile

// `sources` has the old tile that each new one came from, so its size is the count of new tiles.
pub data EnlargedMaps { sheet: Image, maps: List<TileMap>, sources: List<Int> }

pub spec fn is_answer(new: EnlargedMaps, job: Job, maps: [TileMap]) -> Bool {
  any new_tiling: Tiling { is_answer_in(new_tiling, new, job, maps) }
}

pub spec fn is_answer_in(new_tiling: Tiling, new: EnlargedMaps, job: Job, maps: [TileMap]) -> Bool {
  job.divides(new_tiling, new.sources.size)
    and new_tiling.fits(new.sheet)
    and begins_with_old_tiles(new, new_tiling, job)
    and ends_with_repeats(new, new_tiling)
    and has_no_needless_tile(new, new_tiling, job)
    and new.maps.size == maps.size
    and every n, map in maps {
      keeps_the_cells(new.maps[n], map, new.sources)
        and has_no_seams(new.maps[n], new.sheet, new_tiling, map, job)
    }
}

spec fn Job.old_count(self) -> Int { @tiling.columns * @tiling.rows }

// The new sheet is as many tiles across as the old one, and has as few rows as it needs.
pub spec fn Job.divides(self, new_tiling: Tiling, count: Int) -> Bool {
  new_tiling.width == @scale.factor * @tiling.width
    and new_tiling.height == @scale.factor * @tiling.height
    and new_tiling.columns == @tiling.columns
    and new_tiling.wrap is :no_wrap
    and (new_tiling.rows - 1) * new_tiling.columns < count <= new_tiling.rows * new_tiling.columns
}

spec fn begins_with_old_tiles(new: EnlargedMaps, new_tiling: Tiling, job: Job) -> Bool {
  opaque
  job.old_count() <= new.sources.size and every n in 0..job.old_count() {
    new.sources[n] == n and any look: Image {
      new_tiling.shows(new.sheet, n, look) and is_alone(look, job, n)
    }
  }
}

// `look` is that old tile, enlarged alone with no wrap.
spec fn is_alone(look: Image, job: Job, source: Int) -> Bool {
  opaque
  any sprite: Image {
    job.tiling.shows(job.sheet, source, sprite)
      and has_scale(look, job.scale, sprite)
      and has_sprite(look, job.drawings, job.scale, sprite, whole_frame(sprite, :no_wrap), none)
  }
}

// Any spare slots in the last row repeat the last tile.
spec fn ends_with_repeats(new: EnlargedMaps, new_tiling: Tiling) -> Bool {
  opaque
  every spare in new.sources.size..new_tiling.columns * new_tiling.rows {
    look_alike(new.sheet, new_tiling, new.sources.size - 1, spare)
  }
}

// Each added tile is used by some cell, and no two tiles with the same source look the same.
spec fn has_no_needless_tile(new: EnlargedMaps, new_tiling: Tiling, job: Job) -> Bool {
  opaque
  (every tile in job.old_count()..new.sources.size { is_used(tile, new.maps) })
    and every later in 0..new.sources.size {
      every earlier in 0..later {
        new.sources[earlier] != new.sources[later]
          or not look_alike(new.sheet, new_tiling, earlier, later)
      }
    }
}

spec fn is_used(tile: Int, maps: [TileMap]) -> Bool {
  any map in maps {
    any cell in map.cells { cell.tile == tile }
  }
}

spec fn look_alike(large: Image, new_tiling: Tiling, one: Int, other: Int) -> Bool {
  every y in 0..new_tiling.height {
    every x in 0..new_tiling.width {
      new_tiling.color(large, one, x, y) == new_tiling.color(large, other, x, y)
    }
  }
}

// The map has its old size and wrap. Each cell has its old orientation, and a tile whose source is
// its old one, so a game's collision data still fits.
pub spec fn keeps_the_cells(new: TileMap, map: TileMap, sources: [Int]) -> Bool {
  new.columns == map.columns
    and new.rows == map.rows
    and new.wrap == map.wrap
    and new.cells.size == map.cells.size
    and every at, cell in new.cells {
      cell.orientation == map.cells[at].orientation and sources.get(cell.tile) == map.cells[at].tile
    }
}

// The new map, once it's laid, is just what the rules make of the old one's picture.
pub spec fn has_no_seams(
  new: TileMap,
  new_sheet: Image,
  new_tiling: Tiling,
  map: TileMap,
  job: Job,
) -> Bool {
  opaque
  every laid: Image {
    every large: Image {
      if is_laid(laid, map, job.sheet, job.tiling) and is_laid(large, new, new_sheet, new_tiling) {
        has_sprite(large, job.drawings, job.scale, laid, whole_frame(laid, map.wrap), none)
      }
    }
  }
}
