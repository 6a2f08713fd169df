// Enlarges maps into a new sheet and new maps, by adding a tile for each new look of an old one.

import ./arithmetic
import ./axis { Wrap }
import ./drawing { Drawing }
import ./frame { whole_frame }
import ./grid { Scale }
import ./image { Image, color_at }
import ./patch { Patch, is_look }
import ./picture { has_scale, has_sprite, shrunk, spot_in }
import ./sheet { Rules }
import ./tile_map { MapCell, TileMap, is_laid, is_valid }
import ./tiling { Tiling }

part enlarged_maps, proofs/enlarged_maps, proofs/retile

data Tile { source: Size, look: Image }

// What's the same for every map of one call.
pub data Job {
  rules: read Rules,
  drawings: ProofOnly<List<Drawing>>,
  scale: Scale,
  sheet: read Image,
  tiling: Tiling,
}

// The new tiles so far. A tile's number is its position. Most cells of a level repeat an earlier
// one's patch, and `recent` saves enlarging those again.
type Catalog { tiles: Set<Tile>, recent: Map<Patch, Size> }

// A map may have a different patch in every cell, and keeping them all would take more memory than
// laying it. So they're forgotten at about this size, counting each one's pixels and its entry.
const recent_bytes = 1 << 23
const entry_bytes = 128

pub fn enlarge(job: Job, maps: [TileMap]) -> EnlargedMaps {
  proved require job.is_sound()
  proved require every map in maps { is_valid(map, job.tiling) }
  claim is_answer(result, job, maps)

  var catalog = Catalog.of_old_tiles(job)
  var new_maps = List<TileMap>()
  for n, map in maps {
    invariant catalog.is_sound(job) and new_maps.size == n
    invariant has_old_tiles(catalog.list(), job)
    invariant every done in 0..n {
      is_renumbered(new_maps[done], maps[done], catalog.list(), job)
    }

    invariant every tile in job.old_count()..catalog.tiles.size { is_used(tile, new_maps) }

    spec before = catalog.list()
    spec maps_before = new_maps
    new_maps.push(catalog.renumber(job, map))
    prove every done in 0..n {
      is_renumbered(new_maps[done], maps[done], catalog.list(), job)
    } by {
      more_tiles_change_nothing(maps_before[done], maps[done], before, catalog.list(), job)
    }
  }

  sources = List.filled_by(catalog.tiles.size, n => Int(catalog.tiles.key_at(n).source))
  new_tiling = job.tiling_for(catalog.tiles.size)
  new = EnlargedMaps { sheet: catalog.sheet(new_tiling), maps: new_maps, sources }
  proof tiles_make_the_answer(new, catalog.list(), new_tiling, job, maps)
  new
}

// Each is enlarged alone.
fn Catalog.of_old_tiles(job: Job) -> Catalog {
  proved require job.is_sound()
  claim result.is_sound(job)
    and result.tiles.size == job.old_count()
    and has_old_tiles(result.list(), job)

  var catalog = Catalog { tiles: Set(), recent: Map() }
  for source in 0..job.tiling.count() {
    invariant catalog.tiles.size == source and catalog.recent.size == 0
    invariant every n, tile in catalog.list() {
      tile.source == n and is_alone(tile.look, job, n) and job.suits(tile.look)
    }

    sprite = job.tiling.crop(job.sheet, source)
    look = sheet.enlarge_one(job.rules, job.scale, sprite, :no_wrap)
    catalog.tiles.put(Tile { source, look })
  }

  catalog
}

fn Catalog.renumber(edit self, job: Job, map: TileMap) -> TileMap {
  proved require @is_sound(job), is_valid(map, job.tiling)
  claim @is_sound(job) and (old self).list().is_prefix_of(@list())
  claim is_renumbered(result, map, @list(), job)
  claim every tile in old @tiles.size..@tiles.size {
    any cell in result.cells { cell.tile == tile }
  }

  var cells = List<MapCell>()
  cells.reserve_exact(map.cells.size)
  for at, cell in map.cells {
    invariant @is_sound(job) and (old self).list().is_prefix_of(@list()) and cells.size == at

    // Tiles are only ever added, so earlier cells stay right, and each is added for a cell.
    invariant every done in 0..at { stands_for(cells[done], map, done, @list(), job) }
    invariant every tile in old @tiles.size..@tiles.size {
      any done in cells { done.tile == tile }
    }

    around = Patch.of_cell(map, job.sheet, job.tiling, at)
    spec seen = around
    tile = @number_for(job, around)
    proof patch.cell_has_the_look(
      seen,
      @list()[tile].look,
      job.drawings,
      job.scale,
      map,
      job.sheet,
      job.tiling,
      at,
    )
    cells.push(MapCell { tile, orientation: cell.orientation })
  }

  TileMap { columns: map.columns, rows: map.rows, cells, wrap: map.wrap }
}

fn Catalog.number_for(edit self, job: Job, take around: Patch) -> Size {
  proved require @is_sound(job)
  claim @is_sound(job) and is_tile_for(old around, result, @list(), job)
  claim (old self).list().is_prefix_of(@list())
  claim @tiles.size == old @tiles.size
    or (@tiles.size == old @tiles.size + 1 and result == old @tiles.size)

  if @recent.get(around) is some(number) { return number }
  number =
    @number(Tile { source: around.tile, look: around.look(job.rules, job.scale, job.tiling) })
  if @recent.size >= recent_bytes / (around.image.pixels.size + entry_bytes) { @recent.clear() }
  @recent.put(around, number)
  number
}

// Adds the tile if it's new.
fn Catalog.number(edit self, take tile: Tile) -> Size {
  claim identical(@recent, old @recent) and @list().get(result) == old tile
  claim @list() == (old self).list()
    or (@list() == (old self).list() + [old tile] and result == old @tiles.size)

  if @tiles.position(tile) is some(number) { return number }
  @tiles.put(tile)
  @tiles.size - 1
}

fn Catalog.sheet(self, new_tiling: Tiling) -> Image {
  proved require @tiles.size >= 1
  claim has_tiles(result, new_tiling, @list())

  var large = new_tiling.blank()
  for at in 0..new_tiling.count() {
    invariant every done in 0..at {
      new_tiling.shows(large, done, @list()[min(done, @tiles.size - 1)].look)
    }

    new_tiling.paste(edit large, at, @tiles.key_at(min(at, @tiles.size - 1)).look)
  }

  large
}

// How a new sheet of this many tiles is divided.
fn Job.tiling_for(self, count: image.Length) -> Tiling {
  claim @divides(result, count)

  Tiling {
    width: @scale.factor * @tiling.width,
    height: @scale.factor * @tiling.height,
    columns: @tiling.columns,
    rows: count.ceil_div(@tiling.columns),
  }
}
