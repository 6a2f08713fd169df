import random
import ./defaults
import ./tile_map
import ../tests/samples { noise, random_map }

test "patches are forgotten when there are too many, and the map still has no seams" {
  var rng = random.new(1)
  tiling = Tiling { width: 100, height: 100, columns: 4, rows: 1 }
  tiles = noise(edit rng, 400, 100)
  map = TileMap { ..random_map(edit rng, 30, 30, 4, true), wrap: :both }
  patches = Set.of(List.filled_by(900, at => Patch.of_cell(map, tiles, tiling, at)))
  expect patches.keys().sum(around => around.image.pixels.size) > recent_bytes

  rules = Rules.defaults
  job = Job {
    rules,
    drawings: proof_only(defaults.drawings(:double)),
    scale: :double,
    sheet: tiles,
    tiling,
  }

  var catalog = Catalog.of_old_tiles(job)
  new_map = catalog.renumber(job, map)
  expect catalog.recent.keys().sum(around => around.image.pixels.size) <= recent_bytes

  new_tiling = job.tiling_for(catalog.tiles.size)
  expect tile_map.lay(new_map, catalog.sheet(new_tiling), new_tiling)
    == sheet.enlarge_one(:defaults, :double, tile_map.lay(map, tiles, tiling), :both)
}
