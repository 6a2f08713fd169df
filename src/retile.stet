// Enlarges maps into a new sheet and new maps, by adding a tile for each new look of an old one.

import ./axis { Axis }
import ./grid { Scale }
import ./image { Image }
import ./patch { Patch }
import ./sheet { Rules }
import ./tile_map { MapCell, TileMap, is_valid }
import ./tiling { Tiling }

// `sources` has the old tile that each new one came from, so its size is the count of new tiles.
pub data EnlargedMaps { sheet: Image, maps: List<TileMap>, sources: List<Int> }

data Tile { source: Size, look: Image }

// The new tiles so far. A tile's number is its position. Most cells of a level repeat an earlier
// one's patch, and `recent` saves enlarging those again.
type Catalog { tiles: Set<Tile>, recent: Map<Patch, Size> }

// A map may have a different patch in every cell, and keeping them all would take more memory than
// laying it. So they're forgotten at about this size, counting each one's pixels and its entry.
const recent_bytes = 1 << 23
const entry_bytes = 128

pub fn enlarge(
  rules: Rules,
  scale: Scale,
  tiles: Image,
  tiling: Tiling,
  maps: [TileMap],
) -> EnlargedMaps {
  proved require every map in maps { is_valid(map, tiling) }

  var catalog = Catalog.of_sheet(rules, scale, tiles, tiling)
  var new_maps = List<TileMap>()
  for map in maps {
    new_maps.push(renumber(edit catalog, rules, scale, tiles, tiling, map))
  }

  EnlargedMaps {
    sheet: catalog.sheet(scale, tiling),
    maps: new_maps,
    sources: catalog.tiles.map(tile => Int(tile.source)),
  }
}

fn renumber(
  edit catalog: Catalog,
  rules: Rules,
  scale: Scale,
  tiles: Image,
  tiling: Tiling,
  map: TileMap,
) -> TileMap {
  proved require is_valid(map, tiling)

  var cells = List<MapCell>()
  cells.reserve_exact(map.cells.size)
  for at, cell in map.cells {
    tile = catalog.number_for(Patch.of_cell(map, tiles, tiling, at), rules, scale, tiling)
    cells.push(MapCell { tile, orientation: cell.orientation })
  }

  TileMap { columns: map.columns, rows: map.rows, cells, wrap: map.wrap }
}

// Begins with each old tile, enlarged alone.
fn Catalog.of_sheet(rules: Rules, scale: Scale, tiles: Image, tiling: Tiling) -> Catalog {
  var catalog = Catalog { tiles: Set(), recent: Map() }
  for source in 0..tiling.count() {
    look = sheet.enlarge_one(rules, scale, tiling.crop(tiles, source), :no_wrap)
    _ = catalog.number(Tile { source, look })
  }

  catalog
}

fn Catalog.number_for(
  edit self,
  take around: Patch,
  rules: Rules,
  scale: Scale,
  tiling: Tiling,
) -> Size {
  if @recent.get(around) is some(number) { return number }
  number = @number(Tile { source: around.tile, look: around.look(rules, scale, tiling) })
  if @recent.size >= recent_bytes / (around.image.pixels.size + entry_bytes) { @recent.clear() }
  @recent.put(around, number)
  number
}

// Adds the tile if it's new.
fn Catalog.number(edit self, take tile: Tile) -> Size {
  if @tiles.position(tile) is some(number) { return number }
  @tiles.put(tile)
  @tiles.size - 1
}

fn Catalog.sheet(self, scale: Scale, tiling: Tiling) -> Image {
  places = Tiling {
    width: scale.factor * tiling.width,
    height: scale.factor * tiling.height,
    columns: tiling.columns,
    rows: @tiles.size.ceil_div(tiling.columns),
  }

  var large = places.blank()
  for at in 0..places.count() {
    places.paste(edit large, at, @tiles.key_at(min(at, @tiles.size - 1)).look)
  }

  large
}
