// Enlarges maps into a new sheet and new maps, by adding a tile for each new look of an old one.

import ./axis { Axis }
import ./grid { Scale }
import ./image { Image }
import ./patch { Patch }
import ./sheet { Rules }
import ./tile_map { MapCell, TileMap }
import ./tiling { Tiling }

// `sources` has the old tile that each new one came from, so its size is the count of new tiles.
pub data EnlargedMaps { sheet: Image, maps: List<TileMap>, sources: List<Int> }

data Tile { source: Size, look: Image }

// The new tiles so far. A tile's number is its position.
type Catalog { tiles: Set<Tile> }

pub fn enlarge(
  rules: Rules,
  scale: Scale,
  tiles: Image,
  tiling: Tiling,
  maps: [TileMap],
) -> EnlargedMaps {
  var catalog = Catalog.of_sheet(rules, scale, tiles, tiling)
  var new_maps = List<TileMap>()
  for map in maps {
    new_maps.push(renumber(edit catalog, rules, scale, tiles, tiling, map))
  }

  EnlargedMaps {
    sheet: catalog.sheet(scale, tiling),
    maps: new_maps,
    sources: catalog.tiles.map(tile => Int(tile.source)),
  }
}

fn renumber(
  edit catalog: Catalog,
  rules: Rules,
  scale: Scale,
  tiles: Image,
  tiling: Tiling,
  map: TileMap,
) -> TileMap {
  var cells = List<MapCell>()
  cells.reserve_exact(map.cells.size)
  for at, cell in map.cells {
    around = Patch.of_cell(map, tiles, tiling, at)
    tile = catalog.number(Tile { source: around.tile, look: around.look(rules, scale, tiling) })
    cells.push(MapCell { tile, orientation: cell.orientation })
  }

  TileMap { columns: map.columns, rows: map.rows, cells, wrap: map.wrap }
}

// Begins with each old tile, enlarged alone.
fn Catalog.of_sheet(rules: Rules, scale: Scale, tiles: Image, tiling: Tiling) -> Catalog {
  var catalog = Catalog { tiles: Set() }
  for source in 0..tiling.count() {
    look = sheet.enlarge_one(rules, scale, tiling.crop(tiles, source), :no_wrap)
    _ = catalog.number(Tile { source, look })
  }

  catalog
}

// Adds the tile if it's new.
fn Catalog.number(edit self, take tile: Tile) -> Size {
  if @tiles.position(tile) is some(number) { return number }
  @tiles.put(tile)
  @tiles.size - 1
}

fn Catalog.sheet(self, scale: Scale, tiling: Tiling) -> Image {
  places = Tiling {
    width: scale.factor * tiling.width,
    height: scale.factor * tiling.height,
    columns: tiling.columns,
    rows: @tiles.size.ceil_div(tiling.columns),
  }

  var large = places.blank()
  for at in 0..places.count() {
    places.paste(edit large, at, @tiles.key_at(min(at, @tiles.size - 1)).look)
  }

  large
}
