// Enlarges small maps whose answers are written out, and bad ones. seams.tests tries random maps.

import enlarger {
  EnlargedMaps, Image, InvalidMap, MapCell, Orientation, RuleSet, Scale, TileMap, UnevenSheet,
  lay_map,
}
import ./sample_rules { corner }
import ./samples { cut, picture, tile_map }

const two_tiles = "0010 0001"
const diagonal = "1 0 / 0 1"

fn enlarged(sheet: Str, maps: [TileMap], scale: Scale = :double) -> EnlargedMaps {
  RuleSet.default(scale).enlarge_maps(picture(sheet), 2, 2, maps)
}

fn tile(new: EnlargedMaps, number: Int, side: Int = 4) -> Image {
  across = new.sheet.width / side
  cut(new.sheet, (number % across) * side, (number / across) * side, side, side)
}

test "a line is smoothed where it crosses into another tile" {
  new = enlarged(two_tiles, [tile_map(diagonal)])
  expect new.maps == [tile_map("2 3 / 4 2")]
  expect new.sources == [0, 1, 1, 0, 0]
  expect (new.sheet.width, new.sheet.height) == (8, 12)
  expect tile(new, 0) == picture("0000 0000 0000 0000")
  expect tile(new, 1) == picture("1100 1100 0011 0011")
  expect tile(new, 2) == picture("1100 1110 0111 0011")
  expect tile(new, 3) == picture("0000 0000 0000 1000")
  expect tile(new, 4) == picture("0001 0000 0000 0000")
  expect tile(new, 5) == tile(new, 4)
}

test "tripling can tell apart cells that doubling doesn't" {
  new = enlarged(two_tiles, [tile_map(diagonal)], :triple)
  expect new.maps == [tile_map("2 3 / 4 5")]
  expect new.sources == [0, 1, 1, 0, 0, 1]
  expect tile(new, 2, 6) == picture("111000 111100 111100 011111 000111 000111")
}

test "added tiles are shared among maps and orientations" {
  first = enlarged(two_tiles, [tile_map(diagonal)])
  new = enlarged(two_tiles, [tile_map(diagonal), tile_map("0 1m / 1m 0")])
  expect new.maps == [tile_map("2 3 / 4 2"), tile_map("5 2m / 2m 6")]
  expect new.sources == [0, 1, 1, 0, 0, 0, 0]
  for number in 0..5 { expect tile(new, number) == tile(first, number) }
  expect tile(new, 5) == picture("0000 0000 0000 0001")
  expect tile(new, 6) == picture("1000 0000 0000 0000")
}

test "cells that are turned opposite ways can share an added tile" {
  (first, second, laid) = each(
    (Orientation.turned_left, Orientation.turned_right, "1101 1011"),
    (Orientation.mirrored_turned_left, Orientation.mirrored_turned_right, "1011 1101"),
  )
  cells = [first, second].map(orientation => MapCell { tile: 0, orientation })
  map = TileMap { columns: 2, rows: 1, cells }
  expect lay_map(picture("11 01"), 2, 2, map) == picture(laid)
  expect enlarged("11 01", [map]) == EnlargedMaps {
    sheet: picture("1111 1111 0011 0011 1111 1111 0111 0001"),
    maps: [TileMap { ..map, cells: cells.map(cell => MapCell { ..cell, tile: 1 }) }],
    sources: [0, 0],
  }
}

test "a spare slot counts as a tile when its sheet is enlarged again" {
  first = enlarged(two_tiles, [tile_map(diagonal)])
  expect (first.sources.size, first.sheet.width, first.sheet.height) == (5, 8, 12)

  again = RuleSet.default(:double).enlarge_maps(first.sheet, 4, 4, [tile_map("5")])
  expect again.maps == [tile_map("5")]
  expect again.sources == [0, 1, 2, 3, 4, 5]
  expect (again.sheet.width, again.sheet.height) == (16, 24)
}

test "a map's wrap applies to its outer edges" {
  new = enlarged(two_tiles, [tile_map(diagonal, :both)])
  expect new.maps == [tile_map("2 3 / 3 2", :both)]
  expect (new.sheet.width, new.sheet.height) == (8, 8)
  expect tile(new, 2) == picture("1100 1110 0111 0011")
  expect tile(new, 3) == picture("0001 0000 0000 1000")
}

test "nothing is added when every cell looks like its tile alone" {
  maps = each(List<Text>(), ["1", "0 0 / 0 0"]).map(text => tile_map(text))
  sheet = picture("00001100 00001100 00000011 00000011")
  expect enlarged(two_tiles, maps) == EnlargedMaps { sheet, maps, sources: [0, 1] }
}

test "different source tiles never share, even if they look alike" {
  new = enlarged("001000 000100", [tile_map("1 2 / 2 1"), tile_map(diagonal)])
  expect new.maps == [tile_map("3 4 / 5 3"), tile_map("3 6 / 7 3")]
  expect new.sources == [0, 1, 2, 1, 2, 2, 0, 0]
  expect (new.sheet.width, new.sheet.height) == (12, 12)
  expect tile(new, 6) == tile(new, 4) and tile(new, 7) == tile(new, 5)
}

test "lone pixels are judged in the laid map" {
  rules = RuleSet.new(:double, [corner])
  new = rules.enlarge_maps(picture("0110 0000"), 2, 2, [tile_map("0 1"), tile_map("0")])
  expect new.maps == [tile_map("2 3"), tile_map("0")]
  expect tile(new, 0) == picture("0011 0011 0000 0000")
  expect tile(new, 2) == picture("0011 0001 0000 0000")
  expect tile(new, 3) == picture("1100 1000 0000 0000")
}

test "tiles have to fill the sheet, with or without maps" {
  maps = each(List<TileMap>(), [tile_map("9")])
  expect RuleSet.default(:double).enlarge_maps(picture(two_tiles), 3, 2, maps) fails UnevenSheet {
    width: 4,
    height: 2,
    sprite_width: 3,
    sprite_height: 2,
  }
}

test "the first bad map is blamed, whatever is wrong with later ones" {
  empty = TileMap { columns: 0, rows: 1, cells: [] }
  short = TileMap { ..tile_map("0 0 0"), columns: 2, rows: 2 }
  expect enlarged(two_tiles, [empty]) fails InvalidMap { map: 0, mistake: :too_small(0, 1) }
  expect enlarged(two_tiles, [short, empty]) fails InvalidMap {
    map: 0,
    mistake: :wrong_cell_count(2, 2, 3),
  }

  expect enlarged(two_tiles, [tile_map("1"), tile_map("0 1 / 2 -1"), empty]) fails InvalidMap {
    map: 1,
    mistake: :missing_tile(0, 1, 2),
  }
}

test "a tile that isn't square can be mirrored or turned twice, but not turned right" {
  (rules, sheet) = (RuleSet.default(:double), picture(two_tiles))
  orientation = each(Orientation.mirrored, :turned_twice)
  map = TileMap { columns: 1, rows: 1, cells: [MapCell { tile: 2, orientation }] }
  expect rules.enlarge_maps(sheet, 1, 2, [map]).maps == [map]

  turned = TileMap { ..map, cells: [MapCell { tile: 2, orientation: :turned_right }] }
  expect rules.enlarge_maps(sheet, 1, 2, [turned]) fails InvalidMap {
    map: 0,
    mistake: :quarter_turn(0, 0),
  }
}
