// Checks how each error is worded, which no claim covers.

import enlarger { Frame, Image, MapCell, Rule, RuleSet, TileMap }
import ./sample_rules { corner }
import ./samples { picture, tile_map }

fn message_of<E: Shown>(call: fn() fails E) -> Text? {
  call() catch error { return "{error}" }
  none
}

test "a wrong size is described" {
  expect message_of(() => { _ = Image.new(2, 3, [1]) })
    == "can't make an image of 2 by 3 from 1 pixels"
}

test "an uneven sheet is described" {
  expect message_of(() => {
    _ = RuleSet.default(:double).enlarge_sheet(picture("1234 5678"), 3, 1)
  }) == "a sheet of 4 by 2 doesn't divide into sprites of 3 by 1"
}

test "every call describes an uneven sheet in the same words" {
  (rules, sheet, map) = (RuleSet.default(:double), picture("0010 0001"), tile_map("0"))
  message = "a sheet of 4 by 2 doesn't divide into sprites of 2 by 0"
  expect message_of(() => { _ = rules.enlarge_sheet(sheet, 2, 0) }) == message
  expect message_of(() => { _ = enlarger.lay_map(sheet, 2, 0, map) }) == message
  expect message_of(() => { _ = rules.enlarge_maps(sheet, 2, 0, [map]) }) == message
}

test "a bad frame is described" {
  (rules, atlas) = (RuleSet.default(:double), picture("1234 5678"))
  frame = Frame { x: 1, y: 0, width: 3, height: 2 }
  expect message_of(() => { _ = rules.enlarge_atlas(atlas, [Frame { ..frame, x: 4 }]) })
    == "the frame of 3 by 2 at (4, 0) isn't inside the image"
  expect message_of(() => {
    _ = rules.enlarge_atlas(atlas, [Frame { ..frame, x: 0 }, frame])
  }) == "the frame of 3 by 2 at (1, 0) overlaps an earlier one"
}

test "an empty frame is refused if it's beyond the image" {
  first = Frame { x: 0, y: 0, width: 3, height: 3 }
  empty = Frame { x: 8, y: 3, width: 0, height: 0 }
  frames = [first, Frame { ..first, x: 4, wrap: :vertical }, first, empty]
  expect message_of(() => {
    _ = RuleSet.default(:double).enlarge_atlas(picture("0107010 1117111 1107110"), frames, 0)
  }) == "the frame of 0 by 0 at (8, 3) isn't inside the image"
}

test "the first badly drawn rule is named, with its mistake" {
  (pattern, paint, reason) = each(
    (".a. aoA", "a. ..", "its pattern isn't three rows of three marks"),
    (
      ".a. aoA .A.",
      "a.",
      "its paint isn't two rows of two for doubling, or three of three for tripling",
    ),
    (".a. aoB .A.", "a. ..", "'B' isn't a dot, a small letter or the capital of one in use"),
    (".a. aoA .A.", "o. ..", "it paints no neighbor's color"),
  )
  rules = [
    corner,
    Rule { name: "bad", pattern, paint },
    Rule { name: "blank", pattern: "", paint: "" },
  ]
  expect message_of(() => { _ = RuleSet.new(:double, rules) }) == "rule \"bad\": {reason}"
}

test "a bad map is described" {
  turned = [MapCell { tile: 0 }, MapCell { tile: 3, orientation: :turned_left }]
  (map, message) = each(
    (TileMap { columns: 0, rows: 2, cells: [] }, "0 by 2 is less than one column or row"),
    (TileMap { ..tile_map("0 0 0"), columns: 2 }, "2 by 1 doesn't make 3 cells"),
    (tile_map("0 1 2 / 3 0 4"), "column 2, row 1 names tile 4, which the sheet lacks"),
    (
      TileMap { columns: 2, rows: 1, cells: turned },
      "column 1, row 0 gives a quarter turn to a tile that isn't square",
    ),
  )
  sheet = picture("1234 5678")
  expect message_of(() => { _ = enlarger.lay_map(sheet, 1, 2, map) }) == "the map: {message}"
  expect message_of(() => {
    _ = RuleSet.default(:double).enlarge_maps(sheet, 1, 2, [tile_map("0"), map])
  }) == "map 1: {message}"
}
