// A plain enlarger, which reads each rule's drawing afresh for every neighborhood. It's what the
// tests and scripts compare the package with, so it must share none of the package's logic.

import enlarger { EnlargedMaps, Frame, Image, Orientation, Rank, Rule, TileMap, Wrap }

// Where a position in a square of this side lands under the nth of the square's eight symmetries.
fn moved(at: Int, side: Int, n: Int) -> Int {
  var x = at % side, y = at / side
  if (n & 1) != 0 { x = side - 1 - x }
  if (n & 2) != 0 { y = side - 1 - y }
  if (n & 4) != 0 { x * side + y } else { y * side + x }
}

fn fits(pattern: [u8], colors: [u8]) -> Bool {
  for i, letter in pattern {
    if letter is not 'a'..='z' { continue }
    for j, other in pattern {
      if other is 'a'..='z' and (letter == other) != (colors[i] == colors[j]) { return false }
      if other == letter - 32 and colors[i] == colors[j] { return false }
    }
  }

  true
}

fn has_rank(color: u8, rank: Rank, own: u8) -> Bool {
  match rank {
    :any_number => true
    :higher => color > own
    :lower => color < own
  }
}

// Each position of the enlarged pixel that some rule paints, with the color that it paints there.
pub fn votes(rules: [Rule], factor: Int, around: [u8]) -> List<(Int, u8)> {
  var found = List<(Int, u8)>()
  for rule in rules {
    pattern = rule.pattern.bytes.filter(mark => not mark.is_space())
    paint = rule.paint.bytes.filter(mark => not mark.is_space())
    for n in 0..8 {
      colors = List.filled_by(9, at => around[moved(at, 3, n)])
      if not fits(pattern, colors) { continue }

      var painted = List<(Int, u8)>(), is_ranked = true
      for at, mark in paint {
        if mark == '.' { continue }
        color = colors[pattern.find(mark) else panic("the rule paints a letter of its pattern")]
        painted.push((moved(at, factor, n), color))
        if mark != pattern[4] and not has_rank(color, rule.rank, around[4]) { is_ranked = false }
      }

      if is_ranked { found.append(painted) }
    }
  }

  found
}

// The colors that rules see around a pixel, and those with each one from beyond the sprite's border
// changed to the pixel's own.
data Surroundings { seen: [u8; 9], in_sprite: [u8; 9] }

fn enlarged_pixel(rules: [Rule], factor: Int, around: Surroundings) -> List<u8> {
  own = around.seen[4]
  var block = List.filled(factor * factor, own)
  cast = votes(rules, factor, around.seen)
  for (at, color) in cast { block[at] = color }
  if cast.any(((at, color)) => block[at] != color) { panic("a conflict wasn't reported") }
  block.map(color => if around.in_sprite.has(color) { color } else { own })
}

fn brought_inside(at: Int, length: Int, wraps: Bool) -> Int {
  if wraps { at.floor_mod(length) } else { at.clamp(0, length - 1) }
}

// The colors around a pixel of a frame, or none if the pixel is lone.
fn neighborhood(image: Image, frame: Frame, x: Int, y: Int, background: u8?) -> Surroundings? {
  (across, down) = (frame.wrap is :horizontal | :both, frame.wrap is :vertical | :both)
  own = image.pixels[(frame.y + y) * image.width + frame.x + x]
  var seen = [own; 9], in_sprite = [own; 9], is_lone = true
  for cell in 0..9 {
    (far_x, far_y) = (x + cell % 3 - 1, y + cell / 3 - 1)
    near_x = brought_inside(far_x, frame.width, across)
    near_y = brought_inside(far_y, frame.height, down)
    nearest = image.pixels[(frame.y + near_y) * image.width + frame.x + near_x]
    is_real = (across or near_x == far_x) and (down or near_y == far_y)
    seen[cell] = if is_real { nearest } else { background else nearest }
    if is_real { in_sprite[cell] = nearest }
    if cell != 4 and is_real and nearest == own { is_lone = false }
    if not is_real and background == own { is_lone = false }
  }

  if is_lone { none } else { Surroundings { seen, in_sprite } }
}

// Enlarges each frame by itself, over plain blocks.
pub fn enlarge_atlas(
  rules: [Rule],
  factor: Int,
  image: Image,
  frames: [Frame],
  background: u8? = none,
) -> Image {
  (width, height) = (factor * image.width, factor * image.height)
  var pixels = List.filled_by(width * height, at => {
    image.pixels[at / width / factor * image.width + at % width / factor]
  })

  var blocks = Map<Surroundings, List<u8>>()  // Without this, a large picture would take minutes.
  for frame in frames {
    for y in 0..frame.height {
      for x in 0..frame.width {
        around = neighborhood(image, frame, x, y, background) else continue
        corner = (frame.y + y) * factor * width + (frame.x + x) * factor
        for at, color in blocks.get_or_insert_by(
          around,
          () => enlarged_pixel(rules, factor, around),
        ) {
          pixels[corner + at / factor * width + at % factor] = color
        }
      }
    }
  }

  Image.new(width, height, pixels)
}

pub fn enlarge_sheet(
  rules: [Rule],
  factor: Int,
  sheet: Image,
  width: Int,
  height: Int,
  wrap: Wrap,
  background: u8? = none,
) -> Image {
  var frames = List<Frame>()
  for y in 0..sheet.height by height {
    for x in 0..sheet.width by width { frames.push(Frame { x, y, width, height, wrap }) }
  }

  enlarge_atlas(rules, factor, sheet, frames, background)
}

pub fn enlarge(
  rules: [Rule],
  factor: Int,
  sprite: Image,
  wrap: Wrap = :no_wrap,
  background: u8? = none,
) -> Image {
  enlarge_sheet(rules, factor, sprite, sprite.width, sprite.height, wrap, background)
}

fn drawn_by(width: Int, height: Int, color: fn(Int, Int) -> u8) -> Image {
  Image.new(width, height, List.filled_by(width * height, at => color(at % width, at / width)))
}

// The nth tile of a grid, in reading order.
fn tile_of(sheet: Image, width: Int, height: Int, n: Int) -> Image {
  across = sheet.width / width
  drawn_by(width, height, (x, y) => sheet.row((n / across) * height + y)[(n % across) * width + x])
}

fn joined(tiles: [Image], across: Int) -> Image {
  (width, height) = (tiles[0].width, tiles[0].height)
  drawn_by(across * width, (tiles.size / across) * height, (x, y) => {
    tiles[(y / height) * across + x / width].row(y % height)[x % width]
  })
}

fn mirrored(tile: Image) -> Image {
  drawn_by(tile.width, tile.height, (x, y) => tile.row(y)[tile.width - 1 - x])
}

fn turned_right(tile: Image, times: Int) -> Image {
  var turned = tile
  for _ in 0..times {
    turned = drawn_by(turned.height, turned.width, (x, y) => turned.row(turned.height - 1 - x)[y])
  }

  turned
}

fn is_mirrored(orientation: Orientation) -> Bool { orientation.name.starts_with("mirrored") }

table right_turns(orientation: Orientation) -> Int {
  :as_drawn or :mirrored                  => 0
  :turned_right or :mirrored_turned_right => 1
  :turned_twice or :mirrored_turned_twice => 2
  :turned_left or :mirrored_turned_left   => 3
}

pub fn lay_map(sheet: Image, width: Int, height: Int, map: TileMap) -> Image {
  tiles = map.cells.map(cell => {
    tile = tile_of(sheet, width, height, cell.tile)
    turned_right(
      if is_mirrored(cell.orientation) { mirrored(tile) } else { tile },
      right_turns(cell.orientation),
    )
  })

  joined(tiles, map.columns)
}

// Enlarges each whole laid map, cuts it up, and searches a list for each piece.
pub fn enlarge_maps(
  rules: [Rule],
  factor: Int,
  sheet: Image,
  width: Int,
  height: Int,
  maps: [TileMap],
) -> EnlargedMaps {
  across = sheet.width / width
  var tiles = List.filled_by(across * (sheet.height / height), source => {
    (source, enlarge(rules, factor, tile_of(sheet, width, height, source)))
  })

  var new_maps = copy maps
  for n, map in maps {
    large = enlarge(rules, factor, lay_map(sheet, width, height, map), map.wrap)
    for at, cell in map.cells {
      part = tile_of(large, factor * width, factor * height, at)
      upright = turned_right(part, (4 - right_turns(cell.orientation)) % 4)
      tile = (cell.tile, if is_mirrored(cell.orientation) { mirrored(upright) } else { upright })
      if not tiles.has(tile) { tiles.push(tile) }
      new_maps[n].cells[at].tile = tiles.find(tile) else panic("it was just added")
    }
  }

  var looks = tiles.map(tile => tile.1)
  while looks.size % across != 0 { looks.push(looks[looks.size - 1]) }
  EnlargedMaps { sheet: joined(looks, across), maps: new_maps, sources: tiles.map(tile => tile.0) }
}
