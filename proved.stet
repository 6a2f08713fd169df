// The package's promises, for any rules that it accepts, and any background or none. Each starts
// from `has_enlarged`, which `enlarge`, `enlarge_sheet` and `enlarge_atlas` claim of every sprite
// that they're given. `enlarge_maps` claims the same of each laid map, with no background.

import ./enlarger { Frame, Image, Orientation, RuleSet, TileMap, Wrap, lay_map }
import ./src/arithmetic
import ./src/defaults
import ./src/frame { whole_frame }
import ./src/image { color_at }
import ./src/picture { place_is_turned, place_of, shrunk, spot_in, view_of }
import ./src/retile
import ./src/tile_map
import ./src/tiling { Tiling }
import ./src/view { view_is_turned }

part src/proofs/promises

// Every output color comes from the source pixel, or an adjacent one in the same sprite.
pub proof fn colors_come_from_neighbors(
  rules: RuleSet,
  source: Image,
  frame: Frame,
  large: Image,
  background: u8?,
  x: Size,
  y: Size,
) {
  spec own_x = x / rules.scale.factor
  spec own_y = y / rules.scale.factor

  require is_enlarged(rules, source, frame, large, background), frame.has(own_x, own_y)

  claim any near_x in frame.x..frame.x + frame.width {
    any near_y in frame.y..frame.y + frame.height {
      touches(frame, own_x, own_y, near_x, near_y)
        and color_at(large, x, y) == color_at(source, near_x, near_y)
    }
  }

  pixel_has_its_outcome(rules, source, frame, large, background, x, y)
}

// A pixel whose color none of its neighbors has is kept as a whole block. In a tile that wraps
// around one column or row, a pixel is its own neighbor, so it isn't lone. Nor is one that touches
// a background of its own color.
pub proof fn lone_pixels_stay_whole(
  rules: RuleSet,
  source: Image,
  frame: Frame,
  large: Image,
  background: u8?,
  x: Size,
  y: Size,
) {
  spec own_x = x / rules.scale.factor
  spec own_y = y / rules.scale.factor

  require is_enlarged(rules, source, frame, large, background), frame.has(own_x, own_y)
  require not (frame.wrap.across and frame.width == 1), not (frame.wrap.down and frame.height == 1)
  require not (background == color_at(source, own_x, own_y) and is_on_border(frame, own_x, own_y))
  require every near_x in frame.x..frame.x + frame.width {
    every near_y in frame.y..frame.y + frame.height {
      if touches(frame, own_x, own_y, near_x, near_y) and (near_x != own_x or near_y != own_y) {
        color_at(source, near_x, near_y) != color_at(source, own_x, own_y)
      }
    }
  }

  claim color_at(large, x, y) == color_at(source, own_x, own_y)

  pixel_has_its_outcome(rules, source, frame, large, background, x, y)
}

// If one sprite is a mirrored or turned copy of another, it's enlarged to the same copy of what the
// other is. With `:as_drawn`, this says that a sprite comes out the same wherever it is: alone,
// on a sheet or in an atlas.
pub proof fn copies_are_enlarged_alike(
  rules: RuleSet,
  one: Sprite,
  other: Sprite,
  background: u8?,
  move: Orientation,
) {
  require is_enlarged(rules, one.source, one.frame, one.large, background)
  require is_enlarged(rules, other.source, other.frame, other.large, background)
  require move.fits(one.frame, other.frame)
  require is_copy(one.source, one.frame, other.source, other.frame, move, 1)
  claim is_copy(one.large, one.frame, other.large, other.frame, move, rules.scale.factor)

  factor = rules.scale.factor
  prove every y in 0..factor * other.frame.height {
    every x in 0..factor * other.frame.width {
      is_copy_at(one.large, one.frame, other.large, other.frame, move, factor, x, y)
    }
  } by {
    pixel_is_copied(rules, one, other, background, move, x, y)
  }
}

// The spec's own case of that, for the calls themselves.
pub fn mirroring_first_changes_nothing(
  rules: RuleSet,
  sprite: Image,
  mirrored: Image,
  wrap: Wrap,
  background: u8?,
) -> (Image, Image) {
  claim if is_mirror_image(sprite, mirrored) { is_mirror_image(result.0, result.1) } by {
    whole = whole_frame(sprite, wrap)
    one = Sprite { source: sprite, frame: whole, large: result.0 }
    other = Sprite { source: mirrored, frame: whole, large: result.1 }
    copies_are_enlarged_alike(rules, one, other, background, :mirrored)
  }

  (rules.enlarge(sprite, wrap, background), rules.enlarge(mirrored, wrap, background))
}

// A tile comes out as it does in the middle of a floor, which has three copies of it in each
// direction that it wraps.
pub proof fn tiles_are_enlarged_as_laid(
  rules: RuleSet,
  tile: Sprite,
  floor: Sprite,
  background: u8?,
  x: Size,
  y: Size,
) {
  spec factor = rules.scale.factor
  spec small = tile.frame

  require is_enlarged(rules, tile.source, small, tile.large, background)
  require is_enlarged(rules, floor.source, floor.frame, floor.large, background)
  require is_floor(tile.source, small, floor.source, floor.frame)
  require x < factor * small.width, y < factor * small.height

  spec middle_x = floor.frame.x + if small.wrap.across { small.width } else { 0 }
  spec middle_y = floor.frame.y + if small.wrap.down { small.height } else { 0 }
  claim color_at(tile.large, factor * small.x + x, factor * small.y + y)
    == color_at(floor.large, factor * middle_x + x, factor * middle_y + y)

  floor_has_the_view(
    tile.source,
    small,
    floor.source,
    floor.frame,
    shrunk(x, rules.scale),
    shrunk(y, rules.scale),
  )
  block_has_its_outcome(rules, tile, background, small.x, small.y, x, y)
  block_has_its_outcome(rules, floor, background, middle_x, middle_y, x, y)
}

// With a background, a sprite comes out as it does inside a margin of that color. Some rules would
// paint the background where it's only in the margin, and the pixel keeps its own color there. The
// default rules never would.
pub proof fn sprites_are_enlarged_as_in_a_margin(
  rules: RuleSet,
  trimmed: Sprite,
  background: u8,
  untrimmed: Sprite,
  its_background: u8?,
  left: Int,
  top: Int,
  x: Size,
  y: Size,
) {
  spec factor = rules.scale.factor
  spec frame = trimmed.frame

  require is_enlarged(rules, trimmed.source, frame, trimmed.large, background)
  require is_enlarged(rules, untrimmed.source, untrimmed.frame, untrimmed.large, its_background)
  require is_in_margin(trimmed, background, untrimmed, left, top)
  require x < factor * frame.width, y < factor * frame.height

  spec own = color_at(trimmed.source, frame.x + x / factor, frame.y + y / factor)
  spec color = color_at(trimmed.large, factor * frame.x + x, factor * frame.y + y)
  spec in_margin = color_at(untrimmed.large, factor * left + x, factor * top + y)
  claim color == in_margin or (in_margin == background and color == own)
  claim if view.paint_alike(rules.drawings, defaults.drawings(rules.scale)) { color == in_margin }

  (own_x, own_y) = (shrunk(x, rules.scale), shrunk(y, rules.scale))
  alone = view_of(trimmed.source, spot_in(frame, frame.x + own_x, frame.y + own_y))
  inside = view_of(untrimmed.source, spot_in(untrimmed.frame, left + own_x, top + own_y))
  place = place_of(rules.scale, x, y)
  margin_has_the_view(trimmed, background, untrimmed, left, top, own_x, own_y)
  block_has_its_outcome(rules, trimmed, background, frame.x, frame.y, x, y)
  block_has_its_outcome(rules, untrimmed, its_background, left, top, x, y)
  view.background_acts_as_margin(
    rules.drawings,
    alone,
    background,
    inside.against(its_background),
    place,
    color,
    in_margin,
  )
  defaults.paint_always_takes(rules.scale, alone, background, place, in_margin)
}

// If maps are accepted, each new one can be laid from the new sheet, and that gives exactly what
// laying the old one and enlarging it does.
pub fn maps_are_enlarged_as_laid(
  rules: RuleSet,
  tiles: Image,
  width: Int,
  height: Int,
  maps: [TileMap],
  n: Size,
) -> (Image, Image)? {
  require n < maps.size
  claim succeeds and if result is some(pictures) { pictures.0 == pictures.1 }

  new = rules.enlarge_maps(tiles, width, height, maps) catch _ { return none }
  factor = rules.scale.factor
  spec tiling = Tiling { width, height, columns: tiles.width / width, rows: tiles.height / height }
  spec new_tiling = Tiling {
    width: factor * width,
    height: factor * height,
    columns: tiling.columns,
    rows: new.sources.size.ceil_div(tiling.columns),
  }

  proof retile.new_map_can_be_laid(new, new_tiling, rules.job(tiles, tiling), maps, n)
  laid = lay_map(tiles, width, height, maps[n])
  relaid = lay_map(new.sheet, factor * width, factor * height, new.maps[n])
  large = rules.enlarge(laid, maps[n].wrap)
  proof there_is_one_enlargement(rules, laid, maps[n].wrap, relaid, large)
  (relaid, large)
}

// The promises are written in these terms.

// Where a sprite is in an image, and what that whole image was enlarged to.
pub data Sprite { source: Image, frame: Frame, large: Image }

pub spec fn is_enlarged(
  rules: RuleSet,
  source: Image,
  frame: Frame,
  large: Image,
  background: u8?,
) -> Bool {
  frame.is_within(source.width, source.height)
    and rules.has_enlarged(source, frame, large, background)
}

// The pixels are the same or adjacent, perhaps diagonally or across a seam.
pub spec fn touches(frame: Frame, x: Int, y: Int, other_x: Int, other_y: Int) -> Bool {
  (across, down) = ((x - other_x).abs(), (y - other_y).abs())
  (across <= 1 or (frame.wrap.across and across == frame.width - 1))
    and (down <= 1 or (frame.wrap.down and down == frame.height - 1))
}

// The pixel is on a border that doesn't wrap.
pub spec fn is_on_border(frame: Frame, x: Int, y: Int) -> Bool {
  (not frame.wrap.across and (x == frame.x or x == frame.x + frame.width - 1))
    or (not frame.wrap.down and (y == frame.y or y == frame.y + frame.height - 1))
}

// The frames are `factor` times as large in these images.
pub spec fn is_copy(
  one: Image,
  from: Frame,
  other: Image,
  to: Frame,
  move: Orientation,
  factor: Int,
) -> Bool {
  every y in 0..factor * to.height {
    every x in 0..factor * to.width { is_copy_at(one, from, other, to, move, factor, x, y) }
  }
}

pub spec fn is_copy_at(
  one: Image,
  from: Frame,
  other: Image,
  to: Frame,
  move: Orientation,
  factor: Int,
  x: Int,
  y: Int,
) -> Bool {
  from_x = move.column(x, y, factor * from.width - 1)
  from_y = move.row(x, y, factor * from.height - 1)
  color_at(other, factor * to.x + x, factor * to.y + y)
    == color_at(one, factor * from.x + from_x, factor * from.y + from_y)
}

pub spec fn is_mirror_image(one: Image, other: Image) -> Bool {
  one.width == other.width and one.height == other.height and every y in 0..one.height {
    every x in 0..one.width { color_at(other, x, y) == color_at(one, one.width - 1 - x, y) }
  }
}

pub spec fn is_floor(source: Image, tile: Frame, laid: Image, floor: Frame) -> Bool {
  not tile.is_empty()
    and floor.wrap is :no_wrap
    and floor.width == (if tile.wrap.across { 3 * tile.width } else { tile.width })
    and floor.height == (if tile.wrap.down { 3 * tile.height } else { tile.height })
    and every y in 0..floor.height {
      every x in 0..floor.width {
        color_at(laid, floor.x + x, floor.y + y)
          == color_at(source, tile.x + x % tile.width, tile.y + y % tile.height)
      }
    }
}

// The trimmed sprite doesn't wrap. It's drawn in the other at (left, top), with at least one pixel
// of this color all around it.
pub spec fn is_in_margin(
  trimmed: Sprite,
  color: u8,
  untrimmed: Sprite,
  left: Int,
  top: Int,
) -> Bool {
  frame = trimmed.frame
  frame.wrap is :no_wrap
    and untrimmed.frame.has(left - 1, top - 1)
    and untrimmed.frame.has(left + frame.width, top + frame.height)
    and every y in -1..frame.height + 1 {
      every x in -1..frame.width + 1 {
        color_at(untrimmed.source, left + x, top + y)
          == if frame.has(frame.x + x, frame.y + y) {
            color_at(trimmed.source, frame.x + x, frame.y + y)
          } else {
            color
          }
      }
    }
}
