// Doubles or triples pixel art with smooth diagonals, using only colors that were already there.

pub module

import ./src/atlas
import ./src/axis
import ./src/conflicts
import ./src/defaults
import ./src/drawing { agree, all_agree }
import ./src/frame { can_pack, whole_frame }
import ./src/grid
import ./src/image
import ./src/orientation
import ./src/picture
import ./src/program { Program }
import ./src/retile
import ./src/rule { ExpandedRule }
import ./src/sheet
import ./src/sweep
import ./src/tile_map
import ./src/tiling { Tiling, fills }

pub type Drawing = drawing.Drawing

pub type Image = image.Image
pub type Length = image.Length
pub type WrongSize = image.WrongSize
pub type Wrap = axis.Wrap
pub type UnevenSheet = tiling.UnevenSheet
pub type Frame = frame.Frame
pub type FrameError = sweep.FrameError
pub type TileMap = tile_map.TileMap
pub type MapCell = tile_map.MapCell
pub type InvalidMap = tile_map.InvalidMap
pub type MapMistake = tile_map.MapMistake
pub type EnlargedMaps = retile.EnlargedMaps
pub type Scale = grid.Scale
pub type Orientation = orientation.Orientation
pub type Cell = grid.Cell
pub type Rule = rule.Rule
pub type Rank = drawing.Rank
pub type InvalidRule = rule.InvalidRule
pub type Mistake = rule.Mistake
pub type Conflict = conflicts.Conflict
pub type OrientedRule = conflicts.OrientedRule

// `conflicts` has one entry for each pair of rules that can disagree.
pub type RuleError = invalid(InvalidRule) | conflicts(List<Conflict>)

pub RuleError is Shown {
  fn text(self) -> Text {
    match self {
      :invalid(invalid) => "{invalid}"
      :conflicts(found) => found.map(conflict => "{conflict}").join("; ")
    }
  }
}

// Rules that have been expanded and found to agree. Make one, and use it for many images.
pub type RuleSet {
  pub readonly scale: Scale,
  rules: sheet.Rules,
  // The rules as they were drawn. Every claim about a picture is in terms of these.
  pub readonly drawings: ProofOnly<List<Drawing>>,
}
  claim @rules.follow(@drawings, @scale)
  claim @drawings.size <= 1 << 48  // They came in a List, so a claim about every List covers them.

// The order of the rules never changes a picture. With no rules, each pixel becomes a plain block.
pub fn RuleSet.new(scale: Scale, rules: [Rule]) -> RuleSet fails RuleError {
  // Rules are accepted just when each can be used, and they never give a place two colors.
  claim fails :invalid(_) == any drawn in rules { not is_usable(drawn, scale) }
  claim if succeeds {
    result.scale == scale
      and all_agree(result.drawings)
      and result.drawings.size == rules.size
      and every n, given in rules {
        rule.read_drawing(given, scale) returns drawn and drawn == result.drawings[n]
      }
  }

  // A report lists every pair that conflicts, and nothing else.
  claim if fails :conflicts(found) {
    any read: List<ExpandedRule> {
      are_read(rules, scale, read)
        and conflicts.is_full_report(found, read, scale)
        and not found.is_empty()
    }
  }

  expanded = rules.map(drawn => expand(drawn, scale)) catch invalid { fail :invalid(invalid) }
  found = conflicts.find_all(expanded, scale)
  if not found.is_empty() { fail :conflicts(found) }
  drawings = expanded.map(each => each.drawn)
  if defaults.are_exactly(rules, drawings, scale) {
    return RuleSet { scale, rules: :defaults, drawings: proof_only(drawings) }
  }

  RuleSet { scale, rules: :custom(Program.of_rules(expanded)), drawings: proof_only(drawings) }
}

// Smooths diagonal lines, diagonal edges and gentle slopes. It leaves square corners sharp on a
// background of one color. Where two diagonals cross, joining one can cut the other.
pub fn RuleSet.default(scale: Scale) -> RuleSet {
  claim result.scale == scale and result.drawings == defaults.drawings(scale)

  proof defaults.never_conflict(scale)
  RuleSet { scale, rules: :defaults, drawings: proof_only(defaults.drawings(scale)) }
}

// The rules of `RuleSet.default`, for you to add to or choose from.
pub fn default_rules(scale: Scale) -> List<Rule> { defaults.rules(scale) }

// Enlarges one sprite, or a tile that repeats in the directions that `wrap` names. Beyond a
// border that doesn't wrap, rules see `background`, or else the nearest pixel again. They only
// paint the background's color where the sprite has it next to the pixel. A pixel on such a border
// isn't lone if it has that color.
pub fn RuleSet.enlarge(
  self,
  sprite: Image,
  wrap: Wrap = :no_wrap,
  background: u8? = none,
) -> Image {
  claim @has_enlarged(sprite, whole_frame(sprite, wrap), result, background)

  sheet.enlarge_one(@rules, @scale, sprite, wrap, background)
}

// Enlarges a grid of sprites that fills its image. Each comes out as it would alone, and `wrap`
// and `background` apply to each by itself.
pub fn RuleSet.enlarge_sheet(
  self,
  sprites: Image,
  sprite_width: Int,
  sprite_height: Int,
  wrap: Wrap = :no_wrap,
  background: u8? = none,
) -> Image fails UnevenSheet {
  claim succeeds == fills(sprites, sprite_width, sprite_height)
  claim every frame: Frame {
    if succeeds and frame.is_on_grid(sprite_width, sprite_height, wrap) {
      @has_enlarged(sprites, frame, result, background)
    }
  }

  tiling = Tiling.of_sheet(sprites, sprite_width, sprite_height, wrap)
  sheet.enlarge(@rules, @scale, sprites, tiling, background)
}

// Enlarges a sheet with gaps, or with sprites of several sizes. Each frame comes out as it would
// alone with the same background, and the pixels that are in no frame become plain blocks.
pub fn RuleSet.enlarge_atlas(self, sprites: Image, frames: [Frame], background: u8? = none) -> Image
    fails FrameError {
  // Frames are refused just when one leaves the image, or two differ and share a pixel.
  claim succeeds == can_pack(frames, sprites.width, sprites.height)
  claim if fails error {
    sweep.is_first_error(error, frames, sprites.width, sprites.height)
  }

  claim if succeeds {
    picture.has_plain_gaps(result, @scale, sprites, frames)
      and picture.has_scale(result, @scale, sprites)
      and every frame in frames { @has_enlarged(sprites, frame, result, background) }
  }

  atlas.enlarge(@rules, @scale, sprites, frames, background)
}

// Makes one picture of a map, with each cell's tile in its position and orientation. `tiles` is a
// grid of them that fills its image, and they're numbered from 0 in reading order.
pub fn lay_map(tiles: Image, tile_width: Int, tile_height: Int, map: TileMap) -> Image
    fails UnevenSheet | InvalidMap {
  claim fails UnevenSheet(_) == not fills(tiles, tile_width, tile_height)
  claim every tiling: Tiling {
    if tiling.divides(tiles, tile_width, tile_height, :no_wrap) {
      succeeds == tile_map.is_valid(map, tiling)
        and (if succeeds { tile_map.is_laid(result, map, tiles, tiling) })
        and if fails InvalidMap(error) {
          error.map is none and tile_map.is_first_mistake(error.mistake, map, tiling)
        }
    }
  }

  tiling = Tiling.of_sheet(tiles, tile_width, tile_height)
  if tile_map.first_mistake(map, tiling) is some(mistake) { fail InvalidMap { map: none, mistake } }
  tile_map.lay(map, tiles, tiling)
}

// Enlarges maps that share a sheet of tiles. Laying a new map from the new sheet gives just what
// laying the old one and enlarging that would. The new sheet begins with the old tiles, each
// enlarged alone, and goes on with one for each other way that a tile looks among its neighbors.
pub fn RuleSet.enlarge_maps(
  self,
  tiles: Image,
  tile_width: Int,
  tile_height: Int,
  maps: [TileMap],
) -> EnlargedMaps fails UnevenSheet | InvalidMap {
  claim fails UnevenSheet(_) == not fills(tiles, tile_width, tile_height)
  claim every tiling: Tiling {
    if tiling.divides(tiles, tile_width, tile_height, :no_wrap) {
      succeeds == (every map in maps { tile_map.is_valid(map, tiling) })
        and (if succeeds { retile.is_answer(result, @job(tiles, tiling), maps) })
        and if fails InvalidMap(error) { blames_first_bad_map(error, maps, tiling) }
    }
  }

  tiling = Tiling.of_sheet(tiles, tile_width, tile_height)
  for n, map in maps {
    if tile_map.first_mistake(map, tiling) is some(mistake) { fail InvalidMap { map: n, mistake } }
  }

  retile.enlarge(@job(tiles, tiling), maps)
}

internal fn RuleSet.job(self, tiles: Image, tiling: Tiling) -> retile.Job {
  retile.Job { rules: @rules, drawings: @drawings, scale: @scale, sheet: tiles, tiling }
}

fn expand(drawn: Rule, scale: Scale) -> ExpandedRule fails InvalidRule {
  claim succeeds == is_usable(drawn, scale)
  claim if succeeds {
    is_read(drawn, scale, result) and rule.suits(result.drawn, scale)
  }

  expanded = ExpandedRule.new(drawn, scale)

  // Such a rule would silently do nothing.
  if expanded.variants.all(variant => conflicts.paintable_example(variant.conditions) is none) {
    fail InvalidRule { name: drawn.name, mistake: :matches_only_lone_pixels }
  }

  expanded
}

// The claims above are written in these terms.

// `large` is `source` at this scale, with just what the rules make of the sprite in this frame,
// against this background. proved.stet says what follows from that.
pub spec fn RuleSet.has_enlarged(
  self,
  source: Image,
  frame: Frame,
  large: Image,
  background: u8?,
) -> Bool {
  picture.has_scale(large, @scale, source)
    and picture.has_sprite(large, @drawings, @scale, source, frame, background)
}

spec fn blames_first_bad_map(error: InvalidMap, maps: [TileMap], tiling: Tiling) -> Bool {
  error.map is some(n)
    and n < maps.size
    and tile_map.is_first_mistake(error.mistake, maps[n], tiling)
    and every earlier in 0..n { tile_map.is_valid(maps[earlier], tiling) }
}

spec fn is_usable(given: Rule, scale: Scale) -> Bool {
  rule.read_drawing(given, scale) returns drawn and drawn.has_a_use()
}

spec fn is_read(given: Rule, scale: Scale, read: ExpandedRule) -> Bool {
  read.name == given.name and rule.read_drawing(given, scale) returns drawn and drawn == read.drawn
}

spec fn are_read(given: [Rule], scale: Scale, read: [ExpandedRule]) -> Bool {
  read.size == given.size and every n in 0..given.size { is_read(given[n], scale, read[n]) }
}
