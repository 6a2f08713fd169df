// Enlarges random maps, by default, hostile and random rules.

import enlarger { Image, Rule, RuleSet, Scale, TileMap, lay_map }
import random { Rng }
import ./model
import ./sample_rules { random_rules, smudger }
import ./samples { cut, noise, random_map }

data Level { sheet: Image, width: Int, height: Int, tile_count: Int, maps: List<TileMap> }

// Tiles and maps are often one wide or high, where a pixel can be its own neighbor.
fn random_level(edit rng: Rng) -> Level {
  width = 1 + rng.below(5)
  height = if rng.below(2) == 0 { width } else { 1 + rng.below(5) }
  (across, down) = (1 + rng.below(3), 1 + rng.below(2))
  sheet = noise(edit rng, across * width, down * height)
  maps = List.filled_by(1 + rng.below(3), _ => {
    (columns, rows) = (1 + rng.below(5), 1 + rng.below(5))
    random_map(edit rng, columns, rows, across * down, width == height)
  })

  Level { sheet, width, height, tile_count: across * down, maps }
}

fn some_rules(edit rng: Rng, scale: Scale) -> List<Rule> {
  match rng.below(3) {
    0 => enlarger.default_rules(scale)
    1 => [smudger(scale)]
    else => random_rules(edit rng, scale)
  }
}

test "maps are enlarged as the plain model enlarges them" (seed: u32, scale: Scale) {
  var rng = random.new(seed)
  rules = some_rules(edit rng, scale)
  Level { sheet, width, height, maps, .. } = random_level(edit rng)
  expect RuleSet.new(scale, rules).enlarge_maps(sheet, width, height, maps)
    == model.enlarge_maps(rules, scale.factor, sheet, width, height, maps)
}

test "laying a new map gives the old one's enlarged picture" (seed: u32, scale: Scale) {
  var rng = random.new(seed)
  rules = RuleSet.new(scale, some_rules(edit rng, scale))
  for _ in 0..5 {
    Level { sheet, width, height, maps, .. } = random_level(edit rng)
    new = rules.enlarge_maps(sheet, width, height, maps)
    for n, map in maps {
      expect lay_map(new.sheet, scale.factor * width, scale.factor * height, new.maps[n])
        == rules.enlarge(lay_map(sheet, width, height, map), map.wrap)
    }
  }
}

test "no tile is added needlessly" (seed: u32, scale: Scale) {
  var rng = random.new(seed)
  rules = RuleSet.new(scale, some_rules(edit rng, scale))
  level = random_level(edit rng)
  new = rules.enlarge_maps(level.sheet, level.width, level.height, level.maps)
  (width, height) = (scale.factor * level.width, scale.factor * level.height)
  across = new.sheet.width / width
  var seen = Set<(Int, List<u8>)>()
  for number, source in new.sources {
    look = cut(new.sheet, (number % across) * width, (number / across) * height, width, height)
    expect seen.add((source, look.pixels))
    expect number < level.tile_count
      or new.maps.any(map => map.cells.any(cell => cell.tile == number))
  }
}
