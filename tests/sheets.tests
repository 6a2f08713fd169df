import enlarger { RuleSet, Scale, UnevenSheet, Wrap }
import random
import ./sample_rules { random_rules }
import ./samples { backgrounds, cut, noise, picture }

test "a sprite on a sheet comes out as it would alone" (seed: u32, scale: Scale, wrap: Wrap) {
  var rng = random.new(seed)
  rules = each(RuleSet.new(scale, random_rules(edit rng, scale)), RuleSet.default(scale))
  factor = scale.factor

  // The last size takes several strips for each row of sprites.
  for (width, height) in [(1, 1), (1 + rng.below(9), 1 + rng.below(9)), (67, 70)] {
    (columns, rows) = (1 + rng.below(4), 1 + rng.below(3))
    sheet = noise(edit rng, columns * width, rows * height)
    large = rules.enlarge_sheet(sheet, width, height, wrap)
    expect (large.width, large.height) == (factor * sheet.width, factor * sheet.height)
    for y in 0..sheet.height by height {
      for x in 0..sheet.width by width {
        expect cut(large, factor * x, factor * y, factor * width, factor * height)
          == rules.enlarge(cut(sheet, x, y, width, height), wrap)
      }
    }
  }
}

test "with a background too, a sprite on a sheet comes out as it would alone" (
  seed: u32,
  scale: Scale,
  wrap: Wrap,
) {
  var rng = random.new(seed)
  rules = each(RuleSet.new(scale, random_rules(edit rng, scale)), RuleSet.default(scale))
  (factor, width, height) = (scale.factor, 1 + rng.below(9), 1 + rng.below(9))
  sheet = noise(edit rng, 3 * width, 2 * height)
  background = backgrounds[rng.below(backgrounds.size)]
  large = rules.enlarge_sheet(sheet, width, height, wrap, background)
  for y in 0..sheet.height by height {
    for x in 0..sheet.width by width {
      expect cut(large, factor * x, factor * y, factor * width, factor * height)
        == rules.enlarge(cut(sheet, x, y, width, height), wrap, background)
    }
  }
}

test "sprites have to fill the sheet" {
  (width, height) = each((3, 2), (2, 3), (8, 2), (0, 2), (2, 0), (-2, 2), (2, Int.min_value()))
  expect RuleSet.new(:double, [])
    .enlarge_sheet(picture("1234 5678"), width, height) fails UnevenSheet { .. }
}
