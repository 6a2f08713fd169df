import enlarger { RuleSet, Scale, UnevenSheet, Wrap }
import random
import ./model
import ./sample_rules { random_rules }
import ./samples { cut, noise, picture, with_and_without_background }

test "a sprite on a sheet comes out as it would alone" (seed: u32, scale: Scale, wrap: Wrap) {
  var rng = random.new(seed)
  rules = each(RuleSet.new(scale, random_rules(edit rng, scale)), RuleSet.default(scale))
  background = with_and_without_background(edit rng)
  factor = scale.factor

  // The last size takes several strips for each row of sprites.
  for (width, height) in [(1, 1), (1 + rng.below(9), 1 + rng.below(9)), (67, 70)] {
    (columns, rows) = (1 + rng.below(4), 1 + rng.below(3))
    sheet = noise(edit rng, columns * width, rows * height)
    large = rules.enlarge_sheet(sheet, width, height, wrap, background)
    expect (large.width, large.height) == (factor * sheet.width, factor * sheet.height)
    for y in 0..sheet.height by height {
      for x in 0..sheet.width by width {
        expect cut(large, factor * x, factor * y, factor * width, factor * height)
          == rules.enlarge(cut(sheet, x, y, width, height), wrap, background)
      }
    }
  }
}

test "any rules give the plain enlarger's sheet" (seed: u32, scale: Scale, wrap: Wrap) {
  var rng = random.new(seed)
  (own, defaults) = (random_rules(edit rng, scale), enlarger.default_rules(scale))
  (drawn, rules) = each(
    (own, RuleSet.new(scale, own)),
    (defaults, RuleSet.new(scale, defaults)),
    (defaults, RuleSet.default(scale)),
  )
  (width, height) = (1 + rng.below(6), 1 + rng.below(6))
  sheet = noise(edit rng, 3 * width, 2 * height)
  background = with_and_without_background(edit rng)
  expect rules.enlarge_sheet(sheet, width, height, wrap, background)
    == model.enlarge_sheet(drawn, scale.factor, sheet, width, height, wrap, background)
}

fn refusal(rules: RuleSet, width: Int, height: Int, background: u8?) -> UnevenSheet? {
  sheet = picture("1234 5678")
  _ = rules.enlarge_sheet(sheet, width, height, :no_wrap, background) catch error { return error }
  none
}

test "sprites have to fill the sheet" {
  rules = each(RuleSet.new(:double, []), RuleSet.default(:double))
  (width, height) = each((3, 2), (2, 3), (8, 2), (0, 2), (2, 0), (-2, 2), (2, Int.min_value()))
  expect refusal(rules, width, height, each(none, some(u8(0))))
    == UnevenSheet { width: 4, height: 2, sprite_width: width, sprite_height: height }
}
