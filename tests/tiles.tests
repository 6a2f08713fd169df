import enlarger { Image, RuleSet, Scale, Wrap }
import random
import ./sample_rules { corner, random_rules }
import ./samples { color_at, cut, drawn_by, noise, picture, with_and_without_background }

// Lays three copies in each direction that wraps, enlarges them as one, and cuts out the middle.
fn enlarged_among_copies(rules: RuleSet, tile: Image, wrap: Wrap, background: u8?) -> Image {
  columns = if wrap is :horizontal | :both { 3 } else { 1 }
  rows = if wrap is :vertical | :both { 3 } else { 1 }
  floor = drawn_by(columns * tile.width, rows * tile.height, (x, y) => {
    color_at(tile, x % tile.width, y % tile.height)
  })

  (width, height) = (rules.scale.factor * tile.width, rules.scale.factor * tile.height)
  large = rules.enlarge(floor, :no_wrap, background)
  cut(large, (columns / 2) * width, (rows / 2) * height, width, height)
}

test "a tile comes out as it would among its copies" (seed: u32, scale: Scale, wrap: Wrap) {
  var rng = random.new(seed)
  rules = each(RuleSet.new(scale, random_rules(edit rng, scale)), RuleSet.default(scale))
  background = with_and_without_background(edit rng)
  for (width, height) in [(1, 1), (1, 7), (7, 1), (2, 2), (5, 3), (16, 16), (70, 70)] {
    tile = noise(edit rng, width, height)
    expect rules.enlarge(tile, wrap, background)
      == enlarged_among_copies(rules, tile, wrap, background)
  }
}

test "a line is smoothed across the seam" {
  expect RuleSet.new(:double, [corner]).enlarge(picture("... ..1 1.. ..."), :horizontal)
    == picture("...... ...... ....11 1...11 11...1 11.... ...... ......")
}
