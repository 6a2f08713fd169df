// Compares the default rules' own kernel with the general one.

import enlarger { RuleSet, Scale, Wrap }
import random
import ./sample_rules { general_defaults }
import ./samples { all_neighborhoods, drawn_by, noise }

test "the kernels agree on every neighborhood, inside a sprite and on each border" {
  set_time_limit(120s)
  scale = each(Scale.all)
  offset = each(u8(0), 255)  // This reverses the order of the palette numbers.
  all = all_neighborhoods()
  sheet = drawn_by(3 * all.size, 3, (x, y) => all[x / 3][3 * y + x % 3] ^ offset)
  for wrap in Wrap.all {
    expect RuleSet.default(scale).enlarge_sheet(sheet, 3, 3, wrap)
      == general_defaults(scale).enlarge_sheet(sheet, 3, 3, wrap)
  }
}

test "the kernels agree on sprites of every width up to a few vectors" {
  set_time_limit(120s)
  (scale, wrap) = (each(Scale.all), each(Wrap.all))
  general = general_defaults(scale)
  var rng = random.new(1)
  for width in 1..=200 {
    sprite = noise(edit rng, width, 1 + rng.below(1500 / width))
    expect RuleSet.default(scale).enlarge(sprite, wrap) == general.enlarge(sprite, wrap)
  }
}

test "the kernels agree on sprites of many strips" {
  set_time_limit(120s)
  (scale, wrap) = (each(Scale.all), each(Wrap.all))
  general = general_defaults(scale)
  var rng = random.new(1)
  for (width, height) in [(1, 4100), (3, 4200), (64, 200), (320, 50), (601, 35)] {
    sprite = noise(edit rng, width, height)
    expect RuleSet.default(scale).enlarge(sprite, wrap) == general.enlarge(sprite, wrap)
  }
}

test "the kernels agree on any sheet" (seed: u32, scale: Scale, wrap: Wrap) {
  var rng = random.new(seed)
  (width, height) = (1 + rng.below(1 + rng.below(140)), 1 + rng.below(20))
  sheet = noise(edit rng, width * (1 + rng.below(300 / width)), height * (1 + rng.below(4)))
  expect RuleSet.default(scale).enlarge_sheet(sheet, width, height, wrap)
    == general_defaults(scale).enlarge_sheet(sheet, width, height, wrap)
}
