// Enlarges images that are large enough to be shared among the cores, and compares the default
// rules' own kernel with the general one.

import enlarger { Frame, Image, Rule, RuleSet, Scale, Wrap }
import random

// Each is a sheet's width and height, and then its sprites' width, height and wrap.
const sheets: List<(Int, Int, Int, Int, Wrap)> = [
  (2048, 2048, 16, 16, :no_wrap),
  (512, 512, 8, 8, :both),
  (1001, 1003, 77, 59, :both),
  (1000, 1000, 1000, 1000, :horizontal),
  (21, 30_000, 7, 3, :no_wrap),
  (22, 30_000, 22, 30_000, :vertical),
  (32, 30_000, 2, 1000, :horizontal),
  (700_001, 1, 700_001, 1, :both),
  (300_000, 3, 100, 3, :no_wrap),
]

// A frame of any size in each square of 50 by 50, in an atlas of 1001 by 1000.
fn random_frames(edit rng: random.Rng) -> List<Frame> {
  List.filled_by(400, n => {
    Frame { x: n / 20 * 50 + 1, y: n % 20 * 50, width: rng.below(51), height: rng.below(51) }
  })
}

fn noise(edit rng: random.Rng, width: Int, height: Int) -> Image {
  Image.new(width, height, rng.bytes(width * height).map(byte => byte % 3 * 100))
}

fn main() {
  var rng = random.new(1)
  for scale in Scale.all {
    rules = RuleSet.default(scale)
    renamed = enlarger.default_rules(scale).map(rule => Rule { ..rule, name: "copy" })
    general = RuleSet.new(scale, renamed)
    for (width, height, across, down, wrap) in sheets {
      sheet = noise(edit rng, width, height)
      large = rules.enlarge_sheet(sheet, across, down, wrap)
      if large != general.enlarge_sheet(sheet, across, down, wrap) { panic("a sheet is wrong") }
    }

    (atlas, frames) = (noise(edit rng, 1001, 1000), random_frames(edit rng))
    if rules.enlarge_atlas(atlas, frames) != general.enlarge_atlas(atlas, frames) {
      panic("the atlas is wrong")
    }
  }
}
