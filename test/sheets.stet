// Enlarges sheets and atlases that are large enough to be shared among the cores, and compares them
// with the plain enlarger: on both kernels, and against a background.

import enlarger { Frame, Image, Rule, RuleSet, Scale, Wrap }
import random
import ../tests/model
import ../tests/sample_rules { corner, general_defaults }

// Each is a sheet's width and height, and then its sprites' width, height and wrap.
const sheets: List<(Int, Int, Int, Int, Wrap)> = [
  (2048, 2048, 16, 16, :no_wrap),
  (512, 512, 8, 8, :both),
  (1001, 1003, 77, 59, :both),
  (1001, 1003, 77, 59, :horizontal),
  (1000, 1000, 1000, 1000, :horizontal),
  (21, 30_000, 7, 3, :no_wrap),
  (21, 30_000, 7, 3000, :vertical),
  (22, 30_000, 22, 30_000, :vertical),
  (32, 30_000, 2, 1000, :horizontal),
  (700_001, 1, 700_001, 1, :both),
  (300_000, 3, 100, 3, :no_wrap),
]

// A frame of any size in each square of 50 by 50, from column `left` of an atlas.
fn random_frames(edit rng: random.Rng, left: Int) -> List<Frame> {
  List.filled_by(400, n => {
    (width, height, wrap) = (rng.below(51), rng.below(51), Wrap.all.get(n % 16) else :no_wrap)
    Frame { x: n / 20 * 50 + left, y: n % 20 * 50, width, height, wrap }
  })
}

fn noise(edit rng: random.Rng, width: Int, height: Int) -> Image {
  Image.new(width, height, rng.bytes(width * height).map(byte => byte % 3 * 100))
}

// Each of the rule sets has to give what the plain enlarger makes of the drawn rules.
fn check(edit rng: random.Rng, drawn: [Rule], rule_sets: [RuleSet], background: u8?) {
  factor = rule_sets[0].scale.factor
  for (width, height, across, down, wrap) in sheets {
    sheet = noise(edit rng, width, height)
    expected = model.enlarge_sheet(drawn, factor, sheet, across, down, wrap, background)
    if rule_sets.any(
      rules => rules.enlarge_sheet(sheet, across, down, wrap, background) != expected
    ) {
      panic("a sheet is wrong")
    }
  }

  for left in [0, 1] {
    (atlas, frames) = (noise(edit rng, 1000 + left, 1000), random_frames(edit rng, left))
    expected = model.enlarge_atlas(drawn, factor, atlas, frames, background)
    if rule_sets.any(rules => rules.enlarge_atlas(atlas, frames, background) != expected) {
      panic("an atlas is wrong")
    }
  }
}

fn main() {
  var rng = random.new(1)
  for scale in Scale.all {
    kernels = [RuleSet.default(scale), general_defaults(scale)]
    check(edit rng, enlarger.default_rules(scale), kernels, none)
  }

  // The added rule would paint the background at each sprite's corners if it could.
  doubling = enlarger.default_rules(:double) + [corner]
  check(edit rng, doubling, [RuleSet.new(:double, doubling)], 100)
  tripling = enlarger.default_rules(:triple)
  check(edit rng, tripling, [RuleSet.new(:triple, tripling)], 100)
}
