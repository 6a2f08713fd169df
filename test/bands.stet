// Enlarges images that are large enough to be shared among the cores, and compares both
// kernels with the plain enlarger.

import enlarger { Frame, Image, RuleSet, Scale, Wrap }
import random
import ../tests/model
import ../tests/sample_rules { general_defaults }

// Each is a sheet's width and height, and then its sprites' width, height and wrap.
const sheets: List<(Int, Int, Int, Int, Wrap)> = [
  (2048, 2048, 16, 16, :no_wrap),
  (512, 512, 8, 8, :both),
  (1001, 1003, 77, 59, :both),
  (1000, 1000, 1000, 1000, :horizontal),
  (21, 30_000, 7, 3, :no_wrap),
  (22, 30_000, 22, 30_000, :vertical),
  (32, 30_000, 2, 1000, :horizontal),
  (700_001, 1, 700_001, 1, :both),
  (300_000, 3, 100, 3, :no_wrap),
]

// A frame of any size in each square of 50 by 50, in an atlas of 1001 by 1000.
fn random_frames(edit rng: random.Rng) -> List<Frame> {
  List.filled_by(400, n => {
    (width, height, wrap) = (rng.below(51), rng.below(51), Wrap.all.get(n % 16) else :no_wrap)
    Frame { x: n / 20 * 50 + 1, y: n % 20 * 50, width, height, wrap }
  })
}

fn noise(edit rng: random.Rng, width: Int, height: Int) -> Image {
  Image.new(width, height, rng.bytes(width * height).map(byte => byte % 3 * 100))
}

fn main() {
  var rng = random.new(1)
  for scale in Scale.all {
    drawn = enlarger.default_rules(scale)
    kernels = [RuleSet.default(scale), general_defaults(scale)]
    for (width, height, across, down, wrap) in sheets {
      sheet = noise(edit rng, width, height)
      expected = model.enlarge_sheet(drawn, scale.factor, sheet, across, down, wrap)
      if kernels.any(rules => rules.enlarge_sheet(sheet, across, down, wrap) != expected) {
        panic("a sheet is wrong")
      }
    }

    (atlas, frames) = (noise(edit rng, 1001, 1000), random_frames(edit rng))
    expected = model.enlarge_atlas(drawn, scale.factor, atlas, frames)
    if kernels.any(rules => rules.enlarge_atlas(atlas, frames) != expected) {
      panic("the atlas is wrong")
    }
  }
}
