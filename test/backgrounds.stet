// Enlarges large sheets and an atlas against a background, and compares them with the plain
// enlarger. The added rule would paint the background at each sprite's corners if it could.

import enlarger { Frame, Image, Rule, RuleSet, Scale, Wrap }
import random
import ../tests/model
import ../tests/sample_rules { corner }

const background: u8 = 100

// Each is a sheet's width and height, and then its sprites' width, height and wrap.
const sheets: List<(Int, Int, Int, Int, Wrap)> = [
  (2048, 2048, 16, 16, :no_wrap),
  (1001, 1003, 77, 59, :horizontal),
  (21, 30_000, 7, 3000, :vertical),
  (300_000, 3, 100, 3, :no_wrap),
]

fn noise(edit rng: random.Rng, width: Int, height: Int) -> Image {
  Image.new(width, height, rng.bytes(width * height).map(byte => byte % 3 * 100))
}

fn check(edit rng: random.Rng, scale: Scale, drawn: [Rule]) {
  (rules, factor) = (RuleSet.new(scale, drawn), scale.factor)
  for (width, height, across, down, wrap) in sheets {
    sheet = noise(edit rng, width, height)
    expected = model.enlarge_sheet(drawn, factor, sheet, across, down, wrap, background)
    if rules.enlarge_sheet(sheet, across, down, wrap, background) != expected {
      panic("a sheet is wrong")
    }
  }

  // A frame of any size in each square of 50 by 50.
  atlas = noise(edit rng, 1000, 1000)
  frames = List.filled_by(400, n => {
    (width, height, wrap) = (rng.below(51), rng.below(51), Wrap.all.get(n % 16) else :no_wrap)
    Frame { x: n / 20 * 50, y: n % 20 * 50, width, height, wrap }
  })

  expected = model.enlarge_atlas(drawn, factor, atlas, frames, background)
  if rules.enlarge_atlas(atlas, frames, background) != expected { panic("the atlas is wrong") }
}

fn main() {
  var rng = random.new(1)
  check(edit rng, :double, enlarger.default_rules(:double) + [corner])
  check(edit rng, :triple, enlarger.default_rules(:triple))
}
