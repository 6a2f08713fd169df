// Times the default rules on sprites and sheets of several sizes. Rates are in source pixels.

import enlarger { Image, RuleSet, Scale }
import random
import extra/timing

// Each is the side of a square sheet, and that of its sprites.
const sides: List<(Int, Int)> = [(16, 16), (64, 64), (512, 8), (512, 32), (512, 512), (4096, 32)]

fn main() {
  var rng = random.new(1)
  report = timing.run(timing.Options { rounds: 10 }, (edit bench) => {
    for scale in Scale.all {
      bench.time(
        "{scale.name}: check the rules",
        timing.inputs([scale]),
        each => RuleSet.new(each, enlarger.default_rules(each)).scale,
      )
      rules = RuleSet.default(scale)
      for (side, sprite) in sides {
        noise = Image.new(side, side, rng.bytes(side * side).map(byte => byte % 3))
        input = timing.inputs_with_size([noise], "pixels", image => image.pixels.size)
        bench.time("{scale.name}: {side} in sprites of {sprite}", input, image => {
          rules.enlarge_sheet(image, sprite, sprite)
        })
      }
    }
  })

  Console.print(report.text())
}
