// Times the default rules on a game's whole art. Each picture is dropped before the next is made,
// as it would be once it was uploaded or saved. The checksum is for comparing two builds.
// To time only some kinds of art, name them as arguments.

import enlarger { Image, RuleSet, Scale }
import random
import ./art { Asset, Kind }

const rounds = 30

fn enlarge(rules: RuleSet, asset: Asset) -> Image {
  match asset {
    :sprite(image, wrap) => rules.enlarge(image, wrap)
    :sheet(image, side, wrap) => rules.enlarge_sheet(image, side, side, wrap)
    :atlas(image, frames) => rules.enlarge_atlas(image, frames)
  }
}

fn mix(edit checksum: u64, number: u64) {
  checksum = (checksum.rotate_left(5) ^ number) *% 0x9e37_79b9_7f4a_7c15
}

fn main() {
  var rng = random.new(1)
  kinds = Kind.all.filter(kind => Env.args().is_empty() or Env.args().any(arg => arg == kind.name))
  game = kinds.map(kind => List.filled_by(kind.count, n => art.draw(edit rng, kind, n)))
  rule_sets = Scale.all.map(scale => RuleSet.default(scale))

  var checksum: u64 = 0, best = List.filled(game.size, [1h; 2])
  began = Clock.monotonic()
  for _ in 0..rounds {
    for scale, rules in rule_sets {
      for kind, assets in game {
        start = Clock.monotonic()
        for asset in assets {
          large = enlarge(rules, asset)
          mix(edit checksum, large.pixels[large.pixels.size / 2])
        }

        best[kind][scale] = min(best[kind][scale], Clock.monotonic() - start)
      }
    }
  }

  Log.line("a round takes {(Clock.monotonic() - began).micros() / rounds} us")
  for kind, [doubled, tripled] in best {
    Log.line("{kinds[kind]} at best: {doubled.micros()} us doubled, {tripled.micros()} us tripled")
  }

  for rules in rule_sets {
    for assets in game {
      for asset in assets {
        large = enlarge(rules, asset)
        whole = large.pixels.size - large.pixels.size % 8
        for at in 0..whole by 8 { mix(edit checksum, large.pixels.load_le64(at)) }
        for color in large.pixels[whole..] { mix(edit checksum, color) }
      }
    }
  }

  Console.print("checksum {checksum}")
}
