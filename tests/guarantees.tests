// Checks what the package promises of any rule set, by looking only at the pictures.

import enlarger { Image, Rule, RuleSet, Scale, Wrap }
import random { Rng }
import ./sample_rules { eraser, random_rules, smudger }
import ./samples { color_at, cut, drawn_by, noise, picture, with_and_without_background }

fn rule_sets(edit rng: Rng, scale: Scale) -> List<RuleSet> {
  [
    RuleSet.default(scale),
    RuleSet.new(scale, [eraser(scale)]),
    RuleSet.new(scale, [smudger(scale)]),
    RuleSet.new(scale, random_rules(edit rng, scale)),
  ]
}

// Whether two columns, or two rows, of a sheet are in one sprite, and are the same or adjacent.
fn touches(a: Int, b: Int, length: Int, wraps: Bool) -> Bool {
  a / length == b / length and ((a - b).abs() <= 1 or (wraps and (a - b).abs() == length - 1))
}

test "each color comes from the pixel or a neighbor in its sprite" (
  seed: u32,
  scale: Scale,
  wrap: Wrap,
) {
  var rng = random.new(seed)
  (width, height) = (1 + rng.below(6), 1 + rng.below(6))
  all_different = drawn_by(2 * width, 2 * height, (x, y) => u8(1 + 16 * y + x))
  sheets = [all_different, noise(edit rng, 2 * width, 2 * height)]
  background = with_and_without_background(edit rng)
  for rules in rule_sets(edit rng, scale) {
    for sheet in sheets {
      large = rules.enlarge_sheet(sheet, width, height, wrap, background)
      for at, color in large.pixels {
        (x, y) = ((at % large.width) / scale.factor, at / large.width / scale.factor)
        expect any near in 0..sheet.pixels.size {
          sheet.pixels[near] == color
            and touches(near % sheet.width, x, width, wrap.across)
            and touches(near / sheet.width, y, height, wrap.down)
        }
      }
    }
  }
}

fn mirrored(image: Image) -> Image {
  drawn_by(image.width, image.height, (x, y) => color_at(image, image.width - 1 - x, y))
}

fn flipped(image: Image) -> Image {
  drawn_by(image.width, image.height, (x, y) => color_at(image, x, image.height - 1 - y))
}

fn turned(image: Image) -> Image {
  drawn_by(image.height, image.width, (x, y) => color_at(image, y, image.height - 1 - x))
}

table turned_wrap(wrap: Wrap) -> Wrap {
  :horizontal => :vertical
  :vertical   => :horizontal
  :both       => :both
  :no_wrap    => :no_wrap
}

test "mirroring or turning first gives the same picture" (seed: u32, scale: Scale, wrap: Wrap) {
  var rng = random.new(seed)
  (width, height) = (1 + rng.below(20), 1 + rng.below(20))
  sheet = noise(edit rng, 3 * width, 2 * height)
  background = with_and_without_background(edit rng)
  for rules in rule_sets(edit rng, scale) {
    large = rules.enlarge_sheet(sheet, width, height, wrap, background)
    expect rules.enlarge_sheet(mirrored(sheet), width, height, wrap, background) == mirrored(large)
    expect rules.enlarge_sheet(flipped(sheet), width, height, wrap, background) == flipped(large)
    expect rules.enlarge_sheet(turned(sheet), height, width, turned_wrap(wrap), background)
      == turned(large)
  }
}

test "a lone pixel is kept whole, wherever it is" (seed: u32, scale: Scale, wrap: Wrap) {
  var rng = random.new(seed)

  // In a tile that's one pixel across, the eye would join its own copies to make a stripe.
  (width, height) = (1 + Int(wrap.across) + rng.below(4), 1 + Int(wrap.down) + rng.below(4))
  skin = noise(edit rng, width, height)
  background = with_and_without_background(edit rng)
  factor = scale.factor
  for rules in rule_sets(edit rng, scale) {
    for at in 0..width * height {
      eye = (at % width, at / width)
      is_on_border = (not wrap.across and (eye.0 == 0 or eye.0 == width - 1))
        or (not wrap.down and (eye.1 == 0 or eye.1 == height - 1))

      // There it would be part of the background, and no eye.
      if is_on_border and background == 9 { continue }
      face = drawn_by(width, height, (x, y) => if (x, y) == eye { 9 } else { color_at(skin, x, y) })

      block =
        cut(rules.enlarge(face, wrap, background), factor * eye.0, factor * eye.1, factor, factor)
      expect block.pixels.all(color => color == 9)
    }
  }
}

test "a pixel that touches its own color diagonally isn't lone" {
  rules = RuleSet.new(:double, [eraser(:double)])
  expect cut(rules.enlarge(picture("1.. .1. ...")), 2, 2, 2, 2) == picture(".. ..")
}

test "a pixel that joins its own copies in a tile isn't lone" {
  rules = RuleSet.new(:double, [Rule { name: "unstripe", pattern: "aaa ooo aaa", paint: "aa aa" }])
  column = picture(". 1 .")
  expect rules.enlarge(column) == picture(".. .. 11 11 .. ..")
  expect rules.enlarge(column, :horizontal) == picture(".. .. .. .. .. ..")
}
