// Enlarges a sheet of 4096 by 4096, and checks every pixel against a rule that's worked out by
// hand: each corner takes the color of the neighbor that it points at, unless the pixel is lone.

import enlarger { Image, RuleSet, Scale }
import random
import ../tests/sample_rules { smudger }

const side = 4096
const tile = 32

fn color_near(sheet: Image, x: Int, y: Int, dx: Int, dy: Int) -> u8 {
  sheet.row(y - y % tile + (y + dy).floor_mod(tile))[x - x % tile + (x + dx).floor_mod(tile)]
}

fn check_pixel(sheet: Image, large: Image, factor: Int, x: Int, y: Int) {
  own = sheet.row(y)[x]
  var alike = 0
  for cell in 0..9 {
    alike += Int(color_near(sheet, x, y, cell % 3 - 1, cell / 3 - 1) == own)
  }

  for row in 0..factor {
    for column in 0..factor {
      (dx, dy) = (2 * column / (factor - 1) - 1, 2 * row / (factor - 1) - 1)
      expected = if alike > 1 and dx != 0 and dy != 0 {
        color_near(sheet, x, y, dx, dy)
      } else {
        own
      }

      if large.row(factor * y + row)[factor * x + column] != expected { panic("a pixel is wrong") }
    }
  }
}

fn main() {
  var rng = random.new(1)
  sheet = Image.new(side, side, rng.bytes(side * side).map(byte => byte & 0x83))
  for scale in Scale.all {
    rules = RuleSet.new(scale, [smudger(scale)])
    large = rules.enlarge_sheet(sheet, tile, tile, :both)
    for y in 0..side {
      for x in 0..side { check_pixel(sheet, large, scale.factor, x, y) }
    }
  }
}
