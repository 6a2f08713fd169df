// A plain enlarger, which reads each rule's drawing afresh at every pixel. It's what the package is
// compared with, so it must share none of the package's logic.

import enlarger { Image, Rank, Rule }

// Where a position in a square of this side lands under the nth of the square's eight symmetries.
fn moved(at: Int, side: Int, n: Int) -> Int {
  var x = at % side, y = at / side
  if (n & 1) != 0 { x = side - 1 - x }
  if (n & 2) != 0 { y = side - 1 - y }
  if (n & 4) != 0 { x * side + y } else { y * side + x }
}

fn fits(pattern: [u8], colors: [u8]) -> Bool {
  for i, letter in pattern {
    if letter is not 'a'..='z' { continue }
    for j, other in pattern {
      if other is 'a'..='z' and (letter == other) != (colors[i] == colors[j]) { return false }
      if other == letter - 32 and colors[i] == colors[j] { return false }
    }
  }

  true
}

fn has_rank(color: u8, rank: Rank, own: u8) -> Bool {
  match rank {
    :any_number => true
    :higher => color > own
    :lower => color < own
  }
}

// Each position of the enlarged pixel that some rule paints, with the color that it paints there.
pub fn votes(rules: [Rule], factor: Int, around: [u8]) -> List<(Int, u8)> {
  var found = List<(Int, u8)>()
  for rule in rules {
    pattern = rule.pattern.bytes.filter(mark => not mark.is_space())
    paint = rule.paint.bytes.filter(mark => not mark.is_space())
    for n in 0..8 {
      colors = List.filled_by(9, at => around[moved(at, 3, n)])
      if not fits(pattern, colors) { continue }

      var painted = List<(Int, u8)>(), is_ranked = true
      for at, mark in paint {
        if mark == '.' { continue }
        color = colors[pattern.find(mark) else panic("the rule paints a letter of its pattern")]
        painted.push((moved(at, factor, n), color))
        if mark != pattern[4] and not has_rank(color, rule.rank, around[4]) { is_ranked = false }
      }

      if is_ranked { found.append(painted) }
    }
  }

  found
}

fn enlarged_pixel(rules: [Rule], factor: Int, sprite: Image, x: Int, y: Int) -> List<u8> {
  own = sprite.pixels[y * sprite.width + x]
  var around = List<u8>(), is_lone = true
  for dy in -1..=1 {
    for dx in -1..=1 {
      near_x = (x + dx).clamp(0, sprite.width - 1)
      near_y = (y + dy).clamp(0, sprite.height - 1)
      color = sprite.pixels[near_y * sprite.width + near_x]
      if color == own and (near_x, near_y) != (x, y) { is_lone = false }
      around.push(color)
    }
  }

  var block = List.filled(factor * factor, own)
  if is_lone { return block }
  cast = votes(rules, factor, around)
  for (at, color) in cast { block[at] = color }
  if cast.any(((at, color)) => block[at] != color) { panic("a conflict wasn't reported") }
  block
}

pub fn enlarge(rules: [Rule], factor: Int, sprite: Image) -> Image {
  width = factor * sprite.width
  var pixels = List.filled(factor * factor * sprite.pixels.size, u8(0))
  for y in 0..sprite.height {
    for x in 0..sprite.width {
      for at, color in enlarged_pixel(rules, factor, sprite, x, y) {
        pixels[(y * factor + at / factor) * width + x * factor + at % factor] = color
      }
    }
  }

  Image.new(width, factor * sprite.height, pixels)
}
