// Draws a game's worth of pixel art: flat areas, outlines, diagonals, dithering and lone pixels.

import enlarger { Frame, Image, Wrap }
import random { Rng }

// An image, and how it's divided into sprites.
pub type Asset = sprite(Image, Wrap) | sheet(Image, Int, Wrap) | atlas(Image, List<Frame>)

pub table Kind | count: Size {
  sprites      | 20_000
  sheets       | 8
  tiles        | 64
  atlases      | 4
  backgrounds  | 100
}

// Draws the nth asset of a kind.
pub fn draw(edit rng: Rng, kind: Kind, n: Int) -> Asset {
  match kind {
    :sprites => {
      (width, height) = sprite_size(edit rng)
      :sprite(picture(edit rng, width, height, [Frame { x: 0, y: 0, width, height }]), :no_wrap)
    }
    :sheets => sheet(edit rng, 2048, 16 << (n % 2), :no_wrap)
    :tiles => sheet(edit rng, 512, 8 << (n % 2), :both)
    :atlases => {
      frames = packed(edit rng, 2048)
      :atlas(picture(edit rng, 2048, 2048, frames), frames)
    }
    :backgrounds => {
      whole = Frame { x: 0, y: 0, width: 320, height: 180 }
      :sprite(picture(edit rng, whole.width, whole.height, [whole]), :horizontal)
    }
  }
}

// Most are small, and half are square.
fn sprite_size(edit rng: Rng) -> (Int, Int) {
  if rng.below(2) == 0 {
    side = [8, 8, 12, 16, 16, 16, 16, 24, 24, 32, 32, 48, 64][min(rng.below(13), rng.below(16))]
    return (side, side)
  }

  (8 + rng.below(1 + rng.below(57)), 8 + rng.below(1 + rng.below(57)))
}

fn sheet(edit rng: Rng, side: Int, sprite: Int, wrap: Wrap) -> Asset {
  columns = side / sprite
  frames = List.filled_by(columns * columns, n => {
    Frame { x: (n % columns) * sprite, y: (n / columns) * sprite, width: sprite, height: sprite }
  })

  :sheet(picture(edit rng, side, side, frames), sprite, wrap)
}

// Fills a square with shelves of frames. They're listed in no order, as they would be by name.
fn packed(edit rng: Rng, side: Int) -> List<Frame> {
  var frames = List<Frame>(), y = 1
  while y + 8 < side {
    shelf = min(10 + rng.below(13 + rng.below(43)), side - y)
    var x = 1
    while x + 8 < side {
      width = min(8 + rng.below(9 + rng.below(49)), side - x)
      frames.push(Frame { x, y, width, height: shelf - rng.below(1 + shelf / 5) })
      x += width + 1 + rng.below(2)
    }

    y += shelf + 1 + rng.below(2)
  }

  rng.shuffle(edit frames)
  frames
}

type Canvas { width: Int, pixels: List<u8> }

// Color 0 is the background, and the highest is for outlines.
fn picture(edit rng: Rng, width: Int, height: Int, frames: [Frame]) -> Image {
  var canvas = Canvas { width, pixels: List.filled(width * height, u8(0)) }
  outline = u8(3 + rng.below(29))
  for frame in frames {
    for _ in 0..1 + frame.width * frame.height / 400 {
      canvas.blob(edit rng, frame, outline)
      if rng.below(2) == 0 { canvas.line(edit rng, frame, u8(1 + rng.below(outline))) }
      canvas.put(frame, rng.below(frame.width), rng.below(frame.height), u8(rng.below(outline)))
    }
  }

  Image.new(width, height, canvas.pixels)
}

// An outlined ellipse, diamond or box. One in four is shaded with a checkerboard.
fn Canvas.blob(edit self, edit rng: Rng, frame: Frame, outline: u8) {
  (half_width, half_height) = (min(frame.width / 2, 16), min(frame.height / 2, 16))
  (a, b) = (half_width - rng.below(half_width / 2), half_height - rng.below(half_height / 2))
  (x, y) = (a + rng.below(frame.width - 2 * a + 1), b + rng.below(frame.height - 2 * b + 1))
  shape = Shape.all[rng.below(3)]
  fill = u8(1 + rng.below(outline - 1))
  shade = if rng.below(4) == 0 { u8(1 + rng.below(outline - 1)) } else { fill }
  for dy in -b..=b {
    for dx in -a..=a {
      (across, down) = (dx.abs() * b, dy.abs() * a)
      if not shape.covers(across, down, a * b) { continue }
      is_inner = shape.covers(across + b, down, a * b) and shape.covers(across, down + a, a * b)
      inner = if dy > 0 and (dx + dy) % 2 == 0 { shade } else { fill }
      @put(frame, x + dx, y + dy, if is_inner { inner } else { outline })
    }
  }
}

type Shape = ellipse | diamond | box

fn Shape.covers(self, x: Int, y: Int, radius: Int) -> Bool {
  match self {
    :ellipse => x * x + y * y < radius * radius
    :diamond => x + y < radius
    :box => max(x, y) < radius
  }
}

// A thin line, which moves one or two pixels sideways in each row.
fn Canvas.line(edit self, edit rng: Rng, frame: Frame, color: u8) {
  (x, y) = (rng.below(frame.width), rng.below(frame.height))
  (direction, run) = (2 * rng.below(2) - 1, 1 + rng.below(2))
  for step in 0..4 + rng.below(20) { @put(frame, x + direction * step, y + step / run, color) }
}

// Colors a pixel of a frame, unless it lies outside.
fn Canvas.put(edit self, frame: Frame, x: Int, y: Int, color: u8) {
  if 0 <= x < frame.width and 0 <= y < frame.height {
    @pixels[(frame.y + y) * @width + frame.x + x] = color
  }
}
