// A rectangle of palette numbers.

pub type Length = Size where it >= 1

// The pixels are in reading order, with nothing between the rows.
pub type Image {
  pub readonly width: Length,
  pub readonly height: Length,
  pub readonly pixels: List<u8>,
} where pixels.size == width * height

pub Image is Equal

pub data WrongSize { width: Int, height: Int, pixel_count: Size }

pub WrongSize is Shown {
  fn text(self) -> Text {
    "can't make an image of {@width} by {@height} from {@pixel_count} pixels"
  }
}

// Fails unless there's at least one pixel, and exactly width * height of them.
pub fn Image.new(width: Int, height: Int, take pixels: List<u8>) -> Image fails WrongSize {
  claim succeeds == (width >= 1 and height >= 1 and width * height == pixels.size)
  claim if succeeds {
    result.width == width and result.height == height and result.pixels == pixels
  }

  if width < 1 or height < 1 or width.checked_mul(height) != pixels.size {
    fail WrongSize { width, height, pixel_count: pixels.size }
  }

  Image { width, height, pixels }
}

pub fn Image.row(self, y: Int) -> [u8] {
  require 0 <= y < @height
  claim result.size == @width and every x, color in result { color == color_at(self, x, y) }

  @pixels[y * @width..][..@width]
}

pub fn enlarged(source: Image, factor: Length, take pixels: List<u8>) -> Image {
  Image { width: factor * source.width, height: factor * source.height, pixels }
}

pub fn from_rows(width: Length, height: Length, take pixels: List<u8>) -> Image {
  Image { width, height, pixels }
}

pub fn blank(width: Length, height: Length) -> Image {
  Image { width, height, pixels: List.filled(width * height, u8(0)) }
}

pub fn drawn_by(width: Length, height: Length, color: pure fn(Size, Size) -> u8) -> Image {
  claim result.width == width and result.height == height
  claim every y in 0..height {
    every x in 0..width { color_at(result, x, y) == color(x, y) }
  }

  var pixels = List.filled(width * height, u8(0))
  for y in 0..height {
    for x in 0..width {
      invariant every at in 0..x { pixel(pixels, y * width + at) == color(at, y) }

      pixels[y * width + x] = color(x, y)
    }
  }

  Image { width, height, pixels }
}

pub fn crop(source: Image, left: Size, top: Size, width: Length, height: Length) -> Image {
  require left + width <= source.width, top + height <= source.height
  claim result.width == width and result.height == height
  claim every y in 0..height {
    every x in 0..width {
      color_at(result, x, y) == color_at(source, left + x, top + y)
    }
  }

  var pixels = List<u8>()
  pixels.reserve_exact(width * height)
  for y in 0..height {
    invariant pixels.size == y * width

    pixels.extend(source.row(top + y)[left..][..width])
  }

  Image { width, height, pixels }
}

pub fn paste(edit target: Image, piece: Image, left: Size, top: Size) {
  require left + piece.width <= target.width, top + piece.height <= target.height
  claim target.width == old target.width and target.height == old target.height
  claim has_pasted(target, old target, piece, left, top, piece.height)

  for y in 0..piece.height {
    target.pixels[(top + y) * target.width + left..][..piece.width].copy_from(piece.row(y))
  }
}

pub spec fn has_pasted(
  target: Image,
  before: Image,
  piece: Image,
  left: Int,
  top: Int,
  rows: Int,
) -> Bool {
  every y in 0..target.height {
    every x in 0..target.width {
      is_covered = left <= x < left + piece.width and top <= y < top + rows
      color_at(target, x, y)
        == if is_covered { color_at(piece, x - left, y - top) } else { color_at(before, x, y) }
    }
  }
}

// This has a value for any position, which spares a claim from showing that it's in range.
pub spec fn pixel(pixels: [u8], at: Int) -> u8 { pixels.get(at) else 0 }

pub spec fn color_at(image: Image, x: Int, y: Int) -> u8 {
  pixel(image.pixels, y * image.width + x)
}

pub proof fn same_colors_are_equal(one: Image, other: Image) {
  require one.width == other.width, one.height == other.height
  require every y in 0..one.height {
    every x in 0..one.width { color_at(one, x, y) == color_at(other, x, y) }
  }

  claim one == other

  prove every at in 0..one.pixels.size { one.pixels[at] == other.pixels[at] } by {
    (x, y) = (at % one.width, at / one.width)
    prove color_at(one, x, y) == color_at(other, x, y)
  }
}
