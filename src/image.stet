// A rectangle of palette numbers.

pub type Length = Size where it >= 1

// The pixels are in reading order, with nothing between the rows.
pub type Image {
  pub readonly width: Length,
  pub readonly height: Length,
  pub readonly pixels: List<u8>,
} where pixels.size == width * height

pub Image is Equal

pub data WrongSize { width: Int, height: Int, pixel_count: Size }

pub WrongSize is Shown {
  fn text(self) -> Text {
    "can't make an image of {@width} by {@height} from {@pixel_count} pixels"
  }
}

// Fails unless there's at least one pixel, and exactly width * height of them.
pub fn Image.new(width: Int, height: Int, take pixels: List<u8>) -> Image fails WrongSize {
  if width < 1 or height < 1 or width.checked_mul(height) != pixels.size {
    fail WrongSize { width, height, pixel_count: pixels.size }
  }

  Image { width, height, pixels }
}

pub fn Image.row(self, y: Int) -> [u8] {
  require 0 <= y < @height

  @pixels[y * @width..][..@width]
}

pub fn enlarged(source: Image, factor: Length, take pixels: List<u8>) -> Image {
  Image { width: factor * source.width, height: factor * source.height, pixels }
}

pub fn crop(source: Image, left: Size, top: Size, width: Length, height: Length) -> Image {
  require left + width <= source.width, top + height <= source.height

  var pixels = List<u8>()
  pixels.reserve_exact(width * height)
  for y in top..top + height { pixels.extend(source.row(y)[left..][..width]) }
  Image { width, height, pixels }
}

pub fn paste(edit target: Image, piece: Image, left: Size, top: Size) {
  require left + piece.width <= target.width, top + piece.height <= target.height

  for y in 0..piece.height {
    target.pixels[(top + y) * target.width + left..][..piece.width].copy_from(piece.row(y))
  }
}

// This has a value for any position, which spares a claim from showing that it's in range.
pub spec fn pixel(pixels: [u8], at: Int) -> u8 { pixels.get(at) else 0 }
