// Where each numbered tile is in an image. A sheet is divided in this way, and so is a laid map.

import ./image { Image, Length }

// The width and height are a tile's. Tiles are numbered from 0 in reading order.
pub data Tiling { width: Length, height: Length, columns: Length, rows: Length }

pub fn Tiling.count(self) -> Size { @columns * @rows }

pub fn Tiling.blank(self) -> Image { image.blank(@columns * @width, @rows * @height) }

// The position of a tile's top left pixel.
pub fn Tiling.corner(self, tile: Size) -> (Size, Size) {
  ((tile % @columns) * @width, (tile / @columns) * @height)
}

pub fn Tiling.paste(self, edit sheet: Image, tile: Size, piece: Image) {
  (left, top) = @corner(tile)
  image.paste(edit sheet, piece, left, top)
}

pub fn Tiling.crop(self, sheet: Image, tile: Size) -> Image {
  (left, top) = @corner(tile)
  image.crop(sheet, left, top, @width, @height)
}
