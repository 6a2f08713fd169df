// How an image divides into sprites or tiles of one size, and where each of those is. A sheet is
// divided in this way, and so is a laid map.

import ./axis { Axis, Wrap }
import ./image { Image, Length, color_at }

// The width, height and wrap are each tile's own. Tiles are numbered from 0 in reading order.
pub data Tiling {
  width: Length,
  height: Length,
  columns: Length,
  rows: Length,
  wrap: Wrap = :no_wrap,
}

pub data UnevenSheet { width: Int, height: Int, sprite_width: Int, sprite_height: Int }

pub UnevenSheet is Shown {
  fn text(self) -> Text {
    "a sheet of {@width} by {@height} doesn't divide into sprites of "
      + "{@sprite_width} by {@sprite_height}"
  }
}

pub fn Tiling.of_sheet(sheet: Image, width: Int, height: Int, wrap: Wrap = :no_wrap) -> Tiling
    fails UnevenSheet {
  claim succeeds == fills(sheet, width, height)
  claim every tiling: Tiling {
    tiling.divides(sheet, width, height, wrap) == (succeeds and result == tiling)
  }

  claim if succeeds { result.divides(sheet, width, height, wrap) }

  if not goes_into(width, sheet.width) or not goes_into(height, sheet.height) {
    fail UnevenSheet {
      width: sheet.width,
      height: sheet.height,
      sprite_width: width,
      sprite_height: height,
    }
  }

  Tiling { width, height, columns: sheet.width / width, rows: sheet.height / height, wrap }
}

fn goes_into(part: Int, whole: Int) -> Bool { part >= 1 and whole % part == 0 }

// A single sprite is a sheet of one.
pub fn Tiling.of_sprite(sprite: Image, wrap: Wrap) -> Tiling {
  Tiling { width: sprite.width, height: sprite.height, columns: 1, rows: 1, wrap }
}

// The columns of each tile, and its rows.
pub inline fn Tiling.across(self) -> Axis { Axis { length: @width, wraps: @wrap.across } }

pub inline fn Tiling.down(self) -> Axis { Axis { length: @height, wraps: @wrap.down } }

pub fn Tiling.count(self) -> Size { @columns * @rows }

pub fn Tiling.blank(self) -> Image { image.blank(@columns * @width, @rows * @height) }

// The position of a tile's top left pixel.
pub fn Tiling.corner(self, tile: Size) -> (Size, Size) {
  ((tile % @columns) * @width, (tile / @columns) * @height)
}

pub fn Tiling.paste(self, edit sheet: Image, tile: Size, piece: Image) {
  proved require @fits(sheet)
  require tile < @columns * @rows, piece.width == @width, piece.height == @height
  claim @fits(sheet) and @shows(sheet, tile, piece)
  claim every other in 0..@columns * @rows {
    every y in 0..@height {
      every x in 0..@width {
        if other != tile { @color(sheet, other, x, y) == @color(old sheet, other, x, y) }
      }
    }
  } by {
    tiles_are_apart(self, tile, other, x, y)
  }

  (left, top) = @corner(tile)
  image.paste(edit sheet, piece, left, top)
}

pub fn Tiling.crop(self, sheet: Image, tile: Size) -> Image {
  claim @shows(sheet, tile, result)

  (left, top) = @corner(tile)
  image.crop(sheet, left, top, @width, @height)
}

pub spec fn Tiling.fits(self, sheet: Image) -> Bool {
  sheet.width == @columns * @width and sheet.height == @rows * @height
}

// Tiles of this size fill the sheet exactly.
pub spec fn fills(sheet: Image, width: Int, height: Int) -> Bool {
  width > 0 and height > 0 and sheet.width % width == 0 and sheet.height % height == 0
}

// The sheet divides in this way into tiles of this size and wrap.
pub spec fn Tiling.divides(self, sheet: Image, width: Int, height: Int, wrap: Wrap) -> Bool {
  @width == width and @height == height and @wrap == wrap and @fits(sheet)
}

pub spec fn Tiling.left(self, tile: Int) -> Int { (tile % @columns) * @width }

pub spec fn Tiling.top(self, tile: Int) -> Int { (tile / @columns) * @height }

pub spec fn Tiling.color(self, sheet: Image, tile: Int, x: Int, y: Int) -> u8 {
  color_at(sheet, @left(tile) + x, @top(tile) + y)
}

// The piece is that tile of the sheet.
pub spec fn Tiling.shows(self, sheet: Image, tile: Int, piece: Image) -> Bool {
  piece.width == @width and piece.height == @height and every y in 0..@height {
    every x in 0..@width { @color(sheet, tile, x, y) == color_at(piece, x, y) }
  }
}

proof fn tiles_are_apart(tiling: Tiling, one: Int, other: Int, x: Int, y: Int) {
  spec across = tiling.left(other) + x
  spec down = tiling.top(other) + y

  require 0 <= one,
    0 <= other < tiling.columns * tiling.rows,
    0 <= x < tiling.width,
    0 <= y < tiling.height

  claim 0 <= across < tiling.columns * tiling.width and 0 <= down < tiling.rows * tiling.height
  claim one == other
    or not (0 <= across - tiling.left(one) < tiling.width
      and 0 <= down - tiling.top(one) < tiling.height)
}

pub proof fn Tiling.has_pixel(self, x: Int, y: Int) {
  spec tile = (y / @height) * @columns + x / @width

  require 0 <= x < @columns * @width, 0 <= y < @rows * @height

  claim 0 <= tile < @columns * @rows
  claim x == @left(tile) + x % @width and y == @top(tile) + y % @height
}
