// Prints an SVG picture of a sheet of four sprites: as drawn, doubled and tripled.

import enlarger { Image, RuleSet, Scale }

// Each digit is a palette number, a dot is 0, and a bar separates two sprites.
const drawing: [u8] = embed "sprites.txt"
const sprite_size = 16
const palette: [Str; 6] = ["#cfe8ef", "#fff6e0", "#e5484d", "#f5b83d", "#5b7db1", "#2b2135"]

// The size on screen of an original pixel, which both scales divide.
const zoom = 18

fn read_sheet() -> Image {
  pixels = drawing.replace(".", "0").filter(mark => mark.is_digit()).map(digit => digit - '0')
  Image.new(4 * sprite_size, sprite_size, pixels)
}

fn print_pixels(image: Image, top: Int, size: Int) {
  for y in 0..image.height {
    for x, color in image.row(y) {
      position = "x='{x * size}' y='{top + y * size}'"
      Console.print("<rect {position} width='{size}' height='{size}' fill='{palette[color]}'/>")
    }
  }
}

fn main() {
  sheet = read_sheet()
  band = zoom * (sheet.height + 1)
  size = "width='{zoom * sheet.width}' height='{3 * band}'"
  Console.print("<svg xmlns='http://www.w3.org/2000/svg' {size} shape-rendering='crispEdges'>")
  print_pixels(sheet, 0, zoom)
  for at, scale in Scale.all {
    large = RuleSet.default(scale).enlarge_sheet(sheet, sprite_size, sprite_size)
    print_pixels(large, (at + 1) * band, zoom / scale.factor)
  }

  Console.print("</svg>")
}
