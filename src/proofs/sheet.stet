// What an enlarged sheet has to be, and why each kernel's bytes are that.

part of sheet

// The rules paint just what these drawings do, and the drawings never disagree.
pub spec fn Rules.follow(self, drawings: [Drawing], scale: Scale) -> Bool {
  opaque
  all_agree(drawings) and match self {
    :defaults => view.paint_alike(drawings, defaults.drawings(scale))
    :custom(custom) => custom.paints_as(drawings)
  }
}

spec fn is_sheet(
  large: Image,
  drawings: [Drawing],
  scale: Scale,
  source: Image,
  tiling: Tiling,
  background: u8?,
) -> Bool {
  opaque
  every y in 0..large.height {
    every x in 0..large.width {
      is_right(drawings, scale, source, tiling, background, x, y, color_at(large, x, y))
    }
  }
}

spec fn is_right(
  drawings: [Drawing],
  scale: Scale,
  source: Image,
  tiling: Tiling,
  background: u8?,
  x: Size,
  y: Size,
  color: u8,
) -> Bool {
  spot = spot_on_sheet(tiling, shrunk(x, scale), shrunk(y, scale))
  picture.is_right(drawings, scale, source, spot, x, y, color, background)
}

// This is the color for a byte of the picture, by any drawings that the program follows.
spec fn is_right_byte(
  rules: Program,
  scale: Scale,
  source: Image,
  tiling: Tiling,
  background: u8?,
  at: Int,
  color: u8,
) -> Bool {
  opaque
  (x, y) = (at.floor_mod(scale.factor * source.width), at.floor_div(scale.factor * source.width))
  0 <= y < scale.factor * source.height and every drawings: List<Drawing> {
    if all_agree(drawings) and rules.paints_as(drawings) {
      is_right(drawings, scale, source, tiling, background, x, y, color)
    }
  }
}

spec fn has_lines(
  pixels: [u8],
  rules: Program,
  scale: Scale,
  source: Image,
  tiling: Tiling,
  background: u8?,
  count: Int,
) -> Bool {
  pixels.size == count * (scale.factor * source.width) and every at, color in pixels {
    is_right_byte(rules, scale, source, tiling, background, at, color)
  }
}

spec fn has_rows(
  pixels: [u8],
  rules: Program,
  scale: Scale,
  source: Image,
  tiling: Tiling,
  background: u8?,
  count: Int,
) -> Bool {
  has_lines(pixels, rules, scale, source, tiling, background, scale.factor * count)
}

proof fn byte_is_right(
  lines: [u8],
  rules: Program,
  scale: Scale,
  source: Image,
  loaded: StripBuffer,
  top: Int,
  rows: Int,
  row: Int,
  part: Int,
  x: Size,
) {
  spec factor = scale.factor
  spec width = factor * source.width

  require 0 <= top, top + rows <= source.height, loaded.width == source.width
  require loaded.size == rows * loaded.width, loaded.shows(source, top, rows)
  require kernel.has_lines(lines, rules, scale, loaded, loaded.size)
  require 0 <= row < rows, 0 <= part < factor, x < width

  spec color = pixel(lines, part * factor * loaded.capacity + row * width + x)
  claim is_right_byte(
    rules,
    scale,
    source,
    loaded.tiling,
    loaded.background,
    (factor * (top + row) + part) * width + x,
    color,
  )

  y = factor * (top + row) + part
  (at, column) = (row * source.width + shrunk(x, scale), x - factor * shrunk(x, scale))
  splits(y * width + x, width, y, x)
  arithmetic.row_in_strip(row, shrunk(x, scale), source.width, rows)
  prove kernel.line_index(scale, loaded.capacity, at, column, part)
    == part * factor * loaded.capacity + row * width + x
  seen = picture.view_of(source, spot_on_sheet(loaded.tiling, shrunk(x, scale), top + row))
    .against(loaded.background)
  prove every drawings: List<Drawing> {
    if all_agree(drawings) and rules.paints_as(drawings) {
      is_right(drawings, scale, source, loaded.tiling, loaded.background, x, y, color)
    }
  } by {
    kernel.result_is_the_outcome(
      rules,
      drawings,
      loaded,
      at,
      seen,
      picture.place_of(scale, x, y),
      color,
    )
  }
}

proof fn line_is_appended(
  before: [u8],
  pixels: [u8],
  lines: [u8],
  rules: Program,
  scale: Scale,
  source: Image,
  loaded: StripBuffer,
  top: Int,
  rows: Int,
  row: Int,
  part: Int,
) {
  spec factor = scale.factor
  spec width = factor * source.width
  spec start = part * factor * loaded.capacity + row * width

  require 0 <= top, top + rows <= source.height, loaded.width == source.width
  require loaded.size == rows * loaded.width, loaded.shows(source, top, rows)
  require kernel.has_lines(lines, rules, scale, loaded, loaded.size)
  require 0 <= row < rows, 0 <= part < factor, 0 <= start, start + width <= lines.size
  require pixels == before + lines[start..start + width]
  require has_lines(
    before,
    rules,
    scale,
    source,
    loaded.tiling,
    loaded.background,
    factor * (top + row) + part,
  )

  claim has_lines(
    pixels,
    rules,
    scale,
    source,
    loaded.tiling,
    loaded.background,
    factor * (top + row) + part + 1,
  )

  prove every at in before.size..pixels.size {
    is_right_byte(rules, scale, source, loaded.tiling, loaded.background, at, pixels[at])
  } by {
    byte_is_right(lines, rules, scale, source, loaded, top, rows, row, part, at - before.size)
  }
}

pub proof fn alike_rules_are_as_right(
  one: [Drawing],
  other: [Drawing],
  scale: Scale,
  source: Image,
  spot: picture.Spot,
  x: Size,
  y: Size,
  color: u8,
) {
  require view.paint_alike(one, other),
    picture.is_right(other, scale, source, spot, x, y, color, none)
  claim picture.is_right(one, scale, source, spot, x, y, color, none)
}

proof fn bytes_make_sheet(
  large: Image,
  rules: Rules,
  drawings: List<Drawing>,
  scale: Scale,
  source: Image,
  tiling: Tiling,
  background: u8?,
) {
  require drawings.size <= 1 << 48  // `is_right_byte` only covers the Lists that code can hold.
  require rules.follow(drawings, scale), has_scale(large, scale, source)
  require if rules.use_own_kernel(background) {
    smooth.is_enlarged(scale.factor, source, Layout { tiling }, large.pixels, source.height)
  } else {
    has_rows(large.pixels, rules.program(scale), scale, source, tiling, background, source.height)
  }

  claim is_sheet(large, drawings, scale, source, tiling, background)

  prove every y in 0..large.height {
    every x in 0..large.width {
      is_right(drawings, scale, source, tiling, background, x, y, color_at(large, x, y))
    }
  } by {
    if not rules.use_own_kernel(background) {
      arithmetic.row_in_strip(y, x, large.width, large.height)
      prove is_right_byte(
        rules.program(scale),
        scale,
        source,
        tiling,
        background,
        y * large.width + x,
        color_at(large, x, y),
      )
    } else {
      smooth.pixel_is_right(large, scale, source, Layout { tiling }, x, y)
      spot = spot_on_sheet(tiling, shrunk(x, scale), shrunk(y, scale))
      alike_rules_are_as_right(
        drawings,
        defaults.drawings(scale),
        scale,
        source,
        spot,
        x,
        y,
        color_at(large, x, y),
      )
    }
  }
}

proof fn sheet_has_sprite(
  large: Image,
  drawings: [Drawing],
  scale: Scale,
  source: Image,
  tiling: Tiling,
  background: u8?,
  frame: Frame,
) {
  require is_sheet(large, drawings, scale, source, tiling, background),
    frame.is_on_grid(tiling.width, tiling.height, tiling.wrap)
  claim has_sprite(large, drawings, scale, source, frame, background)

  prove every x in frame.x..frame.x + frame.width {
    every y in frame.y..frame.y + frame.height {
      spot_on_sheet(tiling, x, y) == picture.spot_in(frame, x, y)
    }
  }
}
