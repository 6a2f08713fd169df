// What the default kernel's whole picture has to be.

part of smooth

// The picture has what the default rules make of the source's first `rows` rows.
pub spec fn is_enlarged(
  factor: Int,
  source: Image,
  layout: Layout,
  large: [u8],
  rows: Int,
) -> Bool {
  has_rows(factor, source, layout, large, 0, rows)
}

spec fn has_rows(
  factor: Int,
  source: Image,
  layout: Layout,
  band: [u8],
  top: Int,
  bottom: Int,
) -> Bool {
  start = row_start(factor, source, top)
  every at in start..row_start(factor, source, bottom) {
    at - start < band.size and is_right(factor, source, layout, at, band[at - start])
  }
}

spec fn row_start(factor: Int, source: Image, y: Int) -> Int {
  y * (factor * factor * source.width)
}

// This is the color for a byte of the picture.
pub spec fn is_right(factor: Int, source: Image, layout: Layout, at: Int, color: u8) -> Bool {
  opaque
  scale = scale_of(factor)
  (x, y) = (at.floor_mod(scale.factor * source.width), at.floor_div(scale.factor * source.width))
  0 <= y < scale.factor * source.height
    and picture.is_right(
      defaults.drawings(scale),
      scale,
      source,
      layout.spot(picture.shrunk(x, scale), picture.shrunk(y, scale)),
      x,
      y,
      color,
      none,
    )
}

proof fn output_is_right(factor: Int, source: Image, layout: Layout, matched: Matched, top: Int) {
  spec start = row_start(factor, source, top)

  require factor is 2 | 3, plan.is_matched(factor, matched, source, layout, top)
  require matched.width == source.width, 0 <= top, top + matched.count <= source.height

  claim row_start(factor, source, top + matched.count) == start + matched.size(factor)
  claim every at in start..start + matched.size(factor) {
    is_right(factor, source, layout, at, matched.output(factor, at - start))
  } by {
    line = factor * source.width
    (x, y) = ((at - start) % line, (at - start) / line)
    if y >= factor * matched.count { mul_monotonic(factor * matched.count, y, line) }
    splits(at, line, factor * top + y, x)
    paint.output_in_line(matched, factor, y / factor, y % factor, x)
    prove matched.line_start(factor, y / factor, y % factor) + x == at - start
    prove (factor * top + y) / factor == top + y / factor
      and (factor * top + y) % factor == y % factor
  }
}

pub proof fn pixel_is_right(
  large: Image,
  scale: Scale,
  source: Image,
  layout: Layout,
  x: Size,
  y: Size,
) {
  require is_enlarged(scale.factor, source, layout, large.pixels, source.height)
  require picture.has_scale(large, scale, source), x < large.width, y < large.height

  spec spot = layout.spot(picture.shrunk(x, scale), picture.shrunk(y, scale))
  claim picture.is_right(
    defaults.drawings(scale),
    scale,
    source,
    spot,
    x,
    y,
    image.color_at(large, x, y),
    none,
  )

  arithmetic.row_in_strip(y, x, large.width, large.height)
  prove is_right(scale.factor, source, layout, y * large.width + x, image.color_at(large, x, y))
}
