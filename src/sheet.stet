// Enlarges a sheet of sprites, with the kernel that suits its rules.

import ./arithmetic { splits }
import ./axis { Axis, Wrap }
import ./defaults
import ./drawing { Drawing, all_agree }
import ./frame { Frame }
import ./grid { Scale }
import ./image { Image, color_at, pixel }
import ./kernel
import ./picture { has_scale, has_sprite, shrunk, spot_on_sheet }
import ./program { Program }
import ./smooth/plan { Layout }
import ./smooth/smooth
import ./strip { Strip }
import ./view

part proofs/sheet

// The default rules have a kernel of their own, though it can't show them a background. Any others
// are a program for the general one.
pub type Rules = defaults | custom(Program)

// Strips of about this many pixels stay in the cache. A wide image still gets several rows in each,
// since the two extra rows of every strip are overhead.
const strip_pixels = 4096
const min_strip_rows = 8

// A single sprite is a sheet of one.
pub fn enlarge_one(
  rules: Rules,
  scale: Scale,
  sprite: Image,
  wrap: Wrap,
  background: u8? = none,
) -> Image {
  spec whole = Frame { x: 0, y: 0, width: sprite.width, height: sprite.height, wrap }

  claim has_scale(result, scale, sprite)
  claim every drawings: List<Drawing> {
    if rules.follow(drawings, scale) {
      has_sprite(result, drawings, scale, sprite, whole, background)
    }
  } by {
    sheet_has_sprite(
      result,
      drawings,
      scale,
      sprite,
      Axis { length: sprite.width, wraps: wrap.across },
      Axis { length: sprite.height, wraps: wrap.down },
      background,
      whole,
    )
  }

  across = Axis { length: sprite.width, wraps: wrap.across }
  down = Axis { length: sprite.height, wraps: wrap.down }
  enlarge(rules, scale, sprite, across, down, background)
}

// The axes are those of each sprite on the sheet.
pub fn enlarge(
  rules: Rules,
  scale: Scale,
  source: Image,
  across: Axis,
  down: Axis,
  background: u8?,
) -> Image {
  require source.width % across.length == 0, source.height % down.length == 0
  claim has_scale(result, scale, source)
  claim every drawings: List<Drawing> {
    if rules.follow(drawings, scale) {
      is_sheet(result, drawings, scale, source, across, down, background)
    }
  } by {
    bytes_make_sheet(result, rules, drawings, scale, source, across, down, background)
  }

  pixels = if rules is :defaults and background is none {
    smooth.enlarge(scale, source, Layout { across, down })
  } else {
    run_program(rules.program(scale), scale, source, across, down, background)
  }

  image.enlarged(source, scale.factor, pixels)
}

fn Rules.program(self, scale: Scale) -> read Program {
  claim every drawings: List<Drawing> {
    if @follow(drawings, scale) { result.paints_as(drawings) }
  }

  match self {
    :defaults => defaults.general_program(scale)
    :custom(custom) => custom
  }
}

// Feeds an image to the general kernel a strip at a time, and puts the enlarged rows in order.
fn run_program(
  rules: Program,
  scale: Scale,
  source: Image,
  across: Axis,
  down: Axis,
  background: u8?,
) -> List<u8> {
  proved require source.width % across.length == 0, source.height % down.length == 0
  claim has_rows(result, rules, scale, source, across, down, background, source.height)

  factor = scale.factor
  max_rows = min(max(strip_pixels / source.width, min_strip_rows), down.length)

  var current = Strip.new(source.width, max_rows, across, down, background)
  var lines = List.filled(factor * factor * current.capacity, u8(0))
  var pixels = List<u8>()
  pixels.reserve_exact(factor * factor * source.pixels.size)

  var y = 0
  while y < source.height {
    first = y % down.length
    rows = min(max_rows, down.length - first)
    proof arithmetic.column_in_sprite(0, y, source.height, down.length)
    current.load(source, y - first, first, first + rows - 1)
    kernel.run(rules, scale, current, edit lines)
    append_rows(
      edit pixels,
      lines,
      scale,
      current,
      rows,
      proof_only(rules),
      proof_only(source),
      proof_only(y),
    )
    y += rows
  }

  pixels
}

// Puts the kernel's lines in order. The last three parameters say what those are the rows of.
inline fn append_rows(
  edit pixels: List<u8>,
  lines: [u8],
  scale: Scale,
  loaded: Strip,
  rows: Size,
  rules: ProofOnly<Program>,
  source: ProofOnly<Image>,
  top: ProofOnly<Int>,
) {
  spec across = loaded.across
  spec down = loaded.down

  proved require 0 <= top, top + rows <= source.height, loaded.width == source.width
  proved require loaded.size == rows * loaded.width, loaded.shows(source, top, rows)
  proved require kernel.has_lines(lines, rules, scale, loaded, loaded.size)
  proved require has_rows(pixels, rules, scale, source, across, down, loaded.background, top)
  claim has_rows(pixels, rules, scale, source, across, down, loaded.background, top + rows)

  (factor, width) = (scale.factor, scale.factor * loaded.width)
  for row in 0..rows {
    for part in 0..factor {
      spec before = pixels
      pixels.extend(lines[part * factor * loaded.capacity + row * width..][..width])
      proof line_is_appended(
        before, pixels, lines, rules, scale, source, loaded, top, rows, row, part,
      )
    }
  }
}
