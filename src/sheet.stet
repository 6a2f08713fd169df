// Enlarges a sheet of sprites, with the kernel that suits its rules.

import ./arithmetic { splits }
import ./axis { Wrap }
import ./defaults
import ./drawing { Drawing, all_agree }
import ./frame { Frame, whole_frame }
import ./grid { Scale }
import ./image { Image, color_at, pixel }
import ./kernel
import ./picture { has_scale, has_sprite, shrunk, spot_on_sheet }
import ./program { Program }
import ./smooth/plan { Layout }
import ./smooth/smooth
import ./strip_buffer { StripBuffer }
import ./strips { wanted_rows }
import ./tiling { Tiling, fills }
import ./view

part proofs/sheet

pub type Rules = defaults | custom(Program)

// The default rules have a kernel of their own, though it can't show them a background. The general
// kernel does everything else, by running the rules as a program.
pub fn Rules.use_own_kernel(self, background: u8?) -> Bool {
  self is :defaults and background is none
}

pub fn enlarge_one(
  rules: Rules,
  scale: Scale,
  sprite: Image,
  wrap: Wrap,
  background: u8? = none,
) -> Image {
  claim has_scale(result, scale, sprite)
  claim every drawings: List<Drawing> {
    if rules.follow(drawings, scale) {
      has_sprite(result, drawings, scale, sprite, whole_frame(sprite, wrap), background)
    }
  }

  enlarge(rules, scale, sprite, Tiling.of_sprite(sprite, wrap), background)
}

pub inline fn enlarge(
  rules: Rules,
  scale: Scale,
  source: Image,
  tiling: Tiling,
  background: u8?,
) -> Image {
  proved require fills(source, tiling.width, tiling.height)
  claim has_scale(result, scale, source)
  claim every drawings: List<Drawing> {
    every frame: Frame {
      if rules.follow(drawings, scale)
          and frame.is_on_grid(tiling.width, tiling.height, tiling.wrap) {
        has_sprite(result, drawings, scale, source, frame, background)
      }
    }
  } by {
    bytes_make_sheet(result, rules, drawings, scale, source, tiling, background)
    sheet_has_sprite(result, drawings, scale, source, tiling, background, frame)
  }

  pixels = if rules.use_own_kernel(background) {
    smooth.enlarge(scale, source, Layout { tiling })
  } else {
    run_program(rules.program(scale), scale, source, tiling, background)
  }

  image.enlarged(source, scale.factor, pixels)
}

fn Rules.program(self, scale: Scale) -> read Program {
  claim every drawings: List<Drawing> {
    if @follow(drawings, scale) { result.paints_as(drawings) }
  }

  match self {
    :defaults => defaults.general_program(scale)
    :custom(custom) => custom
  }
}

// Feeds an image to the general kernel a strip at a time, and puts the enlarged rows in order.
fn run_program(
  rules: Program,
  scale: Scale,
  source: Image,
  tiling: Tiling,
  background: u8?,
) -> List<u8> {
  proved require fills(source, tiling.width, tiling.height)
  claim has_rows(result, rules, scale, source, tiling, background, source.height)

  factor = scale.factor
  max_rows = min(wanted_rows(source.width), tiling.height)

  var current = StripBuffer.new(source.width, max_rows, tiling, background)
  var lines = List.filled(factor * factor * current.capacity, u8(0))
  var pixels = List<u8>()
  pixels.reserve_exact(factor * factor * source.pixels.size)

  var y = 0
  while y < source.height {
    first = y % tiling.height
    rows = min(max_rows, tiling.height - first)
    proof arithmetic.column_in_sprite(0, y, source.height, tiling.height)
    current.load(source, y - first, first, first + rows - 1)
    kernel.run(rules, scale, current, edit lines)
    append_rows(
      edit pixels,
      lines,
      scale,
      current,
      rows,
      proof_only(rules),
      proof_only(source),
      proof_only(y),
    )
    y += rows
  }

  pixels
}

// Puts the kernel's lines in order. The last three parameters say what those are the rows of.
inline fn append_rows(
  edit pixels: List<u8>,
  lines: [u8],
  scale: Scale,
  loaded: StripBuffer,
  rows: Size,
  rules: ProofOnly<Program>,
  source: ProofOnly<Image>,
  top: ProofOnly<Int>,
) {
  proved require 0 <= top, top + rows <= source.height, loaded.width == source.width
  proved require loaded.size == rows * loaded.width, loaded.shows(source, top, rows)
  proved require kernel.has_lines(lines, rules, scale, loaded, loaded.size)
  proved require has_rows(pixels, rules, scale, source, loaded.tiling, loaded.background, top)
  claim has_rows(pixels, rules, scale, source, loaded.tiling, loaded.background, top + rows)

  (factor, width) = (scale.factor, scale.factor * loaded.width)
  for row in 0..rows {
    for part in 0..factor {
      spec before = pixels
      pixels.extend(lines[part * factor * loaded.capacity + row * width..][..width])
      proof line_is_appended(
        before, pixels, lines, rules, scale, source, loaded, top, rows, row, part,
      )
    }
  }
}
