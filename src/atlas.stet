// Enlarges a sheet whose sprites are packed at any positions and sizes.

import ./defaults
import ./drawing { Drawing }
import ./frame { Frame, can_pack, overlap, whole_frame }
import ./grid { Scale }
import ./image { Image, color_at }
import ./picture { has_plain_gaps, has_scale, has_sprite, shrunk, spot_in }
import ./program { Program }
import ./sheet { Rules }
import ./smooth/packing { Packing }
import ./smooth/plan { Layout }
import ./smooth/smooth
import ./sweep { FrameError, is_first_error, is_listed_in }
import ./tiling { Tiling }

part proofs/atlas

pub fn enlarge(rules: Rules, scale: Scale, source: Image, frames: [Frame], background: u8?) -> Image
    fails FrameError {
  claim succeeds == can_pack(frames, source.width, source.height)
  claim if fails error { is_first_error(error, frames, source.width, source.height) }
  claim if succeeds {
    has_scale(result, scale, source) and has_plain_gaps(result, scale, source, frames)
  }

  claim every drawings: List<Drawing> {
    every frame in frames {
      if succeeds and rules.follow(drawings, scale) {
        has_sprite(result, drawings, scale, source, frame, background)
      }
    }
  }

  (sprites, packed) = sweep.arrange(source, frames) else fail sweep.first_error(source, frames)
  if rules.use_own_kernel(background) {
    var large = enlarge_packed(scale, source, packed)
    var wrapping = take sprites
    wrapping.retain(n => frames[n].wrap is not :no_wrap)
    repaint_all(edit large, rules, scale, source, frames, wrapping, background)
    return large
  }

  var large = enlarge_to_blocks(scale, source, proof_only(frames))
  repaint_all(edit large, rules, scale, source, frames, sprites, background)
  large
}

// Repaints the frames at the `chosen` positions in the list.
inline fn repaint_all(
  edit large: Image,
  rules: Rules,
  scale: Scale,
  source: Image,
  frames: [Frame],
  chosen: [Int],
  background: u8?,
) {
  proved require can_pack(frames, source.width, source.height)
  proved require has_scale(large, scale, source), has_plain_gaps(large, scale, source, frames)
  claim has_scale(large, scale, source) and has_plain_gaps(large, scale, source, frames)
  claim every drawings: List<Drawing> {
    every frame in frames {
      if rules.follow(drawings, scale)
          and (is_listed_in(chosen, frames, frame)
            or has_sprite(old large, drawings, scale, source, frame, background)) {
        has_sprite(large, drawings, scale, source, frame, background)
      }
    }
  }

  for n in chosen {
    repaint(edit large, rules, scale, source, frames[n], background, proof_only(frames))
  }
}

// Enlarges one of the frames by itself, and pastes it over the picture.
inline fn repaint(
  edit large: Image,
  rules: Rules,
  scale: Scale,
  source: Image,
  frame: Frame,
  background: u8?,
  frames: ProofOnly<List<Frame>>,
) {
  proved require can_pack(frames, source.width, source.height),
    frames.has(frame),
    has_scale(large, scale, source)
  claim has_scale(large, scale, source)
  claim if has_plain_gaps(old large, scale, source, frames) {
    has_plain_gaps(large, scale, source, frames)
  }

  claim every drawings: List<Drawing> {
    every other in frames {
      if rules.follow(drawings, scale)
          and (other == frame
            or has_sprite(old large, drawings, scale, source, other, background)) {
        has_sprite(large, drawings, scale, source, other, background)
      }
    }
  }

  sprite = image.crop(source, frame.x, frame.y, frame.width, frame.height)
  enlarged = sheet.enlarge_one(rules, scale, sprite, frame.wrap, background)
  image.paste(edit large, enlarged, scale.factor * frame.x, scale.factor * frame.y)
  proof pasting_stays_in_frame(old large, large, enlarged, scale, source, frame, background, frames)
  prove every drawings: List<Drawing> {
    if rules.follow(drawings, scale) {
      has_sprite(large, drawings, scale, source, frame, background)
    }
  } by {
    sprite_is_moved(large, enlarged, drawings, scale, source, sprite, frame, background)
  }
}

fn enlarge_to_blocks(scale: Scale, source: Image, frames: ProofOnly<List<Frame>>) -> Image {
  claim has_scale(result, scale, source) and has_plain_gaps(result, scale, source, frames)

  no_rules: Rules = :custom(Program.new([]))
  prove no_rules.follow([], scale)
  blocks = sheet.enlarge_one(no_rules, scale, source, :no_wrap)
  proof no_rules_give_blocks(blocks, scale, source, frames)
  blocks
}

// Enlarges all the frames at once by the default rules, as if none of them wrapped.
fn enlarge_packed(scale: Scale, source: Image, packed: Packing) -> Image {
  proved require packed.is_complete(source.width, source.height), packed.width == source.width
  proved require can_pack(packed.frames, source.width, source.height)
  claim has_scale(result, scale, source) and has_plain_gaps(result, scale, source, packed.frames)
  claim every drawings: List<Drawing> {
    every frame in packed.frames {
      if frame.wrap is :no_wrap and Rules.defaults.follow(drawings, scale) {
        has_sprite(result, drawings, scale, source, frame, none)
      }
    }
  }

  layout = Layout { tiling: Tiling.of_sprite(source, :no_wrap), packing: packed }
  large = image.enlarged(source, scale.factor, smooth.enlarge(scale, source, layout))
  proof packing_gives_sprites(large, scale, source, layout, packed)
  large
}
