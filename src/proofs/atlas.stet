// Why each way of painting an atlas leaves its frames and its gaps right.

part of atlas

proof fn no_rules_give_blocks(large: Image, scale: Scale, source: Image, frames: [Frame]) {
  require has_scale(large, scale, source)
  require has_sprite(large, [], scale, source, whole_frame(source, :no_wrap), none)

  claim has_plain_gaps(large, scale, source, frames)
}

proof fn packing_gives_sprites(
  large: Image,
  scale: Scale,
  source: Image,
  layout: Layout,
  packed: Packing,
) {
  require has_scale(large, scale, source),
    identical(layout.packing, packed),
    packed.width == source.width
  require smooth.is_enlarged(scale.factor, source, layout, large.pixels, source.height)
  require can_pack(packed.frames, source.width, source.height)
  claim has_plain_gaps(large, scale, source, packed.frames)
  claim every drawings: List<Drawing> {
    every frame in packed.frames {
      if frame.wrap is :no_wrap and Rules.defaults.follow(drawings, scale) {
        has_sprite(large, drawings, scale, source, frame, none)
      }
    }
  } by {
    prove every y in 0..large.height {
      every x in 0..large.width {
        (small_x, small_y) = (shrunk(x, scale), shrunk(y, scale))
        if frame.has(small_x, small_y) {
          picture.is_right(
            drawings,
            scale,
            source,
            spot_in(frame, small_x, small_y),
            x,
            y,
            color_at(large, x, y),
            none,
          )
        }
      }
    } by {
      spot = packed.spot(shrunk(x, scale), shrunk(y, scale))
      smooth.pixel_is_right(large, scale, source, layout, x, y)
      packing.spot_is_its_frames(packed, source.height, shrunk(x, scale), shrunk(y, scale))
      sheet.alike_rules_are_as_right(
        drawings,
        defaults.drawings(scale),
        scale,
        source,
        spot,
        x,
        y,
        color_at(large, x, y),
      )
    }
  }

  prove every y in 0..large.height {
    every x in 0..large.width {
      (small_x, small_y) = (shrunk(x, scale), shrunk(y, scale))
      (any frame in packed.frames { frame.has(small_x, small_y) })
        or color_at(large, x, y) == color_at(source, small_x, small_y)
    }
  } by {
    smooth.pixel_is_right(large, scale, source, layout, x, y)
    prove picture.view_of(source, packed.spot(shrunk(x, scale), shrunk(y, scale))).is_lone()
  }
}

proof fn pasting_stays_in_frame(
  before: Image,
  large: Image,
  piece: Image,
  scale: Scale,
  source: Image,
  frame: Frame,
  background: u8?,
  frames: [Frame],
) {
  require can_pack(frames, source.width, source.height), frames.has(frame)
  require has_scale(before, scale, source), has_scale(large, scale, source)
  require piece.width == scale.factor * frame.width, piece.height == scale.factor * frame.height
  require image.has_pasted(
    large,
    before,
    piece,
    scale.factor * frame.x,
    scale.factor * frame.y,
    piece.height,
  )
  claim if has_plain_gaps(before, scale, source, frames) {
    has_plain_gaps(large, scale, source, frames)
  }

  claim every drawings: List<Drawing> {
    every other in frames {
      if other != frame and has_sprite(before, drawings, scale, source, other, background) {
        has_sprite(large, drawings, scale, source, other, background)
      }
    }
  } by {
    prove not overlap(other, frame)
  }
}

proof fn sprite_is_moved(
  large: Image,
  piece: Image,
  drawings: [Drawing],
  scale: Scale,
  source: Image,
  sprite: Image,
  frame: Frame,
  background: u8?,
) {
  spec left = scale.factor * frame.x
  spec top = scale.factor * frame.y
  spec whole = whole_frame(sprite, frame.wrap)

  require frame.is_within(source.width, source.height),
    sprite.width == frame.width,
    sprite.height == frame.height
  require every y in 0..frame.height {
    every x in 0..frame.width {
      color_at(sprite, x, y) == color_at(source, frame.x + x, frame.y + y)
    }
  }

  require has_scale(piece, scale, sprite),
    has_sprite(piece, drawings, scale, sprite, whole, background)
  require every y in 0..large.height {
    every x in 0..large.width {
      if left <= x < left + piece.width and top <= y < top + piece.height {
        color_at(large, x, y) == color_at(piece, x - left, y - top)
      }
    }
  }

  claim has_sprite(large, drawings, scale, source, frame, background)

  prove every y in 0..large.height {
    every x in 0..large.width {
      (small_x, small_y) = (shrunk(x, scale), shrunk(y, scale))
      if frame.has(small_x, small_y) {
        picture.is_right(
          drawings,
          scale,
          source,
          spot_in(frame, small_x, small_y),
          x,
          y,
          color_at(large, x, y),
          background,
        )
      }
    }
  } by {
    prove left <= x < left + piece.width and top <= y < top + piece.height
    prove shrunk(x - left, scale) == shrunk(x, scale) - frame.x
      and shrunk(y - top, scale) == shrunk(y, scale) - frame.y
    (near, far) = (
      spot_in(whole, shrunk(x - left, scale), shrunk(y - top, scale)),
      spot_in(frame, shrunk(x, scale), shrunk(y, scale)),
    )
    prove picture.is_right(
      drawings,
      scale,
      sprite,
      near,
      x - left,
      y - top,
      color_at(piece, x - left, y - top),
      background,
    )

    prove picture.view_of(sprite, near) == picture.view_of(source, far)
  }
}
