// What the sweep knows at each point. It takes a row's frames from the last in the list to the
// first, so a point is a row, and the number of frames that it has yet to look at there.

part of atlas

// The frames before the one that's blamed can be packed, but not along with it.
pub spec fn is_first_error(error: FrameError, frames: [Frame], width: Int, height: Int) -> Bool {
  any n in 0..frames.size {
    can_pack(frames[..n], width, height) and match error {
      :outside(frame) => frame == frames[n] and not frame.is_within(width, height)
      :overlapping(frame) => frame == frames[n]
        and any earlier in frames[..n] { overlap(earlier, frame) }
    }
  }
}

spec fn has_overlap(frames: [Frame]) -> Bool {
  any one in frames {
    any other in frames { overlap(one, other) }
  }
}

spec fn has_tops(lists: RowLists, frames: [Frame]) -> Bool {
  lists.row_by_frame.size == frames.size and every n, frame in frames {
    frame.x >= 0
      and frame.y >= 0
      and lists.row_by_frame[n] == if frame.is_empty() { no_row } else { frame.y }
  }
}

spec fn has_bottoms(lists: RowLists, frames: [Frame]) -> Bool {
  lists.row_by_frame.size == frames.size and every n, frame in frames {
    lists.row_by_frame[n] == if frame.is_empty() { no_row } else { frame.y + frame.height - 1 }
  }
}

spec fn is_listed_in(sprites: [Int], frames: [Frame], frame: Frame) -> Bool {
  any n in sprites { frames.get(n) == frame }
}

spec fn lists_all(sprites: [Int], frames: [Frame]) -> Bool {
  every frame in frames { frame.is_empty() or is_listed_in(sprites, frames, frame) }
}

spec fn is_seen(frames: [Frame], n: Int, y: Int, left: Int) -> Bool {
  0 <= n < frames.size
    and not frames[n].is_empty()
    and (frames[n].y < y or (frames[n].y == y and n >= left))
}

// A frame that's been seen has this pixel, and the one `reach` to its right.
spec fn is_taken(frames: [Frame], x: Int, y: Int, left: Int, reach: Int) -> Bool {
  any n, frame in frames {
    is_seen(frames, n, y, left) and frame.has(x, y) and frame.has(x + reach, y)
  }
}

spec fn Sweep.has_reached(self, frames: [Frame], y: Int, left: Int) -> Bool {
  opaque
  @has_bits(frames, y, left) and @knows_frames(frames, y, left) and none_overlap(frames, y, left)
}

spec fn Sweep.has_bits(self, frames: [Frame], y: Int, left: Int) -> Bool {
  every x: Int {
    bit(@taken, x) == is_taken(frames, x, y, left, 0)
      and bit(@whole, x) == is_taken(frames, x, y, left, 1)
  }
}

spec fn Sweep.knows_frames(self, frames: [Frame], y: Int, left: Int) -> Bool {
  (every n in @latest_by_left { n == no_frame or is_seen(frames, n, y, left) })
    and every n, frame in frames {
      if is_seen(frames, n, y, left) {
        is_listed_in(@sprites, frames, frame)
          and (y >= frame.y + frame.height
            or frames.get(@latest_by_left.get(frame.x) else no_frame) == frame)
      }
    }
}

spec fn none_overlap(frames: [Frame], y: Int, left: Int) -> Bool {
  every n, one in frames {
    every m, other in frames {
      if is_seen(frames, n, y, left) and is_seen(frames, m, y, left) { not overlap(one, other) }
    }
  }
}

spec fn is_freed(frames: [Frame], x: Int, y: Int, left: Int) -> Bool {
  any n, frame in frames { n >= left and frame.has(x, y) and not frame.has(x, y + 1) }
}

spec fn Sweep.has_left(self, before: Sweep, frames: [Frame], y: Int, left: Int) -> Bool {
  @latest_by_left == before.latest_by_left
    and @sprites == before.sprites
    and @whole.size == before.whole.size
    and every x: Int {
      bit(@taken, x) == (bit(before.taken, x) and not is_freed(frames, x, y, left))
        and bit(@whole, x) == (bit(before.whole, x) and not is_freed(frames, x, y, left))
    }
}

proof fn sweep_skips(sweep: Sweep, frames: [Frame], y: Int, left: Int, fewer: Int) {
  require sweep.has_reached(frames, y, left), 0 <= fewer <= left <= frames.size
  require every n in fewer..left { frames[n].is_empty() or frames[n].y != y }
  claim sweep.has_reached(frames, y, fewer)
}

proof fn new_frame_enters(before: Sweep, after: Sweep, frames: [Frame], n: Size) {
  require n < frames.size, not frames[n].is_empty(), before.has_reached(frames, frames[n].y, n + 1)

  spec frame = frames[n]

  require every x in frame.x..frame.x + frame.width { not bit(before.taken, x) }
  require every x: Int {
    bit(after.taken, x) == (bit(before.taken, x) or frame.x <= x < frame.x + frame.width)
  }

  require every x: Int {
    bit(after.whole, x) == (bit(before.whole, x) or frame.x <= x < frame.x + frame.width - 1)
  }

  require 0 <= frame.x < before.latest_by_left.size,
    after.latest_by_left == before.latest_by_left.with_item_at(frame.x, n)
  require after.sprites == before.sprites + [n]

  claim after.has_reached(frames, frame.y, n)

  y = frame.y
  prove every m, other in frames {
    if is_seen(frames, m, y, n + 1) {
      not (other.has(max(other.x, frame.x), y) and frame.has(max(other.x, frame.x), y))
    }
  } by {
    prove bit(before.taken, max(other.x, frame.x))
      == is_taken(frames, max(other.x, frame.x), y, n + 1, 0)
  }

  prove after.has_bits(frames, y, n)
}

proof fn frame_meets_another(
  before: Sweep,
  after: Sweep,
  frames: [Frame],
  n: Size,
  is_repeat: Bool,
) {
  require n < frames.size, not frames[n].is_empty(), before.has_reached(frames, frames[n].y, n + 1)

  spec frame = frames[n]

  require any x in frame.x..frame.x + frame.width { bit(before.taken, x) }
  require every x: Int {
    bit(after.taken, x) == (bit(before.taken, x) or frame.x <= x < frame.x + frame.width)
  }

  require identical(after, Sweep { ..before, taken: after.taken })
  require is_repeat == (frames.get(before.latest_by_left.get(frame.x) else no_frame) == frame)

  claim if is_repeat { after.has_reached(frames, frame.y, n) } else { has_overlap(frames) }
}

proof fn next_row_is_reached(before: Sweep, after: Sweep, frames: [Frame], y: Int) {
  require before.has_reached(frames, y, 0), after.has_left(before, frames, y, 0)
  claim after.has_reached(frames, y + 1, frames.size)
  claim every x: Int { bit(after.whole, x) == has_quad(frames, x, y) }

  prove none_overlap(frames, y + 1, frames.size)
  prove every x: Int {
    every frame in frames {
      if frame.has(x, y) { is_freed(frames, x, y, 0) == not frame.has(x, y + 1) }
    }
  }
}

proof fn no_rules_give_blocks(large: Image, scale: Scale, source: Image, frames: [Frame]) {
  require has_scale(large, scale, source)
  require has_sprite(large, [], scale, source, whole_frame(source, :no_wrap), none)

  claim has_plain_gaps(large, scale, source, frames)
}

proof fn packing_gives_sprites(
  large: Image,
  scale: Scale,
  source: Image,
  layout: Layout,
  packed: Packing,
) {
  require has_scale(large, scale, source),
    identical(layout.packing, packed),
    packed.width == source.width
  require smooth.is_enlarged(scale.factor, source, layout, large.pixels, source.height)
  require can_pack(packed.frames, source.width, source.height)
  claim has_plain_gaps(large, scale, source, packed.frames)
  claim every drawings: List<Drawing> {
    every frame in packed.frames {
      if frame.wrap is :no_wrap and Rules.defaults.follow(drawings, scale) {
        has_sprite(large, drawings, scale, source, frame, none)
      }
    }
  } by {
    prove every y in 0..large.height {
      every x in 0..large.width {
        (small_x, small_y) = (shrunk(x, scale), shrunk(y, scale))
        if frame.has(small_x, small_y) {
          picture.is_right(
            drawings,
            scale,
            source,
            spot_in(frame, small_x, small_y),
            x,
            y,
            color_at(large, x, y),
            none,
          )
        }
      }
    } by {
      spot = packed.spot(shrunk(x, scale), shrunk(y, scale))
      smooth.pixel_is_right(large, scale, source, layout, x, y)
      packing.spot_is_its_frames(packed, source.height, shrunk(x, scale), shrunk(y, scale))
      sheet.alike_rules_are_as_right(
        drawings,
        defaults.drawings(scale),
        scale,
        source,
        spot,
        x,
        y,
        color_at(large, x, y),
      )
    }
  }

  prove every y in 0..large.height {
    every x in 0..large.width {
      (small_x, small_y) = (shrunk(x, scale), shrunk(y, scale))
      (any frame in packed.frames { frame.has(small_x, small_y) })
        or color_at(large, x, y) == color_at(source, small_x, small_y)
    }
  } by {
    smooth.pixel_is_right(large, scale, source, layout, x, y)
    prove picture.view_of(source, packed.spot(shrunk(x, scale), shrunk(y, scale))).is_lone()
  }
}

proof fn pasting_stays_in_frame(
  before: Image,
  large: Image,
  piece: Image,
  scale: Scale,
  source: Image,
  frame: Frame,
  background: u8?,
  frames: [Frame],
) {
  require can_pack(frames, source.width, source.height), frames.has(frame)
  require has_scale(before, scale, source), has_scale(large, scale, source)
  require piece.width == scale.factor * frame.width, piece.height == scale.factor * frame.height
  require image.has_pasted(
    large,
    before,
    piece,
    scale.factor * frame.x,
    scale.factor * frame.y,
    piece.height,
  )
  claim if has_plain_gaps(before, scale, source, frames) {
    has_plain_gaps(large, scale, source, frames)
  }

  claim every drawings: List<Drawing> {
    every other in frames {
      if other != frame and has_sprite(before, drawings, scale, source, other, background) {
        has_sprite(large, drawings, scale, source, other, background)
      }
    }
  } by {
    prove not overlap(other, frame)
  }
}

proof fn sprite_is_moved(
  large: Image,
  piece: Image,
  drawings: [Drawing],
  scale: Scale,
  source: Image,
  sprite: Image,
  frame: Frame,
  background: u8?,
) {
  spec left = scale.factor * frame.x
  spec top = scale.factor * frame.y
  spec whole = whole_frame(sprite, frame.wrap)

  require frame.is_within(source.width, source.height),
    sprite.width == frame.width,
    sprite.height == frame.height
  require every y in 0..frame.height {
    every x in 0..frame.width {
      color_at(sprite, x, y) == color_at(source, frame.x + x, frame.y + y)
    }
  }

  require has_scale(piece, scale, sprite),
    has_sprite(piece, drawings, scale, sprite, whole, background)
  require every y in 0..large.height {
    every x in 0..large.width {
      if left <= x < left + piece.width and top <= y < top + piece.height {
        color_at(large, x, y) == color_at(piece, x - left, y - top)
      }
    }
  }

  claim has_sprite(large, drawings, scale, source, frame, background)

  prove every y in 0..large.height {
    every x in 0..large.width {
      (small_x, small_y) = (shrunk(x, scale), shrunk(y, scale))
      if frame.has(small_x, small_y) {
        picture.is_right(
          drawings,
          scale,
          source,
          spot_in(frame, small_x, small_y),
          x,
          y,
          color_at(large, x, y),
          background,
        )
      }
    }
  } by {
    prove left <= x < left + piece.width and top <= y < top + piece.height
    prove shrunk(x - left, scale) == shrunk(x, scale) - frame.x
      and shrunk(y - top, scale) == shrunk(y, scale) - frame.y
    (near, far) = (
      spot_in(whole, shrunk(x - left, scale), shrunk(y - top, scale)),
      spot_in(frame, shrunk(x, scale), shrunk(y, scale)),
    )
    prove picture.is_right(
      drawings,
      scale,
      sprite,
      near,
      x - left,
      y - top,
      color_at(piece, x - left, y - top),
      background,
    )

    prove picture.view_of(sprite, near) == picture.view_of(source, far)
  }
}
