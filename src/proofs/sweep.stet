// What the sweep knows at each point. It takes a row's frames from the last in the list to the
// first, so a point is a row, and the number of frames that it has yet to look at there.

part of sweep

spec fn has_overlap(frames: [Frame]) -> Bool {
  any one in frames {
    any other in frames { overlap(one, other) }
  }
}

spec fn has_tops(lists: RowLists, frames: [Frame]) -> Bool {
  lists.row_by_frame.size == frames.size and every n, frame in frames {
    frame.x >= 0
      and frame.y >= 0
      and lists.row_by_frame[n] == if frame.is_empty() { no_row } else { frame.y }
  }
}

spec fn has_bottoms(lists: RowLists, frames: [Frame]) -> Bool {
  lists.row_by_frame.size == frames.size and every n, frame in frames {
    lists.row_by_frame[n] == if frame.is_empty() { no_row } else { frame.y + frame.height - 1 }
  }
}

spec fn is_seen(frames: [Frame], n: Int, y: Int, left: Int) -> Bool {
  0 <= n < frames.size
    and not frames[n].is_empty()
    and (frames[n].y < y or (frames[n].y == y and n >= left))
}

// A frame that's been seen has this pixel, and the one `reach` to its right.
spec fn is_taken(frames: [Frame], x: Int, y: Int, left: Int, reach: Int) -> Bool {
  any n, frame in frames {
    is_seen(frames, n, y, left) and frame.has(x, y) and frame.has(x + reach, y)
  }
}

spec fn Sweep.has_reached(self, frames: [Frame], y: Int, left: Int) -> Bool {
  opaque
  @has_bits(frames, y, left) and @knows_frames(frames, y, left) and none_overlap(frames, y, left)
}

spec fn Sweep.has_bits(self, frames: [Frame], y: Int, left: Int) -> Bool {
  every x: Int {
    bit(@taken, x) == is_taken(frames, x, y, left, 0)
      and bit(@whole, x) == is_taken(frames, x, y, left, 1)
  }
}

spec fn Sweep.knows_frames(self, frames: [Frame], y: Int, left: Int) -> Bool {
  (every n in @latest_by_left { n == no_frame or is_seen(frames, n, y, left) })
    and every n, frame in frames {
      if is_seen(frames, n, y, left) {
        is_listed_in(@sprites, frames, frame)
          and (y >= frame.y + frame.height
            or frames.get(@latest_by_left.get(frame.x) else no_frame) == frame)
      }
    }
}

spec fn none_overlap(frames: [Frame], y: Int, left: Int) -> Bool {
  every n, one in frames {
    every m, other in frames {
      if is_seen(frames, n, y, left) and is_seen(frames, m, y, left) { not overlap(one, other) }
    }
  }
}

spec fn is_freed(frames: [Frame], x: Int, y: Int, left: Int) -> Bool {
  any n, frame in frames { n >= left and frame.has(x, y) and not frame.has(x, y + 1) }
}

spec fn Sweep.has_left(self, before: Sweep, frames: [Frame], y: Int, left: Int) -> Bool {
  @latest_by_left == before.latest_by_left
    and @sprites == before.sprites
    and @whole.size == before.whole.size
    and every x: Int {
      bit(@taken, x) == (bit(before.taken, x) and not is_freed(frames, x, y, left))
        and bit(@whole, x) == (bit(before.whole, x) and not is_freed(frames, x, y, left))
    }
}

proof fn sweep_skips(sweep: Sweep, frames: [Frame], y: Int, left: Int, fewer: Int) {
  require sweep.has_reached(frames, y, left), 0 <= fewer <= left <= frames.size
  require every n in fewer..left { frames[n].is_empty() or frames[n].y != y }
  claim sweep.has_reached(frames, y, fewer)
}

proof fn new_frame_enters(before: Sweep, after: Sweep, frames: [Frame], n: Size) {
  require n < frames.size, not frames[n].is_empty(), before.has_reached(frames, frames[n].y, n + 1)

  spec frame = frames[n]

  require every x in frame.x..frame.x + frame.width { not bit(before.taken, x) }
  require every x: Int {
    bit(after.taken, x) == (bit(before.taken, x) or frame.x <= x < frame.x + frame.width)
  }

  require every x: Int {
    bit(after.whole, x) == (bit(before.whole, x) or frame.x <= x < frame.x + frame.width - 1)
  }

  require 0 <= frame.x < before.latest_by_left.size,
    after.latest_by_left == before.latest_by_left.with_item_at(frame.x, n)
  require after.sprites == before.sprites + [n]

  claim after.has_reached(frames, frame.y, n)

  y = frame.y
  prove every m, other in frames {
    if is_seen(frames, m, y, n + 1) {
      not (other.has(max(other.x, frame.x), y) and frame.has(max(other.x, frame.x), y))
    }
  } by {
    prove bit(before.taken, max(other.x, frame.x))
      == is_taken(frames, max(other.x, frame.x), y, n + 1, 0)
  }

  prove after.has_bits(frames, y, n)
}

proof fn frame_meets_another(
  before: Sweep,
  after: Sweep,
  frames: [Frame],
  n: Size,
  is_repeat: Bool,
) {
  require n < frames.size, not frames[n].is_empty(), before.has_reached(frames, frames[n].y, n + 1)

  spec frame = frames[n]

  require any x in frame.x..frame.x + frame.width { bit(before.taken, x) }
  require every x: Int {
    bit(after.taken, x) == (bit(before.taken, x) or frame.x <= x < frame.x + frame.width)
  }

  require identical(after, Sweep { ..before, taken: after.taken })
  require is_repeat == (frames.get(before.latest_by_left.get(frame.x) else no_frame) == frame)

  claim if is_repeat { after.has_reached(frames, frame.y, n) } else { has_overlap(frames) }
}

proof fn next_row_is_reached(before: Sweep, after: Sweep, frames: [Frame], y: Int) {
  require before.has_reached(frames, y, 0), after.has_left(before, frames, y, 0)
  claim after.has_reached(frames, y + 1, frames.size)
  claim every x: Int { bit(after.whole, x) == has_quad(frames, x, y) }

  prove none_overlap(frames, y + 1, frames.size)
  prove every x: Int {
    every frame in frames {
      if frame.has(x, y) { is_freed(frames, x, y, 0) == not frame.has(x, y + 1) }
    }
  }
}
