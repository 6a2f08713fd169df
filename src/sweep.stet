// Checks an atlas's frames, and works out how they're packed. It sweeps down the image with one row
// of bits, which only changes at a frame's top and bottom.

import ./frame { Frame, can_pack, overlap }
import ./image { Image }
import ./row_lists { RowLists, no_frame, no_row }
import ./smooth/bits { bit }
import ./smooth/packing { Packing, has_quad }

part proofs/sweep

// Overlapping frames are refused because each would paint the shared pixels from its own neighbors.
pub type FrameError = outside(Frame) | overlapping(Frame)

pub FrameError is Shown {
  fn text(self) -> Text {
    match self {
      :outside(frame) => "{describe(frame)} isn't inside the image"
      :overlapping(frame) => "{describe(frame)} overlaps an earlier one"
    }
  }
}

fn describe(frame: Frame) -> Text {
  "the frame of {frame.width} by {frame.height} at ({frame.x}, {frame.y})"
}

// Returns the positions in `frames` of the distinct sprites, and how they're packed. It's none if
// a frame is outside the image or overlaps another.
pub fn arrange(source: Image, frames: [Frame]) -> (List<Int>, Packing)? {
  claim (result is not none) == can_pack(frames, source.width, source.height)
  claim if result is some((sprites, packed)) {
    lists_all(sprites, frames)
      and packed.frames == frames
      and packed.width == source.width
      and packed.is_complete(source.width, source.height)
  }

  (by_top, by_bottom) = try list_by_rows(source, frames)
  var packed = Packing.new(source.width, source.height, proof_only(frames))
  var sweep = Sweep {
    taken: packed.blank_row(),
    whole: packed.blank_row(),
    latest_by_left: List.filled(source.width, no_frame),
    sprites: [],
  }

  for y in 0..source.height {
    // The frames that start higher up don't overlap, and the bits are those that reach this row.
    invariant sweep.has_reached(frames, y, frames.size) and packed.has_rows(y)

    if not sweep.enter_all(frames, y, by_top) { return none }
    spec entered = sweep

    // The quads of a frame's last row reach outside it, as do those of its last column.
    sweep.leave_all(frames, y, by_bottom)
    proof next_row_is_reached(entered, sweep, frames, y)
    packed.set_row(y, sweep.whole)
  }

  proof packing.rows_complete_it(packed, source.height)
  (take sweep.sprites, packed)
}

// Lists the frames by their first rows, and by their last. It's none if one is outside the image.
fn list_by_rows(source: Image, frames: [Frame]) -> (RowLists, RowLists)? {
  claim (result is not none)
    == every frame in frames { frame.is_within(source.width, source.height) }
  claim if result is some((tops, bottoms)) {
    has_tops(tops, frames) and has_bottoms(bottoms, frames)
  }

  var by_top = RowLists.new(source.height, frames.size), by_bottom = copy by_top
  for n, frame in frames {
    if not is_inside(frame, source) { return none }

    // Packers trim a blank sprite to nothing.
    if frame.width == 0 or frame.height == 0 { continue }
    by_top.add(frame.y, n)
    by_bottom.add(frame.y + frame.height - 1, n)
  }

  (by_top, by_bottom)
}

type Sweep {
  // The columns that are in a frame, and those whose quads are.
  taken: List<u64>,
  whole: List<u64>,
  latest_by_left: List<Int>,
  sprites: List<Int>,
}

// Takes in the frames that start in row y. It returns false if one overlaps another.
inline fn Sweep.enter_all(edit self, frames: [Frame], y: Size, by_top: RowLists) -> Bool {
  proved require has_tops(by_top, frames), @has_reached(frames, y, frames.size)
  claim if result { @has_reached(frames, y, 0) } else { has_overlap(frames) }
  claim @whole.size == old @whole.size

  for n in by_top.at(y) {
    invariant _rest.is_part_of(by_top, y) and @has_reached(frames, y, _rest.frame + 1)

    if not @enter(frames, n) { return false }
    proof sweep_skips(self, frames, y, n, by_top.next_by_frame[n] + 1)
  }

  true
}

inline fn Sweep.enter(edit self, frames: [Frame], n: Size) -> Bool {
  proved require n < frames.size, not frames[n].is_empty(), @has_reached(frames, frames[n].y, n + 1)
  claim if result { @has_reached(frames, frames[n].y, n) } else { has_overlap(frames) }
  claim @whole.size == old @whole.size

  Frame { x, width, .. } = frames[n]
  if bits.occupy(edit @taken, x, x + width) {
    bits.set(edit @whole, x, x + width - 1)
    @latest_by_left[x] = n
    @sprites.push(n)
    proof new_frame_enters(old self, self, frames, n)
    return true
  }

  // Packers list a frame again for each animation that uses it.
  is_repeat = @latest_by_left[x] != no_frame and frames[@latest_by_left[x]] == frames[n]
  proof frame_meets_another(old self, self, frames, n, is_repeat)
  is_repeat
}

// Frees the columns of the frames that end in row y.
inline fn Sweep.leave_all(edit self, frames: [Frame], y: Size, by_bottom: RowLists) {
  proved require has_bottoms(by_bottom, frames)
  claim @has_left(old self, frames, y, 0)

  for n in by_bottom.at(y) {
    invariant _rest.is_part_of(by_bottom, y) and @has_left(old self, frames, y, _rest.frame + 1)

    Frame { x, width, .. } = frames[n]
    bits.clear(edit @taken, x, x + width)
    bits.clear(edit @whole, x, x + width)
  }
}

// Blames the first frame in the list that can't be arranged with those before it.
pub fn first_error(source: Image, frames: [Frame]) -> FrameError {
  proved require not can_pack(frames, source.width, source.height)
  claim is_first_error(result, frames, source.width, source.height)

  var good = 0, bad = frames.size
  while bad - good > 1 {
    invariant can_pack(frames[..good], source.width, source.height)
    invariant not can_pack(frames[..bad], source.width, source.height)

    middle = (good + bad) / 2
    if arrange(source, frames[..middle]) is none { bad = middle } else { good = middle }
  }

  frame = frames[good]
  if is_inside(frame, source) { :overlapping(frame) } else { :outside(frame) }
}

fn is_inside(frame: Frame, source: Image) -> Bool {
  claim result == frame.is_within(source.width, source.height)

  fits(frame.x, frame.width, source.width) and fits(frame.y, frame.height, source.height)
}

fn fits(start: Int, length: Int, limit: Size) -> Bool {
  claim result == (start >= 0 and length >= 0 and start + length <= limit)

  0 <= start <= limit and 0 <= length <= limit - start
}

// The claims above are written in these terms.

// The frames before the one that's blamed can be packed, but not along with it.
pub spec fn is_first_error(error: FrameError, frames: [Frame], width: Int, height: Int) -> Bool {
  any n in 0..frames.size {
    can_pack(frames[..n], width, height) and match error {
      :outside(frame) => frame == frames[n] and not frame.is_within(width, height)
      :overlapping(frame) => frame == frames[n]
        and any earlier in frames[..n] { overlap(earlier, frame) }
    }
  }
}

pub spec fn is_listed_in(sprites: [Int], frames: [Frame], frame: Frame) -> Bool {
  any n in sprites { frames.get(n) == frame }
}

pub spec fn lists_all(sprites: [Int], frames: [Frame]) -> Bool {
  every frame in frames { frame.is_empty() or is_listed_in(sprites, frames, frame) }
}
