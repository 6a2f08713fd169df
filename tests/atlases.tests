import enlarger { Frame, FrameError, Image, RuleSet, Scale, Wrap }
import random { Rng }
import ./sample_rules { general_defaults, random_rules }
import ./samples { color_at, cut, drawn_by, noise, picture, with_and_without_background }

const frames: List<Frame> = [
  Frame { x: 1, y: 1, width: 5, height: 7 },
  Frame { x: 6, y: 0, width: 6, height: 4, wrap: :both },
  Frame { x: 7, y: 4, width: 5, height: 6 },
  Frame { x: 1, y: 1, width: 5, height: 7 },
  Frame { x: 2, y: 2, width: 0, height: 0 },
]

test "each frame comes out as it would alone, and the gaps as blocks" (seed: u32, scale: Scale) {
  var rng = random.new(seed)
  (rules, n) = (RuleSet.default(scale), scale.factor)
  atlas = noise(edit rng, 12, 10)
  large = rules.enlarge_atlas(atlas, frames)
  for frame in frames[..3] {
    expect cut(large, n * frame.x, n * frame.y, n * frame.width, n * frame.height)
      == rules.enlarge(cut(atlas, frame.x, frame.y, frame.width, frame.height), frame.wrap)
  }

  for at, color in large.pixels {
    (x, y) = ((at % large.width) / n, at / large.width / n)
    if not frames.any(frame => 0 <= x - frame.x < frame.width and 0 <= y - frame.y < frame.height) {
      expect color == color_at(atlas, x, y)
    }
  }
}

test "frames may wrap, repeat or be empty, against one background" {
  first = Frame { x: 0, y: 0, width: 3, height: 3 }
  empty = Frame { x: 7, y: 3, width: 0, height: 0 }
  listed = [first, Frame { ..first, x: 4, wrap: :vertical }, first, empty]
  top = "00110077001100 01111077001110 01111177011111"
  expect RuleSet.default(:double).enlarge_atlas(picture("0107010 1117111 1107110"), listed, 0)
    == picture("{top} 11111177111111 11111077111110 11100077011100")
}

// Enlarges each frame by itself, over plain blocks.
fn plain_atlas(rules: RuleSet, atlas: Image, listed: [Frame], background: u8?) -> Image {
  n = rules.scale.factor
  blocks = drawn_by(n * atlas.width, n * atlas.height, (x, y) => color_at(atlas, x / n, y / n))
  var pixels = copy blocks.pixels
  for frame in listed {
    if frame.width == 0 or frame.height == 0 { continue }
    large =
      rules.enlarge(cut(atlas, frame.x, frame.y, frame.width, frame.height), frame.wrap, background)
    for at, color in large.pixels {
      pixels[(n * frame.y + at / large.width) * blocks.width + n * frame.x + at % large.width] =
        color
    }
  }

  Image.new(blocks.width, blocks.height, pixels)
}

fn clash(a: Frame, b: Frame) -> Bool {
  a != b
    and max(a.x, b.x) < min(a.x + a.width, b.x + b.width)
    and max(a.y, b.y) < min(a.y + a.height, b.y + b.height)
}

// It's inside the atlas, and may be empty.
fn random_frame(edit rng: Rng, atlas: Image) -> Frame {
  (x, y) = (rng.below(1 + rng.below(atlas.width)), rng.below(atlas.height))
  (width, height) = (rng.below(atlas.width - x + 1), rng.below(atlas.height - y + 1))
  Frame { x, y, width, height, wrap: Wrap.all.get(rng.below(12)) else :no_wrap }
}

// They don't overlap, but some are repeated.
fn random_frames(edit rng: Rng, atlas: Image) -> List<Frame> {
  var listed = List<Frame>()
  for _ in 0..rng.below(100) {
    is_repeat = not listed.is_empty() and rng.below(10) == 0
    frame = if is_repeat { listed[rng.below(listed.size)] } else { random_frame(edit rng, atlas) }
    if not listed.any(other => clash(frame, other)) { listed.push(frame) }
  }

  listed
}

test "any atlas comes out as it would a frame at a time" (seed: u32, scale: Scale) {
  var rng = random.new(seed)
  (general, own) = (general_defaults(scale), RuleSet.new(scale, random_rules(edit rng, scale)))
  background = with_and_without_background(edit rng)
  tiny = (1 + rng.below(9), 1 + rng.below(9))
  small = (1 + rng.below(30), 1 + rng.below(30))
  for (width, height) in [tiny, small, (64, 5), (1 + rng.below(300), 50)] {
    atlas = noise(edit rng, width, height)
    listed = random_frames(edit rng, atlas)
    expected = plain_atlas(general, atlas, listed, background)
    expect RuleSet.default(scale).enlarge_atlas(atlas, listed, background) == expected
    expect general.enlarge_atlas(atlas, listed, background) == expected
    expect own.enlarge_atlas(atlas, listed, background)
      == plain_atlas(own, atlas, listed, background)
  }
}

fn error_by(rules: RuleSet, atlas: Image, listed: [Frame], background: u8?) -> FrameError? {
  _ = rules.enlarge_atlas(atlas, listed, background) catch error { return error }
  none
}

// It has to be the same whatever the rules and the background are.
fn reported_error(atlas: Image, listed: [Frame]) -> FrameError? {
  error = error_by(RuleSet.default(:double), atlas, listed, none)
  expect error_by(RuleSet.default(:double), atlas, listed, 0) == error
  expect error_by(RuleSet.new(:double, []), atlas, listed, none) == error
  error
}

test "a frame has to be inside the image" {
  (start, length) = each((-1, 2), (1, 2), (1, -1), (1, Int.max_value()), (Int.min_value(), 1))
  frame = each(
    Frame { x: start, y: 0, width: length, height: 1 },
    Frame { x: 0, y: start, width: 1, height: length },
  )
  expect reported_error(picture("12 34"), [frame]) == :outside(frame)
}

test "a frame that both leaves the image and overlaps is blamed for leaving it" {
  whole = Frame { x: 0, y: 0, width: 2, height: 2 }
  shifted = Frame { ..whole, x: 1 }
  expect reported_error(picture("12 34"), [whole, shifted]) == :outside(shifted)
}

test "different frames can't share a pixel" {
  row = Frame { x: 0, y: 1, width: 2, height: 1 }
  other = each(
    Frame { x: 1, y: 0, width: 1, height: 2 },
    Frame { ..row, width: 1 },
    Frame { ..row, wrap: :both },
  )
  expect reported_error(picture("12 34"), [row, other]) == :overlapping(other)
}

fn plain_error(atlas: Image, listed: [Frame]) -> FrameError? {
  for n, frame in listed {
    if frame.x + frame.width > atlas.width { return :outside(frame) }
    if listed[..n].any(other => clash(frame, other)) { return :overlapping(frame) }
  }

  none
}

test "the first bad frame in the list is the one that's blamed" (seed: u32) {
  var rng = random.new(seed)
  atlas = noise(edit rng, 1 + rng.below(1 + rng.below(200)), 1 + rng.below(9))
  var listed = random_frames(edit rng, atlas)
  for _ in 0..3 {
    stray = random_frame(edit rng, atlas)
    listed.insert(rng.below(listed.size + 1), Frame { ..stray, x: stray.x + rng.below(3) })
    expect reported_error(atlas, listed) == plain_error(atlas, listed)
  }
}
