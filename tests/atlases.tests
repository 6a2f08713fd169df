import enlarger { Frame, RuleSet, Scale }
import random
import ./samples { color_at, cut, noise, picture }

const frames: List<Frame> = [
  Frame { x: 1, y: 1, width: 5, height: 7 },
  Frame { x: 6, y: 0, width: 6, height: 4, wrap: :both },
  Frame { x: 7, y: 4, width: 5, height: 6 },
  Frame { x: 1, y: 1, width: 5, height: 7 },
  Frame { x: 2, y: 2, width: 0, height: 0 },
]

test "each frame comes out as it would alone, and the gaps as blocks" (seed: u32, scale: Scale) {
  var rng = random.new(seed)
  (rules, n) = (RuleSet.default(scale), scale.factor)
  atlas = noise(edit rng, 12, 10)
  large = rules.enlarge_atlas(atlas, frames)
  for frame in frames[..3] {
    expect cut(large, n * frame.x, n * frame.y, n * frame.width, n * frame.height)
      == rules.enlarge(cut(atlas, frame.x, frame.y, frame.width, frame.height), frame.wrap)
  }

  for at, color in large.pixels {
    (x, y) = ((at % large.width) / n, at / large.width / n)
    if not frames.any(frame => 0 <= x - frame.x < frame.width and 0 <= y - frame.y < frame.height) {
      expect color == color_at(atlas, x, y)
    }
  }
}

test "a frame has to be inside the image" {
  (start, length) = each((-1, 2), (1, 2), (1, -1), (1, Int.max_value()), (Int.min_value(), 1))
  frame = each(
    Frame { x: start, y: 0, width: length, height: 1 },
    Frame { x: 0, y: start, width: 1, height: length },
  )
  expect RuleSet.new(:double, []).enlarge_atlas(picture("12 34"), [frame]) fails :outside(_)
}

test "different frames can't share a pixel" {
  row = Frame { x: 0, y: 1, width: 2, height: 1 }
  other = each(Frame { x: 1, y: 0, width: 1, height: 2 }, Frame { ..row, wrap: :both })
  expect RuleSet.new(:double, []).enlarge_atlas(picture("12 34"), [row, other]) fails :overlapping(
    _
  )
}
