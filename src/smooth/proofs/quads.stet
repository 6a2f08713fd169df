// What the planes hold, and what they then show of a pixel's view.

part of quads

pub spec fn Block.width(self) -> Int { @row_words * word_size + @row_bits }

pub spec fn Block.shows(self, k: Int, lane: Int, view: View) -> Bool {
  shows(@planes, @stride, @width(), @wraps, (@word + k) * word_size + lane, view)
}

// The planes tell the truth about the quads around the pixel at bit `at`, which has this view.
pub spec fn shows(
  planes: [u64],
  stride: Int,
  width: Int,
  wraps: Bool,
  at: Int,
  view: View,
) -> Bool {
  opaque
  every plane: Plane {
    every x in -1..2 {
      every y in -1..2 {
        is_answer(stored_answer(planes, stride, width, wraps, at, plane, x, y), plane, x, y, view)
      }
    }
  }
}

// What a plane says about the quad whose top left is at (x, y) from a pixel.
pub spec fn stored_answer(
  planes: [u64],
  stride: Int,
  width: Int,
  wraps: Bool,
  at: Int,
  plane: Plane,
  x: Int,
  y: Int,
) -> Bool {
  opaque
  is_moved = wraps and x != 0 and plane is not :whole
  number = if not is_moved {
    Int(plane)
  } else if x < 0 {
    Int(plane) + to_the_left
  } else {
    right_side
  }

  plane_bit(planes, stride, number, at + y * width + if wraps { 0 } else { x })
}

pub spec fn plane_bit(planes: [u64], stride: Int, number: Int, at: Int) -> Bool {
  bit(planes, number * stride * word_size + at)
}

// An answer has to be right if the pixels that it's about are real neighbors.
pub spec fn is_answer(answer: Bool, plane: Plane, x: Int, y: Int, view: View) -> Bool {
  match plane {
    :whole => x > 0 or y > 0 or answer == view.reaches(2 * x + 1, 2 * y + 1)
    :top => compares(answer, view, x, y, x + 1, y)
    :left => compares(answer, view, x, y, x, y + 1)
    :falling => compares(answer, view, x, y, x + 1, y + 1)
    :rising => compares(answer, view, x + 1, y, x, y + 1)
    :grows => if x == 0 and -1 <= y <= 0 and view.reaches(0, 2 * y + 1) {
      answer == (view.color(0, y) < view.color(0, y + 1))
    }
  }
}

spec fn compares(answer: Bool, view: View, x: Int, y: Int, other_x: Int, other_y: Int) -> Bool {
  if -1 <= x <= 1 and -1 <= y <= 1 and -1 <= other_x <= 1 and -1 <= other_y <= 1 {
    if view.reaches(x, y) and view.reaches(other_x, other_y) {
      answer == (view.color(x, y) == view.color(other_x, other_y))
    }
  }
}

// A bit of a word of the plane with this number.
spec fn word_bit(planes: [u64], stride: Int, number: Int, word: Int, k: Int) -> Bool {
  has_bit(word_of(planes, stride, number, word), k)
}

spec fn word_of(planes: [u64], stride: Int, number: Int, word: Int) -> u64 {
  opaque
  planes.get(word + number * stride) else 0
}

spec fn differ_only_at(planes: [u64], before: [u64], stride: Int, at: Int) -> Bool {
  opaque
  every word in 0..stride {
    every number in 0..right_side + 1 {
      word == at or word_of(planes, stride, number, word) == word_of(before, stride, number, word)
    }
  }
}

// The four planes after plane `before` have this quad's equalities.
spec fn has_equalities(
  planes: [u64],
  stride: Int,
  before: Int,
  word: Int,
  k: Int,
  a: u8,
  b: u8,
  c: u8,
  d: u8,
) -> Bool {
  word_bit(planes, stride, before + Int(Plane.top), word, k) == (a == b)
    and word_bit(planes, stride, before + Int(Plane.left), word, k) == (a == c)
    and word_bit(planes, stride, before + Int(Plane.falling), word, k) == (a == d)
    and word_bit(planes, stride, before + Int(Plane.rising), word, k) == (b == c)
}

spec fn has_quad(
  planes: [u64],
  stride: Int,
  word: Int,
  k: Int,
  a: u8,
  b: u8,
  c: u8,
  d: u8,
) -> Bool {
  has_equalities(planes, stride, 0, word, k, a, b, c, d)
    and word_bit(planes, stride, Int(Plane.grows), word, k) == (a < c)
}

// A pixel, and its neighbors in its row.
pub data Triple { left: u8, own: u8, right: u8 }

spec fn has_wrapped_quads(
  planes: [u64],
  stride: Int,
  word: Int,
  k: Int,
  upper: Triple,
  lower: Triple,
) -> Bool {
  has_quad(planes, stride, word, k, upper.own, upper.right, lower.own, lower.right)
    and has_equalities(
      planes, stride, to_the_left, word, k, upper.left, upper.own, lower.left, lower.own,
    )
    and word_bit(planes, stride, right_side, word, k) == (upper.right == lower.right)
}

pub spec fn is_word_compared(
  planes: [u64],
  stride: Int,
  word: Int,
  pixels: [u8],
  width: Int,
) -> Bool {
  every k in 0..word_size {
    at = word * word_size + k
    has_quad(
      planes,
      stride,
      word,
      k,
      pixel(pixels, at),
      pixel(pixels, at + 1),
      pixel(pixels, at + width),
      pixel(pixels, at + width + 1),
    )
  }
}

pub spec fn triple_at(pixels: [u8], at: Int, tile: Int, is_first: Bool, is_last: Bool) -> Triple {
  Triple {
    left: pixel(pixels, if is_first { at + tile - 1 } else { at - 1 }),
    own: pixel(pixels, at),
    right: pixel(pixels, if is_last { at - tile + 1 } else { at + 1 }),
  }
}

pub spec fn is_word_wrapped(
  planes: [u64],
  stride: Int,
  word: Int,
  pixels: [u8],
  width: Int,
  tile: Length,
  phase: Int,
) -> Bool {
  opaque
  every k in 0..word_size {
    (at, n) = (word * word_size + k + tile, (word + 1) * word_size + k)
    (is_first, is_last) = (starts_tile(n, tile, phase), starts_tile(n + 1, tile, phase))
    has_wrapped_quads(
      planes,
      stride,
      word + 1,
      k,
      triple_at(pixels, at, tile, is_first, is_last),
      triple_at(pixels, at + width, tile, is_first, is_last),
    )
  }
}

pub spec fn starts_tile(n: Int, tile: Length, phase: Int) -> Bool {
  opaque
  (n - phase).floor_mod(tile) == 0
}

pub spec fn marks_seams(plane: [u64], count: Int, tile: Length, phase: Int) -> Bool {
  every n in 0..count * word_size { bit(plane, n) == not starts_tile(n + 1, tile, phase) }
}

spec fn Seams.are_at(self, word: Int, tile: Length, phase: Int) -> Bool {
  every k in 0..word_size {
    has_bit(@starts, k) == starts_tile(word * word_size + k, tile, phase)
      and has_bit(@ends, k) == starts_tile(word * word_size + k + 1, tile, phase)
  }
}

spec fn Sides.lane(self, k: masks.Lane64) -> Triple {
  Triple { left: @left[k], own: @own[k], right: @right[k] }
}

spec fn Sides.are_at(self, pixels: [u8], at: Int, tile: Int, seams: Seams) -> Bool {
  every k in 0..word_size {
    @lane(k) == triple_at(pixels, at + k, tile, has_bit(seams.starts, k), has_bit(seams.ends, k))
  }
}

proof fn seams_are_marked(
  plane: [u64],
  count: Int,
  tile: Length,
  phase: Int,
  word: Int,
  seams: Seams,
) {
  require marks_seams(plane, count, tile, phase), 1 <= word < count
  require every k in 0..word_size {
    has_bit(seams.ends, k) == not bit(plane, word * word_size + k)
      and has_bit(seams.starts, k) == not bit(plane, word * word_size + k - 1)
  }

  claim seams.are_at(word, tile, phase)
}

// A row has whole tiles, so the seams are in the same columns in the next.
proof fn seams_repeat(seams: Seams, word: Int, row_words: Int, tile: Length, phase: Int) {
  require seams.are_at(word, tile, phase), row_words >= 0, (row_words * word_size) % tile == 0
  claim seams.are_at(word + row_words, tile, phase)

  prove every n in word * word_size..(word + 1) * word_size + 1 {
    starts_tile(n + row_words * word_size, tile, phase) == starts_tile(n, tile, phase)
  }
}

proof fn word_is_wrapped(
  planes: [u64],
  before: [u64],
  stride: Int,
  word: Int,
  pixels: [u8],
  width: Int,
  tile: Length,
  phase: Int,
  seams: Seams,
  upper: Sides,
  lower: Sides,
) {
  require differ_only_at(planes, before, stride, word + 1), seams.are_at(word + 1, tile, phase)
  require upper.are_at(pixels, word * word_size + tile, tile, seams)
  require lower.are_at(pixels, word * word_size + tile + width, tile, seams)
  require every k in 0..word_size {
    has_wrapped_quads(planes, stride, word + 1, k, upper.lane(k), lower.lane(k))
  }

  claim is_word_wrapped(planes, stride, word, pixels, width, tile, phase)
  claim every other in 0..stride - 1 {
    if other != word and is_word_wrapped(before, stride, other, pixels, width, tile, phase) {
      is_word_wrapped(planes, stride, other, pixels, width, tile, phase)
    }
  } by {
    prove every number in 0..right_side + 1 {
      word_of(planes, stride, number, other + 1) == word_of(before, stride, number, other + 1)
    }
  }
}

// Bit `at` of each plane but the first is about the quads of these two rows.
pub spec fn is_compared(
  planes: [u64],
  stride: Int,
  at: Int,
  wraps: Bool,
  upper: Triple,
  lower: Triple,
) -> Bool {
  opaque
  (a, b, c, d) = (upper.own, upper.right, lower.own, lower.right)
  has_bits(planes, stride, 0, at, a, b, c, d)
    and plane_bit(planes, stride, Int(Plane.grows), at) == (a < c)
    and if wraps {
      has_bits(planes, stride, to_the_left, at, upper.left, a, lower.left, c)
        and plane_bit(planes, stride, right_side, at) == (b == d)
    }
}

spec fn has_bits(
  planes: [u64],
  stride: Int,
  before: Int,
  at: Int,
  a: u8,
  b: u8,
  c: u8,
  d: u8,
) -> Bool {
  plane_bit(planes, stride, before + Int(Plane.top), at) == (a == b)
    and plane_bit(planes, stride, before + Int(Plane.left), at) == (a == c)
    and plane_bit(planes, stride, before + Int(Plane.falling), at) == (a == d)
    and plane_bit(planes, stride, before + Int(Plane.rising), at) == (b == c)
}

// `part` is what the planes were from word `skipped` on. Only the first plane may have changed.
pub spec fn still_has(planes: [u64], part: [u64], skipped: Int, stride: Int) -> Bool {
  every n in stride * word_size..12 * stride * word_size {
    bit(planes, skipped * word_size + n) == bit(part, n)
  }
}

proof fn word_gives_bits(planes: [u64], part: [u64], skipped: Int, stride: Int, word: Int, k: Int) {
  require still_has(planes, part, skipped, stride), 0 <= word < stride, 0 <= k < word_size
  claim every number in 1..right_side + 1 {
    plane_bit(planes, stride, number, (skipped + word) * word_size + k)
      == word_bit(part, stride, number, word, k)
  }
}

pub proof fn plain_word_gives_bit(
  planes: [u64],
  part: [u64],
  skipped: Int,
  stride: Int,
  n: Int,
  pixels: [u8],
  width: Int,
) {
  require still_has(planes, part, skipped, stride), 0 <= n < stride * word_size
  require is_word_compared(part, stride, n / word_size, pixels, width)
  claim is_compared(
    planes,
    stride,
    skipped * word_size + n,
    false,
    triple_at(pixels, n, 0, false, false),
    triple_at(pixels, n + width, 0, false, false),
  )

  word_gives_bits(planes, part, skipped, stride, n / word_size, n % word_size)
}

pub proof fn wrapped_word_gives_bit(
  planes: [u64],
  part: [u64],
  skipped: Int,
  stride: Int,
  n: Int,
  pixels: [u8],
  width: Int,
  tile: Length,
  phase: Int,
) {
  require still_has(planes, part, skipped, stride), 0 <= n < (stride - 1) * word_size
  require is_word_wrapped(part, stride, n / word_size, pixels, width, tile, phase)

  spec is_first = starts_tile(n + word_size, tile, phase)
  spec is_last = starts_tile(n + word_size + 1, tile, phase)
  claim is_compared(
    planes,
    stride,
    (skipped + 1) * word_size + n,
    true,
    triple_at(pixels, n + tile, tile, is_first, is_last),
    triple_at(pixels, n + tile + width, tile, is_first, is_last),
  )

  word_gives_bits(planes, part, skipped, stride, n / word_size + 1, n % word_size)
  prove has_wrapped_quads(
    part,
    stride,
    n / word_size + 1,
    n % word_size,
    triple_at(pixels, n + tile, tile, is_first, is_last),
    triple_at(pixels, n + tile + width, tile, is_first, is_last),
  )
}

// The rows are those of the quad at (x, y), or in a tile that wraps, of the one at (0, y).
pub proof fn answer_follows(
  planes: [u64],
  stride: Int,
  width: Int,
  wraps: Bool,
  at: Int,
  view: View,
  plane: Plane,
  x: Int,
  y: Int,
  upper: Triple,
  lower: Triple,
) {
  require plane is not :whole, -1 <= x <= 1, -1 <= y <= 1
  require is_compared(
    planes,
    stride,
    at + y * width + if wraps { 0 } else { x },
    wraps,
    upper,
    lower,
  )

  spec step = if wraps { x } else { 0 }

  require has_color(view, x, y, upper.pick(step)), has_color(view, x + 1, y, upper.pick(step + 1))
  require has_color(view, x, y + 1, lower.pick(step)),
    has_color(view, x + 1, y + 1, lower.pick(step + 1))

  claim is_answer(stored_answer(planes, stride, width, wraps, at, plane, x, y), plane, x, y, view)
}

pub spec fn Triple.pick(self, step: Int) -> u8 {
  if step < 0 { @left } else if step == 0 { @own } else { @right }
}

pub spec fn has_color(view: View, x: Int, y: Int, color: u8) -> Bool {
  if -1 <= x <= 1 and -1 <= y <= 1 and view.reaches(x, y) { view.color(x, y) == color }
}
