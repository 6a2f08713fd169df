// Compares each pixel with those that touch it, which is all that the default rules ask about.
//
// A pixel's quad is the square of 2 by 2 that has it at the top left. Any two pixels that touch are
// in a quad, so five comparisons for each quad serve all the neighborhoods that overlap it.
//
//   a b
//   c d

import masks
import ../image { Length, pixel }
import ../view { View }
import ./bits { Mask, bit, block_words, word_size }

part proofs/quads

// Each plane answers one question about every quad. They're stored in this order, `stride` words
// apart. An answer about pixels that aren't in one sprite means nothing.
pub type Plane =
  | whole    // All four pixels are in one sprite. The caller fills this one in.
  | top      // a == b
  | left     // a == c
  | falling  // a == d
  | rising   // b == c
  | grows    // a < c

// In tiles that wrap across, the quad beside a quad may be at the tile's other end, and not at the
// next bit. So they also have planes for the four equalities of the quad to the left, and b == d.
const to_the_left = 5
const right_side = 10

pub inline fn plane_count(wraps: Bool) -> Size {
  if wraps { right_side + 1 } else { Plane.all.size }
}

type Vector = [u8; word_size]

// Fills in the first `count` words of each plane, for the quads from the start of `pixels` on.
pub simd fn compare(pixels: [u8], width: Length, edit planes: [u64], stride: Size, count: Size) {
  proved require count <= stride
  claim planes.size == old planes.size
    and every word in 0..min(stride, planes.size) { planes[word] == (old planes)[word] }
  claim every word in 0..count { is_word_compared(planes, stride, word, pixels, width) }

  size = count * word_size
  (a_row, b_row) = (pixels[..size], pixels[1..][..size])
  (c_row, d_row) = (pixels[width..][..size], pixels[width + 1..][..size])
  for word in 0..count {
    invariant every done in 0..min(stride, planes.size) { planes[done] == (old planes)[done] }
    invariant every done in 0..word { is_word_compared(planes, stride, done, pixels, width) }

    (a, b, c, d) = (load(a_row, word), load(b_row, word), load(c_row, word), load(d_row, word))
    record_equalities(edit planes, stride, word, a, b, c, d)
    planes[word + Int(Plane.grows) * stride] = masks.bitmask_x64(k => a[k] < c[k])
  }
}

// Does the same for tiles that wrap across. `pixels` starts a tile's width early, and `planes` a
// word early. The first plane has a 0 for the last column of each tile, and its bit `phase` is in
// a first column.
pub simd fn compare_wrapping(
  pixels: [u8],
  width: Length,
  tile: Length,
  edit planes: [u64],
  stride: Size,
  count: Size,
  phase: ProofOnly<Int>,
) {
  require right_side * stride + count < planes.size
  proved require count < stride, width % tile == 0, marks_seams(planes, count + 1, tile, phase)
  claim every word in 0..stride { planes[word] == (old planes)[word] }
  claim every word in 0..count {
    is_word_wrapped(planes, stride, word, pixels, width, tile, phase)
  }

  size = count * word_size + 2 * tile
  (upper, lower) = (pixels[..size], pixels[width..][..size])
  if width % word_size != 0 {
    for word in 0..count {
      seams = Seams.at(planes, word + 1)
      proof seams_are_marked(old planes, count + 1, tile, phase, word + 1, seams)
      (one, other) = (load_sides(upper, tile, word, seams), load_sides(lower, tile, word, seams))
      spec before = planes
      record_wrapping(edit planes, stride, word + 1, one, other)
      proof word_is_wrapped(
        planes, before, stride, word, pixels, width, tile, phase, seams, one, other,
      )
    }

    return
  }

  // When rows are whole words, going down each column lets a lower row be the next upper one.
  row_words = width / word_size
  for column in 0..min(row_words, count) {
    seams = Seams.at(planes, column + 1)
    var above = load_sides(upper, tile, column, seams), word = column
    while word < count {
      invariant word >= 0 and word % row_words == column and seams.are_at(word + 1, tile, phase)
      invariant every done in 0..stride { planes[done] == (old planes)[done] }
      invariant every done in 0..count {
        if done % row_words < column or (done % row_words == column and done < word) {
          is_word_wrapped(planes, stride, done, pixels, width, tile, phase)
        }
      }

      below = load_sides(lower, tile, word, seams)
      spec before = planes
      record_wrapping(edit planes, stride, word + 1, above, below)
      proof word_is_wrapped(
        planes, before, stride, word, pixels, width, tile, phase, seams, above, below,
      )
      above = below
      proof seams_repeat(seams, word + 1, row_words, tile, phase)
      word += row_words
    }
  }
}

inline fn record_wrapping(edit planes: [u64], stride: Size, at: Size, upper: Sides, lower: Sides) {
  proved require at < stride
  claim every word in 0..stride { planes[word] == (old planes)[word] }
  claim differ_only_at(planes, old planes, stride, at)
  claim every k in 0..word_size {
    has_wrapped_quads(planes, stride, at, k, upper.lane(k), lower.lane(k))
  }

  record_equalities(edit planes, stride, at, upper.own, upper.right, lower.own, lower.right)
  beside = at + to_the_left * stride
  record_equalities(edit planes, stride, beside, upper.left, upper.own, lower.left, lower.own)
  planes[at + Int(Plane.grows) * stride] = masks.bitmask_x64(k => upper.own[k] < lower.own[k])
  planes[at + right_side * stride] = alike(upper.right, lower.right)
}

inline fn record_equalities(
  edit planes: [u64],
  stride: Size,
  at: Size,
  a: Vector,
  b: Vector,
  c: Vector,
  d: Vector,
) {
  planes[at + Int(Plane.top) * stride] = alike(a, b)
  planes[at + Int(Plane.left) * stride] = alike(a, c)
  planes[at + Int(Plane.falling) * stride] = alike(a, d)
  planes[at + Int(Plane.rising) * stride] = alike(b, c)
}

inline fn alike(a: Vector, b: Vector) -> u64 {
  claim every k in 0..word_size { has_bit(result, k) == (a[k] == b[k]) }

  masks.bitmask_x64(k => a[k] == b[k])
}

inline fn load(pixels: [u8], word: Size) -> Vector {
  claim (word + 1) * word_size <= pixels.size
  claim every k in 0..word_size { result[k] == pixels[word * word_size + k] }

  var vector: Vector = [0; word_size]
  for k in 0..word_size { vector[k] = pixels[word * word_size + k] }
  vector
}

// Which of a word's pixels are in the first column of their tile, and which are in the last.
type Seams { starts: u64, ends: u64 }

inline fn Seams.at(plane: [u64], word: Size) -> Seams {
  claim every k in 0..word_size {
    has_bit(result.ends, k) == not bit(plane, word * word_size + k)
      and has_bit(result.starts, k) == not bit(plane, word * word_size + k - 1)
  }

  ends = ~plane[word]
  Seams { starts: (ends <<% 1) | (~plane[word - 1] >> 63), ends }
}

// A word's pixels, and their neighbors in their row.
type Sides { left: Vector, own: Vector, right: Vector }

inline fn load_sides(pixels: [u8], tile: Length, word: Size, seams: Seams) -> Sides {
  claim result.are_at(pixels, word * word_size + tile, tile, seams)

  Sides {
    left: choose(seams.starts, load(pixels[2 * tile - 1..], word), load(pixels[tile - 1..], word)),
    own: load(pixels[tile..], word),
    right: choose(seams.ends, load(pixels[1..], word), load(pixels[tile + 1..], word)),
  }
}

inline fn choose(chosen: u64, if_set: Vector, if_clear: Vector) -> Vector {
  claim every k in 0..word_size {
    result[k] == if has_bit(chosen, k) { if_set[k] } else { if_clear[k] }
  }

  var vector: Vector = [0; word_size]
  for k in 0..word_size {
    vector[k] = if bits.has(chosen, k) { if_set[k] } else { if_clear[k] }
  }

  vector
}

// Where a neighbor is, from its pixel. y grows downward.
pub data Offset { x: Int, y: Int }

pub inline fn Offset.new(x: Int, y: Int) -> Offset { Offset { x, y } }

// The block of pixels that starts at one word of the planes. A row is `row_words` words and
// `row_bits` bits long.
pub data Block {
  planes: [u64],
  stride: Size,
  row_words: Size,
  row_bits: Size,
  wraps: Bool,
  word: Size,
}

// Whether two cells of the neighborhood, which have to touch, are alike.
pub inline fn Block.same(self, one: Offset, other: Offset) -> Mask {
  proved require -1 <= one.x <= 1, -1 <= one.y <= 1, -1 <= other.x <= 1, -1 <= other.y <= 1
  proved require one != other, (one.x - other.x).abs() <= 1, (one.y - other.y).abs() <= 1
  claim every k in 0..block_words {
    every lane in 0..word_size {
      every view: View {
        if @shows(k, lane, view) and view.reaches(one.x, one.y) and view.reaches(other.x, other.y) {
          has_bit(result[k], lane) == (view.color(one.x, one.y) == view.color(other.x, other.y))
        }
      }
    }
  }

  quad = Offset(min(one.x, other.x), min(one.y, other.y))
  @read(plane_between(one.x - other.x, one.y - other.y), quad)
}

inline fn plane_between(dx: Int, dy: Int) -> Plane {
  if dy == 0 { return :top }
  if dx == 0 { return :left }
  if dx == dy { :falling } else { :rising }
}

// Whether a diagonal neighbor, and so the two beside it, are in the pixel's sprite.
pub inline fn Block.reaches(self, corner: Offset) -> Mask {
  proved require corner.x.abs() == 1, corner.y.abs() == 1
  claim every k in 0..block_words {
    every lane in 0..word_size {
      every view: View {
        if @shows(k, lane, view) { has_bit(result[k], lane) == view.reaches(corner.x, corner.y) }
      }
    }
  }

  @read(:whole, Offset(min(corner.x, 0), min(corner.y, 0)))
}

pub inline fn Block.read(self, plane: Plane, quad: Offset) -> Mask {
  proved require -1 <= quad.x <= 1, -1 <= quad.y <= 1
  claim every k in 0..block_words {
    every lane in 0..word_size {
      every view: View {
        if @shows(k, lane, view) {
          is_answer(has_bit(result[k], lane), plane, quad.x, quad.y, view)
        }
      }
    }
  }

  var number = Int(plane), dx = quad.x
  if @wraps {
    if dx != 0 and plane is not :whole {
      number = if dx < 0 { number + to_the_left } else { right_side }
    }

    dx = 0
  }

  words = @planes[number * @stride..][..@stride]
  bits.block_at(words, @word + quad.y * @row_words, quad.y * @row_bits + dx)
}
