// Compares each pixel with those that touch it, which is all that the default rules ask about.
//
// A pixel's quad is the square of 2 by 2 that has it at the top left. Any two pixels that touch are
// in a quad, so five comparisons for each quad serve all the neighborhoods that overlap it.
//
//   a b
//   c d

import masks
import ../image { Length }
import ./bits { Mask, word_size }

// Each plane answers one question about every quad. They're stored in this order, `stride` words
// apart. An answer about pixels that aren't in one sprite means nothing.
pub type Plane =
  | whole    // All four pixels are in one sprite. The caller fills this one in.
  | top      // a == b
  | left     // a == c
  | falling  // a == d
  | rising   // b == c
  | grows    // a < c

// In tiles that wrap across, the quad beside a quad may be at the tile's other end, and not at the
// next bit. So they also have planes for the four equalities of the quad to the left, and b == d.
const to_the_left = 5
const right_side = 10

pub inline fn plane_count(wraps: Bool) -> Size {
  if wraps { right_side + 1 } else { Plane.all.size }
}

type Vector = [u8; word_size]

// Fills in the first `count` words of each plane, for the quads from the start of `pixels` on.
pub simd fn compare(pixels: [u8], width: Length, edit planes: [u64], stride: Size, count: Size) {
  size = count * word_size
  (a_row, b_row) = (pixels[..size], pixels[1..][..size])
  (c_row, d_row) = (pixels[width..][..size], pixels[width + 1..][..size])
  for word in 0..count {
    (a, b, c, d) = (load(a_row, word), load(b_row, word), load(c_row, word), load(d_row, word))
    record_equalities(edit planes, stride, word, a, b, c, d)
    planes[word + Int(Plane.grows) * stride] = masks.bitmask_x64(k => a[k] < c[k])
  }
}

// Does the same for tiles that wrap across. `pixels` starts a tile's width early, and `planes` a
// word early. The first plane has a 0 for the last column of each tile.
pub simd fn compare_wrapping(
  pixels: [u8],
  width: Length,
  tile: Length,
  edit planes: [u64],
  stride: Size,
  count: Size,
) {
  size = count * word_size + 2 * tile
  (upper, lower) = (pixels[..size], pixels[width..][..size])
  for word in 0..count {
    at = word + 1
    ends = ~planes[at]
    starts = (ends <<% 1) | (~planes[at - 1] >> 63)
    (before_a, a, b) = load_with_sides(upper, tile, word, starts, ends)
    (before_c, c, d) = load_with_sides(lower, tile, word, starts, ends)
    record_equalities(edit planes, stride, at, a, b, c, d)
    record_equalities(edit planes, stride, at + to_the_left * stride, before_a, a, before_c, c)
    planes[at + Int(Plane.grows) * stride] = masks.bitmask_x64(k => a[k] < c[k])
    planes[at + right_side * stride] = alike(b, d)
  }
}

inline fn record_equalities(
  edit planes: [u64],
  stride: Size,
  at: Size,
  a: Vector,
  b: Vector,
  c: Vector,
  d: Vector,
) {
  planes[at + Int(Plane.top) * stride] = alike(a, b)
  planes[at + Int(Plane.left) * stride] = alike(a, c)
  planes[at + Int(Plane.falling) * stride] = alike(a, d)
  planes[at + Int(Plane.rising) * stride] = alike(b, c)
}

inline fn alike(a: Vector, b: Vector) -> u64 { masks.bitmask_x64(k => a[k] == b[k]) }

inline fn load(pixels: [u8], word: Size) -> Vector {
  var vector: Vector = [0; word_size]
  for k in 0..word_size { vector[k] = pixels[word * word_size + k] }
  vector
}

// Each pixel's left neighbor, the pixel and its right neighbor.
inline fn load_with_sides(
  pixels: [u8],
  tile: Length,
  word: Size,
  starts: u64,
  ends: u64,
) -> (Vector, Vector, Vector) {
  (
    choose(starts, load(pixels[2 * tile - 1..], word), load(pixels[tile - 1..], word)),
    load(pixels[tile..], word),
    choose(ends, load(pixels[1..], word), load(pixels[tile + 1..], word)),
  )
}

inline fn choose(chosen: u64, if_set: Vector, if_clear: Vector) -> Vector {
  var vector: Vector = [0; word_size]
  for k in 0..word_size {
    vector[k] = if bits.has(chosen, k) { if_set[k] } else { if_clear[k] }
  }

  vector
}

// Where a neighbor is, from its pixel. y grows downward.
pub data Offset { x: Int, y: Int }

pub inline fn Offset.new(x: Int, y: Int) -> Offset { Offset { x, y } }

// The block of pixels that starts at one word of the planes. A row is `row_words` words and
// `row_bits` bits long.
pub data Block {
  planes: [u64],
  stride: Size,
  row_words: Size,
  row_bits: Size,
  wraps: Bool,
  word: Size,
}

// Whether two cells of the neighborhood, which have to touch, are alike.
pub inline fn Block.same(self, one: Offset, other: Offset) -> Mask {
  quad = Offset(min(one.x, other.x), min(one.y, other.y))
  @read(plane_between(one.x - other.x, one.y - other.y), quad)
}

inline fn plane_between(dx: Int, dy: Int) -> Plane {
  if dy == 0 { return :top }
  if dx == 0 { return :left }
  if dx == dy { :falling } else { :rising }
}

// Whether a diagonal neighbor, and so the two beside it, are in the pixel's sprite.
pub inline fn Block.reaches(self, corner: Offset) -> Mask {
  @read(:whole, Offset(min(corner.x, 0), min(corner.y, 0)))
}

pub inline fn Block.read(self, plane: Plane, quad: Offset) -> Mask {
  var number = Int(plane), dx = quad.x
  if @wraps {
    if dx != 0 and plane is not :whole {
      number = if dx < 0 { number + to_the_left } else { right_side }
    }

    dx = 0
  }

  words = @planes[number * @stride..][..@stride]
  bits.block_at(words, @word + quad.y * @row_words, quad.y * @row_bits + dx)
}
