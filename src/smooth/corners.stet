// Matches the default rules, 512 pixels at a time. This is the table in defaults.stet, worked out
// by hand, so the two have to be changed together. A test compares them on every neighborhood.

import ../image { Length }
import ./bits { Mask, block_words, word_size }
import ./paint
import ./quads { Block, Offset }

// Sets a byte of `painted` for each pixel in `count` words of the planes, from word `first` on.
// `wraps` is 1 for tiles that wrap across. Meanwhile it fetches `upcoming` into the cache.
pub inline fn find<factor, wraps>(
  planes: [u64],
  stride: Size,
  width: Length,
  first: Size,
  count: Size,
  edit painted: [u8],
  upcoming: [u8],
) {
  if width % word_size == 0 {
    find_in_rows<factor, wraps, 0>(planes, stride, width, first, count, edit painted, upcoming)
  } else {
    find_in_rows<factor, wraps, 1>(planes, stride, width, first, count, edit painted, upcoming)
  }
}

// `ragged` is 0 if each row is a whole number of words, which saves shifting them.
simd fn find_in_rows<factor, wraps, ragged>(
  planes: [u64],
  stride: Size,
  width: Length,
  first: Size,
  count: Size,
  edit painted: [u8],
  upcoming: [u8],
) {
  require first > width / word_size, first + count + width / word_size + block_words < stride
  require count * word_size <= painted.size

  (row_words, row_bits) = (width / word_size, ragged * (width % word_size))
  for start in 0..count by block_words {
    block = Block { planes, stride, row_words, row_bits, wraps: wraps == 1, word: first + start }
    top_left = match_corner<factor>(block, -1, -1)
    top_right = match_corner<factor>(block, 1, -1)
    bottom_left = match_corner<factor>(block, -1, 1)
    bottom_right = match_corner<factor>(block, 1, 1)
    top = either(top_left.across, top_right.across)
    bottom = either(bottom_left.across, bottom_right.across)
    left = either(top_left.down, bottom_left.down)
    right = either(top_right.down, bottom_right.down)

    for word in 0..min(block_words, count - start) {
      var places = [u8(0); word_size]
      mark(edit places, top_left.corner[word], paint.top_left)
      mark(edit places, top_right.corner[word], paint.top_right)
      mark(edit places, bottom_left.corner[word], paint.bottom_left)
      mark(edit places, bottom_right.corner[word], paint.bottom_right)
      if factor == 3 {
        mark(edit places, top[word], paint.top)
        mark(edit places, bottom[word], paint.bottom)
        mark(edit places, left[word], paint.left)
        mark(edit places, right[word], paint.right)
      }

      at = (start + word) * word_size
      paint.store(edit painted, at, places)
      upcoming.prefetch(at)
    }
  }
}

// Whether the rules for one corner paint the corner, the place across from it in its row, and the
// one in its column.
type Painted { corner: Mask, across: Mask, down: Mask }

// The names are for the top left corner, where x and y are -1. The others are its mirror images.
//
//   a b c    Every rule needs b and d to be alike, and that's the color of the paint.
//   d e f    The pixel's own color is e.
//   g h
inline fn match_corner<factor>(block: Block, x: Int, y: Int) -> Painted {
  (a, b, c) = (Offset(x, y), Offset(0, y), Offset(-x, y))
  (d, e, f) = (Offset(x, 0), Offset(0, 0), Offset(-x, 0))
  (g, h) = (Offset(x, -y), Offset(0, -y))

  (has_a, has_c, has_g) = (block.reaches(a), block.reaches(c), block.reaches(g))
  (bd, be, ab, ae) = (block.same(b, d), block.same(b, e), block.same(a, b), block.same(a, e))
  (fe, cb, ce, fb) = (block.same(f, e), block.same(c, b), block.same(c, e), block.same(f, b))
  (he, gd, ge, hd) = (block.same(h, e), block.same(g, d), block.same(g, e), block.same(h, d))
  grows = block.read(:grows, Offset(0, min(y, 0)))

  nowhere: Mask = [0; block_words]
  var painted = Painted { corner: nowhere, across: nowhere, down: nowhere }
  for k in 0..block_words {
    // Beyond a border, b and e stand in for c and f, or d and e for g and h.
    (c_paint, c_own) = (cb[k] | ~has_c[k], ce[k] & has_c[k])
    (f_paint, f_own) = (fb[k] & has_c[k], fe[k] | ~has_c[k])
    (g_paint, g_own) = (gd[k] | ~has_g[k], ge[k] & has_g[k])
    (h_paint, h_own) = (hd[k] & has_g[k], he[k] | ~has_g[k])
    a_third = ~ab[k] & ~ae[k]
    is_short = ~c_paint & ~g_paint
    is_higher = if y < 0 { ~grows[k] } else { grows[k] }

    // An outline is the one pattern that a lone pixel could match, by being its own stand-in.
    not_lone = (fe[k] & has_c[k]) | (he[k] & has_g[k]) | c_own | g_own
    outline = a_third & ((f_own & ~h_paint) | (h_own & ~f_paint)) & not_lone
    line = ae[k] & f_own & h_own & ~(c_paint & g_paint)
    diagonal_edge =
      ab[k] & is_short & f_own & h_own & (if factor == 2 { is_higher } else { ~u64(0) })

    // A diagonal line, lines side by side or a diagonal outline.
    diagonal =
      (c_own & g_own & ~f_paint & ~h_paint & (ae[k] | (a_third & is_higher))) | (outline & is_short)

    // A sloping line or a sloping edge, as drawn and mirrored.
    gentle = c_paint & f_own & g_own & (~ae[k] | h_own)
    steep = g_paint & h_own & c_own & (~ae[k] | f_own)

    is_cut = has_a[k] & bd[k] & ~be[k]
    painted.corner[k] = is_cut & (outline | line | diagonal_edge | diagonal | gentle | steep)
    painted.across[k] = is_cut & (diagonal | gentle)
    painted.down[k] = is_cut & (diagonal | steep)
  }

  painted
}

inline fn either(one: Mask, other: Mask) -> Mask {
  var mask: Mask = [0; block_words]
  for k in 0..block_words { mask[k] = one[k] | other[k] }
  mask
}

inline fn mark(edit places: [u8; word_size], chosen: u64, place: u8) {
  for k in 0..word_size {
    places[k] = if bits.has(chosen, k) { places[k] +% place } else { places[k] }
  }
}
