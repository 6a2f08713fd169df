// Matches the default rules, 512 pixels at a time. This is the table in src/defaults.stet, worked
// out by hand, and `spelled_out` in src/proofs/defaults.stet is the step between them. So all three
// have to be changed together, and the proofs fail until they agree.

import ../defaults { cuts, spell_out }
import ../grid { Cell, is_place, scale_of }
import ../image { Length }
import ../view { View, is_outcome }
import ./bits { Mask, block_words, word_size }
import ./paint
import ./quads { Block, Offset, shows }

part proofs/corners

// Sets a byte of `painted` for each pixel in `count` words of the planes, from word `first` on.
// `wraps` is 1 for tiles that wrap across. Meanwhile it fetches `upcoming` into the cache.
pub inline fn find<factor, wraps>(
  planes: [u64],
  stride: Size,
  width: Length,
  first: Size,
  count: Size,
  edit painted: [u8],
  upcoming: [u8],
) {
  proved require factor is 2 | 3
  claim is_marked(factor, planes, stride, width, wraps == 1, first, count, painted)

  if width % word_size == 0 {
    find_in_rows<factor, wraps, 0>(planes, stride, width, first, count, edit painted, upcoming)
  } else {
    find_in_rows<factor, wraps, 1>(planes, stride, width, first, count, edit painted, upcoming)
  }
}

// `ragged` is 0 if each row is a whole number of words, which saves shifting them.
simd fn find_in_rows<factor, wraps, ragged>(
  planes: [u64],
  stride: Size,
  width: Length,
  first: Size,
  count: Size,
  edit painted: [u8],
  upcoming: [u8],
) {
  require first > width / word_size, first + count + width / word_size + block_words < stride
  require count * word_size <= painted.size
  proved require ragged == 1 or (ragged == 0 and width % word_size == 0)
  proved require factor is 2 | 3
  claim is_marked(factor, planes, stride, width, wraps == 1, first, count, painted)

  (row_words, row_bits) = (width / word_size, ragged * (width % word_size))
  for start in 0..count by block_words {
    block = Block { planes, stride, row_words, row_bits, wraps: wraps == 1, word: first + start }
    corners = Corners.find<factor>(block)
    for word in 0..min(block_words, count - start) {
      invariant is_marked(factor, planes, stride, width, wraps == 1, first, start + word, painted)

      places = corners.marks<factor>(word)
      prove every lane in 0..word_size {
        every view: View {
          if block.shows(word, lane, view) and view.has_stand_ins() {
            are_marks(factor, view, places[lane])
          }
        }
      } by {
        corners_give_marks(factor, corners, word, lane, view, places[lane])
      }

      at = (start + word) * word_size
      paint.store(edit painted, at, places)
      upcoming.prefetch(at)
    }
  }
}

// What's painted at each corner of a block's pixels, and at each side.
type Corners {
  top_left: Painted,
  top_right: Painted,
  bottom_left: Painted,
  bottom_right: Painted,
  top: Mask,
  bottom: Mask,
  left: Mask,
  right: Mask,
}

inline fn Corners.find<factor>(block: Block) -> Corners {
  claim every k in 0..block_words {
    every lane in 0..word_size {
      every view: View {
        if block.shows(k, lane, view) and view.has_stand_ins() {
          result.are_right(factor, k, lane, view)
        }
      }
    }
  }

  top_left = match_corner<factor>(block, -1, -1)
  top_right = match_corner<factor>(block, 1, -1)
  bottom_left = match_corner<factor>(block, -1, 1)
  bottom_right = match_corner<factor>(block, 1, 1)
  Corners {
    top_left,
    top_right,
    bottom_left,
    bottom_right,
    top: either(top_left.across, top_right.across),
    bottom: either(bottom_left.across, bottom_right.across),
    left: either(top_left.down, bottom_left.down),
    right: either(top_right.down, bottom_right.down),
  }
}

// The bytes of one word's pixels.
inline fn Corners.marks<factor>(self, word: Size) -> [u8; word_size] {
  require word < block_words
  claim every lane in 0..word_size { result[lane] == @byte(factor, word, lane) }

  var places = [u8(0); word_size]
  mark(edit places, @top_left.corner[word], paint.top_left)
  mark(edit places, @top_right.corner[word], paint.top_right)
  mark(edit places, @bottom_left.corner[word], paint.bottom_left)
  mark(edit places, @bottom_right.corner[word], paint.bottom_right)
  if factor == 3 {
    mark(edit places, @top[word], paint.top)
    mark(edit places, @bottom[word], paint.bottom)
    mark(edit places, @left[word], paint.left)
    mark(edit places, @right[word], paint.right)
  }

  places
}

// Whether the rules for one corner paint the corner, the place across from it in its row, and the
// one in its column.
type Painted { corner: Mask, across: Mask, down: Mask }

// What the planes say about one corner of each pixel in a block. The names are for the top left
// corner, and the others are its mirror images.
//
//   a b c    Every rule needs b and d to be alike, and that's the color of the paint.
//   d e f    The pixel's own color is e.
//   g h
type Answers {
  has_a: Mask,
  has_c: Mask,
  has_g: Mask,
  ab: Mask,
  ae: Mask,
  bd: Mask,
  be: Mask,
  cb: Mask,
  ce: Mask,
  fb: Mask,
  fe: Mask,
  gd: Mask,
  ge: Mask,
  hd: Mask,
  he: Mask,
  // The upper one of b and e has the lower number.
  grows: Mask,
  is_at_top: Bool,
}

// x and y are -1 for the top left corner.
inline fn match_corner<factor>(block: Block, x: Int, y: Int) -> Painted {
  proved require x.abs() == 1, y.abs() == 1
  claim every k in 0..block_words {
    every lane in 0..word_size {
      every view: View {
        if block.shows(k, lane, view) and view.has_stand_ins() {
          is_cut_right(
            factor,
            view,
            x,
            y,
            has_bit(result.corner[k], lane),
            has_bit(result.across[k], lane),
            has_bit(result.down[k], lane),
          )
        }
      }
    }
  }

  answers = Answers.read(block, x, y)
  nowhere: Mask = [0; block_words]
  var painted = Painted { corner: nowhere, across: nowhere, down: nowhere }
  for k in 0..block_words {
    invariant every done in 0..k {
      (painted.corner[done], painted.across[done], painted.down[done]) == answers.cut<factor>(done)
    }

    (painted.corner[k], painted.across[k], painted.down[k]) = answers.cut<factor>(k)
  }

  prove every k in 0..block_words {
    every lane in 0..word_size {
      every view: View {
        if block.shows(k, lane, view) and view.has_stand_ins() {
          is_cut_right(
            factor,
            view,
            x,
            y,
            has_bit(painted.corner[k], lane),
            has_bit(painted.across[k], lane),
            has_bit(painted.down[k], lane),
          )
        }
      }
    }
  } by {
    mirroring_moves_the_corner(
      factor,
      view,
      x,
      y,
      has_bit(painted.corner[k], lane),
      has_bit(painted.across[k], lane),
      has_bit(painted.down[k], lane),
    )
  }

  painted
}

inline fn Answers.read(block: Block, x: Int, y: Int) -> Answers {
  proved require x.abs() == 1, y.abs() == 1
  claim every k in 0..block_words {
    every lane in 0..word_size {
      every view: View {
        if block.shows(k, lane, view) { result.are_about(k, lane, from_corner(view, x, y)) }
      }
    }
  }

  (a, b, c) = (Offset(x, y), Offset(0, y), Offset(-x, y))
  (d, e, f) = (Offset(x, 0), Offset(0, 0), Offset(-x, 0))
  (g, h) = (Offset(x, -y), Offset(0, -y))
  Answers {
    has_a: block.reaches(a),
    has_c: block.reaches(c),
    has_g: block.reaches(g),
    ab: block.same(a, b),
    ae: block.same(a, e),
    bd: block.same(b, d),
    be: block.same(b, e),
    cb: block.same(c, b),
    ce: block.same(c, e),
    fb: block.same(f, b),
    fe: block.same(f, e),
    gd: block.same(g, d),
    ge: block.same(g, e),
    hd: block.same(h, d),
    he: block.same(h, e),
    grows: block.read(:grows, Offset(0, min(y, 0))),
    is_at_top: y < 0,
  }
}

// Word k of each of Painted's masks.
inline fn Answers.cut<factor>(self, k: Size) -> (u64, u64, u64) {
  require k < block_words
  claim every lane in 0..word_size {
    every view: View {
      if @are_about(k, lane, view) and view.has_stand_ins() {
        is_cut_right(
          factor,
          view,
          -1,
          -1,
          has_bit(result.0, lane),
          has_bit(result.1, lane),
          has_bit(result.2, lane),
        )
      }
    }
  }

  // Beyond a border, b and e stand in for c and f, or d and e for g and h.
  (c_paint, c_own) = (@cb[k] | ~@has_c[k], @ce[k] & @has_c[k])
  (f_paint, f_own) = (@fb[k] & @has_c[k], @fe[k] | ~@has_c[k])
  (g_paint, g_own) = (@gd[k] | ~@has_g[k], @ge[k] & @has_g[k])
  (h_paint, h_own) = (@hd[k] & @has_g[k], @he[k] | ~@has_g[k])
  a_third = ~@ab[k] & ~@ae[k]
  is_short = ~c_paint & ~g_paint
  is_higher = if @is_at_top { ~@grows[k] } else { @grows[k] }

  // An outline is the one pattern that a lone pixel could match, by being its own stand-in.
  not_lone = (@fe[k] & @has_c[k]) | (@he[k] & @has_g[k]) | c_own | g_own
  outline = a_third & ((f_own & ~h_paint) | (h_own & ~f_paint)) & not_lone
  line = @ae[k] & f_own & h_own & ~(c_paint & g_paint)
  diagonal_edge =
    @ab[k] & is_short & f_own & h_own & (if factor == 2 { is_higher } else { ~u64(0) })

  // A diagonal line, lines side by side or a diagonal outline.
  between_lines = c_own & g_own & ~f_paint & ~h_paint & (@ae[k] | (a_third & is_higher))
  diagonal = between_lines | (outline & is_short)

  // A sloping line or a sloping edge, as drawn and mirrored.
  gentle = c_paint & f_own & g_own & (~@ae[k] | h_own)
  steep = g_paint & h_own & c_own & (~@ae[k] | f_own)

  is_cut = @has_a[k] & @bd[k] & ~@be[k]
  corner = is_cut & (outline | line | diagonal_edge | diagonal | gentle | steep)
  (across, down) = (is_cut & (diagonal | gentle), is_cut & (diagonal | steep))
  prove every lane in 0..word_size {
    every view: View {
      if @are_about(k, lane, view) and view.has_stand_ins() {
        is_cut_right(
          factor,
          view,
          -1,
          -1,
          has_bit(corner, lane),
          has_bit(across, lane),
          has_bit(down, lane),
        )
      }
    }
  } by {
    (a, b, c, e) = (view.colors[0], view.colors[1], view.colors[2], view.colors[4])
    (f, g, h) = (view.colors[5], view.colors[6], view.colors[7])
    spell_out(scale_of(factor), view.colors)
    prove has_bit(is_cut, lane) == (b == view.colors[3] and b != e)
    if has_bit(is_cut, lane) {
      prove has_bit(c_paint, lane) == (c == b) and has_bit(c_own, lane) == (c == e)
      prove has_bit(f_paint, lane) == (f == b) and has_bit(f_own, lane) == (f == e)
      prove has_bit(g_paint, lane) == (g == b) and has_bit(g_own, lane) == (g == e)
      prove has_bit(h_paint, lane) == (h == b) and has_bit(h_own, lane) == (h == e)
      prove if has_bit(not_lone, lane) or a == e { not view.is_lone() }
      prove if view.is_lone() {
        (f != e or c == b) and (h != e or g == b) and c != e and g != e
      }

      prove if a != e and (f == e or h == e) and not view.is_lone() { has_bit(not_lone, lane) }
      prove has_bit(outline, lane)
        == (not view.is_lone()
          and a != b
          and a != e
          and ((f == e and h != b) or (h == e and f != b)))
      prove has_bit(line, lane) == (a == e and f == e and h == e and (c != b or g != b))
      prove has_bit(diagonal_edge, lane)
        == (a == b and c != b and g != b and f == e and h == e and (factor != 2 or b > e))
      prove has_bit(a_third, lane) == (a != b and a != e)
        and has_bit(is_short, lane) == (c != b and g != b)
      prove has_bit(between_lines, lane)
        == (c == e and g == e and f != b and h != b and (a == e or (a != b and b > e)))
      prove has_bit(diagonal, lane)
        == (has_bit(between_lines, lane) or (has_bit(outline, lane) and has_bit(is_short, lane)))
      prove has_bit(gentle, lane) == (c == b and f == e and g == e and (a != e or h == e))
      prove has_bit(steep, lane) == (g == b and h == e and c == e and (a != e or f == e))
      prove has_bit(corner, lane)
        == (has_bit(outline, lane)
          or has_bit(line, lane)
          or has_bit(diagonal_edge, lane)
          or has_bit(diagonal, lane)
          or has_bit(gentle, lane)
          or has_bit(steep, lane))
      prove has_bit(corner, lane)
        == (not view.is_lone() and cuts(scale_of(factor), view.colors, -1, -1, 0))

      // Without these, the search comes near its limit, and a user's project has to repeat it.
      prove if factor != 2 {
        has_bit(across, lane)
          == (not view.is_lone() and cuts(scale_of(factor), view.colors, -1, -1, 1))
      }

      prove if factor != 2 {
        has_bit(down, lane)
          == (not view.is_lone() and cuts(scale_of(factor), view.colors, -1, -1, 3))
      }
    } else {
      prove not has_bit(corner, lane) and not has_bit(across, lane) and not has_bit(down, lane)
    }
  }

  (corner, across, down)
}

inline fn either(one: Mask, other: Mask) -> Mask {
  claim every k in 0..block_words { result[k] == one[k] | other[k] }

  var mask: Mask = [0; block_words]
  for k in 0..block_words { mask[k] = one[k] | other[k] }
  mask
}

inline fn mark(edit places: [u8; word_size], chosen: u64, place: u8) {
  claim every k in 0..word_size {
    places[k] == if has_bit(chosen, k) { (old places)[k] +% place } else { (old places)[k] }
  }

  for k in 0..word_size {
    places[k] = if bits.has(chosen, k) { places[k] +% place } else { places[k] }
  }
}
