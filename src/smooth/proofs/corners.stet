// What it means for the corners to be matched rightly.

part of corners

// Each pixel in `count` words has the right byte for whatever view the planes show.
pub spec fn is_marked(
  factor: Int,
  planes: [u64],
  stride: Int,
  width: Int,
  wraps: Bool,
  first: Int,
  count: Int,
  painted: [u8],
) -> Bool {
  count * word_size <= painted.size and every n in 0..count * word_size {
    every view: View {
      if shows(planes, stride, width, wraps, first * word_size + n, view) and view.has_stand_ins() {
        are_marks(factor, view, painted[n])
      }
    }
  }
}

// Painting by this byte gives each place what the default rules do. Beyond a border, it doesn't
// matter what's taken to be above or below.
pub spec fn are_marks(factor: Int, view: View, marks: u8) -> Bool {
  opaque
  every place in 0..9 {
    every above: u8 {
      every below: u8 {
        if is_place(scale_of(factor), place)
            and (not view.has_above or above == view.color(0, -1))
            and (not view.has_below or below == view.color(0, 1)) {
          is_outcome(
            defaults.drawings(scale_of(factor)),
            view,
            place,
            paint.color_for(place, marks, above, view.color(0, 0), below),
          )
        }
      }
    }
  }
}

spec fn Corners.are_right(self, factor: Int, k: Size, lane: Int, view: View) -> Bool {
  require k < block_words

  @top_left.is_right(factor, k, lane, view, -1, -1)
    and @top_right.is_right(factor, k, lane, view, 1, -1)
    and @bottom_left.is_right(factor, k, lane, view, -1, 1)
    and @bottom_right.is_right(factor, k, lane, view, 1, 1)
    and @top[k] == @top_left.across[k] | @top_right.across[k]
    and @bottom[k] == @bottom_left.across[k] | @bottom_right.across[k]
    and @left[k] == @top_left.down[k] | @bottom_left.down[k]
    and @right[k] == @top_right.down[k] | @bottom_right.down[k]
}

spec fn Painted.is_right(
  self,
  factor: Int,
  k: Size,
  lane: Int,
  view: View,
  x: Int,
  y: Int,
) -> Bool {
  require k < block_words

  is_cut_right(
    factor,
    view,
    x,
    y,
    has_bit(@corner[k], lane),
    has_bit(@across[k], lane),
    has_bit(@down[k], lane),
  )
}

spec fn Corners.byte(self, factor: Int, k: Size, lane: Int) -> Int {
  require k < block_words

  corners = flag(@top_left.corner[k], lane, paint.top_left)
    + flag(@top_right.corner[k], lane, paint.top_right)
    + flag(@bottom_left.corner[k], lane, paint.bottom_left)
    + flag(@bottom_right.corner[k], lane, paint.bottom_right)
  sides = flag(@top[k], lane, paint.top)
    + flag(@bottom[k], lane, paint.bottom)
    + flag(@left[k], lane, paint.left)
    + flag(@right[k], lane, paint.right)
  if factor == 3 { corners + sides } else { corners }
}

spec fn flag(word: u64, lane: Int, value: u8) -> Int {
  if has_bit(word, lane) { value } else { 0 }
}

proof fn corners_give_marks(
  factor: Int,
  corners: Corners,
  k: Size,
  lane: Int,
  view: View,
  marks: u8,
) {
  require factor is 2 | 3, k < block_words, 0 <= lane < word_size, view.has_stand_ins()
  require corners.are_right(factor, k, lane, view), marks == corners.byte(factor, k, lane)
  claim are_marks(factor, view, marks)

  prove ((marks & paint.top_left) != 0) == has_bit(corners.top_left.corner[k], lane)
  prove ((marks & paint.top_right) != 0) == has_bit(corners.top_right.corner[k], lane)
  prove ((marks & paint.bottom_left) != 0) == has_bit(corners.bottom_left.corner[k], lane)
  prove ((marks & paint.bottom_right) != 0) == has_bit(corners.bottom_right.corner[k], lane)

  if factor == 3 {
    prove ((marks & paint.top) != 0) == has_bit(corners.top[k], lane)
    prove ((marks & paint.bottom) != 0) == has_bit(corners.bottom[k], lane)
    prove ((marks & paint.left) != 0) == has_bit(corners.left[k], lane)
    prove ((marks & paint.right) != 0) == has_bit(corners.right[k], lane)
  }

  cuts_give_marks(factor, view, marks)
}

const bit_by_place: [u8; 9] = [
  paint.top_left,
  paint.top,
  paint.top_right,
  paint.left,
  0,
  paint.right,
  paint.bottom_left,
  paint.bottom,
  paint.bottom_right,
]

spec fn is_set(marks: u8, place: Cell) -> Bool { (marks & bit_by_place[place]) != 0 }

proof fn cuts_give_marks(factor: Int, view: View, marks: u8) {
  require view.has_stand_ins()
  require every place in 0..9 {
    if is_place(scale_of(factor), place) {
      is_set(marks, place)
        == (not view.is_lone() and defaults.is_cut(scale_of(factor), view.colors, place))
    }
  }

  claim are_marks(factor, view, marks)

  scale = scale_of(factor)
  defaults.cuts_start_at_the_corner(scale, view.colors, -1, -1)
  defaults.cuts_start_at_the_corner(scale, view.colors, 1, -1)
  defaults.cuts_start_at_the_corner(scale, view.colors, -1, 1)
  defaults.cuts_start_at_the_corner(scale, view.colors, 1, 1)
  prove every place in 0..9 {
    every above: u8 {
      every below: u8 {
        if is_place(scale, place)
            and (not view.has_above or above == view.color(0, -1))
            and (not view.has_below or below == view.color(0, 1)) {
          is_outcome(
            defaults.drawings(scale),
            view,
            place,
            paint.color_for(place, marks, above, view.color(0, 0), below),
          )
        }
      }
    }
  } by {
    defaults.outcome_is_right(scale, view, place)
  }
}

// The three answers are those of the default rules for one corner, which spare a lone pixel.
spec fn is_cut_right(
  factor: Int,
  view: View,
  x: Int,
  y: Int,
  corner: Bool,
  across: Bool,
  down: Bool,
) -> Bool {
  opaque
  scale = scale_of(factor)
  corner == (not view.is_lone() and cuts(scale, view.colors, x, y, 0))
    and if scale is :triple {
      across == (not view.is_lone() and cuts(scale, view.colors, x, y, 1))
        and down == (not view.is_lone() and cuts(scale, view.colors, x, y, 3))
    }
}

// The mirror image that has the corner in the direction (x, y) at the top left.
spec fn from_corner(view: View, x: Int, y: Int) -> View {
  View {
    colors: defaults.from_corner(view.colors, x, y),
    has_left: view.reaches(x, 0),
    has_right: view.reaches(-x, 0),
    has_above: view.reaches(0, y),
    has_below: view.reaches(0, -y),
    beyond: view.beyond,
  }
}

proof fn mirroring_moves_the_corner(
  factor: Int,
  view: View,
  x: Int,
  y: Int,
  corner: Bool,
  across: Bool,
  down: Bool,
) {
  require x.abs() == 1, y.abs() == 1
  claim from_corner(view, x, y).has_stand_ins() == view.has_stand_ins()
  claim is_cut_right(factor, from_corner(view, x, y), -1, -1, corner, across, down)
    == is_cut_right(factor, view, x, y, corner, across, down)
}

// One lane's answers are right about the real neighbors in this view.
spec fn Answers.are_about(self, k: Size, lane: Int, view: View) -> Bool {
  require k < block_words

  colors = view.colors
  (a, b, c, d, e, f, g, h) =
    (colors[0], colors[1], colors[2], colors[3], colors[4], colors[5], colors[6], colors[7])
  has_bit(@has_a[k], lane) == view.reaches(-1, -1)
    and has_bit(@has_c[k], lane) == view.reaches(1, -1)
    and has_bit(@has_g[k], lane) == view.reaches(-1, 1)
    and (if view.reaches(-1, -1) {
      has_bit(@ab[k], lane) == (a == b)
        and has_bit(@ae[k], lane) == (a == e)
        and has_bit(@bd[k], lane) == (b == d)
        and has_bit(@be[k], lane) == (b == e)
        and has_bit(@grows[k], lane) == if @is_at_top { b < e } else { e < b }
    })
    and (if view.reaches(1, -1) {
      has_bit(@cb[k], lane) == (c == b)
        and has_bit(@ce[k], lane) == (c == e)
        and has_bit(@fb[k], lane) == (f == b)
        and has_bit(@fe[k], lane) == (f == e)
    })
    and (if view.reaches(-1, 1) {
      has_bit(@gd[k], lane) == (g == d)
        and has_bit(@ge[k], lane) == (g == e)
        and has_bit(@hd[k], lane) == (h == d)
        and has_bit(@he[k], lane) == (h == e)
    })
}
