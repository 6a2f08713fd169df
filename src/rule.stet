// Reads a rule as its author drew it, and expands it into its rotations and mirror images.

import ./drawing { Drawing, Rank, has_rank, is_small }
import ./grid { Cell, Neighborhood, Scale, center, is_place }
import ./orientation { Orientation }

part proofs/rule

// Says when parts of an enlarged pixel take a neighbor's color. Both drawings are rows of marks,
// with spaces or line breaks between the rows.
pub data Rule {
  name: Text,
  // Three rows of three, with the pixel in the middle. Equal small letters are one color, and
  // different ones are different colors. A capital is any color but its small letter's, and a dot
  // is any color.
  pattern: Text,
  // The enlarged pixel, as two rows of two or three rows of three. A small letter paints that
  // color, and a dot leaves the place to other rules.
  paint: Text,
  rank: Rank = :any_number,
}

pub type Mistake =
  | pattern_shape
  | paint_shape
  | pattern_mark(Char)
  | paint_mark(Char)
  | paints_no_neighbor
  | matches_only_lone_pixels

pub data InvalidRule { name: Text, mistake: Mistake }

pub InvalidRule is Shown {
  fn text(self) -> Text {
    reason: Text = match @mistake {
      :pattern_shape => "its pattern isn't three rows of three marks"
      :paint_shape => "its paint isn't two rows of two for doubling, or three of three for tripling"
      :pattern_mark(mark) => "'{mark}' isn't a dot, a small letter or the capital of one in use"
      :paint_mark(mark) => "it paints '{mark}', which isn't a small letter of its pattern"
      :paints_no_neighbor => "it paints no neighbor's color"
      :matches_only_lone_pixels => "it matches only lone pixels, which are always kept whole"
    }

    "rule \"{@name}\": {reason}"
  }
}

// `higher` and `lower` compare a cell's palette number with the center's.
pub type Condition = same(Cell, Cell) | different(Cell, Cell) | higher(Cell) | lower(Cell)

pub fn Condition.holds(self, colors: Neighborhood) -> Bool {
  match self {
    :same(a, b) => colors[a] == colors[b]
    :different(a, b) => colors[a] != colors[b]
    :higher(cell) => colors[cell] > colors[center]
    :lower(cell) => colors[cell] < colors[center]
  }
}

// Gives a place in the enlarged pixel the color of a cell in the neighborhood.
pub data Stroke { place: Cell, source: Cell }

// A rule in one orientation. It makes its strokes wherever all of its conditions hold.
pub data Variant { orientation: Orientation, conditions: List<Condition>, strokes: List<Stroke> }

pub type ExpandedRule {
  pub readonly name: Text,
  pub readonly drawn: Drawing,
  pub readonly variants: List<Variant>,
}
  claim is_expansion(@variants, @drawn)

pub fn ExpandedRule.new(rule: Rule, scale: Scale) -> ExpandedRule fails InvalidRule {
  claim succeeds == read_drawing(rule, scale) succeeds
  claim if succeeds {
    result.name == rule.name
      and result.drawn == read_drawing(rule, scale)
      and suits(result.drawn, scale)
  }

  drawn = read_drawing(rule, scale) catch mistake { fail InvalidRule { name: rule.name, mistake } }
  ExpandedRule.of_drawing(rule.name, drawn)
}

pub fn ExpandedRule.of_drawing(name: Str, drawn: Drawing) -> ExpandedRule {
  proved require drawn.is_valid()
  claim result.name == name and result.drawn == drawn

  ExpandedRule { name, drawn, variants: expand(drawn) }
}

// Returns the rule's different orientations, beginning with the one that was drawn.
fn expand(drawn: Drawing) -> List<Variant> {
  proved require drawn.is_valid()
  claim is_expansion(result, drawn)

  var variants = List<Variant>()
  for at, orientation in Orientation.all {
    invariant every variant in variants { variant.means(drawn.turned(variant.orientation)) }
    invariant every done in Orientation.all[..at] { has_meaning(variants, drawn.turned(done)) }

    proof turning_keeps_validity(drawn, orientation)
    variant = variant_of(drawn.turned(orientation), orientation)
    if not variants.any(
      seen => seen.conditions == variant.conditions and seen.strokes == variant.strokes
    ) {
      variants.push(variant)
    }
  }

  variants
}

fn variant_of(turned: Drawing, orientation: Orientation) -> Variant {
  proved require turned.is_valid()
  claim result.orientation == orientation and result.means(turned)

  strokes = strokes_of(turned)
  conditions = conditions_of(turned) + rank_conditions(turned.rank, strokes)
  Variant { orientation, conditions, strokes }
}

pub fn read_drawing(rule: Rule, scale: Scale) -> Drawing fails Mistake {
  claim if succeeds {
    result.is_valid() and result.rank == rule.rank and suits(result, scale)
  }

  pattern = square_of_marks(rule.pattern, 3) else fail :pattern_shape
  paint = square_of_marks(rule.paint, scale.factor) else fail :paint_shape
  letters = pattern.filter(mark => mark is 'a'..='z')

  var drawn = Drawing { pattern: ['.'; 9], paint: ['.'; 9], rank: rule.rank }
  for cell, mark in pattern {
    invariant every done in 0..cell {
      pattern[done] == '.' or letters.has(pattern[done].lower_ascii())
    }

    if mark != '.' and not letters.has(mark.lower_ascii()) { fail :pattern_mark(mark) }
    drawn.pattern[cell] = u8(Int(mark))
  }

  prove every letter in letters { drawn.has_letter(Int(letter)) }
  for at, place in grid.places(scale) {
    mark = paint[at]
    if mark != '.' and not letters.has(mark) { fail :paint_mark(mark) }
    drawn.paint[place] = u8(Int(mark))
  }

  if paint.all(mark => mark == '.' or mark == pattern[center]) { fail :paints_no_neighbor }
  drawn
}

fn square_of_marks(text: Str, side: Size) -> List<Char>? {
  claim if result is some(marks) { marks.size == side * side }

  rows = text.words().list()
  if rows.size != side or rows.any(row => row.char_count() != side) { return none }
  var marks = List<Char>()
  for at, row in rows {
    invariant marks.size == at * side

    marks.append(row.char_list())
  }

  marks
}

const nearest_first: [Cell; 9] = [4, 1, 3, 5, 7, 0, 2, 6, 8]

// The cell that stands for a letter. Preferring the same few cells lets rules share comparisons.
fn home_of(drawn: Drawing, letter: u8) -> Cell {
  claim drawn.pattern[result] == letter.lower_ascii()
  claim every cell in 0..9 {
    if drawn.pattern[cell] == letter.lower_ascii() { nearness[result] <= nearness[cell] }
  }

  nearest_first.first_where(cell => drawn.pattern[cell] == letter.lower_ascii())
    else panic("read_drawing found each letter in the pattern")
}

fn conditions_of(drawn: Drawing) -> List<Condition> {
  proved require drawn.is_valid()
  claim every colors: Neighborhood { meets(colors, result) == drawn.fits(colors) }

  var conditions = List<Condition>(), homes = List<Cell>()
  for at, cell in nearest_first {
    invariant every other in 0..9 {
      homes.has(other) == (nearness[other] < at and is_home(drawn, other))
    }

    invariant every colors: Neighborhood {
      if drawn.fits(colors) { meets(colors, conditions) }
    }

    invariant every colors: Neighborhood {
      if meets(colors, conditions) { match_homes(drawn, colors, at) and all_differ(colors, homes) }
    }

    mark = drawn.pattern[cell]
    if mark == '.' { continue }
    home = home_of(drawn, mark)
    if home == cell {
      conditions.append(homes.map(other => different(cell, other)))
      homes.push(cell)
    } else {
      conditions.push(if mark is 'a'..='z' { same(cell, home) } else { different(cell, home) })
    }
  }

  prove every colors: Neighborhood {
    if meets(colors, conditions) { drawn.fits(colors) }
  } by {
    homes_decide(drawn, colors, homes)
  }

  conditions
}

// These put the cells in order, so that conditions that mean the same are equal.
fn same(a: Cell, b: Cell) -> Condition { :same(min(a, b), max(a, b)) }
fn different(a: Cell, b: Cell) -> Condition { :different(min(a, b), max(a, b)) }

fn strokes_of(drawn: Drawing) -> List<Stroke> {
  proved require drawn.is_valid()
  claim are_strokes_of(result, drawn)
  claim every stroke in result { is_home(drawn, stroke.source) }

  var strokes = List<Stroke>()
  for place, mark in drawn.paint {
    if mark != '.' { strokes.push(Stroke { place, source: home_of(drawn, mark) }) }
  }

  strokes
}

fn rank_conditions(rank: Rank, strokes: [Stroke]) -> List<Condition> {
  claim every colors: Neighborhood {
    meets(colors, result) == every stroke in strokes {
      stroke.source == center or has_rank(colors[stroke.source], rank, colors[center])
    }
  }

  var conditions = List<Condition>()
  for cell in 0..9 {
    if cell == center or not strokes.any(stroke => stroke.source == cell) { continue }
    match rank {
      :any_number => {}
      :higher => conditions.push(:higher(cell))
      :lower => conditions.push(:lower(cell))
    }
  }

  conditions
}

// The claims above are written in these terms.

// Each variant means the drawing in its orientation, and no orientation is left out.
pub spec fn is_expansion(variants: [Variant], drawn: Drawing) -> Bool {
  (every variant in variants { variant.means(drawn.turned(variant.orientation)) })
    and every orientation: Orientation { has_meaning(variants, drawn.turned(orientation)) }
}

pub spec fn has_meaning(variants: [Variant], drawn: Drawing) -> Bool {
  any variant in variants { variant.means(drawn) }
}

pub spec fn Variant.means(self, drawn: Drawing) -> Bool {
  are_strokes_of(@strokes, drawn) and every colors: Neighborhood {
    meets(colors, @conditions) == (drawn.fits(colors) and drawn.is_ranked(colors))
  }
}

pub spec fn Variant.paints(self, colors: Neighborhood, place: Cell, color: u8) -> Bool {
  meets(colors, @conditions)
    and any stroke in @strokes { stroke.place == place and colors[stroke.source] == color }
}

pub spec fn meets(colors: Neighborhood, conditions: [Condition]) -> Bool {
  every condition in conditions { condition.holds(colors) }
}

pub spec fn are_strokes_of(strokes: [Stroke], drawn: Drawing) -> Bool {
  (every stroke in strokes { drawn.takes(stroke.place, stroke.source) }) and every place in 0..9 {
    if is_small(drawn.paint[place]) {
      any stroke in strokes { stroke.place == place }
    }
  }
}

// It paints only the places that this scale has.
pub spec fn suits(drawn: Drawing, scale: Scale) -> Bool {
  every cell in 0..9 { is_place(scale, cell) or drawn.paint[cell] == '.' }
}
