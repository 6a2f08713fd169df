// Reads a rule as its author drew it, and expands it into its rotations and mirror images.

import ./grid { Cell, Neighborhood, Orientation, Scale, center }

// Says when parts of an enlarged pixel take a neighbor's color. Both drawings are rows of marks,
// with spaces or line breaks between the rows.
pub data Rule {
  name: Text,
  // Three rows of three, with the pixel in the middle. Equal small letters are one color, and
  // different ones are different colors. A capital is any color but its small letter's, and a dot
  // is any color.
  pattern: Text,
  // The enlarged pixel, as two rows of two or three rows of three. A small letter paints that
  // color, and a dot leaves the place to other rules.
  paint: Text,
  rank: Rank = :any_number,
}

// Limits a rule to neighbors whose palette number is higher, or lower, than the pixel's own. It
// applies to the colors that the rule paints, and breaks the tie where both sides of an edge would
// otherwise cut into each other.
pub type Rank = any_number | higher | lower

pub type Mistake =
  | pattern_shape
  | paint_shape
  | pattern_mark(Char)
  | paint_mark(Char)
  | paints_no_neighbor
  | matches_only_lone_pixels

pub data InvalidRule { name: Text, mistake: Mistake }

pub InvalidRule is Shown {
  fn text(self) -> Text {
    reason: Text = match @mistake {
      :pattern_shape => "its pattern isn't three rows of three marks"
      :paint_shape => "its paint isn't two rows of two for doubling, or three of three for tripling"
      :pattern_mark(mark) => "'{mark}' isn't a dot, a small letter or the capital of one in use"
      :paint_mark(mark) => "it paints '{mark}', which isn't a small letter of its pattern"
      :paints_no_neighbor => "it paints no neighbor's color"
      :matches_only_lone_pixels => "it matches only lone pixels, which are always kept whole"
    }

    "rule \"{@name}\": {reason}"
  }
}

// `higher` and `lower` compare a cell's palette number with the center's.
pub type Condition = same(Cell, Cell) | different(Cell, Cell) | higher(Cell) | lower(Cell)

pub fn Condition.holds(self, colors: Neighborhood) -> Bool {
  match self {
    :same(a, b) => colors[a] == colors[b]
    :different(a, b) => colors[a] != colors[b]
    :higher(cell) => colors[cell] > colors[center]
    :lower(cell) => colors[cell] < colors[center]
  }
}

// Gives a place in the enlarged pixel the color of a cell in the neighborhood.
pub data Stroke { place: Cell, source: Cell }

// A rule in one orientation. It makes its strokes wherever all of its conditions hold.
pub data Variant { orientation: Orientation, conditions: List<Condition>, strokes: List<Stroke> }

// Returns the rule's different orientations, beginning with the one that was drawn.
pub fn expand(rule: Rule, scale: Scale) -> List<Variant> fails InvalidRule {
  drawing = read_drawing(rule, scale) catch mistake {
    fail InvalidRule { name: rule.name, mistake }
  }

  var variants = List<Variant>()
  for orientation in Orientation.all {
    turned = Drawing {
      pattern: orientation.apply(drawing.pattern),
      paint: orientation.apply(drawing.paint),
    }

    strokes = turned.strokes()
    conditions = turned.conditions() + rank_conditions(rule.rank, strokes)
    if not variants.any(seen => seen.conditions == conditions and seen.strokes == strokes) {
      variants.push(Variant { orientation, conditions, strokes })
    }
  }

  variants
}

// A rule's marks, by cell and by place. Each letter is somewhere in the pattern as a small letter.
type Drawing { pattern: [u8; 9], paint: [u8; 9] }

fn read_drawing(rule: Rule, scale: Scale) -> Drawing fails Mistake {
  pattern = square_of_marks(rule.pattern, 3) else fail :pattern_shape
  paint = square_of_marks(rule.paint, scale.factor) else fail :paint_shape
  letters = pattern.filter(mark => mark is 'a'..='z')

  var drawing = Drawing { pattern: ['.'; 9], paint: ['.'; 9] }
  for cell, mark in pattern {
    if mark != '.' and not letters.has(mark.lower_ascii()) { fail :pattern_mark(mark) }
    drawing.pattern[cell] = u8(Int(mark))
  }

  for at, place in grid.places(scale) {
    mark = paint[at]
    if mark != '.' and not letters.has(mark) { fail :paint_mark(mark) }
    drawing.paint[place] = u8(Int(mark))
  }

  if paint.all(mark => mark == '.' or mark == pattern[center]) { fail :paints_no_neighbor }
  drawing
}

fn square_of_marks(text: Str, side: Size) -> List<Char>? {
  rows = text.words().list()
  if rows.size != side or rows.any(row => row.char_count() != side) { return none }
  rows.flat_map(row => row.char_list())
}

const nearest_first: [Cell; 9] = [4, 1, 3, 5, 7, 0, 2, 6, 8]

// The cell that stands for a letter. Preferring the same few cells lets rules share comparisons.
fn Drawing.home(self, letter: u8) -> Cell {
  nearest_first.first_where(cell => @pattern[cell] == letter.lower_ascii())
    else panic("read_drawing found each letter in the pattern")
}

fn Drawing.conditions(self) -> List<Condition> {
  var conditions = List<Condition>(), homes = List<Cell>()
  for cell in nearest_first {
    mark = @pattern[cell]
    if mark == '.' { continue }
    home = @home(mark)
    if home == cell {
      for other in homes { conditions.push(different(cell, other)) }
      homes.push(cell)
    } else {
      conditions.push(if mark is 'a'..='z' { same(cell, home) } else { different(cell, home) })
    }
  }

  conditions
}

// These put the cells in order, so that conditions that mean the same are equal.
fn same(a: Cell, b: Cell) -> Condition { :same(min(a, b), max(a, b)) }
fn different(a: Cell, b: Cell) -> Condition { :different(min(a, b), max(a, b)) }

fn Drawing.strokes(self) -> List<Stroke> {
  var strokes = List<Stroke>()
  for place, mark in @paint {
    if mark != '.' { strokes.push(Stroke { place, source: @home(mark) }) }
  }

  strokes
}

fn rank_conditions(rank: Rank, strokes: [Stroke]) -> List<Condition> {
  var conditions = List<Condition>()
  for cell in 0..9 {
    if cell == center or not strokes.any(stroke => stroke.source == cell) { continue }
    match rank {
      :any_number => {}
      :higher => conditions.push(:higher(cell))
      :lower => conditions.push(:lower(cell))
    }
  }

  conditions
}
