// The default rules. Each is drawn for the top left corner of the pixel o, which takes the color a.
// The corner of a box and the end of a straight line stay sharp on a background of one color.
// Beside a third color, they can look like a rounded outline or a step in an edge, and are then
// cut.

import ./drawing { Drawing, Rank, all_agree }
import ./grid { Cell, Neighborhood, Scale }
import ./orientation { Orientation }
import ./program { Program }
import ./rule { ExpandedRule, Rule }
import ./view { View, is_outcome, is_painted, stand_ins_add_no_color }

part proofs/defaults

// A change here also has to be made in smooth/corners.stet, and in `spelled_out`.
table Shape          | pattern: Str  | tripled: Str {
  // A thin line passes between o and a third color.
  outline            | "ba. aoo .A." | "a.. ... ..."
  diagonal_outline   | "baA aoo AA." | "aa. a.. ..."
  lines_side_by_side | "bao aoA oA." | "aa. a.. ..."
  // A thin line has o on both sides, so two diagonals cross. These ask for more evidence that a is
  // the line, since joining both diagonals would leave a speck.
  line               | "oa. aoo Ao." | "a.. ... ..."
  diagonal_line      | "oao aoA oA." | "aa. a.. ..."
  sloping_line       | "oaa aoo oo." | "aa. ... ..."
  // The pixel is a step in the edge of its own area.
  diagonal_edge      | "aaA aoo Ao." | "a.. ... ..."
  sloping_edge       | "Oaa aoo o.." | "aa. ... ..."
}

// In these cases the colors on both sides match. If both gave way, the steps would stay as large as
// they were, so only the lower palette number does.
table rank_for(shape: Shape, scale: Scale) -> Rank {
  :lines_side_by_side | _       => :higher
  :diagonal_edge      | :double => :higher
  _                   | _       => :any_number
}

pub fn rules(scale: Scale) -> List<Rule> {
  Shape.all.map(shape => {
    paint = if scale is :double { "a. .." } else { shape.tripled }
    Rule { name: shape.name, pattern: shape.pattern, paint, rank: rank_for(shape, scale) }
  })
}

// The rules are read as the package is built, so that the proofs can see their marks.
const doubling = read(:double)
const tripling = read(:triple)

fn read(scale: Scale) -> List<Drawing> {
  rules(scale).map(each => rule.read_drawing(each, scale) catch _ { panic("they're well drawn") })
}

pub fn drawings(scale: Scale) -> [Drawing] {
  if scale is :double { doubling } else { tripling }
}

// The rules as the general kernel runs them. These are made as the package is built too.
type Programs { double: Program, triple: Program }
  claim @double.paints_as(drawings(:double)) and @triple.paints_as(drawings(:triple))

const programs = Programs { double: compile(:double), triple: compile(:triple) }

fn compile(scale: Scale) -> Program {
  claim result.paints_as(drawings(scale))

  Program.of_rules(drawings(scale).map(drawn => ExpandedRule.of_drawing("default", drawn)))
}

pub fn general_program(scale: Scale) -> read Program {
  claim result.paints_as(drawings(scale))

  if scale is :double { programs.double } else { programs.triple }
}

// Whether these are the default rules and no others, in any order. `drawn` is how they were read,
// which follows from their text, but a proof doesn't see that.
pub fn are_exactly(given: [Rule], drawn: [Drawing], scale: Scale) -> Bool {
  claim if result { view.paint_alike(drawn, drawings(scale)) }

  have_same_items(given, rules(scale)) and have_same_items(drawn, drawings(scale))
}

fn have_same_items<T: Equal>(one: [T], other: [T]) -> Bool {
  one.all(item => other.has(item)) and other.all(item => one.has(item))
}
