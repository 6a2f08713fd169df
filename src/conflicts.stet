// Finds the rules that can paint one place in two colors. It solves their conditions together, and
// doesn't search through neighborhoods, of which there are millions once ranks count.

import arrays
import ./grid { Cell, Neighborhood, Orientation, Scale, center }
import ./rule { Condition, Variant }

pub data ExpandedRule { name: Text, variants: List<Variant> }

pub data OrientedRule { name: Text, orientation: Orientation }

// Both rules match `example`, which is nine colors in reading order, and they paint different
// colors at this column and row of the enlarged pixel, counting from 0.
pub data Conflict {
  first: OrientedRule,
  second: OrientedRule,
  example: [u8; 9],
  column: Int,
  row: Int,
}

pub OrientedRule is Shown {
  fn text(self) -> Text { "\"{@name}\" ({@orientation.description})" }
}

pub Conflict is Shown {
  fn text(self) -> Text {
    rows = @example.chunks(3).map(row => row.map(color => "{color}").join("")).join(" ")
    "{@first} and {@second} disagree about column {@column}, row {@row} for the pixels {rows}"
  }
}

// Returns one conflict for each pair of rules that has any. A rule can conflict with itself.
pub fn find_all(rules: [ExpandedRule], scale: Scale) -> List<Conflict> {
  var conflicts = List<Conflict>()
  for at, first in rules {
    for second in rules[at..] {
      if find_between(first, second, scale) is some(conflict) { conflicts.push(conflict) }
    }
  }

  conflicts
}

fn find_between(first: ExpandedRule, second: ExpandedRule, scale: Scale) -> Conflict? {
  for one in first.variants {
    for other in second.variants {
      (place, example) = disagreement(one, other) else continue
      return Conflict {
        first: OrientedRule { name: first.name, orientation: one.orientation },
        second: OrientedRule { name: second.name, orientation: other.orientation },
        example: renumbered(example),
        column: (place % 3) * (scale.factor - 1) / 2,
        row: (place / 3) * (scale.factor - 1) / 2,
      }
    }
  }

  none
}

// Returns a place that the variants paint differently, and a neighborhood in which they do.
fn disagreement(one: Variant, other: Variant) -> (Cell, Neighborhood)? {
  for stroke in one.strokes {
    for rival in other.strokes {
      if stroke.place != rival.place { continue }
      var conditions = one.conditions + other.conditions
      conditions.push(:different(stroke.source, rival.source))
      if paintable_example(conditions) is some(example) { return (stroke.place, example) }
    }
  }

  none
}

// Returns a neighborhood that meets the conditions, leaving out lone pixels, which no rule paints.
pub fn paintable_example(conditions: [Condition]) -> Neighborhood? {
  for twin in 0..9 {
    if twin == center { continue }
    var with_twin = copy conditions
    with_twin.push(:same(twin, center))
    if solve(with_twin) is some(example) { return example }
  }

  none
}

// Gives cells one color only where they're forced to share it. If that coloring doesn't meet the
// conditions, then none does.
fn solve(conditions: [Condition]) -> Neighborhood? {
  groups = forced_groups(conditions)

  // Each group takes its color from the low, middle or high band of nine numbers.
  var bands = [u8(9); 9]
  for condition in conditions {
    if condition is :lower(cell) { bands[groups[cell]] = 0 }
    if condition is :higher(cell) { bands[groups[cell]] = 18 }
  }

  var colors: Neighborhood = [0; 9]
  for cell in 0..9 { colors[cell] = bands[groups[cell]] + u8(groups[cell]) }
  if conditions.all(condition => condition.holds(colors)) { colors } else { none }
}

// Labels the cells, so that two have one label just when a chain of `same` conditions joins them.
fn forced_groups(conditions: [Condition]) -> [Cell; 9] {
  var groups: [Cell; 9] = [0, 1, 2, 3, 4, 5, 6, 7, 8]
  for condition in conditions {
    if condition is :same(a, b) { groups = relabeled(groups, groups[a], groups[b]) }
  }

  groups
}

fn relabeled(groups: [Cell; 9], before: Cell, after: Cell) -> [Cell; 9] {
  arrays.map(groups, group => if group == before { after } else { group })
}

// Numbers the colors from 0 and keeps their order, so that each prints as one digit.
fn renumbered(colors: Neighborhood) -> Neighborhood {
  used = Set.of(colors)
  arrays.map(colors, color => u8(used.count(other => other < color)))
}
