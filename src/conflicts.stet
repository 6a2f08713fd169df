// Finds the rules that can paint one place in two colors. It solves their conditions together, and
// doesn't search through neighborhoods, of which there are millions once ranks count.

import ./drawing { Drawing, agree, all_agree, clash, never_clash }
import ./grid { Cell, Neighborhood, Scale, center, is_center_unique, is_place, map_cells, place_at }
import ./orientation { Orientation }
import ./rule { Condition, ExpandedRule, Variant, meets }

part proofs/conflicts

pub data OrientedRule { name: Text, orientation: Orientation }

// Both rules match `example`, which is nine colors in reading order, and they paint different
// colors at this column and row of the enlarged pixel, counting from 0.
pub data Conflict {
  first: OrientedRule,
  second: OrientedRule,
  example: [u8; 9],
  column: Int,
  row: Int,
}

pub OrientedRule is Shown {
  fn text(self) -> Text { "\"{@name}\" ({@orientation.description})" }
}

pub Conflict is Shown {
  fn text(self) -> Text {
    rows = @example.chunks(3).map(row => row.map(color => "{color}").join("")).join(" ")
    "{@first} and {@second} disagree about column {@column}, row {@row} for the pixels {rows}"
  }
}

// Returns one conflict for each pair of rules that has any. A rule can conflict with itself.
pub fn find_all(rules: [ExpandedRule], scale: Scale) -> List<Conflict> {
  proved require every each in rules { rule.suits(each.drawn, scale) }
  claim result.is_empty() == all_agree(rules.map(each => each.drawn))
  claim is_full_report(result, rules, scale)

  prove every first: Drawing {
    every second: Drawing {
      if agree(first, second) { agree(second, first) }
    }
  } by {
    agreement_is_mutual(first, second)
  }

  var conflicts = List<Conflict>()
  for at, first in rules {
    for second in rules[at..] {
      if find_between(first, second, scale) is some(conflict) { conflicts.push(conflict) }
    }
  }

  conflicts
}

fn find_between(first: ExpandedRule, second: ExpandedRule, scale: Scale) -> Conflict? {
  proved require rule.suits(first.drawn, scale)
  claim (result is none) == agree(first.drawn, second.drawn)
  claim if result is some(conflict) { is_between(conflict, first, second, scale) }

  proof variants_decide_agreement(first, second)
  for at, one in first.variants {
    invariant every done in first.variants[..at] {
      every other in second.variants { variants_agree(done, other) }
    }

    for n, other in second.variants {
      invariant every done in second.variants[..n] { variants_agree(one, done) }

      (place, example) = disagreement(one, other) else continue
      proof clash_is_renumbered(one, other, place, example, renumbered(example))
      proof variants_clash_as_drawn(
        one,
        other,
        first.drawn.turned(one.orientation),
        second.drawn.turned(other.orientation),
        place,
        renumbered(example),
      )
      proof turning_keeps_places(first.drawn, one.orientation, scale)
      return Conflict {
        first: OrientedRule { name: first.name, orientation: one.orientation },
        second: OrientedRule { name: second.name, orientation: other.orientation },
        example: renumbered(example),
        column: (place % 3) * (scale.factor - 1) / 2,
        row: (place / 3) * (scale.factor - 1) / 2,
      }
    }
  }

  none
}

// Returns a place that the variants paint differently, and a neighborhood in which they do.
fn disagreement(one: Variant, other: Variant) -> (Cell, Neighborhood)? {
  claim (result is none) == variants_agree(one, other)
  claim if result is some((place, example)) { clash_at(one, other, place, example) }

  for stroke in one.strokes {
    for rival in other.strokes {
      if stroke.place != rival.place or stroke.source == rival.source { continue }
      var conditions = one.conditions + other.conditions
      conditions.push(:different(stroke.source, rival.source))
      if paintable_example(conditions) is some(example) { return (stroke.place, example) }
    }
  }

  none
}

// Returns a neighborhood that meets the conditions, leaving out lone pixels, which no rule paints.
pub fn paintable_example(conditions: [Condition]) -> Neighborhood? {
  claim if result is some(found) { meets(found, conditions) and not is_center_unique(found) }
  claim if result is none {
    every colors: Neighborhood { is_center_unique(colors) or not meets(colors, conditions) }
  }

  // Most pairs of rules can't match together at all, which takes one try to find and not eight.
  if solve(conditions) is none { return none }

  for twin in 0..9 {
    if twin == center { continue }
    var with_twin = copy conditions
    with_twin.push(:same(twin, center))
    if solve(with_twin) is some(example) { return example }
  }

  none
}

// Gives cells one color only where they're forced to share it. If that coloring doesn't meet the
// conditions, then none does.
fn solve(conditions: [Condition]) -> Neighborhood? {
  claim if result is some(found) { meets(found, conditions) }
  claim if result is none {
    every other: Neighborhood { not meets(other, conditions) }
  }

  groups = forced_groups(conditions)
  colors = map_cells(groups, group => band(group, groups, conditions) + u8(group))

  // If any coloring meets the conditions, the center's group is neither higher nor lower than
  // itself.
  prove every other: Neighborhood {
    if meets(other, conditions) { band(groups[center], groups, conditions) == 9 }
  }

  if conditions.all(condition => condition.holds(colors)) { colors } else { none }
}

// A group takes its color from the low, middle or high band of nine numbers. This is where it
// starts.
fn band(group: Cell, groups: [Cell; 9], conditions: [Condition]) -> u8 {
  if conditions.any(each => each is :higher(cell) and groups[cell] == group) { return 18 }
  if conditions.any(each => each is :lower(cell) and groups[cell] == group) { return 0 }
  9
}

// Labels the cells, so that two have one label just when a chain of `same` conditions joins them.
fn forced_groups(conditions: [Condition]) -> [Cell; 9] {
  claim joins_all(result, conditions)
  claim every colors: Neighborhood {
    if meets(colors, conditions) { respects(colors, result) }
  }

  var groups: [Cell; 9] = [0, 1, 2, 3, 4, 5, 6, 7, 8]
  for condition in conditions {
    // No two cells are joined unless every coloring that meets the conditions has them alike.
    invariant every colors: Neighborhood {
      if meets(colors, conditions) { respects(colors, groups) }
    }

    if condition is :same(a, b) { groups = relabeled(groups, groups[a], groups[b]) }
  }

  groups
}

fn relabeled(groups: [Cell; 9], before: Cell, after: Cell) -> [Cell; 9] {
  map_cells(groups, group => if group == before { after } else { group })
}

// Numbers the colors from 0 and keeps their order, so that each prints as one digit.
fn renumbered(colors: Neighborhood) -> Neighborhood {
  claim are_ordered_alike(colors, result)

  used = Set.of(colors)
  map_cells(colors, color => u8(used.count(other => other < color)))
}

// The claims above are written in these terms.

// Every pair that conflicts is listed, and everything that's listed is a conflict.
pub spec fn is_full_report(conflicts: [Conflict], rules: [ExpandedRule], scale: Scale) -> Bool {
  (every conflict in conflicts { is_among(conflict, rules, scale) }) and every i in 0..rules.size {
    every j in i..rules.size {
      agree(rules[i].drawn, rules[j].drawn) or is_listed(conflicts, rules[i], rules[j], scale)
    }
  }
}

spec fn is_listed(
  conflicts: [Conflict],
  first: ExpandedRule,
  second: ExpandedRule,
  scale: Scale,
) -> Bool {
  any conflict in conflicts { is_between(conflict, first, second, scale) }
}

spec fn is_among(conflict: Conflict, rules: [ExpandedRule], scale: Scale) -> Bool {
  any first in rules {
    any second in rules { is_between(conflict, first, second, scale) }
  }
}

// The report names these rules, and all that it says about them is true.
spec fn is_between(
  conflict: Conflict,
  first: ExpandedRule,
  second: ExpandedRule,
  scale: Scale,
) -> Bool {
  conflict.first.name == first.name
    and conflict.second.name == second.name
    and 0 <= conflict.column < scale.factor
    and 0 <= conflict.row < scale.factor
    and clash(
      first.drawn.turned(conflict.first.orientation),
      second.drawn.turned(conflict.second.orientation),
      conflict.example,
      place_at(scale, conflict.column, conflict.row),
    )
}
