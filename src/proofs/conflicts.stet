// The terms that the search's helpers are proved in, and how those relate to the rules as drawn.

part of conflicts

spec fn clash_at(one: Variant, other: Variant, place: Int, colors: Neighborhood) -> Bool {
  meets(colors, one.conditions)
    and meets(colors, other.conditions)
    and not is_center_unique(colors)
    and any stroke in one.strokes {
      any rival in other.strokes {
        stroke.place == place
          and rival.place == place
          and colors[stroke.source] != colors[rival.source]
      }
    }
}

spec fn rules_agree(first: ExpandedRule, second: ExpandedRule) -> Bool {
  every one in first.variants {
    every other in second.variants { variants_agree(one, other) }
  }
}

// Wherever both variants match, they give the same color to each place that they both paint.
spec fn variants_agree(one: Variant, other: Variant) -> Bool {
  every stroke in one.strokes {
    every rival in other.strokes {
      stroke.place != rival.place or always_alike(one, other, stroke.source, rival.source)
    }
  }
}

spec fn always_alike(one: Variant, other: Variant, a: Cell, b: Cell) -> Bool {
  every colors: Neighborhood {
    if meets(colors, one.conditions)
        and meets(colors, other.conditions)
        and not is_center_unique(colors) {
      colors[a] == colors[b]
    }
  }
}

spec fn joins_all(groups: [Cell; 9], conditions: [Condition]) -> Bool {
  every condition in conditions {
    if condition is :same(a, b) { groups[a] == groups[b] }
  }
}

spec fn respects(colors: Neighborhood, groups: [Cell; 9]) -> Bool {
  every a in 0..9 {
    every b in 0..9 {
      if groups[a] == groups[b] { colors[a] == colors[b] }
    }
  }
}

spec fn are_ordered_alike(one: Neighborhood, other: Neighborhood) -> Bool {
  every a in 0..9 {
    every b in 0..9 { (one[a] < one[b]) == (other[a] < other[b]) }
  }
}

proof fn clash_is_renumbered(
  one: Variant,
  other: Variant,
  place: Cell,
  before: Neighborhood,
  after: Neighborhood,
) {
  require clash_at(one, other, place, before), are_ordered_alike(before, after)
  claim clash_at(one, other, place, after)
}

proof fn never_clashing_is_mutual(one: Drawing, other: Drawing) {
  require never_clash(one, other)
  claim never_clash(other, one)
}

proof fn agreement_is_mutual(first: Drawing, second: Drawing) {
  require agree(first, second)
  claim agree(second, first)

  prove every one: Orientation {
    every other: Orientation { never_clash(second.turned(one), first.turned(other)) }
  } by {
    never_clashing_is_mutual(first.turned(other), second.turned(one))
  }
}

proof fn turning_keeps_places(drawn: Drawing, orientation: Orientation, scale: Scale) {
  require rule.suits(drawn, scale)
  claim rule.suits(drawn.turned(orientation), scale)
}

proof fn variants_clash_as_drawn(
  one: Variant,
  other: Variant,
  first: Drawing,
  second: Drawing,
  place: Cell,
  colors: Neighborhood,
) {
  require one.means(first), other.means(second)
  claim clash_at(one, other, place, colors) == clash(first, second, colors, place)

  prove every color: u8 {
    one.paints(colors, place, color) == first.paints(colors, place, color)
  }

  prove every color: u8 {
    other.paints(colors, place, color) == second.paints(colors, place, color)
  }
}

proof fn variants_agree_as_drawn(one: Variant, other: Variant, first: Drawing, second: Drawing) {
  require one.means(first), other.means(second)
  claim variants_agree(one, other) == never_clash(first, second)

  prove every colors: Neighborhood {
    every place in 0..9 {
      clash_at(one, other, place, colors) == clash(first, second, colors, place)
    }
  } by {
    variants_clash_as_drawn(one, other, first, second, place, colors)
  }

  prove variants_agree(one, other) == every colors: Neighborhood {
    every place in 0..9 { not clash_at(one, other, place, colors) }
  }
}

proof fn variants_decide_agreement(first: ExpandedRule, second: ExpandedRule) {
  claim rules_agree(first, second) == agree(first.drawn, second.drawn)

  prove every one in first.variants {
    every other in second.variants {
      every a: Orientation {
        every b: Orientation {
          if one.means(first.drawn.turned(a)) and other.means(second.drawn.turned(b)) {
            variants_agree(one, other) == never_clash(first.drawn.turned(a), second.drawn.turned(b))
          }
        }
      }
    }
  } by {
    variants_agree_as_drawn(one, other, first.drawn.turned(a), second.drawn.turned(b))
  }
}
