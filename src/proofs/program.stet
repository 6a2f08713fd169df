// What a program means, and why that's what its variants do.

part of program

pub spec fn Comparison.holds(self, colors: Neighborhood) -> Bool {
  match self {
    :equal(a, b) => colors[a] == colors[b]
    :greater(a, b) => colors[a] > colors[b]
  }
}

pub spec fn slot_holds(slot: Size, comparisons: [Comparison], colors: Neighborhood) -> Bool {
  comparisons.get(slot / 2) is some(comparison) and comparison.holds(colors) == (slot % 2 == 0)
}

pub spec fn clause_holds(clause: [Slot], comparisons: [Comparison], colors: Neighborhood) -> Bool {
  every slot in clause { slot_holds(slot, comparisons, colors) }
}

pub spec fn Brush.matches(self, comparisons: [Comparison], colors: Neighborhood) -> Bool {
  any clause in @clauses { clause_holds(clause, comparisons, colors) }
}

pub spec fn Program.paints(self, colors: Neighborhood, place: Cell, color: u8) -> Bool {
  opaque
  any brush in @brushes {
    brush.matches(@comparisons, colors)
      and any stroke in brush.strokes { stroke.place == place and colors[stroke.source] == color }
  }
}

pub spec fn Program.paints_as(self, drawings: [Drawing]) -> Bool {
  every colors: Neighborhood {
    every place in 0..9 {
      every color: u8 {
        @paints(colors, place, color) == is_painted(drawings, colors, place, color)
      }
    }
  }
}

spec fn stands_for(slot: Slot, comparisons: [Comparison], condition: Condition) -> Bool {
  comparisons.get(slot / 2) is some(comparison) and match condition {
    :same(a, b) => comparison == :equal(a, b) and slot % 2 == 0
    :different(a, b) => comparison == :equal(a, b) and slot % 2 == 1
    :higher(cell) => comparison == :greater(cell, center) and slot % 2 == 0
    :lower(cell) => comparison == :greater(center, cell) and slot % 2 == 0
  }
}

spec fn spells(clause: [Slot], comparisons: [Comparison], conditions: [Condition]) -> Bool {
  opaque
  clause.size == conditions.size
    and every n, slot in clause { stands_for(slot, comparisons, conditions[n]) }
}

spec fn has_clause(brushes: [Brush], strokes: [Stroke], clause: [Slot]) -> Bool {
  opaque
  any brush in brushes {
    brush.strokes == strokes and any each in brush.clauses { each == clause }
  }
}

// Each variant has a clause, and each clause is a variant's.
spec fn has_just(brushes: [Brush], comparisons: [Comparison], variants: [Variant]) -> Bool {
  (every variant in variants {
    any clause: List<Slot> {
      has_clause(brushes, variant.strokes, clause)
        and spells(clause, comparisons, variant.conditions)
    }
  })
    and every strokes: List<Stroke> {
      every clause: List<Slot> {
        if has_clause(brushes, strokes, clause) {
          any variant in variants {
            variant.strokes == strokes and spells(clause, comparisons, variant.conditions)
          }
        }
      }
    }
}

proof fn more_comparisons_change_nothing(
  brushes: [Brush],
  fewer: [Comparison],
  more: [Comparison],
  variants: [Variant],
) {
  require fewer.is_prefix_of(more), has_just(brushes, fewer, variants)
  claim has_just(brushes, more, variants)
}

proof fn same_clauses_paint_alike(
  rules: Program,
  variants: [Variant],
  colors: Neighborhood,
  place: Cell,
  color: u8,
) {
  require has_just(rules.brushes, rules.comparisons, variants)
  claim rules.paints(colors, place, color)
    == any variant in variants { variant.paints(colors, place, color) }

  prove every clause: List<Slot> {
    every variant in variants {
      if spells(clause, rules.comparisons, variant.conditions) {
        clause_holds(clause, rules.comparisons, colors) == rule.meets(colors, variant.conditions)
      }
    }
  }
}

proof fn variants_paint_as_drawn(
  rules: [ExpandedRule],
  variants: [Variant],
  colors: Neighborhood,
  place: Cell,
  color: u8,
) {
  require every variant: Variant {
    variants.has(variant) == any each in rules { each.variants.has(variant) }
  }

  claim (any variant in variants { variant.paints(colors, place, color) })
    == is_painted(rules.map(each => each.drawn), colors, place, color)

  prove every variant: Variant {
    every drawn: Drawing {
      if variant.means(drawn) {
        variant.paints(colors, place, color) == drawn.paints(colors, place, color)
      }
    }
  }

  prove every each in rules {
    (any variant in each.variants { variant.paints(colors, place, color) })
      == any turn: Orientation { each.drawn.turned(turn).paints(colors, place, color) }
  }
}
