// Arranges a rule set's variants for the kernel, so that work they share is done once.

import ./drawing { Drawing }
import ./grid { Cell, Neighborhood, center }
import ./orientation { Orientation }
import ./rule { Condition, ExpandedRule, Stroke, Variant }
import ./view { is_painted }

part proofs/program

pub type Comparison = equal(Cell, Cell) | greater(Cell, Cell)

// There are 36 pairs of cells, and each of 8 neighbors can be higher or lower than the center.
const max_comparisons = 36 + 2 * 8

// The kernel keeps the answers to comparison n in slot 2n, and their opposites in slot 2n + 1.
pub const slot_count = 2 * max_comparisons
pub type Slot = u8 where it < slot_count

// A brush makes its strokes wherever any of its clauses holds. A clause holds if all its slots do.
pub data Brush { strokes: List<Stroke>, clauses: List<List<Slot>> }

pub type Program { pub readonly comparisons: List<Comparison>, pub readonly brushes: List<Brush> }
  claim every brush in @brushes {
    every clause in brush.clauses {
      every slot in clause { slot < 2 * @comparisons.size }
    }
  }

pub fn Program.of_rules(rules: [ExpandedRule]) -> Program {
  claim result.paints_as(rules.map(each => each.drawn))

  var variants = List<Variant>()
  for each in rules { variants.extend(each.variants) }

  arranged = Program.new(variants)
  prove every colors: Neighborhood {
    every place in 0..9 {
      every color: u8 {
        arranged.paints(colors, place, color)
          == is_painted(rules.map(each => each.drawn), colors, place, color)
      }
    }
  } by {
    variants_paint_as_drawn(rules, variants, colors, place, color)
  }

  arranged
}

// The variants mustn't conflict, since their order isn't kept.
pub fn Program.new(variants: [Variant]) -> Program {
  claim every colors: Neighborhood {
    every place in 0..9 {
      every color: u8 {
        result.paints(colors, place, color)
          == any variant in variants { variant.paints(colors, place, color) }
      }
    }
  } by {
    same_clauses_paint_alike(result, variants, colors, place, color)
  }

  var comparisons = List<Comparison>(), brushes = List<Brush>()
  for done, variant in variants {
    spec earlier = comparisons
    clause = clause_for(variant.conditions, edit comparisons)
    proof more_comparisons_change_nothing(brushes, earlier, comparisons, variants[..done])
    add_clause(edit brushes, variant.strokes, clause)
  }

  Program { comparisons, brushes }
}

fn add_clause(edit brushes: List<Brush>, strokes: List<Stroke>, clause: List<Slot>) {
  claim every its: List<Stroke> {
    every other: List<Slot> {
      has_clause(brushes, its, other)
        == (has_clause(old brushes, its, other) or (its == strokes and other == clause))
    }
  }

  if brushes.find_where(brush => brush.strokes == strokes) is some(at) {
    brushes[at].clauses.push_unique(clause)
  } else {
    brushes.push(Brush { strokes, clauses: [clause] })
  }
}

fn clause_for(conditions: [Condition], edit comparisons: List<Comparison>) -> List<Slot> {
  claim (old comparisons).is_prefix_of(comparisons) and spells(result, comparisons, conditions)

  var clause = List<Slot>()
  for condition in conditions { clause.push(slot_for(condition, edit comparisons)) }

  clause
}

fn slot_for(condition: Condition, edit comparisons: List<Comparison>) -> Slot {
  claim (old comparisons).is_prefix_of(comparisons) and stands_for(result, comparisons, condition)

  comparison: Comparison = match condition {
    :same(a, b) | :different(a, b) => :equal(a, b)
    :higher(cell) => :greater(cell, center)
    :lower(cell) => :greater(center, cell)
  }

  at = comparisons.find(comparison) else comparisons.size
  comparisons.push_unique(comparison)
  u8(2 * at + Int(condition is :different(_, _)))
}
