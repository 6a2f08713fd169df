// Arranges a rule set's variants for the kernel, so that work they share is done once.

import ./grid { Cell, center }
import ./rule { Condition, Stroke, Variant }

pub type Comparison = equal(Cell, Cell) | greater(Cell, Cell)

// There are 36 pairs of cells, and each of 8 neighbors can be higher or lower than the center.
const max_comparisons = 36 + 2 * 8

// The kernel keeps the answers to comparison n in slot 2n, and their opposites in slot 2n + 1.
pub const slot_count = 2 * max_comparisons
pub type Slot = u8 where it < slot_count

// A brush makes its strokes wherever any of its clauses holds. A clause holds if all its slots do.
pub data Brush { strokes: List<Stroke>, clauses: List<List<Slot>> }

pub type Program { pub readonly comparisons: List<Comparison>, pub readonly brushes: List<Brush> }

// The variants mustn't conflict, since their order isn't kept.
pub fn Program.new(variants: [Variant]) -> Program {
  var comparisons = List<Comparison>(), brushes = List<Brush>()
  for variant in variants {
    clause = variant.conditions.map(condition => slot_for(condition, edit comparisons))
    if brushes.find_where(brush => brush.strokes == variant.strokes) is some(at) {
      brushes[at].clauses.push_unique(clause)
    } else {
      brushes.push(Brush { strokes: variant.strokes, clauses: [clause] })
    }
  }

  Program { comparisons, brushes }
}

fn slot_for(condition: Condition, edit comparisons: List<Comparison>) -> Slot {
  comparison: Comparison = match condition {
    :same(a, b) | :different(a, b) => :equal(a, b)
    :higher(cell) => :greater(cell, center)
    :lower(cell) => :greater(center, cell)
  }

  at = comparisons.find(comparison) else comparisons.size
  comparisons.push_unique(comparison)
  u8(2 * at + Int(condition is :different(_, _)))
}
