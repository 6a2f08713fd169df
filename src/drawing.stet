// A rule that has been read, and what it means. Only claims use that meaning, so it shares no logic
// with the code that expands rules or runs them.

import ./grid { Cell, Neighborhood, Orientation, center }

// Limits a rule to neighbors whose palette number is higher, or lower, than the pixel's own. It
// applies to the colors that the rule paints, and breaks the tie where both sides of an edge would
// otherwise cut into each other.
pub type Rank = any_number | higher | lower

// A rule's marks, by cell and by place.
pub data Drawing { pattern: [u8; 9], paint: [u8; 9], rank: Rank }

pub spec fn is_small(mark: u8) -> Bool { 'a' <= mark <= 'z' }

// Each mark is a dot, a small letter of the pattern or, in the pattern, the capital of one.
pub spec fn Drawing.is_valid(self) -> Bool {
  every cell in 0..9 {
    (@pattern[cell] == '.' or @has_letter(@pattern[cell]) or @has_letter(@pattern[cell] + 32))
      and (@paint[cell] == '.' or @has_letter(@paint[cell]))
  }
}

pub spec fn Drawing.has_letter(self, letter: Int) -> Bool {
  'a' <= letter <= 'z' and any cell in 0..9 { @pattern[cell] == letter }
}

pub fn Drawing.turned(self, orientation: Orientation) -> Drawing {
  Drawing { pattern: orientation.apply(@pattern), paint: orientation.apply(@paint), rank: @rank }
}

// Equal small letters are one color, different ones are different colors, and a capital is any
// color but its small letter's.
pub spec fn Drawing.fits(self, colors: Neighborhood) -> Bool {
  every a in 0..9 {
    every b in 0..9 {
      marks_allow(@pattern[a], @pattern[b], colors[a] == colors[b])
    }
  }
}

pub spec fn marks_allow(one: u8, other: u8, are_alike: Bool) -> Bool {
  if is_small(one) {
    if is_small(other) { are_alike == (one == other) } else { not are_alike or other + 32 != one }
  }
}

// Each color that it paints has the rank that it asks for, apart from the pixel's own letter.
pub spec fn Drawing.is_ranked(self, colors: Neighborhood) -> Bool {
  every place in 0..9 {
    every cell in 0..9 {
      if @takes(place, cell) and @pattern[cell] != @pattern[center] {
        has_rank(colors[cell], @rank, colors[center])
      }
    }
  }
}

pub spec fn has_rank(color: u8, rank: Rank, own: u8) -> Bool {
  match rank {
    :any_number => true
    :higher => color > own
    :lower => color < own
  }
}

// The place is painted with this cell's letter.
pub spec fn Drawing.takes(self, place: Cell, cell: Cell) -> Bool {
  is_small(@paint[place]) and @paint[place] == @pattern[cell]
}

// Just as it's drawn, the rule matches these colors, and gives the place this one.
pub spec fn Drawing.paints(self, colors: Neighborhood, place: Cell, color: u8) -> Bool {
  @fits(colors)
    and @is_ranked(colors)
    and any cell in 0..9 { @takes(place, cell) and colors[cell] == color }
}
