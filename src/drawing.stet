// A rule that has been read, and what it means. Only claims use that meaning, so it shares no logic
// with the code that expands rules or runs them.

import ./grid { Cell, Neighborhood, center, is_center_unique }
import ./orientation { Orientation }

// Limits a rule to neighbors whose palette number is higher, or lower, than the pixel's own. It
// applies to the colors that the rule paints, and breaks the tie where both sides of an edge would
// otherwise cut into each other.
pub type Rank = any_number | higher | lower

// A rule's marks, by cell and by place.
pub data Drawing { pattern: [u8; 9], paint: [u8; 9], rank: Rank }

pub spec fn is_small(mark: u8) -> Bool { 'a' <= mark <= 'z' }

// Each mark is a dot, a small letter of the pattern or, in the pattern, the capital of one.
pub spec fn Drawing.is_valid(self) -> Bool {
  every cell in 0..9 {
    (@pattern[cell] == '.' or @has_letter(@pattern[cell]) or @has_letter(@pattern[cell] + 32))
      and (@paint[cell] == '.' or @has_letter(@paint[cell]))
  }
}

pub spec fn Drawing.has_letter(self, letter: Int) -> Bool {
  'a' <= letter <= 'z' and any cell in 0..9 { @pattern[cell] == letter }
}

pub fn Drawing.turned(self, orientation: Orientation) -> Drawing {
  Drawing { pattern: orientation.apply(@pattern), paint: orientation.apply(@paint), rank: @rank }
}

// Equal small letters are one color, different ones are different colors, and a capital is any
// color but its small letter's.
pub spec fn Drawing.fits(self, colors: Neighborhood) -> Bool {
  opaque
  every a in 0..9 {
    every b in 0..9 {
      marks_allow(@pattern[a], @pattern[b], colors[a] == colors[b])
    }
  }
}

pub spec fn marks_allow(one: u8, other: u8, are_alike: Bool) -> Bool {
  if is_small(one) {
    if is_small(other) { are_alike == (one == other) } else { not are_alike or other + 32 != one }
  }
}

// Each color that it paints has the rank that it asks for, apart from the pixel's own letter.
pub spec fn Drawing.is_ranked(self, colors: Neighborhood) -> Bool {
  opaque
  every place in 0..9 {
    every cell in 0..9 {
      if @takes(place, cell) and @pattern[cell] != @pattern[center] {
        has_rank(colors[cell], @rank, colors[center])
      }
    }
  }
}

pub spec fn has_rank(color: u8, rank: Rank, own: u8) -> Bool {
  match rank {
    :any_number => true
    :higher => color > own
    :lower => color < own
  }
}

// The place is painted with this cell's letter.
pub spec fn Drawing.takes(self, place: Cell, cell: Cell) -> Bool {
  is_small(@paint[place]) and @paint[place] == @pattern[cell]
}

// Just as it's drawn, the rule matches these colors, and gives the place this one.
pub spec fn Drawing.paints(self, colors: Neighborhood, place: Cell, color: u8) -> Bool {
  @fits(colors)
    and @is_ranked(colors)
    and any cell in 0..9 { @takes(place, cell) and colors[cell] == color }
}

// Just as they're drawn, both rules match these colors, and they give the place different ones.
pub spec fn clash(one: Drawing, other: Drawing, colors: Neighborhood, place: Cell) -> Bool {
  opaque
  not is_center_unique(colors) and any a in 0..9 {
    any b in 0..9 {
      one.paints(colors, place, colors[a])
        and other.paints(colors, place, colors[b])
        and colors[a] != colors[b]
    }
  }
}

// The rules don't clash in any orientations, on any colors.
pub spec fn agree(first: Drawing, second: Drawing) -> Bool {
  opaque
  every one: Orientation {
    every other: Orientation { never_clash(first.turned(one), second.turned(other)) }
  }
}

pub spec fn never_clash(one: Drawing, other: Drawing) -> Bool {
  opaque
  every colors: Neighborhood {
    every place in 0..9 { not clash(one, other, colors, place) }
  }
}

pub spec fn all_agree(drawings: [Drawing]) -> Bool {
  every first in drawings {
    every second in drawings { agree(first, second) }
  }
}

// The rule matches some pixel that isn't lone.
pub spec fn Drawing.has_a_use(self) -> Bool {
  any orientation: Orientation {
    any colors: Neighborhood {
      not is_center_unique(colors)
        and @turned(orientation).fits(colors)
        and @turned(orientation).is_ranked(colors)
    }
  }
}
