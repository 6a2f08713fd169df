// Doubles or triples pixel art with smooth diagonals, using only colors that were already there.

pub module

import ./src/grid
import ./src/rule

pub type Scale = grid.Scale
pub type Rule = rule.Rule
pub type Rank = rule.Rank
pub type InvalidRule = rule.InvalidRule
pub type Mistake = rule.Mistake
