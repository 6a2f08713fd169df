// Rules for the tests and scripts. This isn't a .tests file, since a script couldn't import one.

import enlarger { Rank, Rule, RuleSet, Scale }
import random { Rng }

// The README's rule, which is Scale2x.
pub const corner = Rule { name: "corner", pattern: ".a. aoA .A.", paint: "a. .." }

// Paints over the whole of any pixel whose four sides agree. It would erase an eye if it could.
pub fn eraser(scale: Scale) -> Rule {
  paint = if scale is :double { "aa aa" } else { "aaa aaa aaa" }
  Rule { name: "eraser", pattern: ".a. a.a .a.", paint }
}

// Gives every corner its diagonal neighbor's color, even on a sprite's border, so it shows each
// diagonal neighbor of every pixel that isn't lone.
pub fn smudger(scale: Scale) -> Rule {
  paint = if scale is :double { "a. .." } else { "a.. ... ..." }
  Rule { name: "smudger", pattern: "a.. ... ...", paint }
}

fn random_square(edit rng: Rng, side: Int, marks: Str) -> Text {
  var text = ""
  for _ in 0..side {
    for _ in 0..side { text.push(marks[rng.below(marks.size)]) }
    text.push(' ')
  }

  text
}

// The rule may be invalid.
pub fn random_rule(edit rng: Rng, scale: Scale, name: Str) -> Rule {
  Rule {
    name,
    pattern: random_square(edit rng, 3, ".......aaaaoobAO"),
    paint: random_square(edit rng, scale.factor, "............aaabo"),
    rank: Rank.all[rng.below(3)],
  }
}

// One or more rules that are accepted together.
pub fn random_rules(edit rng: Rng, scale: Scale) -> List<Rule> {
  var rules = List<Rule>(), tries = 0
  while tries < 20 or rules.is_empty() {
    tries += 1
    rules.push(random_rule(edit rng, scale, "rule {tries}"))
    _ = RuleSet.new(scale, rules) catch _ { _ = rules.pop() }
  }

  rules
}

// The default rules under other names, so that the general kernel runs them. enlarger.tests checks
// that it does.
pub fn general_defaults(scale: Scale) -> RuleSet {
  RuleSet.new(scale, enlarger.default_rules(scale).map(rule => Rule { ..rule, name: "copy" }))
}
