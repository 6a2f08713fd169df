// Tries rules on every way that nine pixels can be alike or different.

import enlarger { Image, Rule, RuleSet, Scale }
import random
import ./model
import ./sample_rules { corner, random_rule }
import ./samples { all_neighborhoods, cut, drawn_by }

// Enlarges the neighborhoods side by side, and returns what each one's center became.
fn enlarged_centers(rules: RuleSet, all: [List<u8>]) -> List<Image> {
  large = rules.enlarge(drawn_by(3 * all.size, 3, (x, y) => all[x / 3][3 * y + x % 3]))
  factor = rules.scale.factor
  List.filled_by(all.size, n => cut(large, factor * (3 * n + 1), factor, factor, factor))
}

// The well-known Scale3x formulas. The corners by themselves are Scale2x.
fn scale3x(around: [u8]) -> List<u8> {
  [a, b, c, d, e, f, g, h, i] = around else panic("a neighborhood has nine pixels")
  if b == h or d == f { return List.filled(9, e) }
  [
    if d == b { d } else { e },
    if (d == b and e != c) or (b == f and e != a) { b } else { e },
    if b == f { f } else { e },
    if (d == b and e != g) or (d == h and e != a) { d } else { e },
    e,
    if (b == f and e != i) or (h == f and e != c) { f } else { e },
    if d == h { d } else { e },
    if (d == h and e != i) or (h == f and e != g) { h } else { e },
    if h == f { f } else { e },
  ]
}

test "Scale2x is one rule and Scale3x is two, apart from lone pixels" {
  all = all_neighborhoods().filter(around => around.count(color => color == around[4]) > 1)
  doubling = RuleSet.new(:double, [corner])
  tripling = RuleSet.new(:triple, [
    Rule { ..corner, paint: "a.. ... ..." },
    Rule { name: "side", pattern: ".aO aoA .A.", paint: ".a. ... ..." },
  ])

  (doubled, tripled) = (enlarged_centers(doubling, all), enlarged_centers(tripling, all))
  for n, around in all {
    expected = scale3x(around)
    expect tripled[n].pixels == expected
    expect doubled[n].pixels == [expected[0], expected[2], expected[6], expected[8]]
  }
}

test "the default rules leave some of every pixel's own color" {
  offset = each(u8(0), 255)  // This reverses the order of the palette numbers.
  all = all_neighborhoods().map(around => around.map(color => color ^ offset))
  for n, block in enlarged_centers(RuleSet.default(each(Scale.all)), all) {
    expect block.pixels.has(all[n][4])
  }
}

// The positions of an enlarged pixel that the plain enlarger would paint in two colors.
fn disputed(rules: [Rule], scale: Scale, around: [u8]) -> List<Int> {
  if around.count(color => color == around[4]) == 1 { return [] }
  votes = model.votes(rules, scale.factor, around)
  votes.filter(one => votes.any(other => one.0 == other.0 and one.1 != other.1)).map(vote => vote.0)
}

test "reported conflicts are real, and accepted rules have none" {
  scale = each(Scale.all)
  var rng = random.new(each(0..4))
  var accepted = 0, reported = 0
  while accepted < 3 {
    rules = [random_rule(edit rng, scale, "one"), random_rule(edit rng, scale, "other")]
    _ = RuleSet.new(scale, rules) catch error {
      :conflicts(found) = error else continue
      for conflict in found {
        named = rules.filter(
          rule => rule.name == conflict.first.name or rule.name == conflict.second.name
        )
        position = conflict.row * scale.factor + conflict.column
        expect disputed(named, scale, conflict.example).has(position)
        reported += 1
      }

      continue
    }

    expect all_neighborhoods().all(around => disputed(rules, scale, around).is_empty())
    accepted += 1
  }

  expect reported > 0
}
