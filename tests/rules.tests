import enlarger { Rule, RuleSet }

fn complaint(pattern: Str, paint: Str) -> Text? {
  _ = RuleSet.new(:double, [Rule { name: "mine", pattern, paint }]) catch error { return "{error}" }
  none
}

expect complaint(".a. aoA .A.", "a. ..") is none

expect complaint(".a. aoA .A.", "b. ..")
  == `rule "mine": it paints 'b', which isn't a small letter of its pattern`

expect complaint("aaa aoa aaa", "a. ..")
  == `rule "mine": it matches only lone pixels, which are always kept whole`

expect complaint("oao boo ooo", "a. ..")
  == `"mine" (as drawn) and "mine" (mirrored and turned left) disagree about column 0, row 0 `
    + "for the pixels 202 122 222"
