import enlarger { RuleSet, Scale, Wrap }
import random
import ./model
import ./sample_rules { corner }
import ./samples { cut, drawn_by, noise, picture }

test "diagonal edges and lines move one pixel in each row" {
  scale = each(Scale.all)
  bands = picture(
    each(
      "11111111112222222222",
      "22222222221111111111",
      ".........1..........",
      "22222222213333333333",
      ".........12.........",
      ".........212........",
    )
  )
  large = RuleSet.default(scale).enlarge(drawn_by(10, 10, (x, y) => bands.pixels[x + y]))
  expect cut(large, 4, 3, 12, 12) == cut(large, 3, 4, 12, 12)
}

test "gentle slopes move two pixels in each row" {
  scale = each(Scale.all)
  bands = picture(each("111111222222222", "222222111111111", ".....1.........", "222221333333333"))
  large = RuleSet.default(scale).enlarge(drawn_by(12, 10, (x, y) => bands.pixels[x / 2 + y]))
  expect cut(large, 5, 3, 14, 14) == cut(large, 3, 4, 14, 14)
}

test "boxes, the ends of lines and checkerboards stay sharp" {
  scale = each(Scale.all)
  sprite = picture(
    each(
      ".... .11. .11. ....",
      "..... .111. .121. .111. .....",
      "..... .111. .....",
      "12 21",
      "1122 1122 2211 2211",
    )
  )
  expect RuleSet.default(scale).enlarge(sprite, each(Wrap.all))
    == RuleSet.new(scale, []).enlarge(sprite)
}

test "the inside of a checkerboard stays sharp against any background" {
  (scale, width, height) = (each(Scale.all), each(3..7), each(3..7))
  (board, factor) = (drawn_by(width, height, (x, y) => u8((x + y) % 2)), scale.factor)
  large = RuleSet.default(scale).enlarge(board, background: each(none, some(u8(0)), 1, 2))
  expect cut(large, factor, factor, factor * (width - 2), factor * (height - 2))
    == RuleSet.new(scale, []).enlarge(cut(board, 1, 1, width - 2, height - 2))
}

test "a checkerboard's corners are smoothed where they have the background's color" {
  expect RuleSet.default(:double).enlarge(picture("1010 0101 1010 0101"), background: 0)
    == picture("11001100 11001110 00110011 00110011 11001100 11001100 01110011 00110011")
}

// The pixel at the neck looks like part of an area that a thin line of 0 crosses.
test "an arrow's head comes off its shaft" {
  head = "1111110000 1111110000 1111000000 1110000000 1100110000"
  expect RuleSet.default(:double).enlarge(picture("11100 11000 10100 00010 00001"), background: 0)
    == picture("{head} 1100111000 0000011100 0000001110 0000000111 0000000011")
}

// The pixels at the corners that meet look just like those inside a rounded outline.
test "boxes of two colors that meet at a corner lose those corners" {
  expect RuleSet.default(:double).enlarge(picture("11.. 11.. ..22 ..22"))
    == picture("1111.... 1111.... 1111.... 111..... .....222 ....2222 ....2222 ....2222")
}

// The pixel at the corner looks like a step in a diagonal edge.
test "a box loses its corner where its background changes color along both sides" {
  expect RuleSet.default(:double).enlarge(picture("223 211 311"))
    == picture("222233 222233 222111 221111 331111 331111")
}

test "the default rules give the plain enlarger's picture" (seed: u32, scale: Scale) {
  var rng = random.new(seed)
  sprite = noise(edit rng, 19, 15)
  expected = model.enlarge(enlarger.default_rules(scale), scale.factor, sprite)
  expect RuleSet.default(scale).enlarge(sprite) == expected
}

test "a rule that's left out of the defaults, or added to them, makes its difference" {
  var rules = enlarger.default_rules(:double), rng = random.new(1)
  if each(true, false) { rules.pop() } else { rules.push(corner) }

  sprite = noise(edit rng, 19, 15)
  large = RuleSet.new(:double, rules).enlarge(sprite)
  expect large == model.enlarge(rules, 2, sprite)
  expect large != RuleSet.default(:double).enlarge(sprite)
}
