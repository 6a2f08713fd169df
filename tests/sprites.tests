import enlarger { Image, Rule, RuleSet, Scale, WrongSize }
import random
import ./model
import ./sample_rules { corner, random_rules }
import ./samples { noise, picture }

test "an image has to have the pixels that its size says" {
  expect Image.new(2, 2, [1, 2, 3]) fails WrongSize { width: 2, height: 2, pixel_count: 3 }
  expect Image.new(-1, -1, [1]) fails WrongSize { .. }
  expect Image.new(0, 3, []) fails WrongSize { .. }
  expect Image.new(1 << 32, 1 << 32, []) fails WrongSize { .. }
}

test "with no rules, each pixel becomes a block" {
  expect RuleSet.new(:triple, []).enlarge(picture("12")) == picture("111222 111222 111222")
}

test "one rule fills in both sides of a line" {
  expect RuleSet.new(:double, [corner]).enlarge(picture(".... .1.. ..1. ...."))
    == picture("........ ........ ..11.... ..111... ...111.. ....11.. ........ ........")
}

test "a rule that's added to the defaults rounds a square corner" {
  rules = RuleSet.new(:double, enlarger.default_rules(:double) + [corner])
  expect rules.enlarge(picture("000 011 011"))
    == picture("000000 000000 000111 001111 001111 001111")
}

test "any rules give the plain enlarger's picture" (seed: u32, scale: Scale) {
  var rng = random.new(seed)
  rules = random_rules(edit rng, scale)
  (width, height) = (1 + rng.below(24), 1 + rng.below(24))
  sprite = noise(edit rng, width, height)
  expect RuleSet.new(scale, rules).enlarge(sprite) == model.enlarge(rules, scale.factor, sprite)
}

test "the joins between blocks and between strips don't show" {
  (width, height) =
    each((1, 1), (255, 1), (256, 2), (257, 17), (511, 1), (513, 1), (1, 4100), (3, 1400), (600, 9))
  var rng = random.new(width)
  sprite = noise(edit rng, width, height)
  background = each(none, some(u8(255)))
  expect RuleSet.new(:double, [corner]).enlarge(sprite, :no_wrap, background)
    == model.enlarge([corner], 2, sprite, :no_wrap, background)
}

test "a neighbor that ties with the pixel is neither higher nor lower" {
  rule = Rule { name: "two colors", pattern: "oAa a.. a.a", paint: "a. o.", rank: :lower }
  sprite = picture("55. .55 .5.")
  blocks = RuleSet.new(:double, []).enlarge(sprite)
  expect RuleSet.new(:double, [rule]).enlarge(sprite) == blocks
  expect model.enlarge([rule], 2, sprite) == blocks
}
