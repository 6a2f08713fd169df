// What a background changes. The other files try their own subjects with a background and without.

import enlarger { Frame, Rule, RuleSet, Scale }
import random
import ./sample_rules { corner }
import ./samples { backgrounds, color_at, cut, drawn_by, noise, picture }

const dome = "001100 011110 111111"
const doubled_dome = "000001100000 000111111000 001111111100 011111111110 111111111111 111111111111"

test "an outline that touches the frame is rounded there too" {
  rules = RuleSet.default(:double)
  expect rules.enlarge(picture(dome), background: 0) == picture(doubled_dome)
  expect rules.enlarge(picture(dome)).row(0) == picture("000011110000").row(0)
}

test "the background may be any palette number" {
  expect RuleSet.default(:double).enlarge(picture("221122 211112 111111"), background: 2)
    == picture("222221122222 222211112222 222111111222 221111111122 111111111111 111111111111")
}

const left_half =
  "000000111 000000111 000001111 000011111 000111111 001111111 111111111 111111111 111111111"

const right_half =
  "111000000 111000000 111100000 111110000 111111000 111111100 111111111 111111111 111111111"

test "a slope is tripled against the background" {
  expect RuleSet.default(:triple).enlarge(picture("001 011 111"), background: 0)
    == picture(left_half)
}

test "each sprite on a sheet has the background beyond its own frame" {
  large = RuleSet.default(:triple).enlarge_sheet(picture(dome), 3, 3, background: 0)
  expect (large.width, large.height) == (18, 9)
  expect cut(large, 0, 0, 9, 9) == picture(left_half)
  expect cut(large, 9, 0, 9, 9) == picture(right_half)
}

test "each frame of an atlas has the background beyond it, whatever is in the gaps" {
  frames = [0, 4].map(x => Frame { x, y: 0, width: 3, height: 3 })
  atlas = picture("0017100 0117110 1117111")
  large = RuleSet.default(:triple).enlarge_atlas(atlas, frames, background: 0)
  expect (large.width, large.height) == (21, 9)
  expect cut(large, 0, 0, 9, 9) == picture(left_half)
  expect cut(large, 9, 0, 3, 9).pixels.all(color => color == 7)
  expect cut(large, 12, 0, 9, 9) == picture(right_half)
}

// The rows, and then the same ones in reverse order.
fn with_reflection(rows: Str) -> Text { "{rows} {rows.words().list().reversed().join(" ")}" }

test "where a sprite wraps, rules see its far side and not the background" {
  (rules, ball) = (RuleSet.default(:double), picture(with_reflection(dome)))
  rounded = "000001100000 000111111000 001111111100 011111111110 011111111110 111111111111"
  expect rules.enlarge(ball, :horizontal, background: 0) == picture(with_reflection(doubled_dome))
  expect rules.enlarge(ball, background: 0) == picture(with_reflection(rounded))
  expect rules.enlarge(ball, :both, background: 0) == rules.enlarge(ball, :both)
}

test "a sprite that wraps vertically has the background only at its sides" {
  (rules, sprite) = (RuleSet.default(:double), picture("010 111 110"))
  expect rules.enlarge(sprite, background: 0)
    == picture("001100 011110 011111 111111 111110 111000")
  expect rules.enlarge(sprite, :vertical, background: 0)
    == picture("001100 001110 011111 111111 111110 011100")
}

test "your own rules see the background too" {
  (rules, box) = (RuleSet.new(:double, [corner]), picture("0110 0110 0000"))
  expect rules.enlarge(box, background: 0)
    == picture("00011000 00111100 00111100 00011000 00000000 00000000")
  expect rules.enlarge(box).row(0) == picture("00111100").row(0)
}

test "a rank is judged against the background's number" {
  lower = RuleSet.new(:double, [Rule { ..corner, rank: :lower }])
  higher = RuleSet.new(:double, [Rule { ..corner, rank: :higher }])
  blocks = RuleSet.new(:double, [])
  (around_0, around_2) = (picture("111 101 111"), picture("111 121 111"))
  expect lower.enlarge(around_0, background: 0) == picture(with_reflection("011110 111111 110011"))
  expect lower.enlarge(around_2, background: 2) == blocks.enlarge(around_2)
  expect higher.enlarge(around_0, background: 0) == blocks.enlarge(around_0)
  expect higher.enlarge(around_2, background: 2) == picture(with_reflection("211112 111111 112211"))
}

test "a drawing that doesn't touch its frame comes out as it does with no background" {
  (rules, box) = (RuleSet.default(:double), picture("0000 0110 0110 0000"))
  expect rules.enlarge(box, background: 0) == rules.enlarge(box)
}

test "the background is only painted where the sprite has it next to the pixel" {
  rules = RuleSet.new(:double, [corner])
  expect rules.enlarge(picture("11 11"), background: 0) == picture("1111 1111 1111 1111")

  // The hole touches the first sprite's corner pixels diagonally, but not the second's.
  expect rules.enlarge(picture("111 101 111"), background: 0).row(0) == picture("011110").row(0)
  expect rules.enlarge(picture("111 111 101 111 111"), background: 0).row(0)
    == picture("111111").row(0)
}

test "a rule that can't paint the background still paints its other places" {
  rules = RuleSet.new(:double, [Rule { name: "sides", pattern: "aaa ooo bbb", paint: "aa bb" }])
  expect cut(rules.enlarge(picture("111 222"), background: 0), 2, 0, 2, 2) == picture("11 22")
}

test "a lone pixel on the border is kept whole, unless it has the background's color" {
  (rules, sprite) =
    (each(RuleSet.default(:double), RuleSet.new(:double, [corner])), picture("102 312"))
  expect cut(rules.enlarge(sprite, background: 1), 2, 0, 2, 2) == picture("00 00")
  expect cut(rules.enlarge(sprite, background: 0), 2, 0, 2, 2) == picture("00 10")
}

const small_ball = "0110 1111 1111 0110"
const doubled_half_ball = "00011000 01111110 01111110 11111111"

test "a corner that's rounded by one pixel is smoothed" {
  tripled = "000001100000 000111111000 001111111100 011111111110 011111111110 111111111111"
  expect RuleSet.default(:triple).enlarge(picture(small_ball), background: 0)
    == picture(with_reflection(tripled))
  expect RuleSet.default(:double).enlarge(picture(small_ball), background: 0)
    == picture(with_reflection(doubled_half_ball))
}

test "such a corner is smoothed on a sheet and in an atlas too" {
  (rules, expected) = (RuleSet.default(:double), picture(with_reflection(doubled_half_ball)))
  sheet = rules.enlarge_sheet(picture(with_reflection("01100110 11111111")), 4, 4, background: 0)
  expect cut(sheet, 0, 0, 8, 8) == expected and cut(sheet, 8, 0, 8, 8) == expected

  frames = [0, 5].map(x => Frame { x, y: 0, width: 4, height: 4 })
  atlas =
    rules.enlarge_atlas(picture(with_reflection("011070110 111171111")), frames, background: 0)
  expect cut(atlas, 0, 0, 8, 8) == expected and cut(atlas, 10, 0, 8, 8) == expected
  expect cut(atlas, 8, 0, 2, 8).pixels.all(color => color == 7)
}

test "such a corner is lone against another background, or none" {
  expect RuleSet.default(:double).enlarge(picture(small_ball), background: each(some(u8(2)), none))
    == picture(with_reflection("00111100 00111100 11111111 11111111"))
}

const notch = Rule { name: "notch", pattern: ".a. ao. ...", paint: "a. .." }

test "a pixel that touches a background of its own color isn't lone" {
  (rules, sprite) = (RuleSet.new(:double, [notch]), picture("111 011 111"))
  expect rules.enlarge(sprite, background: 0) == picture(with_reflection("011111 011111 011111"))
  expect rules.enlarge(sprite, :horizontal, background: 0)
    == picture(with_reflection("111111 111111 001111"))
}

test "a pixel of any other color is still lone on the border" {
  expect RuleSet.new(:double, [notch]).enlarge(picture("111 211 111"), background: 0)
    == picture(with_reflection("111111 111111 221111"))
}

test "the default rules give a sprite the shape that it has inside a margin" (
  seed: u32,
  scale: Scale,
) {
  var rng = random.new(seed)
  (width, height, factor) = (1 + rng.below(8), 1 + rng.below(8), scale.factor)
  sprite = noise(edit rng, width, height)
  background = each(backgrounds)
  untrimmed = drawn_by(width + 2, height + 2, (x, y) => {
    if 1 <= x <= width and 1 <= y <= height { color_at(sprite, x - 1, y - 1) } else { background }
  })

  rules = RuleSet.default(scale)
  expect rules.enlarge(sprite, background: background)
    == cut(rules.enlarge(untrimmed), factor, factor, factor * width, factor * height)
}
