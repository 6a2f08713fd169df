// No claim covers what an error says, apart from a conflict's facts and which frame is blamed.

import enlarger { Frame, Image, Rule, RuleSet }
import ./samples { picture }

fn message_of<E: Shown>(call: fn() fails E) -> Text? {
  call() catch error { return "{error}" }
  none
}

test "a wrong size is described" {
  expect message_of(() => { _ = Image.new(2, 3, [1]) })
    == "can't make an image of 2 by 3 from 1 pixels"
}

test "an uneven sheet is described" {
  expect message_of(() => {
    _ = RuleSet.default(:double).enlarge_sheet(picture("1234 5678"), 3, 1)
  }) == "a sheet of 4 by 2 doesn't divide into sprites of 3 by 1"
}

test "a bad frame is described" {
  (rules, atlas) = (RuleSet.default(:double), picture("1234 5678"))
  frame = Frame { x: 1, y: 0, width: 3, height: 2 }
  expect message_of(() => { _ = rules.enlarge_atlas(atlas, [Frame { ..frame, x: 4 }]) })
    == "the frame of 3 by 2 at (4, 0) isn't inside the image"
  expect message_of(() => {
    _ = rules.enlarge_atlas(atlas, [Frame { ..frame, x: 0 }, frame])
  }) == "the frame of 3 by 2 at (1, 0) overlaps an earlier one"
}

test "the first badly drawn rule is named, with its mistake" {
  (pattern, paint, reason) = each(
    (".a. aoA", "a. ..", "its pattern isn't three rows of three marks"),
    (
      ".a. aoA .A.",
      "a.",
      "its paint isn't two rows of two for doubling, or three of three for tripling",
    ),
    (".a. aoB .A.", "a. ..", "'B' isn't a dot, a small letter or the capital of one in use"),
    (".a. aoA .A.", "o. ..", "it paints no neighbor's color"),
  )
  rules = [
    Rule { name: "good", pattern: ".a. aoA .A.", paint: "a. .." },
    Rule { name: "bad", pattern, paint },
    Rule { name: "blank", pattern: "", paint: "" },
  ]
  expect message_of(() => { _ = RuleSet.new(:double, rules) }) == "rule \"bad\": {reason}"
}
