import random { Rng }

fn doubling(pattern: Str, paint: Str, rank: Rank = :any_number) -> List<Variant> {
  expand(read_drawing(Rule { name: "test", pattern, paint, rank }, :double))
}

fn Variant.matches(self, colors: Neighborhood) -> Bool {
  @conditions.all(condition => condition.holds(colors))
}

test "a rule has one variant for each orientation that differs" {
  expect doubling("aaa aoo o..", "a. ..").size == 8
  expect doubling(".a. aoA .A.", "a. ..").size == 4
  expect doubling(".a. aob .b.", "a. .b").size == 2  // The letters' names don't matter.
  expect doubling(".a. aoa .a.", "aa aa").size == 1
}

test "the paint turns with the pattern" {
  turned = doubling(".a. .o. ...", "a. ..")[1]
  expect turned.orientation == :turned_right
  expect turned.strokes == [Stroke { place: 2, source: 5 }]
}

test "letters, capitals and dots" {
  drawn = doubling(".a. aoA ...", "a. ..")[0]
  expect drawn.matches([9, 1, 9, 1, 2, 2, 9, 9, 9])
  expect drawn.matches([1, 1, 2, 1, 2, 3, 4, 5, 6])
  expect not drawn.matches([9, 1, 9, 3, 2, 2, 9, 9, 9])  // The two a's differ.
  expect not drawn.matches([9, 1, 9, 1, 1, 2, 9, 9, 9])  // o is a.
  expect not drawn.matches([9, 1, 9, 1, 2, 1, 9, 9, 9])  // A is a.
}

test "a rank compares the painted color with the pixel's" (neighbor: u8, own: u8) {
  colors: Neighborhood = [0, neighbor, 0, 0, own, 0, 0, 0, 0]
  expect doubling(".a. ... ...", "a. ..", :higher)[0].matches(colors) == (neighbor > own)
  expect doubling(".a. ... ...", "a. ..", :lower)[0].matches(colors) == (neighbor < own)
}

test "rows may be on lines of their own" {
  expect doubling(" .a.\n aoA\r\n .A.\n", "a.\n..") == doubling(".a. aoA .A.", "a. ..")
}

fn mistake_in(pattern: Str, paint: Str) -> Mistake? {
  _ = doubling(pattern, paint) catch mistake { return mistake }
  none
}

test "a badly drawn rule is refused" {
  expect mistake_in(each("", ".a. aoA", ".a.aoA.A.", ".a .aoA .A."), "a. ..") == :pattern_shape
  expect mistake_in(".a. aoA .A.", each("", "a.. ... ...", "a.. .")) == :paint_shape
  expect mistake_in(".a. aoB ...", "a. ..") == :pattern_mark('B')
  expect mistake_in(".a. aoé ...", "a. ..") == :pattern_mark('é')
  expect mistake_in(".a. aoA ...", "A. ..") == :paint_mark('A')
  expect mistake_in(".a. aoA ...", "b. ..") == :paint_mark('b')
  expect mistake_in(".a. aoA ...", each(".. ..", "o. ..")) == :paints_no_neighbor
}

// Makes rows of the marks, with any spaces and line breaks around them.
fn laid_out(edit rng: Rng, marks: [u8], side: Size) -> Text {
  gaps: [Str; 5] = [" ", "\n", "\r\n", "\t", "\n        "]
  var text = ""
  for row in marks.chunks(side) {
    text.add(gaps[rng.below(gaps.size)])
    for mark in row { text.push_char(Char(mark)) }
  }

  text + gaps[rng.below(gaps.size)]
}

test "a rule is read as just the marks that were drawn, whatever its letters and spacing" {
  (scale, letter) = (each(Scale.all), each(0..26))
  var rng = random.new(letter)
  (own, other) = (u8('a' + letter), u8('a' + (letter + 1 + rng.below(25)) % 26))
  marks: [u8; 5] = ['.', own, other, own - 32, other - 32]
  var pattern = List.filled_by(9, _ => marks[rng.below(5)])
  pattern[center] = own
  pattern[(center + 1 + rng.below(8)) % 9] = other

  side = scale.factor
  var paint = List.filled_by(side * side, _ => marks[rng.below(2)])
  idle = Rule {
    name: "test",
    pattern: laid_out(edit rng, pattern, 3),
    paint: laid_out(edit rng, paint, side),
  }

  expect read_drawing(idle, scale) fails :paints_no_neighbor

  paint[rng.below(paint.size)] = other
  drawn = read_drawing(Rule { ..idle, paint: laid_out(edit rng, paint, side) }, scale)
  expect drawn.pattern[..] == pattern[..]
  expect grid.places(scale).map(place => drawn.paint[place]) == paint
}

// Beyond ASCII, these include characters whose low byte is a letter, and the Kelvin sign, whose
// small form is k.
test "any other character is refused, and named" {
  for code in List.filled_by(0x200, n => n) + [0x212a, 0xfeff] {
    mark = Char.of(u32(code)) else panic("none of these is a surrogate")
    if mark is ' ' | '\t' | '\n' | '\r' | '\u{c}' { continue }
    if mark is not '.' | 'a'..='z' | 'K' | 'O' {
      expect mistake_in(".k. ko{mark} ...", "k. ..") == :pattern_mark(mark)
    }

    if mark is not '.' | 'k' | 'o' {
      expect mistake_in(".k. koK ...", "k. .{mark}") == :paint_mark(mark)
    }
  }
}
