fn doubling(pattern: Str, paint: Str, rank: Rank = :any_number) -> List<Variant> {
  expand(read_drawing(Rule { name: "test", pattern, paint, rank }, :double))
}

fn Variant.matches(self, colors: Neighborhood) -> Bool {
  @conditions.all(condition => condition.holds(colors))
}

test "a rule has one variant for each orientation that differs" {
  expect doubling("aaa aoo o..", "a. ..").size == 8
  expect doubling(".a. aoA .A.", "a. ..").size == 4
  expect doubling(".a. aob .b.", "a. .b").size == 2  // The letters' names don't matter.
  expect doubling(".a. aoa .a.", "aa aa").size == 1
}

test "the paint turns with the pattern" {
  turned = doubling(".a. .o. ...", "a. ..")[1]
  expect turned.orientation == :turned_right
  expect turned.strokes == [Stroke { place: 2, source: 5 }]
}

test "letters, capitals and dots" {
  drawn = doubling(".a. aoA ...", "a. ..")[0]
  expect drawn.matches([9, 1, 9, 1, 2, 2, 9, 9, 9])
  expect drawn.matches([1, 1, 2, 1, 2, 3, 4, 5, 6])
  expect not drawn.matches([9, 1, 9, 3, 2, 2, 9, 9, 9])  // The two a's differ.
  expect not drawn.matches([9, 1, 9, 1, 1, 2, 9, 9, 9])  // o is a.
  expect not drawn.matches([9, 1, 9, 1, 2, 1, 9, 9, 9])  // A is a.
}

test "a rank compares the painted color with the pixel's" (neighbor: u8, own: u8) {
  colors: Neighborhood = [0, neighbor, 0, 0, own, 0, 0, 0, 0]
  expect doubling(".a. ... ...", "a. ..", :higher)[0].matches(colors) == (neighbor > own)
  expect doubling(".a. ... ...", "a. ..", :lower)[0].matches(colors) == (neighbor < own)
}

test "rows may be on lines of their own" {
  expect doubling(" .a.\n aoA\r\n .A.\n", "a.\n..") == doubling(".a. aoA .A.", "a. ..")
}

fn mistake_in(pattern: Str, paint: Str) -> Mistake? {
  _ = doubling(pattern, paint) catch mistake { return mistake }
  none
}

test "a badly drawn rule is refused" {
  expect mistake_in(each("", ".a. aoA", ".a.aoA.A.", ".a .aoA .A."), "a. ..") == :pattern_shape
  expect mistake_in(".a. aoA .A.", each("", "a.. ... ...", "a.. .")) == :paint_shape
  expect mistake_in(".a. aoB ...", "a. ..") == :pattern_mark('B')
  expect mistake_in(".a. aoé ...", "a. ..") == :pattern_mark('é')
  expect mistake_in(".a. aoA ...", "A. ..") == :paint_mark('A')
  expect mistake_in(".a. aoA ...", "b. ..") == :paint_mark('b')
  expect mistake_in(".a. aoA ...", each(".. ..", "o. ..")) == :paints_no_neighbor
}
