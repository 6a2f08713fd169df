const numbered: [u8; 9] = [0, 1, 2, 3, 4, 5, 6, 7, 8]

fn turned_right(cells: [u8; 9]) -> [u8; 9] {
  var turned = cells
  for y in 0..3 {
    for x in 0..3 { turned[3 * x + 2 - y] = cells[3 * y + x] }
  }

  turned
}

test "the orientations are the four turns of a grid, and then those of its mirror image" {
  var expected = List<[u8; 9]>()
  for start in [numbered, [2, 1, 0, 5, 4, 3, 8, 7, 6]] {
    var cells = start
    for _ in 0..4 {
      expected.push(cells)
      cells = turned_right(cells)
    }
  }

  expect Orientation.all.map(orientation => orientation.apply(numbered)) == expected
}
