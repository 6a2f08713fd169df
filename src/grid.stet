// The 3 by 3 grid that rules are drawn on, and the places of an enlarged pixel.

// Cells are numbered in reading order:  0 1 2
//                                       3 4 5
//                                       6 7 8
pub type Cell = Int where 0 <= it < 9

pub const center: Cell = 4

// The colors of a pixel and of the eight around it, by cell.
pub type Neighborhood = [u8; 9]

pub fn map_cells<T, R: Copy>(cells: [T; 9], change: pure fn(T) -> R) -> [R; 9] {
  claim every cell in 0..9 { identical(result[cell], change(cells[cell])) }

  var changed = [change(cells[0]); 9]
  for cell in 1..9 { changed[cell] = change(cells[cell]) }
  changed
}

// No other cell has the center's color. That's what lone means inside a sprite, and conflicts are
// judged by it. `View.is_lone` also allows for a border, where some cells aren't real neighbors.
pub fn is_center_unique(colors: Neighborhood) -> Bool {
  every cell in 0..9 { cell == center or colors[cell] != colors[center] }
}

pub table Scale | factor: Size {
  double        | 2
  triple        | 3
}

pub spec fn scale_of(factor: Int) -> Scale {
  if factor == 2 { :double } else { :triple }
}

// One source pixel becomes a block of output pixels, which are called places. Places are numbered
// as cells are, and a doubled block uses just the four corners, so both scales turn the same way.
pub fn places(scale: Scale) -> List<Cell> {
  match scale {
    :double => [0, 2, 6, 8]
    :triple => [0, 1, 2, 3, 4, 5, 6, 7, 8]
  }
}

pub spec fn is_place(scale: Scale, cell: Cell) -> Bool { scale is :triple or cell is 0 | 2 | 6 | 8 }

// The place at a column and row of an enlarged pixel.
pub spec fn place_at(scale: Scale, column: Int, row: Int) -> Cell {
  require 0 <= column < scale.factor, 0 <= row < scale.factor

  if scale is :double { 6 * row + 2 * column } else { 3 * row + column }
}
