// A linked list of an atlas's frames for each row, which is several times quicker to make than a
// sorted list.

pub const no_frame = -1
pub const no_row = -1

pub type RowLists {
  first_by_row: List<Int>,
  pub readonly next_by_frame: List<Int>,
  pub readonly row_by_frame: ProofOnly<List<Int>>,
}
  claim @next_by_frame.size == @row_by_frame.size
  claim every row, first in @first_by_row {
    is_latest(@row_by_frame, row, @row_by_frame.size, first)
  }
  claim every frame, row in @row_by_frame {
    row == no_row or is_latest(@row_by_frame, row, frame, @next_by_frame[frame])
  }

// `frame` is the last one before `end` that's in the row, if there is one.
pub spec fn is_latest(row_by_frame: [Int], row: Int, end: Int, frame: Int) -> Bool {
  no_frame <= frame < end <= row_by_frame.size
    and (frame == no_frame or row_by_frame[frame] == row)
    and every later in frame + 1..end { row_by_frame[later] != row }
}

pub fn RowLists.new(rows: Size, frames: Size) -> RowLists {
  claim result.row_by_frame.size == frames and every row in result.row_by_frame { row == no_row }

  RowLists {
    first_by_row: List.filled(rows, no_frame),
    next_by_frame: List.filled(frames, no_frame),
    row_by_frame: proof_only(range_list(0, frames).map(_ => no_row)),
  }
}

// Frames have to be added in order.
pub fn RowLists.add(edit self, row: Size, frame: Size) {
  proved require frame < @row_by_frame.size
  proved require every later in frame..@row_by_frame.size { @row_by_frame[later] == no_row }
  claim @row_by_frame == (old @row_by_frame).with_item_at(frame, row)

  @next_by_frame[frame] = replace(edit @first_by_row[row], frame)
  @row_by_frame = proof_only(@row_by_frame.with_item_at(frame, row))
}

// A row's frames, from the last to the first.
pub fn RowLists.at(self, row: Size) -> RowList {
  claim result.is_part_of(self, row)
    and is_latest(@row_by_frame, row, @row_by_frame.size, result.frame)

  RowList { frame: @first_by_row[row], next_by_frame: @next_by_frame }
}

pub type RowList { pub readonly frame: Int, next_by_frame: [Int] }

pub spec fn RowList.is_part_of(self, lists: RowLists, row: Int) -> Bool {
  @next_by_frame == lists.next_by_frame
    and (@frame == no_frame or lists.row_by_frame.get(@frame) == row)
}

pub RowList is Iterator {
  fn next(edit self) -> Int? {
    claim result is none or no_frame <= @frame < old @frame
    claim @next_by_frame == old @next_by_frame
    claim if old @frame == no_frame {
      result is none and @frame == no_frame
    } else {
      result == old @frame and @next_by_frame.get(old @frame) == @frame
    }

    if @frame == no_frame { return none }
    earlier = @next_by_frame[@frame]
    if not (no_frame <= earlier < @frame) { panic("frames are added in order") }
    replace(edit @frame, earlier)
  }
}
