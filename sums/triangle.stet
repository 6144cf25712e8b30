// The lower triangle of a symmetric matrix, stored row by row.

import parallel

// With fewer rows than this, a pass over a triangle isn't worth sharing among cores.
const min_shared_rows = 128

// The number of entries in a triangle's first `rows` rows, which is where the next row starts.
pub inline fn triangle(rows: Int) -> Int { rows * (rows + 1) / 2 }

pub inline fn for_each_row<T: Owned>(
  edit entries: [T],
  rows: Size,
  visit: pure fn(Size, edit [T]),
) {
  if rows < min_shared_rows {
    for row in 0..rows { visit(row, edit entries[triangle(row)..][..row + 1]) }
  } else {
    starts = List.filled_by(rows + 1, row => triangle(row))
    parallel.parts(edit entries, starts, (row, edit part) => visit(row, edit part))
  }
}
