// Rows of numbers in one list, where row r has room for at least r + 1 of them.
//
// Each is a whole number of vectors, so a loop over one has no odd numbers to finish with.

import ../sums/triangle { triangle }
import ../sums/vector { Vector, lanes, zeros }

pub type Rows { vectors: List<Vector> }

pub fn Rows.new(count: Size) -> Rows { Rows { vectors: List.filled(start(count), zeros) } }

inline fn size(row: Size) -> Size { row / lanes + 1 }

inline fn start(row: Size) -> Int { lanes * triangle(row / lanes) + row % lanes * size(row) }

pub inline fn Rows.row(self, row: Size) -> edit [Vector] { @vectors[start(row)..][..size(row)] }

// The first `count` numbers in a row.
pub fn Rows.numbers(self, row: Size, count: Size) -> List<F64> {
  vectors = @row(row)
  List.filled_by(count, at => vectors[at / lanes][at % lanes])
}

// Swaps as many numbers as both rows have room for.
pub fn Rows.swap(edit self, a: Size, b: Size) {
  for at in 0..size(min(a, b)) { @vectors.swap(start(a) + at, start(b) + at) }
}

test "rows are apart, and keep their numbers when they're swapped" {
  var rows = Rows.new(20)
  for row in 0..20 {
    for at in 0..=row { rows.row(row)[at / lanes][at % lanes] = F64(100 * row + at) }
  }

  rows.swap(17, 9)
  for row in 0..20 {
    (was, count) = match row {
      9 => (17, 10)
      17 => (9, 10)
      else => (row, row + 1)
    }

    expect rows.numbers(row, count) == List.filled_by(count, at => F64(100 * was + at))
  }
}
