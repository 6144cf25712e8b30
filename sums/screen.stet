// Finds the rows of a block that have no missing value.

// With values up to this size, even 2^63 rows of cross products can't overflow an F64.
pub const largest_value = 1e140

const scan_size = 16

// `at` is the value's position in the batch.
pub data TooLarge { at: Int }

// Returns where each complete row of values[from..to] starts. A missing value is a NaN. Its row is
// skipped whatever else it holds, so only a complete row can be too large.
pub simd fn complete_rows(values: [F64], width: Size, from: Size, to: Size) -> List<Size> {
  require width > 0, from <= to <= values.size

  row_count = (to - from) / width
  var starts = List<Size>.filled(row_count, 0), kept = 0, next_row = 0
  while next_row < row_count {
    decreases row_count - next_row

    odd_at = find_odd(values[..to], from + next_row * width)
    odd_row = (odd_at - from) / width
    for i, edit start in starts[kept..][..odd_row - next_row] {
      start = from + (next_row + i) * width
    }

    kept += odd_row - next_row
    if odd_row == row_count { break }

    rest_of_row = values[odd_at..from + (odd_row + 1) * width]
    if not rest_of_row.any(value => value.is_nan()) { fail TooLarge { at: odd_at } }
    next_row = odd_row + 1
  }

  starts.truncate(kept)
  starts
}

// Fails with the first value that's too large in a complete row.
pub fn check(values: [F64], width: Size) fails TooLarge {
  require width > 0

  _ = complete_rows(values, width, 0, values.size)
}

// False for a NaN too, so one comparison looks for both.
inline fn is_ordinary(value: F64) -> Bool { value.abs() <= largest_value }

// Returns the first position from `from` on that's missing or too large, or else the end.
inline fn find_odd(values: [F64], from: Size) -> Size {
  var at = from
  while at + scan_size <= values.size {
    var odd: u32 = 0
    for k in 0..scan_size {
      odd |= if is_ordinary(values[at + k]) { 0 } else { u32(1) << k }
    }

    if odd != 0 { return at + odd.trailing_zeros() }
    at += scan_size
  }

  while at < values.size and is_ordinary(values[at]) { at += 1 }
  at
}
