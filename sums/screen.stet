// Finds a value that's too large to sum.

// With values up to this size, even 2^63 rows of cross products can't overflow an F64.
pub const largest_value = 1e140

// `at` is the value's position in the batch.
pub data TooLarge { at: Int }

// Fails with the first such value. A row with a missing value, which is a NaN, is skipped whatever
// else it holds, so only a complete row can be too large.
pub simd fn check(values: [F64], width: Size) fails TooLarge {
  require width > 0

  var from = 0
  while values[from..].find_where(value => value.abs() > largest_value) is some(offset) {
    at = from + offset
    start = at - at % width
    if not values[start..][..width].any(value => value.is_nan()) { fail TooLarge { at } }
    from = start + width
  }
}
