// Finds a value that's too large to sum.

must only panic explicitly

import ./rules { count, is_culprit, row_is }

// With values up to this size, even 2^63 rows of cross products can't overflow an F64.
pub const largest_value = 1e140

// `at` is the value's position in the batch.
pub data TooLarge { at: Int }

// Fails with the first such value. A row with a missing value, which is a NaN, is skipped whatever
// else it holds, so only a used row can be too large.
pub simd fn check(values: [F64], width: Size) fails TooLarge {
  require width > 0, values.size % width == 0
  claim fails == (count(:faulty, values, width) > 0)
  claim if fails problem { is_culprit(values, width, problem.at) }

  var from = 0
  while values[from..].find_where(value => value.abs() > largest_value) is some(offset) {
    invariant 0 <= from <= values.size and from % width == 0
    invariant every number in 0..from / width { not row_is(:faulty, values, width, number) }

    at = from + offset
    start = at - at % width
    if not values[start..][..width].any(value => value.is_nan()) {
      prove row_is(:faulty, values, width, at / width)
      fail TooLarge { at }
    }

    from = start + width
  }
}
