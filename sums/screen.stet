// Finds a value that's too large to sum, or a weight that's out of range.

must only panic explicitly

import ./rules { count, has_bad_weight, is_culprit, is_first_bad_weight, row_is }
import ./weighting

// With values up to this size, even 2^63 rows of the largest weight can't overflow a cross product.
pub const largest_value = 1e140

// `at` is the value's position in the batch.
pub data TooLarge { at: Int }

pub data BadWeight { row: Int }

// Fails with the first such value, or else the first such weight. A row that's skipped may hold
// anything, so only a used row can be faulty.
pub simd fn check(values: [F64], weights: [F64], width: Size) fails TooLarge | BadWeight {
  require width > 0, values.size % width == 0
  require weights.is_empty() or weights.size == values.size / width
  claim fails == (count(:faulty, values, weights, width) > 0)
  claim if fails TooLarge(problem) { is_culprit(values, weights, width, problem.at) }
  claim if fails BadWeight(problem) { is_first_bad_weight(values, weights, width, problem.row) }

  var from = 0
  while values[from..].find_where(value => value.abs() > largest_value) is some(offset) {
    invariant 0 <= from <= values.size and from % width == 0
    invariant every number in 0..from / width {
      not row_is(:faulty, values, weights, width, number)
        or has_bad_weight(values, weights, width, number)
    }

    at = from + offset
    start = at - at % width
    if is_used(values[start..][..width], weighting.of_row(weights, at / width)) {
      // This is the row that makes the count positive.
      prove row_is(:faulty, values, weights, width, at / width)
      fail TooLarge { at }
    }

    from = start + width
  }

  for row, weight in weights {
    invariant every number in 0..row { not has_bad_weight(values, weights, width, number) }

    if not weighting.is_in_range(weight) and is_used(values[row * width..][..width], weight) {
      fail BadWeight { row }
    }
  }
}

inline fn is_used(row: [F64], weight: F64) -> Bool {
  claim result == rules.is_kind(:used, row, weight)

  not weighting.skips(weight) and not row.any(value => value.is_nan())
}
