// The slow, obvious way, from the rows themselves. It calls nothing of the package's.

import math

pub fn complete(rows: [List<F64>]) -> List<List<F64>> {
  rows.filter(row => not row.any(value => value.is_nan()))
}

pub fn column(rows: [List<F64>], at: Int) -> List<F64> { rows.map(row => row[at]) }

pub fn mean(values: [F64]) -> F64 { math.exact_sum(values) / F64(values.size) }

// The second pass removes what rounding the mean left behind.
pub fn centered(values: [F64]) -> List<F64> {
  var rest = copy values
  for _ in 0..2 {
    middle = mean(rest)
    for edit value in rest { value -= middle }
  }

  rest
}

pub fn length(values: [F64]) -> F64 { math.exact_dot(values, values).sqrt() }
