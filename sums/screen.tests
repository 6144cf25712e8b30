test "a value that's too large is refused, wherever it is" {
  at = each(0..40)
  var values = List.filled(40, -1e140)
  check(values, [], 4)
  values[at] = each(1.1e140, F64.infinity(), -F64.infinity())
  expect check(values, [], 4) fails TooLarge { at }
}

test "a row with a missing value is skipped even if another is too large" {
  values: List<F64> = [F64.infinity(), F64.nan(), F64.nan(), F64.infinity(), 1.0, 2.0]
  check(values, [], 2)
  expect check(values + [3.0, 1e200], [], 2) fails TooLarge { at: 7 }
}

test "a row whose weight is zero or NaN is skipped even if a value is too large" {
  values: List<F64> = [1.0, F64.infinity(), 1.0, 2.0]
  check(values, [each(0.0, -0.0, F64.nan()), 1.0], 2)
  expect check(values, [1e-9, 0.0], 2) fails TooLarge { at: 1 }
}

test "the first weight that's out of range is refused, unless its row has a missing value" {
  values: List<F64> = [1.0, F64.nan(), 3.0, 4.0]
  weight = each(-1.0, 5e-324, 0.999999e-9, 1.000001e9, F64.infinity(), -F64.infinity())
  check(values, [1e-9, weight, 1e9, 1.0], 1)
  expect check(values, [1.0, weight, weight, -2.0], 1) fails BadWeight { row: 2 }
}
