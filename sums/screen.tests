test "a value that's too large is refused, wherever it is" {
  at = each(0..40)
  var values = List.filled(40, -1e140)
  check(values, 4)
  values[at] = each(1.1e140, F64.infinity(), -F64.infinity())
  expect check(values, 4) fails TooLarge { at }
}

test "a row with a missing value is skipped even if another is too large" {
  values: List<F64> = [F64.infinity(), F64.nan(), F64.nan(), F64.infinity(), 1.0, 2.0]
  check(values, 2)
  expect check(values + [3.0, 1e200], 2) fails TooLarge { at: 7 }
}
