test "a missing value drops just its own row, wherever it is" {
  width = each(1, 3, 20)
  at = each(0..60)
  var values = List.filled(60, 1.0)
  values[at] = F64.nan()

  starts = List.filled_by(60 / width, row => row * width)
  expect complete_rows(values, width, 0, 60) == starts.filter(start => start != at - at % width)
}

test "only the rows of the block are looked at" {
  expect complete_rows([F64.infinity(), 1.0, F64.nan(), 2.0, F64.infinity()], 1, 1, 4) == [1, 3]
}

test "a value that's too large is refused, wherever it is" {
  at = each(0..40)
  var values = List.filled(40, -1e140)
  values[at] = each(1.1e140, F64.infinity(), -F64.infinity())
  expect complete_rows(values, 4, 0, 40) fails TooLarge { at }
}

test "a row with a missing value is skipped even if another is too large" {
  values = [F64.infinity(), F64.nan(), F64.nan(), F64.infinity(), 1.0, 2.0]
  expect complete_rows(values, 2, 0, 6) == [4]
}
