import ../summary { Summary }

// The columns are a, b, a + b, and a constant. The correlation of a and b is 0.6.
fn sample() -> Sweep {
  rows: List<List<F64>> = [
    [1.0, 2.0, 3.0, 7.0],
    [2.0, 1.0, 3.0, 7.0],
    [3.0, 4.0, 7.0, 7.0],
    [4.0, 3.0, 7.0, 7.0],
  ]

  var summary = Summary.new(["a", "b", "sum", "constant"])
  summary.add(rows.flatten())
  Sweep.new(summary.moments)
}

test "one predictor's weight is its correlation" {
  var sweep = sample()
  sweep.enter(0)
  expect sweep.weight(0, 1).is_near(0.6, 1e-15)
  expect sweep.unexplained(1).is_near(0.64, 1e-15)
  expect sweep.weight(0, 3) == 0.0 and sweep.lengths[3] == 0.0
}

test "two predictors give the inverse of their correlations" {
  var sweep = sample()
  sweep.enter(1)
  sweep.enter(0)
  expect sweep.inverse(0, 0).is_near(1.0 / 0.64, 1e-14)
  expect sweep.inverse(0, 1).is_near(-0.6 / 0.64, 1e-14)
}

test "a sum is a repeat once both of its parts have entered" {
  var sweep = sample()
  sweep.enter(1)
  expect sweep.repeated_by(2) is none
  sweep.enter(0)
  expect sweep.repeated_by(2) is some(parts) and parts == [0, 1]
  expect 0.0 < sweep.unexplained(2) < 1e-12
}
