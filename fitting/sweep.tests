import ../summary { Summary }

// The columns are a, b, a + b, and a constant. The correlation of a and b is 0.6.
fn sample() -> Summary {
  rows: List<List<F64>> = [
    [1.0, 2.0, 3.0, 7.0],
    [2.0, 1.0, 3.0, 7.0],
    [3.0, 4.0, 7.0, 7.0],
    [4.0, 3.0, 7.0, 7.0],
  ]

  var summary = Summary.new(["a", "b", "sum", "constant"])
  summary.add(rows.flatten())
  summary
}

fn solve(target: Size, predictors: [Size]) -> Solution {
  summary = sample()
  var sweep = Sweep.new(summary.moments, target, predictors)
  for column in predictors { sweep.enter(column) }
  sweep.solution()
}

test "one predictor's standardized coefficient is its correlation" {
  expect solve(1, [0]).coefficients[0].is_near(0.6, 1e-15)
  expect solve(1, [0]).unexplained.is_near(0.64, 1e-15)
  expect solve(3, [0]).coefficients[0] == 0.0 and solve(3, [0]).worn_lengths[3] == 0.0
}

test "two predictors give the inverse of their correlations" {
  solution = solve(3, [1, 0])
  expect solution.inverse_row(1)[1].is_near(1.0 / 0.64, 1e-14)
  expect solution.inverse_row(1)[0].is_near(-0.6 / 0.64, 1e-14)
  expect solution.inverse_row(0)[0].is_near(1.0 / 0.64, 1e-14)
  expect solution.inverse_row(0)[1].is_near(-0.6 / 0.64, 1e-14)
}

test "a sum is a repeat once both of its parts have entered" {
  summary = sample()
  var sweep = Sweep.new(summary.moments, 3, [0, 1, 2])
  sweep.enter(1)
  expect sweep.obstacle(2) is none
  expect sweep.first_repeat_after(0, [2]) is some(2)
  sweep.enter(0)
  expect sweep.obstacle(2) is some(:combination(parts)) and parts == [0, 1]
  expect 0.0 < solve(2, [1, 0]).unexplained < 1e-12
}
