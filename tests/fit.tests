import random
import runfit { Options, fit }
import ./models { all_terms, expect_plain_coefficients, expect_plain_standard_errors, fit_all }
import ./samples { draw, names }
import ./summaries { Rows, summarize }

test "a line through four points is the one worked out by hand" {
  model = fit_all(summarize([[2.0, 1.0], [1.0, 2.0], [6.0, 4.0], [7.0, 5.0]]))
  expect model.rows == 4 and model.term("y") is none
  expect model.intercept.coefficient.is_near(-0.5, 1e-14)
  expect model.intercept.standard_error.is_near((1.75 * 1.15).sqrt(), 1e-14)
  expect model.term("a") is some(slope) and slope.coefficient.is_near(1.5, 1e-14)
  expect model.terms[0].standard_error.is_near(0.175.sqrt(), 1e-14)
  expect model.residual_error.is_near(1.75.sqrt(), 1e-14)
  expect model.r_squared is some(share) and share.is_near(22.5 / 26.0, 1e-14)
}

// NIST's standard hard case, with its certified coefficients and standard errors.
test "Longley's employment figures give the certified answers" {
  rows: List<List<F64>> = [
    [60323.0, 83.0, 234289.0, 2356.0, 1590.0, 107608.0, 1947.0],
    [61122.0, 88.5, 259426.0, 2325.0, 1456.0, 108632.0, 1948.0],
    [60171.0, 88.2, 258054.0, 3682.0, 1616.0, 109773.0, 1949.0],
    [61187.0, 89.5, 284599.0, 3351.0, 1650.0, 110929.0, 1950.0],
    [63221.0, 96.2, 328975.0, 2099.0, 3099.0, 112075.0, 1951.0],
    [63639.0, 98.1, 346999.0, 1932.0, 3594.0, 113270.0, 1952.0],
    [64989.0, 99.0, 365385.0, 1870.0, 3547.0, 115094.0, 1953.0],
    [63761.0, 100.0, 363112.0, 3578.0, 3350.0, 116219.0, 1954.0],
    [66019.0, 101.2, 397469.0, 2904.0, 3048.0, 117388.0, 1955.0],
    [67857.0, 104.6, 419180.0, 2822.0, 2857.0, 118734.0, 1956.0],
    [68169.0, 108.4, 442769.0, 2936.0, 2798.0, 120445.0, 1957.0],
    [66513.0, 110.8, 444546.0, 4681.0, 2637.0, 121950.0, 1958.0],
    [68655.0, 112.6, 482704.0, 3813.0, 2552.0, 123366.0, 1959.0],
    [69564.0, 114.2, 502601.0, 3931.0, 2514.0, 125368.0, 1960.0],
    [69331.0, 115.7, 518173.0, 4806.0, 2572.0, 127852.0, 1961.0],
    [70551.0, 116.9, 554894.0, 4007.0, 2827.0, 130081.0, 1962.0],
  ]
  certified = [
    (-3482258.63459582, 890420.383607373),
    (15.0618722713733, 84.9149257747669),
    (-0.0358191792925910, 0.0334910077722432),
    (-2.02022980381683, 0.488399681651699),
    (-1.03322686717359, 0.214274163161675),
    (-0.0511041056535807, 0.226073200069370),
    (1829.15146461355, 455.478499142212),
  ]

  model = fit_all(summarize(rows, each(1, 5, 16)))
  expect model.terms.size == 6
  for at, term in all_terms(model) {
    (coefficient, standard_error) = certified[at]
    expect term.coefficient.is_near(coefficient, min(term.tolerance, 1e-10 * coefficient.abs()))
    expect term.standard_error.is_near(standard_error, 1e-10 * standard_error)
  }
}

test "any batching, units and gaps give the plain fit" (seed: Int, size: u8, batch_rows: u8) {
  var rng = random.new(seed), units = List<(F64, F64)>()
  width = 2 + rng.below(10)
  for _ in 0..width {
    units.push((10.0.powi(rng.between(-60, 60)), 10.0.powi(rng.below(12))))
  }

  var rows = draw(seed, 60 + Int(size), z => {
    List.filled_by(width, at => units[at].0 * (units[at].1 + z[at] + z[11]))
  })

  for _ in 0..10 { rows[rng.below(rows.size)][rng.below(width)] = F64.nan() }

  model = fit_all(summarize(rows, 1 + 2 * Int(batch_rows)))
  expect model.terms.size == width - 1
  expect_plain_coefficients(model, Rows(rows))
  expect_plain_standard_errors(model, Rows(rows), 1e-11)

  // A tolerance that allowed anything would be no use.
  for at, term in model.terms { expect term.tolerance < 1e-10 * units[0].0 / units[at + 1].0 }
}

test "a perfect fit has tiny uncertainties, and never zero or NaN" (seed: Int) {
  model = fit_all(summarize(draw(seed, 40, z => [1.0 + 2.0 * z[0] - z[1], z[0], z[1]])))
  expect model.terms.size == 2 and model.terms.all(term => 0.0 < term.standard_error < 1e-6)
}

test "a model with no predictor explains nothing" {
  expect fit(summarize([[0.0], [0.0], [0.0], [2.0]]), "y").r_squared == 0.0
}

test "r_squared starts at 0, and each predictor raises it toward 1" (seed: Int, size: u8) {
  summary = summarize(draw(seed, 5 + Int(size), z => [z[0] + z[1], z[1], z[2], z[0]]))
  shares = List.filled_by(4, count => {
    model = fit(summary, "y", Options { required: names[1..=count], max_added: 0 })
    model.r_squared else panic("the target varies")
  })

  expect shares[0] == 0.0 and shares.is_sorted() and shares[3] <= 1.0
}

test "what can't be fitted is refused" {
  expect fit(summarize([[1.0, 2.0]]), "z") fails :unknown_column("z")
  expect fit_all(summarize([[1.0, 2.0], [F64.nan(), 3.0]])) fails :too_few_rows(2)
  expect fit_all(summarize([[1.0, 2.0], [2.0, 3.0]])) fails :too_few_rows(3)
  expect fit_all(summarize(draw(1, 9, z => [z[0], 1e-200 * z[0]]))) fails :too_small("a")
  expect fit_all(summarize(draw(1, 9, z => [1e-150 * z[0], z[0]]))) fails :too_small("y")
}

test "a column that varies too little isn't taken for a constant, whichever batch it varies in" {
  rows: List<List<F64>> = [[1.0, 0.0], [2.0, 0.0], [3.0, 1e-200], [4.0, -1e-200]]
  expect fit_all(summarize(each(rows, rows.reversed()), 2)) fails :too_small("a")
}
