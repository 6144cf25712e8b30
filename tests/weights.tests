// Weighted summaries, against plain weighted fits of their rows.

import math
import random
import runfit { Summary, fit }
import ./models {
  all_terms, expect_plain_coefficients, expect_plain_standard_errors, fit_all, plain_fit,
  plain_rmse, prediction_errors, predictors,
}
import ./plain
import ./samples { draw, position, scale }
import ./summaries { Rows }

// The weights are spread over up to 18 digits, or else a few rows outweigh all the others.
fn uneven(edit rng: random.Rng, count: Size) -> List<F64> {
  (digits, heavy_chance) =
    (F64(rng.below(10)), if rng.chance(0.3) { 3.0 / F64(count) } else { 0.0 })
  var weights = List<F64>()
  for _ in 0..count {
    weights.push(
      if rng.chance(heavy_chance) { 1e9 } else { scale(edit rng, -9.0, 2.0 * digits - 9.0) }
    )
  }

  weights
}

test "any weights, units, gaps and batching give the plain weighted fit" (
  seed: Int,
  size: u8,
  batch_rows: u8,
) {
  var rng = random.new(seed), units = List<(F64, F64)>()
  width = 2 + rng.below(6)
  for _ in 0..width {
    units.push((scale(edit rng, -60.0, 60.0), scale(edit rng, -1.0, 10.0)))
  }

  var rows = draw(seed, 40 + Int(size), z => {
    List.filled_by(width, at => units[at].0 * (units[at].1 + z[at] + z[11]))
  })

  var weights = uneven(edit rng, rows.size)
  if rng.chance(0.3) { weights[..rows.size / 2].fill(1.0) }
  for _ in 0..5 {
    rows[rng.below(rows.size)][rng.below(width)] = F64.nan()
    weights[rng.below(rows.size)] = 0.0
  }

  given = Rows { values: rows, weights }
  (kept, summary) = (given.used(), given.summary(1 + Int(batch_rows), :by_turns))
  expect summary.rows() == kept.values.size and summary.skipped == rows.size - kept.values.size

  model = fit_all(summary)
  expect_plain_coefficients(model, kept)

  // A repeat is judged as each predictor enters, so the later ones have no say.
  entered = predictors(model)
  for column in model.left_out {
    at = position(column.name)
    if column.reason is :constant {
      expect plain.is_constant(plain.column(kept.values, at), 1.000001, kept.weights)
    } else {
      expect List
        .filled_by(entered.size, last => entered[..=last])
        .any(before => plain.repeats(kept.values, at, before, 1.01, kept.weights))
    }
  }
}

// A row of weight w has 1 / w of the variance, and the weights span three digits.
fn averages(seed: Int, count: Size) -> Rows {
  var rng = random.new(~seed), weights = List<F64>()
  var rows = draw(seed, count, z => [z[0], z[1], z[2], z[1] + z[3], z[4]])
  for edit row in rows {
    weight = scale(edit rng, 0.0, 3.0)
    row[0] = 5.0 + row[1] + 0.1 * row[3] + 0.01 * row[4] + row[0] / weight.sqrt()
    weights.push(weight)
  }

  Rows { values: rows, weights }
}

test "the search and the errors are the plain weighted ones, in any unit of weight" (
  seed: Int,
  size: u8,
  unit: i8,
) {
  rows = averages(seed, 30 + Int(size))
  factor = 10.0.pow(F64(unit) / 22.0)
  in_unit = Rows { ..rows, weights: rows.weights.map(weight => factor * weight) }
  model = fit(in_unit.summary(17, :by_turns), "y")
  expect predictors(model) == plain.select(rows.values, 0, rows.weights)

  expect_plain_coefficients(model, rows)
  expect_plain_standard_errors(model, rows, 1e-9)

  expected = plain_fit(model, rows)
  mean_square = expected.squared_error / math.exact_sum(rows.weights)
  residual_error = (mean_square * F64(rows.values.size) / F64(expected.spare_rows)).sqrt()
  expect model.residual_error.is_near(residual_error, 1e-9 * residual_error)
  unexplained = mean_square / plain.spread(plain.column(rows.values, 0), rows.weights).powi(2)
  expect model.r_squared is some(share) and share.is_near(1.0 - unexplained, 1e-12)
}

test "the validation error is that of predicting each held-back row, by its own weight" (
  seed: Int,
) {
  (training, rows) = (averages(seed, 100), averages(seed +% 1, 50))
  for given in [training, Rows(training.values)] {
    model = fit_all(given.summary())
    (errors, rmse) = (prediction_errors(model, rows.values), plain_rmse(model, rows))
    unexplained = (rmse / plain.spread(plain.column(rows.values, 0), rows.weights)).powi(2)

    validation = model.validate(rows.summary(17, :by_turns))
    expect validation.rows == 50 and validation.rmse.is_near(rmse, 1e-12)
    expect validation.mean_error.is_near(plain.mean(errors, rows.weights), 1e-12)
    expect validation.r_squared is some(share) and share.is_near(1.0 - unexplained, 1e-12)
  }
}

test "equal weights give the tolerances of no weights" {
  values = averages(1, 50).values
  expected = fit_all(Rows(values).summary())
  weights = List.filled(50, each(1e-9, 0.3, 1e9))
  model = fit_all(Rows { values, weights }.summary())
  for at, term in all_terms(model) {
    tolerance = all_terms(expected)[at].tolerance
    expect term.tolerance.is_near(tolerance, 1e-9 * tolerance)
  }
}

test "heavy rows don't stand for more rows, nor light ones for fewer" {
  values: List<List<F64>> = [[1.0, 0.0], [3.0, 1.0], [4.0, 2.0]]
  expect fit_all(Rows { values: values[..2], weights: [1e9, 1e9] }.summary()) fails :too_few_rows(3)
  expect fit_all(Rows { values, weights: [1e-9, 1e-9, 1e-9] }.summary()).terms.size == 1
}

// Two rows are `gap` either side of the heavy one, so the spread is gap × √(2 × light / heavy).
fn around_heavy_row(level: F64, gap: F64) -> Summary {
  values: List<List<F64>> = [[0.0, level], [1.0, level + gap], [3.0, level - gap]]
  Rows { values, weights: [1e9, 1e-9, 1e-9] }.summary()
}

test "the bars for a constant and for too little variation go by weight" {
  (slack, is_under) = each((0.99, true), (1.01, false))
  gap = slack * 1e9 / 2.0.sqrt()
  near_one = around_heavy_row(1.0, 5e-16 * gap)
  expect fit_all(near_one).left_out.any(column => column.reason is :constant) == is_under

  tiny = around_heavy_row(0.0, 1e-140 * gap)
  if is_under {
    expect fit_all(tiny) fails :too_small("a")
  } else {
    expect fit_all(tiny).terms.size == 1
  }
}
