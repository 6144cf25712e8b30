// Weighted summaries, against plain weighted fits of their rows.

import math
import random
import runfit { Model, Summary, fit }
import ./models { all_terms, fit_all }
import ./plain
import ./samples { draw, names, position, scale }

// The weights are spread over up to 18 digits, or else a few rows outweigh all the others.
fn uneven(edit rng: random.Rng, count: Size) -> List<F64> {
  (digits, heavy_chance) =
    (F64(rng.below(10)), if rng.chance(0.3) { 3.0 / F64(count) } else { 0.0 })
  var weights = List<F64>()
  for _ in 0..count {
    weights.push(
      if rng.chance(heavy_chance) { 1e9 } else { scale(edit rng, -9.0, 2.0 * digits - 9.0) }
    )
  }

  weights
}

// Each batch is added, is merged in, or has the total so far merged into it.
fn summarize(rows: [List<F64>], weights: [F64], batch_rows: Size = 1000) -> Summary {
  empty = Summary.new(names[..rows[0].size].map(name => name[..]))
  var total = copy empty
  for from in 0..rows.size by batch_rows {
    (to, turn) = (min(from + batch_rows, rows.size), from / batch_rows % 3)
    var part = if turn == 0 { replace(edit total, empty) } else { copy empty }
    if weights[from..to].all(weight => weight == 1.0) {
      part.add(rows[from..to].flatten())
    } else {
      part.add_weighted(rows[from..to].flatten(), weights[from..to])
    }

    if turn == 1 { swap(edit part, edit total) }
    total.merge(part)
  }

  total
}

fn predictors(model: Model) -> List<Int> { model.terms.map(term => position(term.name)) }

test "any weights, units, gaps and batching give the plain weighted fit" (
  seed: Int,
  size: u8,
  batch_rows: u8,
) {
  var rng = random.new(seed), units = List<(F64, F64)>()
  width = 2 + rng.below(6)
  for _ in 0..width {
    units.push((scale(edit rng, -60.0, 60.0), scale(edit rng, -1.0, 10.0)))
  }

  var rows = draw(seed, 40 + Int(size), z => {
    List.filled_by(width, at => units[at].0 * (units[at].1 + z[at] + z[11]))
  })

  var weights = uneven(edit rng, rows.size)
  if rng.chance(0.3) { weights[..rows.size / 2].fill(1.0) }
  for _ in 0..5 {
    rows[rng.below(rows.size)][rng.below(width)] = F64.nan()
    weights[rng.below(rows.size)] = 0.0
  }

  (kept, kept_weights) = plain.used(rows, weights)
  summary = summarize(rows, weights, 1 + Int(batch_rows))
  expect summary.rows() == kept.size and summary.skipped == rows.size - kept.size

  model = fit_all(summary)
  expected = plain.fit(kept, 0, predictors(model), kept_weights)
  for at, term in all_terms(model) {
    expect term.coefficient.is_near(expected.coefficients[at], term.tolerance)
  }

  // A repeat is judged as each predictor enters, so the later ones have no say.
  entered = predictors(model)
  for column in model.left_out {
    at = position(column.name)
    if column.reason is :constant {
      expect plain.is_constant(plain.column(kept, at), 1.000001, kept_weights)
    } else {
      expect List
        .filled_by(entered.size, last => entered[..=last])
        .any(before => plain.repeats(kept, at, before, 1.01, kept_weights))
    }
  }
}

// A row of weight w has 1 / w of the variance, and the weights span three digits.
fn averages(seed: Int, count: Size) -> (List<List<F64>>, List<F64>) {
  var rng = random.new(~seed), weights = List<F64>()
  var rows = draw(seed, count, z => [z[0], z[1], z[2], z[1] + z[3], z[4]])
  for edit row in rows {
    weight = scale(edit rng, 0.0, 3.0)
    row[0] = 5.0 + row[1] + 0.1 * row[3] + 0.01 * row[4] + row[0] / weight.sqrt()
    weights.push(weight)
  }

  (rows, weights)
}

test "the search and the errors are the plain weighted ones, in any unit of weight" (
  seed: Int,
  size: u8,
  unit: i8,
) {
  (rows, weights) = averages(seed, 30 + Int(size))
  factor = 10.0.pow(F64(unit) / 22.0)
  model = fit(summarize(rows, weights.map(weight => factor * weight), 17), "y")
  expect predictors(model) == plain.select(rows, 0, weights)

  expected = plain.fit(rows, 0, predictors(model), weights)
  for at, term in all_terms(model) {
    expect term.coefficient.is_near(expected.coefficients[at], term.tolerance)
    expect term.standard_error.is_near(expected.standard_errors[at], 1e-9 * term.standard_error)
  }

  mean_square = expected.squared_error / math.exact_sum(weights)
  residual_error = (mean_square * F64(rows.size) / F64(expected.spare_rows)).sqrt()
  expect model.residual_error.is_near(residual_error, 1e-9 * residual_error)
  unexplained = mean_square / plain.spread(plain.column(rows, 0), weights).powi(2)
  expect model.r_squared is some(share) and share.is_near(1.0 - unexplained, 1e-12)
}

test "the validation error is that of predicting each held-back row, by its own weight" (
  seed: Int,
) {
  (training, training_weights) = averages(seed, 100)
  (rows, weights) = averages(seed +% 1, 50)
  for given in [training_weights, List.filled(100, 1.0)] {
    model = fit_all(summarize(training, given))
    errors = rows.map(row => row[0] - (model.predict(name => row[position(name)]) else F64.nan()))
    rmse = plain.mean(errors.map(error => error * error), weights).sqrt()
    unexplained = (rmse / plain.spread(plain.column(rows, 0), weights)).powi(2)

    validation = model.validate(summarize(rows, weights, 17))
    expect validation.rows == 50 and validation.rmse.is_near(rmse, 1e-12)
    expect validation.mean_error.is_near(plain.mean(errors, weights), 1e-12)
    expect validation.r_squared is some(share) and share.is_near(1.0 - unexplained, 1e-12)
  }
}

test "equal weights give the tolerances of no weights" {
  (rows, _) = averages(1, 50)
  expected = fit_all(summarize(rows, List.filled(50, 1.0)))
  model = fit_all(summarize(rows, List.filled(50, each(1e-9, 0.3, 1e9))))
  for at, term in all_terms(model) {
    tolerance = all_terms(expected)[at].tolerance
    expect term.tolerance.is_near(tolerance, 1e-9 * tolerance)
  }
}

test "heavy rows don't stand for more rows, nor light ones for fewer" {
  rows: List<List<F64>> = [[1.0, 0.0], [3.0, 1.0], [4.0, 2.0]]
  expect fit_all(summarize(rows[..2], [1e9, 1e9])) fails :too_few_rows(3)
  expect fit_all(summarize(rows, [1e-9, 1e-9, 1e-9])).terms.size == 1
}

// Two rows are `gap` either side of the heavy one, so the spread is gap × √(2 × light / heavy).
test "the bars for a constant and for too little variation go by weight" {
  weights = [1e9, 1e-9, 1e-9]
  (slack, is_under) = each((0.99, true), (1.01, false))
  gap = slack * 1e9 / 2.0.sqrt()
  near_one = summarize([[0.0, 1.0], [1.0, 1.0 + 5e-16 * gap], [3.0, 1.0 - 5e-16 * gap]], weights)
  expect fit_all(near_one).left_out.any(column => column.reason is :constant) == is_under

  tiny = summarize([[0.0, 0.0], [1.0, 1e-140 * gap], [3.0, -1e-140 * gap]], weights)
  if is_under {
    expect fit_all(tiny) fails :too_small("a")
  } else {
    expect fit_all(tiny).terms.size == 1
  }
}
