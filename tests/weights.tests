// Weighted summaries, against worked cases and plain weighted fits of their rows.

import math
import random
import runfit { Model, Options, Summary, fit }
import ./figures { expect_figures, shows }
import ./models {
  all_terms, chosen, coefficients, expect_plain_coefficients, expect_plain_standard_errors, fit_all,
  plain_fit, plain_rmse, prediction_errors, predictors, reasons, standard_errors,
}
import ./plain
import ./samples { draw, position, scale }
import ./store_days { by_customers, customers, days, price, spend, unweighted, values_of, weighted }
import ./summaries { Rows, expect_same_sums, read_back }

fn expect_model_by_customers(summary: Summary) {
  model = fit(summary, "spend")
  expect model.rows == 1000 and chosen(model) == "price promo"
  expect_figures(coefficients(model), ["59.98166884", "-1.998828359", "0.520797231"])
  expect_figures(standard_errors(model), ["0.3610244", "0.03881975", "0.06496906"])
  expect shows(model.residual_error, "0.9695183") and shows(model.r_squared, "0.7310845")
}

test "four weighted rows give the sums and the line worked out by hand" {
  var summary = Summary.new(["y", "x"])
  expect summary.total_weight() == 0.0

  summary.add_weighted([1.0, 0.0, 3.0, 1.0, 4.0, 2.0, 8.0, 3.0], [1.0, 2.0, 3.0, 2.0])
  expect summary.rows() == 4 and summary.total_weight() == 8.0
  expect summary.mean("y") == 4.375 and summary.mean("x") == 1.75
  expect summary.cross_product("y", "y") == 41.875
  expect summary.cross_product("y", "x") == 16.75 and summary.cross_product("x", "x") == 7.5

  model = fit(summary, "y")
  expect_figures(coefficients(model), ["0.46666667", "2.2333333"])
  expect_figures(standard_errors(model), ["1.0913804", "0.54569018"])
  expect shows(model.residual_error, "1.0567245") and shows(model.r_squared, "0.89333333")
}

test "the promotion is only found when days are weighted by their customers" {
  expect by_customers().rows() == 1000 and by_customers().total_weight() == 68_200.0
  expect_model_by_customers(by_customers())
  expect reasons(fit(unweighted(days(0, 1000)), "spend")) == "promo explains too little"
}

test "saved summaries with and without weights merge in either direction" {
  quiet = read_back(unweighted(days(0, 1000).filter(day => day % 5 == 0)))
  busy = read_back(weighted(days(0, 1000).filter(day => day % 5 != 0), customers))
  (first, second) = each((quiet, busy), (busy, quiet))
  var total = copy first
  total.merge(second)
  expect total.rows() == 1000 and total.skipped == 0 and total.total_weight() == 68_200.0
  expect_model_by_customers(total)
}

test "the weights' unit doesn't change the model" {
  expect_model_by_customers(weighted(days(0, 1000), day => customers(day) / 2.0.powi(20)))
}

test "rows that are skipped for a weight or a missing value change no bit" {
  var summary = by_customers()
  summary.add_weighted(
    [F64.infinity(), 9.0, 0.0, 40.0, 9.0, 0.0, 40.0, F64.nan(), 0.0, 40.0, 9.0, 1.0],
    [0.0, F64.nan(), -1.0, -0.0],
  )

  expect summary.rows() == 1000 and summary.skipped == 4

  expect_same_sums(summary, by_customers())
}

test "a batch is refused for its first bad weight, or for the number of its weights" {
  var summary = by_customers()
  batch = values_of([0, 1, 2])
  for weight in [-1.0, F64.infinity(), 2e9, 1e-10] {
    expect summary.add_weighted(batch, [1.0, weight, -2.0]) fails :bad_weight(1)
  }

  for count in [0, 2, 4] {
    expect summary.add_weighted(batch, List.filled(count, 1.0)) fails :wrong_number_of_weights
  }

  expect summary == by_customers()
  summary.add_weighted(batch, [1e-9, 1.0, 1e9])
  expect summary.rows() == 1003
}

test "held-back days count by their own weights" {
  model = fit(by_customers(), "spend")
  (held_back, rmse, mean_error, r_squared) = each(
    (weighted(days(1000, 1100), customers), "0.9810988", "-0.02007274", "0.7507395"),
    (unweighted(days(1000, 1100)), "4.149455", "0.09061575", "0.1040282"),
  )

  validation = model.validate(held_back)
  expect validation.rows == 100 and shows(validation.r_squared, r_squared)
  expect shows(validation.rmse, rmse) and shows(validation.mean_error, mean_error)
}

test "one day that outweighs the rest leaves them the slopes, however they're batched" {
  summary = weighted(days(0, 1000), day => if day == 501 { 1e9 } else { 1e-9 }, each(1000, 7, 1))
  model = fit(summary, "spend", Options { required: ["price", "promo"] })
  expect_figures(coefficients(model), ["57.59703373", "-1.738037171", "2.414319395"])
}

// The shelf price is only different on days with one customer, which have this weight.
fn fit_shelf(quiet_weight: F64) -> Model {
  var summary = Summary.new(["spend", "price", "shelf"])
  for day in 0..1000 {
    (extra, weight) = if day % 5 == 0 { (1.0, quiet_weight) } else { (0.0, customers(day)) }
    summary.add_weighted([spend(day), price(day), price(day) + extra], [weight])
  }

  fit(summary, "spend", Options { required: ["price", "shelf"] })
}

test "a column that only differs in very light rows is a repeat" {
  expect fit_shelf(1.0).terms.size == 2
  expect reasons(fit_shelf(1e-9)) == "shelf repeats price"
  expect_figures(coefficients(fit_shelf(1e-9)), ["60.13672253", "-1.996724627"])
}

// The weights are spread over up to 18 digits, or else a few rows outweigh all the others.
fn uneven(edit rng: random.Rng, count: Size) -> List<F64> {
  (digits, heavy_chance) =
    (F64(rng.below(10)), if rng.chance(0.3) { 3.0 / F64(count) } else { 0.0 })
  var weights = List<F64>()
  for _ in 0..count {
    weights.push(
      if rng.chance(heavy_chance) { 1e9 } else { scale(edit rng, -9.0, 2.0 * digits - 9.0) }
    )
  }

  weights
}

test "any weights, units, gaps and batching give the plain weighted fit" (
  seed: Int,
  size: u8,
  batch_rows: u8,
) {
  var rng = random.new(seed), units = List<(F64, F64)>()
  width = 2 + rng.below(6)
  for _ in 0..width {
    units.push((scale(edit rng, -60.0, 60.0), scale(edit rng, -1.0, 10.0)))
  }

  var rows = draw(seed, 40 + Int(size), z => {
    List.filled_by(width, at => units[at].0 * (units[at].1 + z[at] + z[11]))
  })

  var weights = uneven(edit rng, rows.size)
  if rng.chance(0.3) { weights[..rows.size / 2].fill(1.0) }
  for _ in 0..5 {
    rows[rng.below(rows.size)][rng.below(width)] = F64.nan()
    weights[rng.below(rows.size)] = 0.0
  }

  given = Rows { values: rows, weights }
  (kept, summary) = (given.used(), given.summary(1 + Int(batch_rows), :by_turns))
  expect summary.rows() == kept.values.size and summary.skipped == rows.size - kept.values.size

  model = fit_all(summary)
  expect_plain_coefficients(model, kept)

  // A repeat is judged as each predictor enters, so the later ones have no say.
  entered = predictors(model)
  for column in model.left_out {
    at = position(column.name)
    if column.reason is :constant {
      expect plain.is_constant(plain.column(kept.values, at), 1.000001, kept.weights)
    } else {
      expect List
        .filled_by(entered.size, last => entered[..=last])
        .any(before => plain.repeats(kept.values, at, before, 1.01, kept.weights))
    }
  }
}

// A row of weight w has 1 / w of the variance, and the weights span three digits.
fn averages(seed: Int, count: Size) -> Rows {
  var rng = random.new(~seed), weights = List<F64>()
  var rows = draw(seed, count, z => [z[0], z[1], z[2], z[1] + z[3], z[4]])
  for edit row in rows {
    weight = scale(edit rng, 0.0, 3.0)
    row[0] = 5.0 + row[1] + 0.1 * row[3] + 0.01 * row[4] + row[0] / weight.sqrt()
    weights.push(weight)
  }

  Rows { values: rows, weights }
}

test "the search and the errors are the plain weighted ones, in any unit of weight" (
  seed: Int,
  size: u8,
  unit: i8,
) {
  rows = averages(seed, 30 + Int(size))
  factor = 10.0.pow(F64(unit) / 22.0)
  in_unit = Rows { ..rows, weights: rows.weights.map(weight => factor * weight) }
  model = fit(in_unit.summary(17, :by_turns), "y")
  expect predictors(model) == plain.select(rows.values, 0, rows.weights)

  expect_plain_coefficients(model, rows)
  expect_plain_standard_errors(model, rows, 1e-9)

  expected = plain_fit(model, rows)
  mean_square = expected.squared_error / math.exact_sum(rows.weights)
  residual_error = (mean_square * F64(rows.values.size) / F64(expected.spare_rows)).sqrt()
  expect model.residual_error.is_near(residual_error, 1e-9 * residual_error)
  unexplained = mean_square / plain.spread(plain.column(rows.values, 0), rows.weights).powi(2)
  expect model.r_squared is some(share) and share.is_near(1.0 - unexplained, 1e-12)
}

test "the validation error is that of predicting each held-back row, by its own weight" (
  seed: Int,
) {
  (training, rows) = (averages(seed, 100), averages(seed +% 1, 50))
  for given in [training, Rows(training.values)] {
    model = fit_all(given.summary())
    (errors, rmse) = (prediction_errors(model, rows.values), plain_rmse(model, rows))
    unexplained = (rmse / plain.spread(plain.column(rows.values, 0), rows.weights)).powi(2)

    validation = model.validate(rows.summary(17, :by_turns))
    expect validation.rows == 50 and validation.rmse.is_near(rmse, 1e-12)
    expect validation.mean_error.is_near(plain.mean(errors, rows.weights), 1e-12)
    expect validation.r_squared is some(share) and share.is_near(1.0 - unexplained, 1e-12)
  }
}

test "equal weights give the tolerances of no weights" {
  values = averages(1, 50).values
  expected = fit_all(Rows(values).summary())
  weights = List.filled(50, each(1e-9, 0.3, 1e9))
  model = fit_all(Rows { values, weights }.summary())
  for at, term in all_terms(model) {
    tolerance = all_terms(expected)[at].tolerance
    expect term.tolerance.is_near(tolerance, 1e-9 * tolerance)
  }
}

test "heavy rows don't stand for more rows, nor light ones for fewer" {
  values: List<List<F64>> = [[1.0, 0.0], [3.0, 1.0], [4.0, 2.0]]
  expect fit_all(Rows { values: values[..2], weights: [1e9, 1e9] }.summary()) fails :too_few_rows(3)
  expect fit_all(Rows { values, weights: [1e-9, 1e-9, 1e-9] }.summary()).terms.size == 1
}

// Two rows are `gap` either side of the heavy one, so the spread is gap × √(2 × light / heavy).
fn around_heavy_row(level: F64, gap: F64) -> Summary {
  values: List<List<F64>> = [[0.0, level], [1.0, level + gap], [3.0, level - gap]]
  Rows { values, weights: [1e9, 1e-9, 1e-9] }.summary()
}

test "the bars for a constant and for too little variation go by weight" {
  (slack, is_under) = each((0.99, true), (1.01, false))
  gap = slack * 1e9 / 2.0.sqrt()
  near_one = around_heavy_row(1.0, 5e-16 * gap)
  expect fit_all(near_one).left_out.any(column => column.reason is :constant) == is_under

  tiny = around_heavy_row(0.0, 1e-140 * gap)
  if is_under {
    expect fit_all(tiny) fails :too_small("a")
  } else {
    expect fit_all(tiny).terms.size == 1
  }
}
