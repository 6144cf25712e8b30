// An error is within 1% of the plain one, or else it's marked and no less.

import math
import random
import runfit { Options, Summary, fit }
import ./figures { shows }
import ./models { fit_all, plain_fit, plain_rmse, reasons }
import ./samples { draw, of_signs, scale, sign }
import ./store_days { between, by_customers, days, price, promo, with_columns }
import ./summaries { Rows, remainder, summarize, tabulate, thirty_worn_predictors, withdrawing }

fn expect_honest(error: F64, is_bound: Bool, plain_error: F64) {
  if is_bound {
    expect error >= plain_error
  } else {
    expect error.is_near(plain_error, 0.01 * plain_error)
  }
}

test "an arrival's error is too small beside a year of departures, and is marked" {
  summary = tabulate(["y", "departure", "rain"], 1024, i => {
    (departure, rain) = (1.8e9 + 30_000.0 * F64(i), sign(i, 1))
    [departure + 600.0 + 0.3 * rain + sign(i, 1023) / 100.0, departure, rain]
  })

  model = fit(summary, "y")
  expect model.error_is_bound and model.residual_error >= 0.010014
  expect reasons(model) == "rain may be hidden by rounding"
  expect "{model}".contains(
    "\nrounding: the error is at most about {model.residual_error.to_fixed(2)}"
  )
  expect model.validate(summary).error_is_bound
}

test "a perfect fit prints that it's marked, and is still marked if its search runs out of room" {
  summary = exact_days(0, 1000, 1000)
  expect "{fit(summary, "spend")}" == """
    spend        coefficient  standard error
    (intercept)           60         3.72e-7
    price                 -2         4.01e-8
    rounding: the error is at most about 0.000001, and the standard errors are upper bounds too
    left out: promo may be hidden by rounding
    """

  limited = fit(summary, "spend", Options { max_added: 1 })
  expect limited.error_is_bound and "{limited}".ends_with("\nleft out: promo had no room")
}

test "a perfect fit is still accepted after a take-out, and is marked" {
  var summary = exact_days(0, 1000)
  summary.take_out(exact_days(0, 100))

  model = fit(summary, "spend")
  expect model.error_is_bound and reasons(model) == "promo may be hidden by rounding"
  expect shows(model.intercept.coefficient, "60.00000")
  expect shows(model.term("price")?.coefficient, "-2.000000")
}

fn exact_row(day: Int) -> List<F64> { [60.0 - 2.0 * price(day), price(day), promo(day)] }

fn exact_days(from: Int, to: Int, batch_rows: Size = 1) -> Summary {
  with_columns(["spend", "price", "promo"], days(from, to), exact_row, batch_rows)
}

test "an ordinary error isn't marked" {
  model = fit(by_customers(), "spend")
  expect shows(model.residual_error, "0.969518") and not model.error_is_bound
  expect not "{model}".contains("rounding")
}

test "thirty predictors keep an r_squared of 0 or more after a wild row is withdrawn" {
  model = fit_all(thirty_worn_predictors())
  expect model.terms.size == 30 and model.r_squared is some(share) and share >= 0.0
  expect_honest(model.residual_error, model.error_is_bound, 1.015489)
}

test "a validation is marked after a wild value is withdrawn from the held-back days" {
  model = fit(by_customers(), "spend")
  validation = model.validate(withdrawing(between(1000, 1100), [5e7, 8.0, 0.0]))
  expect validation.error_is_bound and validation.rmse >= 0.981099
}

// The noise may be far below what sums resolve, and b may nearly repeat a. c is no use.
fn hard_rows(seed: Int, shape: Int) -> Rows {
  var rng = random.new(shape)
  (noise, gap) = (scale(edit rng, -9.0, 0.0), scale(edit rng, -4.0, 0.0))
  (slope, offset) = (rng.normal(), scale(edit rng, -1.0, 3.0))
  var rows = Rows(draw(seed, 10 + rng.below(100), z => {
    [z[1] + slope * z[2] + noise * z[0], offset + z[1], z[1] + gap * z[2], z[3]]
  }))

  if rng.chance(0.5) {
    for edit weight in rows.weights { weight = scale(edit rng, -5.0, -3.0) }
  }

  rows
}

// Mostly a row comes and goes, which may be wild in any column, or far heavier than the rest.
fn worn(rows: Rows, seed: Int) -> Summary {
  var rng = random.new(seed), wild = copy rows.values[0]
  if rng.chance(0.3) { return rows.summary(1 + rng.below(100)) }
  for edit value in wild {
    if rng.chance(0.5) { value += scale(edit rng, -3.0, 6.0) }
  }

  weight = if rng.chance(0.3) { scale(edit rng, 0.0, 9.0) } else { rows.weights[0] }
  remainder(rows, Rows { values: [wild], weights: [weight] }, 1 + rng.below(100))
}

test "a model's error is the plain one or is marked, whatever its rows and their history" (
  seed: Int,
  history: Int,
) {
  rows = hard_rows(seed, ~seed)
  options = each(Options {}, Options { required: ["a", "b"] })
  model = fit(worn(rows, history), "y", options) catch :lost_to_rounding(_) { return }

  expected = plain_fit(model, rows)
  average_weight = math.exact_sum(rows.weights) / F64(model.rows)
  error = (expected.squared_error / F64(expected.spare_rows) / average_weight).sqrt()
  expect_honest(model.residual_error, model.error_is_bound, error)
  expect model.r_squared is some(share) and 0.0 <= share <= 1.0

  for column in model.left_out {
    expect "{column}"
      != if model.error_is_bound {
        "{column.name} explains too little"
      } else {
        "{column.name} may be hidden by rounding"
      }
  }
}

test "so is a validation's, however far the held-back rows are from the training rows" (
  seed: Int,
  history: Int,
) {
  model = fit(hard_rows(seed, ~seed).summary(), "y", Options { required: ["a", "b"] })
  var rows = hard_rows(seed ^ 1, ~seed)
  miss = each(0.0, 1e-6, 1.0)
  for edit row in rows.values { row[0] += miss }

  validation = model.validate(worn(rows, history)) catch :lost_to_rounding(_) { return }
  expect_honest(validation.rmse, validation.error_is_bound, plain_rmse(model, rows))
}

// y is a and an error, so 1 + Σ|b| is 2. Marking every error would pass the tests above.
test "an error is marked just where the README says, and is then little more than the plain one" {
  (ratio, floor) = (each(0.0, 0.99, 1.01), 2.0 * 1e-13.sqrt())
  noise = ratio * 7.125 * floor
  summary = summarize(of_signs((u, v, _) => [u + noise * v, u]))
  model = fit(summary, "y")
  validation = model.validate(summary)
  expect model.error_is_bound == (ratio < 1.0) and validation.error_is_bound == (ratio < 1.0)

  expected = if ratio < 1.0 { noise.hypot(floor) } else { noise }
  expect validation.rmse.is_near(expected, 1e-3 * expected)
  expect (model.residual_error * 0.75.sqrt()).is_near(expected, 1e-3 * expected)
}

// The slope is only nearly a third, and multiplying by it rounds away what that misses by.
test "a miss that's lost in the rounding of a far prediction is marked" {
  model = fit(summarize(of_signs((u, _, _) => [u, 3.0 * u])), "y")
  far = 2.0.powi(60)
  miss = model.terms[0].coefficient.mul_add(3.0 * far, -far).abs()
  validation = model.validate(summarize([[far, 3.0 * far]]))
  expect miss > 0.0
  expect_honest(validation.rmse, validation.error_is_bound, miss)
}

// The slope may be so steep that even a tiny predictor moves the predictions.
test "a held-back predictor of any size gives the plain error, or a marked one" (seed: Int) {
  var rng = random.new(seed)
  (y_unit, a_unit) = (scale(edit rng, -139.0, 0.0), scale(edit rng, -139.0, 0.0))
  training = draw(seed, 20, z => [y_unit * (z[0] + z[1]), a_unit * z[1]])
  model = fit(summarize(training), "y", Options { required: ["a"] })

  held_unit = scale(edit rng, each(-143.0, -323.0), -139.0)
  rows = Rows(draw(~seed, 20, z => [y_unit * z[0], held_unit * z[1]]))
  summary = each(rows.summary(1 + rng.below(20)), withdrawing(rows.summary(20), [0.0, held_unit]))
  validation = model.validate(summary)
  expect_honest(validation.rmse, validation.error_is_bound, plain_rmse(model, rows))
  if model.terms[0].coefficient.abs() * 1e-140 < 1e-3 * y_unit {
    expect not validation.error_is_bound
  }
}
