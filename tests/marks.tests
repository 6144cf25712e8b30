// An error is within 1% of the plain one, or else it's marked and no less.

import runfit { Options, Summary, fit }
import ./remainders { reasons, withdrawing }
import ./samples { sign, tabulate }
import ./store_days { between, by_customers, customers, days, price, promo, shows }

fn expect_honest(error: F64, is_bound: Bool, plain_error: F64) {
  if is_bound {
    expect error >= plain_error
  } else {
    expect error.is_near(plain_error, 0.01 * plain_error)
  }
}

test "an arrival's error is too small beside a year of departures, and is marked" {
  summary = tabulate(["y", "departure", "rain"], 1024, i => {
    (departure, rain) = (1.8e9 + 30_000.0 * F64(i), sign(i, 1))
    [departure + 600.0 + 0.3 * rain + sign(i, 1023) / 100.0, departure, rain]
  })

  model = fit(summary, "y")
  expect model.error_is_bound and model.residual_error >= 0.010014
  expect reasons(model) == "rain may be hidden by rounding"
  expect "{model}".contains("\nrounding: the error is at most {model.residual_error.to_fixed(2)}")
  expect model.validate(summary).error_is_bound
}

test "a perfect fit is still accepted after a take-out, and is marked" {
  var summary = exact_days(0, 1000)
  summary.take_out(exact_days(0, 100))

  model = fit(summary, "spend")
  expect model.error_is_bound and reasons(model) == "promo may be hidden by rounding"
  expect shows(model.intercept.coefficient, "60.00000")
  expect shows(model.term("price")?.coefficient, "-2.000000")
}

fn exact_days(from: Int, to: Int) -> Summary {
  var summary = Summary.new(["spend", "price", "promo"])
  for day in from..to {
    summary.add_weighted([60.0 - 2.0 * price(day), price(day), promo(day)], [customers(day)])
  }

  summary
}

test "an ordinary error isn't marked" {
  model = fit(by_customers(), "spend")
  expect shows(model.residual_error, "0.969518") and not model.error_is_bound
  expect not "{model}".contains("rounding")
}

test "thirty predictors keep an r_squared of 0 or more after a wild row is withdrawn" {
  labels = List.filled_by(30, at => "x{at + 1}")
  summary = tabulate(["y"] + labels, 1024, i => {
    signs = List.filled_by(30, at => sign(i, at + 1))
    [signs.sum() + sign(i, 1023)] + signs
  })

  model = fit(withdrawing(summary, List.filled(31, 9_999_999.0)), "y", Options { required: labels })
  expect model.terms.size == 30 and model.r_squared is some(share) and share >= 0.0
  expect_honest(model.residual_error, model.error_is_bound, 1.015489)
}

test "a validation is marked after a wild value is withdrawn from the held-back days" {
  model = fit(by_customers(), "spend")
  validation = model.validate(withdrawing(between(1000, 1100), [5e7, 8.0, 0.0]))
  expect validation.error_is_bound and validation.rmse >= 0.981099
}
