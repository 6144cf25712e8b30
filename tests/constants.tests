// Columns that are constant, or vary only in their last bits.

import random
import runfit { Options, fit }
import ./figures { shows }
import ./models { chosen, fit_all, reasons }
import ./plain
import ./samples { draw }
import ./store_days { between, days, price, promo, with_columns }
import ./summaries { summarize }
import ./trips { fit_fare }

test "a candidate is constant just when its rows say so, and then repeats nothing" (
  seed: Int,
  size: u8,
  batch_rows: u8,
) {
  var rng = random.new(seed)
  level = rng.normal() * 10.0.powi(rng.between(-100, 100))
  spread = level * 1e-15 * rng.float()

  // b is exactly a's variation, so it repeats a unless a is constant.
  rows = draw(seed, 10 + Int(size), z => {
    a = level + spread * z[1]
    [z[0] + z[1], a, a - level]
  })

  summary = summarize(rows, 1 + Int(batch_rows))
  for options in [Options { required: ["a", "b"] }, Options {}, Options { max_added: 0 }] {
    model = fit(summary, "y", options)
    if reasons(model).starts_with("a is constant") {
      expect plain.is_constant(plain.column(rows, 1), 1.000001)
      expect not model.left_out.any(column => column.reason is :repeats(_))
    } else {
      expect not plain.is_constant(plain.column(rows, 1), 0.999999)
      expect reasons(model).ends_with("b repeats a")
    }
  }
}

// With four rows, dividing by three would make the standard deviation 15% larger.
test "the bar for a constant is the one that the README states" {
  (ratio, is_constant) = each((4.99e-16, true), (5.01e-16, false))
  step = 2.0.powi(-50)
  level = each(1.0, -1.0) * step / ratio
  rows: List<List<F64>> = [
    [1.0, level + step],
    [2.0, level - step],
    [4.0, level + step],
    [8.0, level - step],
  ]

  model = fit(summarize(rows), "y", Options { required: ["a"] })
  expect reasons(model) == if is_constant { "a is constant" } else { "" }
}

// y is 1 + a × 2⁻⁵², and b is a copy of it.
fn last_bit_rows() -> List<List<F64>> {
  List.filled_by(100, at => {
    y = 1.0 + F64(at % 2) * F64.epsilon()
    [y, F64(at % 2), y]
  })
}

test "a target's last bits are still fitted, and kept in the sums" {
  summary = summarize(last_bit_rows(), each(1, 7, 100))
  squares = 25.0 * F64.epsilon().powi(2)
  expect summary.cross_product("b", "b") is some(sum) and sum.is_near(squares, 1e-13 * squares)

  model = fit(summary, "y")
  expect reasons(model) == "b is constant" and model.r_squared is some(share) and share > 0.999
  expect model.term("a") is some(term) and term.coefficient.is_near(F64.epsilon(), term.tolerance)
}

test "a held-back predictor's last bits still count" {
  // The model is y = 2⁵² × (b − 1), so it only predicts a from those bits.
  training: List<List<F64>> =
    last_bit_rows().map(row => [0.0, 64.0 * row[1], 1.0 + 64.0 * (row[2] - 1.0)])
  model = fit(summarize(training), "a", Options { candidates: ["b"] })
  expect model.terms.size == 1 and model.validate(summarize(last_bit_rows())).rmse < 1e-6
}

test "a column whose last bits vary by under 1e-140 is still refused" {
  rows: List<List<F64>> = last_bit_rows().map(row => [row[1], 2.0.powi(-430) * row[0]])
  expect fit(summarize(rows), "y") fails :too_small("a")
}

test "a constant target has no error and no mark, and can be validated on days that vary" {
  summary = with_columns(["spend", "price", "promo"], days(0, 1000), day => {
    [40.0, price(day), promo(day)]
  })

  model = fit(summary, "spend")
  expect model.intercept.coefficient == 40.0 and model.r_squared is none
  expect model.residual_error == 0.0 and not model.error_is_bound
  expect reasons(model) == "price explains too little; promo explains too little"

  validation = model.validate(between(1000, 1100))
  expect shows(validation.rmse, "2.594080") and not validation.error_is_bound
  expect shows(validation.mean_error, "1.693402") and shows(validation.r_squared, "-0.742588")
}

test "a constant target is its own intercept" {
  model = fit_all(summarize(draw(1, 300, z => [0.1, z[0]]), 70))
  expect model.intercept.coefficient == 0.1 and model.terms[0].coefficient == 0.0
  expect model.residual_error == 0.0 and model.r_squared is none
}

test "a total that's 1 but for its last bits is constant" {
  total: Text = each("total", "total_50", "negated_total")
  model = fit_fare(["miles", total])
  expect chosen(model) == "miles" and reasons(model) == "{total} is constant"
  expect model.intercept.coefficient.is_near(1.9582598263, 5e-11)
  expect model.terms[0].coefficient.is_near(3.7084383381, 5e-11)
}

test "a total that varies by one more bit is a term" {
  expect chosen(fit_fare(["miles", "total_49"])) == "miles total_49"
}
