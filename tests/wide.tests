// Tables with enough columns to fill many vectors.

import random
import runfit { Options, fit }
import ./models { expect_plain_coefficients, expect_plain_standard_errors, predictors }
import ./plain
import ./summaries { Rows }

// y depends on the first few other columns, every fourth is an indicator, and the last is a repeat.
fn wide_rows(seed: Int, count: Size, width: Size) -> List<List<F64>> {
  var rng = random.new(seed), rows = List<List<F64>>()
  for number in 0..count {
    factor = rng.normal()
    var row: List<F64> = [rng.normal(), 1.8e9 + F64(number)]
    for at in 2..width - 1 {
      row.push(if at % 4 == 0 { F64(Int(rng.chance(0.3))) } else { 50.0 + factor + rng.normal() })
      if at < 14 { row[0] += row[at] }
    }

    row.push(row[2] - 3.0 * row[4])
    if rng.chance(0.05) { row[rng.below(width)] = F64.nan() }
    rows.push(row)
  }

  rows
}

test "seventy predictors give the plain fit, and a repeat of two of them is named" {
  set_time_limit(120s)
  rows = wide_rows(1, 200, 135)
  summary = Rows(rows).summary(100)
  model = fit(summary, "y", Options { required: summary.columns[1..=70], max_added: 0 })
  expect model.terms.size == 70 and "{model.left_out[63]}" == "x134 repeats b, d"

  expect_plain_coefficients(model, Rows(rows))
  expect_plain_standard_errors(model, Rows(rows), 1e-11)
}

test "a long search makes the choices of plain forward selection" {
  rows = wide_rows(each(1..=3), 200, 19).map(row => copy row[..18])
  model = fit(Rows(rows).summary(100), "y")
  expect model.terms.size > 8
  expect predictors(model) == plain.select(plain.complete(rows), 0)
}
