// Summaries that rows were taken out of, against worked cases and plain fits of what remains.

import random
import runfit { Options, Summary, fit }
import ./figures { expect_figures, shows }
import ./models {
  all_terms, chosen, coefficients, expect_plain_coefficients, expect_plain_standard_errors, fit_all,
  plain_fit, predictors, reasons,
}
import ./plain
import ./samples { draw, of_signs, position, scale }
import ./store_days { between, by_customers, customers, days, unweighted, values_of, weighted }
import ./summaries { Rows, expect_same_sums, read_back, remainder, summarize }

test "taking out a used row and a skipped one leaves the sums worked out by hand" {
  var summary = Summary.new(["y", "x"]), other = Summary.new(["y", "x"])
  summary.add([1.0, 0.0, 6.0, 5.0, 3.0, 1.0, F64.nan(), 1.0, 4.0, 2.0, 2.0, F64.nan(), 8.0, 3.0])
  other.add([6.0, 5.0, F64.nan(), 1.0])
  summary.take_out(other)
  expect summary.rows() == 4 and summary.skipped == 1 and summary.total_weight() == 4.0
  expect shows(summary.mean("y"), "4.000000") and shows(summary.mean("x"), "1.500000")
  expect shows(summary.cross_product("y", "y"), "26.00000")
  expect shows(summary.cross_product("y", "x"), "11.00000")
  expect shows(summary.cross_product("x", "x"), "5.000000")

  model = fit(summary, "y")
  expect_figures(coefficients(model), ["0.7000000", "2.200000"])
  expect shows(model.term("x")?.standard_error, "0.4242641")
}

fn expect_model_from_day_100(summary: Summary) {
  expect summary.rows() == 900 and summary.total_weight() == 61_380.0

  model = fit(summary, "spend")
  expect chosen(model) == "price promo"
  expect_figures(coefficients(model), ["59.907083", "-1.9901972", "0.5177878"])
  expect shows(model.residual_error, "0.968914")
}

test "days can be taken out of the batch that they came in" {
  var summary = by_customers()
  summary.take_out(between(0, 100))
  expect_model_from_day_100(summary)
}

test "a window slides by merging the newest days and taking out the oldest" {
  hundreds = List.filled_by(16, at => between(100 * at, 100 * at + 100))
  var window = unweighted([])
  for hundred in hundreds[..10] { window.merge(hundred) }
  for oldest in 0..5 {
    window.merge(hundreds[oldest + 10])
    window.take_out(hundreds[oldest])
  }

  expect window.rows() == 1000 and window.total_weight() == 68_200.0

  model = fit(window, "spend")
  expect_figures(coefficients(model), ["60.045950", "-2.0046643", "0.4853045"])
  expect shows(model.validate(hundreds[15]).rmse, "0.960305")
}

test "days that were merged twice come out once, between saves" {
  var doubled = by_customers()
  doubled.merge(between(300, 400))

  var summary = read_back(doubled)
  summary.take_out(read_back(between(300, 400)))
  mended = read_back(summary)
  expect mended.rows() == 1000 and mended.total_weight() == 68_200.0
  expect_figures(coefficients(fit(mended, "spend")), ["59.981669", "-1.9988284", "0.5207972"])
}

test "a summary without weights comes out of one with them" {
  var summary = by_customers()
  summary.take_out(unweighted(days(0, 1000).filter(day => day % 5 == 0)))
  expect summary.rows() == 800 and summary.total_weight() == 68_000.0
  expect_figures(coefficients(fit(summary, "spend")), ["59.979882", "-1.9986662", "0.5221762"])
}

const missing_price = [40.0, F64.nan(), 0.0]

test "taking out no used row changes no sum, and taking out them all starts afresh" {
  var summary = by_customers(), one_skipped = unweighted([])
  summary.add(missing_price.repeat(3))
  one_skipped.add(missing_price)

  before = copy summary
  summary.take_out(unweighted([]))
  expect summary == before

  summary.take_out(one_skipped)
  expect summary.rows() == 1000 and summary.skipped == 2
  expect_same_sums(summary, before)

  summary.take_out(by_customers())
  expect summary.rows() == 0 and summary.skipped == 2
  expect summary.total_weight() == 0.0 and summary.mean("spend") is none
  expect_same_sums(summary, unweighted([]))

  summary.add_weighted(values_of(days(100, 1000)), days(100, 1000).map(customers))
  expect_model_from_day_100(summary)
}

test "a take-out is refused for its columns, its rows or its weight, and changes nothing" {
  var summary = by_customers(), with_skipped = between(0, 1)
  with_skipped.add(missing_price)
  expect summary.take_out(Summary.new(["price", "spend", "promo"])) fails :different_columns
  expect summary.take_out(between(0, 1001)) fails :more_used_rows
  expect summary.take_out(with_skipped) fails :more_skipped_rows
  expect summary.take_out(weighted([0], _ => 100_000.0)) fails :no_weight_left
  expect summary.take_out(weighted([0], _ => 68_200.0)) fails :no_weight_left
  expect summary == by_customers()
}

fn heavy_days(count: Int) -> Summary { weighted(days(0, count), _ => 100_000.0) }

fn with_skipped_row(take summary: Summary) -> Summary {
  summary.add(missing_price)
  summary
}

test "a take-out with several faults is refused for the first, and one of every row isn't" {
  var summary = by_customers(), swapped = Summary.new(["price", "spend", "promo"])
  swapped.add_weighted(values_of(days(0, 1001)), List.filled(1001, 100_000.0))
  expect summary.take_out(with_skipped_row(swapped)) fails :different_columns
  expect summary.take_out(with_skipped_row(heavy_days(1001))) fails :more_used_rows
  expect summary.take_out(with_skipped_row(heavy_days(10))) fails :more_skipped_rows
  expect summary.take_out(heavy_days(10)) fails :no_weight_left
  expect summary.total_weight() == 68_200.0

  summary.take_out(heavy_days(1000))
  expect summary.rows() == 0 and summary.total_weight() == 0.0
}

// In each column, the withdrawn rows may be up to 10^digits times as far out, or as spread out, and
// they may be that much heavier.
fn kept_and_withdrawn(seed: Int, digits: F64) -> (Rows, Rows) {
  var rng = random.new(seed), units = List<(F64, F64)>(), changes = List<(F64, F64)>()
  width = 2 + rng.below(4)
  for _ in 0..width {
    units.push((scale(edit rng, -60.0, 60.0), scale(edit rng, -1.0, 10.0)))
    (shift, stretch) = (scale(edit rng, 0.0, digits), scale(edit rng, 0.0, digits))
    changes.push((shift * F64(rng.below(2)), stretch * F64(rng.below(2))))
  }

  var kept = Rows(draw(seed, 30 + rng.below(100), z => {
    List.filled_by(width, at => units[at].0 * (units[at].1 + z[at] + z[11]))
  }))

  var withdrawn = Rows(draw(~seed, 1 + rng.below(200), z => {
    List.filled_by(width, at => units[at].0 * (units[at].1 + changes[at].0 + changes[at].1 * z[at]))
  }))

  if rng.chance(0.7) {
    heavier = scale(edit rng, 0.0, digits)
    for edit weight in kept.weights { weight = scale(edit rng, -8.9, -7.0) }
    for edit weight in withdrawn.weights { weight = heavier * scale(edit rng, -8.9, -7.1) }
  }

  (kept, withdrawn)
}

test "what remains has the plain fit's predictors, coefficients and errors" (
  seed: Int,
  batch_rows: u8,
) {
  (kept, withdrawn) = kept_and_withdrawn(seed, 1.5)
  summary = remainder(kept, withdrawn, 1 + Int(batch_rows))
  model = fit(summary, "y")
  expect predictors(model) == plain.select(kept.values, 0, kept.weights)

  expect_plain_coefficients(model, kept)
  expect_plain_standard_errors(model, kept, 1e-7)

  expected = plain_fit(model, kept)
  squares = plain.length(plain.deviations(plain.column(kept.values, 0), kept.weights)).powi(2)
  for share in [model.r_squared, model.validate(summary).r_squared] {
    expect share is some(explained)
      and explained.is_near(1.0 - expected.squared_error / squares, 1e-7)
  }
}

test "coefficients are within their tolerance when what was taken out dwarfs what remains" (
  seed: Int,
  batch_rows: u8,
) {
  (kept, withdrawn) = kept_and_withdrawn(seed, 3.5)
  expect_plain_coefficients(fit_all(remainder(kept, withdrawn, 1 + Int(batch_rows))), kept)
}

// The root of the squares of all the rows' distances from the kept ones' mean, over theirs alone.
fn dwarfing(kept: Rows, withdrawn: Rows, column: Int) -> F64 {
  mean = plain.mean(plain.column(kept.values, column), kept.weights)
  distances = plain.column(withdrawn.values, column).map(value => value - mean)
  own = plain.length(plain.deviations(plain.column(kept.values, column), kept.weights))
  plain.length(plain.scaled(distances, withdrawn.weights)).hypot(own) / own
}

test "beyond that, they're still within it, or else the fit is refused for a column that's lost" (
  seed: Int,
  batch_rows: u8,
) {
  (kept, withdrawn) = kept_and_withdrawn(seed, 10.0)
  summary = remainder(kept, withdrawn, 1 + Int(batch_rows))
  model = fit_all(summary) catch problem {
    :lost_to_rounding(name) = problem else panic("it was refused because {problem}")
    expect dwarfing(kept, withdrawn, position(name)) > 4e5
      or withdrawn.weights.sum() > 4e11 * kept.weights.sum()
    return
  }

  expect_plain_coefficients(model, kept)
}

test "taking out rows that were never put in can't crash a fit or a validation" (
  seed: Int,
  other_seed: Int,
) {
  (kept, withdrawn) = kept_and_withdrawn(seed, 10.0)
  var rng = random.new(other_seed), stranger = copy withdrawn
  for edit row in stranger.values {
    for edit value in row { value *= 1.0 + rng.normal() * scale(edit rng, -16.0, 3.0) }
  }

  var summary = kept.summary()
  summary.merge(withdrawn.summary())
  summary.take_out(stranger.summary()) catch :no_weight_left { return }
  expect summary.rows() == kept.values.size
  _ = fit_all(summary).validate(summary) catch _ { return }
}

// Each day has three rows, and a is their time.
fn rows_of_day(number: Int) -> Rows {
  values = draw(number, 3, z => {
    [F64(number) / 9.0 + z[2] + z[0], 1.8e9 + 86_400.0 * (F64(number) + z[1] / 9.0), z[2]]
  })

  Rows { values, weights: [0.1, 1.0 + F64(number % 7) / 3.0, 30.0] }
}

test "a window that has slid for ten years still has the plain fit" {
  var window = rows_of_day(0).summary(3), kept = Rows { values: [], weights: [] }
  for number in 1..3650 {
    window.merge(rows_of_day(number).summary(3))
    if number >= 365 { window.take_out(rows_of_day(number - 365).summary(2)) }
    if number >= 3650 - 365 {
      kept.values.append(rows_of_day(number).values)
      kept.weights.append(rows_of_day(number).weights)
    }
  }

  model = fit(window, "y")
  expect model.rows == 3 * 365 and model.terms.size == 2
  expect_plain_coefficients(model, kept)
  for term in all_terms(model) { expect term.tolerance < 1e-4 * term.standard_error }
}

// y is 2 a and an error. Each has a mean of 0, and so has the row that comes and goes.
test "the tolerances after a take-out are the ones that the README states" {
  kept = Rows(of_signs((u, v, _) => [2.0 * u + v, u]))
  model = fit_all(remainder(kept, Rows([[300.0, 0.0], [-300.0, 0.0]])))

  // Only y is worn. Its squares are 40, and 180,000 were taken out.
  (wear, target_sd) = ((1.0 + 2.0 * 180_000.0 / 40.0).sqrt(), 5.0.sqrt())
  stated = 1e-13 * (wear + 2.0 / target_sd) * target_sd
  expect model.terms[0].tolerance.is_near(stated, 1e-9 * stated)

  of_intercept = 1e-13 * (wear * target_sd + 2.0) * (1.0 + 2.0 * 2.0 / 8.0).sqrt()
  expect model.intercept.tolerance.is_near(of_intercept, 1e-9 * of_intercept)
}

test "a lone row that remains can be validated on, however near zero its values are" {
  values = of_signs((u, v, _) => [2.0 * u + v, u])
  model = fit_all(summarize(values))
  validation = model.validate(remainder(Rows([[3e-6, 1e-6]]), Rows(values)))
  expect validation.rmse.is_near(1e-6, 1e-14) and validation.r_squared is none
}

test "a column that's left varying by under 1e-140 is refused, as in any summary" {
  kept = Rows(of_signs((u, v, _) => [u, 1e-141 * v]))
  expect fit_all(remainder(kept, Rows([[0.0, 1e-138]]))) fails :too_small("a")
}

test "a wide table's sums come apart too, and its repeat is named" {
  width = 140
  var rng = random.new(1), rows = List<List<F64>>()
  for number in 0..500 {
    var row = List<F64>()
    for at in 0..width {
      row.push(if at % 4 == 3 { F64(rng.below(2)) } else { rng.normal() })
    }

    if number >= 200 { row[139] = row[1] - row[12] + row[19] }
    rows.push(row)
  }

  var summary = Rows(rows).summary()
  summary.take_out(Rows(rows[..200]).summary())

  required = summary.columns[1..20] + ["x138"]
  model = fit(summary, "y", Options { required, candidates: ["x139"] })
  expect reasons(model) == "x139 repeats a, x12, x19"
  expect chosen(model) == required.join(" ")
  expect_plain_coefficients(model, Rows(rows[200..]))
}

test "the largest and smallest values and weights come out without overflow" {
  (unit, weight) = (each(1e139, 1e-138), each(1e9, 1e-9))
  values = of_signs((u, v, _) => [unit * (2.0 * u + v), unit * u])
  kept = Rows { values, weights: List.filled(8, weight) }
  var part = kept.summary(8)
  for _ in 0..58 { part.merge(copy part) }

  var summary = copy part
  for _ in 0..100 {
    summary.merge(part)
    summary.take_out(part)
  }

  expect fit_all(summary).terms[0].tolerance < 1e-10
  expect_plain_coefficients(fit_all(summary), kept)
}
