// The cases on weights and take-outs that were worked out for a store's days.

import runfit { Model, Options, Summary, fit }
import ./figures { expect_figures, shows }
import ./models { chosen, coefficients, reasons, standard_errors }
import ./store_days {
  between, by_customers, customers, days, price, spend, unweighted, values, weighted, with_columns,
}
import ./summaries { read_back }

fn expect_model_by_customers(summary: Summary) {
  model = fit(summary, "spend")
  expect model.rows == 1000 and chosen(model) == "price promo"
  expect_figures(coefficients(model), ["59.98166884", "-1.998828359", "0.520797231"])
  expect_figures(standard_errors(model), ["0.3610244", "0.03881975", "0.06496906"])
  expect shows(model.residual_error, "0.9695183") and shows(model.r_squared, "0.7310845")
}

test "four weighted rows give the sums and the line worked out by hand" {
  var summary = Summary.new(["y", "x"])
  expect summary.total_weight() == 0.0

  summary.add_weighted([1.0, 0.0, 3.0, 1.0, 4.0, 2.0, 8.0, 3.0], [1.0, 2.0, 3.0, 2.0])
  expect summary.rows() == 4 and summary.total_weight() == 8.0
  expect summary.mean("y") == 4.375 and summary.mean("x") == 1.75
  expect summary.cross_product("y", "y") == 41.875
  expect summary.cross_product("y", "x") == 16.75 and summary.cross_product("x", "x") == 7.5

  model = fit(summary, "y")
  expect_figures(coefficients(model), ["0.46666667", "2.2333333"])
  expect_figures(standard_errors(model), ["1.0913804", "0.54569018"])
  expect shows(model.residual_error, "1.0567245") and shows(model.r_squared, "0.89333333")
}

test "the promotion is only found when days are weighted by their customers" {
  expect by_customers().rows() == 1000 and by_customers().total_weight() == 68_200.0
  expect_model_by_customers(by_customers())
  expect reasons(fit(unweighted(days(0, 1000)), "spend")) == "promo explains too little"
}

test "saved summaries with and without weights merge in either direction" {
  quiet = read_back(unweighted(days(0, 1000).filter(day => day % 5 == 0)))
  busy = read_back(weighted(days(0, 1000).filter(day => day % 5 != 0), customers))
  (first, second) = each((quiet, busy), (busy, quiet))
  var total = copy first
  total.merge(second)
  expect total.rows() == 1000 and total.skipped == 0 and total.total_weight() == 68_200.0
  expect_model_by_customers(total)
}

test "the weights' unit doesn't change the model" {
  expect_model_by_customers(weighted(days(0, 1000), day => customers(day) / 2.0.powi(20)))
}

test "rows that are skipped for a weight or a missing value change no bit" {
  var summary = by_customers()
  summary.add_weighted(
    [F64.infinity(), 9.0, 0.0, 40.0, 9.0, 0.0, 40.0, F64.nan(), 0.0, 40.0, 9.0, 1.0],
    [0.0, F64.nan(), -1.0, -0.0],
  )

  expect summary.rows() == 1000 and summary.skipped == 4

  expect_same_sums(summary, by_customers())
}

fn expect_same_sums(summary: Summary, before: Summary) {
  expect summary.total_weight() == before.total_weight()
  for a in summary.columns {
    expect summary.mean(a) == before.mean(a)
    for b in summary.columns {
      expect summary.cross_product(a, b) == before.cross_product(a, b)
    }
  }
}

test "a batch is refused for its first bad weight, or for the number of its weights" {
  var summary = by_customers()
  batch = values([0, 1, 2])
  for weight in [-1.0, F64.infinity(), 2e9, 1e-10] {
    expect summary.add_weighted(batch, [1.0, weight, -2.0]) fails :bad_weight(1)
  }

  for count in [0, 2, 4] {
    expect summary.add_weighted(batch, List.filled(count, 1.0)) fails :wrong_number_of_weights
  }

  expect summary == by_customers()
  summary.add_weighted(batch, [1e-9, 1.0, 1e9])
  expect summary.rows() == 1003
}

test "held-back days count by their own weights" {
  model = fit(by_customers(), "spend")
  (held_back, rmse, mean_error, r_squared) = each(
    (weighted(days(1000, 1100), customers), "0.9810988", "-0.02007274", "0.7507395"),
    (unweighted(days(1000, 1100)), "4.149455", "0.09061575", "0.1040282"),
  )

  validation = model.validate(held_back)
  expect validation.rows == 100 and shows(validation.r_squared, r_squared)
  expect shows(validation.rmse, rmse) and shows(validation.mean_error, mean_error)
}

test "one day that outweighs the rest leaves them the slopes, however they're batched" {
  summary = weighted(days(0, 1000), day => if day == 501 { 1e9 } else { 1e-9 }, each(1000, 7, 1))
  model = fit(summary, "spend", Options { required: ["price", "promo"] })
  expect_figures(coefficients(model), ["57.59703373", "-1.738037171", "2.414319395"])
}

// The shelf price is only different on days with one customer, which have this weight.
fn fit_shelf(quiet_weight: F64) -> Model {
  var summary = Summary.new(["spend", "price", "shelf"])
  for day in 0..1000 {
    (extra, weight) = if day % 5 == 0 { (1.0, quiet_weight) } else { (0.0, customers(day)) }
    summary.add_weighted([spend(day), price(day), price(day) + extra], [weight])
  }

  fit(summary, "spend", Options { required: ["price", "shelf"] })
}

test "a column that only differs in very light rows is a repeat" {
  expect fit_shelf(1.0).terms.size == 2
  expect reasons(fit_shelf(1e-9)) == "shelf repeats price"
  expect_figures(coefficients(fit_shelf(1e-9)), ["60.13672253", "-1.996724627"])
}

test "taking out a used row and a skipped one leaves the sums worked out by hand" {
  var summary = Summary.new(["y", "x"]), other = Summary.new(["y", "x"])
  summary.add([1.0, 0.0, 6.0, 5.0, 3.0, 1.0, F64.nan(), 1.0, 4.0, 2.0, 2.0, F64.nan(), 8.0, 3.0])
  other.add([6.0, 5.0, F64.nan(), 1.0])
  summary.take_out(other)
  expect summary.rows() == 4 and summary.skipped == 1 and summary.total_weight() == 4.0
  expect shows(summary.mean("y"), "4.000000") and shows(summary.mean("x"), "1.500000")
  expect shows(summary.cross_product("y", "y"), "26.00000")
  expect shows(summary.cross_product("y", "x"), "11.00000")
  expect shows(summary.cross_product("x", "x"), "5.000000")

  model = fit(summary, "y")
  expect_figures(coefficients(model), ["0.7000000", "2.200000"])
  expect shows(model.term("x")?.standard_error, "0.4242641")
}

fn expect_model_from_day_100(summary: Summary) {
  expect summary.rows() == 900 and summary.total_weight() == 61_380.0

  model = fit(summary, "spend")
  expect chosen(model) == "price promo"
  expect_figures(coefficients(model), ["59.907083", "-1.9901972", "0.5177878"])
  expect shows(model.residual_error, "0.968914")
}

test "days can be taken out of the batch that they came in" {
  var summary = by_customers()
  summary.take_out(between(0, 100))
  expect_model_from_day_100(summary)
}

test "a window slides by merging the newest days and taking out the oldest" {
  hundreds = List.filled_by(16, at => between(100 * at, 100 * at + 100))
  var window = unweighted([])
  for hundred in hundreds[..10] { window.merge(hundred) }
  for oldest in 0..5 {
    window.merge(hundreds[oldest + 10])
    window.take_out(hundreds[oldest])
  }

  expect window.rows() == 1000 and window.total_weight() == 68_200.0

  model = fit(window, "spend")
  expect_figures(coefficients(model), ["60.045950", "-2.0046643", "0.4853045"])
  expect shows(model.validate(hundreds[15]).rmse, "0.960305")
}

test "days that were merged twice come out once, between saves" {
  var doubled = by_customers()
  doubled.merge(between(300, 400))

  var summary = read_back(doubled)
  summary.take_out(read_back(between(300, 400)))
  mended = read_back(summary)
  expect mended.rows() == 1000 and mended.total_weight() == 68_200.0
  expect_figures(coefficients(fit(mended, "spend")), ["59.981669", "-1.9988284", "0.5207972"])
}

test "a summary without weights comes out of one with them" {
  var summary = by_customers()
  summary.take_out(unweighted(days(0, 1000).filter(day => day % 5 == 0)))
  expect summary.rows() == 800 and summary.total_weight() == 68_000.0
  expect_figures(coefficients(fit(summary, "spend")), ["59.979882", "-1.9986662", "0.5221762"])
}

const missing_price = [40.0, F64.nan(), 0.0]

test "taking out no used row changes no sum, and taking out them all starts afresh" {
  var summary = by_customers(), one_skipped = unweighted([])
  summary.add(missing_price.repeat(3))
  one_skipped.add(missing_price)

  before = copy summary
  summary.take_out(unweighted([]))
  expect summary == before

  summary.take_out(one_skipped)
  expect summary.rows() == 1000 and summary.skipped == 2
  expect_same_sums(summary, before)

  summary.take_out(by_customers())
  expect summary.rows() == 0 and summary.skipped == 2
  expect summary.total_weight() == 0.0 and summary.mean("spend") is none
  expect_same_sums(summary, unweighted([]))

  summary.add_weighted(values(days(100, 1000)), days(100, 1000).map(customers))
  expect_model_from_day_100(summary)
}

test "a take-out is refused for its columns, its rows or its weight, and changes nothing" {
  var summary = by_customers(), with_skipped = between(0, 1)
  with_skipped.add(missing_price)
  expect summary.take_out(Summary.new(["price", "spend", "promo"])) fails :different_columns
  expect summary.take_out(between(0, 1001)) fails :more_used_rows
  expect summary.take_out(with_skipped) fails :more_skipped_rows
  expect summary.take_out(weighted([0], _ => 100_000.0)) fails :no_weight_left
  expect summary.take_out(weighted([0], _ => 68_200.0)) fails :no_weight_left
  expect summary == by_customers()
}

fn heavy_days(count: Int) -> Summary { weighted(days(0, count), _ => 100_000.0) }

fn with_skipped_row(take summary: Summary) -> Summary {
  summary.add(missing_price)
  summary
}

test "a take-out with several faults is refused for the first, and one of every row isn't" {
  var summary = by_customers(), swapped = Summary.new(["price", "spend", "promo"])
  swapped.add_weighted(values(days(0, 1001)), List.filled(1001, 100_000.0))
  expect summary.take_out(with_skipped_row(swapped)) fails :different_columns
  expect summary.take_out(with_skipped_row(heavy_days(1001))) fails :more_used_rows
  expect summary.take_out(with_skipped_row(heavy_days(10))) fails :more_skipped_rows
  expect summary.take_out(heavy_days(10)) fails :no_weight_left
  expect summary.total_weight() == 68_200.0

  summary.take_out(heavy_days(1000))
  expect summary.rows() == 0 and summary.total_weight() == 0.0
}

// The advertisement's effect halves each day.
fn ads_row(day: Int) -> List<F64> {
  ads = 100.0 / 2.0.powi(day)
  [spend(day) + ads, price(day), ads]
}

fn with_ads(from: Int, to: Int) -> Summary {
  with_columns(["spend", "price", "ads"], days(from, to), ads_row, each(1000, 1))
}

test "a predictor that has died away doesn't stop a validation, but still stops a fit" {
  (model, held_back) = (fit(with_ads(0, 500), "spend"), with_ads(500, 600))
  expect_figures(coefficients(model), ["60.293915", "-2.0138094", "0.9583725"])
  expect fit(held_back, "spend") fails :too_small("ads")

  validation = model.validate(held_back)
  expect shows(validation.rmse, "0.990522") and not validation.error_is_bound
}
