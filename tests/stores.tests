// A store's days, whose spend is an average over 1 to 256 customers.

import bytes
import runfit { Model, Options, Summary, fit }

fn price(day: Int) -> F64 { 8.0 + F64(day % 11) / 4.0 }

fn promo(day: Int) -> F64 { F64(Int(day % 3 == 0)) }

fn spend(day: Int) -> F64 {
  60.0 - 2.0 * price(day) + promo(day) / 2.0 + 4.0 * F64(day % 7 - 3) / 2.0.powi(day % 5)
}

fn customers(day: Int) -> F64 { 4.0.powi(day % 5) }

fn days(from: Int, to: Int) -> List<Int> { List.filled_by(to - from, at => from + at) }

fn values(some_days: [Int]) -> List<F64> {
  some_days.map(day => copy [spend(day), price(day), promo(day)][..]).flatten()
}

fn unweighted(some_days: [Int]) -> Summary {
  var summary = Summary.new(["spend", "price", "promo"])
  summary.add(values(some_days))
  summary
}

fn weighted(some_days: [Int], weight: fn(Int) -> F64, batch_rows: Size = 1000) -> Summary {
  var summary = unweighted([])
  for batch in some_days.chunks(batch_rows) {
    summary.add_weighted(values(batch), batch.map(weight))
  }

  summary
}

fn by_customers() -> Summary { weighted(days(0, 1000), customers) }

// Whether a number rounds to this figure, at the places that it shows.
fn shows(number: F64?, figure: Str) -> Bool {
  places = (figure.cut('.').1 else "").size
  number?.to_fixed(places) == figure
}

fn expect_figures(numbers: [F64], figures: [Str]) {
  expect numbers.size == figures.size
  for at, number in numbers { expect shows(number, figures[at]) }
}

fn coefficients(model: Model) -> List<F64> {
  ([model.intercept] + model.terms).map(term => term.coefficient)
}

fn standard_errors(model: Model) -> List<F64> {
  ([model.intercept] + model.terms).map(term => term.standard_error)
}

fn expect_model_by_customers(summary: Summary) {
  model = fit(summary, "spend")
  expect model.rows == 1000 and model.terms.map(term => term.name) == ["price", "promo"]
  expect_figures(coefficients(model), ["59.98166884", "-1.998828359", "0.520797231"])
  expect_figures(standard_errors(model), ["0.3610244", "0.03881975", "0.06496906"])
  expect shows(model.residual_error, "0.9695183") and shows(model.r_squared, "0.7310845")
}

test "four weighted rows give the sums and the line worked out by hand" {
  var summary = Summary.new(["y", "x"])
  expect summary.total_weight() == 0.0

  summary.add_weighted([1.0, 0.0, 3.0, 1.0, 4.0, 2.0, 8.0, 3.0], [1.0, 2.0, 3.0, 2.0])
  expect summary.rows() == 4 and summary.total_weight() == 8.0
  expect summary.mean("y") == 4.375 and summary.mean("x") == 1.75
  expect summary.cross_product("y", "y") == 41.875
  expect summary.cross_product("y", "x") == 16.75 and summary.cross_product("x", "x") == 7.5

  model = fit(summary, "y")
  expect_figures(coefficients(model), ["0.46666667", "2.2333333"])
  expect_figures(standard_errors(model), ["1.0913804", "0.54569018"])
  expect shows(model.residual_error, "1.0567245") and shows(model.r_squared, "0.89333333")
}

test "the promotion is only found when days are weighted by their customers" {
  expect by_customers().rows() == 1000 and by_customers().total_weight() == 68_200.0
  expect_model_by_customers(by_customers())
  expect fit(unweighted(days(0, 1000)), "spend").left_out.map(column => "{column}")
    == ["promo explains too little"]
}

fn read_back(summary: Summary) -> Summary {
  restored = bytes.try_decode<Summary>(bytes.encode(summary)) else panic("it should read back")
  expect restored == summary
  restored
}

test "saved summaries with and without weights merge in either direction" {
  quiet = read_back(unweighted(days(0, 1000).filter(day => day % 5 == 0)))
  busy = read_back(weighted(days(0, 1000).filter(day => day % 5 != 0), customers))
  (first, second) = each((quiet, busy), (busy, quiet))
  var total = copy first
  total.merge(second)
  expect total.rows() == 1000 and total.skipped == 0 and total.total_weight() == 68_200.0
  expect_model_by_customers(total)
}

test "the weights' unit doesn't change the model" {
  expect_model_by_customers(weighted(days(0, 1000), day => customers(day) / 2.0.powi(20)))
}

test "rows that are skipped for a weight or a missing value change no bit" {
  var summary = by_customers()
  summary.add_weighted(
    [F64.infinity(), 9.0, 0.0, 40.0, 9.0, 0.0, 40.0, F64.nan(), 0.0, 40.0, 9.0, 1.0],
    [0.0, F64.nan(), -1.0, -0.0],
  )

  expect summary.rows() == 1000 and summary.skipped == 4

  before = by_customers()
  expect summary.total_weight() == before.total_weight()
  for a in summary.columns {
    expect summary.mean(a) == before.mean(a)
    for b in summary.columns {
      expect summary.cross_product(a, b) == before.cross_product(a, b)
    }
  }
}

test "a batch is refused for its first bad weight, or for the number of its weights" {
  var summary = by_customers()
  batch = values([0, 1, 2])
  for weight in [-1.0, F64.infinity(), 2e9, 1e-10] {
    expect summary.add_weighted(batch, [1.0, weight, -2.0]) fails :bad_weight(1)
  }

  for count in [0, 2, 4] {
    expect summary.add_weighted(batch, List.filled(count, 1.0)) fails :wrong_number_of_weights
  }

  expect summary == by_customers()
  summary.add_weighted(batch, [1e-9, 1.0, 1e9])
  expect summary.rows() == 1003
}

test "held-back days count by their own weights" {
  model = fit(by_customers(), "spend")
  (held_back, rmse, mean_error, r_squared) = each(
    (weighted(days(1000, 1100), customers), "0.9810988", "-0.02007274", "0.7507395"),
    (unweighted(days(1000, 1100)), "4.149455", "0.09061575", "0.1040282"),
  )

  validation = model.validate(held_back)
  expect validation.rows == 100 and shows(validation.r_squared, r_squared)
  expect shows(validation.rmse, rmse) and shows(validation.mean_error, mean_error)
}

test "one day that outweighs the rest leaves them the slopes, however they're batched" {
  summary = weighted(days(0, 1000), day => if day == 501 { 1e9 } else { 1e-9 }, each(1000, 7, 1))
  model = fit(summary, "spend", Options { required: ["price", "promo"] })
  expect_figures(coefficients(model), ["57.59703373", "-1.738037171", "2.414319395"])
}

// The shelf price is only different on days with one customer, which have this weight.
fn fit_shelf(quiet_weight: F64) -> Model {
  var summary = Summary.new(["spend", "price", "shelf"])
  for day in 0..1000 {
    (extra, weight) = if day % 5 == 0 { (1.0, quiet_weight) } else { (0.0, customers(day)) }
    summary.add_weighted([spend(day), price(day), price(day) + extra], [weight])
  }

  fit(summary, "spend", Options { required: ["price", "shelf"] })
}

test "a column that only differs in very light rows is a repeat" {
  expect fit_shelf(1.0).terms.size == 2
  expect fit_shelf(1e-9).left_out.map(column => "{column}") == ["shelf repeats price"]
  expect_figures(coefficients(fit_shelf(1e-9)), ["60.13672253", "-1.996724627"])
}
