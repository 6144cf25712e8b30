// A fit is refused, and doesn't guess, when a take-out's rounding could be what it's looking at.

import random
import runfit { LeftOut, Options, Summary, fit }
import ./figures { expect_figures, shows }
import ./models {
  chosen, coefficients, expect_plain_coefficients, expect_within_tolerance, fit_all,
  prediction_errors, reasons,
}
import ./plain
import ./samples { draw, names, of_signs, position, scale, sign }
import ./store_days {
  between, by_customers, customers, days, price, promo, spend, weighted, with_columns,
}
import ./summaries { Rows, remainder, summarize, tabulate, thirty_worn_predictors, withdrawing }

const lenient = Options { leave_out_lost: true }

test "a withdrawn fill value gets the fit refused, however wild it is" {
  summary = withdrawing(by_customers(), [44.0, each(1e15, 1e20, 3.4e38), 0.0])
  expect fit(summary, "spend") fails :lost_to_rounding("price")
  expect fit(summary, "spend", Options { ..lenient, required: ["price"] }) fails :lost_to_rounding(
    "price"
  )

  model = fit(summary, "spend", lenient)
  expect_figures(coefficients(model), ["41.493564", "0.5001508"])
  expect model.left_out == [LeftOut { name: "price", reason: :lost }]
}

test "so does one in the target" {
  summary = withdrawing(by_customers(), [1e20, 8.0, 0.0])
  expect fit(summary, "spend", each(Options {}, lenient)) fails :lost_to_rounding("spend")
}

test "of several lost columns, the target is named, or else the first that can't be left out" {
  summary = withdrawing(by_customers(), [44.0, 1e20, 1e20])
  expect fit(summary, "spend") fails :lost_to_rounding("price")

  with_promo = Options { required: ["promo"] }
  expect fit(summary, "spend", with_promo) fails :lost_to_rounding("price")

  only_promo = Options { ..with_promo, leave_out_lost: true }
  expect fit(summary, "spend", only_promo) fails :lost_to_rounding("promo")
  expect fit(withdrawing(summary, [1e20, 8.0, 0.0]), "spend") fails :lost_to_rounding("spend")
}

test "a model whose candidates are all lost predicts the mean" {
  model = fit(withdrawing(by_customers(), [44.0, 1e20, 1e20]), "spend", lenient)
  expect_figures(coefficients(model), ["41.660997"])
  expect model.left_out
    == [LeftOut { name: "price", reason: :lost }, LeftOut { name: "promo", reason: :lost }]
  expect shows(model.predict(_ => none), "41.660997")
}

test "a drowned column isn't taken for a constant because its mean is large" {
  summary = tabulate(["y", "pressure"], 1000, day => [spend(day), 1004.0 + price(day)])
  expect fit(withdrawing(summary, [44.0, 99_999_999.0]), "y") fails :lost_to_rounding("pressure")
}

// There's no promotion from day 300 on.
fn hundred_days(number: Int) -> Summary {
  some_days = days(100 * number, 100 * number + 100)
  with_columns(["spend", "price", "promo", "cents"], some_days, day => {
    running = if day < 300 { promo(day) } else { 0.0 }
    [spend(day) - (promo(day) - running) / 2.0, price(day), running, 100.0 * price(day)]
  })
}

fn ten_hundreds(first: Int) -> Summary {
  var summary = hundred_days(first)
  for number in first + 1..first + 10 { summary.merge(hundred_days(number)) }
  summary
}

test "a window that a promotion has left is fitted if lost candidates may be left out" {
  var window = ten_hundreds(0)
  for oldest in 0..5 {
    window.merge(hundred_days(oldest + 10))
    window.take_out(hundred_days(oldest))
  }

  expect fit(window, "spend") fails :lost_to_rounding("promo")

  (model, afresh) = (fit(window, "spend", lenient), fit(ten_hundreds(5), "spend"))
  expect reasons(model) == "promo is lost to a take-out's rounding; cents repeats price"
  expect reasons(afresh) == "promo is constant; cents repeats price"
  for fitted in [model, afresh] {
    expect_figures(coefficients(fitted), ["60.041685", "-2.0047339"])
    expect shows(fitted.residual_error, "0.970043") and not fitted.error_is_bound
  }
}

fn minute(m: Int) -> Summary {
  y = 20.0 + F64(m % 7 - 3) / 10.0 + F64(m % 1440) / 100.0
  tabulate(["y", "time"], 1, _ => [y, 1.8e9 + 60.0 * F64(m)])
}

test "an hour's window has its timestamp for months, and is then refused" {
  set_time_limit(120s)
  var window = minute(0)
  for m in 1..500 * 1440 {
    window.merge(minute(m))
    if m >= 60 { window.take_out(minute(m - 60)) }
    if (m + 1) % 1440 != 0 { continue }

    day = (m + 1) / 1440
    model = fit(window, "y") catch :lost_to_rounding("time") {
      expect day > 200
      continue
    }

    expect model.terms.size == 1
    if day == 30 {
      expect shows(model.terms[0].coefficient, "0.000163564")
      expect shows(model.residual_error, "0.206276") and not model.error_is_bound
    }
  }
}

test "a lost column only stops a validation whose error it could move" {
  model = fit(by_customers(), "spend")
  var held_back = between(1000, 1100)
  held_back.take_out(weighted(days(1000, 1100).filter(day => promo(day) == 1.0), customers))

  validation = model.validate(held_back)
  expect validation.rows == 67
    and shows(validation.rmse, "0.968338")
    and not validation.error_is_bound
  expect model.validate(withdrawing(held_back, [44.0, 8.0, 999_999_999.0])) fails :lost_to_rounding(
    "promo"
  )
}

// y and a each vary, around zero or far from it, and one has a value of any size that comes and
// goes.
fn with_wild_value(seed: Int) -> (List<List<F64>>, List<F64>, Size) {
  var rng = random.new(seed)
  (column, level) = (rng.below(2), scale(edit rng, -1.0, 12.0) * F64(rng.below(2)))
  rows = draw(seed, 20 + rng.below(50), z => [level + z[0] + z[1], level + z[1]])
  var wild = copy rows[0]
  wild[column] += rng.normal() * scale(edit rng, 0.0, if rng.chance(0.7) { 12.0 } else { 130.0 })
  (rows, wild, column)
}

// By the README's formula. The gap's term is nearly the wild value's square again.
fn wear_of(values: [F64], wild: F64) -> F64 {
  (count, distance) = (F64(values.size), wild - plain.mean(values))
  taken_out = distance.powi(2) * (1.0 + count / (count + 1.0))
  (1.0 + 2.0 * taken_out / plain.length(plain.centered(values)).powi(2)).sqrt()
}

test "a column that varies is never taken for a constant, and is lost just past a wear of 1e6" (
  seed: Int,
) {
  (rows, wild, column) = with_wild_value(seed)
  wear = wear_of(plain.column(rows, column), wild[column])
  model = fit(withdrawing(summarize(rows), wild), "y", Options { required: ["a"] }) catch problem {
    expect problem == :lost_to_rounding(names[column]) and wear > 0.99e6
    return
  }

  expect wear < 1.01e6 and model.terms.size == 1 and model.r_squared is not none
}

test "a validation is never marked for a lost column, and has no r_squared for a lost target" (
  seed: Int,
) {
  (rows, wild, column) = with_wild_value(seed)
  is_lost = wear_of(plain.column(rows, column), wild[column]) > 1.01e6

  // A model that misses by far more has an error that even a lost column can't move.
  miss = each(0.0, 1e4)
  training: List<List<F64>> = rows.map(row => [row[0] + miss, row[1]])
  model = fit(summarize(training), "y", Options { required: ["a"] })
  validation = model.validate(withdrawing(summarize(rows), wild)) catch problem {
    expect problem == :lost_to_rounding(names[column])
    expect wear_of(plain.column(rows, column), wild[column]) > 0.99e6
    expect miss == 0.0 or (wild[column] - rows[0][column]).abs() > 1e8
    return
  }

  expect not (is_lost and validation.error_is_bound)
  expect not (is_lost and column == 0 and validation.r_squared is not none)
}

test "a worn column isn't called a repeat of one that it only resembles" {
  summary = tabulate(["y", "a", "b"], 1024, i => {
    [sign(i, 1) + sign(i, 2) + sign(i, 4) / 10.0, sign(i, 1), sign(i, 1) + sign(i, 2) / 2.0]
  })

  worn = withdrawing(summary, [0.0, 9_999_999.0, 9_999_999.0])
  expect fit(worn, "y", each(Options {}, Options { required: ["a", "b"] })) fails :lost_to_rounding(
    _
  )
  expect fit(worn, "y", Options { ..lenient, required: ["a", "b"] }) fails :lost_to_rounding("b")
  expect fit(worn, "y", Options { ..lenient, required: ["a"] }).left_out
    == [LeftOut { name: "b", reason: :lost }]
}

test "strong predictors that are worn aren't passed over" {
  worn = thirty_worn_predictors()
  expect fit(worn, "y") fails :lost_to_rounding(_)
  expect fit(worn, "y", lenient).left_out.all(column => column.reason is :lost)
}

test "a checkpoint that's kept up by take-outs has the live summary's model, or is refused" {
  var live = between(0, 100), checkpoint = between(0, 100)
  for round in 1..=60 {
    live.merge(between(100 * round, 100 * round + 100))
    var news = copy live
    news.take_out(checkpoint)
    checkpoint.merge(news)

    expected = fit(live, "spend")
    if round == 43 {
      expect_figures(coefficients(expected), ["59.997835", "-1.9998783", "0.5019995"])
    }

    model = fit(checkpoint, "spend") catch :lost_to_rounding(_) {
      expect round > 40
      continue
    }

    if round == 20 {
      expect_figures(coefficients(model), ["59.96958", "-1.99671", "0.50000"])
    }

    expect chosen(model) == "price promo"
    expect_within_tolerance(model, coefficients(expected))
  }
}

test "a checkpoint that's copied from the live summary carries no wear over" {
  var live = between(0, 100), news = between(0, 0)
  for round in 1..=365 {
    checkpoint = copy live
    live.merge(between(100 * round, 100 * round + 100))
    news = copy live
    news.take_out(checkpoint)
  }

  model = fit(news, "spend")
  expect model.rows == 100
  expect_figures(coefficients(model), ["59.33924", "-1.927012", "0.5196592"])
  expect shows(model.residual_error, "0.972842") and not model.error_is_bound

  validation = fit(by_customers(), "spend").validate(news)
  expect shows(validation.rmse, "0.960087") and not validation.error_is_bound
}

// b may be anything from a copy of a to unlike it, and each effect anything from none to plain to
// see. Each column is worn by its own amount, up to where it's lost.
fn worn_search(seed: Int) -> (List<List<F64>>, List<F64>) {
  var rng = random.new(seed), wild = List<F64>()
  (gap, noise) = (scale(edit rng, -6.0, 0.0), scale(edit rng, -7.0, 0.0))
  effects = [scale(edit rng, -1.0, 1.0), noise * rng.normal(), noise * rng.normal()]
  rows = draw(seed, 20 + rng.below(200), z => {
    [
      effects[0] * z[1] + effects[1] * z[2] + effects[2] * z[3] + noise * z[0],
      z[1],
      z[1] + gap * z[2],
      z[3],
    ]
  })

  for _ in 0..4 { wild.push(scale(edit rng, 0.0, 7.0) * F64(rng.below(2))) }
  (rows, wild)
}

test "a candidate that's left out after a take-out would be left out without it, or is called lost" (
  seed: Int,
) {
  (rows, wild) = worn_search(seed)
  (afresh, options) = (summarize(rows), each(Options {}, Options { required: ["a", "b"] }, lenient))
  model = fit(withdrawing(afresh, wild), "y", options) catch :lost_to_rounding(_) { return }

  required = model.terms.map(term => term.name)
  for column in model.left_out {
    if column.reason is :lost {
      expect options.leave_out_lost
      continue
    }

    // Rounding up to the bar itself can add to a repeat's squares.
    if column.reason is :repeats(parts) {
      expect plain.repeats(
        rows,
        position(column.name),
        parts.map(name => position(name)),
        2.0.sqrt(),
      )
    } else {
      expect fit(afresh, "y", Options { required, candidates: [column.name] }).terms.size
        == required.size
    }
  }
}

// Refusing every worn fit would pass the test above.
test "a candidate that's plainly no use is left out as that, however worn the columns are" {
  rows = of_signs((u, v, w) => [5.0 * u + v, u, w]).repeat(100)
  wild = each(1e2, 1e4, 1e6)
  expect reasons(fit(withdrawing(summarize(rows), [wild, wild, wild]), "y"))
    == "b explains too little"
}

// Each column's squares are 8, and the withdrawn rows' mean is theirs.
test "a copy is named as a repeat up to the wear that the README states" {
  wear = each(1.5, 31.0, 32.0)
  far = (2.0 * (wear * wear - 1.0)).sqrt()
  kept = Rows(of_signs((u, v, _) => [5.0 * u + v, u, u]))
  summary = remainder(kept, Rows([[0.0, far, far], [0.0, -far, -far]]))
  expect fit(summary, "y", lenient).left_out
    == [LeftOut { name: "b", reason: if wear < 31.6 { :repeats(["a"]) } else { :lost } }]
}

// The heavy rows are all alike, so only the rounding in their total weight moves the mean.
test "a lone row whose weight is drowned isn't validated on as if it were the rows that left" (
  seed: Int,
) {
  var rng = random.new(seed), heavy = Rows(List.filled(20_000, [79.0, 0.0]))
  for edit weight in heavy.weights { weight = scale(edit rng, 8.0, 9.0) }

  model = fit(summarize(of_signs((u, v, _) => [5.0 * u + v, u])), "y")
  lone = Rows { values: [[80.0, 0.0]], weights: [1e-9] }
  summary = remainder(lone, heavy) catch :no_weight_left { return }
  expect model.validate(summary) fails :lost_to_rounding("y")
}

test "a column that a wild value has drowned is refused, and the others can still be fitted" {
  (column, wild) = (each(0, 1), each(999_999_999.0, -1e12, 1e15))
  kept = Rows(draw(1, 1000, z => [40.0 + z[0] + z[1] + z[2], 9.0 + z[1], z[2]]))
  var withdrawn = Rows([[40.0, 9.0, 0.0]])
  withdrawn.values[0][column] = wild

  summary = remainder(kept, withdrawn)
  expect fit(summary, "y") fails :lost_to_rounding(name) and name == names[column]
  expect fit_all(kept.summary()).validate(summary) fails :lost_to_rounding(_)
  if column == 1 {
    expect_plain_coefficients(fit(summary, "y", Options { candidates: ["b"] }), kept)
  }
}

// a's squares are 8, and its worn length is twice the withdrawn rows' distance from its mean.
test "the bar for a lost column is the one that the README states, whatever its mean" {
  (mean, wear) = (each(1e9, 1010.0, 990.0, 1.3e-6, 0.0), each(0.99e6, 1.01e6, 3.1e6, 3.2e6, 1e7))
  expected = if wear < 1e6 { "" } else { "lost" }
  far = wear * 2.0.sqrt()
  kept = Rows(of_signs((u, v, _) => [u, mean + v]))
  summary = remainder(kept, Rows([[0.0, mean + far], [0.0, mean - far]]))
  expect (reasons(fit_all(summary)) catch :lost_to_rounding("a") { "lost" }) == expected
}

// The heavy row is at the means, so it's only the weight that's drowned.
test "rows whose weight is drowned are refused, until more rows are added" {
  values = of_signs((u, v, _) => [2.0 * u + v, u])
  kept = Rows { values, weights: List.filled(8, 1e-7) }
  var summary = remainder(kept, Rows { values: [[0.0, 0.0]], weights: [1e9] })
  expect summary.rows() == 8
  expect fit(summary, "y") fails :lost_to_rounding("y")

  summary.add(values.flatten())
  expect_plain_coefficients(fit_all(summary), Rows(values))
}

// `column` has this value in the rows that remain, and only varies in the withdrawn ones.
fn with_constant(seed: Int, column: Size, level: F64) -> (Rows, Rows) {
  var kept = Rows(draw(seed, 50, z => [z[0] + z[1], z[1], z[2]]))
  for edit row in kept.values { row[column] = level }
  (kept, Rows(draw(~seed, 20, z => [z[0] + z[1] + z[2], z[1], z[2]])))
}

test "a candidate that only varied in what was taken out is lost, until it varies again" (
  seed: Int,
  batch_rows: u8,
) {
  (kept, withdrawn) = with_constant(seed, 2, each(0.0, 1.0, -0.3))
  var summary = remainder(kept, withdrawn, 1 + Int(batch_rows))
  expect fit_all(summary) fails :lost_to_rounding("b")

  model = fit(summary, "y", Options { required: ["a"], leave_out_lost: true })
  expect reasons(model) == "b is lost to a take-out's rounding"
  expect_plain_coefficients(model, kept)

  summary.add(withdrawn.values[..2].flatten())
  expect fit_all(summary).terms.size == 2
  expect_plain_coefficients(fit_all(summary), Rows(kept.values + withdrawn.values[..2]))
}

test "a target that only varied in what was taken out is lost, but can be validated on" (
  seed: Int,
) {
  (kept, withdrawn) = with_constant(seed, 0, each(0.0, 7.1))
  summary = remainder(kept, withdrawn)
  expect fit(summary, "y") fails :lost_to_rounding("y")
  expect fit_all(withdrawn.summary()).validate(summary).r_squared is none
}

test "held-back rows that remain give their own error, even if a predictor is constant in them" (
  seed: Int,
  size: u8,
) {
  (kept, withdrawn) = with_constant(seed, 2, each(0.0, 1.0))
  model = fit_all(withdrawn.summary())
  rows = kept.values[..1 + Int(size) % 50]
  errors = prediction_errors(model, rows)

  validation = model.validate(remainder(Rows(rows), withdrawn))
  expect validation.rows == rows.size and validation.mean_error.is_near(plain.mean(errors), 1e-12)
  expect validation.rmse.powi(2).is_near(plain.length(errors).powi(2) / F64(rows.size), 1e-12)
}
