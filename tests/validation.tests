import random
import runfit { Model, Options, Summary, fit }
import ./figures { expect_figures, shows }
import ./models { coefficients }
import ./plain
import ./samples { draw, position }
import ./store_days { days, price, spend, with_columns }
import ./summaries { summarize }

// The model is y = 1.5 a - 0.5, and b is left out.
fn line() -> Model {
  fit(summarize([[2.0, 1.0, 0.0], [1.0, 2.0, 0.0], [6.0, 4.0, 0.0], [7.0, 5.0, 0.0]]), "y")
}

fn plain_error(model: Model, row: [F64]) -> F64 {
  var error = row[0] - model.intercept.coefficient
  for term in model.terms { error -= term.coefficient * row[position(term.name)] }
  error
}

test "the validation error is that of predicting each held-back row" (
  seed: Int,
  size: u8,
  drift: i8,
) {
  model = fit(summarize(draw(seed, 200, z => [z[0] + z[1] - z[3], z[1], z[2], z[1] + z[3]])), "y")
  var rows = draw(~seed, 5 + Int(size), z => [z[0] + z[1], z[1] + F64(drift), z[2], 2.0 * z[3]])
  rows[1][2] = F64.nan()

  kept = plain.complete(rows)
  errors = kept.map(row => plain_error(model, row))
  unexplained = (plain.length(errors) / plain.length(plain.centered(plain.column(kept, 0)))).powi(2)

  validation = model.validate(summarize(rows, 17))
  expect validation.rows == rows.size - 1
  expect validation.rmse.is_near(plain.length(errors) / F64(kept.size).sqrt(), 1e-12)
  expect validation.mean_error.is_near(plain.mean(errors), 1e-12)
  expect validation.r_squared is some(share)
    and share.is_near(1.0 - unexplained, 1e-12 * unexplained)
}

test "a large offset costs the validation error no digits" {
  errors = [0.0, 1e15].map(offset => {
    rows =
      draw(1, 200, z => [offset + (9.0 * (z[0] + z[1])).round(), offset + (7.0 * z[1]).round()])
    fit(summarize(rows[..100], 7), "y").validate(summarize(rows[100..], 7)).rmse
  })

  expect errors[0].is_near(errors[1], 1e-13)
}

test "a perfect model's error is tiny, and never zero or NaN" (seed: Int) {
  rows = draw(seed, 100, z => [3.0 * z[0] + 0.1, z[0]])
  expect 0.0 < fit(summarize(rows[..50]), "y").validate(summarize(rows[50..])).rmse < 4e-6
}

test "held-back columns are matched by name" {
  var held_back = Summary.new(["a", "y"])
  expect line().validate(held_back) fails :too_few_rows(1)

  held_back.add([3.0, 2.0])
  validation = line().validate(held_back)
  expect validation.rmse == 2.0 and validation.mean_error == -2.0 and validation.r_squared is none
  expect line().validate(Summary.new(["y", "b"])) fails :unknown_column("a")
}

test "the largest and smallest scales work together" {
  (y_unit, a_unit) = each((1e139, 1e-139), (1e-139, 1e139), (1e139, 1e139), (1e-139, 1e-139))
  errors = [(1.0, 1.0), (y_unit, a_unit)].map(((y, a)) => {
    rows = draw(1, 200, z => [y * (z[0] + z[1]), a * z[1]])
    fit(summarize(rows[..100]), "y").validate(summarize(rows[100..])).rmse / y
  })

  expect errors[0].is_near(errors[1], 1e-13)
}

test "an error that's too small to square isn't reported as none" {
  level = fit(summarize([[1e-170], [1e-170]]), "y")
  expect level.validate(summarize([[3e-170]])).rmse.is_near(2e-170, 1e-184)
}

test "the validation error is right at any scale that an F64 can hold" (seed: Int) {
  var rng = random.new(seed)
  (slope, unit) = (10.0.powi(rng.between(-139, 139)), 10.0.powi(rng.between(-139, 139)))
  model = fit(summarize([[-slope, -1.0], [0.0, 0.0], [slope, 1.0]]), "y")

  // The errors are slope * unit times 1 and -1, or times -1 and -7.
  for (first, second, rmse) in [(-1.0, 1.0, 1.0), (1.0, 7.0, 5.0)] {
    validation = model.validate(summarize([[0.0, first * unit], [0.0, second * unit]]))
    expect (validation.rmse / slope / unit).is_near(rmse, 1e-13)
  }
}

test "an error that an F64 can't hold is refused" {
  steep = fit(summarize(draw(1, 9, z => [1e100 * z[0], z[0]])), "y", Options { required: ["a"] })
  expect steep.validate(summarize([[0.0, 1e100], [1.0, -1e100]])) fails :overflow
}

test "a held-back target that varies too little is refused, but a predictor isn't" {
  expect line().validate(summarize([[1e-200, 0.0], [-1e-200, 1.0]])) fails :too_small("y")
  expect line().validate(summarize([[0.5, 1e-200], [-1.5, -1e-200]])).rmse.is_near(1.0, 1e-14)
}

test "a prediction needs a value for each predictor, and no others" {
  row = Map<Text, F64>.of_pairs([("a", 9.0)])
  expect line().predict(name => row.get(name)) is some(y) and y.is_near(13.0, 1e-14)
  expect line().predict(_ => none) is none
  expect line().predict(_ => F64.nan()) is none
  expect line().predict(_ => F64.max_value()) fails :overflow
}

test "predictions use every term, and a large offset costs them no digits" (seed: Int) {
  rows = draw(seed, 50, z => [z[0] + z[1] - z[2], (7.0 * z[1]).round(), (90.0 + z[2]).round()])
  expected = plain.fit(rows, 0, [1, 2]).coefficients
  for offset in [0.0, 1e15] {
    moved = rows.map(row => copy [row[0], row[1] + offset, row[2] - offset][..])
    model = fit(summarize(moved, 7), "y", Options { required: ["b", "a"] })
    for at, row in rows {
      prediction = model.predict(name => moved[at][position(name)]) else panic("it's complete")
      expect prediction.is_near(expected[0] + expected[1] * row[1] + expected[2] * row[2], 1e-12)
    }
  }
}

// The advertisement's effect halves each day.
fn ads_row(day: Int) -> List<F64> {
  ads = 100.0 / 2.0.powi(day)
  [spend(day) + ads, price(day), ads]
}

fn with_ads(from: Int, to: Int) -> Summary {
  with_columns(["spend", "price", "ads"], days(from, to), ads_row, each(1000, 1))
}

test "a predictor that has died away doesn't stop a validation, but still stops a fit" {
  (model, held_back) = (fit(with_ads(0, 500), "spend"), with_ads(500, 600))
  expect_figures(coefficients(model), ["60.293915", "-2.0138094", "0.9583725"])
  expect fit(held_back, "spend") fails :too_small("ads")

  validation = model.validate(held_back)
  expect shows(validation.rmse, "0.990522") and not validation.error_is_bound
}
