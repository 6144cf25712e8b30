// A year of taxi trips, whose start and end times are nearly alike and far from zero.

import runfit { Model, Options, Summary, fit }
import ./models { chosen, expect_within_tolerance, reasons }

fn value(column: Str, trip: Int) -> F64 {
  start = F64(1_700_000_000 + 30_000 * trip)
  seconds = F64(60 + 37 * trip % 841)
  miles = seconds / 128.0 + F64(trip % 11) / 4.0
  match column {
    "fare" => 3.0 + seconds / 64.0 + 2.0 * miles + F64(trip % 7 - 3) / 16.0
    "start" => start
    "end" => start + seconds
    "seconds" => seconds
    "miles" => miles
    "meter" => seconds / 64.0 + miles
    "km" => (miles * 1.609344 * 1e4).round() / 1e4
    "near" => seconds / 128.0 + F64(trip % 11) / 64.0
    "total" => 1.0 + F64(trip % 2) * 2.0.powi(-52)
    "total_50" => 1.0 + F64(trip % 2) * 2.0.powi(-50)
    "total_49" => 1.0 + F64(trip % 2) * 2.0.powi(-49)
    "negated_total" => -value("total", trip)
    else => panic("no column is named {column}")
  }
}

// Each test is tried with several sizes of batch.
fn trips(others: [Text]) -> Summary {
  columns: List<Text> = ["fare"] + others
  rows = List.filled_by(1000, trip => columns.map(column => value(column, trip)))
  var summary = Summary.new(columns)
  for batch in rows.chunks(each(1, 37, 1000)) { summary.add(batch.flatten()) }
  summary
}

fn fit_fare(required: [Text]) -> Model { fit(trips(required), "fare", Options { required }) }

fn expect_tariff(model: Model) {
  expect chosen(model) == "start end miles"

  // The error is 0.125, but the times' parts are so large that rounding could hide 0.086.
  expect model.error_is_bound and model.residual_error.is_near(0.125.hypot(0.086), 0.002)

  expect_within_tolerance(model, [2.89608214, -0.01563553683, 0.01563553689, 1.99963454])
}

test "a distance is no repeat of the start and end times, required or not" {
  columns: List<Text> = ["start", "end", "miles"]
  expect_tariff(fit(trips(columns), "fare", Options { required: columns[..each(3, 2)] }))
}

test "a duration repeats the start and end times" {
  model = fit_fare(["start", "end", "miles", "seconds"])
  expect_tariff(model)
  expect reasons(model) == "seconds repeats start, end"
}

test "a meter repeats the times and the distance" {
  model = fit_fare(["start", "end", "miles", "meter"])
  expect_tariff(model)
  expect reasons(model) == "meter repeats start, end, miles"
}

test "a rounded change of units is a repeat" {
  expect reasons(fit_fare(["miles", "km"])) == "km repeats miles"
}

test "a change of units isn't said to repeat the times too" {
  expect reasons(fit_fare(["start", "end", "miles", "km"])) == "km repeats miles"
}

test "a column is a repeat if the sums can't resolve what the times leave of it" {
  expect reasons(fit_fare(["start", "end", "near"])) == "near repeats start, end"
}

test "a total that's 1 but for its last bits is constant" {
  total: Text = each("total", "total_50", "negated_total")
  model = fit_fare(["miles", total])
  expect chosen(model) == "miles" and reasons(model) == "{total} is constant"
  expect model.intercept.coefficient.is_near(1.9582598263, 5e-11)
  expect model.terms[0].coefficient.is_near(3.7084383381, 5e-11)
}

test "a total that varies by one more bit is a term" {
  expect chosen(fit_fare(["miles", "total_49"])) == "miles total_49"
}

test "the intercept's tolerance shows that the times' errors cancel" {
  intercept = fit_fare(["start", "end"]).intercept
  expect intercept.coefficient.is_near(2.79780731, intercept.tolerance)
  expect intercept.tolerance < 0.1
}
