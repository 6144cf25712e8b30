// A year of taxi trips, whose start and end times are nearly alike and far from zero.

import runfit { Model, Options, Summary, fit }

fn value(column: Str, trip: Int) -> F64 {
  start = F64(1_700_000_000 + 30_000 * trip)
  seconds = F64(60 + 37 * trip % 841)
  miles = seconds / 128.0 + F64(trip % 11) / 4.0
  match column {
    "fare" => 3.0 + seconds / 64.0 + 2.0 * miles + F64(trip % 7 - 3) / 16.0
    "start" => start
    "end" => start + seconds
    "seconds" => seconds
    "miles" => miles
    "meter" => seconds / 64.0 + miles
    "km" => (miles * 1.609344 * 1e4).round() / 1e4
    "near" => seconds / 128.0 + F64(trip % 11) / 64.0
    "total" => 1.0 + F64(trip % 2) * 2.0.powi(-52)
    "total_50" => 1.0 + F64(trip % 2) * 2.0.powi(-50)
    "total_49" => 1.0 + F64(trip % 2) * 2.0.powi(-49)
    "negated_total" => -value("total", trip)
    else => panic("no column is named {column}")
  }
}

// Each test is tried with several sizes of batch.
pub fn trips(others: [Text]) -> Summary {
  columns: List<Text> = ["fare"] + others
  rows = List.filled_by(1000, trip => columns.map(column => value(column, trip)))
  var summary = Summary.new(columns)
  for batch in rows.chunks(each(1, 37, 1000)) { summary.add(batch.flatten()) }
  summary
}

pub fn fit_fare(required: [Text]) -> Model { fit(trips(required), "fare", Options { required }) }
