// A store's days, whose spend is an average over 1 to 256 customers.

import runfit { Summary }

pub fn price(day: Int) -> F64 { 8.0 + F64(day % 11) / 4.0 }

pub fn promo(day: Int) -> F64 { F64(Int(day % 3 == 0)) }

pub fn spend(day: Int) -> F64 {
  60.0 - 2.0 * price(day) + promo(day) / 2.0 + 4.0 * F64(day % 7 - 3) / 2.0.powi(day % 5)
}

pub fn customers(day: Int) -> F64 { 4.0.powi(day % 5) }

pub fn days(from: Int, to: Int) -> List<Int> { List.filled_by(to - from, at => from + at) }

pub fn values_of(some_days: [Int]) -> List<F64> {
  some_days.map(day => copy [spend(day), price(day), promo(day)][..]).flatten()
}

pub fn unweighted(some_days: [Int]) -> Summary {
  var summary = Summary.new(["spend", "price", "promo"])
  summary.add(values_of(some_days))
  summary
}

pub fn weighted(some_days: [Int], weight: fn(Int) -> F64, batch_rows: Size = 1000) -> Summary {
  var summary = unweighted([])
  for batch in some_days.chunks(batch_rows) {
    summary.add_weighted(values_of(batch), batch.map(weight))
  }

  summary
}

pub fn by_customers() -> Summary { weighted(days(0, 1000), customers) }

pub fn between(from: Int, to: Int) -> Summary { weighted(days(from, to), customers, 2000) }

// Days whose columns `make` gives, weighted by their customers.
pub fn with_columns(
  columns: [Text],
  some_days: [Int],
  make: fn(Int) -> List<F64>,
  batch_rows: Size = 1000,
) -> Summary {
  var summary = Summary.new(columns)
  for batch in some_days.chunks(batch_rows) {
    summary.add_weighted(batch.flat_map(make), batch.map(customers))
  }

  summary
}
