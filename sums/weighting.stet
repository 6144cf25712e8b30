// A batch's weights. It has one for each row, or else none, and then each row's weight is 1.

must only panic explicitly

import ./rules

pub const smallest_weight = 1e-9
pub const largest_weight = 1e9

// Whether a row with this weight is skipped, whatever its values.
pub inline fn skips(weight: F64) -> Bool { weight == 0.0 or weight.is_nan() }

pub inline fn is_in_range(weight: F64) -> Bool { smallest_weight <= weight <= largest_weight }

// A row's magnitude is a NaN if it has a missing value, and huge if it may be faulty. This makes it
// say the same of the row's weight.
pub inline fn fold_into(magnitude: F64, weight: F64) -> F64 {
  checked = if is_in_range(weight) or magnitude.is_nan() { magnitude } else { F64.infinity() }
  if skips(weight) { F64.nan() } else { checked }
}

pub inline fn of_row(weights: [F64], number: Size) -> F64 {
  require weights.is_empty() or number < weights.size
  claim identical(result, rules.weight_of(weights, number))

  if weights.is_empty() { 1.0 } else { weights[number] }
}

pub inline fn of_rows(weights: [F64], from: Size, to: Size) -> [F64] {
  require from <= to, weights.is_empty() or to <= weights.size
  claim identical(result, rules.weights_between(weights, from, to))

  if weights.is_empty() { weights } else { weights[from..to] }
}
