// Sums over some used rows, of each value's deviation from its column's center. Each term is
// multiplied by its row's weight.

import ./precise { Precise }
import ./rules
import ./triangle { triangle }

// Moving the products from the center to the mean cancels some of their digits. With the square of
// that distance at most this share of the variance, their rounding error grows at most 3.3 times.
pub const max_drift = 0.5

// Without weights an indicator's own sums are exact, so it can be centered on a value that a
// quarter of its rows have.
pub const max_indicator_drift = 3.0

pub data Deviations {
  rows: Size,
  // Their total weight, or none if the batch has no weights.
  weight: Precise?,
  // If this is false, no used row is faulty.
  may_be_faulty: Bool,
  center: List<F64>,
  totals: List<F64>,
  // Whether any deviation isn't zero. Squares can't tell, as tiny ones round to 0.
  varies: List<Bool>,
  // The lower triangle of the matrix of sums of one deviation times another, row by row.
  products: List<F64>,
}

// Each used row was counted once, and none that's faulty went unnoticed.
pub spec fn Deviations.is_tally_of(self, values: [F64], weights: [F64], width: Int) -> Bool {
  @rows == rules.count(:used, values, weights, width)
    and (@may_be_faulty or rules.count(:faulty, values, weights, width) == 0)
}

// A lone row is its own center, so it has nothing to sum.
pub fn Deviations.of_row(take row: List<F64>, weights: [F64]) -> Deviations {
  width = row.size
  Deviations {
    rows: 1,
    weight: weights.first().map(weight => Precise { high: weight }),
    may_be_faulty: false,
    center: row,
    totals: List.filled(width, 0.0),
    varies: List.filled(width, false),
    products: List.filled(triangle(width), 0.0),
  }
}

pub fn Deviations.squares(self, column: Size) -> F64 { @products[triangle(column) + column] }

// How far a column's mean is from its center.
pub fn Deviations.shift(self, column: Size) -> F64 {
  @totals[column] / (@weight?.high else F64(@rows))
}

pub fn Deviations.means(self) -> List<Precise> {
  claim result.size == @center.size

  List.filled_by(@center.size, column => Precise.sum(@center[column], @shift(column)))
}

pub fn Deviations.is_well_centered(self) -> Bool {
  for column in 0..@totals.size {
    if @has_drifted(column) { return false }
  }

  true
}

// The center for a second pass. Weights often call for one, so there a column only moves if it has
// to, and a rare indicator keeps the zeros that make it quick to sum.
pub fn Deviations.better_center(self) -> List<F64> {
  claim result.size == @center.size

  means = @means()
  List.filled_by(@center.size, column => {
    if @weight is none or @has_drifted(column) { means[column].high } else { @center[column] }
  })
}

inline fn Deviations.has_drifted(self, column: Size) -> Bool {
  from_shift = @totals[column] * @shift(column)
  is_exact = @weight is none and @squares(column) == @totals[column].abs()
  limit = if is_exact { max_indicator_drift } else { max_drift }
  from_shift > limit * (@squares(column) - from_shift)
}
