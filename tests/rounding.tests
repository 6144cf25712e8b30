// Works out the worst that rounding can do to a batch's sums, from the limits in the code.
//
// An error here is a share of the product of two columns' centered lengths, to first order.
// sums/batch.tests checks that the center keeps to its limits, and test/chains.stet that the chains
// of additions are no longer than they're said to be.

import ../sums/deviations { max_drift, max_indicator_drift }
import ../sums/narrow
import ../sums/resolution { rounding }
import ../sums/wide

// The two deviations are rounded before the chain, and the move to the means and the merge after.
const other_roundings = 10

// `drift` is the square of the distance from the center to the mean, over the variance.
type Column { drift: F64, has_exact_total: Bool }

// Errors are shares of the length around the center, which is this much more than around the mean.
fn Column.length(self) -> F64 { (1.0 + @drift).sqrt() }

fn Column.total_error(self) -> F64 {
  if @has_exact_total { 0.0 } else { @length() }
}

// How many times a chain's error a cross product's can be. Each total's error is multiplied by the
// other column's distance from its center, and in a later merge by its gap from the other means.
fn growth(a: Column, b: Column) -> F64 {
  in_batch =
    a.length() * b.length() + a.total_error() * b.drift.sqrt() + b.total_error() * a.drift.sqrt()
  in_batch.hypot(a.total_error().hypot(b.total_error()))
}

fn longest_chain(width: Size) -> Int {
  if width <= narrow.max_width { narrow.longest_chain } else { wide.longest_chain(width) }
}

test "the worst rounding in a batch leaves a tenth of the tolerance for the fit" {
  measurement = Column { drift: max_drift, has_exact_total: false }
  indicator = Column { drift: max_indicator_drift, has_exact_total: true }
  worst_growth = max(growth(measurement, measurement), growth(measurement, indicator))
  for width in 1..=10_000 {
    chain_error = F64(longest_chain(width) + other_roundings) * F64.epsilon() / 2.0
    expect worst_growth * chain_error <= 0.9 * rounding
  }
}

// The total weight is rounded too, by `share` of a chain's error. That moves each mean by a share
// of its distance from its center, and scales what a later merge adds for the gaps.
fn weighted_growth(a: Column, b: Column, share: F64) -> F64 {
  (a_distance, b_distance) = (a.drift.sqrt(), b.drift.sqrt())
  in_batch = a.length() * b.length()
    + a.length() * b_distance
    + b.length() * a_distance
    + share * a_distance * b_distance
  in_merge = (a.length() + share * a_distance).hypot(b.length() + share * b_distance).hypot(share)
  in_batch.hypot(in_merge)
}

// If a column varies by less than its last bit, even the nearest F64 can be a standard deviation
// from its mean, and no exact sums make up for that. A candidate like that is a constant, but a
// target isn't.
test "so does the worst rounding in a batch with weights" {
  measurement = Column { drift: max_drift, has_exact_total: false }
  last_bit = Column { drift: 1.1, has_exact_total: false }
  weight_roundings = max(narrow.longest_weight_chain, wide.longest_weight_chain) + 1
  for width in 1..=10_000 {
    // Multiplying by the weight is one more.
    roundings = F64(longest_chain(width) + other_roundings + 1)
    worst_growth = weighted_growth(last_bit, measurement, F64(weight_roundings) / roundings)
    expect worst_growth * roundings * F64.epsilon() / 2.0 <= 0.9 * rounding
  }
}
