// What can be told from sums, given their rounding.

import ./moments { Moments, smallest_deviation }

// How far rounding may move a cross product, as a share of its two columns' worn lengths. A batch's
// sums can lose 9e-14 at worst, as tests/rounding.tests works out. Merges and take-outs add next to
// nothing, and the rest is room for the sweeps.
pub const rounding = 1e-13

// A combination of columns has canceled if this fraction of its parts' worn lengths is all that's
// left. Its square is 10 times `rounding`, so rounding can't make an exact repeat look new.
pub const unresolved_fraction = 1e-6

// An error is resolved if the rows' own can't be further from it than this fraction.
const error_fraction = 0.01

// Whether rounding could be a tenth of the total weight.
fn is_weight_drowned(moments: Moments) -> Bool {
  not (moments.weight_wear() * unresolved_fraction.powi(2) <= 1.0)
}

// Whether a column's wear is past 1e6, or the total weight's too great, so that the sums no longer
// describe its remaining rows. They can't even tell if it has become constant. That's one of the
// ways for a column to be lost.
pub fn is_drowned(moments: Moments, column: Int) -> Bool {
  if not moments.is_worn() { return false }
  is_weight_drowned(moments)
    or moments.squares(column).sqrt() < unresolved_fraction * moments.worn_length(column)
}

// How far rounding may have moved a column's mean.
pub fn mean_doubt(moments: Moments, column: Int) -> F64 {
  if is_weight_drowned(moments) { return F64.infinity() }
  rounding * moments.worn_length(column) / moments.total_weight().sqrt()
    * moments.weight_wear().sqrt()
}

// The largest standard deviation that a column could have if it's too small for the sums to show.
pub fn unseen_spread(moments: Moments, column: Int) -> F64 {
  if moments.varies[column] and moments.worn_length(column) == 0.0 {
    smallest_deviation
  } else {
    0.0
  }
}

// An error as the sums give it, and the least and the most that the rows themselves could give.
pub data Estimate { value: F64, least: F64, most: F64 }

pub fn Estimate.is_resolved(self) -> Bool {
  (1.0 - error_fraction) * @most <= @value <= (1.0 + error_fraction) * @least
}

// How far rounding may move the squares of a combination whose parts' worn lengths total this.
pub fn squares_doubt(parts: F64) -> F64 { rounding * parts.powi(2) }

// When a combination cancels only rounding is left, which may be negative. So its squares never
// count as less than the sums can resolve, and claim no false certainty.
pub fn floored(squares: F64, parts: F64) -> F64 { max(squares, squares_doubt(parts)) }

// The length of such a combination. An error is that over the root of the total weight, so its
// bounds allow for the rounding in that too.
pub fn length_of(moments: Moments, squares: F64, parts: F64) -> Estimate {
  (doubt, weight_doubt) = (squares_doubt(parts), rounding * moments.weight_wear())
  Estimate {
    value: floored(squares, parts).sqrt(),
    least: (max(squares - doubt, 0.0) / (1.0 + weight_doubt)).sqrt(),
    most: ((max(squares, 0.0) + doubt) / max(1.0 - weight_doubt, 0.0)).sqrt(),
  }
}
