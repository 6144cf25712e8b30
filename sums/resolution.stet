// What can be told from sums, given their rounding.

import ./moments { Moments, smallest_deviation }

// How far rounding may move a cross product, as a share of its two columns' scales. A batch's sums
// can lose 9e-14 at worst, as tests/rounding.tests works out. Merges and take-outs add next to
// nothing, and the rest is room for the sweeps.
pub const rounding = 1e-13

// A combination of columns has canceled if this fraction of its parts' scales is all that's left.
// Its square is 10 times `rounding`, so rounding can't make an exact repeat look new.
pub const unresolved_fraction = 1e-6

// An error is resolved if the rows' own can't be further from it than this fraction.
const error_fraction = 0.01

// Whether rounding could be a tenth of the total weight.
fn is_weight_lost(moments: Moments) -> Bool {
  not (moments.turnover() * unresolved_fraction.powi(2) <= 1.0)
}

// Whether so much was taken out that the sums no longer describe a column's remaining rows. They
// can't tell if it has become constant or been drowned.
pub fn is_lost(moments: Moments, column: Int) -> Bool {
  if moments.removed is none { return false }
  is_weight_lost(moments)
    or moments.squares(column).sqrt() < unresolved_fraction * moments.scale(column)
}

// How far rounding may have moved a column's mean.
pub fn mean_doubt(moments: Moments, column: Int) -> F64 {
  if is_weight_lost(moments) { return F64.infinity() }
  rounding * moments.scale(column) / moments.total_weight().sqrt() * moments.turnover().sqrt()
}

// The largest standard deviation that a column could have if it's too small for the sums to show.
pub fn unseen_spread(moments: Moments, column: Int) -> F64 {
  if moments.varies[column] and moments.scale(column) == 0.0 { smallest_deviation } else { 0.0 }
}

// An error as the sums give it, and the least and the most that the rows themselves could give.
pub data Estimate { value: F64, least: F64, most: F64 }

pub fn Estimate.is_resolved(self) -> Bool {
  (1.0 - error_fraction) * @most <= @value <= (1.0 + error_fraction) * @least
}

// The length of a combination of columns, from its squares and the total scale of its parts. When
// they cancel only rounding is left, which may be negative. An error is such a length over the root
// of the total weight, so its bounds allow for the rounding in that too.
pub fn length_of(moments: Moments, squares: F64, parts_scale: F64) -> Estimate {
  (doubt, weight_doubt) = (rounding * parts_scale.powi(2), rounding * moments.turnover())
  Estimate {
    value: max(squares, doubt).sqrt(),
    least: (max(squares - doubt, 0.0) / (1.0 + weight_doubt)).sqrt(),
    most: ((max(squares, 0.0) + doubt) / max(1.0 - weight_doubt, 0.0)).sqrt(),
  }
}
