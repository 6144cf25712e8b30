// What can be told from sums, given their rounding.

import ./moments { Moments }

// How far rounding may move a cross product, as a share of its two columns' scales. A batch's sums
// can lose 9e-14 at worst, as tests/rounding.tests works out. Merges and take-outs add next to
// nothing, and the rest is room for the sweeps.
pub const rounding = 1e-13

// A combination of columns has canceled if this fraction of its parts' scales is all that's left.
// Its square is 10 times `rounding`, so rounding can't make an exact repeat look new.
pub const unresolved_fraction = 1e-6

// An error is resolved if the rows' own can't be further from it than this fraction.
const error_fraction = 0.01

// An unresolved column passes for a constant if the spread that it could hide is at most this
// fraction of its mean.
const hidden_fraction = 0.01

// Whether a column's variation has all been taken out, as far as the sums can tell.
pub fn is_unresolved(moments: Moments, column: Int) -> Bool {
  moments.removed is not none
    and moments.squares(column).sqrt() < unresolved_fraction * moments.scale(column)
}

// A column's length as a fraction of its scale, or 0 if it has no measurable spread.
pub fn relative_length(moments: Moments, column: Int) -> F64 {
  length = moments.length(column)
  if length == 0.0 or is_unresolved(moments, column) { 0.0 } else { length / moments.scale(column) }
}

// Whether so much was taken out that the sums no longer describe a column's remaining rows. That's
// so for every column if rounding could be a tenth of the total weight.
pub fn is_lost(moments: Moments, column: Int) -> Bool {
  if moments.removed is none { return false }
  if not (moments.turnover() * unresolved_fraction.powi(2) <= 1.0) { return true }
  is_unresolved(moments, column) and not passes_for_constant(moments, column)
}

// The sums can't tell a constant from a spread that rounding has drowned, so this goes by the mean.
// Either it dwarfs any such spread, or it's zero but for rounding, as an unused indicator's is.
fn passes_for_constant(moments: Moments, column: Int) -> Bool {
  // Squares that are more than rounding show that it isn't one.
  if moments.product(column, column).abs().sqrt() > rounding.sqrt() * moments.scale(column) {
    return false
  }

  level = moments.means[column].high.abs()
  scale = moments.scale(column) / moments.total_weight().sqrt()
  doubt = mean_doubt(moments, column)

  // A lone row has no spread to hide, so only its mean is in doubt.
  hidden = if moments.rows == 1 { doubt } else { unresolved_fraction * scale }
  hidden <= hidden_fraction * level or level <= doubt
}

// How far rounding may have moved a column's mean.
pub fn mean_doubt(moments: Moments, column: Int) -> F64 {
  rounding * moments.scale(column) / moments.total_weight().sqrt() * moments.turnover().sqrt()
}

// An error as the sums give it, and the least and the most that the rows themselves could give.
pub data Estimate { value: F64, least: F64, most: F64 }

pub fn Estimate.is_resolved(self) -> Bool {
  (1.0 - error_fraction) * @most <= @value <= (1.0 + error_fraction) * @least
}

// The length of a combination of columns, from its squares and the total scale of its parts. When
// they cancel only rounding is left, which may be negative. An error is such a length over the root
// of the total weight, so its bounds allow for the rounding in that too.
pub fn length_of(moments: Moments, squares: F64, parts_scale: F64) -> Estimate {
  (doubt, weight_doubt) = (rounding * parts_scale.powi(2), rounding * moments.turnover())
  Estimate {
    value: max(squares, doubt).sqrt(),
    least: (max(squares - doubt, 0.0) / (1.0 + weight_doubt)).sqrt(),
    most: ((max(squares, 0.0) + doubt) / max(1.0 - weight_doubt, 0.0)).sqrt(),
  }
}
