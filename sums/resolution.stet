// What can be told from sums, given their rounding.

import ./moments { Moments }

// How far rounding may move a cross product, as a share of its two columns' scales. A batch's sums
// can lose 9e-14 at worst, as tests/rounding.tests works out. Merges and take-outs add next to
// nothing, and the rest is room for the sweeps.
pub const rounding = 1e-13

// A combination of columns has canceled if this fraction of its parts' scales is all that's left.
// Its square is 10 times `rounding`, so rounding can't make an exact repeat look new.
pub const unresolved_fraction = 1e-6

// Whether a column's variation has all been taken out, as far as the sums can tell.
pub fn is_unresolved(moments: Moments, column: Int) -> Bool {
  moments.removed is not none
    and moments.squares(column).sqrt() < unresolved_fraction * moments.scale(column)
}

// A column's length as a fraction of its scale, or 0 if it has no measurable spread.
pub fn relative_length(moments: Moments, column: Int) -> F64 {
  length = moments.length(column)
  if length == 0.0 or is_unresolved(moments, column) { 0.0 } else { length / moments.scale(column) }
}
