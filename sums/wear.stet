// Wear is the rounding that rows leave behind when they're taken out.
//
// A column's *length* is the root of its centered squares. Its rounding errors are a share of its
// *worn length*, which is that times its wear, by README.md's formula. The code keeps the two
// lengths and not their ratio, since a column that varied only in what was taken out has no length.

part of moments

// Whether any used row has been taken out of these sums, or of any that went into them.
pub fn Moments.is_worn(self) -> Bool { @removed is not none }

// The rows that were taken out count twice, as they were rounded both on their way in and on their
// way out.
pub fn Moments.worn_length(self, column: Int) -> F64 {
  removed = @removed else return @length(column)
  left_behind = 2.0.sqrt() * removed.length_around(column, @means[column])
  @measurable(@squares(column).sqrt().hypot(left_behind))
}

// The total weight's rounding errors are a share of this many times that total.
pub fn Moments.weight_wear(self) -> F64 {
  1.0 + 2.0 * (@removed?.weight else 0.0) / @total_weight()
}
