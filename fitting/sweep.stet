// Regresses every column on a growing set of predictors, by sweeping their correlation matrix.
//
// Everything here is in standard units, where each centered column has length 1. So no threshold
// depends on the units that the data came in.

import math
import ../sums/moments { Moments }

// How far rounding may move a correlation. A block's sums can lose 3e-14 at worst, merges add next
// to nothing, and the rest is room for the sweeps.
pub const rounding = 1e-13

// A combination of columns has canceled if this fraction of its parts' lengths is all that's left.
// Its square is 1,000 times `rounding`, so rounding can't make a repeat look new.
const repeat_fraction = 1e-5

pub type Sweep {
  // In the order that they entered.
  pub readonly predictors: List<Size>,
  // Each centered column's length in its own units, or 0 if it has no measurable spread.
  pub readonly lengths: List<F64>,
  // A symmetric matrix, row by row. Between two predictors it has minus their inverse correlations,
  // between a predictor and another column a weight, and elsewhere what's left unexplained.
  cells: List<F64>,
}

pub fn Sweep.new(moments: Moments) -> Sweep {
  width = moments.means.size
  lengths = List.filled_by(width, column => moments.length(column))

  var cells = List<F64>()
  for a in 0..width {
    for b in 0..width {
      scale = lengths[a] * lengths[b]
      cells.push(if scale > 0.0 { moments.product(a, b) / scale } else { 0.0 })
    }
  }

  Sweep { predictors: [], lengths, cells }
}

// Makes a column a predictor.
pub simd fn Sweep.enter(edit self, column: Size) {
  require @cell(column, column) > 0.0

  width = @lengths.size
  pivot_row = copy @cells.chunk(column, width)
  pivot = pivot_row[column]
  for a in 0..width {
    weight = pivot_row[a] / pivot
    edit row = @cells.chunk(a, width)
    for b in 0..width { row[b] -= weight * pivot_row[b] }
    row[column] = weight
  }

  for b, edit cell in @cells.chunk(column, width) { cell = pivot_row[b] / pivot }
  @cells[column * width + column] = -1.0 / pivot
  @predictors.push(column)
}

fn Sweep.cell(self, a: Size, b: Size) -> F64 { @cells[a * @lengths.size + b] }

// A predictor's coefficient in the regression of a column that isn't one.
pub fn Sweep.weight(self, predictor: Size, column: Size) -> F64 { @cell(column, predictor) }

// An entry in the inverse of the predictors' correlation matrix.
pub fn Sweep.inverse(self, a: Size, b: Size) -> F64 { -@cell(a, b) }

// The total length of the parts that make a column's residual: itself and each weighted predictor.
fn Sweep.parts_length(self, column: Size) -> F64 {
  1.0 + math.sum_of(@predictors, predictor => @weight(predictor, column).abs())
}

// The shortest residual that sums can tell from none, given the total length of its parts.
pub fn resolution(parts_length: F64) -> F64 { rounding.sqrt() * parts_length }

// The share of a column's variance that the predictors leave. In a perfect fit only rounding is
// left, which may be negative. So this is never less than the sums can resolve, and claims no false
// certainty.
pub fn Sweep.unexplained(self, column: Size) -> F64 {
  max(@cell(column, column), @smallest_share(column))
}

fn Sweep.smallest_share(self, column: Size) -> F64 { resolution(@parts_length(column)).powi(2) }

// The further share of the target's variance that a candidate would explain if it entered.
pub fn Sweep.gain(self, candidate: Size, target: Size) -> F64 {
  @cell(target, candidate).powi(2) / @cell(candidate, candidate)
}

// How many standard errors from zero a candidate's coefficient would be if it entered, with
// `spare_rows` degrees of freedom left. A gain that's too small to resolve counts as none.
pub fn Sweep.t_to_enter(self, candidate: Size, target: Size, spare_rows: Int) -> F64 {
  gain = @gain(candidate, target)
  smallest = @smallest_share(target)
  if gain <= smallest { return 0.0 }
  (gain * F64(spare_rows) / max(@unexplained(target) - gain, smallest)).sqrt()
}

// How far a weight moves, to first order, if each correlation is off by `rounding`.
pub fn Sweep.tolerance(self, predictor: Size, column: Size) -> F64 {
  rounding * @parts_length(column)
    * math.sum_of(@predictors, other => @inverse(predictor, other).abs())
}

// If a column is a combination of the predictors, returns those that take part in it.
pub fn Sweep.repeated_by(self, column: Size) -> List<Size>? {
  negligible = repeat_fraction * @parts_length(column)
  if @cell(column, column) > negligible * negligible { return none }
  @predictors.filter(predictor => @weight(predictor, column).abs() > negligible).sorted()
}
