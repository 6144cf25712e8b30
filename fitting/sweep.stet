// Regresses the target and each candidate on a growing set of predictors.
//
// Everything here is in standard units, where each centered column has length 1. So no threshold
// depends on the units that the data came in.

import math
import ../sums/moments { Moments }
import ../sums/vector { add_lanes, lanes, load, plus_magnitudes, plus_multiple, zeros }

// How far rounding may move a correlation. A batch's sums can lose about 5e-14 at worst, merges add
// next to nothing, and the rest is room for the sweeps.
pub const rounding = 1e-13

// A combination of columns has canceled if this fraction of its parts' lengths is all that's left.
// Its square is 1,000 times `rounding`, so rounding can't make a repeat look new.
const repeat_fraction = 1e-5

// What the predictors leave of a column that isn't one. The lists have an item for each predictor.
type Residual {
  // Its share of the column's variance.
  share: F64,
  // Its product with the target's residual.
  with_target: F64,
  // The total length of the parts that make it: the column itself and each weighted predictor.
  parts_length: F64 = 1.0,
  weights: List<F64> = [],
  // The column's product with the residual that each predictor had when it entered.
  products: List<F64> = [],
}

// A column that's about to be a predictor. `steps` is its `products`, each divided by the share
// that that predictor had.
type Pivot { residual: Residual, steps: List<F64> }

// A predictor's share and weights at the time that it entered.
type Entered { share: F64, weights: List<F64> }

pub type Sweep {
  moments: read Moments,
  target: Size,
  // In the order that they entered.
  pub readonly predictors: List<Size>,
  // Each centered column's length in its own units, or 0 if it has no measurable spread.
  lengths: List<F64>,
  entered: List<Entered>,
  // None for a column that has entered, was dropped or was never a candidate.
  residuals: List<Residual?>,
}

pub fn Sweep.new(moments: Moments, target: Size, candidates: [Size]) -> Sweep {
  width = moments.means.size
  lengths = List.filled_by(width, column => moments.length(column))

  var residuals = List<Residual?>.filled(width, none)
  for column in candidates + [target] {
    residuals[column] = Residual {
      share: correlation(moments, lengths, column, column),
      with_target: correlation(moments, lengths, column, target),
    }
  }

  Sweep { moments, target, predictors: [], lengths, entered: [], residuals }
}

fn correlation(moments: Moments, lengths: [F64], a: Size, b: Size) -> F64 {
  scale = lengths[a] * lengths[b]
  if scale > 0.0 { moments.product(a, b) / scale } else { 0.0 }
}

fn Sweep.residual(self, column: Size) -> read Residual {
  @residuals[column] else panic("only the target and the waiting candidates are asked about")
}

// Makes a candidate a predictor.
pub fn Sweep.enter(edit self, column: Size) {
  pivot = @pivot(column)
  @drop(column)

  for other, edit residual in @residuals {
    if edit residual is some(rest) {
      rest.remove(pivot, correlation(@moments, @lengths, other, column))
    }
  }

  @predictors.push(column)
  @entered.push(Entered { share: pivot.residual.share, weights: pivot.residual.weights })
}

// Stops keeping track of a candidate.
pub fn Sweep.drop(edit self, column: Size) { @residuals[column] = none }

fn Sweep.pivot(self, column: Size) -> Pivot {
  residual = @residual(column)
  steps = List.filled_by(@entered.size, at => residual.products[at] / @entered[at].share)
  Pivot { residual, steps }
}

// Takes out what the pivot explains, given the two columns' correlation.
simd fn Residual.remove(edit self, pivot: Pivot, with_pivot: F64) {
  require pivot.residual.share > 0.0

  product = with_pivot - math.dot(@products, pivot.steps)
  weight = product / pivot.residual.share
  @share -= weight * product
  @with_target -= weight * pivot.residual.with_target
  @parts_length = 1.0 + weight.abs() + add_multiple(edit @weights, -weight, pivot.residual.weights)
  @weights.push(weight)
  @products.push(product)
}

// Returns the total magnitude of the new values.
inline fn add_multiple(edit values: [F64], factor: F64, others: [F64]) -> F64 {
  added = others[..values.size]
  var magnitudes = zeros, at: Size = 0
  while at + lanes <= values.size {
    sum = plus_multiple(load(values, at), factor, load(added, at))
    for k in 0..lanes { values[at + k] = sum[k] }
    magnitudes = plus_magnitudes(magnitudes, sum)
    at += lanes
  }

  var total = add_lanes(magnitudes)
  for rest in at..values.size {
    values[rest] = factor.mul_add(added[rest], values[rest])
    total += values[rest].abs()
  }

  total
}

// The shortest residual that sums can tell from none, given the total length of its parts.
pub fn resolution(parts_length: F64) -> F64 { rounding.sqrt() * parts_length }

// The share of a column's variance that the predictors leave. In a perfect fit only rounding is
// left, which may be negative. So this is never less than the sums can resolve, and claims no false
// certainty.
fn Residual.unexplained(self) -> F64 { max(@share, @smallest_share()) }

fn Residual.smallest_share(self) -> F64 { resolution(@parts_length).powi(2) }

fn Residual.negligible_length(self) -> F64 { repeat_fraction * @parts_length }

fn Residual.has_canceled(self) -> Bool { not (@share > @negligible_length().powi(2)) }

// The further share of the target's variance that a candidate would explain if it entered.
pub fn Sweep.gain(self, candidate: Size) -> F64 {
  @residual(candidate).with_target.powi(2) / @residual(candidate).share
}

// How many standard errors from zero a candidate's coefficient would be if it entered, with
// `spare_rows` degrees of freedom left. A gain that's too small to resolve counts as none.
pub fn Sweep.t_to_enter(self, candidate: Size, spare_rows: Int) -> F64 {
  gain = @gain(candidate)
  smallest = @residual(@target).smallest_share()
  if gain <= smallest { return 0.0 }
  (gain * F64(spare_rows) / max(@residual(@target).unexplained() - gain, smallest)).sqrt()
}

// If a candidate is a combination of the predictors, returns those that take part in it.
pub fn Sweep.repeated_by(self, candidate: Size) -> List<Size>? {
  residual = @residual(candidate)
  if not residual.has_canceled() { return none }

  var parts = List<Size>()
  for at, weight in residual.weights {
    if weight.abs() > residual.negligible_length() { parts.push(@predictors[at]) }
  }

  parts.sorted()
}

// The first of some candidates that would be a combination of the predictors if `next` entered.
pub fn Sweep.first_repeat_after(self, next: Size, candidates: [Size]) -> Size? {
  pivot = @pivot(next)
  for candidate in candidates {
    var trial = copy @residual(candidate)
    trial.remove(pivot, correlation(@moments, @lengths, candidate, next))
    if trial.has_canceled() { return candidate }
  }

  none
}

// The target's regression on the predictors, which are numbered in the order that they entered.
pub data Solution {
  target: Size,
  predictors: List<Size>,
  lengths: List<F64>,
  weights: List<F64>,
  unexplained: F64,
  parts_length: F64,
  // The inverse of the predictors' correlation matrix, row by row.
  inverse: List<F64>,
}

pub fn Sweep.solution(self) -> Solution {
  residual = @residual(@target)
  Solution {
    target: @target,
    predictors: @predictors,
    lengths: @lengths,
    weights: residual.weights,
    unexplained: residual.unexplained(),
    parts_length: residual.parts_length,
    inverse: inverse_of(@entered),
  }
}

// A predictor's residual was itself less its weighted forerunners. Each adds the products of those
// amounts, over its share.
simd fn inverse_of(entered: [Entered]) -> List<F64> {
  size = entered.size
  var inverse = List.filled(size * size, 0.0)
  for a in 0..size {
    edit row = inverse.chunk(a, size)[..a + 1]
    for b, weight in entered[a].weights { row[b] = -weight / entered[a].share }
    row[a] = 1.0 / entered[a].share
    for later in entered[a + 1..] {
      (weights, factor) = (later.weights[..row.size], later.weights[a] / later.share)
      for b in 0..row.size { row[b] += factor * weights[b] }
    }
  }

  for a in 0..size {
    for b in 0..a { inverse[b * size + a] = inverse[a * size + b] }
  }

  inverse
}

pub fn Solution.inverse_row(self, predictor: Size) -> [F64] {
  @inverse.chunk(predictor, @predictors.size)
}

// How far a weight moves, to first order, if each correlation is off by `rounding`.
pub fn Solution.tolerance(self, predictor: Size) -> F64 {
  rounding * @parts_length * math.sum_of(@inverse_row(predictor), entry => entry.abs())
}
