// Regresses the target and each candidate on a growing set of predictors.
//
// Each column is measured in units of its worn length (sums/wear.stet). So no threshold depends on
// the units that the data came in, and rounding moves every correlation alike. A column's own
// length is then 1 over its wear.

import math
import ../sums/moments { Moments }
import ../sums/resolution { rounding, unresolved_fraction }
import ../sums/vector {
  Vector, abs, add_lanes, lanes, plus_magnitudes, plus_multiple, plus_products,
}
import ./rows { Rows }

// Rounded data leaves more of a combination than `unresolved_fraction`, so it has also canceled if
// what's left is within both of these. Parts that are nearly alike can dwarf the column, and then
// the first alone would take most of it.
const parts_fraction = 1e-5
const own_fraction = 0.01

// A candidate whose standard deviation is at most this fraction of its mean varies only by
// rounding.
const constant_fraction = 5e-16

// What the predictors leave of a column.
type Residual {
  column: Size,
  // Its squares, as a share of the square of the column's worn length.
  share: F64,
  // Its product with the target's residual.
  with_target: F64,
  // The column's own length.
  length: F64,
  // Totals over the parts that make it: the column itself, and each predictor times its multiple.
  // The two are the same if there's no wear.
  parts_length: F64,
  parts_worn_length: F64 = 1.0,
}

// A column that's about to be predictor `number`. `steps` is its products, each divided by the
// share that that predictor had.
type Pivot {
  residual: Residual,
  number: Size,
  multiples: List<Vector>,
  steps: List<Vector>,
  // Each predictor's length and then its own, or none if there's no wear and they're all 1.
  lengths: List<Vector>?,
}

pub type Sweep {
  pub readonly moments: read Moments,
  pub readonly target: Size,
  // In the order that they entered.
  pub readonly predictors: List<Size>,
  // Each column's worn length in the data's units, or 0 if it counts as constant.
  worn_lengths: List<F64>,
  // First each predictor's, as it was when it entered. The target's and the waiting candidates'
  // follow in any order.
  residuals: List<Residual>,
  // Where each column's residual is. It's none once the column has entered or been dropped.
  places: List<Size?>,
  // A row for each residual, with the multiple of each predictor that was subtracted, and then
  // zeros. The predictors come first, so the row at place p needs room for only p of them, and one
  // more for a trial.
  multiples: Rows,
  // Likewise the column's product with the residual that each predictor had when it entered.
  products: Rows,
}

// `places` and `residuals` agree on where each column that's in play is.
pub spec fn Sweep.is_sound(self) -> Bool {
  @predictors.size <= @residuals.size
    and (every at in @predictors.size..@residuals.size {
      @residuals[at].column < @places.size and @places[@residuals[at].column] == at
    })
    and every column in 0..@places.size {
      if @places[column] is some(at) {
        @predictors.size <= at < @residuals.size and @residuals[at].column == column
      }
    }
}

// Whether the predictors leave enough of a candidate that it's no repeat of them.
pub spec fn Sweep.is_new(self, column: Size) -> Bool {
  column < @places.size
    and @places[column] is some(at)
    and at < @residuals.size
    and not @residuals[at].has_canceled()
}

pub fn Sweep.new(moments: Moments, target: Size, candidates: [Size]) -> Sweep {
  proved require not candidates.has(target)
  proved require every later in 0..candidates.size {
    every earlier in 0..later { candidates[earlier] != candidates[later] }
  }

  claim result.is_sound() and result.target == target and result.predictors.is_empty()
  claim result.moments.is_worn() == moments.is_worn()

  width = moments.means.size
  worn_lengths = List.filled_by(width, column => {
    if column != target and is_constant(moments, column) {
      0.0
    } else {
      moments.worn_length(column)
    }
  })

  var residuals = List<Residual>(), places = List<Size?>.filled(width, none)
  columns = candidates + [target]
  for at, column in columns {
    invariant residuals.size == at
    invariant every done in 0..at {
      residuals[done].column == columns[done]
        and columns[done] < places.size
        and places[columns[done]] == done
    }

    places[column] = residuals.size
    length = if worn_lengths[column] > 0.0 {
      moments.squares(column).sqrt() / worn_lengths[column]
    } else {
      0.0
    }

    with_target = moments.correlation(worn_lengths, column, target)
    residuals.push(Residual {
      column,
      share: length.powi(2),
      with_target,
      length,
      parts_length: length,
    })
  }

  (multiples, products) = (Rows.new(residuals.size), Rows.new(residuals.size))
  Sweep { moments, target, predictors: [], worn_lengths, residuals, places, multiples, products }
}

fn is_constant(moments: Moments, column: Size) -> Bool {
  moments.spread(column) <= constant_fraction * moments.means[column].high.abs()
}

fn Sweep.place(self, column: Size) -> Size {
  @places[column] else panic("only the target and the waiting candidates are asked about")
}

fn Sweep.residual(self, column: Size) -> Residual { @residuals[@place(column)] }

fn Sweep.multiples_of(self, column: Size) -> List<F64> {
  @multiples.numbers(@place(column), @predictors.size)
}

// Makes a candidate a predictor.
pub simd fn Sweep.enter(edit self, column: Size) {
  // So no caller can let a repeat into a model.
  proved require @is_sound() and @is_new(column)
  claim @is_sound() and @target == old @target and @predictors == old @predictors + [column]

  (pivot, place) = (@pivot(column), @predictors.size)
  @move_to(place, column)
  @places[column] = none
  @predictors.push(column)

  // These are scattered, so they're read together, where the waits for memory overlap.
  waiting = @residuals[place + 1..]
  correlations = waiting.map(other => @moments.correlation(@worn_lengths, other.column, column))
  for offset, with_pivot in correlations {
    at = place + 1 + offset
    @residuals[at].remove(pivot, with_pivot, edit @multiples.row(at), edit @products.row(at))
  }
}

// Stops keeping track of a candidate.
pub fn Sweep.drop(edit self, column: Size) {
  proved require @is_sound()
  claim @is_sound() and every other: Size {
    other == column or @is_new(other) == (old self).is_new(other)
  }

  @move_to(@residuals.size - 1, column)
  @places[column] = none
  @residuals.truncate(@residuals.size - 1)
}

// Has a candidate change places with whichever column is at `to`.
fn Sweep.move_to(edit self, to: Size, column: Size) {
  proved require @is_sound()
    and (to >= @predictors.size or @places.get(column) is not some(some(_)))
  claim @is_sound() and @places.size == old @places.size and @residuals.size == old @residuals.size
  claim column < @places.size and @places[column] == to
  claim every other: Size { @is_new(other) == (old self).is_new(other) }

  from = @place(column)
  @places.swap(column, @residuals[to].column)
  @residuals.swap(from, to)
  @multiples.swap(from, to)
  @products.swap(from, to)
}

fn Sweep.pivot(self, column: Size) -> Pivot {
  (place, number) = (@place(column), @predictors.size)
  size = number.ceil_div(lanes)
  var steps = copy @products.row(place)[..size]
  for at in 0..number { steps[at / lanes][at % lanes] /= @residuals[at].share }
  lengths = if @moments.is_worn() { some(@lengths_with(column)) } else { none }
  Pivot {
    residual: @residuals[place],
    number,
    multiples: @multiples.row(place)[..size],
    steps,
    lengths,
  }
}

fn Sweep.lengths_with(self, column: Size) -> List<Vector> {
  number = @predictors.size
  var lengths = List.filled(number / lanes + 1, [0.0; lanes])
  for at in 0..number { lengths[at / lanes][at % lanes] = @residuals[at].length }
  lengths[number / lanes][number % lanes] = @residual(column).length
  lengths
}

// Takes out what the pivot explains, given the two columns' correlation.
inline fn Residual.remove(
  edit self,
  pivot: Pivot,
  with_pivot: F64,
  edit multiples: [Vector],
  edit products: [Vector],
) {
  require pivot.residual.share > 0.0
  claim @column == old @column

  size = pivot.steps.size
  product = with_pivot - dot(products[..size], pivot.steps)
  multiple = product / pivot.residual.share
  @share -= multiple * product
  @with_target -= multiple * pivot.residual.with_target
  @parts_worn_length =
    1.0 + multiple.abs() + add_multiple(edit multiples[..size], -multiple, pivot.multiples)
  multiples[pivot.number / lanes][pivot.number % lanes] = multiple
  products[pivot.number / lanes][pivot.number % lanes] = product
  @parts_length = if pivot.lengths is some(lengths) {
    @length + sum_of_magnitudes(multiples[..lengths.size], lengths)
  } else {
    @parts_worn_length
  }
}

inline fn dot(a: [Vector], b: [Vector]) -> F64 {
  require a.size == b.size

  var sum = [0.0; lanes]
  for at in 0..a.size { sum = plus_products(sum, a[at], b[at]) }
  add_lanes(sum)
}

// Each is multiplied by its factor, here and in the next.
inline fn sum_of_squares(values: [Vector], factors: [Vector]) -> F64 {
  require values.size == factors.size

  var sum = [0.0; lanes]
  for at, vector in values {
    sum = plus_products(sum, vector, plus_products([0.0; lanes], vector, factors[at]))
  }

  add_lanes(sum)
}

inline fn sum_of_magnitudes(values: [Vector], factors: [Vector]) -> F64 {
  require values.size == factors.size

  var sum = [0.0; lanes]
  for at, vector in values { sum = plus_products(sum, abs(vector), factors[at]) }
  add_lanes(sum)
}

// Returns the total magnitude of the new values.
inline fn add_multiple(edit values: [Vector], factor: F64, others: [Vector]) -> F64 {
  require values.size == others.size

  var magnitudes = [0.0; lanes]
  for at, edit vector in values {
    vector = plus_multiple(vector, factor, others[at])
    magnitudes = plus_magnitudes(magnitudes, vector)
  }

  add_lanes(magnitudes)
}

// The share that the predictors leave, or the least that the sums can resolve if that's more.
fn Residual.unexplained(self) -> F64 { resolution.floored(@share, @parts_worn_length) }

// The largest share that counts as nothing beside parts of this total size.
fn Residual.bar(self, parts: F64) -> F64 {
  for_rounded_data = min(parts_fraction * @parts_length, own_fraction * @length)
  max(unresolved_fraction * parts, for_rounded_data).powi(2)
}

// Whether too little is left for it to enter, because it's a repeat or because it's worn.
fn Residual.has_canceled(self) -> Bool { not (@share > @bar(@parts_worn_length)) }

// How much further rounding may have moved two residuals' product than if there were no wear.
fn Residual.wear_doubt(self, other: Residual) -> F64 {
  rounding * (@parts_worn_length * other.parts_worn_length - @parts_length * other.parts_length)
}

// The further share of the target's variance that a candidate would explain if it entered.
pub fn Sweep.gain(self, candidate: Size) -> F64 {
  @residual(candidate).with_target.powi(2) / @residual(candidate).share
}

// The fraction of a candidate's gain that may be rounding. It's a tenth for one that only just
// escapes being a repeat.
pub fn Sweep.gain_doubt(self, candidate: Size) -> F64 {
  resolution.squares_doubt(@residual(candidate).parts_worn_length) / @residual(candidate).share
}

// How many standard errors from zero a candidate's coefficient would be if it entered, with
// `spare_rows` degrees of freedom left. One that would be within its tolerance of zero counts as 0.
pub fn Sweep.t_to_enter(self, candidate: Size, spare_rows: Int) -> F64 {
  pivot = @pivot(candidate)
  left = @residual_after(pivot, @target)
  doubt = rounding * left.parts_worn_length * pivot.residual.parts_worn_length
  if pivot.residual.with_target.abs() <= doubt { return 0.0 }
  (@gain(candidate) * F64(spare_rows) / left.unexplained()).sqrt()
}

// Whether a candidate could clear `min_t` in sums that nothing was taken out of. This is
// `t_to_enter` by lengths that aren't worn, with all of wear's rounding in the candidate's favor.
pub fn Sweep.wear_could_hide(self, candidate: Size, spare_rows: Int, min_t: F64) -> Bool {
  claim @moments.is_worn() or not result

  if not @moments.is_worn() or @worn_lengths[@target] == 0.0 { return false }

  (own, target) = (@residual(candidate), @residual(@target))
  parts_length = @residual_after(@pivot(candidate), @target).parts_length
  with_target = own.with_target.abs() + own.wear_doubt(target)
  if with_target <= rounding * parts_length * own.parts_length { return false }

  gain = with_target.powi(2) / (own.share - own.wear_doubt(own))
  left = resolution.floored(target.share - target.wear_doubt(target) - gain, parts_length)
  (gain * F64(spare_rows) / left).sqrt() > min_t
}

// What would be left of a column if the pivot entered.
fn Sweep.residual_after(self, pivot: Pivot, column: Size) -> Residual {
  place = @place(column)
  var trial = @residuals[place]
  var multiples = copy @multiples.row(place), products = copy @products.row(place)
  with_pivot = @moments.correlation(@worn_lengths, column, pivot.residual.column)
  trial.remove(pivot, with_pivot, edit multiples, edit products)
  trial
}

// What keeps a candidate from entering.
pub type Obstacle =
  | constant
  // It's a combination of these predictors, which are in the order of the columns.
  | combination(List<Size>)
  // Wear may be all that keeps it out.
  | lost

// Returns none if the predictors leave enough of a candidate for it to enter.
pub fn Sweep.obstacle(self, candidate: Size) -> Obstacle? {
  claim (result is none) == @is_new(candidate)
  claim @moments.is_worn() or result is not some(:lost)

  residual = @residual(candidate)
  if not residual.has_canceled() { return none }
  if resolution.is_drowned(@moments, candidate) { return :lost }
  if not (residual.length > 0.0) { return :constant }

  // It's only a repeat if the sums resolve that what's left is under the bar that it would have
  // without any wear.
  if @moments.is_worn() and residual.unexplained() > residual.bar(residual.parts_length) {
    return :lost
  }

  :combination(@parts_of(candidate).sorted())
}

// A repeat's largest parts, as many as it takes for it to repeat just those and for the rest to
// make up little of it. The rest are judged together, as small ones add up and large ones can
// cancel.
simd fn Sweep.parts_of(self, repeat: Size) -> List<Size> {
  (residual, multiples) = (@residual(repeat), @multiples_of(repeat))
  var parts = List<Size>(), parts_length = residual.length

  // The other parts' total is kept as its product with each predictor's residual. Its share of the
  // variance is the sum of their squares, each over that residual's share.
  var rest = copy @products.row(@place(repeat))[..multiples.size.ceil_div(lanes)]
  var per_share = List.filled(rest.size, [0.0; lanes])
  for at in 0..multiples.size {
    per_share[at / lanes][at % lanes] = 1.0 / @residuals[at].share
  }

  sizes = List.filled_by(multiples.size, at => multiples[at].abs() * @residuals[at].length)
  for at in List.filled_by(multiples.size, at => at).sorted_by(at => -sizes[at]) {
    rest_share = sum_of_squares(rest, per_share)
    left = Residual { ..residual, share: residual.share + rest_share, parts_length }
    if left.share <= left.bar(parts_length)
        and rest_share <= (own_fraction * residual.length).powi(2) {
      break
    }

    products = @products.row(at)
    _ = add_multiple(edit rest[..products.size], -multiples[at], products)
    rest[at / lanes][at % lanes] -= multiples[at] * @residuals[at].share
    parts.push(@predictors[at])
    parts_length += sizes[at]
  }

  parts
}

// The first of some candidates that would be a combination of the predictors if `next` entered.
pub fn Sweep.first_repeat_after(self, next: Size, candidates: [Size]) -> Size? {
  claim if result is some(candidate) { candidates.has(candidate) }

  pivot = @pivot(next)
  for candidate in candidates {
    if @residual_after(pivot, candidate).has_canceled() { return candidate }
  }

  none
}

// The target's regression on the predictors, which are numbered in the order that they entered.
pub data Solution {
  target: Size,
  predictors: List<Size>,
  worn_lengths: List<F64>,
  // Standardized, by the worn lengths.
  coefficients: List<F64>,
  // The share of the target that's left, or the most that could be if the sums can't resolve it.
  unexplained: F64,
  is_bound: Bool,
  parts_worn_length: F64,
  // The inverse of the predictors' correlation matrix, row by row.
  inverse: List<F64>,
}

pub fn Sweep.solution(self) -> Solution {
  claim result.target == @target and result.predictors == @predictors

  residual = @residual(@target)
  left = resolution.length_of(@moments, residual.share, residual.parts_worn_length)

  // A constant target is known to have no error.
  is_bound = @worn_lengths[@target] > 0.0 and not left.is_resolved()
  Solution {
    target: @target,
    predictors: @predictors,
    worn_lengths: @worn_lengths,
    coefficients: @multiples_of(@target),
    unexplained: if is_bound { left.most.powi(2) } else { residual.unexplained() },
    is_bound,
    parts_worn_length: residual.parts_worn_length,
    inverse: @inverse(),
  }
}

// A predictor's residual was itself less multiples of its forerunners. Each adds the products of
// those amounts, over its share.
simd fn Sweep.inverse(self) -> List<F64> {
  size = @predictors.size
  var inverse = List.filled(size * size, 0.0)
  for a in 0..size {
    var row = List.filled(a / lanes + 1, [0.0; lanes])
    _ = add_multiple(edit row, -1.0 / @residuals[a].share, @multiples.row(a))
    row[a / lanes][a % lanes] = 1.0 / @residuals[a].share
    for later in a + 1..size {
      multiples = @multiples.row(later)[..row.size]
      _ = add_multiple(
        edit row,
        multiples[a / lanes][a % lanes] / @residuals[later].share,
        multiples,
      )
    }

    for b in 0..=a {
      inverse[a * size + b] = row[b / lanes][b % lanes]
      inverse[b * size + a] = row[b / lanes][b % lanes]
    }
  }

  inverse
}

pub fn Solution.inverse_row(self, predictor: Size) -> [F64] {
  @inverse.chunk(predictor, @predictors.size)
}

// How far a coefficient moves, to first order, if each correlation is off by `rounding`.
pub fn Solution.tolerance(self, predictor: Size) -> F64 {
  rounding * @parts_worn_length * math.sum_of(@inverse_row(predictor), entry => entry.abs())
}

// The same for the sum of each coefficient times an amount. Errors in the correlations move the
// coefficients together, so they can cancel in it. The sweep's own rounding needn't. Each predictor
// that enters rounds a coefficient once, at a size that the root of its entry on the inverse's
// diagonal limits.
pub fn Solution.tolerance_of_sum(self, amounts: [F64]) -> F64 {
  var together = 0.0, apart = 0.0
  for at, amount in amounts {
    together += math.dot(@inverse_row(at), amounts).abs()
    apart += @inverse_row(at)[at].sqrt() * amount.abs()
  }

  @parts_worn_length * (rounding * together + F64(amounts.size) * F64.epsilon() * apart)
}
