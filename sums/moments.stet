// The weighted means and centered cross products of some rows, and how two such sets merge or
// come apart.

part wear

import ./deviations { Deviations }
import ./triangle { for_each_row, triangle }
import ./precise { Precise }
import ./removed { Removed }
import ./tiny
import ./weighting { smallest_weight }

// A standard deviation below this has a square that's too close to underflow to keep its digits.
pub const smallest_deviation = 1e-140

pub data Moments {
  rows: Int where it >= 0,
  // The rows' total weight, or none if they were all added without one. Summaries that were saved
  // before there were weights lack it.
  weight: Precise? = none,
  means: List<Precise>,
  // Whether each column has two different values. Its squares can't tell, as tiny ones round to 0.
  varies: List<Bool>,
  // The lower triangle of the matrix of sums of weight * (a - mean a) * (b - mean b), row by row.
  products: List<Precise>,
  // It's none until the sums are worn.
  removed: Removed? = none,
}

pub fn Moments.new(width: Size) -> Moments {
  claim result.rows == 0 and result.is_blank()

  Moments {
    rows: 0,
    means: List.filled(width, Precise {}),
    varies: List.filled(width, false),
    products: List.filled(triangle(width), Precise {}),
  }
}

// Nothing is left of any row, not even its rounding.
pub spec fn Moments.is_blank(self) -> Bool {
  @weight is none
    and @removed is none
    and not @varies.has(true)
    and (every mean in @means { mean == Precise {} })
    and every product in @products { product == Precise {} }
}

pub fn Moments.has_width(self, width: Size) -> Bool {
  @means.size == width
    and @varies.size == width
    and 2 * i128(@products.size) == i128(width) * (width + 1)
    and (@removed?.has_width(width) else true)
}

pub fn Moments.product(self, a: Int, b: Int) -> F64 {
  @products[triangle(max(a, b)) + min(a, b)].high
}

// A product over its two columns' units, or 0 if either has none. With their lengths as the units,
// it's the usual correlation.
pub fn Moments.correlation(self, units: [F64], a: Size, b: Size) -> F64 {
  unit = units[a] * units[b]
  if unit > 0.0 { @product(a, b) / unit } else { 0.0 }
}

pub fn Moments.total_weight(self) -> F64 { total_of(@rows, @weight).high }

// Past 2^53 rows this is rounded, which is as near as a share of them needs.
fn total_of(rows: Int, weight: Precise?) -> Precise { weight else Precise { high: F64(rows) } }

// The square root of a column's centered squares, or 0 if it has no measurable spread.
pub fn Moments.length(self, column: Int) -> F64 { @measurable(@product(column, column).sqrt()) }

// A column's standard deviation, or likewise 0.
pub fn Moments.spread(self, column: Int) -> F64 { @length(column) / @total_weight().sqrt() }

// Rounding can leave a column's squares below zero when all its variation is taken out.
pub fn Moments.squares(self, column: Int) -> F64 { max(@product(column, column), 0.0) }

fn Moments.measurable(self, length: F64) -> F64 {
  if length >= smallest_deviation * @total_weight().sqrt() { length } else { 0.0 }
}

// Chan's update: the products add up, with a term for the gap between the two sets' means.
pub fn Moments.merge(edit self, other: Moments) {
  require @rows <= Int.max_value() - other.rows
  claim @rows == old @rows + other.rows
  claim if other.rows == 0 { identical(self, old self) }

  if other.rows == 0 { return }
  if @rows == 0 {
    self = other
    return
  }

  gaps = @merge_means(other.rows, other.weight, other.means, other.varies)
  @merge_products<joining>(other, gaps)

  if other.removed is some(removed) { @remember(removed) }
}

fn Moments.remember(edit self, removed: Removed) {
  if edit @removed is some(own) { own.merge(removed) } else { @removed = removed }
}

// The same update, which first moves the new rows' products from their center to their means.
pub fn Moments.add(edit self, added: Deviations) {
  require 0 < added.rows <= Int.max_value() - @rows
  claim @rows == old @rows + added.rows

  was_empty = @rows == 0
  gaps = @merge_means(added.rows, added.weight, added.means(), added.varies)
  for_each_row(edit @products, gaps.sizes.size, (a, edit row) => {
    if was_empty { row.fill(Precise {}) }
    add_row(edit row, a, added, gaps)
  })
}

// Whether any rows that remained after taking out `other` would have some weight. Every row has at
// least `smallest_weight`, so less than half of that is only what rounding has left of none.
pub fn Moments.can_spare(self, other: Moments) -> Bool {
  require other.rows <= @rows

  other.rows == 0
    or other.rows == @rows
    or total_of(@rows - other.rows, @weight_without(other)).high >= smallest_weight / 2.0
}

fn Moments.weight_without(self, other: Moments) -> Precise? {
  if @weight is none and other.weight is none { return none }
  total_of(@rows, @weight).plus_precise(total_of(other.rows, other.weight).negated())
}

// Chan's update in reverse. Its gaps are from the means of all the rows to those that are leaving.
pub fn Moments.take_out(edit self, other: Moments) {
  require other.rows <= @rows, @can_spare(other)
  claim @rows == old @rows - other.rows
  claim if other.rows == 0 { identical(self, old self) }
  claim if other.rows > 0 and @rows == 0 { @is_blank() }
  claim if other.rows > 0 and @rows > 0 { @total_weight() > 0.0 }

  if other.rows == 0 { return }
  if other.rows == @rows {
    self = Moments.new(@means.size)
    return
  }

  total = @total_weight()
  @weight = @weight_without(other)
  @rows -= other.rows

  ratio = other.total_weight() / @total_weight()
  sizes =
    List.filled_by(@means.size, column => tiny.or_zero(other.means[column].minus(@means[column])))
  for column, gap in sizes { @means[column] = @means[column].plus(-gap * ratio) }

  gaps = Gaps { sizes, factor: -total * ratio }
  @merge_products<leaving>(other, gaps)

  // The gaps' terms were rounded too, even if the rows that they were measured from later leave.
  root_factor = gaps.factor.abs().sqrt()
  lengths = List.filled_by(gaps.sizes.size, column => {
    other.squares(column).sqrt().hypot(root_factor * gaps.sizes[column])
  })

  @remember(Removed { weight: other.total_weight(), means: other.means, lengths })
  if other.removed is some(removed) { @remember(removed) }
}

// Each product grows by `factor` times its two columns' gaps.
type Gaps { sizes: List<F64>, factor: F64 }

fn Moments.merge_means(
  edit self,
  added_rows: Int,
  added_weight: Precise?,
  means: [Precise],
  varies: [Bool],
) -> Gaps {
  require 0 < added_rows <= Int.max_value() - @rows
  claim @rows == old @rows + added_rows

  if @rows == 0 {
    @rows = added_rows
    @weight = added_weight
    @means.copy_from(means)
    @varies.copy_from(varies)
    return Gaps { sizes: List.filled(means.size, 0.0), factor: 0.0 }
  }

  (own, added) = (total_of(@rows, @weight), total_of(added_rows, added_weight))
  is_heavier = (own.high, @rows) >= (added.high, added_rows)
  @rows += added_rows
  if @weight is not none or added_weight is not none { @weight = own.plus_precise(added) }

  total = @total_weight()
  (own_share, added_share) = (own.high / total, added.high / total)
  var sizes = List.filled_by(@means.size, column => means[column].minus(@means[column]))
  for column, edit gap in sizes {
    @varies[column] = @varies[column] or varies[column] or gap != 0.0
    gap = tiny.or_zero(gap)

    // The step is rounded, so it starts from the heavier set's mean, which makes it the shorter.
    @means[column] = if is_heavier {
      @means[column].plus(gap * added_share)
    } else {
      means[column].plus(-gap * own_share)
    }
  }

  Gaps { sizes, factor: own.high * added_share }
}

// Which way the other set's rows go. Each way is compiled by itself, so the loop never tests it.
const joining = 1
const leaving = 0

fn Moments.merge_products<way>(edit self, other: Moments, gaps: Gaps) {
  for_each_row(
    edit @products,
    gaps.sizes.size,
    (a, edit row) => merge_row<way>(edit row, a, other, gaps),
  )
}

simd fn merge_row<way>(edit row: [Precise], a: Size, other: Moments, gaps: Gaps) {
  (products, sizes) = (other.products[triangle(a)..][..row.size], gaps.sizes[..row.size])
  scaled_gap = gaps.factor * gaps.sizes[a]
  for b in 0..row.size {
    product = if way == leaving { products[b].negated() } else { products[b] }
    row[b] = row[b].plus_both(product, scaled_gap * sizes[b])
  }
}

// A batch's products are plain F64s around its center. Making a Moments of them for `merge_row`
// would take another pass over the triangle for every batch.
simd fn add_row(edit row: [Precise], a: Size, added: Deviations, gaps: Gaps) {
  products = added.products[triangle(a)..][..row.size]
  (totals, sizes) = (added.totals[..row.size], gaps.sizes[..row.size])
  (shift, scaled_gap) = (added.shift(a), gaps.factor * gaps.sizes[a])
  for b in 0..row.size {
    row[b] = row[b].plus(products[b] - shift * totals[b] + scaled_gap * sizes[b])
  }
}
