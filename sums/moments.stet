// The means and centered cross products of some complete rows, and how two such sets merge.

import ./deviations { Deviations }
import ./triangle { for_each_row, triangle }
import ./precise { Precise }

// A standard deviation below this has a square that's too close to underflow to keep its digits.
pub const smallest_deviation = 1e-140

pub data Moments {
  rows: Int where it >= 0,
  means: List<Precise>,
  // Whether each column has two different values. Its squares can't tell, as tiny ones round to 0.
  varies: List<Bool>,
  // The lower triangle of the matrix of sums of (a - mean a) * (b - mean b), row by row.
  products: List<Precise>,
}

pub fn Moments.new(width: Size) -> Moments {
  claim result.rows == 0

  Moments {
    rows: 0,
    means: List.filled(width, Precise {}),
    varies: List.filled(width, false),
    products: List.filled(triangle(width), Precise {}),
  }
}

pub fn Moments.has_width(self, width: Size) -> Bool {
  @means.size == width
    and @varies.size == width
    and 2 * i128(@products.size) == i128(width) * (width + 1)
}

pub fn Moments.product(self, a: Int, b: Int) -> F64 {
  @products[triangle(max(a, b)) + min(a, b)].high
}

// The square root of a column's centered squares, or 0 if it has no measurable spread.
pub fn Moments.length(self, column: Int) -> F64 {
  length = @product(column, column).sqrt()
  if length >= smallest_deviation * F64(@rows).sqrt() { length } else { 0.0 }
}

// Chan's update: the products add up, with a term for the gap between the two sets' means.
pub fn Moments.merge(edit self, other: Moments) {
  require @rows <= Int.max_value() - other.rows
  claim @rows == old @rows + other.rows
  claim if other.rows == 0 { identical(self, old self) }

  if other.rows == 0 { return }
  if @rows == 0 {
    self = other
    return
  }

  gaps = @merge_means(other.rows, other.means, other.varies)
  for_each_row(
    edit @products,
    gaps.sizes.size,
    (a, edit row) => merge_row(edit row, a, other, gaps),
  )
}

// The same update, which first moves the new rows' products from their center to their means.
pub fn Moments.add(edit self, added: Deviations) {
  require 0 < added.rows <= Int.max_value() - @rows
  claim @rows == old @rows + added.rows

  was_empty = @rows == 0
  gaps = @merge_means(added.rows, added.means(), added.varies)
  for_each_row(edit @products, gaps.sizes.size, (a, edit row) => {
    if was_empty { row.fill(Precise {}) }
    add_row(edit row, a, added, gaps)
  })
}

// Each product grows by `weight` times its two columns' gaps.
type Gaps { sizes: List<F64>, weight: F64 }

fn Moments.merge_means(edit self, added_rows: Int, means: [Precise], varies: [Bool]) -> Gaps {
  require 0 < added_rows <= Int.max_value() - @rows
  claim @rows == old @rows + added_rows

  if @rows == 0 {
    @rows = added_rows
    @means.copy_from(means)
    @varies.copy_from(varies)
    return Gaps { sizes: List.filled(means.size, 0.0), weight: 0.0 }
  }

  rows = @rows + added_rows
  own_share = F64(@rows) / F64(rows)
  added_share = F64(added_rows) / F64(rows)
  sizes = List.filled_by(@means.size, column => means[column].minus(@means[column]))
  for column, gap in sizes {
    @varies[column] = @varies[column] or varies[column] or gap != 0.0

    // The step is rounded, so it starts from the larger set's mean, which makes it the shorter one.
    @means[column] = if @rows >= added_rows {
      @means[column].plus(gap * added_share)
    } else {
      means[column].plus(-gap * own_share)
    }
  }

  weight = F64(@rows) * added_share
  @rows = rows
  Gaps { sizes, weight }
}

simd fn merge_row(edit row: [Precise], a: Size, other: Moments, gaps: Gaps) {
  (products, sizes) = (other.products[triangle(a)..][..row.size], gaps.sizes[..row.size])
  weighted_gap = gaps.weight * gaps.sizes[a]
  for b in 0..row.size {
    row[b] = row[b].plus_both(products[b], weighted_gap * sizes[b])
  }
}

simd fn add_row(edit row: [Precise], a: Size, added: Deviations, gaps: Gaps) {
  products = added.products[triangle(a)..][..row.size]
  (totals, sizes) = (added.totals[..row.size], gaps.sizes[..row.size])
  (shift, weighted_gap) = (added.shift(a), gaps.weight * gaps.sizes[a])
  for b in 0..row.size {
    row[b] = row[b].plus(products[b] - shift * totals[b] + weighted_gap * sizes[b])
  }
}
