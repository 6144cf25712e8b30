// The means and centered cross products of some complete rows, and how two such sets merge.

import ./deviations { Deviations, triangle }
import ./precise { Precise }

// A standard deviation below this has a square that's too close to underflow to keep its digits.
pub const smallest_deviation = 1e-140

pub data Moments {
  rows: Int where it >= 0,
  means: List<Precise>,
  // Whether each column has two different values. Its squares can't tell, as tiny ones round to 0.
  varies: List<Bool>,
  // The lower triangle of the matrix of sums of (a - mean a) * (b - mean b), row by row.
  products: List<Precise>,
}

pub fn Moments.new(width: Size) -> Moments {
  claim result.rows == 0

  Moments {
    rows: 0,
    means: List.filled(width, Precise {}),
    varies: List.filled(width, false),
    products: List.filled(triangle(width), Precise {}),
  }
}

pub fn Moments.has_width(self, width: Size) -> Bool {
  @means.size == width
    and @varies.size == width
    and 2 * i128(@products.size) == i128(width) * (width + 1)
}

pub fn Moments.product(self, a: Int, b: Int) -> F64 {
  @products[triangle(max(a, b)) + min(a, b)].high
}

// The square root of a column's centered squares, or 0 if it has no measurable spread.
pub fn Moments.length(self, column: Int) -> F64 {
  length = @product(column, column).sqrt()
  if length >= smallest_deviation * F64(@rows).sqrt() { length } else { 0.0 }
}

// Chan's update: the products add up, with a term for the gap between the two sets' means.
pub fn Moments.merge(edit self, other: Moments) {
  require @rows <= Int.max_value() - other.rows
  claim @rows == old @rows + other.rows
  claim if other.rows == 0 { identical(self, old self) }

  if other.rows == 0 { return }
  if @rows == 0 {
    self = other
    return
  }

  gaps = @merge_means(other.rows, other.means, other.varies)
  merge_products(edit @products, other.products, gaps)
}

// The same update, which first moves the new rows' products from their center to their means.
pub fn Moments.add(edit self, added: Deviations) {
  require 0 < added.rows <= Int.max_value() - @rows
  claim @rows == old @rows + added.rows

  if @rows == 0 { @products.fill(Precise {}) }
  gaps = @merge_means(added.rows, added.means(), added.varies)
  add_products(edit @products, added, gaps)
}

// Each product grows by `weight` times its two columns' gaps.
type Gaps { sizes: List<F64>, weight: F64 }

fn Moments.merge_means(edit self, added_rows: Int, means: [Precise], varies: [Bool]) -> Gaps {
  require 0 < added_rows <= Int.max_value() - @rows
  claim @rows == old @rows + added_rows

  if @rows == 0 {
    @rows = added_rows
    @means.copy_from(means)
    @varies.copy_from(varies)
    return Gaps { sizes: List.filled(means.size, 0.0), weight: 0.0 }
  }

  rows = @rows + added_rows
  own_share = F64(@rows) / F64(rows)
  added_share = F64(added_rows) / F64(rows)
  sizes = List.filled_by(@means.size, column => means[column].minus(@means[column]))
  for column, gap in sizes {
    @varies[column] = @varies[column] or varies[column] or gap != 0.0

    // The step is rounded, so it starts from the larger set's mean, which makes it the shorter one.
    @means[column] = if @rows >= added_rows {
      @means[column].plus(gap * added_share)
    } else {
      means[column].plus(-gap * own_share)
    }
  }

  weight = F64(@rows) * added_share
  @rows = rows
  Gaps { sizes, weight }
}

simd fn merge_products(edit totals: [Precise], others: [Precise], gaps: Gaps) {
  for a, gap in gaps.sizes {
    edit row = totals[triangle(a)..][..a + 1]
    other_row = others[triangle(a)..][..a + 1]
    for b in 0..a + 1 {
      row[b] = row[b].plus(other_row[b].high + gaps.weight * gap * gaps.sizes[b])
    }
  }
}

simd fn add_products(edit totals: [Precise], added: Deviations, gaps: Gaps) {
  for a, gap in gaps.sizes {
    edit row = totals[triangle(a)..][..a + 1]
    added_row = added.products[triangle(a)..][..a + 1]
    (added_totals, sizes) = (added.totals[..a + 1], gaps.sizes[..a + 1])
    (shift, weighted_gap) = (added.shift(a), gaps.weight * gap)
    for b in 0..a + 1 {
      row[b] = row[b].plus(added_row[b] - shift * added_totals[b] + weighted_gap * sizes[b])
    }
  }
}
