// The means and centered cross products of some complete rows, and how two such sets merge.

import ./precise { Precise }

// A standard deviation below this has a square that's too close to underflow to keep its digits.
pub const smallest_deviation = 1e-140

pub data Moments {
  rows: Int where it >= 0,
  means: List<Precise>,
  // Whether each column has two different values. Its squares can't tell, as tiny ones round to 0.
  varies: List<Bool>,
  // The lower triangle of the matrix of sums of (a - mean a) * (b - mean b), row by row.
  products: List<Precise>,
}

// The number of entries in a triangle's first `rows` rows, which is where the next row starts.
pub inline fn triangle(rows: Int) -> Int { rows * (rows + 1) / 2 }

pub fn Moments.new(width: Size) -> Moments {
  claim result.rows == 0

  Moments {
    rows: 0,
    means: List.filled(width, Precise {}),
    varies: List.filled(width, false),
    products: List.filled(triangle(width), Precise {}),
  }
}

pub fn Moments.has_width(self, width: Size) -> Bool {
  @means.size == width
    and @varies.size == width
    and 2 * i128(@products.size) == i128(width) * (width + 1)
}

pub fn Moments.product(self, a: Int, b: Int) -> F64 {
  @products[triangle(max(a, b)) + min(a, b)].high
}

// The square root of a column's centered squares, or 0 if it has no measurable spread.
pub fn Moments.length(self, column: Int) -> F64 {
  length = @product(column, column).sqrt()
  if length >= smallest_deviation * F64(@rows).sqrt() { length } else { 0.0 }
}

// Chan's update: the products add up, with a term for the gap between the two sets' means.
pub fn Moments.merge(edit self, other: Moments) {
  require @rows <= Int.max_value() - other.rows
  claim @rows == old @rows + other.rows
  claim if other.rows == 0 { identical(self, old self) }

  if other.rows == 0 { return }
  if @rows == 0 {
    self = other
    return
  }

  rows = @rows + other.rows
  own_share = F64(@rows) / F64(rows)
  other_share = F64(other.rows) / F64(rows)
  gaps = List.filled_by(@means.size, column => other.means[column].minus(@means[column]))
  for column, gap in gaps {
    @varies[column] = @varies[column] or other.varies[column] or gap != 0.0

    // The step is rounded, so it starts from the larger set's mean, which makes it the shorter one.
    @means[column] = if @rows >= other.rows {
      @means[column].plus(gap * other_share)
    } else {
      other.means[column].plus(-gap * own_share)
    }
  }

  add_products(edit @products, other.products, gaps, F64(@rows) * other_share)
  @rows = rows
}

simd fn add_products(edit totals: [Precise], others: [Precise], gaps: [F64], weight: F64) {
  for a, gap in gaps {
    edit row = totals[triangle(a)..][..a + 1]
    other_row = others[triangle(a)..][..a + 1]
    for b in 0..a + 1 {
      row[b] = row[b].plus(other_row[b].high + weight * gap * gaps[b])
    }
  }
}
