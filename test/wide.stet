// Runs wide batches through built code, where threads really share them. Each is long enough to
// take several rounds, and repeats a few rows, so that its rounding errors add up and don't average
// out.

import math
import random
import runfit { Summary }

const pattern_rows = 40

fn main() {
  for (width, repeats) in [(12, 6000), (40, 4000), (141, 500)] {
    check(width, repeats, false)
    check(width, repeats, true)
  }
}

// Measurements and timestamps, between indicators that are usually 0 and ones that are usually 1.
fn made_up_column(edit rng: random.Rng, at: Size) -> List<F64> {
  var column = List<F64>()
  for _ in 0..pattern_rows {
    column.push(match at % 4 {
      0 => 0.1 * rng.normal()
      1 => F64(Int(rng.chance(0.3)))
      2 => 1.8e9 + 1000.0 * rng.float()
      else => F64(Int(rng.chance(0.6)))
    })
  }

  column
}

fn check(width: Size, repeats: Size, has_weights: Bool) {
  var rng = random.new(width), columns = List<List<F64>>(), pattern = List<F64>()
  for at in 0..width { columns.push(made_up_column(edit rng, at)) }
  for row in 0..pattern_rows { pattern.append(columns.map(column => column[row])) }
  pattern.grow_by(width - 1, 1e100)
  pattern.push(F64.nan())

  names = List.filled_by(width, at => "x{at}")
  var summary = Summary.new(names)
  weights = List.filled_by(pattern_rows, row => if has_weights { 0.1 * 1.3.powi(row) } else { 1.0 })
  if has_weights {
    // The incomplete row's weight would be refused in any other.
    summary.add_weighted(pattern.repeat(repeats), (weights + [-1.0]).repeat(repeats))
  } else {
    summary.add(pattern.repeat(repeats))
  }

  if summary.rows() != pattern_rows * repeats or summary.skipped != repeats {
    panic("miscounted: {summary.rows()} used and {summary.skipped} skipped")
  }

  // The second pass removes what rounding the mean left behind.
  centered = columns.map(column => {
    deviations = less_mean(less_mean(column, weights), weights)
    List.filled_by(pattern_rows, row => deviations[row] * weights[row].sqrt())
  })

  lengths = centered.map(column => math.exact_dot(column, column).sqrt())
  for a in 0..width {
    for b in 0..=a {
      sum = summary.cross_product(names[a], names[b]) else panic("a column is gone")
      exact = math.exact_dot(centered[a], centered[b])
      if not (sum / F64(repeats)).is_near(exact, 1e-14 * lengths[a] * lengths[b]) {
        panic("columns {a} and {b} of {width} have the wrong cross product")
      }
    }
  }
}

fn less_mean(values: [F64], weights: [F64]) -> List<F64> {
  mean = math.exact_dot(values, weights) / math.exact_sum(weights)
  values.map(value => value - mean)
}
