// Measures the chains of additions in built code, on the most rows that are ever summed at once.
//
// Each column is a 1 followed by a tiny value. Whatever is just too small to change a sum that
// holds the 1 is lost every time, so the error counts the additions. Each size of tiny value does
// that to another link: a single row, a block's sum or a part's.

import ../sums/deviations { Deviations }
import ../sums/narrow
import ../sums/precise { Precise }
import ../sums/wide

const half_step = F64.epsilon() / 2.0

// The tiny values go down by this many halvings, which is enough for a part of a million rows.
const halvings = 20

fn main() {
  for width in [1, 5, 12] {
    check(width, narrow.max_rows, narrow.longest_chain, narrow.sum)
    check_weight(width, narrow.max_rows, narrow.longest_weight_chain, narrow.sum)
  }

  for width in [13, 40, 141] {
    check(width, wide.max_rows(width), wide.longest_chain(width), wide.sum)
    check_weight(width, wide.max_rows(width), wide.longest_weight_chain, wide.sum)
  }
}

fn check(width: Size, rows: Size, longest_chain: Int, sum: fn([F64], [F64], [F64]) -> Deviations) {
  (center, ones) = (List.filled(width, 0.0), List.filled(rows, 1.0))
  for first in 0..halvings by width {
    tiny = List.filled_by(width, at => (0.99 * half_step).ldexp(-((first + at) % halvings)))
    (plain, roots) = (after_ones(tiny, rows), after_ones(tiny.map(value => value.sqrt()), rows))
    for weights in [ones[..0], ones[..]] {
      (for_totals, for_squares) = (sum(plain, weights, center), sum(roots, weights, center))
      for at, value in tiny {
        for got in [for_totals.totals[at], for_squares.squares(at)] {
          lost = (got - 1.0 - F64(rows - 1) * value).abs() / half_step
          if not (lost <= F64(longest_chain)) {
            panic("column {at} of {width} lost {lost} roundings, and {longest_chain} are allowed")
          }
        }
      }
    }
  }
}

// The same for the total weight, from nearly the largest weight down to nearly the smallest.
fn check_weight(
  width: Size,
  rows: Size,
  longest_chain: Int,
  sum: fn([F64], [F64], [F64]) -> Deviations,
) {
  (heavy, values) = (2.0.powi(29), List.filled(rows * width, 0.0))
  for halving in 0..6 {
    light = (0.99 * half_step * heavy).ldexp(-halving)
    var weights = List.filled(rows, light)
    weights[0] = heavy
    total = sum(values, weights, values[..width]).weight else panic("it has weights")
    lost = (total.minus(Precise { high: heavy }) - F64(rows - 1) * light).abs() / heavy / half_step
    if not (lost <= F64(longest_chain)) {
      panic("the weight of {width} columns lost {lost} roundings, and {longest_chain} are allowed")
    }
  }
}

fn after_ones(row: [F64], rows: Size) -> List<F64> {
  var values = row.repeat(rows)
  values[..row.size].fill(1.0)
  values
}
