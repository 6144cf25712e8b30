// Reduces a batch of any size, a block at a time, and a large one on several cores.

must only panic explicitly

import ./center
import ./deviations { Deviations }
import ./moments { Moments }
import ./narrow
import ./rules { count, count_first, is_culprit, is_first_bad_weight }
import ./screen { BadWeight, TooLarge }
import ./tiles { very_wide }
import ./weighting
import ./wide

// Adds the used rows in `values`, which holds one row after another.
pub fn add(edit moments: Moments, values: [F64], weights: [F64], width: Size)
    fails TooLarge | BadWeight {
  require width > 0, values.size % width == 0
  require weights.is_empty() or weights.size == values.size / width
  require moments.rows <= Int.max_value() - values.size / width
  claim fails == (count(:faulty, values, weights, width) > 0)
  claim if succeeds {
    moments.rows == old moments.rows + count(:used, values, weights, width)
  }

  claim if fails or count(:used, values, weights, width) == 0 { identical(moments, old moments) }
  claim if fails TooLarge(problem) { is_culprit(values, weights, width, problem.at) }
  claim if fails BadWeight(problem) { is_first_bad_weight(values, weights, width, problem.row) }

  (rows, round_rows) = (values.size / width, max_rows(width))
  if rows <= round_rows {
    if sum_round(values, weights, width) is some(sums) { moments.add(sums) }
    return
  }

  // A later round may still be refused, so the rounds are kept apart until the end.
  var rounds = Moments.new(width)
  for number in 0..rows.ceil_div(round_rows) {
    invariant rounds.rows
      == count_first(:used, values, weights, width, min(number * round_rows, rows))
    invariant count_first(:faulty, values, weights, width, min(number * round_rows, rows)) == 0

    (from, to) = (number * round_rows, min((number + 1) * round_rows, rows))
    proof rules.count_of_slice(values, weights, width, from, to)
    round_weights = weighting.of_rows(weights, from, to)
    added = sum_round(values[from * width..to * width], round_weights, width) catch fault {
      match fault {
        TooLarge(e) => {
          proof rules.culprit_of_slice(values, weights, width, from, to, e.at)

          // One such value makes the whole batch faulty.
          proof rules.culprit_is_counted(values, weights, width, from * width + e.at)
          fail TooLarge { at: from * width + e.at }
        }
        BadWeight(e) => {
          proof rules.bad_weight_of_slice(values, weights, width, from, to, e.row)
          fail BadWeight { row: from + e.row }
        }
      }
    }

    if added is some(sums) { rounds.add(sums) }
  }

  moments.merge(rounds)
}

// The most rows that are summed in one round.
fn max_rows(width: Size) -> Size {
  if width <= narrow.max_width { narrow.max_rows } else { wide.max_rows(width) }
}

// Returns none if no row is used.
fn sum_round(values: [F64], weights: [F64], width: Size) -> Deviations? fails TooLarge | BadWeight {
  require width > 0, values.size % width == 0
  require weights.is_empty() or weights.size == values.size / width
  proved require values.size <= max_rows(width) * width
  spec used = count(:used, values, weights, width)

  claim fails == (count(:faulty, values, weights, width) > 0)
  claim if fails TooLarge(problem) { is_culprit(values, weights, width, problem.at) }
  claim if fails BadWeight(problem) { is_first_bad_weight(values, weights, width, problem.row) }
  claim if succeeds {
    if result is some(sums) { sums.rows == used > 0 } else { used == 0 }
  }

  sample = center.sample(values, weights, width)
  if sample.is_empty() { return none }

  var guess = center.of(sample)
  if width > very_wide { center.snap_indicators(sample, edit guess) }
  if values.size == width {
    screen.check(values, weights, width)
    return Deviations.of_row(guess, weights)
  }

  // A search for a faulty row would take another pass, so the first says if it's needed.
  sums = sum_around(values, weights, guess)
  if sums.may_be_faulty { screen.check(values, weights, width) }

  // Now and then the sample misleads, as it does if a few rows outweigh the rest. Then the first
  // pass has found the means for a second.
  if sums.is_well_centered() { sums } else { sum_around(values, weights, sums.better_center()) }
}

fn sum_around(values: [F64], weights: [F64], centers: [F64]) -> Deviations {
  require centers.size > 0, values.size > 0, values.size % centers.size == 0
  require weights.is_empty() or weights.size == values.size / centers.size
  proved require values.size <= max_rows(centers.size) * centers.size
  claim result.is_tally_of(values, weights, centers.size) and result.center.size == centers.size

  if centers.size <= narrow.max_width {
    narrow.sum(values, weights, centers)
  } else {
    wide.sum(values, weights, centers)
  }
}
