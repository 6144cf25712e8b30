// Reduces a batch of any size, a block at a time, and a large one on several cores.

import ./center
import ./deviations { Deviations }
import ./moments { Moments }
import ./narrow
import ./rules { is_culprit }
import ./screen { TooLarge, largest_value }
import ./tiles { very_wide }
import ./wide

// Adds the complete rows in `values`, which holds one row after another.
pub fn add(edit moments: Moments, values: [F64], width: Size) fails TooLarge {
  require width > 0, values.size % width == 0
  require moments.rows <= Int.max_value() - values.size / width
  claim old moments.rows <= moments.rows <= old moments.rows + values.size / width
  claim if fails { identical(moments, old moments) }
  claim if fails problem { is_culprit(values, width, problem.at) }

  (rows, round_rows) = (values.size / width, max_rows(width))
  if rows <= round_rows {
    added = sum_round(values, width) else return
    check_count(added.rows, rows)
    moments.add(added)
    return
  }

  // A later round may still be refused, so the rounds are kept apart until the end.
  var rounds = Moments.new(width)
  for first in 0..rows by round_rows {
    end = min(first + round_rows, rows)
    added = sum_round(values[first * width..end * width], width) catch e {
      proof rules.culprit_of_slice(values, width, first, end, e.at)
      fail TooLarge { at: first * width + e.at }
    }

    if added is some(sums) { rounds.add(sums) }
  }

  check_count(rounds.rows, rows)
  moments.merge(rounds)
}

// The most rows that are summed in one round.
fn max_rows(width: Size) -> Size {
  if width <= narrow.max_width { narrow.max_rows } else { wide.max_rows(width) }
}

// The vector code's count isn't proved, so it's checked before the moments change.
fn check_count(complete: Int, rows: Int) {
  claim complete <= rows

  if complete > rows { panic("a batch can't have more complete rows than rows") }
}

// Returns none if no row is complete.
fn sum_round(values: [F64], width: Size) -> Deviations? fails TooLarge {
  require width > 0, values.size % width == 0
  proved require values.size <= max_rows(width) * width
  claim if fails problem { is_culprit(values, width, problem.at) }

  sample = center.sample(values, width)
  if sample.is_empty() { return none }

  var guess = center.of(sample)
  if width > very_wide { center.snap_indicators(sample, edit guess) }

  // A value that's too large leaves its mark on the center or on the squares, so only then is it
  // looked for. An infinite center would make complete rows look incomplete, so that comes first.
  if not guess.all(value => value.abs() <= largest_value / 4.0) { screen.check(values, width) }
  if values.size == width { return Deviations.of_row(guess) }

  sums = sum_around(values, guess)
  for column in 0..width {
    if not (sums.squares(column) <= largest_value * largest_value / 4.0) {
      screen.check(values, width)
      break
    }
  }

  // Now and then the sample misleads. Then the first pass has found the means for a second.
  if sums.is_well_centered() {
    sums
  } else {
    sum_around(values, sums.means().map(mean => mean.high))
  }
}

fn sum_around(values: [F64], centers: [F64]) -> Deviations {
  proved require values.size <= max_rows(centers.size) * centers.size
  claim result.center.size == centers.size

  if centers.size <= narrow.max_width {
    narrow.sum(values, centers)
  } else {
    wide.sum(values, centers)
  }
}
