// Measures a model's error on held-back rows, from their sums.

import math
import ../problem { Problem }
import ../summary { Summary }
import ../sums/moments { Moments }
import ../sums/precise { Precise }
import ../sums/resolution { Estimate }

// How well a model predicts some rows, each of which counts by its own weight. A row's error is its
// target less the prediction.
pub data Validation {
  rows: Int,
  // The root of the mean squared error.
  rmse: F64,
  // Whether the sums can't resolve that to 1%, so that it's only an upper bound.
  error_is_bound: Bool,
  mean_error: F64,
  // Below 0 if these rows' own mean would predict them better. It's none if their target is
  // constant, or lost to a take-out.
  r_squared: F64?,
}

// A row's error is the sum of some parts. Each is a multiple of how far a held-back column is from
// its mean in the training rows.
pub data Part { column: Size, multiple: F64, training_mean: Precise }

// The first part is the target's.
pub fn of(held_back: Summary, parts: [Part]) -> Validation fails Problem {
  (moments, target) = (held_back.moments, parts[0].column)
  if held_back.rows() == 0 { fail :too_few_rows(1) }
  held_back.check_not_tiny(target)

  mean = mean_error(moments, parts)
  error = root_mean_square(moments, parts, mean)

  // A drowned column does no harm while its part is too small to move the error.
  error_is_bound = not error.is_resolved()
  if error_is_bound {
    for part in parts { held_back.check_not_drowned(part.column) }
  }

  rmse = if error_is_bound { error.most } else { error.value }
  r_squared = explained_share(moments, target, rmse)
  if not rmse.is_finite() or not (r_squared else 0.0).is_finite() { fail :overflow }

  Validation { rows: held_back.rows(), rmse, error_is_bound, mean_error: mean.value, r_squared }
}

// `doubt` is how far rounding, and variation that's too small to see, may move the whole error.
type MeanError { value: F64, doubt: F64 }

fn mean_error(moments: Moments, parts: [Part]) -> MeanError {
  var value = 0.0, doubt = 0.0
  for part in parts {
    gap = part.multiple * moments.means[part.column].minus(part.training_mean)
    value += gap

    // Each step that adds up the gaps is rounded too.
    column_doubt =
      resolution.mean_doubt(moments, part.column) + resolution.unseen_spread(moments, part.column)
    doubt += part.multiple.abs() * column_doubt + F64(parts.size + 2) * F64.epsilon() * gap.abs()
  }

  MeanError { value, doubt }
}

// The errors' mean square is the square of their mean, plus that of their spread.
fn root_mean_square(moments: Moments, parts: [Part], mean: MeanError) -> Estimate {
  (length, root_weight) = (combined_length(moments, parts), moments.total_weight().sqrt())
  Estimate {
    value: mean.value.hypot(length.value / root_weight),
    least: mean.value.hypot(length.least / root_weight) - mean.doubt,
    most: mean.value.hypot(length.most / root_weight) + mean.doubt,
  }
}

// The centered length of the parts' sum. They're scaled before they're squared, since squares in
// the data's units could round to 0.
fn combined_length(moments: Moments, parts: [Part]) -> Estimate {
  worn_lengths = List.filled_by(moments.means.size, column => moments.worn_length(column))
  sizes = parts.map(part => part.multiple * worn_lengths[part.column])
  total = math.sum_of(sizes, size => size.abs())
  if total == 0.0 or moments.rows == 1 { return Estimate { value: 0.0, least: 0.0, most: 0.0 } }

  fractions = sizes.map(size => size / total)
  var square = 0.0
  for i, a in parts {
    for j, b in parts {
      square += fractions[i] * moments.correlation(worn_lengths, a.column, b.column) * fractions[j]
    }
  }

  Estimate { value, least, most } = resolution.length_of(moments, square, 1.0)
  Estimate { value: total * value, least: total * least, most: total * most }
}

fn explained_share(moments: Moments, target: Size, rmse: F64) -> F64? {
  spread = moments.spread(target)
  varies = spread > 0.0 and not resolution.is_drowned(moments, target)
  if varies { 1.0 - (rmse / spread).powi(2) } else { none }
}
