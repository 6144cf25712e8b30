// A fitted model, in the units of the data, and what a caller can ask of it.

part model/building, model/printing

import math
import unicode
import ./fitting/selection { Choice }
import ./fitting/sweep { Solution }
import ./left_out { LeftOut }
import ./model/validation { Part, Validation }
import ./problem { Problem }
import ./summary { Summary }
import ./sums/precise { Precise }
import ./sums/resolution { rounding }

pub data Term {
  name: Text,
  coefficient: F64,
  // The usual least-squares uncertainty, which assumes independent errors whose variance is
  // inversely proportional to their rows' weights.
  standard_error: F64,
  // How far rounding may have moved the coefficient from that of an exact fit to the same rows.
  tolerance: F64,
}

pub type Model {
  pub readonly target: Text,
  // The number of used rows that it was fitted to.
  pub readonly rows: Int,
  pub readonly intercept: Term,
  // The predictors, in the order that they entered.
  pub readonly terms: List<Term>,
  // Every other candidate, in the order of the columns.
  pub readonly left_out: List<LeftOut>,
  // The estimated standard deviation of the error of a row of average weight.
  pub readonly residual_error: F64,
  // Whether the sums can't resolve that error to 1%, so that it's only an upper bound. So then are
  // the standard errors.
  pub readonly error_is_bound: Bool,
  // The share of the target's variance that's explained, or none if the target is constant.
  pub readonly r_squared: F64?,
  // Predictions start from the training means. Starting from the intercept would lose digits.
  target_mean: Precise,
  predictor_means: List<Precise>,
}

// Returns none if the column isn't one of the model's predictors.
pub fn Model.term(self, name: Str) -> read Term? { @terms.first_where(term => term.name == name) }

// Predicts the target of one row, given a function that looks up the row's value for a predictor.
// Returns none if one of those is absent or NaN.
pub fn Model.predict(self, value_of: fn(Str) -> F64?) -> F64? fails Problem {
  var values = List<F64>()
  for term in @terms { values.push(try value_of(term.name)) }
  if values.any(value => value.is_nan()) { return none }

  var prediction = @target_mean
  for at, term in @terms {
    deviation = Precise { high: values[at] }.minus(@predictor_means[at])
    prediction = prediction.plus(term.coefficient * deviation)
  }

  if not prediction.high.is_finite() { fail :overflow }
  prediction.high
}

// Measures the error on a summary's rows. It needs the target and the predictors, in any order.
pub fn Model.validate(self, held_back: Summary) -> Validation fails Problem {
  target = Part { column: held_back.position(@target), multiple: 1.0, training_mean: @target_mean }
  var parts: List<Part> = [target]
  for at, term in @terms {
    column = held_back.position(term.name)
    parts.push(Part { column, multiple: -term.coefficient, training_mean: @predictor_means[at] })
  }

  validation.of(held_back, parts)
}
