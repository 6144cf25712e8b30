// A fitted model, in the units of the data.

import ./fitting/selection { LeftOut, Selection }
import ./fitting/sweep { rounding }
import ./summary { Summary }

pub data Term {
  name: Text,
  coefficient: F64,
  // The usual least-squares uncertainty, which assumes independent errors of equal variance.
  standard_error: F64,
  // How far rounding may have moved the coefficient from that of an exact fit to the same rows.
  tolerance: F64,
}

pub type Model {
  pub readonly target: Text,
  // The number of complete rows that it was fitted to.
  pub readonly rows: Int,
  pub readonly intercept: Term,
  // The predictors, in the order that they entered.
  pub readonly terms: List<Term>,
  // Every other candidate, in the order of the columns.
  pub readonly left_out: List<LeftOut>,
  // The estimated standard deviation of a row's error.
  pub readonly residual_error: F64,
  // The share of the target's variance that's explained, or none if the target is constant.
  pub readonly r_squared: F64?,
}

pub fn of(training: Summary, selection: Selection) -> Model {
  sweep = selection.sweep
  target = selection.target
  spare_rows = training.rows() - sweep.predictors.size - 1
  residual_error = sweep.lengths[target] * (sweep.unexplained(target) / F64(spare_rows)).sqrt()

  terms = sweep.predictors.map(column => {
    to_units = sweep.lengths[target] / sweep.lengths[column]
    Term {
      name: training.columns[column],
      coefficient: sweep.weight(column, target) * to_units,
      standard_error: residual_error * sweep.inverse(column, column).sqrt() / sweep.lengths[column],
      tolerance: sweep.tolerance(column, target) * to_units,
    }
  })

  Model {
    target: training.columns[target],
    rows: training.rows(),
    intercept: intercept(training, selection, terms, residual_error),
    terms,
    left_out: selection.left_out(),
    residual_error,
    r_squared: if sweep.lengths[target] > 0.0 { 1.0 - sweep.unexplained(target) } else { none },
  }
}

// The fit passes through the means, so the intercept is its prediction from there back to zero.
fn intercept(training: Summary, selection: Selection, terms: [Term], residual_error: F64) -> Term {
  sweep = selection.sweep
  means = training.moments.means.map(mean => mean.high)
  rows = F64(training.rows())
  sizes = List.filled_by(means.size, at => means[at].abs() + sweep.lengths[at] / rows.sqrt())

  var coefficient = means[selection.target], leverage = 1.0 / rows
  var tolerance = rounding * sizes[selection.target]
  for at, a in sweep.predictors {
    term = terms[at]
    coefficient -= term.coefficient * means[a]
    tolerance += term.tolerance * means[a].abs() + rounding * term.coefficient.abs() * sizes[a]
    for b in sweep.predictors {
      leverage += sweep.inverse(a, b) * (means[a] / sweep.lengths[a])
        * (means[b] / sweep.lengths[b])
    }
  }

  Term {
    name: "(intercept)",
    coefficient,
    standard_error: residual_error * leverage.sqrt(),
    tolerance,
  }
}

// Returns none if the column isn't one of the model's predictors.
pub fn Model.term(self, name: Str) -> read Term? { @terms.first_where(term => term.name == name) }
