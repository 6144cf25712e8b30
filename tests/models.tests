// Fitting a model, reading what it says, and checking that against the rows.

import runfit { Model, Options, Summary, Term, fit }
import ./plain
import ./samples { position }
import ./summaries { Rows }

// Fits y, and requires every other column.
pub fn fit_all(summary: Summary) -> Model {
  fit(summary, "y", Options { required: summary.columns[1..] })
}

pub fn chosen(model: Model) -> Text { model.terms.map(term => term.name).join(" ") }

pub fn reasons(model: Model) -> Text { model.left_out.map(column => "{column}").join("; ") }

// These lists begin with the intercept.
pub fn all_terms(model: Model) -> List<Term> { [model.intercept] + model.terms }

pub fn coefficients(model: Model) -> List<F64> { all_terms(model).map(term => term.coefficient) }

pub fn standard_errors(model: Model) -> List<F64> {
  all_terms(model).map(term => term.standard_error)
}

// The predictors' positions, for columns that samples.tests names.
pub fn predictors(model: Model) -> List<Int> { model.terms.map(term => position(term.name)) }

pub fn plain_fit(model: Model, rows: Rows) -> plain.Fit {
  used = rows.used()
  plain.fit(used.values, 0, predictors(model), used.weights)
}

pub fn expect_within_tolerance(model: Model, expected: [F64]) {
  expect expected.size == 1 + model.terms.size
  for at, term in all_terms(model) {
    expect term.coefficient.is_near(expected[at], term.tolerance)
  }
}

pub fn expect_plain_coefficients(model: Model, rows: Rows) {
  expect_within_tolerance(model, plain_fit(model, rows).coefficients)
}

// `slack` is a share of each one.
pub fn expect_plain_standard_errors(model: Model, rows: Rows, slack: F64) {
  expected = plain_fit(model, rows).standard_errors
  for at, error in standard_errors(model) { expect error.is_near(expected[at], slack * error) }
}

// Each row's target less the model's prediction.
pub fn prediction_errors(model: Model, values: [List<F64>]) -> List<F64> {
  values.map(row => {
    row[0] - (model.predict(name => row[position(name)]) else panic("the row is complete"))
  })
}

pub fn plain_rmse(model: Model, rows: Rows) -> F64 {
  plain.mean(prediction_errors(model, rows.values).map(error => error * error), rows.weights).sqrt()
}
