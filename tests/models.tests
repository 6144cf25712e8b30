// Fitting a model, and reading what it says.

import runfit { Model, Options, Summary, Term, fit }

// Fits y, and requires every other column.
pub fn fit_all(summary: Summary) -> Model {
  fit(summary, "y", Options { required: summary.columns[1..] })
}

pub fn chosen(model: Model) -> Text { model.terms.map(term => term.name).join(" ") }

pub fn reasons(model: Model) -> Text { model.left_out.map(column => "{column}").join("; ") }

// These lists begin with the intercept.
pub fn all_terms(model: Model) -> List<Term> { [model.intercept] + model.terms }

pub fn coefficients(model: Model) -> List<F64> { all_terms(model).map(term => term.coefficient) }

pub fn standard_errors(model: Model) -> List<F64> {
  all_terms(model).map(term => term.standard_error)
}
