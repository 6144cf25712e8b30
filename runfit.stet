// Fits linear models to more rows than memory holds, from sums that can be merged.

pub module

import ./fitting/selection
import ./model
import ./problem
import ./summary

pub type Threshold = selection.Threshold

pub type Summary = summary.Summary

pub type Options = selection.Options
pub type Model = model.Model
pub type Term = model.Term
pub type Validation = model.Validation
pub type LeftOut = selection.LeftOut
pub type Reason = selection.Reason

pub type Problem = problem.Problem
pub type Cell = problem.Cell

// Fits `target` by least squares, with an intercept. It starts with the required predictors, and
// then adds the candidate that explains the most, for as long as that one is useful.
pub fn fit(training: Summary, target: Str, options: Options = Options {}) -> Model fails Problem {
  model.of(training, selection.select(training, target, options))
}
