// Fits linear models to more rows than memory holds, from sums that can be merged.

pub module

import ./fitting/selection
import ./model
import ./problem
import ./summary

pub type Summary = summary.Summary

pub type Model = model.Model
pub type Term = model.Term
pub type LeftOut = selection.LeftOut
pub type Reason = selection.Reason

pub type Problem = problem.Problem
pub type Cell = problem.Cell

// Fits `target` by least squares, with an intercept and predictors from among the other columns.
pub fn fit(training: Summary, target: Str) -> Model fails Problem {
  model.of(training, selection.select(training, training.position(target)))
}
