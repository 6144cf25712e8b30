// Fits linear models to more rows than memory holds, from sums that can be merged.

pub module

import ./fitting/selection
import ./left_out
import ./model
import ./model/validation
import ./options
import ./problem
import ./summary

pub type Threshold = options.Threshold

pub type Summary = summary.Summary

pub type Options = options.Options
pub type Model = model.Model
pub type Term = model.Term
pub type Validation = validation.Validation
pub type LeftOut = left_out.LeftOut
pub type Reason = left_out.Reason

pub type Problem = problem.Problem
pub type Cell = problem.Cell

// Fits `target` by least squares, with an intercept. It starts with the required predictors, and
// then adds the candidate that explains the most, for as long as that one is useful.
pub fn fit(training: Summary, target: Str, options: Options = Options {}) -> Model fails Problem {
  // Each candidate is either a term or named as left out, just once, and nothing else is either.
  claim if succeeds {
    every name: Text {
      result.terms.count(term => term.name == name)
          + result.left_out.count(column => column.name == name)
        == Int(training.columns.has(name) and options.offers(target, name))
    }
  }

  // No name in the options is ignored, and the target never predicts itself.
  claim if succeeds {
    every name in options.required + (options.candidates else []) { training.columns.has(name) }
  }

  claim if succeeds {
    result.target == target and not options.offers(target, target)
  }

  // A degree of freedom is kept for the error.
  claim if succeeds { result.terms.size + 2 <= result.rows == training.rows() }

  // A candidate is only left out as lost if the caller asked for that, and didn't require it.
  claim if succeeds {
    every column in result.left_out { options.allows(column) }
  }

  // It's never refused without cause.
  claim if fails problem { options.is_refusal(training, target, problem) }

  choice = selection.select(training, target, options)
  spec chosen = choice.solution.predictors
  fitted = model.of(training, choice)
  prove every name: Text {
    fitted.terms.count(term => term.name == name)
        + fitted.left_out.count(column => column.name == name)
      == Int(training.columns.has(name) and options.offers(target, name))
  } by {
    model.count_by_name(fitted.terms, chosen, training.columns, name)
  }

  fitted
}
