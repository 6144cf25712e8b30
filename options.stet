// What a caller can ask of a fit, and for claims, what that request allows.

import ./left_out { LeftOut }
import ./problem { Problem }
import ./summary { Summary }

pub type Threshold = F64 where it >= 0.0

pub data Options {
  // These enter first, useful or not, unless they repeat the ones before them.
  required: List<Text> = [],
  // The columns to choose more predictors from. By default that's all but the target.
  candidates: List<Text>? = none,
  // The most predictors to add to the required ones.
  max_added: Size? = none,
  // A candidate is useful if its coefficient would be more than this many standard errors from
  // zero. The default is the square root of ln(rows), as in BIC, but at least 2.
  min_t: Threshold? = none,
  // Whether a candidate that's lost to a take-out is left out. By default the fit is refused.
  // A lost target or required predictor is refused either way.
  leave_out_lost: Bool = false,
}

// Whether a fit of `target` with these options considers this column.
pub spec fn Options.offers(self, target: Str, name: Str) -> Bool {
  @required.has(name) or if @candidates is some(names) { names.has(name) } else { name != target }
}

// Whether this is a true reason to refuse such a fit. It reads `removed` itself, so that a slip in
// `is_worn` can't excuse a refusal.
pub spec fn Options.is_refusal(self, training: Summary, target: Str, problem: Problem) -> Bool {
  match problem {
    :unknown_column(name) =>
      not training.columns.has(name) and (name == target or @offers(target, name))
    :target_as_predictor => @offers(target, target)
    :too_few_rows(_) => training.rows() < @required.size + 2
    :lost_to_rounding(name) => training.moments.removed is not none
      and (name == target or @required.has(name) or (@offers(target, name) and not @leave_out_lost))
    :too_small(_) => training.has_tiny_column()
    else => false
  }
}

// Whether a model may be without this column.
pub spec fn Options.allows(self, column: LeftOut) -> Bool {
  column.reason is not :lost or (@leave_out_lost and not @required.has(column.name))
}
