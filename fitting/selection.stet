// Chooses a model's predictors, and says why each other candidate was left out.

import ../problem { Problem }
import ../summary { Summary }
import ./sweep { Solution, Sweep }

// Columns that repeat each other have gains that are much closer than this ratio.
const near_tie = 0.999

pub type Threshold = F64 where it >= 0.0

pub data Options {
  // These enter first, useful or not, unless they repeat the ones before them.
  required: List<Text> = [],
  // The columns to choose more predictors from. By default that's all but the target.
  candidates: List<Text>? = none,
  // The most predictors to add to the required ones.
  max_added: Size? = none,
  // A candidate is useful if its coefficient would be more than this many standard errors from
  // zero. The default is the square root of ln(rows), as in BIC, but at least 2.
  min_t: Threshold? = none,
}

pub type Reason =
  // It has the same value in every row, so it repeats the intercept.
  | constant
  // It's a linear combination of these columns.
  | repeats(List<Text>)
  | not_useful
  // The search stopped early, at `max_added` or because there were too few rows to go on.
  | no_room

pub data LeftOut { name: Text, reason: Reason }

LeftOut is Shown {
  fn text(self) -> Text {
    match @reason {
      :constant => "{@name} is constant"
      :repeats(names) => "{@name} repeats {names.join(", ")}"
      :not_useful => "{@name} explains too little"
      :no_room => "{@name} had no room"
    }
  }
}

pub data Choice { solution: Solution, left_out: List<LeftOut> }

// Each candidate is waiting, is one of the sweep's predictors, or has a reason to be left out.
type Selection {
  sweep: Sweep,
  waiting: List<Size>,
  reasons: List<Reason?>,
  names: [Text],
  rows: Int,
}

pub fn select(training: Summary, target: Str, options: Options) -> Choice fails Problem {
  target_at = training.position(target)
  required = options.required.map(name => training.position(name))
  offered = options.candidates else training.columns.filter(name => name != target)
  var candidates = (required + offered.map(name => training.position(name))).sorted()
  candidates.dedup()
  if candidates.has(target_at) { fail :target_as_predictor }

  var selection = Selection.new(training, target_at, candidates)
  for column in required {
    if not selection.waiting.has(column) { continue }
    if selection.spare_rows() < 1 { fail :too_few_rows(training.rows() + 1) }
    selection.enter(column)
  }

  reason = selection.add_useful(options)
  solution = selection.sweep.solution()
  selection.leave_out_rest(reason)
  Choice { solution, left_out: selection.left_out() }
}

fn Selection.left_out(self) -> List<LeftOut> {
  var left_out = List<LeftOut>()
  for column, name in @names {
    if @reasons[column] is some(reason) { left_out.push(LeftOut { name, reason }) }
  }

  left_out
}

fn Selection.new(training: Summary, target: Size, take candidates: List<Size>) -> Selection
    fails Problem {
  if training.rows() < 2 { fail :too_few_rows(2) }
  for column in [target] + candidates { training.check_spread(column) }

  var selection = Selection {
    sweep: Sweep.new(training.moments, target, candidates),
    waiting: candidates,
    reasons: List<Reason?>.filled(training.columns.size, none),
    names: training.columns,
    rows: training.rows(),
  }

  selection.drop_repeats()
  selection
}

// Adds candidates one at a time, and returns the reason that it stopped.
fn Selection.add_useful(edit self, options: Options) -> Reason {
  min_t: F64 = options.min_t else max(2.0, F64(@rows).ln().sqrt())
  for _ in 0..(options.max_added else @waiting.size) {
    if @spare_rows() < 1 { break }
    best = @best_candidate() else break
    if @sweep.t_to_enter(best, @spare_rows()) <= min_t { return :not_useful }
    @enter(best)
  }

  :no_room
}

// Of candidates that could stand in for each other, it returns the first. Rounding would otherwise
// choose among them, so the model would depend on how the rows were batched.
fn Selection.best_candidate(self) -> Size? {
  best = try @waiting.max_by(column => @sweep.gain(column))
  bar = near_tie * @sweep.gain(best)
  rivals = @waiting.filter(column => column < best and @sweep.gain(column) >= bar)
  if rivals.is_empty() { return best }

  @sweep.first_repeat_after(best, rivals) else best
}

// Gives the remaining candidates this reason, except those that repeat earlier ones. To find those,
// it enters each in turn, so the sweep is no longer the model's afterward.
fn Selection.leave_out_rest(edit self, reason: Reason) {
  for column in copy @waiting {
    if @reasons[column] is not none { continue }
    @reasons[column] = reason

    // With no spare rows, every column would be a combination of the others.
    if @spare_rows() >= 1 { @enter(column) }
  }
}

// The degrees of freedom that would be left to measure the error if one more predictor entered.
fn Selection.spare_rows(self) -> Int { @rows - @sweep.predictors.size - 2 }

fn Selection.enter(edit self, column: Size) {
  @sweep.enter(column)
  @waiting.retain(other => other != column)
  @drop_repeats()
}

fn Selection.drop_repeats(edit self) {
  for column in @waiting {
    parts = @sweep.repeated_by(column) else continue
    @reasons[column] = if parts.is_empty() {
      :constant
    } else {
      :repeats(parts.map(at => @names[at]))
    }

    @sweep.drop(column)
  }

  @waiting.retain(column => @reasons[column] is none)
}
