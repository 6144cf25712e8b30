// Chooses a model's predictors, and says why each other candidate was left out.

import ../problem { Problem }
import ../summary { Summary }
import ./sweep { Sweep }

pub type Reason =
  // It has the same value in every row, so it repeats the intercept.
  | constant
  // It's a linear combination of these columns.
  | repeats(List<Text>)

pub data LeftOut { name: Text, reason: Reason }

LeftOut is Shown {
  fn text(self) -> Text {
    match @reason {
      :constant => "{@name} is constant"
      :repeats(names) => "{@name} repeats {names.join(", ")}"
    }
  }
}

// Each candidate is in one place: `waiting`, the sweep's predictors or `left_out`.
pub type Selection {
  pub readonly target: Size,
  pub readonly sweep: Sweep,
  pub readonly left_out: List<LeftOut> = [],
  waiting: List<Size>,
  names: List<Text>,
  rows: Int,
}

pub fn select(training: Summary, target: Size) -> Selection fails Problem {
  candidates = List<Size>.filled_by(training.columns.size, at => at).filter(at => at != target)
  var selection = Selection.new(training, target, candidates)
  for column in candidates {
    if not selection.waiting.has(column) { continue }
    if selection.spare_rows() < 1 { fail :too_few_rows(training.rows() + 1) }
    selection.enter(column)
  }

  selection
}

fn Selection.new(training: Summary, target: Size, take candidates: List<Size>) -> Selection
    fails Problem {
  if training.rows() < 2 { fail :too_few_rows(2) }

  sweep = Sweep.new(training.moments)
  for column in [target] + candidates {
    if training.moments.varies[column] and sweep.lengths[column] == 0.0 {
      fail :too_small(training.columns[column])
    }
  }

  var selection = Selection {
    target,
    sweep,
    waiting: candidates,
    names: training.columns,
    rows: training.rows(),
  }

  selection.drop_repeats()
  selection
}

// The degrees of freedom that would be left to measure the error if one more predictor entered.
fn Selection.spare_rows(self) -> Int { @rows - @sweep.predictors.size - 2 }

fn Selection.enter(edit self, column: Size) {
  @sweep.enter(column)
  @waiting.retain(other => other != column)
  @drop_repeats()
}

fn Selection.drop_repeats(edit self) {
  for column in replace(edit @waiting, []) {
    if @sweep.repeated_by(column) is some(parts) {
      reason: Reason = if parts.is_empty() {
        :constant
      } else {
        :repeats(parts.map(at => @names[at]))
      }

      @left_out.push(LeftOut { name: @names[column], reason })
    } else {
      @waiting.push(column)
    }
  }
}
