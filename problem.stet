// Everything that the package refuses.

import ./sums/moments { smallest_deviation }
import ./sums/screen { largest_value }
import ./sums/weighting { largest_weight, smallest_weight }

// A value's place in a batch. The batch's first row is 0.
pub data Cell { row: Int, column: Text }

pub type Problem =
  | no_columns
  | duplicate_column(Text)
  | partial_row
  | wrong_number_of_weights
  | too_large(Cell)
  // The first row whose weight is out of range.
  | bad_weight(Int)
  | different_columns
  | too_many_rows
  // The summary to take out has more of these than the one that it would come out of.
  | more_used_rows
  | more_skipped_rows
  | no_weight_left
  | unknown_column(Text)
  | target_as_predictor
  | too_few_rows(Int)
  | too_small(Text)
  // The rounding of rows that were taken out has drowned this column, or could be what keeps it out
  // of the model.
  | lost_to_rounding(Text)
  | overflow

Problem is Shown {
  fn text(self) -> Text {
    match self {
      :no_columns => "a summary needs at least one column"
      :duplicate_column(name) => "two columns are named {name}"
      :partial_row => "the values don't make whole rows"
      :wrong_number_of_weights => "the batch doesn't have exactly one weight for each row"
      :too_large(cell) => "{cell.column} is beyond ±{largest_value} in row {cell.row} of the batch"
      :bad_weight(row) =>
        "the weight isn't from {smallest_weight} to {largest_weight} in row {row} of the batch"
      :different_columns => "the summaries don't have the same columns in the same order"
      :too_many_rows => "the number of rows would pass {Int.max_value()}"
      :more_used_rows => "the summary to take out has more used rows than this one"
      :more_skipped_rows => "the summary to take out has more skipped rows than this one"
      :no_weight_left => "the used rows that remain would have no weight, or less than none"
      :unknown_column(name) => "the summary has no column named {name}"
      :target_as_predictor => "the target can't be one of its own predictors"
      :too_few_rows(needed) => "too few complete rows: it takes at least {needed}"
      :too_small(name) => "{name} varies by less than {smallest_deviation}, so scale it up"
      :lost_to_rounding(name) =>
        "what was taken out dwarfs what remains of {name}, so build the summary again"
      :overflow => "the answer is too large for an F64"
    }
  }
}

expect "{Problem.too_large(Cell { row: 7, column: "fare" })}"
  == "fare is beyond ±1e+140 in row 7 of the batch"

expect "{Problem.bad_weight(7)}" == "the weight isn't from 1e-9 to 1000000000 in row 7 of the batch"
