// A candidate that isn't in a model, and why not.

pub type Reason =
  // It has the same value in every row, but for rounding, so it repeats the intercept.
  | constant
  // It's a linear combination of these columns.
  | repeats(List<Text>)
  | not_useful
  // It doesn't seem useful, but the model's error is only an upper bound, which could hide its use.
  | rounding
  // The search stopped early, at `max_added` or because there were too few rows to go on.
  | no_room
  // The rounding of rows that were taken out keeps the sums from judging it.
  | lost

pub data LeftOut { name: Text, reason: Reason }

LeftOut is Shown {
  fn text(self) -> Text {
    match @reason {
      :constant => "{@name} is constant"
      :repeats(names) => "{@name} repeats {names.join(", ")}"
      :not_useful => "{@name} explains too little"
      :rounding => "{@name} may be hidden by rounding"
      :no_room => "{@name} had no room"
      :lost => "{@name} is lost to a take-out's rounding"
    }
  }
}
