// What a search found, and the reason that follows from it for each candidate that's left out.

import ../left_out { LeftOut, Reason }
import ./sweep { Obstacle }

// Why no more candidates were added.
pub type Stop = out_of_room | nothing_useful

pub data Findings {
  names: [Text],
  rows: Int,
  stop: Stop,
  error_is_bound: Bool,
  // The candidates that could still have entered when the search stopped.
  passed_over: List<Size>,
  // What keeps each column from entering beside the model's predictors. For one that was passed
  // over, it's beside those that were passed over before it too.
  obstacles: List<Obstacle?>,
}

// Every reason is given here. It's none for a column that's a predictor, or wasn't a candidate.
fn Findings.reason(self, column: Size) -> Reason? {
  obstacle = @obstacles[column]
  if obstacle is some(:combination(parts)) and not @could_match_by_chance(parts.size) {
    return :repeats(parts.map(part => @names[part]))
  }

  // It's out already, so it isn't lost if wear hides whether it repeats another that's out.
  if @passed_over.has(column) {
    return match @stop {
      :out_of_room => :no_room
      :nothing_useful if @error_is_bound => :rounding
      :nothing_useful => :not_useful
    }
  }

  match try obstacle {
    :constant => :constant
    :combination(_) => :no_room
    :lost => :lost
  }
}

// Nearly as many columns as there are rows can be combined to match almost any other, so that shows
// no repeat. The more rows there are, the more have to be spare.
fn Findings.could_match_by_chance(self, parts: Size) -> Bool { parts + 2 > @rows - @rows / 10 }

spec fn Findings.is_left_out(self, column: Size) -> Bool {
  @passed_over.has(column) or (column < @obstacles.size and @obstacles[column] is not none)
}

// In the order of the columns.
pub fn Findings.left_out(self) -> List<LeftOut> {
  proved require every at, name in @names { not @names[..at].has(name) }
  claim every column in 0..@names.size {
    result.count(each => each.name == @names[column]) == Int(@is_left_out(column))
  }

  claim every each in result {
    any column, name in @names {
      name == each.name
        and if each.reason is :lost {
          @obstacles[column] is some(:lost) and not @passed_over.has(column)
        }
    }
  }

  var left_out = List<LeftOut>()
  for column, name in @names {
    invariant every other in 0..@names.size {
      left_out.count(each => each.name == @names[other])
        == Int(other < column and @is_left_out(other))
    }

    if @reason(column) is some(reason) { left_out.push(LeftOut { name, reason }) }
  }

  left_out
}
