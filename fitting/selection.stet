// Chooses a model's predictors, and says why each other candidate was left out.

import ../left_out { LeftOut, Reason }
import ../options { Options }
import ../problem { Problem }
import ../summary { Summary }
import ./sweep { Solution, Sweep }

// But for rounding, columns that repeat each other have gains that are much closer than this ratio.
const near_tie = 0.999

pub data Choice { solution: Solution, left_out: List<LeftOut> }

// Each candidate is waiting, is one of the sweep's predictors, or has a reason to be left out.
type Selection {
  sweep: Sweep,
  waiting: List<Size>,
  reasons: List<Reason?>,
  names: [Text],
  rows: Int,
}

// How many of those three a column is.
spec fn Selection.states(self, column: Size) -> Int {
  Int(@waiting.has(column)) + @sweep.predictors.count_of(column) + Int(@has_reason(column))
}

spec fn Selection.has_reason(self, column: Size) -> Bool {
  column < @reasons.size and @reasons[column] is not none
}

spec fn Selection.is_sound(self) -> Bool {
  @sweep.is_sound()
    and @reasons.size == @names.size
    and (every column in @waiting { column < @names.size })
    and (every column in @sweep.predictors { column < @names.size })
    and (every column in 0..@names.size { @states(column) <= 1 })
    and @sweep.predictors.size + 2 <= @rows
    and (@sweep.is_worn() or every reason in @reasons { reason is not some(:lost) })
}

spec fn Selection.has_no_repeat_waiting(self) -> Bool {
  every column in @waiting { @sweep.is_new(column) }
}

// No column was lost or doubled since then, and no predictor was removed.
spec fn Selection.follows(self, before: Selection) -> Bool {
  @is_sound()
    and @has_no_repeat_waiting()
    and @names == before.names
    and @rows == before.rows
    and @sweep.target == before.sweep.target
    and @sweep.is_worn() == before.sweep.is_worn()
    and every column in 0..@names.size {
      @states(column) == before.states(column)
        and @sweep.predictors.count_of(column) >= before.sweep.predictors.count_of(column)
        and (@has_reason(column) or not before.has_reason(column))
    }
}

pub fn select(training: Summary, target: Str, options: Options) -> Choice fails Problem {
  spec names = training.columns

  claim if succeeds {
    every column in 0..names.size {
      result.solution.predictors.count_of(column)
          + result.left_out.count(each => each.name == names[column])
        == Int(options.offers(target, names[column]))
    }
  }

  claim if succeeds {
    every column in result.solution.predictors { column < names.size }
  }

  claim if succeeds {
    every each in result.left_out { names.has(each.name) and options.allows(each) }
  }

  claim if succeeds { result.solution.predictors.size + 2 <= training.rows() }
  claim if succeeds {
    names.get(result.solution.target) == target and not options.offers(target, target)
  }

  claim if succeeds {
    every name in options.required + (options.candidates else []) { names.has(name) }
  }

  claim if fails problem { options.is_refusal(training, target, problem) }

  target_at = training.position(target)
  required = positions(training, options.required)
  offered = options.candidates else training.columns.filter(name => name != target)
  var candidates = (required + positions(training, offered)).sorted()
  candidates.dedup()
  prove every column in 0..names.size {
    candidates.has(column) == options.offers(target, names[column])
  }

  if candidates.has(target_at) { fail :target_as_predictor }

  var selection = Selection.new(training, target_at, candidates)

  // A column that's lost by itself is named first, as its absence could make others seem so.
  refuse_lost(selection.left_out(), options)
  spec start = selection
  for at, column in required {
    invariant selection.follows(start) and selection.sweep.predictors.size <= at

    if not selection.waiting.has(column) { continue }
    if selection.spare_rows() < 1 { fail :too_few_rows(training.rows() + 1) }
    selection.enter(column)
  }

  reason = selection.add_useful(options)
  solution = selection.sweep.solution()
  selection.leave_out_rest(
    if reason is :not_useful and solution.is_bound { :rounding } else { reason }
  )

  left_out = selection.left_out()
  refuse_lost(left_out, options)
  Choice { solution, left_out }
}

fn refuse_lost(left_out: [LeftOut], options: Options) fails Problem {
  claim succeeds == every column in left_out { options.allows(column) }
  claim if fails problem {
    any column in left_out {
      not options.allows(column) and problem == :lost_to_rounding(column.name)
    }
  }

  for column in left_out {
    may_go = options.leave_out_lost and not options.required.has(column.name)
    if column.reason is :lost and not may_go { fail :lost_to_rounding(column.name) }
  }
}

fn positions(training: Summary, names: [Text]) -> List<Size> fails Problem {
  claim if succeeds {
    every column in result { column < training.columns.size }
  }

  claim if succeeds {
    every column in 0..training.columns.size {
      result.has(column) == names.has(training.columns[column])
    }
  }

  claim if succeeds {
    every name in names { training.columns.has(name) }
  }

  claim if succeeds { result.size == names.size }
  claim if fails problem {
    problem is :unknown_column(name) and names.has(name) and not training.columns.has(name)
  }

  names.map(name => training.position(name))
}

fn Selection.left_out(self) -> List<LeftOut> {
  proved require every at, name in @names { not @names[..at].has(name) }
  claim every column in 0..@names.size {
    result.count(each => each.name == @names[column]) == Int(@has_reason(column))
  }

  claim every each in result {
    any column, name in @names { name == each.name and @reasons[column] == each.reason }
  }

  var left_out = List<LeftOut>()
  for column, name in @names {
    invariant every other in 0..@names.size {
      left_out.count(each => each.name == @names[other])
        == Int(other < column and @has_reason(other))
    }

    if @reasons[column] is some(reason) { left_out.push(LeftOut { name, reason }) }
  }

  left_out
}

fn Selection.new(training: Summary, target: Size, take candidates: List<Size>) -> Selection
    fails Problem {
  proved require every column in candidates { column < training.columns.size and column != target }
  proved require every later in 0..candidates.size {
    every earlier in 0..later { candidates[earlier] < candidates[later] }
  }

  claim if succeeds {
    result.has_no_repeat_waiting() and result.sweep.predictors.is_empty()
  }

  claim if fails problem {
    match problem {
      :too_few_rows(_) => training.rows() < 2
      :too_small(_) => training.has_tiny_column()
      :lost_to_rounding(name) =>
        training.moments.removed is not none and training.columns.get(target) == name
      else => false
    }
  }

  claim if succeeds {
    result.is_sound()
      and result.names == training.columns
      and result.rows == training.rows()
      and result.sweep.target == target
      and result.sweep.is_worn() == (training.moments.removed is not none)
  }

  claim if succeeds {
    every column in 0..training.columns.size {
      result.states(column) == Int(candidates.has(column))
    }
  }

  if training.rows() < 2 { fail :too_few_rows(2) }
  training.check_not_lost(target)
  for column in [target] + candidates { training.check_not_tiny(column) }

  var selection = Selection {
    sweep: Sweep.new(training.moments, target, candidates),
    waiting: candidates,
    reasons: List<Reason?>.filled(training.columns.size, none),
    names: training.columns,
    rows: training.rows(),
  }

  selection.drop_repeats()
  selection
}

// Adds candidates one at a time, and returns the reason that it stopped.
fn Selection.add_useful(edit self, options: Options) -> Reason {
  proved require @is_sound() and @has_no_repeat_waiting()
  claim @follows(old self) and result is not :lost

  min_t: F64 = options.min_t else max(2.0, F64(@rows).ln().sqrt())
  for _ in 0..(options.max_added else @waiting.size) {
    if @spare_rows() < 1 { break }
    best = @best_candidate() else break
    if @sweep.t_to_enter(best, @spare_rows()) <= min_t {
      @drop_hidden(min_t)
      return :not_useful
    }

    @enter(best)
  }

  :no_room
}

// When no candidate seems useful, any that wear could be hiding is lost.
fn Selection.drop_hidden(edit self, min_t: F64) {
  proved require @is_sound() and @has_no_repeat_waiting()
  claim @follows(old self)

  for column in 0..@names.size {
    if @waiting.has(column) and @sweep.wear_could_hide(column, @spare_rows(), min_t) {
      @lose(column)
    }
  }
}

fn Selection.lose(edit self, column: Size) {
  proved require @is_sound()
    and @has_no_repeat_waiting()
    and @waiting.has(column)
    and @sweep.is_worn()
  claim @follows(old self)

  @reasons[column] = :lost
  @sweep.drop(column)
  @waiting.retain(other => other != column)
}

// Of candidates that could stand in for each other, it returns the first. Rounding would otherwise
// choose among them, so the model would depend on how the rows were batched.
fn Selection.best_candidate(self) -> Size? {
  claim if result is some(column) { @waiting.has(column) }

  best = try @waiting.max_by(column => @sweep.gain(column))
  bar = near_tie * @sweep.gain(best) * (1.0 - @sweep.gain_doubt(best))
  rivals = @waiting.filter(column => {
    column < best and @sweep.gain(column) * (1.0 + @sweep.gain_doubt(column)) >= bar
  })

  if rivals.is_empty() { return best }

  @sweep.first_repeat_after(best, rivals) else best
}

// Gives the remaining candidates this reason, except those that repeat earlier ones. To find those,
// it enters each in turn, so the sweep is no longer the model's afterward. They're out already, so
// none is lost if wear hides whether it's a repeat.
fn Selection.leave_out_rest(edit self, reason: Reason) {
  proved require @is_sound() and @has_no_repeat_waiting()
  claim @names == old @names and @reasons.size == @names.size
  claim (old self).sweep.is_worn()
    or reason is :lost
    or every each in @reasons { each is not some(:lost) }
  claim every column in 0..@names.size {
    @has_reason(column) == ((old self).has_reason(column) or (old @waiting).has(column))
  }

  rest = copy @waiting

  // With no spare rows, every column would be a combination of the others.
  while @spare_rows() >= 1 and @waiting.first() is some(column) {
    invariant @follows(old self)
    decreases @spare_rows()

    @enter(column)
  }

  spec entered = self
  for at, column in rest {
    invariant every other in 0..@names.size {
      @has_reason(other) == (entered.has_reason(other) or rest[..at].has(other))
    }

    if @reasons[column] is none | some(:no_room) | some(:lost) { @reasons[column] = reason }
  }
}

// The degrees of freedom that would be left to measure the error if one more predictor entered.
fn Selection.spare_rows(self) -> Int { @rows - @sweep.predictors.size - 2 }

fn Selection.enter(edit self, column: Size) {
  proved require @is_sound()
    and @has_no_repeat_waiting()
    and @waiting.has(column)
    and @spare_rows() >= 1
  claim @follows(old self) and @sweep.predictors == old @sweep.predictors + [column]

  @sweep.enter(column)
  @waiting.retain(other => other != column)
  @drop_repeats()
}

fn Selection.drop_repeats(edit self) {
  proved require @is_sound()
  claim @follows(old self) and @sweep.predictors == old @sweep.predictors

  for done, column in @waiting {
    // This is why no repeat is left waiting.
    invariant every earlier in 0..done {
      @has_reason(@waiting[earlier]) or @sweep.is_new(@waiting[earlier])
    }

    invariant every other in 0..@names.size {
      @waiting.has(other) or @has_reason(other) == (old self).has_reason(other)
    }

    parts = @sweep.repeated_by(column) else continue
    @reasons[column] = if @sweep.is_lost(column) {
      :lost
    } else if parts.is_empty() {
      :constant
    } else if @could_match_by_chance(parts.size) {
      :no_room
    } else {
      :repeats(parts.map(at => @names[at]))
    }

    @sweep.drop(column)
  }

  @waiting.retain(column => @reasons[column] is none)
}

// Nearly as many columns as there are rows can be combined to match almost any other, so that shows
// no repeat. The more rows there are, the more have to be spare.
fn Selection.could_match_by_chance(self, parts: Size) -> Bool { parts + 2 > @rows - @rows / 10 }
