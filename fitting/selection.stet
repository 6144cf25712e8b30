// Chooses a model's predictors. findings.stet then says why each other candidate was left out.

import ../left_out { LeftOut }
import ../options { Options }
import ../problem { Problem }
import ../summary { Summary }
import ./findings { Findings, Stop }
import ./sweep { Obstacle, Solution, Sweep }

// But for rounding, columns that repeat each other have gains that are much closer than this ratio.
const near_tie = 0.999

pub data Choice { solution: Solution, left_out: List<LeftOut> }

// Each candidate is waiting, is one of the sweep's predictors, or has an obstacle to entering.
type Selection {
  sweep: Sweep,
  waiting: List<Size>,
  obstacles: List<Obstacle?>,
  names: [Text],
  rows: Int,
}

// How many of those three a column is.
spec fn Selection.states(self, column: Size) -> Int {
  Int(@waiting.has(column)) + @sweep.predictors.count_of(column) + Int(@has_obstacle(column))
}

spec fn Selection.has_obstacle(self, column: Size) -> Bool {
  column < @obstacles.size and @obstacles[column] is not none
}

spec fn Selection.is_sound(self) -> Bool {
  @sweep.is_sound()
    and @obstacles.size == @names.size
    and (every column in @waiting { column < @names.size })
    and (every column in @sweep.predictors { column < @names.size })
    and (every column in 0..@names.size { @states(column) <= 1 })
    and @sweep.predictors.size + 2 <= @rows
    and (@sweep.moments.is_worn() or every obstacle in @obstacles { obstacle is not some(:lost) })
}

spec fn Selection.all_waiting_can_enter(self) -> Bool {
  every column in @waiting { @sweep.is_new(column) }
}

// No column has gone missing or been doubled since then, and no predictor or obstacle was removed.
spec fn Selection.follows(self, before: Selection) -> Bool {
  @is_sound()
    and @all_waiting_can_enter()
    and @names == before.names
    and @rows == before.rows
    and @sweep.target == before.sweep.target
    and @sweep.moments.is_worn() == before.sweep.moments.is_worn()
    and every column in 0..@names.size {
      @states(column) == before.states(column)
        and @sweep.predictors.count_of(column) >= before.sweep.predictors.count_of(column)
        and (not before.has_obstacle(column) or @obstacles[column] == before.obstacles[column])
    }
}

pub fn select(training: Summary, target: Str, options: Options) -> Choice fails Problem {
  spec names = training.columns

  claim if succeeds {
    every column in 0..names.size {
      result.solution.predictors.count_of(column)
          + result.left_out.count(each => each.name == names[column])
        == Int(options.offers(target, names[column]))
    }
  }

  claim if succeeds {
    every column in result.solution.predictors { column < names.size }
  }

  claim if succeeds {
    every each in result.left_out { names.has(each.name) and options.allows(each) }
  }

  claim if succeeds { result.solution.predictors.size + 2 <= training.rows() }
  claim if succeeds {
    names.get(result.solution.target) == target and not options.offers(target, target)
  }

  claim if succeeds {
    every name in options.required + (options.candidates else []) { names.has(name) }
  }

  claim if fails problem { options.is_refusal(training, target, problem) }

  target_at = training.position(target)
  required = positions(training, options.required)
  offered = options.candidates else training.columns.filter(name => name != target)
  var candidates = (required + positions(training, offered)).sorted()
  candidates.dedup()
  prove every column in 0..names.size {
    candidates.has(column) == options.offers(target, names[column])
  }

  if candidates.has(target_at) { fail :target_as_predictor }

  var selection = Selection.new(training, target_at, candidates)

  // A column that's lost by itself is named first, as its absence could make others seem so.
  selection.refuse_lost(options)
  spec start = selection
  for at, column in required {
    invariant selection.follows(start) and selection.sweep.predictors.size <= at

    if not selection.waiting.has(column) { continue }
    if selection.spare_rows() < 1 { fail :too_few_rows(training.rows() + 1) }
    selection.enter(column)
  }

  stop = selection.add_useful(options)
  selection.refuse_lost(options)

  solution = selection.sweep.solution()
  findings = Findings {
    names: training.columns,
    rows: training.rows(),
    stop,
    error_is_bound: solution.is_bound,
    passed_over: copy selection.waiting,
    obstacles: selection.obstacles_if_rest_entered(),
  }

  Choice { solution, left_out: findings.left_out() }
}

// Fails for the first lost candidate that the model may not be without.
fn Selection.refuse_lost(self, options: Options) fails Problem {
  proved require @obstacles.size == @names.size
  claim succeeds == every column, name in @names {
    @obstacles[column] is not some(:lost) or options.allows(LeftOut { name, reason: :lost })
  }

  claim if fails problem {
    any column, name in @names {
      @obstacles[column] is some(:lost)
        and not options.allows(LeftOut { name, reason: :lost })
        and problem == :lost_to_rounding(name)
    }
  }

  for column, name in @names {
    if @obstacles[column] is not some(:lost) { continue }
    if not options.leave_out_lost or options.required.has(name) { fail :lost_to_rounding(name) }
  }
}

fn positions(training: Summary, names: [Text]) -> List<Size> fails Problem {
  claim if succeeds {
    every column in result { column < training.columns.size }
  }

  claim if succeeds {
    every column in 0..training.columns.size {
      result.has(column) == names.has(training.columns[column])
    }
  }

  claim if succeeds {
    every name in names { training.columns.has(name) }
  }

  claim if succeeds { result.size == names.size }
  claim if fails problem {
    problem is :unknown_column(name) and names.has(name) and not training.columns.has(name)
  }

  names.map(name => training.position(name))
}

fn Selection.new(training: Summary, target: Size, take candidates: List<Size>) -> Selection
    fails Problem {
  proved require every column in candidates { column < training.columns.size and column != target }
  proved require every later in 0..candidates.size {
    every earlier in 0..later { candidates[earlier] < candidates[later] }
  }

  claim if succeeds {
    result.all_waiting_can_enter() and result.sweep.predictors.is_empty()
  }

  claim if fails problem {
    match problem {
      :too_few_rows(_) => training.rows() < 2
      :too_small(_) => training.has_tiny_column()
      :lost_to_rounding(name) => training.moments.is_worn() and training.columns.get(target) == name
      else => false
    }
  }

  claim if succeeds {
    result.is_sound()
      and result.names == training.columns
      and result.rows == training.rows()
      and result.sweep.target == target
      and result.sweep.moments.is_worn() == training.moments.is_worn()
  }

  claim if succeeds {
    every column in 0..training.columns.size {
      result.states(column) == Int(candidates.has(column))
    }
  }

  if training.rows() < 2 { fail :too_few_rows(2) }
  training.check_not_drowned(target)
  for column in [target] + candidates { training.check_not_tiny(column) }

  var selection = Selection {
    sweep: Sweep.new(training.moments, target, candidates),
    waiting: candidates,
    obstacles: List<Obstacle?>.filled(training.columns.size, none),
    names: training.columns,
    rows: training.rows(),
  }

  selection.drop_blocked()
  selection
}

// Adds candidates one at a time, and returns why it stopped.
fn Selection.add_useful(edit self, options: Options) -> Stop {
  proved require @is_sound() and @all_waiting_can_enter()
  claim @follows(old self)

  min_t: F64 = options.min_t else max(2.0, F64(@rows).ln().sqrt())
  for _ in 0..(options.max_added else @waiting.size) {
    if @spare_rows() < 1 { break }
    best = @best_candidate() else break
    if @sweep.t_to_enter(best, @spare_rows()) <= min_t {
      @drop_hidden(min_t)
      return :nothing_useful
    }

    @enter(best)
  }

  :out_of_room
}

// When no candidate seems useful, any that wear could be hiding is lost.
fn Selection.drop_hidden(edit self, min_t: F64) {
  proved require @is_sound() and @all_waiting_can_enter()
  claim @follows(old self)

  for column in 0..@names.size {
    if @waiting.has(column) and @sweep.wear_could_hide(column, @spare_rows(), min_t) {
      @lose(column)
    }
  }
}

fn Selection.lose(edit self, column: Size) {
  proved require @is_sound()
    and @all_waiting_can_enter()
    and @waiting.has(column)
    and @sweep.moments.is_worn()
  claim @follows(old self)

  @obstacles[column] = :lost
  @sweep.drop(column)
  @waiting.retain(other => other != column)
}

// Of candidates that could stand in for each other, it returns the first. Rounding would otherwise
// choose among them, so the model would depend on how the rows were batched.
fn Selection.best_candidate(self) -> Size? {
  claim if result is some(column) { @waiting.has(column) }

  best = try @waiting.max_by(column => @sweep.gain(column))
  bar = near_tie * @sweep.gain(best) * (1.0 - @sweep.gain_doubt(best))
  rivals = @waiting.filter(column => {
    column < best and @sweep.gain(column) * (1.0 + @sweep.gain_doubt(column)) >= bar
  })

  if rivals.is_empty() { return best }

  @sweep.first_repeat_after(best, rivals) else best
}

// Finds the waiting candidates that repeat earlier ones, by entering each in turn. It takes the
// selection, since that would no longer be the model's.
fn Selection.obstacles_if_rest_entered(take self) -> List<Obstacle?> {
  proved require @is_sound() and @all_waiting_can_enter()
  spec before = old self

  claim result.size == before.obstacles.size
  claim every column, obstacle in before.obstacles {
    before.waiting.has(column) or result[column] == obstacle
  }

  // With no spare rows, every column would be a combination of the others.
  while @spare_rows() >= 1 and @waiting.first() is some(column) {
    invariant @follows(before)
    decreases @spare_rows()

    @enter(column)
  }

  @obstacles
}

// The degrees of freedom that would be left to measure the error if one more predictor entered.
fn Selection.spare_rows(self) -> Int { @rows - @sweep.predictors.size - 2 }

fn Selection.enter(edit self, column: Size) {
  proved require @is_sound()
    and @all_waiting_can_enter()
    and @waiting.has(column)
    and @spare_rows() >= 1
  claim @follows(old self) and @sweep.predictors == old @sweep.predictors + [column]

  @sweep.enter(column)
  @waiting.retain(other => other != column)
  @drop_blocked()
}

// Records the obstacle of each waiting candidate that can no longer enter, and drops it.
fn Selection.drop_blocked(edit self) {
  proved require @is_sound()
  claim @follows(old self) and @sweep.predictors == old @sweep.predictors

  for done, column in @waiting {
    // This is why all that are left waiting can enter.
    invariant every earlier in 0..done {
      @has_obstacle(@waiting[earlier]) or @sweep.is_new(@waiting[earlier])
    }

    invariant every other in 0..@names.size {
      @waiting.has(other) or @obstacles[other] == (old @obstacles)[other]
    }

    obstacle = @sweep.obstacle(column) else continue
    @obstacles[column] = obstacle
    @sweep.drop(column)
  }

  @waiting.retain(column => @obstacles[column] is none)
}
