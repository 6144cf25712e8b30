// Times batches that have columns of almost zero against the same batches with zeros there. Many
// processors take a hundred times as long to multiply a subnormal number. test/tiny.sh runs it.

import random
import runfit { Options, Summary }

// Other work on the machine only adds time, so the best turn counts, and a slow result gets more.
const min_turns = 5
const max_turns = 50
const turn_time = 500us

// The last `faded` columns have died away.
data Shape { rows: Size, width: Size, faded: Size, has_weights: Bool = false }

type Fade = every_other_row | few_rows | all_rows | nearly_all_rows | still_falling | barely_normal

fn Fade.value(self, row: Int) -> F64 {
  match self {
    :every_other_row => F64(row % 2) * 2.5e-323
    :few_rows => F64(Int(row % 20 == 1)) * -2.5e-323
    :all_rows => 2.5e-323
    :nearly_all_rows => F64(Int(row % 100 != 1)) * 2.5e-323
    :still_falling => 1e-200 * 0.9.powi(row * 37 % 2700)
    :barely_normal => 3e-308 + F64(row % 7) * 1e-309
  }
}

fn main() {
  for (rows, width, faded) in [(100_000, 40, 1), (10_000, 500, 125)] {
    shape = Shape { rows, width, faded }
    check_speed(shape, :every_other_row)
    check_fit(shape, shape.batch(row => Fade.every_other_row.value(row)))
  }

  // Each kernel, and for short batches the merging, with few such columns and with most.
  for width in [3, 12, 13, 56, 300] {
    for rows in [1, 30, 1000] {
      for faded in [1, width - 2] {
        for fade in Fade.all {
          check_speed(Shape { rows, width, faded }, fade)
          check_speed(Shape { rows, width, faded, has_weights: true }, fade)
        }
      }
    }
  }
}

// A short batch comes with others, so that they differ.
fn Shape.batch(self, faded_value: fn(Int) -> F64) -> List<F64> {
  var rng = random.new(1), values = List<F64>()
  for row in 0..@rows * 4.ceil_div(@rows) {
    for _ in @faded..@width { values.push(rng.float()) }
    values.grow_by(@faded, faded_value(row))
  }

  values
}

fn Shape.empty(self) -> Summary {
  names = List.filled_by(@width, at => "x{at}")
  Summary.new(names)
}

fn check_speed(shape: Shape, fade: Fade) {
  (tiny, zeros) = (shape.batch(row => fade.value(row)), shape.batch(_ => 0.0))
  var with_tiny = F64.infinity(), with_zeros = F64.infinity()
  for turn in 1..=max_turns {
    with_zeros = min(with_zeros, seconds_each(shape, zeros))
    with_tiny = min(with_tiny, seconds_each(shape, tiny))
    if turn >= min_turns and with_tiny <= 3.0 * with_zeros { return }
  }

  Log.line("{shape} in {fade} took {with_tiny / with_zeros} times as long")
  panic("tiny values are slow")
}

fn seconds_each(shape: Shape, values: [F64]) -> F64 {
  weights = List.filled_by(shape.rows, row => 0.3 + F64(row % 5))
  var summary = shape.empty(), times = 0
  start = Clock.monotonic()
  while Clock.monotonic() - start < turn_time {
    for batch in values.chunks(shape.rows * shape.width) {
      if shape.has_weights { summary.add_weighted(batch, weights) } else { summary.add(batch) }
    }

    times += 1
  }

  (Clock.monotonic() - start).float_seconds() / F64(times)
}

fn check_fit(shape: Shape, tiny: [F64]) {
  var with_tiny = shape.empty()
  with_tiny.add(Shape { ..shape, faded: 0 }.batch(_ => 0.0))

  var with_zeros = copy with_tiny
  with_tiny.add(tiny)
  with_zeros.add(shape.batch(_ => 0.0))

  options = Options { required: with_tiny.columns[1..] }
  (model, expected) = (runfit.fit(with_tiny, "x0", options), runfit.fit(with_zeros, "x0", options))
  if model.terms.size != shape.width - 1 { panic("a column was left out") }
  expected_terms = [expected.intercept] + expected.terms
  for at, term in [model.intercept] + model.terms {
    if not term.coefficient.is_near(expected_terms[at].coefficient, term.tolerance) {
      panic("{term.name} has the wrong coefficient")
    }
  }
}
