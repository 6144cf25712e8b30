// Times batches that have columns of almost zero against the same batches with zeros there. Many
// processors take a hundred times as long to multiply a subnormal number.

import random
import runfit { Options, Summary }

// Other work on the machine only adds time, so the best turn counts, and a slow result gets more.
const min_turns = 5
const max_turns = 50
const turn_time = 2ms

// The last `faded` columns have died away.
type Shape { rows: Size, width: Size, faded: Size }

fn main() {
  for shape in [
    Shape { rows: 100_000, width: 40, faded: 1 },
    Shape { rows: 10_000, width: 500, faded: 125 },
  ] {
    tiny = shape.batch(row => F64(row % 2) * 2.5e-323)
    check_speed(shape, tiny)
    check_fit(shape, tiny)
  }
}

fn Shape.batch(self, faded_value: fn(Int) -> F64) -> List<F64> {
  var rng = random.new(1), values = List<F64>()
  for row in 0..@rows {
    for _ in @faded..@width { values.push(rng.float()) }
    values.grow_by(@faded, faded_value(row))
  }

  values
}

fn Shape.empty(self) -> Summary {
  names = List.filled_by(@width, at => "x{at}")
  Summary.new(names)
}

fn check_speed(shape: Shape, tiny: [F64]) {
  zeros = shape.batch(_ => 0.0)
  var with_tiny = F64.infinity(), with_zeros = F64.infinity()
  for turn in 1..=max_turns {
    with_zeros = min(with_zeros, seconds_each(shape, zeros))
    with_tiny = min(with_tiny, seconds_each(shape, tiny))
    if turn >= min_turns and with_tiny <= 3.0 * with_zeros { return }
  }

  Log.line("{shape.rows} rows of {shape.width} took {with_tiny / with_zeros} times as long")
  panic("tiny values are slow")
}

fn seconds_each(shape: Shape, values: [F64]) -> F64 {
  var summary = shape.empty(), batches = 0
  start = Clock.monotonic()
  while Clock.monotonic() - start < turn_time {
    summary.add(values)
    batches += 1
  }

  (Clock.monotonic() - start).float_seconds() / F64(batches)
}

fn check_fit(shape: Shape, tiny: [F64]) {
  var with_tiny = shape.empty()
  with_tiny.add(Shape { ..shape, faded: 0 }.batch(_ => 0.0))

  var with_zeros = copy with_tiny
  with_tiny.add(tiny)
  with_zeros.add(shape.batch(_ => 0.0))

  options = Options { required: with_tiny.columns[1..] }
  (model, expected) = (runfit.fit(with_tiny, "x0", options), runfit.fit(with_zeros, "x0", options))
  if model.terms.size != shape.width - 1 { panic("a column was left out") }
  expected_terms = [expected.intercept] + expected.terms
  for at, term in [model.intercept] + model.terms {
    if not term.coefficient.is_near(expected_terms[at].coefficient, term.tolerance) {
      panic("{term.name} has the wrong coefficient")
    }
  }
}
