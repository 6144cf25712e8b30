// Times `add` and `fit`. Its arguments are the numbers of columns, of rows in a batch and of
// batches. One batch is added over and over, so that making up the rows isn't what's timed.

import random
import runfit { Summary }

fn main() -> u8 {
  counts = Env.args().map(arg => arg.to_int())
  [some(width), some(batch_rows), some(batches)] = counts else return usage()
  if width < 2 or batch_rows < 1 or batches < 1 { return usage() }

  var rng = random.new(1), values = List<F64>()
  for _ in 0..batch_rows {
    shared_part = rng.float()
    for _ in 0..width { values.push(shared_part + rng.float()) }
    if rng.chance(0.01) { values[values.size - 1 - rng.below(width)] = F64.nan() }
  }

  names = List.filled_by(width, at => "x{at}")
  var summary = Summary.new(names)
  start = Clock.monotonic()
  for _ in 0..batches { summary.add(values) }
  added = Clock.monotonic()
  model = runfit.fit(summary, "x0")
  fitted = Clock.monotonic()

  rows = summary.rows() + summary.skipped
  gigabytes = F64(rows) * F64(width) * 8e-9
  Console.print("added {rows.with_commas()} rows ({gigabytes.to_fixed(1)} GB) in {added - start}")
  Console.print("chose {model.terms.size} of {width - 1} predictors in {fitted - added}")
  0
}

fn usage() -> u8 {
  Log.line("usage: bench COLUMNS BATCH_ROWS BATCHES, with at least 2 columns")
  2
}
