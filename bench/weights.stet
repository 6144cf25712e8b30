// Times a batch with weights against the same batch without. Its arguments are the numbers of
// columns and of rows, and the percentage of columns that are indicators. One batch is added over
// and over, and the best of several turns counts, since other work on the machine only adds time.

import random
import runfit { Summary }

const turns = 7
const turn_time = 40ms

type Weights =
  | equal
  // From 3 to 3,000, and 0 in a twentieth of the rows.
  | customers
  // From 1e-9 to 1e9.
  | any_size
  // The first row, which is unusual, outweighs all the others. That always takes a second pass.
  | one_heavy

fn main() -> u8 {
  counts = Env.args().map(arg => arg.to_int())
  [some(width), some(rows), some(percent)] = counts else return usage()
  if width < 1 or rows < 1 { return usage() }

  var rng = random.new(1), report = ""
  values = made_up_rows(edit rng, width, rows, width * percent / 100)
  names = List.filled_by(width, at => "x{at}")
  empty = Summary.new(names)
  var best = List.filled(Weights.all.size, F64.infinity()), best_without = F64.infinity()
  for _ in 0..turns {
    best_without = min(best_without, seconds_each(empty, (edit summary) => summary.add(values)))
    for at, kind in Weights.all {
      weights = made_up_weights(edit rng, kind, rows)
      best[at] =
        min(best[at], seconds_each(empty, (edit summary) => summary.add_weighted(values, weights)))
    }
  }

  for at, kind in Weights.all {
    report.add(", {kind} {(best[at] / best_without).to_fixed(2)}×")
  }

  Console.print("{(best_without * 1e6).to_fixed(1)} µs without weights{report}")
  0
}

fn usage() -> u8 {
  Log.line("usage: weights COLUMNS BATCH_ROWS INDICATOR_PERCENT")
  2
}

fn seconds_each<E>(empty: Summary, add: fn(edit Summary) fails E) -> F64 fails E {
  var summary = copy empty, batches = 0
  start = Clock.monotonic()
  while Clock.monotonic() - start < turn_time {
    add(edit summary)
    batches += 1
  }

  (Clock.monotonic() - start).float_seconds() / F64(batches)
}

// The indicators are 1 in from 1% to half of the rows, and most are rare.
fn made_up_rows(edit rng: random.Rng, width: Size, rows: Size, indicators: Int) -> List<F64> {
  chances = List.filled_by(width, at => 0.01 * 50.0.pow(F64(at % 20) / 19.0))
  var values = List<F64>()
  for row in 0..rows {
    for at, chance in chances {
      values.push(if at < indicators { F64(Int(rng.chance(chance))) } else { rng.normal() })
    }

    if row > 0 and rng.chance(0.05) { values[row * width + rng.below(width)] = F64.nan() }
  }

  values[0] = 5.0
  values
}

fn made_up_weights(edit rng: random.Rng, kind: Weights, rows: Size) -> List<F64> {
  var weights = List<F64>()
  for row in 0..rows {
    weights.push(match kind {
      :equal => 2.0
      :customers => if rng.chance(0.05) { 0.0 } else { (3.0 * 1000.0.pow(rng.float())).round() }
      :any_size => 10.0.pow(18.0 * rng.float() - 9.0)
      :one_heavy => if row == 0 { 1e9 } else { 1e-9 }
    })
  }

  weights
}
