// Times an analyst's year: each day's batches go into a summary of their own, which is merged into
// the training summary or, every fifth day, the held-back one. Every 30 days a model is chosen and
// validated.
//
// The batches are slices of a pool of made-up rows, so that making them up isn't what's timed. By
// default the pool is far larger than the processor's caches.

import random
import runfit { Summary }

const days = 360
const smallest_batch = 1000
const largest_batch = 100_000
const default_pool_megabytes = 1000

fn main() -> u8 {
  (width, rows, megabytes) = match Env.args().map(arg => arg.to_int()) {
    [some(width), some(rows)] => (width, rows, default_pool_megabytes)
    [some(width), some(rows), some(megabytes)] => (width, rows, megabytes)
    else => return usage()
  }

  if width < 6 or rows < days * smallest_batch { return usage() }

  day_rows = rows.ceil_div(days)
  pool_rows = max(megabytes * 1_000_000 / (8 * width), min(day_rows, largest_batch))
  run_year(made_up_rows(width, pool_rows), width, day_rows)
  0
}

fn usage() -> u8 {
  Log.line("usage: year COLUMNS ROWS [POOL_MEGABYTES], with at least 6 columns and 360,000 rows")
  2
}

fn run_year(pool: [F64], width: Size, day_rows: Size) {
  labels = List.filled_by(width, at => "x{at}")
  names = labels.map(label => label[..])
  var training = Summary.new(names), held_back = Summary.new(names)
  var rng = random.new(2), next_row = 0, fitting = 0s
  start = Clock.monotonic()
  for day in 1..=days {
    var today = Summary.new(names), left = day_rows
    while left > 0 {
      rows = batch_size(edit rng, left)
      if (next_row + rows) * width > pool.size { next_row = 0 }
      today.add(pool[next_row * width..][..rows * width])
      next_row += rows
      left -= rows
    }

    if day % 5 == 0 { held_back.merge(today) } else { training.merge(today) }
    if day % 30 != 0 { continue }

    before = Clock.monotonic()
    model = runfit.fit(training, "x0")
    rmse = model.validate(held_back).rmse
    fitting += Clock.monotonic() - before
    repeats = model.left_out.count(column => column.reason is :repeats(_))
    Console.print(
      "day {day}: {training.rows()} rows, {model.terms.size} predictors, "
        + "{repeats} repeats, RMSE {rmse.to_fixed(9)}"
    )
  }

  Log.line("{Clock.monotonic() - start} in all, and {fitting} of that to fit and validate")
}

// Small batches are as common as large ones, in that each doubling of the size is equally likely.
fn batch_size(edit rng: random.Rng, left: Int) -> Int {
  spread = F64(largest_batch / smallest_batch).pow(rng.float())
  rows = (F64(smallest_batch) * spread).to_int() else panic("it's at most the largest batch")
  if rows <= left - smallest_batch { rows } else if left <= largest_batch { left } else { left / 2 }
}

type Column =
  | measurement(Measurement)
  // The chance of a 1.
  | indicator(F64)
  // The total of these two earlier columns, in other units.
  | repeat(Int, Int)

type Measurement { mean: F64, scale: F64, factor: Int }

// After the target and the timestamp, a quarter of the columns are indicators, a few at the end are
// repeats, and the rest are measurements that share a few hidden factors.
fn made_up_columns(edit rng: random.Rng, width: Size) -> List<Column> {
  repeats = max(1, width.isqrt() / 2)
  var columns = List<Column>()
  for at in 2..width - repeats {
    columns.push(
      if at % 4 == 3 {
        :indicator(0.02 + 0.96 * rng.float())
      } else {
        scale = 10.0.powi(rng.between(-2, 3))
        :measurement(Measurement { mean: 20.0 * scale * rng.float(), scale, factor: rng.below(4) })
      }
    )
  }

  for at in 0..repeats { columns.push(:repeat(2 + at, 2 + at + 2 * (at % 2))) }
  columns
}

fn made_up_rows(width: Size, count: Size) -> List<F64> {
  var rng = random.new(1), values = List.filled(count * width, 0.0), factors = [0.0; 4]
  columns = made_up_columns(edit rng, width)
  for number in 0..count {
    edit row = values.chunk(number, width)
    for edit factor in factors { factor = rng.normal() }
    row[0] = rng.normal()
    row[1] = 1.8e9 + 0.25 * F64(number)
    for at, column in columns {
      (value, effect) = match column {
        :measurement(kind) => {
          deviation = factors[kind.factor] + 3.0 * (rng.float() - 0.5)
          (kind.mean + kind.scale * deviation, deviation)
        }
        :indicator(chance) => if rng.chance(chance) { (1.0, 1.0) } else { (0.0, 0.0) }
        :repeat(a, b) => (1.8 * (row[a] + row[b]) + 32.0, 0.0)
      }

      row[at + 2] = value
      if at % 3 != 2 { row[0] += effect / F64(at + 1) }
    }

    if rng.chance(0.05) { row[rng.below(width)] = F64.nan() }
  }

  values
}
