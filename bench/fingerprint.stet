// Prints a hash of every bit of some summaries and of their models. test/same-bits.sh compares it
// between builds, and it shows whether an edit has changed any rounding.

import bytes
import codec
import random
import runfit { Summary }
import sha256

// Each width that has code of its own, and some on either side of where the code changes.
const widths = [1, 2, 3, 4, 5, 6, 7, 8, 9, 10, 11, 12, 13, 24, 25, 40, 48, 49, 128, 129, 300]

// Repeating a prime number of rows makes a long batch quickly, and gives each part different rows.
const pattern_rows = 1009

fn main() {
  for width in widths {
    var rng = random.new(width), pattern = List<F64>()
    for _ in 0..pattern_rows { pattern.append(made_up_row(edit rng, width)) }

    // The longest batch takes more than one round, and the shortest stays on one core.
    longest = if width <= 128 { 210_000 } else { 20_000 }
    values = pattern.repeat(longest / pattern_rows + 1)
    names = List.filled_by(width, at => "x{at}")
    weights = List.filled_by(longest, row => 0.1 * F64(row % 13).powi(5))
    var summary = Summary.new(names), weighted = Summary.new(names)
    for rows in [1, 7, 300, 5000, longest] {
      summary.add(values.last_items(rows * width))
      weighted.add_weighted(values.last_items(rows * width), weights.last_items(rows))
      Console.print("{rows} rows of {width}: {hash(bytes.encode(summary))}")
      Console.print("{rows} weighted rows of {width}: {hash(bytes.encode(weighted))}")
    }

    Console.print("model of {width}: {hash_of_model(summary)}")
    Console.print("weighted model of {width}: {hash_of_model(weighted)}")

    var withdrawn = Summary.new(names)
    withdrawn.add_weighted(values.last_items(4000 * width), weights.last_items(4000))
    weighted.take_out(withdrawn)
    Console.print("remainder of {width}: {hash(bytes.encode(weighted))} {hash_of_model(weighted)}")
  }
}

fn hash_of_model(summary: Summary) -> Text {
  model = runfit.fit(summary, "x0")
  terms = ([model.intercept] + model.terms).map(term => "{term}").join(" ")
  hash("{terms} {model.left_out} {model.validate(summary).rmse}")
}

fn hash(data: [u8]) -> Text { codec.hex(sha256.sha256(data)) }

// Related measurements, timestamps and indicators, a few of which have some other value.
fn made_up_row(edit rng: random.Rng, width: Size) -> List<F64> {
  factor = rng.normal()
  var row = List<F64>()
  for at in 0..width {
    row.push(match at % 4 {
      1 => 1.8e9 + 1000.0 * rng.float()
      3 => if rng.chance(0.002) { rng.normal() } else { F64(Int(rng.chance(0.3))) }
      else => factor + rng.normal()
    })
  }

  if rng.chance(0.05) { row[rng.below(width)] = F64.nan() }
  row
}
