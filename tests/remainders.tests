// Summaries that rows were taken out of.

import runfit { Summary }
import ./samples { names }

pub data Rows { values: List<List<F64>>, weights: List<F64> }

pub fn unweighted(values: [List<F64>]) -> Rows {
  Rows { values, weights: List.filled(values.size, 1.0) }
}

pub fn Rows.summary(self, batch_rows: Size) -> Summary {
  var summary = Summary.new(names[..@values[0].size].map(name => name[..]))
  for from in 0..@values.size by batch_rows {
    to = min(from + batch_rows, @values.size)
    if @weights[from..to].all(weight => weight == 1.0) {
      summary.add(@values[from..to].flatten())
    } else {
      summary.add_weighted(@values[from..to].flatten(), @weights[from..to])
    }
  }

  summary
}

// The withdrawn rows share batches with the others, so their summary is rounded another way.
pub fn remainder(kept: Rows, withdrawn: Rows, batch_rows: Size = 1000) -> Summary {
  both = Rows { values: kept.values + withdrawn.values, weights: kept.weights + withdrawn.weights }
  var summary = both.summary(batch_rows)
  summary.take_out(withdrawn.summary(7))
  summary
}

// What's left after a row is merged in and taken out again.
pub fn withdrawing(before: Summary, row: [F64]) -> Summary {
  var summary = copy before, lone = Summary.new(before.columns)
  lone.add(row)
  summary.merge(lone)
  summary.take_out(lone)
  summary
}
