// The ways that rows get into a summary, and out of it again.

import bytes
import runfit { Summary }
import ./plain
import ./samples { column_names, sign }

pub data Rows { values: List<List<F64>>, weights: List<F64> }

// Each row weighs 1.
pub fn Rows.new(values: [List<F64>]) -> Rows {
  Rows { values, weights: List.filled(values.size, 1.0) }
}

// Those that aren't skipped.
pub fn Rows.used(self) -> Rows {
  (values, weights) = plain.used(@values, @weights)
  Rows { values, weights }
}

// How each batch joins those before it.
pub type Joining =
  | added
  // It has a summary of its own, which is merged into the total.
  | merged
  // One batch is added, the next has the total merged into it, and the third is merged.
  | by_turns

pub fn Rows.summary(self, batch_rows: Size = 1000, joining: Joining = :added) -> Summary {
  empty = Summary.new(column_names(@values[0].size))
  var total = copy empty
  for from in 0..@values.size by batch_rows {
    (to, turn) = (min(from + batch_rows, @values.size), from / batch_rows % 3)
    batch = Rows { values: @values[from..to], weights: @weights[from..to] }
    total = match joining {
      :added => batch.added_to(total)
      :by_turns if turn == 0 => merged(empty, batch.added_to(total))
      :by_turns if turn == 1 => merged(batch.added_to(empty), total)
      :by_turns | :merged => merged(total, batch.added_to(empty))
    }
  }

  total
}

// A batch whose weights are all 1 goes in without any.
fn Rows.added_to(self, take summary: Summary) -> Summary {
  if @weights.all(weight => weight == 1.0) {
    summary.add(@values.flatten())
  } else {
    summary.add_weighted(@values.flatten(), @weights)
  }

  summary
}

fn merged(take summary: Summary, other: Summary) -> Summary {
  summary.merge(other)
  summary
}

// Short for what most tests want, which is rows of weight 1 whose batches are merged.
pub fn summarize(values: [List<F64>], batch_rows: Size = 1000) -> Summary {
  Rows(values).summary(batch_rows, :merged)
}

// One batch, for columns with names of their own.
pub fn tabulate(columns: [Text], count: Size, make: fn(Int) -> List<F64>) -> Summary {
  var summary = Summary.new(columns)
  summary.add(List.filled_by(count, row => make(row)).flatten())
  summary
}

// The withdrawn rows share batches with the others, so their summary is rounded another way.
pub fn remainder(kept: Rows, withdrawn: Rows, batch_rows: Size = 1000) -> Summary {
  both = Rows { values: kept.values + withdrawn.values, weights: kept.weights + withdrawn.weights }
  var summary = both.summary(batch_rows)
  summary.take_out(withdrawn.summary(7))
  summary
}

// What's left after a row is merged in and taken out again.
pub fn withdrawing(before: Summary, row: [F64]) -> Summary {
  var summary = copy before, lone = Summary.new(before.columns)
  lone.add(row)
  summary.merge(lone)
  summary.take_out(lone)
  summary
}

// Saves a summary, and checks that what reads back is the same.
pub fn read_back(summary: Summary) -> Summary {
  restored = bytes.try_decode<Summary>(bytes.encode(summary)) else panic("it should read back")
  expect restored == summary
  restored
}

// y is the total of thirty uncorrelated predictors and an error. A row that's wild in every column
// has come and gone.
pub fn thirty_worn_predictors() -> Summary {
  summary = tabulate(column_names(31), 1024, i => {
    signs = List.filled_by(30, at => sign(i, at + 1))
    [signs.sum() + sign(i, 1023)] + signs
  })

  withdrawing(summary, List.filled(31, 9_999_999.0))
}

pub fn expect_same_sums(summary: Summary, before: Summary) {
  expect summary.total_weight() == before.total_weight()
  for a in summary.columns {
    expect summary.mean(a) == before.mean(a)
    for b in summary.columns {
      expect summary.cross_product(a, b) == before.cross_product(a, b)
    }
  }
}
