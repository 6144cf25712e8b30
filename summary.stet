// Named columns, their running sums, and an exact count of the rows.

import bytes { Bytes }
import ./problem { Cell, Problem }
import ./sums/batch
import ./sums/moments { Moments }
import ./sums/resolution
import ./sums/rules
import ./sums/screen { BadWeight, TooLarge }

// All that a fit needs to know about any number of rows. Its size depends only on the columns.
pub type Summary {
  pub readonly columns: List<Text>,
  // The number of rows that had a missing value, or a weight of zero or NaN.
  pub readonly skipped: Int where it >= 0,
  internal readonly moments: Moments,
} where moments.has_width(columns.size)
  claim @columns.size > 0
  // allow(slow-guard): the sums that are read with the names also grow with their square
  claim every at, name in @columns { not @columns[..at].has(name) }
  claim @moments.rows <= Int.max_value() - @skipped

// So that a summary can be kept for later, or merged on another machine.
pub Summary is Bytes

// Makes a summary of no rows. Any of its columns can later be a target or a predictor.
pub fn Summary.new(columns: [Str]) -> Summary fails Problem {
  claim fails == (columns.is_empty() or any at, name in columns { columns[..at].has(name) })
  claim if succeeds { result.rows() == 0 and result.skipped == 0 }
  claim if succeeds {
    result.columns.size == columns.size and every at, name in columns { result.columns[at] == name }
  }

  if columns.is_empty() { fail :no_columns }
  var seen = Set<Text>()
  for at, name in columns {
    invariant every other: Text {
      seen.has(other) == any earlier in 0..at { columns[earlier] == other }
    }

    if seen.has(name) { fail :duplicate_column(name) }
    seen.add(name)
  }

  Summary { columns: columns.map(name => "{name}"), skipped: 0, moments: Moments.new(columns.size) }
}

// The number of used rows, which are the ones in the sums.
pub fn Summary.rows(self) -> Int { @moments.rows }

// The sum of those rows' weights. A row that was added without one has weight 1.
pub fn Summary.total_weight(self) -> F64 { @moments.total_weight() }

// Adds a batch, which holds one row after another, with NaN for a missing value.
pub fn Summary.add(edit self, values: [F64]) fails Problem {
  claim succeeds == (old self).accepts(values, [])
  claim if succeeds { @has_added(old self, values, []) }
  claim if fails { identical(self, old self) }
  claim if fails problem { @names_true_fault(problem, values, []) }

  if values.size % @columns.size != 0 { fail :partial_row }
  @add_rows(values, [])
}

// Adds a batch with a weight for each row, which says how precise that row is. A weight of zero or
// NaN skips its row.
pub fn Summary.add_weighted(edit self, values: [F64], weights: [F64]) fails Problem {
  claim succeeds
    == (weights.size == values.size / @columns.size and (old self).accepts(values, weights))
  claim if succeeds { @has_added(old self, values, weights) }
  claim if fails { identical(self, old self) }
  claim if fails problem { @names_true_fault(problem, values, weights) }

  if values.size % @columns.size != 0 { fail :partial_row }
  if weights.size != values.size / @columns.size { fail :wrong_number_of_weights }
  @add_rows(values, weights)
}

spec fn Summary.accepts(self, values: [F64], weights: [F64]) -> Bool {
  values.size % @columns.size == 0
    and @rows() + @skipped + values.size / @columns.size <= Int.max_value()
    and rules.count(:faulty, values, weights, @columns.size) == 0
}

// Each row was counted once, and if none was used, the sums and the total weight are as they were.
spec fn Summary.has_added(self, before: Summary, values: [F64], weights: [F64]) -> Bool {
  used = rules.count(:used, values, weights, @columns.size)
  @columns == before.columns
    and @rows() == before.rows() + used
    and @skipped == before.skipped + values.size / @columns.size - used
    and (used > 0 or identical(@moments, before.moments))
}

// A cell that's named is too large, and its row is used. A row that's named for its weight is the
// first used one whose weight is out of range.
spec fn Summary.names_true_fault(self, problem: Problem, values: [F64], weights: [F64]) -> Bool {
  width = @columns.size
  match problem {
    :too_large(cell) => any at, name in @columns {
      name == cell.column and rules.is_culprit(values, weights, width, cell.row * width + at)
    }
    :bad_weight(row) => rules.is_first_bad_weight(values, weights, width, row)
    else => true
  }
}

// With no weights, each row's is 1.
fn Summary.add_rows(edit self, values: [F64], weights: [F64]) fails Problem {
  require values.size % @columns.size == 0
  require weights.is_empty() or weights.size == values.size / @columns.size
  claim succeeds == (old self).accepts(values, weights)
  claim if succeeds { @has_added(old self, values, weights) }
  claim if fails { identical(self, old self) }
  claim if fails problem { @names_true_fault(problem, values, weights) }

  width = @columns.size
  if not @has_room_for(values.size / width) { fail :too_many_rows }

  rows_before = @rows()
  batch.add(edit @moments, values, weights, width) catch fault {
    match fault {
      TooLarge(e) => fail :too_large(Cell { row: e.at / width, column: @columns[e.at % width] })
      BadWeight(e) => fail :bad_weight(e.row)
    }
  }

  skipped: Size = values.size / width - (@rows() - rows_before)
  @skipped += skipped
}

// Adds the rows of another summary, as if its batches had been added to this one.
pub fn Summary.merge(edit self, other: Summary) fails Problem {
  spec total = old @rows() + old @skipped + other.rows() + other.skipped

  claim fails == (old @columns != other.columns or total > Int.max_value())
  claim if succeeds { @rows() == old @rows() + other.rows() }
  claim if succeeds { @skipped == old @skipped + other.skipped }
  claim @columns == old @columns
  claim if fails { identical(self, old self) }

  if @columns != other.columns { fail :different_columns }
  if not @has_room_for(other.rows() + other.skipped) { fail :too_many_rows }

  @moments.merge(other.moments)
  @skipped += other.skipped
}

// Takes out the rows of another summary, however they got into this one. It can't tell whether they
// ever did, so that's up to the caller.
pub fn Summary.take_out(edit self, other: Summary) fails Problem {
  spec before = old self

  claim fails
    == (before.columns != other.columns
      or other.rows() > before.rows()
      or other.skipped > before.skipped
      or not before.moments.can_spare(other.moments))
  claim if fails problem { before.refuses_to_take_out(other, problem) }
  claim if fails { identical(self, before) }
  claim @columns == before.columns
  claim if succeeds { @rows() == before.rows() - other.rows() }
  claim if succeeds { @skipped == before.skipped - other.skipped }
  claim if other.rows() == 0 { identical(@moments, before.moments) }
  claim if succeeds and other.rows() > 0 and @rows() == 0 { @moments.is_blank() }

  // A fit divides by the weight of the rows that are left.
  claim if succeeds and other.rows() > 0 and @rows() > 0 { @total_weight() > 0.0 }

  if @columns != other.columns { fail :different_columns }
  if other.rows() > @rows() { fail :more_used_rows }
  if other.skipped > @skipped { fail :more_skipped_rows }
  if not @moments.can_spare(other.moments) { fail :no_weight_left }

  @moments.take_out(other.moments)
  @skipped -= other.skipped
}

// Whether this is a true reason to refuse.
spec fn Summary.refuses_to_take_out(self, other: Summary, problem: Problem) -> Bool {
  match problem {
    :different_columns => @columns != other.columns
    :more_used_rows => other.rows() > @rows()
    :more_skipped_rows => other.skipped > @skipped
    :no_weight_left => 0 < other.rows() < @rows() and not @moments.can_spare(other.moments)
    else => false
  }
}

fn Summary.has_room_for(self, rows: Int) -> Bool { rows <= Int.max_value() - @skipped - @rows() }

// The weighted mean, or none if there's no such column or no used row.
pub fn Summary.mean(self, column: Str) -> F64? {
  if @rows() == 0 { return none }
  @moments.means[try @columns.find(column)].high
}

// The used rows' sum of weight * (a - mean a) * (b - mean b), or none for an unknown column.
pub fn Summary.cross_product(self, a: Str, b: Str) -> F64? {
  (first, second) = (try @columns.find(a), try @columns.find(b))

  // A take-out leaves rounding where there should be 0. It stays in the sums, where later rows
  // can cancel it, but isn't shown where it's plainly impossible.
  if @moments.is_worn() {
    if @rows() == 1 { return 0.0 }
    if first == second { return @moments.squares(first) }
  }

  @moments.product(first, second)
}

internal fn Summary.position(self, column: Str) -> Size fails Problem {
  claim if succeeds { @columns.find(column) == result }
  claim if fails problem {
    problem is :unknown_column(name) and name == column and not @columns.has(name)
  }

  @columns.find(column) else fail :unknown_column(column)
}

internal fn Summary.check_not_drowned(self, column: Size) fails Problem {
  claim if fails problem {
    problem is :lost_to_rounding(name) and @columns.get(column) == name and @moments.is_worn()
  }

  if resolution.is_drowned(@moments, column) { fail :lost_to_rounding(@columns[column]) }
}

// Refuses a column that varies too little to measure, which would otherwise pass for a constant.
internal fn Summary.check_not_tiny(self, column: Size) fails Problem {
  claim if fails problem { problem is :too_small(_) and @has_tiny_column() }

  if @is_tiny(column) { fail :too_small(@columns[column]) }
}

fn Summary.is_tiny(self, column: Size) -> Bool {
  @moments.varies[column]
    and @moments.length(column) == 0.0
    and not resolution.is_drowned(@moments, column)
}

pub spec fn Summary.has_tiny_column(self) -> Bool {
  any column in 0..@columns.size { @moments.varies[column] and @moments.length(column) == 0.0 }
}
