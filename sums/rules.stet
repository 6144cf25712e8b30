// Which of a batch's rows are used, and which get it refused. Only claims use these, so they share
// nothing with the code that they judge.

// A row is used if it has no missing value, and faulty if it also has one beyond ±1e140.
pub type Kind = used | faulty

pub spec fn is_kind(kind: Kind, row: [F64]) -> Bool {
  (every value in row { not value.is_nan() })
    and (kind == :used or any value in row { value.abs() > 1e140 })
}

// `values` holds one row after another. A row that's past their end is of no kind.
pub spec fn row_is(kind: Kind, values: [F64], width: Int, number: Int) -> Bool {
  0 <= number * width < number * width + width <= values.size
    and is_kind(kind, values[number * width..number * width + width])
}

// How many of the first `rows` rows are of this kind.
pub spec fn count_first(kind: Kind, values: [F64], width: Int, rows: Int) -> Int {
  decreases rows
  claim 0 <= result <= max(rows, 0)

  if rows <= 0 { return 0 }
  count_first(kind, values, width, rows - 1) + Int(row_is(kind, values, width, rows - 1))
}

pub spec fn count_between(kind: Kind, values: [F64], width: Int, from: Int, to: Int) -> Int {
  count_first(kind, values, width, to) - count_first(kind, values, width, from)
}

pub spec fn count(kind: Kind, values: [F64], width: Int) -> Int {
  if width > 0 { count_first(kind, values, width, values.size / width) } else { 0 }
}

// Whether the value at this position is a reason to refuse the batch.
pub spec fn is_culprit(values: [F64], width: Int, at: Int) -> Bool {
  width > 0
    and 0 <= at < values.size
    and values[at].abs() > 1e140
    and row_is(:used, values, width, at / width)
}

pub proof fn zero_means_none(kind: Kind, values: [F64], width: Int, rows: Int) {
  claim (count_first(kind, values, width, rows) == 0)
    == every number in 0..rows { not row_is(kind, values, width, number) }

  if rows > 0 { zero_means_none(kind, values, width, rows - 1) }
}

pub proof fn count_grows(kind: Kind, values: [F64], width: Int, from: Int, to: Int) {
  require from <= to
  claim 0
    <= count_first(kind, values, width, to) - count_first(kind, values, width, from)
    <= to - from
}

pub proof fn faulty_is_used(values: [F64], width: Int, rows: Int) {
  claim count_first(:faulty, values, width, rows) <= count_first(:used, values, width, rows)
}

pub proof fn none_past_the_end(kind: Kind, values: [F64], width: Int, rows: Int) {
  require width > 0, rows >= values.size / width
  decreases rows
  claim count_first(kind, values, width, rows) == count(kind, values, width)

  if rows > values.size / width { none_past_the_end(kind, values, width, rows - 1) }
}

pub proof fn culprit_of_slice(values: [F64], width: Int, from: Int, to: Int, at: Int) {
  require 0 <= from * width <= to * width <= values.size
  require is_culprit(values[from * width..to * width], width, at)
  claim is_culprit(values, width, from * width + at)
}

pub proof fn culprit_is_counted(values: [F64], width: Int, at: Int) {
  require is_culprit(values, width, at)
  claim count(:faulty, values, width) > 0
}

// Some whole rows count the same whether or not they're cut out of the batch.
pub proof fn count_of_slice(values: [F64], width: Int, from: Int, to: Int) {
  require width > 0, 0 <= from <= to, to * width <= values.size
  claim 0 <= from * width <= to * width
  claim every kind: Kind {
    count(kind, values[from * width..to * width], width)
      == count_between(kind, values, width, from, to)
  }
}

// `group` is a copy of some rows from `first` on, with NaN for any that are past the batch's end.
pub proof fn count_of_padded(values: [F64], width: Int, first: Int, rows: Int, group: [F64]) {
  require width > 0, first >= 0, rows >= 0, values.size % width == 0
  require group.size == rows * width or (group.size == 0 and first * width >= values.size)
  require every at in 0..group.size {
    if first * width + at < values.size {
      identical(group[at], values[first * width + at])
    } else {
      group[at].is_nan()
    }
  }

  claim every kind: Kind {
    count(kind, group, width) == count_between(kind, values, width, first, first + rows)
  } by {
    same_rows(kind, values, width, first, rows, group)
  }
}

proof fn same_rows(kind: Kind, values: [F64], width: Int, first: Int, rows: Int, group: [F64]) {
  require width > 0, rows >= 0, group.size <= rows * width
  require every number in 0..rows {
    row_is(kind, group, width, number) == row_is(kind, values, width, first + number)
  },
    first >= 0
  claim count(kind, group, width) == count_between(kind, values, width, first, first + rows)

  prove every done in 0..rows + 1 {
    count_first(kind, group, width, done) == count_between(kind, values, width, first, first + done)
  }

  none_past_the_end(kind, group, width, rows)
}
