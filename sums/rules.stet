// Which of a batch's rows are used, and which get it refused. Only claims use these, so they share
// nothing with the code that they judge.

// A row is used if it has no missing value, and its weight isn't zero or NaN. It's faulty if it
// also has a value beyond ±1e140, or a weight that isn't from 1e-9 to 1e9.
pub type Kind = used | faulty

pub spec fn is_kind(kind: Kind, row: [F64], weight: F64) -> Bool {
  (every value in row { not value.is_nan() })
    and not weight.is_nan()
    and weight != 0.0
    and (kind == :used or not (1e-9 <= weight <= 1e9) or any value in row { value.abs() > 1e140 })
}

// A batch with no weights gives each row a weight of 1.
pub spec fn weight_of(weights: [F64], number: Int) -> F64 {
  if 0 <= number < weights.size { weights[number] } else { 1.0 }
}

// The weights that go with some of a batch's rows.
pub spec fn weights_between(weights: [F64], from: Int, to: Int) -> [F64] {
  if 0 <= from <= to <= weights.size { weights[from..to] } else { [] }
}

// `values` holds one row after another. A row that's past their end is of no kind.
pub spec fn row_is(kind: Kind, values: [F64], weights: [F64], width: Int, number: Int) -> Bool {
  0 <= number * width < number * width + width <= values.size
    and is_kind(kind, values[number * width..number * width + width], weight_of(weights, number))
}

// How many of the first `rows` rows are of this kind.
pub spec fn count_first(kind: Kind, values: [F64], weights: [F64], width: Int, rows: Int) -> Int {
  decreases rows
  claim 0 <= result <= max(rows, 0)

  if rows <= 0 { return 0 }
  count_first(kind, values, weights, width, rows - 1)
    + Int(row_is(kind, values, weights, width, rows - 1))
}

pub spec fn count_between(
  kind: Kind,
  values: [F64],
  weights: [F64],
  width: Int,
  from: Int,
  to: Int,
) -> Int {
  count_first(kind, values, weights, width, to) - count_first(kind, values, weights, width, from)
}

pub spec fn count(kind: Kind, values: [F64], weights: [F64], width: Int) -> Int {
  if width > 0 {
    count_first(kind, values, weights, width, values.size / width)
  } else {
    0
  }
}

// Whether the value at this position is a reason to refuse the batch.
pub spec fn is_culprit(values: [F64], weights: [F64], width: Int, at: Int) -> Bool {
  width > 0
    and 0 <= at < values.size
    and values[at].abs() > 1e140
    and row_is(:used, values, weights, width, at / width)
}

pub spec fn has_bad_weight(values: [F64], weights: [F64], width: Int, number: Int) -> Bool {
  row_is(:used, values, weights, width, number) and not (1e-9 <= weight_of(weights, number) <= 1e9)
}

pub spec fn is_first_bad_weight(values: [F64], weights: [F64], width: Int, number: Int) -> Bool {
  has_bad_weight(values, weights, width, number)
    and every earlier in 0..number { not has_bad_weight(values, weights, width, earlier) }
}

pub proof fn count_grows(
  kind: Kind,
  values: [F64],
  weights: [F64],
  width: Int,
  from: Int,
  to: Int,
) {
  require from <= to
  claim 0
    <= count_first(kind, values, weights, width, to)
      - count_first(kind, values, weights, width, from)
    <= to - from
}

pub proof fn none_past_the_end(kind: Kind, values: [F64], weights: [F64], width: Int, rows: Int) {
  require width > 0, rows >= values.size / width
  decreases rows
  claim count_first(kind, values, weights, width, rows) == count(kind, values, weights, width)

  if rows > values.size / width { none_past_the_end(kind, values, weights, width, rows - 1) }
}

pub proof fn culprit_of_slice(
  values: [F64],
  weights: [F64],
  width: Int,
  from: Int,
  to: Int,
  at: Int,
) {
  require 0 <= from * width <= to * width <= values.size
  require weights.is_empty() or to <= weights.size
  require is_culprit(
    values[from * width..to * width],
    weights_between(weights, from, to),
    width,
    at,
  )
  claim is_culprit(values, weights, width, from * width + at)
}

pub proof fn culprit_is_counted(values: [F64], weights: [F64], width: Int, at: Int) {
  require is_culprit(values, weights, width, at)
  claim count(:faulty, values, weights, width) > 0
}

// A slice's first bad weight is the batch's first, if no row before the slice is faulty.
pub proof fn bad_weight_of_slice(
  values: [F64],
  weights: [F64],
  width: Int,
  from: Int,
  to: Int,
  row: Int,
) {
  require width > 0, 0 <= from <= to, to * width <= values.size
  require weights.is_empty() or to <= weights.size
  require count_first(:faulty, values, weights, width, from) == 0
  require is_first_bad_weight(
    values[from * width..to * width],
    weights_between(weights, from, to),
    width,
    row,
  )
  claim is_first_bad_weight(values, weights, width, from + row)
}

// Some whole rows count the same whether or not they're cut out of the batch.
pub proof fn count_of_slice(values: [F64], weights: [F64], width: Int, from: Int, to: Int) {
  require width > 0, 0 <= from <= to, to * width <= values.size
  require weights.is_empty() or to <= weights.size
  claim 0 <= from * width <= to * width
  claim every kind: Kind {
    count(kind, values[from * width..to * width], weights_between(weights, from, to), width)
      == count_between(kind, values, weights, width, from, to)
  }
}

// `group` is a copy of some rows from `first` on, with NaN for any that are past the batch's end.
pub proof fn count_of_padded(
  values: [F64],
  weights: [F64],
  width: Int,
  first: Int,
  rows: Int,
  group: [F64],
  group_weights: [F64],
) {
  require width > 0, first >= 0, rows >= 0, values.size % width == 0
  require group.size == rows * width or (group.size == 0 and first * width >= values.size)
  require every at in 0..group.size {
    if first * width + at < values.size {
      identical(group[at], values[first * width + at])
    } else {
      group[at].is_nan()
    }
  }

  require every number in 0..min(rows, values.size / width - first) {
    identical(weight_of(group_weights, number), weight_of(weights, first + number))
  }

  claim every kind: Kind {
    count(kind, group, group_weights, width)
      == count_between(kind, values, weights, width, first, first + rows)
  } by {
    same_rows(kind, values, weights, width, first, rows, group, group_weights)
  }
}

proof fn same_rows(
  kind: Kind,
  values: [F64],
  weights: [F64],
  width: Int,
  first: Int,
  rows: Int,
  group: [F64],
  group_weights: [F64],
) {
  require width > 0, rows >= 0, group.size <= rows * width
  require every number in 0..rows {
    row_is(kind, group, group_weights, width, number)
      == row_is(kind, values, weights, width, first + number)
  },
    first >= 0
  claim count(kind, group, group_weights, width)
    == count_between(kind, values, weights, width, first, first + rows)

  prove every done in 0..rows + 1 {
    count_first(kind, group, group_weights, width, done)
      == count_between(kind, values, weights, width, first, first + done)
  }

  none_past_the_end(kind, group, group_weights, width, rows)
}
