import math
import random
import ../tests/plain
import ./deviations
import ./precise { Precise }

fn reduce(values: [F64], width: Size, weights: [F64] = []) -> Moments {
  var moments = Moments.new(width)
  add(edit moments, values, weights, width)
  moments
}

// The columns differ in scale and offset, and about a tenth of the rows have a missing value.
fn sample(seed: Int, count: Size, width: Size) -> List<List<F64>> {
  var rng = random.new(seed), rows = List<List<F64>>()
  for _ in 0..count {
    var row = List<F64>()
    for at in 0..width {
      row.push([0.0, 1e9, -5.0][at % 3] + 10.0.powi(at % 7 - 3) * rng.normal())
    }

    if rng.chance(0.1) { row[rng.below(width)] = F64.nan() }
    rows.push(row)
  }

  rows
}

fn expect_plain_sums(rows: [List<F64>], width: Size, weights: [F64] = []) {
  got = reduce(rows.flatten(), width, weights)
  (kept, kept_weights) = plain.used(rows, weights)
  expect got.rows == kept.size
  if kept.is_empty() { return }

  weight = math.exact_sum(kept_weights)
  expect got.total_weight().is_near(weight, 1e-15 * weight)

  columns = List.filled_by(width, at => plain.deviations(plain.column(kept, at), kept_weights))
  lengths = columns.map(column => plain.length(column))
  heaviest = kept_weights.find_max_by(amount => amount) else panic("a row is used")
  for a in 0..width {
    deviation = Precise { high: kept[heaviest][a] }.minus(got.means[a])
    expect (deviation * kept_weights[heaviest].sqrt()).is_near(
      columns[a][heaviest],
      1e-14 * lengths[a],
    )
    expect got.varies[a] == kept.any(row => row[a] != kept[0][a])
    for b in 0..=a {
      exact = math.exact_dot(columns[a], columns[b])
      expect got.product(a, b).is_near(exact, 1e-14 * lengths[a] * lengths[b])
    }
  }
}

test "the sums are the plain ones at each edge of a tile, a panel and a block" {
  width = each(1, 2, 4, 5, 7, 8, 9, 12, 13, 16, 17)
  expect_plain_sums(sample(width, each(0, 1, 2, 255, 256, 257, 600), width), width)
}

test "the sums are the plain ones at each width that has code of its own" {
  width = each(1..=narrow.max_width)
  expect_plain_sums(sample(width, each(7, 8, 9, 65, 128, 129), width), width)
}

test "the sums are the plain ones for any number of panels and bands" {
  width = each(24, 25, 33, 40, 48, 49, 73, 190)
  expect_plain_sums(sample(width, 70, width), width)
}

// Makes a column 0 or 1 if `chance_of_one` has a chance for it.
fn with_indicators(take rows: List<List<F64>>, chance_of_one: fn(Int) -> F64?) -> List<List<F64>> {
  var rng = random.new(5), changed = rows
  for edit row in changed {
    for at, edit value in row {
      if chance_of_one(at) is some(chance) and not value.is_nan() {
        value = if rng.chance(chance) { 1.0 } else { 0.0 }
      }
    }
  }

  changed
}

test "the sums are the plain ones wherever a very wide table has its indicators" {
  (width, period, from, to) = each(
    (129, 1, 0, 129),
    (131, 4, 0, 131),
    (144, 1, 0, 50),
    (150, 1, 100, 150),
    (137, 1, 3, 5),
    (170, 2, 0, 170),
  )

  rows = with_indicators(sample(width, 75, width), at => {
    if from <= at < to and at % period == 0 { F64(at % 11) / 10.0 } else { none }
  })

  expect_plain_sums(rows, width)
}

test "a column that only looks like an indicator keeps its other values" {
  var rows = with_indicators(sample(1, 300, 130), at => if at % 3 == 0 { 0.3 } else { none })
  for at, edit row in rows { row[1] = F64(at) }
  sampled = center.sample(rows.flatten(), [], 130).map(row => row[1])
  unusual = each(7, 1)
  for edit row in rows {
    if sampled.has(row[1]) or row.any(value => value.is_nan()) { continue }
    if row[1] % F64(unusual) == 0.0 { (row[0], row[129]) = (2.0, -0.37) }
  }

  expect_plain_sums(rows, 130)
}

test "the sums are the plain ones for any shape" (seed: Int, count: u16, columns: u8) {
  width = Int(columns) % 26 + 1
  expect_plain_sums(sample(seed, count % 530, width), width)
}

test "the sums are the plain ones when a batch is split among cores" {
  (count, width) = each((65_836, 3), (3001, 13), (301, 45))
  expect_plain_sums(sample(1, count, width), width)
}

test "the sums are the plain ones when a batch takes several rounds" {
  expect_plain_sums(sample(1, narrow.max_rows + 300, 1), 1)
}

test "a sample that misleads costs no digits" {
  width = each(3, 17)
  var rows = sample(4, 2000, width)
  for at, edit row in rows { row[0] = F64(at) }
  for sampled in center.sample(rows.flatten(), [], width) {
    rows[sampled[0].to_int() else panic("it's a row's number")][2] = 1e6
  }

  expect_plain_sums(rows, width)
}

// Column 0 numbers the rows, and `value` makes the last column, given whether the row is sampled.
fn with_misleading_sample(width: Size, value: fn(Int, Bool) -> F64) -> List<List<F64>> {
  var rows = List<List<F64>>.filled_by(600, at => List.filled(width, F64(at)))
  sampled = center.sample(rows.flatten(), [], width).map(row => row[0])
  for at, edit row in rows { row[width - 1] = value(at, sampled.has(row[0])) }
  rows
}

// The square of the distance from the center that was used to the mean, over the variance.
fn drift_of_last_column(rows: [List<F64>]) -> F64 {
  width = rows[0].size
  sums = sum_round(rows.flatten(), [], width) else panic("the rows are complete")
  column = plain.column(rows, width - 1)
  variance = plain.length(plain.centered(column)).powi(2) / F64(rows.size)
  (sums.center[width - 1] - plain.mean(column)).powi(2) / variance
}

// The tolerance counts on these limits, in tests/rounding.tests.
test "the center that's used is near the mean, however far off the sample is" {
  distance = each(-1.0, 1.0) * each(0.5, 0.75, 0.8, 0.9, 1.2, 2.0, 1e6)
  rows = with_misleading_sample(each(2, 13), (at, is_sampled) => {
    if is_sampled { distance } else { [-1.0, 1.0][at % 2] }
  })

  expect drift_of_last_column(rows) <= deviations.max_drift
}

test "only a column whose sums are exact may be centered further from its mean" {
  (tenths, level) = (each(3, 4, 6, 8, 9, 10), each(1.0, -1.0, 0.1, 1.1))
  rows = with_misleading_sample(each(2, 13), (at, is_sampled) => {
    if is_sampled or at % 10 >= tenths { 0.0 } else { level }
  })

  limit = if level.abs() == 1.0 { deviations.max_indicator_drift } else { deviations.max_drift }
  expect drift_of_last_column(rows) <= limit
}

// No F64 is near enough to the mean, so it's the sums' exactness that saves the digits.
test "a column of two neighboring floats keeps its digits" {
  (width, tenths) = (each(3, 13), each(1, 4, 5, 6))
  var rows = sample(6, 600, width)
  for at, edit row in rows {
    row[1] = if at % 10 < tenths { 1e15 } else { 1e15 + 0.125 }
  }

  expect_plain_sums(rows, width)
}

test "a missing value drops just its own row, wherever it is" {
  width = each(1, 3, 20)
  at = each(0..60)
  var rows = List<List<F64>>()
  for start in 0..60 by width {
    rows.push(List.filled_by(width, column => F64(start + column)))
  }

  rows[at / width][at % width] = F64.nan()
  expect_plain_sums(rows, width)
}

test "a batch of one row gives that row, or is refused like any other" {
  width = each(1, 3, 17, 130)
  var row = List.filled_by(width, at => [0.1, 0.0, 1.0, -1e140][at % 4])
  expect_plain_sums([row], width)

  row[width - 1] = each(1.000001e140, -F64.infinity())
  expect reduce(row, width) fails TooLarge { at: width - 1 }
}

test "a lone complete row is found, wherever it is" {
  width = each(2, 17)
  var rows = List.filled(101, List.filled(width, F64.nan()))
  rows[each(0..101)].fill(0.1)
  expect_plain_sums(rows, width)
}

test "the sample leaves out rows that are skipped for their weight" {
  (values, kept) = (List.filled_by(101, at => F64(at)), each(0..101))
  var weights = List.filled(101, each(0.0, F64.nan()))
  weights[kept] = 2.0
  rows = center.sample(values, weights, 1)
  expect not rows.is_empty() and rows.all(row => row[0] == F64(kept))
}

test "a column varies if one value differs, however little" {
  width = each(2, 17)
  var rows = List.filled(300, List.filled(width, 0.0))
  rows[each(0, 150, 299)][width - 1] = 5e-324
  expect reduce(rows.flatten(), width).varies == List.filled_by(width, at => at == width - 1)
}

test "what a skipped row holds changes no bit of the sums" (seed: Int, columns: u8, filler: F64) {
  width = Int(columns) % 26 + 2
  rows = sample(seed, 200, width)
  var changed = copy rows
  for edit row in changed {
    if not row.any(value => value.is_nan()) { continue }
    row.fill(filler)
    row[seed.floor_mod(width)] = F64.nan()
  }

  expect reduce(changed.flatten(), width) == reduce(rows.flatten(), width)
}

test "a value that's just too large is refused, whatever is around it" {
  width = each(1, 3, 17, 130)
  var values = List.filled(100 * width, each(0.0, 2e139, 1e140, -1e140))
  expect reduce(values, width).rows == 100

  at = each(0, 1, 50 * width, 100 * width - 1)
  values[at] = each(1.000001e140, -1e300, F64.infinity())
  expect reduce(values, width) fails TooLarge { at }
}

test "a batch that's refused in a later round changes nothing" {
  var moments = reduce([1.0, 2.0], 1), values = List.filled(narrow.max_rows + 9, 1.0)
  values[narrow.max_rows + 5] = 1e200
  expect add(edit moments, values, [], 1) fails TooLarge { at: narrow.max_rows + 5 }
  expect moments == reduce([1.0, 2.0], 1)
}

test "a block with no complete row adds nothing" {
  width = each(3, 13)
  var rows = sample(2, 3 * 256, width)
  for edit row in rows.chunk(each(0..3), 256) { row[1] = F64.nan() }
  expect_plain_sums(rows, width)
}

test "a wild first row, a constant, two levels and the largest values keep their digits" {
  width = each(4, 13)
  var rows = sample(3, 700, width)
  for at, edit row in rows {
    row[1] = 0.1
    row[2] = if at % 2 == 0 { 0.1 } else { 0.7 }
    row[3] = if at % 3 == 0 { 1e140 } else { -1e140 }
  }

  rows[0][0] = 1e12
  expect_plain_sums(rows, width)
}

test "the first value that's too large is the one reported, whichever core finds it" {
  var values = List.filled(3 * 65_536, 1.0)
  values[65_536 + 5] = 1e200
  values[2 * 65_536] = 1e200
  expect reduce(values, 8) fails screen.TooLarge { at: 65_536 + 5 }
}

// Weights from 10^-digits to 10^digits, and about a tenth that skip their rows.
fn uneven(seed: Int, count: Size, digits: F64) -> List<F64> {
  var rng = random.new(seed), weights = List<F64>()
  for _ in 0..count {
    weights.push(
      if rng.chance(0.1) {
        [0.0, -0.0, F64.nan()][rng.below(3)]
      } else {
        10.0.pow(digits * (2.0 * rng.float() - 1.0))
      }
    )
  }

  weights
}

test "weighted sums are the plain ones at each width that has code of its own" {
  (width, count) = (each(1..=narrow.max_width), each(1, 2, 7, 8, 9, 65, 129))
  expect_plain_sums(sample(width, count, width), width, uneven(count, count, 2.0))
}

test "weighted sums are the plain ones for any number of panels and bands" {
  width = each(13, 16, 24, 25, 33, 48, 49, 73, 190)
  expect_plain_sums(sample(width, 90, width), width, uneven(width, 90, 2.0))
}

test "weighted sums are the plain ones wherever a very wide table has its indicators" {
  (width, period, digits) = each((129, 1, 0.5), (131, 4, 9.0), (170, 2, 2.0))
  rows = with_indicators(sample(width, 90, width), at => {
    if at % period == 0 { F64(at % 11) / 10.0 } else { none }
  })

  expect_plain_sums(rows, width, uneven(width, 90, digits))
}

test "weighted sums are the plain ones for any shape, however uneven the weights" (
  seed: Int,
  count: u16,
  columns: u8,
  digits: u8,
) {
  width = Int(columns) % 26 + 1
  rows = sample(seed, count % 530, width)
  expect_plain_sums(rows, width, uneven(~seed, rows.size, F64(digits % 10)))
}

test "a mean keeps its digits when the weights leave far less spread than its last bit" {
  expect_plain_sums([[1000000000.0048207], [1000000000.0060622]], 1, [
    1.5059469354183555e-8, 790750.5841515716,
  ])
}

test "weighted sums are the plain ones when a batch is split among cores or rounds" {
  (count, width) = each((5003, 3), (3001, 13), (narrow.max_rows + 300, 1))
  expect_plain_sums(sample(1, count, width), width, uneven(2, count, 1.0))
}

test "one row that outweighs the rest costs no digits, whether or not it's skipped" {
  (width, heavy) = (each(3, 13), each(0, 301, 599))
  var rows = sample(7, 600, width), weights = List.filled(600, 1e-9)
  rows[heavy].fill(each(0.1, -1e12, F64.nan()))
  weights[heavy] = 1e9
  expect_plain_sums(rows, width, weights)
}

// With weights no sums are exact, so an indicator gets no more room than any other column.
test "the center that's used is near the weighted mean, wherever the weight is" {
  (width, level) = (each(2, 13, 129), each(1.0, 0.1))
  rows = with_misleading_sample(width, (at, is_sampled) => {
    if is_sampled or at % 10 > 0 { 0.0 } else { level }
  })

  (column, extra) = (plain.column(rows, width - 1), each(4.0, 6.0, 20.0, 1e9))
  weights = column.map(value => if value == 0.0 { 1.0 } else { extra })
  sums = sum_round(rows.flatten(), weights, width) else panic("the rows are used")
  distance = sums.center[width - 1] - plain.mean(column, weights)
  expect (distance / plain.spread(column, weights)).powi(2) <= deviations.max_drift
}

test "a second pass with weights leaves a rare indicator centered on zero" {
  var rows = with_indicators(sample(1, 300, 130), at => if at > 0 { 0.02 } else { none })
  var weights = List.filled(300, 1.0)
  rows[7].fill(0.0)
  (rows[7][0], weights[7]) = (1e6, 1e4)
  sums = sum_round(rows.flatten(), weights, 130) else panic("a row is used")
  expect sums.center[0] > 9e5 and sums.center[1..].all(value => value == 0.0)
}

test "a column of two neighboring floats keeps its digits with weights" {
  (width, tenths) = (each(3, 13), each(1, 4, 5, 6))
  var rows = sample(6, 600, width)
  for at, edit row in rows {
    row[1] = if at % 10 < tenths { 1e15 } else { 1e15 + 0.125 }
  }

  expect_plain_sums(rows, width, uneven(1, 600, each(0.1, 9.0)))
}

test "a column varies if a used row's value differs, however light that row is" {
  (width, weight) = (each(2, 17), each(1e-9, 0.0))
  var rows = List.filled(300, List.filled(width, 0.0)), weights = List.filled(300, 0.1)
  (rows[150][width - 1], weights[150]) = (5e-324, weight)
  expect reduce(rows.flatten(), width, weights).varies
    == List.filled_by(width, at => at == width - 1 and weight > 0.0)
}

test "what a skipped row holds or weighs changes no bit of the weighted sums" (
  seed: Int,
  columns: u8,
  filler: F64,
) {
  width = Int(columns) % 26 + 1
  var rows = sample(seed, 200, width), weights = uneven(~seed, 200, 3.0)
  before = reduce(rows.flatten(), width, weights)
  for at, edit row in rows {
    if weights[at] > 0.0 and not row.any(value => value.is_nan()) { continue }
    row.fill(filler)
    if at % 2 == 0 {
      weights[at] = 0.0
    } else {
      (row[at % width], weights[at]) = (F64.nan(), filler)
    }
  }

  expect reduce(rows.flatten(), width, weights) == before
}

test "a weight that's just out of range is refused, wherever it is" {
  (width, row) = (each(1, 3, 17, 130), each(0, 1, 50, 99))
  values = List.filled(100 * width, 1.0)
  var weights = List.filled(100, each(1e-9, 1e9))
  expect reduce(values, width, weights).rows == 100

  weights[row] = each(0.999999e-9, 1.000001e9, -1.0, F64.infinity())
  expect reduce(values, width, weights) fails BadWeight { row }
}

test "the first bad weight is the one reported, whichever round or core finds it" {
  values = List.filled(narrow.max_rows + 20_000, 1.0)
  var moments = reduce([1.0, 2.0], 1), weights = copy values
  (weights[narrow.max_rows + 5], weights[values.size - 1]) = (-1.0, -1.0)
  expect add(edit moments, values, weights, 1) fails BadWeight { row: narrow.max_rows + 5 }
  expect moments == reduce([1.0, 2.0], 1)
}

// A very wide table moves such a column to another panel, and columns 6 and 126 are in two panels.
test "a column of tiny values sums as zeros would, and varies just if they differ" {
  (width, column) = each((3, 1), (13, 6), (13, 12), (131, 2), (131, 126), (131, 130))
  (count, has_weights) = (each(1, 70), each(false, true))
  (usual, other) = (each(0.0, 2.5e-323, 3e-308, -9e-251), each(0.0, 2.5e-323))
  var rows = List<List<F64>>.filled_by(count, at => List.filled_by(width, x => F64(at * x % 7)))
  weights = List.filled_by(if has_weights { count } else { 0 }, at => 1.0 + F64(at % 3))
  for edit row in rows { row[column] = 0.0 }
  expected = reduce(rows.flatten(), width, weights)

  for at, edit row in rows {
    row[column] = if at == 33 { other } else { usual }
  }

  got = reduce(rows.flatten(), width, weights)
  expect got.products == expected.products
  expect got.varies[column] == (count > 33 and usual != other)
  expect got.varies[..column] == expected.varies[..column]
  expect got.varies[column + 1..] == expected.varies[column + 1..]
  expect got.means[column].high == usual or (got.varies[column] and got.means[column].high == 0.0)
}
