import math
import random
import ../tests/plain
import ./precise { Precise }

// The columns differ in scale and offset, and about a tenth of the rows have a missing value.
fn sample(seed: Int, count: Size, width: Size) -> List<List<F64>> {
  var rng = random.new(seed), rows = List<List<F64>>()
  for _ in 0..count {
    var row = List<F64>()
    for at in 0..width {
      row.push([0.0, 1e9, -5.0][at % 3] + 10.0.powi(at % 7 - 3) * rng.normal())
    }

    if rng.chance(0.1) { row[rng.below(width)] = F64.nan() }
    rows.push(row)
  }

  rows
}

fn expect_plain_sums(rows: [List<F64>], width: Size) {
  got = reduce(rows.flatten(), width)
  kept = plain.complete(rows)
  expect got.rows == kept.size
  if kept.is_empty() { return }

  columns = List.filled_by(width, at => plain.centered(plain.column(kept, at)))
  lengths = columns.map(column => plain.length(column))
  for a in 0..width {
    first_deviation = Precise { high: kept[0][a] }.minus(got.means[a])
    expect first_deviation.is_near(columns[a][0], 1e-14 * lengths[a])
    expect got.varies[a] == kept.any(row => row[a] != kept[0][a])
    for b in 0..=a {
      exact = math.exact_dot(columns[a], columns[b])
      expect got.product(a, b).is_near(exact, 1e-14 * lengths[a] * lengths[b])
    }
  }
}

test "the sums are the plain ones at each edge of a tile, a panel and a block" {
  width = each(1, 2, 4, 5, 7, 8, 9, 12, 13, 17)
  expect_plain_sums(sample(width, each(0, 1, 2, 255, 256, 257, 600), width), width)
}

test "the sums are the plain ones for any shape" (seed: Int, count: u16, columns: u8) {
  width = Int(columns) % 26 + 1
  expect_plain_sums(sample(seed, count % 530, width), width)
}

test "the sums are the plain ones when a batch is split among cores" {
  expect_plain_sums(sample(1, part_values + 300, 3), 3)
}

test "a block with no complete row adds nothing" {
  var rows = sample(2, 3 * block_rows, 3)
  for edit row in rows.chunk(each(0..3), block_rows) { row[1] = F64.nan() }
  expect_plain_sums(rows, 3)
}

test "a wild first row, a constant, two levels and the largest values keep their digits" {
  var rows = sample(3, 700, 4)
  for at, edit row in rows {
    row[1] = 0.1
    row[2] = if at % 2 == 0 { 0.1 } else { 0.7 }
    row[3] = if at % 3 == 0 { 1e140 } else { -1e140 }
  }

  rows[0][0] = 1e12
  expect_plain_sums(rows, 4)
}

test "the first value that's too large is the one reported, whichever core finds it" {
  var values = List.filled(3 * part_values, 1.0)
  values[part_values + 5] = 1e200
  values[2 * part_values] = 1e200
  expect reduce(values, 8) fails screen.TooLarge { at: part_values + 5 }
}
