// Why the narrow kernel's streams and lanes count each row once.

part of narrow

// How many rows of this kind are in the first `groups` that are read.
spec fn seen(order: Streams, kind: Kind, groups: Int) -> Int {
  done = groups / streams * lanes
  order.seen_in_turn(kind, groups % streams, done, done + lanes)
}

proof fn next_group(order: Streams, groups: Int, row: Int) {
  require order.count == streams, groups >= 0
  require row == groups % streams * order.rows + groups / streams * lanes
  claim every kind: Kind {
    seen(order, kind, groups + 1) - seen(order, kind, groups)
      == count_between(kind, order.values, order.weights, order.width, row, row + lanes)
  }
}

// What's known of the sum of the magnitudes in one lane of the first `done` columns.
spec fn is_magnitude_of(total: F64, columns: [Vector], lane: Int, done: Int) -> Bool {
  opaque
  0 <= lane < lanes
    and 0 <= done <= columns.size
    and not (total < 0.0)
    and total.is_nan() == (any i in 0..done { columns[i][lane].is_nan() })
    and every i in 0..done { not (total < columns[i][lane].abs()) }
}

proof fn next_column(total: F64, columns: [Vector], lane: Int, done: Int) {
  require is_magnitude_of(total, columns, lane, done), done < columns.size
  claim is_magnitude_of(total + columns[done][lane].abs(), columns, lane, done + 1)
}

proof fn kinds_by_lane(
  magnitudes: Vector,
  of_values: Vector,
  columns: [Vector],
  rows: [F64],
  weights: [F64],
  width: Int,
) {
  require width > 0, columns.size == width, rows.size == lanes * width
  require every i in 0..width {
    every k in 0..lanes { identical(columns[i][k], rows[k * width + i]) }
  }

  require every k in 0..lanes { is_magnitude_of(of_values[k], columns, k, width) }
  require every k in 0..lanes {
    identical(magnitudes[k], weighting.fold_into(of_values[k], rules.weight_of(weights, k)))
  }

  claim every k in 0..lanes {
    magnitudes[k].is_nan() != rules.row_is(:used, rows, weights, width, k)
  }

  claim count(:used, rows, weights, width) == lanes - vector.nans_in_first(magnitudes, lanes)
  claim count(:faulty, rows, weights, width) == 0
    or any k in 0..lanes { magnitudes[k] > largest_value }

  prove every k in 0..lanes {
    magnitudes[k].is_nan() != rules.row_is(:used, rows, weights, width, k)
      and if rules.row_is(:faulty, rows, weights, width, k) { magnitudes[k] > largest_value }
  } by {
    kind_of_lane(of_values[k], columns, k, rows[k * width..k * width + width])
  }

  prove every k in 0..lanes + 1 {
    count_first(:used, rows, weights, width, k) == k - vector.nans_in_first(magnitudes, k)
  }
}

proof fn kind_of_lane(total: F64, columns: [Vector], lane: Int, row: [F64]) {
  require is_magnitude_of(total, columns, lane, row.size)
  require every i in 0..row.size { identical(columns[i][lane], row[i]) }
  claim total.is_nan() != rules.is_kind(:used, row, 1.0)
  claim if rules.is_kind(:faulty, row, 1.0) { total > largest_value }
}
