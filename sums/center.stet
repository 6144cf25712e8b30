// Guesses each column's mean from a sample of the rows, so that one pass can sum around it.

must only panic explicitly

import ./rules { count_first }
import ./tiny
import ./weighting

const sample_rows = 48

// A smaller sample can't spare its two extremes.
const rows_to_trim = 16

// Each search starts this many 256ths further into its stretch than the last, and wraps around.
// That's nearly the golden ratio's 0.618, whose multiples spread most evenly, and it's odd, so no
// two start at the same fraction. Another number would change the sums' last bits.
const golden_step = 159

// Some rows, whose search for a used one begins at `start` and wraps around.
type Stretch { from: Size, start: Size, to: Size }

// Returns used rows from all over `values`, and at least one if there is one.
pub simd fn sample(values: [F64], weights: [F64], width: Size) -> List<[F64]> {
  require width > 0
  require weights.is_empty() or weights.size == values.size / width
  claim result.is_empty() == (rules.count(:used, values, weights, width) == 0)
  claim every row in result { row.size == width }

  rows = values.size / width
  if rows == 0 { return [] }

  count = min(rows, sample_rows)
  var stretches = List<Stretch>()
  stretches.reserve(count)
  for number in 0..count {
    invariant stretches.size == number
    invariant every at, each in stretches {
      each.from == rows * at / count
        and each.to == rows * (at + 1) / count
        and each.from <= each.start <= each.to <= rows
    }

    (from, to) = (rows * number / count, rows * (number + 1) / count)

    // Evenly spaced rows could all have the same hour or shop, so each is moved a different way.
    start = from + (to - from) * (number * golden_step % 256) / 256
    values.prefetch(start * width)
    values.prefetch(start * width + width - 1)
    stretches.push(Stretch { from, start, to })
  }

  var found = List<[F64]>()
  found.reserve(count)
  for number, stretch in stretches {
    invariant found.is_empty()
      == (count_first(:used, values, weights, width, rows * number / count) == 0)

    row = first_used(values, weights, width, stretch.start, stretch.to)
      else first_used(values, weights, width, stretch.from, stretch.start)
    if row is some(used) { found.push(used) }
  }

  found
}

inline fn first_used(values: [F64], weights: [F64], width: Size, from: Size, to: Size) -> [F64]? {
  require width > 0, from <= to, to * width <= values.size
  require weights.is_empty() or to <= weights.size
  spec before = count_first(:used, values, weights, width, from)

  claim count_first(:used, values, weights, width, to) >= before + Int(result is not none)
  claim if result is some(row) {
    row.size == width
  } else {
    count_first(:used, values, weights, width, to) == before
  }

  for number in from..to {
    invariant count_first(:used, values, weights, width, number) == before

    row = values[number * width..][..width]

    // This is screen.stet's `is_used` with no early exit, so that the loop can use vectors.
    var missing = 0
    for at, value in row {
      invariant 0 <= missing <= 1 and (missing == 0) == every k in 0..at { not row[k].is_nan() }

      missing |= Int(value.is_nan())
    }

    if missing == 0 and (weights.is_empty() or not weighting.skips(weights[number])) {
      // The rows after this one can only add to the count.
      proof rules.count_grows(:used, values, weights, width, number + 1, to)
      return row
    }
  }

  none
}

// Each column's mean in the sample, leaving out its highest and lowest value, which may be wild.
// The first row is subtracted before anything is added up, so a constant comes out exactly.
pub simd fn of(sample: [[F64]]) -> List<F64> {
  require sample.size > 0
  proved require every row in sample { row.size == sample[0].size }
  claim result.size == sample[0].size

  origin = sample[0]
  width = origin.size
  var center = List.filled(width, 0.0), lowest = List.filled(width, 0.0)
  var highest = List.filled(width, 0.0)
  for row in sample[1..] {
    add_offsets(row, origin, edit center, edit lowest, edit highest)
  }

  for column, edit value in center {
    offset = if sample.size >= rows_to_trim {
      (value - lowest[column] - highest[column]) / F64(sample.size - 2)
    } else {
      value / F64(sample.size)
    }

    mean = tiny.or_zero(origin[column]) + offset
    value = if tiny.is_tiny(mean) { tiny_center(sample, column) } else { mean }
  }

  center
}

// A tiny column is centered on 0, as subtracting one tiny value from another can be slow. But a
// constant is its own center, or it would seem to vary.
inline fn tiny_center(sample: [[F64]], column: Size) -> F64 {
  require sample.size > 0
  proved require every row in sample { column < row.size }

  first = sample[0][column]
  if first != 0.0 and sample.all(row => row[column] == first) { first } else { 0.0 }
}

inline fn add_offsets(
  row: [F64],
  origin: [F64],
  edit totals: [F64],
  edit lowest: [F64],
  edit highest: [F64],
) {
  require origin.size == row.size, totals.size == row.size
  require lowest.size == row.size, highest.size == row.size

  for column, value in row {
    offset = value - tiny.or_zero(origin[column])
    totals[column] += offset
    lowest[column] = if offset < lowest[column] { offset } else { lowest[column] }
    highest[column] = if offset > highest[column] { offset } else { highest[column] }
  }
}

// Centers each column that's only 0 or 1 in the sample on the more common of the two.
pub simd fn snap_indicators(sample: [[F64]], edit center: [F64]) {
  proved require every row in sample { row.size == center.size }

  var misfits = List.filled(center.size, 0.0)
  for row in sample {
    for column, value in row[..misfits.size] {
      misfits[column] += if value == 0.0 or value == 1.0 { 0.0 } else { 1.0 }
    }
  }

  for column, edit value in center {
    if misfits[column] == 0.0 {
      value = if value > 0.5 { 1.0 } else { 0.0 }
    }
  }
}
