// Sums a table of a few columns, whose rows are too short to fill vectors.
//
// Each group of eight rows is turned on its side, so that a vector holds one column and each lane a
// row. Every product then fills a vector, and a skipped row is just a lane of zeros.

part proofs/narrow

must only panic explicitly

import parallel
import ./deviations { Deviations }
import ./precise { Precise }
import ./rules { Kind, count, count_between, count_first }
import ./screen { largest_value }
import ./streams as reading { Streams }
import ./tiny
import ./triangle { triangle }
import ./vector {
  Vector, add_lanes, lanes, lanes_where, load, plus, plus_magnitudes, plus_products, times, zeros,
}
import ./weighting

pub const max_width = 12

// Memory delivers about a third more to a core that reads from several places at once.
const streams = 8

// A block, and the next one that's on its way, fit in a 32 KB cache.
const block_groups = 16

// In a turn, each stream gives one group.
const block_turns = block_groups / streams

// These keep each chain of additions short, which limits its rounding.
const max_part_blocks = 96
const max_parts = 16

const max_part_rows = max_part_blocks * block_groups * lanes
pub const max_rows = max_parts * max_part_rows

// The most additions that a product goes through: in its block, in its part, across the lanes and
// among the parts. tests/rounding.tests checks that the stated tolerance has room for them.
pub const longest_chain = block_groups + max_part_blocks + 3 + max_parts

// The same for a row's weight, in its block and across the lanes. The blocks' totals add up
// precisely.
pub const longest_weight_chain = block_groups + 3

// Less than this isn't worth waking another core for.
const min_part_values = 2048

pub fn sum(values: [F64], weights: [F64], center: [F64]) -> Deviations {
  require 0 < center.size <= max_width, values.size > 0, values.size % center.size == 0
  require weights.is_empty() or weights.size == values.size / center.size
  proved require values.size <= max_rows * center.size
  claim result.is_tally_of(values, weights, center.size) and result.center.size == center.size

  match center.size {
    1 => sum_parts<1>(values, weights, center)
    2 => sum_parts<2>(values, weights, center)
    3 => sum_parts<3>(values, weights, center)
    4 => sum_parts<4>(values, weights, center)
    5 => sum_parts<5>(values, weights, center)
    6 => sum_parts<6>(values, weights, center)
    7 => sum_parts<7>(values, weights, center)
    8 => sum_parts<8>(values, weights, center)
    9 => sum_parts<9>(values, weights, center)
    10 => sum_parts<10>(values, weights, center)
    11 => sum_parts<11>(values, weights, center)
    else => sum_parts<12>(values, weights, center)
  }
}

// A column's `sums` are its products with each column up to itself, and then its total.
type Part<width> {
  rows: Size,
  weight: Precise,
  may_be_faulty: Bool,
  varies: [Bool; width],
  sums: [[F64; width + 1]; width],
}

fn sum_parts<width>(values: [F64], weights: [F64], center: [F64]) -> Deviations {
  require width > 0, center.size == width, values.size > 0, values.size % width == 0
  require weights.is_empty() or weights.size == values.size / width
  proved require values.size <= max_rows * width
  claim result.is_tally_of(values, weights, width) and result.center.size == width

  // The split doesn't depend on the number of cores, so that every machine gives the same bits.
  rows = values.size / width
  groups = rows.ceil_div(lanes)
  parts = if values.size < 4 * min_part_values {
    1
  } else {
    (groups * lanes).ceil_div(max_part_rows).round_up(4)
  }

  part_rows = groups.ceil_div(parts).round_up(streams) * lanes
  var fixed_center = [0.0; width]
  fixed_center.copy_from(center)
  results = parallel.filled_by(rows.ceil_div(part_rows), number => {
    (from, to) = (number * part_rows, min((number + 1) * part_rows, rows))
    sum_part<width>(
      values[from * width..to * width],
      weighting.of_rows(weights, from, to),
      fixed_center,
    )
  })

  // `longest_chain` counts on this.
  prove results.size <= max_parts

  var total = Deviations {
    rows: 0,
    weight: if weights.is_empty() { none } else { Precise {} },
    may_be_faulty: false,
    center,
    totals: List.filled(width, 0.0),
    varies: List.filled(width, false),
    products: List.filled(triangle(width), 0.0),
  }

  for number, part in results {
    invariant total.rows
      == count_first(:used, values, weights, width, min(number * part_rows, rows))
    invariant total.may_be_faulty
      or count_first(:faulty, values, weights, width, min(number * part_rows, rows)) == 0

    proof rules.count_of_slice(
      values,
      weights,
      width,
      number * part_rows,
      min((number + 1) * part_rows, rows),
    )
    total.rows += part.rows
    total.weight = total.weight.map(weight => weight.plus_precise(part.weight))
    total.may_be_faulty = total.may_be_faulty | part.may_be_faulty
    for a in 0..width {
      total.totals[a] += part.sums[a][width]
      total.varies[a] = total.varies[a] | part.varies[a]
      for b, edit product in total.products[triangle(a)..][..a + 1] { product += part.sums[a][b] }
    }
  }

  total
}

// The next block's values: `at` is where they start in the first stream.
type Upcoming { values: [F64], at: Int, stride: Int }

// Asks for some lines of 64 bytes. Over a block's groups that goes round the streams, and covers
// the share of each that follows `lines_done` for every group.
inline fn Upcoming.fetch(self, group: Size, lines_done: Int, lines: Int) {
  line = lines_done * block_turns + group / streams * lines
  start = @at + group % streams * @stride + line * lanes
  for next in 0..lines { @values.prefetch(start + next * lanes) }
}

// Each branch gets its own copy of the loops, so a batch without weights never tests for them.
simd fn sum_part<width>(values: [F64], weights: [F64], center: [F64; width]) -> Part<width> {
  require width > 0, values.size % width == 0
  require weights.is_empty() or weights.size == values.size / width
  proved require values.size <= max_part_rows * width
  claim result.rows == count(:used, values, weights, width)
  claim result.may_be_faulty or count(:faulty, values, weights, width) == 0

  if weights.is_empty() {
    sum_blocks(values, [], center)
  } else {
    sum_blocks(values, weights, center)
  }
}

inline fn sum_blocks<width>(values: [F64], weights: [F64], center: [F64; width]) -> Part<width> {
  require width > 0, values.size % width == 0
  require weights.is_empty() or weights.size == values.size / width
  proved require values.size <= max_part_rows * width
  claim result.rows == count(:used, values, weights, width)
  claim result.may_be_faulty or count(:faulty, values, weights, width) == 0

  group_size = lanes * width
  stream_groups = values.size.ceil_div(group_size).ceil_div(streams)
  stride = stream_groups * group_size
  spec order = Streams { values, weights, width, count: streams, rows: stream_groups * lanes }
  proof reading.cover_the_rows(order)

  var part = Part {
    rows: 0,
    weight: Precise {},
    may_be_faulty: false,
    varies: [false; width],
    sums: [[0.0; width + 1]; width],
  }

  var block = [[zeros; width]; block_groups], sums = [[zeros; width + 1]; width]
  var block_weights = [zeros; block_groups], used = 0, faulty: u8 = 0

  // A last group that's short is filled up with skipped rows.
  var last = [F64.nan(); lanes * width], last_weights = zeros
  last[..values.size % group_size].copy_from(values.last_items(values.size % group_size))
  last_weights[..weights.size % lanes].copy_from(weights.last_items(weights.size % lanes))

  for number in 0..stream_groups.ceil_div(block_turns) {
    invariant used == seen(order, :used, min(number * block_turns, stream_groups) * streams)
    invariant faulty != 0
      or seen(order, :faulty, min(number * block_turns, stream_groups) * streams) == 0

    first = number * block_turns
    upcoming = Upcoming { values, at: (first + block_turns) * group_size, stride }
    var filled: Size = 0
    for group in 0..min(block_groups, (stream_groups - first) * streams) {
      invariant used == seen(order, :used, first * streams + group)
      invariant faulty != 0 or seen(order, :faulty, first * streams + group) == 0

      upcoming.fetch(group, 0, width - 2 * band_count(width))
      at = group % streams * stride + (first + group / streams) * group_size
      row = (group % streams * stream_groups + first + group / streams) * lanes
      proof next_group(order, first * streams + group, row)
      if at >= values.size {
        proof rules.count_of_padded(values, weights, width, row, lanes, [], [])
        continue
      }

      rows = if at + group_size <= values.size { values[at..][..group_size] } else { last[..] }
      row_weights = if weights.is_empty() {
        weights
      } else if at + group_size <= values.size {
        weights.prefetch(row + 2 * block_turns * lanes)
        weights[row..][..lanes]
      } else {
        last_weights[..]
      }

      proof rules.count_of_padded(values, weights, width, row, lanes, rows, row_weights)
      (found, faulty_lanes) =
        center_group(rows, row_weights, center, edit block[filled], edit block_weights[filled])
      used += found
      faulty |= faulty_lanes
      filled += 1
    }

    for column in 0..width {
      if not part.varies[column] {
        part.varies[column] =
          block[..filled].any(group => lanes_where(group[column], x => x != 0.0) != 0)
      }

      // A tiny deviation shows that its column varies, but is slow to multiply.
      if part.varies[column] and tiny.may_be_near(center[column]) {
        for edit group in block[..filled] { group[column] = vector.without_tiny(group[column]) }
      }
    }

    if weights.is_empty() {
      add_bands(block[..filled], none, upcoming, edit sums)
    } else {
      add_bands(block[..filled], block_weights[..filled], upcoming, edit sums)
      var lane_weights = zeros
      for group in block_weights[..filled] { lane_weights = plus(lane_weights, group) }
      part.weight = part.weight.plus(add_lanes(lane_weights))
    }
  }

  (part.rows, part.may_be_faulty) = (used, faulty != 0)
  for a in 0..width {
    part.sums[a][width] = add_lanes(sums[a][width])
    for b in 0..=a { part.sums[a][b] = add_lanes(sums[a][b]) }
  }

  part
}

// Turns eight rows into columns. Interleaving the two halves of a list moves each item from i to
// 2i, modulo the last position, so three rounds take row * width + column to column * 8 + row.
inline fn columns_of<width>(rows: [F64]) -> [Vector; width] {
  require rows.size == lanes * width
  claim every i in 0..width {
    every k in 0..lanes { identical(result[i][k], rows[k * width + i]) }
  }

  var vectors = [zeros; width]
  for i in 0..width { vectors[i] = load(rows, i * lanes) }
  for _ in 0..3 {
    var next = [zeros; width]
    for i in 0..width {
      (early, late) = (vectors[i / 2], vectors[(i + width) / 2])
      for k in 0..lanes {
        next[i][k] = if k % 2 == 0 {
          early[i % 2 * 4 + k / 2]
        } else {
          late[(i + width) % 2 * 4 + k / 2]
        }
      }
    }

    vectors = next
  }

  vectors
}

// Writes each value's deviation, and any weights, with 0 for a row that's skipped. Returns the
// number of used rows, and a bit for each of those that may be faulty.
inline fn center_group<width>(
  rows: [F64],
  weights: [F64],
  center: [F64; width],
  edit group: [Vector; width],
  edit group_weights: Vector,
) -> (Size, u8) {
  require rows.size == lanes * width, weights.is_empty() or weights.size == lanes
  claim result.0 == count(:used, rows, weights, width)
  claim result.1 != 0 or count(:faulty, rows, weights, width) == 0
  claim every i in 0..width {
    every k in 0..lanes {
      identical(
        group[i][k],
        if rules.row_is(:used, rows, weights, width, k) {
          rows[k * width + i] - center[i]
        } else {
          0.0
        },
      )
    }
  }

  claim every k, weight in weights {
    identical(
      group_weights[k],
      if rules.row_is(:used, rows, weights, width, k) { weight } else { 0.0 },
    )
  }

  columns = columns_of<width>(rows)
  var magnitudes = row_magnitudes(columns)
  spec of_values = magnitudes
  if not weights.is_empty() {
    given = load(weights, 0)
    for k in 0..lanes { magnitudes[k] = weighting.fold_into(magnitudes[k], given[k]) }
    for k in 0..lanes {
      group_weights[k] = if magnitudes[k].is_nan() { 0.0 } else { given[k] }
    }
  }

  proof kinds_by_lane(magnitudes, of_values, columns, rows, weights, width)
  write_deviations(columns, center, magnitudes, edit group)
  (lanes - vector.count_nans(magnitudes), vector.lanes_above(magnitudes, largest_value))
}

// No magnitude is negative, so even with infinities their sum is only a NaN if a value is.
inline fn row_magnitudes<width>(columns: [Vector; width]) -> Vector {
  claim every k in 0..lanes { is_magnitude_of(result[k], columns, k, width) }

  var magnitudes = vector.abs(columns[0])
  for i in 1..width {
    invariant every k in 0..lanes { is_magnitude_of(magnitudes[k], columns, k, i) }

    prove every k in 0..lanes {
      is_magnitude_of(magnitudes[k] + columns[i][k].abs(), columns, k, i + 1)
    } by {
      next_column(magnitudes[k], columns, k, i)
    }

    magnitudes = plus_magnitudes(magnitudes, columns[i])
  }

  magnitudes
}

inline fn write_deviations<width>(
  columns: [Vector; width],
  center: [F64; width],
  magnitudes: Vector,
  edit group: [Vector; width],
) {
  claim every i in 0..width {
    every k in 0..lanes {
      identical(group[i][k], if magnitudes[k].is_nan() { 0.0 } else { columns[i][k] - center[i] })
    }
  }

  for i in 0..width {
    for k in 0..lanes {
      group[i][k] = if magnitudes[k].is_nan() { 0.0 } else { columns[i][k] - center[i] }
    }
  }
}

// The triangle is summed in bands of columns, each with as many sums as AVX-512's registers hold.
inline fn add_bands<width>(
  block: [[Vector; width]],
  weights: [Vector]?,
  upcoming: Upcoming,
  edit sums: [[Vector; width + 1]; width],
) {
  require if weights is some(given) { given.size == block.size }

  lines = width - 2 * band_count(width)
  add_band<width, 0, 5>(block, weights, upcoming, lines, edit sums)
  if width > 5 {
    add_band<width, 5, 8>(block, weights, upcoming, lines + 2, edit sums)
  }

  if width > 8 {
    add_band<width, 8, 10>(block, weights, upcoming, lines + 4, edit sums)
  }

  if width > 10 {
    add_band<width, 10, 12>(block, weights, upcoming, lines + 6, edit sums)
  }
}

inline fn band_count(width: Int) -> Int { 1 + Int(width > 5) + Int(width > 8) + Int(width > 10) }

inline fn add_band<width, from, to>(
  block: [[Vector; width]],
  weights: [Vector]?,
  upcoming: Upcoming,
  lines_done: Int,
  edit sums: [[Vector; width + 1]; width],
) {
  require if weights is some(given) { given.size == block.size }

  var band = [[zeros; width + 1]; width]
  for number, group in block {
    upcoming.fetch(number, lines_done, 2)
    for a in 0..width {
      if not (from <= a < to) { continue }
      weighted = if weights is some(given) { times(given[number], group[a]) } else { group[a] }
      band[a][width] = plus(band[a][width], weighted)
      for b in 0..width {
        if b <= a { band[a][b] = plus_products(band[a][b], weighted, group[b]) }
      }
    }
  }

  for a in 0..width {
    if not (from <= a < to) { continue }
    sums[a][width] = plus(sums[a][width], band[a][width])
    for b in 0..width {
      if b <= a { sums[a][b] = plus(sums[a][b], band[a][b]) }
    }
  }
}
