// Reduces a batch of any size, a block at a time, and a large one on several cores.

import parallel
import ./block
import ./center
import ./deviations { Deviations }
import ./moments { Moments }
import ./narrow
import ./screen { TooLarge, largest_value }

// Two panels of this many rows fit in a 32 KB cache. It also limits the rounding in a block's sums,
// so a larger block would need a larger tolerance.
const block_rows = 256

// Less than this isn't worth waking another core for.
const part_values = 1 << 16

// Fixed, and not taken from the number of cores, so that every machine gives the same bits.
const max_parts = 16

// Adds the complete rows in `values`, which holds one row after another.
pub fn add(edit moments: Moments, values: [F64], width: Size) fails TooLarge {
  require width > 0, values.size % width == 0
  require moments.rows <= Int.max_value() - values.size / width
  tested claim old moments.rows <= moments.rows <= old moments.rows + values.size / width
  tested claim if fails { identical(moments, old moments) }

  if width > narrow.max_width {
    moments.merge(reduce_wide(values, width))
    return
  }

  round_size = narrow.max_rows * width
  if values.size <= round_size {
    if sum_round(values, width) is some(added) { moments.add(added) }
    return
  }

  // A later round may still be refused, so the rounds are kept apart until the end.
  var rounds = Moments.new(width)
  for start in 0..values.size by round_size {
    added = sum_round(values[start..].first_items(round_size), width) catch e {
      fail TooLarge { at: start + e.at }
    }

    if added is some(sums) { rounds.add(sums) }
  }

  moments.merge(rounds)
}

// Returns none if no row is complete.
fn sum_round(values: [F64], width: Size) -> Deviations? fails TooLarge {
  require width > 0

  sample = center.sample(values, width)
  if sample.is_empty() { return none }

  // A value that's too large leaves its mark on the center or on the squares, so only then is it
  // looked for. An infinite center would make complete rows look incomplete, so that comes first.
  guess = center.of(sample)
  if not guess.all(value => value.abs() <= largest_value / 4.0) { screen.check(values, width) }
  sums = narrow.sum(values, guess)
  for column in 0..width {
    if not (sums.squares(column) <= largest_value * largest_value / 4.0) {
      screen.check(values, width)
      break
    }
  }

  // Now and then the sample misleads. Then the first pass has found the means for a second.
  if sums.is_well_centered() {
    sums
  } else {
    narrow.sum(values, sums.means().map(mean => mean.high))
  }
}

fn reduce_wide(values: [F64], width: Size) -> Moments {
  require width > 0, values.size % width == 0

  blocks = (values.size / width).ceil_div(block_rows)
  parts = min(min(values.size / part_values, blocks), max_parts)
  if parts <= 1 { return reduce_blocks(values, width, 0, blocks) }

  reduced = parallel.filled_by(parts, part => {
    reduce_blocks(values, width, blocks * part / parts, blocks * (part + 1) / parts)
  })

  var total = Moments.new(width)
  for part in reduced { total.merge(part) }
  total
}

fn reduce_blocks(values: [F64], width: Size, first: Size, end: Size) -> Moments {
  var total = Moments.new(width), latest = Moments.new(width), panels = List<block.Vector>()
  for number in first..end {
    from = number * block_rows * width
    starts = screen.complete_rows(values, width, from, min(from + block_rows * width, values.size))
    if starts.is_empty() { continue }

    block.reduce(values, starts, edit panels, edit latest)
    total.merge(latest)
  }

  total
}
