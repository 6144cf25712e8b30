// Reduces a batch of any size, a block at a time, and a large one on several cores.

import parallel
import ./block
import ./moments { Moments }
import ./screen

// Two panels of this many rows fit in a 32 KB cache. It also limits the rounding in a block's sums,
// so a larger block would need a larger tolerance.
const block_rows = 256

// Less than this isn't worth waking another core for.
const part_values = 1 << 16

// Fixed, and not taken from the number of cores, so that every machine gives the same bits.
const max_parts = 16

// Returns the moments of the complete rows in `values`, which holds one row after another.
pub fn reduce(values: [F64], width: Size) -> Moments {
  require width > 0, values.size % width == 0

  blocks = (values.size / width).ceil_div(block_rows)
  parts = min(min(values.size / part_values, blocks), max_parts)
  if parts <= 1 { return reduce_blocks(values, width, 0, blocks) }

  reduced = parallel.filled_by(parts, part => {
    reduce_blocks(values, width, blocks * part / parts, blocks * (part + 1) / parts)
  })

  var total = Moments.new(width)
  for part in reduced { total.merge(part) }
  total
}

fn reduce_blocks(values: [F64], width: Size, first: Size, end: Size) -> Moments {
  var total = Moments.new(width), latest = Moments.new(width), panels = List<block.Vector>()
  for number in first..end {
    from = number * block_rows * width
    starts = screen.complete_rows(values, width, from, min(from + block_rows * width, values.size))
    if starts.is_empty() { continue }

    block.reduce(values, starts, edit panels, edit latest)
    total.merge(latest)
  }

  total
}
