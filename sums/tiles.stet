// Multiplies panels of eight columns, and keeps the sums in the order that they're worked on.

import parallel
import ./triangle { for_each_row, triangle }
import ./vector { Vector, lanes, plus, zeros }

pub const block_rows = 64

// A tile's loop takes two rows at a time, so a block's last row is followed by zeros.
const step_rows = 2

// Memory delivers more to a core that reads from several places at once. Each of a tile's four
// pairs of columns asks for the next values from one of them.
pub const streams = 4

// Three panels times eight columns make 24 vectors of sums, which fit in AVX-512's registers.
const band_panels = 3
const band_slots = band_panels * lanes

// With fewer panels than this, a block isn't worth sharing among cores.
const min_shared_panels = 24

// The spare row also keeps one row's vectors from competing for the same place in the cache.
pub type Panel = [Vector; block_rows + 1]
pub type RowCount = Int where 0 <= it <= block_rows

// A *slot* is a column's place in a block: its panel's number times 8, plus its lane.
pub data Block { rows: RowCount, panels: List<Panel> }

// Some values that will be needed soon: `size` of them from each stream, from `at` in the first.
pub data Upcoming { values: [F64], at: Size, stride: Size, size: Size }

// The sums for each *band* of three panels. A band has three vectors of totals, and then three of
// products for each slot from its own first one on.
pub type Tiles { starts: List<Int>, pub readonly sums: List<Vector> }

pub fn Tiles.new(panels: Size) -> Tiles {
  var starts: List<Int> = [0], size = 0
  for first in 0..panels by band_panels {
    size += band_panels * (1 + (panels - first) * lanes)
    starts.push(size)
  }

  Tiles { starts, sums: List.filled(size, zeros) }
}

pub fn Tiles.add_block(edit self, block: Block, upcoming: Upcoming) {
  starts = @starts[..]
  edit sums = @sums[..]
  if block.panels.size < min_shared_panels {
    for band in 0..starts.size - 1 {
      add_band<in_loops>(block, band, starts, upcoming, edit sums[starts[band]..starts[band + 1]])
    }
  } else {
    parallel.parts(edit sums, starts, (band, edit band_sums) => {
      add_band<between_loops>(block, band, starts, upcoming, edit band_sums)
    })
  }
}

// How the next block is asked for. A few panels need it within their loops to keep up.
const in_loops = 1
const between_loops = 0

simd fn add_band<fetching>(
  block: Block,
  band: Size,
  starts: [Int],
  upcoming: Upcoming,
  edit sums: [Vector],
) {
  panels = block.panels[band * band_panels..]
  for at, panel in panels.first_items(band_panels) {
    sums[at] = plus(sums[at], total_of(panel[..block.rows]))
  }

  steps = block.rows.ceil_div(step_rows)
  size = upcoming.size.ceil_div(starts[starts.size - 1] / band_slots)
  first = upcoming.at + starts[band] / band_slots * size
  for down in 0..panels.size {
    share = Upcoming { ..upcoming, at: first + down * size, size }
    edit tile = sums[band_panels..].chunk(down, band_slots)
    match down {
      0 => add_tile<1, fetching>(panels[..1], panels[down], steps, share, edit tile)
      1 => add_tile<2, fetching>(panels[..2], panels[down], steps, share, edit tile)
      else => add_tile<3, fetching>(panels[..3], panels[down], steps, share, edit tile)
    }
  }
}

inline fn total_of(panel: [Vector]) -> Vector {
  var quarters = [[0.0; lanes]; 4], row = 0
  while row + 4 <= panel.size {
    for i in 0..4 { quarters[i] = plus(quarters[i], panel[row + i]) }
    row += 4
  }

  for deviations in panel[row..] { quarters[0] = plus(quarters[0], deviations) }
  plus(plus(quarters[0], quarters[1]), plus(quarters[2], quarters[3]))
}

// Multiplies some panels by each pair of columns in `factors`. One pair's sums fit in AVX2's
// registers, and with AVX-512 all four pairs run together.
inline fn add_tile<count, fetching>(
  panels: [Panel],
  factors: Panel,
  steps: Size,
  upcoming: Upcoming,
  edit tile: [Vector],
) {
  require panels.size == count, count <= band_panels, tile.size == band_slots
  require steps <= block_rows / step_rows

  if fetching == between_loops {
    for at in upcoming.at..upcoming.at + upcoming.size by lanes {
      for stream in 0..streams { upcoming.values.prefetch(at + stream * upcoming.stride) }
    }
  }

  pace: Size = upcoming.size.ceil_div(max(steps, 1))
  parallel.interleave_folds(
    4,
    [[[0.0; lanes]; count]; 2],
    pair => (pair, Size(upcoming.at + pair * upcoming.stride)),
    _ => (0, steps),
    ((pair, start), step, sums) => {
      if fetching == in_loops { upcoming.values.prefetch(start + step * pace) }
      var next = sums
      for offset in 0..step_rows {
        row = step * step_rows + offset
        for panel in 0..count {
          across = panels[panel][row]
          for i in 0..2 {
            factor = factors[row][2 * pair + i]
            for k in 0..lanes {
              next[i][panel][k] = factor.mul_add(across[k], next[i][panel][k])
            }
          }
        }
      }

      next
    },
    (pair, sums) => {
      for i in 0..2 {
        for panel in 0..count {
          edit sum = tile[(2 * pair + i) * band_panels + panel]
          sum = plus(sum, sums[i][panel])
        }
      }
    },
  )
}

pub fn Tiles.add_all(edit self, others: [[Vector]]) {
  @sums.parallel_chunks(1024, (start, edit sums) => {
    for other in others { add_vectors(edit sums, other[start..][..sums.size]) }
  })
}

simd fn add_vectors(edit sums: [Vector], others: [Vector]) {
  require others.size == sums.size

  for at, edit sum in sums { sum = plus(sum, others[at]) }
}

pub fn Tiles.total(self, slot: Size) -> F64 {
  @sums[@starts[slot / band_slots] + slot % band_slots / lanes][slot % lanes]
}

// The triangle of the products of these slots.
pub fn Tiles.products(self, slots: [Size]) -> List<F64> {
  // A product is in the band of its earlier slot, at that slot's origin plus 3 × the later one.
  origins = slots.map(slot => {
    band = slot / band_slots
    @starts[band] + band_panels * (1 - band * band_slots) + slot % band_slots / lanes
  })

  var products = List.filled(triangle(slots.size), 0.0)
  for_each_row(edit products, slots.size, (a, edit row) => {
    for b, edit product in row {
      (earlier, later) = if slots[b] <= slots[a] { (b, a) } else { (a, b) }
      product = @sums[origins[earlier] + band_panels * slots[later]][slots[earlier] % lanes]
    }
  })

  products
}
