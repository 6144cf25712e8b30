// Multiplies panels of eight columns, and keeps the sums in the order that they're worked on.

import masks
import parallel
import ./triangle { for_each_row, triangle }
import ./vector { Vector, lanes, plus, plus_multiple, zeros }

pub const block_rows = 64

// A tile's loop takes two rows at a time, so a block's last row is followed by zeros.
const step_rows = 2

// Memory delivers more to a core that reads from several places at once. Each of a tile's four
// pairs of columns asks for the next values from one of them.
pub const streams = 4

// Three panels times eight columns make 24 vectors of sums, which fit in AVX-512's registers.
const band_panels = 3
const band_slots = band_panels * lanes

// With more columns than this, a block is worth sharing among cores, and skipping its zeros pays.
pub const very_wide = 128

// The spare row also keeps one row's vectors from competing for the same place in the cache.
pub type Panel = [Vector; block_rows + 1]
pub type RowCount = Int where 0 <= it <= block_rows

// A *slot* is a column's place in a block: its panel's number times 8, plus its lane.
// The last few panels may be *sparse*, which means mostly zeros, and have an item in `sparse` too.
// If the rows have weights, `weighted` has each panel again, with each row times its weight.
pub data Block {
  rows: RowCount,
  panels: List<Panel>,
  weighted: List<Panel>,
  sparse: List<NonzeroRows>,
}

// Each total is of a column in these, and each product is of one of these and a plain one.
inline fn Block.across(self) -> [Panel] {
  if @weighted.is_empty() { @panels } else { @weighted }
}

// For each lane, a bit for each row that has `unit`, which is 1 or -1, and for each that has any
// other value but 0. A lane that holds no column of its own has a `unit` of 0, and no bits.
pub data NonzeroRows {
  unit: Vector,
  units: [u64; lanes] = [0; lanes],
  others: [u64; lanes] = [0; lanes],
}

// Some values that will be needed soon: `size` of them from each stream, from `at` in the first.
pub data Upcoming { values: [F64], at: Size, stride: Size, size: Size }

// The sums for each *band* of three panels. A band has three vectors of totals, and then three of
// products for each slot from its own first one on.
pub type Tiles { starts: List<Int>, pub readonly sums: List<Vector> }

// The vectors in a band that's multiplied by this many panels.
fn band_size(panels: Size) -> Size { band_panels + panels * band_slots }

pub fn Tiles.new(panels: Size) -> Tiles {
  var starts: List<Int> = [0], size = 0
  for first in 0..panels by band_panels {
    size += band_size(panels - first)
    starts.push(size)
  }

  Tiles { starts, sums: List.filled(size, zeros) }
}

pub fn Tiles.add_block(edit self, block: Block, upcoming: Upcoming) {
  starts = @starts[..]
  edit sums = @sums[..]
  bands = starts.size - 1
  tiles = sums.size / band_slots
  share = Upcoming { ..upcoming, size: upcoming.size.ceil_div(tiles) }
  if block.panels.size * lanes <= very_wide {
    for band in 0..bands {
      (across, panels) = (block.across()[band * band_panels..], block.panels[band * band_panels..])
      edit band_sums = sums[starts[band]..starts[band + 1]]
      add_band<in_loops>(
        across,
        panels,
        block.rows,
        share.after(starts[band] / band_slots),
        edit band_sums,
      )
    }
  } else {
    bounds = List.filled_by(bands.ceil_div(2) + 1, pair => starts[min(2 * pair, bands)])
    parallel.parts(edit sums, bounds, (pair, edit pair_sums) => {
      add_band_pair(
        block,
        2 * pair * band_panels,
        share.after(bounds[pair] / band_slots),
        edit pair_sums,
      )
    })
  }
}

// Each tile asks for an equal share of the next block. This is the share for a later tile.
inline fn Upcoming.after(self, tiles: Int) -> Upcoming {
  Upcoming { ..self, at: @at + tiles * @size }
}

inline fn Upcoming.fetch(self) {
  for at in @at..@at + @size by lanes {
    for stream in 0..streams { @values.prefetch(at + stream * @stride) }
  }
}

// Sparse panels are multiplied by two bands at once, since one has too few sums to hide how long
// each addition takes.
fn add_band_pair(block: Block, first: Size, share: Upcoming, edit sums: [Vector]) {
  (across, panels) = (block.across()[first..], block.panels[first..])
  dense = min(max(panels.size - block.sparse.size, 2 * band_panels), panels.size)
  sums.edit_split(band_size(panels.size), (edit early, edit late) => {
    add_band<between_loops>(across, panels[..dense], block.rows, share, edit early)
    if dense > band_panels {
      add_band<between_loops>(
        across[band_panels..],
        panels[band_panels..dense],
        block.rows,
        share.after(dense),
        edit late,
      )
    }

    if dense < panels.size {
      add_sparse(
        across,
        panels[dense..],
        block.sparse.last_items(panels.size - dense),
        share.after(2 * dense - band_panels),
        edit early[band_size(dense)..],
        edit late[band_size(dense - band_panels)..],
      )
    }
  })
}

// How the next block is asked for. A few panels need it within their loops to keep up.
const in_loops = 1
const between_loops = 0

// Multiplies the first three of `across` by all the panels.
simd fn add_band<fetching>(
  across: [Panel],
  panels: [Panel],
  rows: RowCount,
  share: Upcoming,
  edit sums: [Vector],
) {
  for at, panel in across.first_items(band_panels) {
    sums[at] = plus(sums[at], total_of(panel[..rows]))
  }

  steps = rows.ceil_div(step_rows)
  for down, factors in panels {
    edit tile = sums[band_panels..].chunk(down, band_slots)
    match down {
      0 => add_tile<1, fetching>(across[..1], factors, steps, share, edit tile)
      1 => add_tile<2, fetching>(across[..2], factors, steps, share.after(1), edit tile)
      else => add_tile<3, fetching>(across[..3], factors, steps, share.after(down), edit tile)
    }
  }
}

inline fn total_of(panel: [Vector]) -> Vector {
  var quarters = [[0.0; lanes]; 4], row = 0
  while row + 4 <= panel.size {
    for i in 0..4 { quarters[i] = plus(quarters[i], panel[row + i]) }
    row += 4
  }

  for deviations in panel[row..] { quarters[0] = plus(quarters[0], deviations) }
  plus(plus(quarters[0], quarters[1]), plus(quarters[2], quarters[3]))
}

// Multiplies some panels by each pair of columns in `factors`. One pair's sums fit in AVX2's
// registers, and with AVX-512 all four pairs run together.
inline fn add_tile<count, fetching>(
  panels: [Panel],
  factors: Panel,
  steps: Size,
  upcoming: Upcoming,
  edit tile: [Vector],
) {
  require panels.size == count, count <= band_panels, tile.size == band_slots
  require steps <= block_rows / step_rows

  if fetching == between_loops {
    upcoming.fetch()
    for at in 0..band_slots { tile.prefetch(at) }
  }

  pace: Size = upcoming.size.ceil_div(max(steps, 1))
  parallel.interleave_folds(
    4,
    [[[0.0; lanes]; count]; 2],
    pair => (pair, Size(upcoming.at + pair * upcoming.stride)),
    _ => (0, steps),
    ((pair, start), step, sums) => {
      if fetching == in_loops { upcoming.values.prefetch(start + step * pace) }
      var next = sums
      for offset in 0..step_rows {
        row = step * step_rows + offset
        for panel in 0..count {
          across = panels[panel][row]
          for i in 0..2 {
            factor = factors[row][2 * pair + i]
            for k in 0..lanes {
              next[i][panel][k] = factor.mul_add(across[k], next[i][panel][k])
            }
          }
        }
      }

      next
    },
    (pair, sums) => {
      for i in 0..2 {
        for panel in 0..count {
          edit sum = tile[(2 * pair + i) * band_panels + panel]
          sum = plus(sum, sums[i][panel])
        }
      }
    },
  )
}

// Multiplies two bands' panels by each sparse column, in just the rows where that isn't zero.
simd fn add_sparse(
  panels: [Panel],
  sparse: [Panel],
  nonzero: [NonzeroRows],
  share: Upcoming,
  edit early: [Vector],
  edit late: [Vector],
) {
  across = panels[..2 * band_panels]
  for down, factors in sparse {
    Upcoming { ..share.after(2 * down), size: 2 * share.size }.fetch()
    edit early_tile = early.chunk(down, band_slots)
    edit late_tile = late.chunk(down, band_slots)
    for lane in 0..lanes {
      for panel in 0..band_panels {
        early_tile.prefetch((lane + 2) * band_panels + panel)
        late_tile.prefetch((lane + 2) * band_panels + panel)
      }

      unit = nonzero[down].unit[lane]
      var sums = [[0.0; lanes]; 2 * band_panels], rows = nonzero[down].units[lane]
      while rows != 0 {
        row = masks.first_set_bit(rows)
        rows = masks.clear_first_set_bit(rows)
        for panel in 0..2 * band_panels { sums[panel] = plus(sums[panel], across[panel][row]) }
      }

      rows = nonzero[down].others[lane]
      while rows != 0 {
        row = masks.first_set_bit(rows)
        rows = masks.clear_first_set_bit(rows)
        for panel in 0..2 * band_panels {
          sums[panel] = plus_multiple(sums[panel], unit * factors[row][lane], across[panel][row])
        }
      }

      for panel in 0..band_panels {
        at = lane * band_panels + panel
        early_tile[at] = plus_multiple(early_tile[at], unit, sums[panel])
        late_tile[at] = plus_multiple(late_tile[at], unit, sums[band_panels + panel])
      }
    }
  }
}

pub fn Tiles.add_all(edit self, others: [[Vector]]) {
  @sums.parallel_chunks(1024, (start, edit sums) => {
    for other in others { add_vectors(edit sums, other[start..][..sums.size]) }
  })
}

simd fn add_vectors(edit sums: [Vector], others: [Vector]) {
  require others.size == sums.size

  for at, edit sum in sums { sum = plus(sum, others[at]) }
}

pub fn Tiles.total(self, slot: Size) -> F64 {
  @sums[@starts[slot / band_slots] + slot % band_slots / lanes][slot % lanes]
}

// The triangle of the products of these slots.
pub fn Tiles.products(self, slots: [Size]) -> List<F64> {
  // A product is in the band of its earlier slot, at that slot's origin plus 3 × the later one.
  origins = slots.map(slot => {
    band = slot / band_slots
    @starts[band] + band_panels * (1 - band * band_slots) + slot % band_slots / lanes
  })

  var products = List.filled(triangle(slots.size), 0.0)
  for_each_row(edit products, slots.size, (a, edit row) => {
    for b, edit product in row {
      (earlier, later) = if slots[b] <= slots[a] { (b, a) } else { (a, b) }
      product = @sums[origins[earlier] + band_panels * slots[later]][slots[earlier] % lanes]
    }
  })

  products
}
