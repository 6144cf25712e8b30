// Sums a table whose rows fill more than one vector.
//
// A block of rows is copied into panels of eight columns, as deviations and without its incomplete
// rows. Then the panels are multiplied, a tile at a time, with the tile's sums held in registers.

import parallel
import ./deviations { Deviations }
import ./triangle { triangle }
import ./tiles { Block, Marks, Tiles, Upcoming, block_rows, streams, very_wide }
import ./vector { Vector, lanes, lanes_where, load, minus, plus_products, zeros }

// This keeps each chain of additions short, which limits its rounding.
const max_part_blocks = 64
const max_part_rows = max_part_blocks * block_rows

// Smaller parts let a fast core make up for a slow one.
const part_rows = 32 * block_rows

// Less than this isn't worth waking other cores for.
const min_shared_products = 1 << 18

// Each part has a triangle of its own, so a wide table gets few. Idle cores then share a part.
fn max_parts(width: Size) -> Size {
  if width <= very_wide { 32 } else { 4 }
}

pub fn max_rows(width: Size) -> Size { max_parts(width) * max_part_rows }

// The most additions that a product goes through: in its block, in its part and among the parts.
// tests/rounding.tests checks that the stated tolerance has room for them.
pub fn longest_chain(width: Size) -> Int { block_rows + max_part_blocks + max_parts(width) }

// This doesn't depend on the number of cores, so that every machine gives the same bits.
fn part_count(rows: Size, width: Size) -> Size {
  if rows < 4 * block_rows or triangle(width) < min_shared_products / rows { return 1 }
  min(rows.ceil_div(part_rows).round_up(4), max_parts(width))
}

type Layout {
  width: Size,
  // For each panel, as it's packed.
  center: List<Vector>,
  // The pairs of slots that then change places, so that the last panels are sparse.
  swaps: List<(Size, Size)>,
  sparse: List<Marks>,
  // Where each column ends up.
  slots: List<Size>,
}

// The last panel overlaps the one before it, so that it can be read without passing the row's end.
fn Layout.new(center: [F64]) -> Layout {
  require center.size >= lanes

  width = center.size
  panels = width.ceil_div(lanes)
  overlap = panels * lanes - width
  var layout = Layout {
    width,
    center: List.filled_by(panels, panel => load(center, min(panel * lanes, width - lanes))),
    swaps: [],
    sparse: [],
    slots: List.filled_by(width, at => if at / lanes < panels - 1 { at } else { at + overlap }),
  }

  if width > very_wide { layout.move_indicators_last(center) }
  layout
}

// An indicator is centered on its usual value, so most of its deviations are zero. Taking another
// column for one only costs time.
fn Layout.move_indicators_last(edit self, center: [F64]) {
  is_indicator = center.map(value => value == 0.0 or value == 1.0)
  dense = min(is_indicator.count(is_one => not is_one).round_up(lanes), @width)

  var early = 0
  for late in dense..@width {
    if is_indicator[late] { continue }
    while not is_indicator[early] { early += 1 }
    @swaps.push((@slots[early], @slots[late]))
    @slots.swap(early, late)
    early += 1
  }

  first = dense.ceil_div(lanes)
  @sparse = List.filled(@center.size - first, Marks { unit: zeros })
  for column, slot in @slots {
    if slot >= first * lanes {
      @sparse[slot / lanes - first].unit[slot % lanes] = 1.0 - 2.0 * center[column]
    }
  }
}

// `varies` has a bit for each lane of each panel.
type Part { rows: Size, varies: List<u8>, tiles: Tiles }

pub fn sum(values: [F64], center: [F64]) -> Deviations {
  require center.size >= lanes
  claim result.center.size == center.size

  layout = Layout.new(center)
  total = sum_parts(values, layout)
  Deviations {
    rows: total.rows,
    may_be_too_large: true,
    center,
    totals: layout.slots.map(slot => total.tiles.total(slot)),
    varies: layout.slots.map(slot => (total.varies[slot / lanes] >> (slot % lanes)) & 1 != 0),
    products: total.tiles.products(layout.slots),
  }
}

fn sum_parts(values: [F64], layout: Layout) -> Part {
  width = layout.width
  rows = values.size / width
  count = part_count(rows, width)
  var parts = parallel.filled_by(count, number => {
    sum_part(values[rows * number / count * width..rows * (number + 1) / count * width], layout)
  })

  var total = parts.remove(0)
  if parts.is_empty() { return total }

  for part in parts {
    total.rows += part.rows
    for panel, edit bits in total.varies { bits |= part.varies[panel] }
  }

  total.tiles.add_all(parts.map(part => part.tiles.sums[..]))
  total
}

fn sum_part(values: [F64], layout: Layout) -> Part {
  width = layout.width
  panels = layout.center.size
  stride = (values.size / width).ceil_div(streams) * width
  step = block_rows / streams * width

  var block = Block {
    rows: 0,
    panels: List.filled(panels, [zeros; block_rows + 1]),
    sparse: layout.sparse,
  }

  var part = Part { rows: 0, varies: List.filled(panels, u8(0)), tiles: Tiles.new(panels) }
  for at in 0..stride by step {
    current = Upcoming { values, at, stride, size: min(step, stride - at) }
    match panels {
      2 => pack_few<2>(current, layout, edit block)
      3 => pack_few<3>(current, layout, edit block)
      4 => pack_few<4>(current, layout, edit block)
      5 => pack_few<5>(current, layout, edit block)
      6 => pack_few<6>(current, layout, edit block)
      else => pack_many(current, layout, edit block)
    }

    if not layout.sparse.is_empty() { mark_sparse(layout.swaps, edit block) }
    part.rows += block.rows
    note_varying(block, edit part.varies)
    part.tiles.add_block(block, Upcoming { values, at: at + step, stride, size: step })
  }

  part
}

simd fn pack_few<count>(rows: Upcoming, layout: Layout, edit block: Block) {
  var center = [zeros; count]
  center.copy_from(layout.center)
  block.rows = pack(rows, layout.width, center, edit block.panels[..count])
}

simd fn pack_many(rows: Upcoming, layout: Layout, edit block: Block) {
  block.rows = pack(rows, layout.width, layout.center, edit block.panels)
}

// Writes each row's deviations, and lets the next row overwrite those of an incomplete one.
inline fn pack(rows: Upcoming, width: Size, center: [Vector], edit panels: [tiles.Panel]) -> Size {
  require width >= lanes, center.size == width.ceil_div(lanes), panels.size == center.size

  last = center.size - 1
  var kept = 0
  for stream in 0..streams {
    values =
      rows.values[min(rows.at + stream * rows.stride, rows.values.size)..].first_items(rows.size)
    var start = 0
    while start + width <= values.size {
      row = values[start..][..width]
      start += width

      // No square is negative, so even with infinities their sum is only a NaN if a value is.
      end = minus(load(row, width - lanes), center[last])
      var squares = plus_products([0.0; lanes], end, end)
      panels[last][kept] = end
      for panel in 0..last {
        deviations = minus(load(row, panel * lanes), center[panel])
        squares = plus_products(squares, deviations, deviations)
        panels[panel][kept] = deviations
      }

      kept += Int(lanes_where(squares, x => x.is_nan()) == 0)
    }
  }

  for edit panel in panels { panel[kept] = zeros }
  kept
}

// Moves the sparse columns to their panels, and marks the rows where each isn't zero.
simd fn mark_sparse(swaps: [(Size, Size)], edit block: Block) {
  rows = block.rows
  for (early, late) in swaps {
    block.panels.edit_two(early / lanes, late / lanes, (edit from, edit to) => {
      for row in 0..rows {
        swap(edit from[row][early % lanes], edit to[row][late % lanes])
      }
    })
  }

  for at, panel in block.panels.last_items(block.sparse.size) {
    unit = block.sparse[at].unit
    var units = [u64(0); lanes], nonzero = [u64(0); lanes]
    for row in 0..rows {
      (bit, deviations) = (u64(1) << row, panel[row])
      for k in 0..lanes {
        units[k] |= if deviations[k] == unit[k] { bit } else { 0 }
      }

      for k in 0..lanes {
        nonzero[k] |= if deviations[k] != 0.0 { bit } else { 0 }
      }
    }

    for k in 0..lanes {
      (units[k], nonzero[k]) = if unit[k] == 0.0 {
        (0, 0)
      } else {
        (units[k], nonzero[k] & ~units[k])
      }
    }

    block.sparse[at] = Marks { unit, units, others: nonzero }
  }
}

simd fn note_varying(block: Block, edit varies: [u8]) {
  for number, edit bits in varies {
    if bits == 0xff { continue }
    for deviations in block.panels[number][..block.rows] {
      bits |= lanes_where(deviations, x => x != 0.0)
    }
  }
}
