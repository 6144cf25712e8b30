// Reduces a block of rows to its moments, with vector instructions.
//
// The block is copied into panels of eight columns, and centered there while it's in the cache.
// Then pairs of panels are multiplied, a tile at a time, with the tile's sums held in registers.

import ./deviations { triangle }
import ./moments { Moments }
import ./precise { Precise }

const lanes = 8

// Four rows of sums take eight AVX2 registers, which is enough to keep two multipliers busy.
const tile_rows = 4

pub type Vector = [F64; lanes]

// Overwrites `block` with the moments of the rows that begin at `starts`. `panels` is scratch
// space.
pub fn reduce(values: [F64], starts: [Size], edit panels: List<Vector>, edit block: Moments) {
  require starts.size > 0
  claim block.rows == starts.size

  rows = starts.size
  width = block.means.size
  panels.grow_to(width.ceil_div(lanes) * rows, [0.0; lanes])
  for first in 0..width by lanes {
    center = fill_panel(values[first..], starts, edit panels.chunk(first / lanes, rows))
    for k in 0..min(lanes, width - first) {
      block.means[first + k] =
        Precise.sum(center.origin[k], center.offset[k]).plus(center.correction[k])
      block.varies[first + k] = center.distance[k] > 0.0
    }
  }

  upcoming = values[starts[rows - 1] + width..].first_items(rows * width)
  multiply_panels(panels, rows, width, upcoming, edit block.products)
  block.rows = rows
}

// A column's mean is origin + offset + correction. `distance` totals how far it strays from origin.
type Center { origin: Vector, offset: Vector, correction: Vector, distance: Vector }

// Copies eight columns into a panel, less their means. The first row is subtracted before anything
// is added up, so a large common part, as in timestamps, costs no digits.
simd fn fill_panel(values: [F64], starts: [Size], edit panel: [Vector]) -> Center {
  require panel.size == starts.size, starts.size > 0

  origin = load(values, starts[0])
  var offset = [0.0; lanes], distance = [0.0; lanes]
  for row, start in starts {
    var shifted = load(values, start)
    for k in 0..lanes { shifted[k] -= origin[k] }
    for k in 0..lanes { offset[k] += shifted[k] }
    for k in 0..lanes { distance[k] += shifted[k].abs() }
    panel[row] = shifted
  }

  for k in 0..lanes { offset[k] /= F64(starts.size) }

  // If the first row is an outlier, `offset` is large and so is its rounding error. The centered
  // values should add up to zero, so their actual total measures that error.
  var correction = [0.0; lanes]
  for edit row in panel {
    for k in 0..lanes { row[k] -= offset[k] }
    for k in 0..lanes { correction[k] += row[k] }
  }

  for k in 0..lanes { correction[k] /= F64(starts.size) }
  Center { origin, offset, correction, distance }
}

// In a row's last panel, the spare lanes get whatever follows the row, even a NaN. That's cheaper
// than masking them, and harmless, since no sum that involves a spare lane is ever stored.
inline fn load(values: [F64], at: Size) -> Vector {
  var vector = [0.0; lanes]
  if at + lanes <= values.size {
    for k in 0..lanes { vector[k] = values[at + k] }
  } else {
    for k in 0..lanes {
      vector[k] = if at + k < values.size { values[at + k] } else { 0.0 }
    }
  }

  vector
}

// Fills the triangle in tiles of four columns by eight. Meanwhile it asks for `upcoming` at an even
// pace, so that the next block doesn't wait for memory.
simd fn multiply_panels(
  panels: [Vector],
  rows: Size,
  width: Size,
  upcoming: [F64],
  edit products: [Precise],
) {
  var tiles = 0
  for top in 0..width by tile_rows { tiles += top / lanes + 1 }
  pace = upcoming.size.ceil_div(tiles * rows)

  var tile = [[0.0; lanes]; tile_rows], fetched = 0
  for top in 0..width by tile_rows {
    down = panels.chunk(top / lanes, rows)
    lane = if top % lanes == 0 { 0 } else { tile_rows }
    for left in 0..=top by lanes {
      across = panels.chunk(left / lanes, rows)
      var sums = [[0.0; lanes]; tile_rows]
      for row in 0..rows {
        upcoming.prefetch(fetched)
        fetched += pace
        for i in 0..tile_rows {
          factor = down[row][lane + i]
          for k in 0..lanes { sums[i][k] = factor.mul_add(across[row][k], sums[i][k]) }
        }
      }

      // The varying indexes below would keep `sums` in memory, so they read a copy. Adding zero
      // stops the compiler from merging the two, which would store each sum in the hot loop.
      for i in 0..tile_rows {
        for k in 0..lanes { tile[i][k] = sums[i][k] + 0.0 }
      }

      for a in top..min(top + tile_rows, width) {
        for k, edit product in products[triangle(a) + left..][..min(lanes, a + 1 - left)] {
          product = Precise { high: tile[a - top][k] }
        }
      }
    }
  }
}
