// Sums a table whose rows fill more than one vector.
//
// A block of rows is copied into panels of eight columns, as deviations and without its skipped
// rows. Then the panels are multiplied, a tile at a time, with the tile's sums held in registers.

part proofs/wide

must only panic explicitly

import parallel
import ./deviations { Deviations }
import ./narrow
import ./precise { Precise }
import ./rules { Kind, count_between, count_first }
import ./screen { largest_value }
import ./streams as reading { Streams }
import ./tiny
import ./triangle { triangle }
import ./tiles { Block, NonzeroRows, Panel, Tiles, Upcoming, block_rows, streams, very_wide }
import ./vector {
  Vector, lanes, lanes_above, lanes_where, load, minus, plus_magnitudes, times, zeros,
}
import ./weighting

// This keeps each chain of additions short, which limits its rounding.
const max_part_blocks = 64
const max_part_rows = max_part_blocks * block_rows

// Smaller parts let a fast core make up for a slow one.
const part_rows = 32 * block_rows

// A block takes this many rows from each stream.
const turn_rows = block_rows / streams

// Less than this isn't worth waking other cores for.
const min_shared_products = 1 << 18

// Each part has a triangle of its own, so a wide table gets few. Idle cores then share a part.
fn max_parts(width: Size) -> Size {
  if width <= very_wide { 32 } else { 4 }
}

pub fn max_rows(width: Size) -> Size { max_parts(width) * max_part_rows }

// The most additions that a product goes through: in its block, in its part and among the parts.
// tests/rounding.tests checks that the stated tolerance has room for them.
pub fn longest_chain(width: Size) -> Int { block_rows + max_part_blocks + max_parts(width) }

// The same for a row's weight: in its lane, across the lanes and with the block's last few. The
// blocks' totals add up precisely.
pub const longest_weight_chain = block_rows / lanes + 3 + (lanes - 1)

// This doesn't depend on the number of cores, so that every machine gives the same bits.
fn part_count(rows: Size, width: Size) -> Size {
  // `longest_chain` counts on these.
  claim 1 <= result <= max_parts(width)
  claim if width > narrow.max_width and rows <= max_rows(width) { rows <= result * max_part_rows }

  if rows < 4 * block_rows or triangle(width) < min_shared_products / rows { return 1 }
  min(rows.ceil_div(part_rows).round_up(4), max_parts(width))
}

type Layout {
  width: Size,
  // For each panel, as it's packed.
  center: List<Vector>,
  // The pairs of slots that then change places, so that the last panels are sparse.
  swaps: List<(Size, Size)>,
  sparse: List<NonzeroRows>,
  // Where each column ends up.
  slots: List<Size>,
}

spec fn Layout.is_sound(self) -> Bool {
  @width >= lanes
    and @center.size == @width.ceil_div(lanes)
    and @slots.size == @width
    and (every slot in @slots { slot < @center.size * lanes })
    and every pair in @swaps { pair.0 / lanes < pair.1 / lanes < @center.size }
}

// The last panel overlaps the one before it, so that it can be read without passing the row's end.
inline fn packed_slot(column: Size, width: Size) -> Size {
  panels = width.ceil_div(lanes)
  if column / lanes < panels - 1 { column } else { column + (panels * lanes - width) }
}

fn Layout.new(center: [F64]) -> Layout {
  require center.size >= lanes
  claim result.width == center.size and result.is_sound()

  width = center.size
  panels = width.ceil_div(lanes)
  var layout = Layout {
    width,
    center: List.filled_by(panels, panel => load(center, min(panel * lanes, width - lanes))),
    swaps: [],
    sparse: [],
    slots: List.filled_by(width, at => packed_slot(at, width)),
  }

  if width > very_wide { layout.move_indicators_last(center) }
  layout
}

// An indicator is centered on its usual value, so most of its deviations are zero. Taking another
// column for one only costs time.
fn Layout.move_indicators_last(edit self, center: [F64]) {
  proved require @is_sound() and @width == center.size
  proved require every at, slot in @slots { slot / lanes == at / lanes }
  claim @is_sound() and @width == old @width

  is_indicator = center.map(value => tiny.or_zero(value) == 0.0 or value == 1.0)
  dense = min(is_indicator.count(each => not each).round_up(lanes), @width)

  var early = 0
  for late in dense..@width {
    // The search for an indicator stays among the dense columns.
    invariant @is_sound() and 0 <= early <= dense
    invariant every at in 0..@width {
      if early <= at < dense or at >= late { @slots[at] / lanes == at / lanes }
    }

    // There's an early indicator left for each late column that isn't one.
    invariant is_indicator[late..].count(each => not each)
      <= dense - early - is_indicator[early..dense].count(each => not each)

    if is_indicator[late] { continue }
    spec start = early
    while not is_indicator[early] {
      invariant start <= early < dense
      invariant is_indicator[late..].count(each => not each)
        <= dense - early - is_indicator[early..dense].count(each => not each)

      early += 1
    }

    @swaps.push((@slots[early], @slots[late]))
    @slots.swap(early, late)
    early += 1
  }

  first = dense.ceil_div(lanes)
  @sparse = List.filled(@center.size - first, NonzeroRows { unit: zeros })
  for column, slot in @slots {
    if slot >= first * lanes {
      @sparse[slot / lanes - first].unit[slot % lanes] = if center[column] == 1.0 {
        -1.0
      } else {
        1.0
      }
    }
  }
}

// `varies` has a bit for each lane of each panel, as it's packed.
type Part { rows: Size, weight: Precise, may_be_faulty: Bool, varies: List<u8>, tiles: Tiles }

pub fn sum(values: [F64], weights: [F64], center: [F64]) -> Deviations {
  require center.size > narrow.max_width, values.size % center.size == 0
  require weights.is_empty() or weights.size == values.size / center.size
  proved require values.size <= max_rows(center.size) * center.size
  claim result.is_tally_of(values, weights, center.size) and result.center.size == center.size

  layout = Layout.new(center)
  total = sum_parts(values, weights, layout)
  Deviations {
    rows: total.rows,
    weight: if weights.is_empty() { none } else { total.weight },
    may_be_faulty: total.may_be_faulty,
    center,
    totals: layout.slots.map(slot => total.tiles.total(slot)),
    varies: List.filled_by(center.size, column => {
      slot = packed_slot(column, center.size)
      (total.varies[slot / lanes] >> (slot % lanes)) & 1 != 0
    }),
    products: total.tiles.products(layout.slots),
  }
}

fn sum_parts(values: [F64], weights: [F64], layout: Layout) -> Part {
  require layout.width > narrow.max_width
  require weights.is_empty() or weights.size == values.size / layout.width
  proved require layout.is_sound()
  proved require values.size <= max_rows(layout.width) * layout.width
  claim result.varies.size == layout.center.size
  claim result.rows == rules.count(:used, values, weights, layout.width)
  claim result.may_be_faulty or rules.count(:faulty, values, weights, layout.width) == 0

  width = layout.width
  rows = values.size / width
  count = part_count(rows, width)
  var parts = parallel.filled_by(count, number => {
    (from, to) = (rows * number / count, rows * (number + 1) / count)
    proof even_parts(rows, count, number)
    sum_part(values[from * width..to * width], weighting.of_rows(weights, from, to), layout)
  })

  prove every number, part in parts {
    every kind: Kind {
      part.has(
        kind,
        count_between(
          kind,
          values,
          weights,
          width,
          rows * number / count,
          rows * (number + 1) / count,
        ),
      )
    }
  } by {
    rules.count_of_slice(values, weights, width, rows * number / count, rows * (number + 1) / count)
  }

  var total = parts.remove(0)
  if parts.is_empty() { return total }

  for at, part in parts {
    invariant total.rows == count_first(:used, values, weights, width, rows * (at + 1) / count)
    invariant total.may_be_faulty
      or count_first(:faulty, values, weights, width, rows * (at + 1) / count) == 0

    total.rows += part.rows
    total.weight = total.weight.plus_precise(part.weight)
    total.may_be_faulty = total.may_be_faulty | part.may_be_faulty
    for panel, edit bits in total.varies { bits |= part.varies[panel] }
  }

  total.tiles.add_all(parts.map(part => part.tiles.sums[..]))
  total
}

// A block's rows: `count` from each stream, after the `done` that earlier blocks took.
type Turn {
  values: [F64],
  weights: [F64],
  rows: Size,
  stream_rows: Size,
  done: Size,
  count: Int where 0 <= it <= turn_rows,
}

// The weights of a block's rows.
type RowWeights = [F64; block_rows]

fn sum_part(values: [F64], weights: [F64], layout: Layout) -> Part {
  require layout.width >= lanes
  require weights.is_empty() or weights.size == values.size / layout.width
  proved require layout.is_sound()
  proved require values.size <= max_part_rows * layout.width
  claim result.varies.size == layout.center.size
  claim result.rows == rules.count(:used, values, weights, layout.width)
  claim result.may_be_faulty or rules.count(:faulty, values, weights, layout.width) == 0

  width = layout.width
  panels = layout.center.size
  rows = values.size / width
  stream_rows = rows.ceil_div(streams)
  spec order = Streams { values, weights, width, count: streams, rows: stream_rows }
  proof reading.cover_the_rows(order)

  var block = Block {
    rows: 0,
    panels: List.filled(panels, [zeros; block_rows + 1]),
    weighted: List.filled(if weights.is_empty() { 0 } else { panels }, [zeros; block_rows + 1]),
    sparse: layout.sparse,
  }

  var block_weights = [0.0; block_rows]

  var part = Part {
    rows: 0,
    weight: Precise {},
    may_be_faulty: false,
    varies: List.filled(panels, u8(0)),
    tiles: Tiles.new(panels),
  }

  for number in 0..stream_rows.ceil_div(turn_rows) {
    invariant part.rows == order.seen(:used, streams, min(number * turn_rows, stream_rows))
    invariant part.may_be_faulty
      or order.seen(:faulty, streams, min(number * turn_rows, stream_rows)) == 0

    done = number * turn_rows
    turn = Turn {
      values,
      weights,
      rows,
      stream_rows,
      done,
      count: min(turn_rows, stream_rows - done),
    }

    may_be_faulty = match panels {
      2 => pack_few<2>(turn, layout, edit block, edit block_weights)
      3 => pack_few<3>(turn, layout, edit block, edit block_weights)
      4 => pack_few<4>(turn, layout, edit block, edit block_weights)
      5 => pack_few<5>(turn, layout, edit block, edit block_weights)
      6 => pack_few<6>(turn, layout, edit block, edit block_weights)
      else => pack_many(turn, layout, edit block, edit block_weights)
    }

    note_varying(block, edit part.varies)
    clear_tiny(layout.center, part.varies, edit block)
    if not layout.sparse.is_empty() { index_sparse(layout.swaps, edit block) }
    if not weights.is_empty() {
      part.weight = part.weight.plus(weigh(block_weights, edit block))
    }

    part.rows += block.rows
    part.may_be_faulty = part.may_be_faulty | may_be_faulty
    part.tiles.add_block(block, Upcoming {
      values,
      at: (done + turn_rows) * width,
      stride: stream_rows * width,
      size: turn_rows * width,
    })
  }

  part
}

// Returns whether a row may be faulty. This is `pack_many` again for speed: with the number of
// panels fixed, their loop is unrolled and the center can stay in registers.
simd fn pack_few<count>(
  turn: Turn,
  layout: Layout,
  edit block: Block,
  edit weights: RowWeights,
) -> Bool {
  proved require layout.center.size == count
  proved require layout.is_sound() and block.panels.size == layout.center.size
  proved require turn.rows == turn.values.size / layout.width
  proved require turn.weights.is_empty() or turn.weights.size == turn.rows
  claim block.panels.size == old block.panels.size
  claim block.rows == turn.seen(layout.width, :used, streams)
  claim result or turn.seen(layout.width, :faulty, streams) == 0

  var center = [zeros; count]
  center.copy_from(layout.center)
  (rows, may_be_faulty) = pack(turn, layout.width, center, edit block.panels[..count], edit weights)
  block.rows = rows
  may_be_faulty
}

simd fn pack_many(turn: Turn, layout: Layout, edit block: Block, edit weights: RowWeights) -> Bool {
  proved require layout.is_sound() and block.panels.size == layout.center.size
  proved require turn.rows == turn.values.size / layout.width
  proved require turn.weights.is_empty() or turn.weights.size == turn.rows
  claim block.panels.size == old block.panels.size
  claim block.rows == turn.seen(layout.width, :used, streams)
  claim result or turn.seen(layout.width, :faulty, streams) == 0

  (rows, may_be_faulty) = pack(turn, layout.width, layout.center, edit block.panels, edit weights)
  block.rows = rows
  may_be_faulty
}

// Each branch gets its own copy of the loops, so a batch without weights never tests for them.
inline fn pack(
  turn: Turn,
  width: Size,
  center: [Vector],
  edit panels: [Panel],
  edit weights: RowWeights,
) -> (Size, Bool) {
  require width >= lanes, center.size == width.ceil_div(lanes), panels.size == center.size
  proved require turn.rows == turn.values.size / width
  proved require turn.weights.is_empty() or turn.weights.size == turn.rows
  claim result.0 == turn.seen(width, :used, streams)
  claim result.1 or turn.seen(width, :faulty, streams) == 0

  if turn.weights.is_empty() {
    pack_rows(Turn { ..turn, weights: [] }, width, center, edit panels, edit weights)
  } else {
    pack_rows(turn, width, center, edit panels, edit weights)
  }
}

// Writes each row's deviations and any weight, and lets the next row overwrite those of a skipped
// one. Returns the number of used rows, and whether one of those may be faulty.
inline fn pack_rows(
  turn: Turn,
  width: Size,
  center: [Vector],
  edit panels: [Panel],
  edit weights: RowWeights,
) -> (Size, Bool) {
  require width >= lanes, center.size == width.ceil_div(lanes), panels.size == center.size
  proved require turn.rows == turn.values.size / width
  proved require turn.weights.is_empty() or turn.weights.size == turn.rows
  claim result.0 == turn.seen(width, :used, streams)
  claim result.1 or turn.seen(width, :faulty, streams) == 0

  // Each used row has a place of its own, so there's none left for a skipped one.
  claim turn.is_packed(width, center, panels, result.0, streams, 0)
  claim every panel in panels { identical(panel[result.0], zeros) }

  var kept: Size = 0, faulty = 0
  for stream in 0..streams {
    invariant kept <= stream * turn_rows
    invariant kept == turn.seen(width, :used, stream)
    invariant faulty != 0 or turn.seen(width, :faulty, stream) == 0

    from = stream * turn.stream_rows + turn.done
    to = max(from, min(from + turn.count, turn.rows))
    for number in from..to {
      invariant kept
        == turn.seen(width, :used, stream)
          + count_between(:used, turn.values, turn.weights, width, from, number)
      invariant faulty != 0
        or turn.seen(width, :faulty, stream)
            + count_between(:faulty, turn.values, turn.weights, width, from, number)
          == 0

      row = turn.values[number * width..][..width]
      spec before = panels
      magnitudes = pack_row(row, center, kept, edit panels)
      proof stays_packed(turn, width, center, before, panels, kept, stream, number - from)
      var is_used = not vector.has_nan(magnitudes)

      if not turn.weights.is_empty() {
        weight = turn.weights[number]
        weights[kept] = weight
        is_used = is_used and not weighting.skips(weight)
        faulty |= Int(is_used and not weighting.is_in_range(weight))
      }

      kept += Int(is_used)
      faulty |= Int(lanes_above(magnitudes, largest_value)) * Int(is_used)
    }

    proof next_stream(turn, width, stream, from, to)
  }

  for edit panel in panels { panel[kept] = zeros }
  (kept, faulty != 0)
}

// Returns the sum of each lane's magnitudes. None is negative, so even with infinities that's only
// a NaN if a value is.
inline fn pack_row(row: [F64], center: [Vector], at: Size, edit panels: [Panel]) -> Vector {
  require row.size >= lanes, center.size == row.size.ceil_div(lanes), panels.size == center.size
  require at <= block_rows
  claim holds(panels, at, row, center) and same_before(at, old panels, panels)
  claim (every k in 0..lanes { not result[k].is_nan() }) == rules.is_kind(:used, row, 1.0)
  claim if rules.is_kind(:faulty, row, 1.0) {
    any k in 0..lanes { result[k] > largest_value }
  }

  last = center.size - 1
  end = load(row, row.size - lanes)
  var magnitudes = vector.abs(end)
  panels[last][at] = minus(end, center[last])
  for panel in 0..last {
    invariant every done in 0..center.size {
      if done < panel or done == last { panel_holds(panels[done][at], row, center[done], done) }
    }

    invariant every k in 0..lanes { is_magnitude_of(magnitudes[k], row, k, panel) }

    values = load(row, panel * lanes)
    prove every k in 0..lanes {
      is_magnitude_of(magnitudes[k] + values[k].abs(), row, k, panel + 1)
    } by {
      next_panel(magnitudes[k], row, k, panel)
    }

    magnitudes = plus_magnitudes(magnitudes, values)
    panels[panel][at] = minus(values, center[panel])
  }

  proof kind_of_row(magnitudes, row, last)
  magnitudes
}

// Moves the sparse columns to their panels, and records the rows where each isn't zero.
simd fn index_sparse(swaps: [(Size, Size)], edit block: Block) {
  proved require every pair in swaps { pair.0 / lanes < pair.1 / lanes < block.panels.size }
  claim block.rows == old block.rows and block.panels.size == old block.panels.size

  rows = block.rows
  for (early, late) in swaps {
    block.panels.edit_two(early / lanes, late / lanes, (edit from, edit to) => {
      for row in 0..rows {
        swap(edit from[row][early % lanes], edit to[row][late % lanes])
      }
    })
  }

  for at, panel in block.panels.last_items(block.sparse.size) {
    unit = block.sparse[at].unit
    var units = [u64(0); lanes], nonzero = [u64(0); lanes]
    for row in 0..rows {
      (bit, deviations) = (u64(1) << row, panel[row])
      for k in 0..lanes {
        units[k] |= if deviations[k] == unit[k] { bit } else { 0 }
      }

      for k in 0..lanes {
        nonzero[k] |= if deviations[k] != 0.0 { bit } else { 0 }
      }
    }

    for k in 0..lanes {
      (units[k], nonzero[k]) = if unit[k] == 0.0 {
        (0, 0)
      } else {
        (units[k], nonzero[k] & ~units[k])
      }
    }

    block.sparse[at] = NonzeroRows { unit, units, others: nonzero }
  }
}

// Fills in the weighted panels, and returns the block's total weight.
simd fn weigh(weights: RowWeights, edit block: Block) -> F64 {
  proved require block.weighted.size == block.panels.size
  claim block.rows == old block.rows and block.panels.size == old block.panels.size

  rows = block.rows
  for number, edit panel in block.weighted {
    deviations = block.panels[number]
    for row in 0..rows { panel[row] = times([weights[row]; lanes], deviations[row]) }
    panel[rows] = zeros
  }

  vector.total(weights[..rows])
}

simd fn note_varying(block: Block, edit varies: [u8]) {
  proved require varies.size == block.panels.size

  for number, edit bits in varies {
    if bits == 0xff { continue }
    for deviations in block.panels[number][..block.rows] {
      bits |= lanes_where(deviations, x => x != 0.0)
    }
  }
}

// A tiny deviation shows that its column varies, but is slow to multiply.
simd fn clear_tiny(center: [Vector], varies: [u8], edit block: Block) {
  proved require center.size == block.panels.size and varies.size == block.panels.size
  claim block.rows == old block.rows and block.panels.size == old block.panels.size

  rows = block.rows
  for number, edit panel in block.panels {
    if varies[number] & lanes_where(center[number], value => tiny.may_be_near(value)) == 0 {
      continue
    }

    for edit deviations in panel[..rows] { deviations = vector.without_tiny(deviations) }
  }
}
