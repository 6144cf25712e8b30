// Why the wide kernel's parts, streams and panels count each row once.

part of wide

// Whether this agrees with `count` rows of that kind.
spec fn Part.has(self, kind: Kind, count: Int) -> Bool {
  if kind == :used { @rows == count } else { @may_be_faulty or count == 0 }
}

proof fn even_parts(rows: Int, count: Int, number: Int) {
  require 0 <= number < count, 0 <= rows <= count * max_part_rows
  claim 0 <= rows * number / count <= rows * (number + 1) / count <= rows
  claim rows * (number + 1) / count - rows * number / count <= max_part_rows
}

// How many rows of this kind the turn takes from the first `count` streams.
spec fn Turn.seen(self, width: Int, kind: Kind, count: Int) -> Int {
  order = Streams { values: @values, weights: @weights, width, count: streams, rows: @stream_rows }
  order.seen(kind, count, @done + @count) - order.seen(kind, count, @done)
}

proof fn next_stream(turn: Turn, width: Int, stream: Int, from: Int, to: Int) {
  require width > 0, stream >= 0, turn.rows == turn.values.size / width
  require from == stream * turn.stream_rows + turn.done
  require to == max(from, min(from + turn.count, turn.rows))
  claim every kind: Kind {
    turn.seen(width, kind, stream + 1)
      == turn.seen(width, kind, stream)
        + count_between(kind, turn.values, turn.weights, width, from, to)
  } by {
    if to < from + turn.count {
      rules.none_past_the_end(kind, turn.values, turn.weights, width, to)
    }
  }
}

// Whether this is the part of a row's deviations that belongs in this panel.
spec fn panel_holds(deviations: Vector, row: [F64], center: Vector, panel: Int) -> Bool {
  start = min(panel * lanes, row.size - lanes)
  start >= 0 and every k in 0..lanes { identical(deviations[k], row[start + k] - center[k]) }
}

spec fn holds(panels: [Panel], at: Int, row: [F64], center: [Vector]) -> Bool {
  0 <= at <= block_rows
    and panels.size == center.size
    and every panel in 0..center.size { panel_holds(panels[panel][at], row, center[panel], panel) }
}

spec fn same_before(at: Int, before: [Panel], after: [Panel]) -> Bool {
  at <= block_rows and before.size == after.size and every panel in 0..after.size {
    every row in 0..at { identical(after[panel][row], before[panel][row]) }
  }
}

// If the row at this offset in the stream's share is used, it's in the block, right after the
// used rows that were read before it.
spec fn Turn.has_row(
  self,
  width: Int,
  center: [Vector],
  panels: [Panel],
  kept: Int,
  stream: Int,
  offset: Int,
) -> Bool {
  from = stream * @stream_rows + @done
  place = @seen(width, :used, stream)
    + count_between(:used, @values, @weights, width, from, from + offset)
  not rules.row_is(:used, @values, @weights, width, from + offset)
    or (place < kept
      and holds(
        panels,
        place,
        @values[(from + offset) * width..(from + offset) * width + width],
        center,
      ))
}

// Whether that's so of all the rows before this offset in this stream.
spec fn Turn.is_packed(
  self,
  width: Int,
  center: [Vector],
  panels: [Panel],
  kept: Int,
  stream: Int,
  offset: Int,
) -> Bool {
  every earlier in 0..stream + 1 {
    every at in 0..@count {
      if earlier < stream or at < offset { @has_row(width, center, panels, kept, earlier, at) }
    }
  }
}

proof fn stays_packed(
  turn: Turn,
  width: Int,
  center: [Vector],
  before: [Panel],
  after: [Panel],
  kept: Int,
  stream: Int,
  offset: Int,
) {
  require turn.is_packed(width, center, before, kept, stream, offset),
    same_before(kept, before, after)
  claim turn.is_packed(width, center, after, kept, stream, offset)
}

// What's known of the sum of the magnitudes in one lane of the last panel and the first `done`.
spec fn is_magnitude_of(total: F64, row: [F64], lane: Int, done: Int) -> Bool {
  0 <= lane < lanes <= row.size
    and 0 <= done * lanes <= row.size
    and not (total < row[row.size - lanes + lane].abs())
    and not (total < 0.0)
    and total.is_nan()
      == (row[row.size - lanes + lane].is_nan()
        or any panel in 0..done { row[panel * lanes + lane].is_nan() })
    and every panel in 0..done { not (total < row[panel * lanes + lane].abs()) }
}

proof fn next_panel(total: F64, row: [F64], lane: Int, done: Int) {
  require is_magnitude_of(total, row, lane, done), (done + 1) * lanes <= row.size
  claim is_magnitude_of(total + row[done * lanes + lane].abs(), row, lane, done + 1)
}

proof fn kind_of_row(magnitudes: Vector, row: [F64], last: Int) {
  require (last + 1) * lanes >= row.size
  require every k in 0..lanes { is_magnitude_of(magnitudes[k], row, k, last) }
  claim (every k in 0..lanes { not magnitudes[k].is_nan() }) == rules.is_kind(:used, row, 1.0)
  claim if rules.is_kind(:faulty, row, 1.0) {
    any k in 0..lanes { magnitudes[k] > largest_value }
  }
}
