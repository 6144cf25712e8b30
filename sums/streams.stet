// For proofs about code that reads rows from several places in turn.

import ./rules { Kind, count_between, count_first }

// Some rows, cut into `count` equal streams of `rows` each. The last may run past the end.
pub spec data Streams { values: [F64], weights: [F64], width: Int, count: Int, rows: Int }

// How many rows of this kind are among the first `done` of each of the first `streams`.
pub spec fn Streams.seen(self, kind: Kind, streams: Int, done: Int) -> Int {
  decreases streams

  if streams <= 0 { return 0 }
  start = (streams - 1) * @rows
  @seen(kind, streams - 1, done)
    + count_between(kind, @values, @weights, @width, start, start + done)
}

// The same partway through a turn, when the first `ahead` streams have gone from `done` to `next`.
pub spec fn Streams.seen_in_turn(self, kind: Kind, ahead: Int, done: Int, next: Int) -> Int {
  @seen(kind, @count, done) - @seen(kind, ahead, done) + @seen(kind, ahead, next)
}

// The streams have no gap and no overlap.
pub proof fn cover_the_rows(streams: Streams) {
  require streams.width > 0, streams.count >= 0
  require streams.count * streams.rows >= streams.values.size / streams.width
  claim every kind: Kind {
    streams.seen(kind, streams.count, 0) == 0
      and streams.seen(kind, streams.count, streams.rows)
        == rules.count(kind, streams.values, streams.weights, streams.width)
  } by {
    follow_each_other(streams, kind, streams.count)
  }
}

proof fn follow_each_other(streams: Streams, kind: Kind, first: Int) {
  require first >= 0
  claim streams.seen(kind, first, 0) == 0
  claim streams.seen(kind, first, streams.rows)
    == count_first(kind, streams.values, streams.weights, streams.width, first * streams.rows)
}
