import math
import random
import ./tests/plain

fn summary_of(values: [F64]) -> Summary {
  var summary = Summary.new(["x", "y"])
  summary.add(values)
  summary
}

test "a row with a missing value is counted, and is in none of the sums" {
  summary = summary_of([1.0, 2.0, 500.0, F64.nan(), 3.0, 6.0, F64.nan(), F64.infinity()])
  expect summary.rows() == 2 and summary.skipped == 2
  expect summary.mean("x") == 2.0 and summary.mean("y") == 4.0
  expect summary.cross_product("x", "y") == 4.0
  expect summary.moments == summary_of([1.0, 2.0, 3.0, 6.0]).moments
}

test "there's no mean of no rows, and nothing for an unknown column" {
  expect summary_of([F64.nan(), 1.0]).mean("y") is none
  expect summary_of([1.0, 1.0]).mean("z") is none
  expect summary_of([1.0, 1.0]).cross_product("x", "z") is none
}

test "columns need names of their own" {
  expect Summary.new([]) fails :no_columns
  expect Summary.new(["x", "y", "x"]) fails :duplicate_column("x")
}

test "what's refused changes nothing" {
  var summary = summary_of([1.0, 2.0])
  expect summary.add([1.0, 2.0, 3.0]) fails :partial_row
  expect summary.add([1.0, 2.0, 3.0, F64.infinity()]) fails :too_large(Cell { row: 1, column: "y" })
  expect summary.add_weighted([1.0, 2.0, 3.0], [1.0]) fails :partial_row
  expect summary.add_weighted([], [1.0]) fails :wrong_number_of_weights
  expect summary.add_weighted([1.0, 1e141], [1e-9]) fails :too_large(Cell { row: 0, column: "y" })
  expect summary.merge(Summary.new(["y", "x"])) fails :different_columns
  expect summary == summary_of([1.0, 2.0])
}

test "counts stay exact past 2^53, up to the last Int" {
  one = summary_of([1e140, -1e140])
  var summary = summary_of([-1e140, 1e140])
  for _ in 0..62 {
    summary.merge(copy summary)
    summary.merge(one)
  }

  expect summary.rows() == Int.max_value()
  expect summary.cross_product("x", "y") is some(sum) and sum.is_finite()
  expect summary.merge(one) fails :too_many_rows
  expect summary.add([F64.nan(), 1.0]) fails :too_many_rows

  summary.take_out(one)
  expect summary.rows() == Int.max_value() - 1
  expect summary.cross_product("x", "y") is some(sum) and sum.is_finite()
}

test "the most rows of the largest values and weights don't overflow" {
  var pair = summary_of([])
  pair.add_weighted([1e140, -1e140, -1e140, 1e140], [1e9, 1e9])
  var summary = copy pair
  for _ in 0..61 {
    summary.merge(copy summary)
    summary.merge(pair)
  }

  expect summary.rows() == Int.max_value() - 1
  expect summary.total_weight() == 1e9 * 2.0.powi(63)
  expect summary.cross_product("x", "y") is some(sum) and sum.is_finite()
  expect summary.add_weighted([1.0, 2.0, 3.0, 4.0], [0.0, 0.0]) fails :too_many_rows
}

fn weighing(weights: [F64]) -> Summary {
  var summary = summary_of([])
  for weight in weights { summary.add_weighted([1.0, 2.0], [weight]) }
  summary
}

test "what rounding leaves of no weight is none, but the lightest row's is some" {
  var summary = weighing([0.1, 0.2])
  expect summary.take_out(weighing([0.3])) fails :no_weight_left

  summary = weighing([1e9, 1e-9])
  summary.take_out(weighing([1e9]))
  expect summary.rows() == 1 and summary.total_weight() == 1e-9
}

type Place = left | middle | right
type Step = add(Place, List<(i8?, i8?)>) | move(Place, Place)

fn cell(value: i8?, offset: F64) -> F64 { value.map(n => offset + F64(n) / 10.0) else F64.nan() }

test "any mix of batches and merges agrees with lists of the rows" (steps: List<Step>) {
  var summaries = List.filled(3, summary_of([])), lists = List.filled(3, List<List<F64>>())
  for step in steps {
    match step {
      :add(to, pairs) => {
        var rows = List<List<F64>>()
        for (x, y) in pairs { rows.push([cell(x, 1e12), cell(y, 0.0)]) }
        summaries[Int(to)].add(rows.flatten())
        lists[Int(to)].append(rows)
      }
      :move(from, to) => {
        summary = replace(edit summaries[Int(from)], summary_of([]))
        summaries[Int(to)].merge(summary)
        rows = replace(edit lists[Int(from)], [])
        lists[Int(to)].append(rows)
      }
    }
  }

  for at, summary in summaries {
    kept = plain.complete(lists[at])
    expect summary.rows() == kept.size and summary.skipped == lists[at].size - kept.size

    xs = plain.centered(plain.column(kept, 0))
    ys = plain.centered(plain.column(kept, 1))
    expect summary.cross_product("x", "y") is some(sum)
      and sum.is_near(math.exact_dot(xs, ys), 1e-14 * plain.length(xs) * plain.length(ys))
  }
}

test "a take-out leaves no squares below zero, and a lone row no products" (seed: Int) {
  var rng = random.new(seed)
  withdrawn = List.filled_by(20, at => F64(at) + F64(seed % 1000) / 7.0)
  for count in 1..=2 {
    kept = copy [0.1, rng.normal(), 0.1, rng.normal()][..2 * count]
    var summary = summary_of(kept + withdrawn)
    summary.take_out(summary_of(withdrawn))
    expect summary.cross_product("x", "x") is some(squares) and 0.0 <= squares < 1e-9
    expect summary.rows() > 1 or summary.cross_product("x", "y") == 0.0
  }
}

type Row { x: i8?, y: i8?, weight: u8 }

// A take-out is of every row, or every second or third, whichever batches they came in.
type Change = add(List<Row>) | merge(List<Row>) | take_out(Place) | take_out_remainder(Place)

fn Row.values(self) -> List<F64> { [cell(@x, 1e12), cell(@y, 0.0)] }

fn Summary.add_all(edit self, rows: [Row]) {
  values = rows.flat_map(row => row.values())
  if rows.all(row => row.weight == 1) {
    @add(values)
  } else {
    @add_weighted(values, rows.map(row => F64(row.weight)))
  }
}

fn summary_of_rows(rows: [Row]) -> Summary {
  var summary = summary_of([])
  summary.add_all(rows)
  summary
}

fn remove_every(edit rows: List<Row>, stride: Place) -> List<Row> {
  var removed = List<Row>()
  for at in reverse 0..rows.size {
    if at % (Int(stride) + 1) == 0 { removed.push(rows.remove(at)) }
  }

  removed
}

test "any mix of batches, merges and take-outs agrees with a list of the rows" (
  changes: List<Change>,
) {
  var summary = summary_of([]), rows = List<Row>()
  for change in changes {
    match change {
      :add(added) => {
        summary.add_all(added)
        rows.extend(added)
      }
      :merge(added) => {
        summary.merge(summary_of_rows(added))
        rows.extend(added)
      }
      :take_out(stride) => summary.take_out(summary_of_rows(remove_every(edit rows, stride)))
      // What's taken out is itself what a take-out left.
      :take_out_remainder(stride) => {
        var leaving = summary_of_rows(rows)
        _ = remove_every(edit rows, stride)
        leaving.take_out(summary_of_rows(rows))
        summary.take_out(leaving)
      }
    }

    (kept, weights) = plain.used(rows.map(row => row.values()), rows.map(row => F64(row.weight)))
    expect summary.rows() == kept.size and summary.skipped == rows.size - kept.size
    expect summary.total_weight() == weights.sum()
    if kept.is_empty() {
      expect summary.moments == summary_of([]).moments
      continue
    }

    // The package's own worn lengths are the bound, as it's they that its tolerances rely on.
    (x_length, y_length) = (summary.moments.worn_length(0), summary.moments.worn_length(1))
    (xs, ys) = (plain.column(kept, 0), plain.column(kept, 1))
    product = math.exact_dot(plain.deviations(xs, weights), plain.deviations(ys, weights))
    expect summary.cross_product("x", "y") is some(sum)
      and sum.is_near(product, 1e-14 * x_length * y_length)

    size = 13.0 + y_length * (summary.moments.weight_wear() / weights.sum()).sqrt()
    expect summary.mean("y") is some(mean) and mean.is_near(plain.mean(ys, weights), 1e-14 * size)
  }
}
