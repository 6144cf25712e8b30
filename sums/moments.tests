fn point(x: F64, y: F64) -> Moments {
  Moments { ..Moments.new(2), rows: 1, means: [Precise { high: x }, Precise { high: y }] }
}

test "merged points give the sums worked out by hand, however far they are from zero" {
  offset = each(0.0, 1e15)
  var total = Moments.new(2)
  for (x, y) in [(1.0, 2.0), (2.0, 1.0), (4.0, 6.0), (5.0, 7.0)] {
    total.merge(point(offset + x, y))
  }

  expect total.rows == 4
  expect total.means.map(mean => mean.high) == [offset + 3.0, 4.0]
  expect total.product(0, 0).is_near(10.0, 1e-14)
  expect total.product(0, 1).is_near(15.0, 1e-14)
  expect total.product(1, 1).is_near(26.0, 1e-14)
}

test "a column varies even if its squares round to zero" {
  var total = point(1e-200, 0.1)
  total.merge(point(2e-200, 0.1))
  expect total.varies == [true, false]
  expect total.product(0, 0) == 0.0 and total.product(1, 1) == 0.0
}

test "rounding doesn't pile up over many merges" {
  var pair = point(0.1, 0.0), total = Moments.new(2)
  pair.merge(point(0.4, 0.0))
  for _ in 0..100_000 { total.merge(pair) }
  expect total.product(0, 0) == 100_000.0 * pair.product(0, 0)
}

test "rounding doesn't pile up when it's the larger set that's merged into the smaller" {
  var pair = point(0.1, 0.0), total = Moments.new(2)
  pair.merge(point(0.4, 0.0))
  for _ in 0..100_000 {
    var today = copy pair
    today.merge(total)
    total = today
  }

  expect total.product(0, 0) == 100_000.0 * pair.product(0, 0)
}

fn weighted_point(x: F64, y: F64, weight: F64) -> Moments {
  Moments { ..point(x, y), weight: Precise { high: weight } }
}

test "points with and without weights merge by weight, and still count as one row each" {
  var total = point(1.0, 0.0)
  for (x, y, weight) in [(3.0, 1.0, 2.0), (4.0, 2.0, 3.0), (8.0, 3.0, 2.0)] {
    total.merge(weighted_point(x, y, weight))
  }

  expect total.rows == 4 and total.total_weight() == 8.0
  expect total.means.map(mean => mean.high) == [4.375, 1.75]
  expect total.product(0, 0).is_near(41.875, 1e-15 * 41.875)
  expect total.product(0, 1).is_near(16.75, 1e-15 * 16.75)
  expect total.product(1, 1).is_near(7.5, 1e-15 * 7.5)
}

test "one heavy row's mean keeps its digits beside many light rows, in either direction" {
  var light = weighted_point(0.1, 0.0, 1e-9)
  light.merge(copy light)
  heavy = weighted_point(0.0, 0.0, 1e9)
  (first, second) = each((light, heavy), (heavy, light))
  var total = copy first
  total.merge(second)
  expect total.means[0].high.is_near(2e-19, 1e-34)
}

test "weights that are too light to change the total one at a time still add up" {
  var total = weighted_point(0.0, 0.0, 1e9)
  for _ in 0..1000 { total.merge(weighted_point(0.0, 0.0, 1e-9)) }
  expect total.total_weight() == 1e9 + 1e-6
}

// The rows are 1 and 3, and then 8 comes and goes. Its own squares around 2 are 36, and its gap's
// term is 24.
fn without_eight() -> Moments {
  var total = point(1.0, 5.0)
  for x in [3.0, 8.0] { total.merge(point(x, 5.0)) }
  total.take_out(point(8.0, 5.0))
  total
}

test "rows that were taken out count twice in a column's worn length, and not in its own" {
  total = without_eight()
  expect total.length(0).is_near(2.0.sqrt(), 1e-14) and total.weight_wear() == 2.0
  expect total.worn_length(0).is_near((2.0 + 2.0 * 60.0).sqrt(), 1e-14)
    and total.worn_length(1) == 0.0
}

test "they still count in whatever those sums are merged into or taken out of" {
  var pair = point(1.0, 5.0)
  pair.merge(point(3.0, 5.0))
  expect pair.worn_length(0) == pair.length(0) and pair.weight_wear() == 1.0

  var merged = copy pair
  merged.merge(without_eight())
  expect merged.worn_length(0).is_near((4.0 + 2.0 * 60.0).sqrt(), 1e-14)

  pair.merge(copy pair)
  pair.take_out(without_eight())
  expect pair.worn_length(0).is_near((2.0 + 2.0 * 62.0).sqrt(), 1e-14)
}

test "they're forgotten once no row remains" {
  var total = without_eight()
  total.take_out(without_eight())
  expect total == Moments.new(2)
}
