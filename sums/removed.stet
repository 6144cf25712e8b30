// What's known of the rows that have been taken out of some sums. Their rounding errors stay
// behind, and can be large beside the rows that remain.

import ./precise { Precise }

pub data Removed {
  weight: F64,
  means: List<Precise>,
  // The root of each column's centered squares, which unlike them can't overflow as they add up.
  lengths: List<F64>,
}

pub fn Removed.has_width(self, width: Size) -> Bool {
  @means.size == width and @lengths.size == width
}

// The root of the weighted squares of a column's distances from `center`.
pub fn Removed.length_around(self, column: Int, center: Precise) -> F64 {
  @lengths[column].hypot(@weight.sqrt() * @means[column].minus(center))
}

pub fn Removed.merge(edit self, other: Removed) {
  share = other.weight / (@weight + other.weight)
  root_factor = (@weight * share).sqrt()
  for column, edit length in @lengths {
    gap = other.means[column].minus(@means[column])
    length = length.hypot(other.lengths[column]).hypot(root_factor * gap)
    @means[column] = @means[column].plus(gap * share)
  }

  @weight += other.weight
}

test "merged rows have the length around any center that's worked out by hand" {
  // The rows are 0 and 2, and then 7 with weight 4.
  var removed = Removed { weight: 2.0, means: [Precise { high: 1.0 }], lengths: [2.0.sqrt()] }
  removed.merge(Removed { weight: 4.0, means: [Precise { high: 7.0 }], lengths: [0.0] })
  expect removed.weight == 6.0
  expect removed.length_around(0, Precise { high: 3.0 }).is_near(74.0.sqrt(), 1e-14)
}
