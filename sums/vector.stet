// Eight floats side by side, which a `simd fn` keeps in one or two registers.

must only panic explicitly

import ./tiny

pub const lanes = 8

pub type Vector = [F64; lanes]

pub const zeros: Vector = [0.0; lanes]

pub inline fn load(values: [F64], at: Size) -> Vector {
  require at + lanes <= values.size
  claim every k in 0..lanes { identical(result[k], values[at + k]) }

  var vector = zeros
  for k in 0..lanes { vector[k] = values[at + k] }
  vector
}

pub inline fn plus(a: Vector, b: Vector) -> Vector {
  var sum = zeros
  for k in 0..lanes { sum[k] = a[k] + b[k] }
  sum
}

pub inline fn minus(a: Vector, b: Vector) -> Vector {
  claim every k in 0..lanes { identical(result[k], a[k] - b[k]) }

  var difference = zeros
  for k in 0..lanes { difference[k] = a[k] - b[k] }
  difference
}

pub inline fn times(a: Vector, b: Vector) -> Vector {
  var product = zeros
  for k in 0..lanes { product[k] = a[k] * b[k] }
  product
}

pub inline fn plus_products(sum: Vector, a: Vector, b: Vector) -> Vector {
  var total = zeros
  for k in 0..lanes { total[k] = a[k].mul_add(b[k], sum[k]) }
  total
}

pub inline fn plus_multiple(sum: Vector, factor: F64, a: Vector) -> Vector {
  var total = zeros
  for k in 0..lanes { total[k] = factor.mul_add(a[k], sum[k]) }
  total
}

pub inline fn abs(a: Vector) -> Vector {
  claim every k in 0..lanes { identical(result[k], a[k].abs()) }

  var sizes = zeros
  for k in 0..lanes { sizes[k] = a[k].abs() }
  sizes
}

pub inline fn without_tiny(a: Vector) -> Vector {
  var kept = zeros
  for k in 0..lanes { kept[k] = tiny.or_zero(a[k]) }
  kept
}

pub inline fn plus_magnitudes(sum: Vector, a: Vector) -> Vector {
  claim every k in 0..lanes { identical(result[k], sum[k] + a[k].abs()) }

  var total = zeros
  for k in 0..lanes { total[k] = sum[k] + a[k].abs() }
  total
}

pub inline fn add_lanes(a: Vector) -> F64 {
  ((a[0] + a[4]) + (a[2] + a[6])) + ((a[1] + a[5]) + (a[3] + a[7]))
}

// Each lane adds up every eighth value.
pub inline fn total(values: [F64]) -> F64 {
  var sums = zeros
  for at in 0..values.size / lanes { sums = plus(sums, load(values, at * lanes)) }
  var sum = add_lanes(sums)
  for value in values.last_items(values.size % lanes) { sum += value }
  sum
}

// Bit k is set if lane k passes the test.
pub inline fn lanes_where(a: Vector, passes: fn(F64) -> Bool) -> u8 {
  var found: u8 = 0
  for k in 0..lanes {
    found |= if passes(a[k]) { u8(1) << k } else { 0 }
  }

  found
}

pub inline fn lanes_above(a: Vector, limit: F64) -> u8 {
  claim (result != 0) == any k in 0..lanes { a[k] > limit }

  lanes_where(a, x => x > limit)
}

pub inline fn has_nan(a: Vector) -> Bool {
  claim result == any k in 0..lanes { a[k].is_nan() }

  lanes_where(a, x => x.is_nan()) != 0
}

pub inline fn count_nans(a: Vector) -> Size {
  claim result == nans_in_first(a, lanes)

  lanes_where(a, x => x.is_nan()).count_ones()
}

pub spec fn nans_in_first(a: Vector, count: Int) -> Int {
  require 0 <= count <= lanes
  decreases count

  if count == 0 { 0 } else { nans_in_first(a, count - 1) + Int(a[count - 1].is_nan()) }
}
