// Distances that are too small to matter count as 0. Many processors take a hundred times as long
// to multiply a subnormal number, or to produce one.

must only panic explicitly

// This is 1e-110 of the least spread that can be measured, so no rounding limit has to allow for
// it. Yet its product with an everyday distance and any weight isn't subnormal.
const least_distance = 1e-250

pub inline fn is_tiny(distance: F64) -> Bool { distance.abs() < least_distance }

pub inline fn or_zero(distance: F64) -> F64 {
  if is_tiny(distance) { 0.0 } else { distance }
}

// Whether another value could be that near. Further from 0, even neighboring floats aren't.
pub inline fn may_be_near(center: F64) -> Bool { center.abs() < 1e20 * least_distance }
