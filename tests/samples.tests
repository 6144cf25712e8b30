// Rows for the tests. The first column is always the target, y.

import random

pub const names: List<Text> = ["y", "a", "b", "c", "d", "e", "f", "g", "h", "i", "j"]

// Past j, a column is named for its position, as in x11.
pub fn column_names(width: Size) -> List<Text> {
  List.filled_by(width, at => if at < names.size { names[at] } else { "x{at}" })
}

pub fn position(name: Str) -> Int {
  names.find(name) else name.trim_prefix("x").to_int() else panic("no column is named {name}")
}

// Makes each row from a dozen independent normal numbers.
pub fn draw(seed: Int, count: Size, make: fn([F64]) -> List<F64>) -> List<List<F64>> {
  var rng = random.new(seed), rows = List<List<F64>>(), normals = [0.0; 12]
  for _ in 0..count {
    for edit normal in normals { normal = rng.normal() }
    rows.push(make(normals))
  }

  rows
}

// Every choice of three signs, so that the three are uncorrelated and each has a spread of 1.
pub fn of_signs(make: fn(F64, F64, F64) -> List<F64>) -> List<List<F64>> {
  signs = [1.0, -1.0]
  List.filled_by(8, at => make(signs[at % 2], signs[at / 2 % 2], signs[at / 4]))
}

// Columns of signs that are uncorrelated over rows 0 to 1,023, and each have a spread of 1.
pub fn sign(row: Int, column: Int) -> F64 {
  if u64(row & column).count_ones() % 2 == 1 { -1.0 } else { 1.0 }
}

// A number from 10^low to 10^high.
pub fn scale(edit rng: random.Rng, low: F64, high: F64) -> F64 {
  10.0.pow(low + (high - low) * rng.float())
}
