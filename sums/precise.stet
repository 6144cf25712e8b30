// Numbers with twice the digits of an F64, so that rounding doesn't pile up over many merges.

// Stands for high + low. `high` is the nearest F64, and `low` is what rounding to it left over.
pub data Precise { high: F64 = 0.0, low: F64 = 0.0 }

// Adds two floats with no error (Knuth's two-sum).
pub inline fn Precise.sum(a: F64, b: F64) -> Precise {
  high = a + b
  from_b = high - a
  Precise { high, low: (a - (high - from_b)) + (b - from_b) }
}

pub inline fn Precise.plus(self, amount: F64) -> Precise {
  sum = Precise.sum(@high, amount)
  Precise.sum(sum.high, sum.low + @low)
}

// Both numbers keep all their digits, so only `amount` is rounded as an F64 would be.
pub inline fn Precise.plus_both(self, other: Precise, amount: F64) -> Precise {
  sum = Precise.sum(@high, other.high)
  Precise.sum(sum.high, (sum.low + (@low + other.low)) + amount)
}

pub inline fn Precise.plus_precise(self, other: Precise) -> Precise { @plus_both(other, 0.0) }

pub inline fn Precise.negated(self) -> Precise { Precise { high: -@high, low: -@low } }

// The difference keeps all its digits even when the two numbers are large and close.
pub inline fn Precise.minus(self, other: Precise) -> F64 {
  (@high - other.high) + (@low - other.low)
}

expect Precise.sum(1e20, 1.0).plus(2.0).minus(Precise { high: 1e20 }) == 3.0
