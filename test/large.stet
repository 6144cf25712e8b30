// Runs large batches through built code, where they're really split among threads. Each is 24 MB,
// and an argument can ask for more of them than memory would hold.

import runfit { Summary }

const batch_rows = 1_000_000
const default_batches = 100

fn main() {
  batches = match Env.args() {
    [] => default_batches
    [count, ..] => count.to_int() else panic("the argument should be a number of batches")
  }

  // Each five rows are a gap and every pairing of two x's and two errors, so the exact fit is
  // known.
  var values = List<F64>()
  for _ in 0..batch_rows / 5 {
    for (x, error) in [(1e9, 0.5), (1e9, -0.5), (1e9 + 3.0, 0.5), (1e9 + 3.0, -0.5)] {
      values.extend([2.0 * x + error, x, 3.0 * x])
    }

    values.extend([1e100, F64.nan(), 0.0])
  }

  var summary = Summary.new(["y", "x", "triple"])
  for _ in 0..batches { summary.add(values) }
  check(summary, batches)

  // The two errors at each x weigh the same, so the exact fit is the same too.
  weights = [3.0, 3.0, 3000.0, 3000.0, -1.0].repeat(batch_rows / 5)
  var weighted = Summary.new(["y", "x", "triple"])
  for _ in 0..batches { weighted.add_weighted(values, weights) }
  check(weighted, batches)
  if weighted.total_weight() != 6006.0 * F64(weighted.skipped) { panic("wrong total weight") }

  // All the batches but one come back out, by a summary that was cut up another way.
  var half = Summary.new(["y", "x", "triple"]), withdrawn = copy half
  half.add_weighted(values[..values.size / 2], weights[..weights.size / 2])
  for _ in 0..2 * (batches - 1) { withdrawn.merge(half) }
  weighted.take_out(withdrawn)
  check(weighted, 1, F64(batches) * 1e-13)
}

fn check(summary: Summary, batches: Int, error_slack: F64 = 1e-13) {
  if summary.skipped != batches * batch_rows / 5 or summary.rows() != 4 * summary.skipped {
    panic("miscounted: {summary.rows()} used and {summary.skipped} skipped")
  }

  model = runfit.fit(summary, "y")
  slope = model.term("x") else panic("x wasn't chosen")
  if not slope.coefficient.is_near(2.0, slope.tolerance) { panic("wrong slope") }
  if "{model.left_out[0]}" != "triple repeats x" { panic("the repeat wasn't named") }
  if not model.validate(summary).rmse.is_near(0.5, error_slack) { panic("wrong error") }
}
