// Each coefficient is within its tolerance where that's hardest, and the tolerance is no wider than
// README.md says.

import random
import runfit { Model, Options, fit }
import ./models { expect_plain_coefficients, fit_all }
import ./samples { draw, names, of_signs, scale }
import ./summaries { Rows, summarize }
import ./trips { fit_fare }

// b only just escapes repeating a, and c repeating both, or else they're well clear of it.
fn close_rows(seed: Int) -> List<List<F64>> {
  var rng = random.new(seed)
  gap = scale(edit rng, -4.6, -3.0)
  own = max(2.5e-6 / gap, 0.013) * scale(edit rng, 0.0, 0.5)
  offsets = [scale(edit rng, -1.0, 6.0), scale(edit rng, -3.0, 3.0)]
  effects = [
    rng.normal(),
    rng.normal() * F64(rng.below(2)),
    rng.normal(),
    scale(edit rng, -6.0, 0.0),
  ]
  draw(seed, 200, z => {
    c = z[2] + own * z[3]
    y = effects[0] * z[1] + effects[1] * z[2] + effects[2] * c + effects[3] * z[0]
    [y, offsets[0] + z[1], offsets[0] + z[1] + gap * z[2], offsets[1] + c]
  })
}

fn fit_first(count: Size, rows: [List<F64>], batch_rows: Size) -> Model {
  fit(summarize(rows, batch_rows), "y", Options { required: names[1..=count], max_added: 0 })
}

test "every coefficient is within its tolerance when predictors only just escape being repeats" (
  seed: Int,
  batch_rows: u8,
) {
  rows = close_rows(seed)
  for count in 2..=3 {
    model = fit_first(count, rows, 1 + Int(batch_rows))
    expect_plain_coefficients(model, Rows(rows))
  }
}

// Errors that cancel in the intercept's standard error should cancel in its tolerance too.
test "in standard errors, the intercept's tolerance is no wider than about the predictors'" (
  seed: Int,
) {
  for count in 2..=3 {
    model = fit_first(count, close_rows(seed), 1000)
    widths = model.terms.map(term => term.tolerance / term.standard_error)
    expect model.intercept.tolerance / model.intercept.standard_error <= 2.0 * widths.sum()
  }
}

// y is c and an error that no column explains, so the intercept is 0. a and b have large
// coefficients until c enters. Errors in the sums cancel here, so what's left is the fit's own
// rounding.
test "the intercept is within its tolerance when large coefficients come and go" {
  (gap, own) = (2.0.powi(-14), F64(each(40..140)) / 1024.0)
  rows = of_signs((u, v, w) => {
    c = v + own * w
    [c + u * v, 1e6 + u, 1e6 + u + gap * v, c]
  })

  model = fit_first(3, rows, each(1, 8))
  expect model.terms.size == 3
    and model.intercept.coefficient.is_near(0.0, model.intercept.tolerance)
}

test "the intercept's tolerance shows that the times' errors cancel" {
  intercept = fit_fare(["start", "end"]).intercept
  expect intercept.coefficient.is_near(2.79780731, intercept.tolerance)
  expect intercept.tolerance < 0.1
}

// So that a wider tolerance can't be what makes the other tests pass.
test "a term's tolerance is the one that the README states" {
  // a and b have the same spread and a correlation of 0.6, and y is 2 a - b.
  rows: List<List<F64>> = [[0.0, 1.0, 2.0], [3.0, 2.0, 1.0], [2.0, 3.0, 4.0], [5.0, 4.0, 3.0]]
  spread_ratio = (13.0 / 5.0).sqrt()
  stated = 1e-13 * (1.0 + 3.0 / spread_ratio) * (1.6 / 0.64) * spread_ratio

  model = fit(summarize(rows), "y", Options { required: ["a", "b"] })
  expect model.terms.size == 2
  for term in model.terms { expect term.tolerance.is_near(stated, 1e-9 * stated) }

  // Every mean is 2.5. The entries in a row of R⁻¹ add up to 1 / 1.6, and its diagonal is 1.25².
  (sd, target_sd) = (1.25.sqrt(), 3.25.sqrt())
  m = 2.5 / sd
  from_predictors = 1e-13 * 2.0 * m / 1.6 + 2.0 * F64.epsilon() * 2.0 * 1.25 * m
  of_intercept = (1.0 + 3.0 / spread_ratio) * target_sd * from_predictors
    + 1e-13 * (2.5 + target_sd + 3.0 * (2.5 + sd))
  expect model.intercept.tolerance.is_near(of_intercept, 1e-9 * of_intercept)
}

test "predictors that are nearly alike stay within their tolerance" (seed: Int) {
  for gap in [1e-2, 1e-3, 1e-4] {
    rows = draw(seed, 300, z => [z[0] + z[1] + z[3], z[0], z[0] + gap * z[1], z[0] + gap * z[2]])
    model = fit_all(summarize(rows))
    expect model.terms.size == 3
    expect_plain_coefficients(model, Rows(rows))
  }
}

test "a trillion rows lose no more digits than a hundred" {
  rows = draw(1, 100, z => [z[0] + z[1] - z[2], 1e9 + z[1], z[1] + z[2]])
  var total = summarize(rows, 7), earlier = summarize(rows.reversed(), 13)
  while total.rows() < 1_000_000_000_000 {
    earlier.merge(total)
    swap(edit earlier, edit total)
  }

  model = fit(total, "y")
  expect model.terms.size == 2 and model.terms.all(term => term.tolerance < 1e-11)
  expect_plain_coefficients(model, Rows(rows))
}

// The rest of the block is then the same distance from its first row, so rounding errors add up.
test "a lone spike in a block's first row stays within the tolerance" {
  spike = F64(each(1..100)) / 97.0
  rows = List<List<F64>>.filled_by(256, at => [if at == 0 { spike } else { 0.0 }])
  expect_plain_coefficients(fit_all(summarize(rows)), Rows(rows))
}

// The other way round is more usual, but nothing tells a caller which summary should be edited.
test "merging the history into each new day's summary stays within the tolerance" {
  rows = draw(each(1..=3), 5, z => [z[0] + z[1], z[1]])
  day = summarize(rows)
  var history = copy day
  for _ in 0..50_000 {
    var today = copy day
    today.merge(history)
    history = today
  }

  expect_plain_coefficients(fit(history, "y", Options { required: ["a"] }), Rows(rows))
}
