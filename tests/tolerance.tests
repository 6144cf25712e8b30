// Tolerances beside predictors that are nearly alike and far from zero.

import random
import runfit { Model, Options, fit }
import ./models { expect_plain_coefficients }
import ./samples { draw, names, of_signs, scale }
import ./summaries { Rows, summarize }

// b only just escapes repeating a, and c repeating both, or else they're well clear of it.
fn close_rows(seed: Int) -> List<List<F64>> {
  var rng = random.new(seed)
  gap = scale(edit rng, -4.6, -3.0)
  own = max(2.5e-6 / gap, 0.013) * scale(edit rng, 0.0, 0.5)
  offsets = [scale(edit rng, -1.0, 6.0), scale(edit rng, -3.0, 3.0)]
  effects = [
    rng.normal(),
    rng.normal() * F64(rng.below(2)),
    rng.normal(),
    scale(edit rng, -6.0, 0.0),
  ]
  draw(seed, 200, z => {
    c = z[2] + own * z[3]
    y = effects[0] * z[1] + effects[1] * z[2] + effects[2] * c + effects[3] * z[0]
    [y, offsets[0] + z[1], offsets[0] + z[1] + gap * z[2], offsets[1] + c]
  })
}

fn fit_first(count: Size, rows: [List<F64>], batch_rows: Size) -> Model {
  fit(summarize(rows, batch_rows), "y", Options { required: names[1..=count], max_added: 0 })
}

test "every coefficient is within its tolerance when predictors only just escape being repeats" (
  seed: Int,
  batch_rows: u8,
) {
  rows = close_rows(seed)
  for count in 2..=3 {
    model = fit_first(count, rows, 1 + Int(batch_rows))
    expect_plain_coefficients(model, Rows(rows))
  }
}

// Errors that cancel in the intercept's standard error should cancel in its tolerance too.
test "in standard errors, the intercept's tolerance is no wider than about the predictors'" (
  seed: Int,
) {
  for count in 2..=3 {
    model = fit_first(count, close_rows(seed), 1000)
    widths = model.terms.map(term => term.tolerance / term.standard_error)
    expect model.intercept.tolerance / model.intercept.standard_error <= 2.0 * widths.sum()
  }
}

// y is c and an error that no column explains, so the intercept is 0. a and b have large weights
// until c enters. Errors in the sums cancel here, so what's left is the fit's own rounding.
test "the intercept is within its tolerance when large weights come and go" {
  (gap, own) = (2.0.powi(-14), F64(each(40..140)) / 1024.0)
  rows = of_signs((u, v, w) => {
    c = v + own * w
    [c + u * v, 1e6 + u, 1e6 + u + gap * v, c]
  })

  model = fit_first(3, rows, each(1, 8))
  expect model.terms.size == 3
    and model.intercept.coefficient.is_near(0.0, model.intercept.tolerance)
}
