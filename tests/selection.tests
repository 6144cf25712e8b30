import math
import random
import runfit { LeftOut, Model, Options, Summary, fit }
import ./models { chosen, predictors, reasons }
import ./plain
import ./samples { draw, scale }
import ./summaries { Rows, summarize }

// c matters most and then a, while b is noise.
fn sample() -> Summary {
  summarize(draw(1, 500, z => [z[0] + z[1] - 3.0 * z[3], z[1], z[2], z[3]]))
}

test "useful predictors enter, the strongest first" {
  model = fit(sample(), "y")
  expect chosen(model) == "c a" and reasons(model) == "b explains too little"
}

test "any column can be the target" { expect chosen(fit(sample(), "c")) == "y a" }

test "the choices are those of plain forward selection" (seed: Int, size: u8) {
  var rng = random.new(seed), effects = [0.0; 5]
  for edit effect in effects { effect = 0.3 * rng.normal() }
  rows = draw(seed, 12 + Int(size), z => {
    var row: List<F64> = [z[10]]
    for at, effect in effects {
      row.push(z[at] + z[11])
      row[0] += effect * row[at + 1]
    }

    row
  })

  model = fit(summarize(rows, 50), "y")
  expect predictors(model) == plain.select(rows, 0)

  accounted_for = model.terms.map(term => term.name) + model.left_out.map(column => column.name)
  expect accounted_for.sorted() == ["a", "b", "c", "d", "e"]
}

test "a small effect is found beside a large one" {
  // y is when a trip ended and a when it began, in seconds over a year. b adds three seconds.
  rows = draw(1, 500, z => [1e7 * z[1] + 3.0 * z[2] + z[0], 1e7 * z[1], z[2]])
  expect chosen(fit(summarize(rows), "y")) == "a b"
}

test "a small effect is found beside two predictors that are nearly alike" {
  // y is a fare, a and b are when the trip began and ended, and c is a toll.
  rows = draw(1, 2000, z => {
    (start, seconds, toll) = (1.8e9 + 1e7 * z[1], 900.0 + 500.0 * z[2], 0.1 * z[3])
    [0.02 * seconds + toll + 0.1 * z[0], start, start + seconds, toll]
  })

  expect chosen(fit(summarize(rows), "y", Options { required: ["a", "b"] })) == "a b c"
}

test "a candidate enters just when its own term would clear the bar, at any scale" (seed: Int) {
  var rng = random.new(seed)
  (gap, effect, noise) =
    (scale(edit rng, 0.0, -4.0), scale(edit rng, 0.0, -8.0), scale(edit rng, 0.0, -8.0))
  summary = summarize(draw(seed, 200, z => {
    [z[1] + z[2] + effect * z[3] + noise * z[0], z[1], z[1] + gap * z[2], z[3]]
  }))

  model = fit(summary, "y", Options { required: ["a", "b", "c"] })
  term = model.terms[2]
  t = term.coefficient.abs() / term.standard_error * bound_over_estimate(model, summary)
  for (min_t, expected) in [(0.99 * t, "a b c"), (1.01 * t, "a b")] {
    // Rounding may be all there is to a coefficient that's so near zero.
    if expected == "a b c" and term.coefficient.abs() <= term.tolerance { continue }
    expect chosen(fit(summary, "y", Options { required: ["a", "b"], min_t })) == expected
  }
}

// A marked error's squares have all that rounding could hide added to them. The search goes by the
// larger of the two alone.
fn bound_over_estimate(model: Model, summary: Summary) -> F64 {
  if not model.error_is_bound { return 1.0 }
  parts = length(summary, "y")
    + math.sum_of(model.terms, term => term.coefficient.abs() * length(summary, term.name))
  hidden = 1e-13 * parts.powi(2)
  bound = model.residual_error.powi(2) * F64(model.rows - model.terms.size - 1)
  (bound / max(bound - hidden, hidden)).sqrt()
}

fn length(summary: Summary, name: Str) -> F64 {
  (summary.cross_product(name, name) else panic("no column is named {name}")).sqrt()
}

// a and the error are each 1 or -1, in every pairing, so the slope's t is slope * √(rows - 2).
test "the default bar is the one that the README states, up to a trillion rows" {
  (doublings, ratio) = (each(0, 3, 4, 18, 38), each(0.999, 1.001))
  count = F64(4 << doublings)
  slope = ratio * max(2.0, count.ln().sqrt()) / (count - 2.0).sqrt()
  var summary =
    summarize([[slope + 1.0, 1.0], [slope - 1.0, 1.0], [1.0 - slope, -1.0], [-1.0 - slope, -1.0]])

  for _ in 0..doublings { summary.merge(copy summary) }
  expect chosen(fit(summary, "y")) == if ratio > 1.0 { "a" } else { "" }
}

test "the first of several copies is kept, however the rows are batched" (
  seed: Int,
  batch_rows: u8,
) {
  rows = draw(seed, 300, z => [z[0] + 2.0 * z[1], z[1], 1.8 * z[1] + 32.0, -z[1], F64(F32(z[1]))])
  model = fit(summarize(rows, 1 + Int(batch_rows)), "y")
  expect chosen(model) == "a" and reasons(model) == "b repeats a; c repeats a; d repeats a"
}

test "a total and its parts never all enter" (seed: Int) {
  rows = draw(seed, 300, z => [0.1 * z[0] + 2.0 * z[1] + 3.0 * z[2], z[1], z[2], z[1] + z[2]])
  model = fit(summarize(rows), "y", Options { min_t: 0.0 })
  expect chosen(model) == "c a" and reasons(model) == "b repeats a, c"
}

test "a column that's only similar doesn't win a tie" {
  rows = draw(1, 300, z => [z[0], z[0] + 1e-3 * z[1], z[0]])
  expect chosen(fit(summarize(rows), "y")) == "b"
}

test "a repeat of a column that wasn't chosen is still named" {
  model = fit(summarize(draw(1, 500, z => [z[0] + z[1], z[1], z[2], 2.0 * z[2], 5.0])), "y")
  expect reasons(model) == "b explains too little; c repeats b; d is constant"
}

test "nothing is added to a perfect fit, or for a constant target" (seed: Int) {
  summary = summarize(draw(seed, 100, z => [0.3 * z[0] + 7.0, z[1], z[0], z[2], 4.0]))
  expect chosen(fit(summary, "y", Options { min_t: 0.0 })) == "b"
  expect chosen(fit(summary, "d", Options { min_t: 0.0 })) == ""
}

test "with more columns than rows, one degree of freedom is kept" {
  model = fit(summarize(draw(1, 5, z => copy z[..9])), "y", Options { min_t: 0.0 })
  expect model.terms.size == 3 and model.residual_error.is_finite()
  expect model.left_out.count(column => column.reason is :no_room) == 5
}

// Every value is drawn by itself, so no column repeats others.
fn unrelated_rows(seed: Int, count: Size, width: Size) -> List<List<F64>> {
  var rng = random.new(seed), rows = List.filled(count, List<F64>())
  for edit row in rows {
    for _ in 0..width { row.push(rng.normal()) }
  }

  rows
}

test "with twice as many columns as rows, noise isn't named as a repeat" {
  left_out = fit(Rows(unrelated_rows(1, 150, 300)).summary(), "y").left_out
  expect left_out.size > 150 and left_out.all(column => column.reason is :not_useful)
}

test "however few rows there are to spare, just the true repeat is named" (seed: Int, size: u8) {
  set_time_limit(120s)
  rows = unrelated_rows(seed, 30 + Int(size) % 70, 150).map(row => row + [row[1] - 2.0 * row[2]])

  // With a bar of 0, the model itself uses up the rows.
  for min_t in [0.0, 5.0] {
    left_out = fit(Rows(rows).summary(), "y", Options { required: ["a", "b"], min_t }).left_out
    repeats = left_out.filter(column => column.reason is :repeats(_))
    expect repeats == [LeftOut { name: "x150", reason: :repeats(["a", "b"]) }]
  }
}

test "the options steer the search" {
  expect chosen(fit(sample(), "y", Options { required: ["b", "b"] })) == "b c a"
  expect chosen(fit(sample(), "y", Options { min_t: 30.0 })) == "c"

  limited = fit(sample(), "y", Options { required: ["b"], max_added: 1 })
  expect chosen(limited) == "b c" and reasons(limited) == "a had no room"

  narrowed = fit(sample(), "y", Options { required: ["b"], candidates: ["a"] })
  expect chosen(narrowed) == "b a" and reasons(narrowed) == ""
}

test "options that name the wrong columns are refused" {
  expect fit(sample(), "y", Options { required: ["z"] }) fails :unknown_column("z")
  expect fit(sample(), "y", Options { candidates: ["z"] }) fails :unknown_column("z")
  expect fit(sample(), "y", Options { required: ["y"] }) fails :target_as_predictor
  expect fit(sample(), "y", Options { candidates: ["a", "y"] }) fails :target_as_predictor
}
