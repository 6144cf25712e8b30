// Which columns are repeats, and the parts that they're named with.

import random
import runfit { LeftOut, Model, Options, fit }
import ./figures { expect_figures }
import ./models {
  chosen, coefficients, expect_plain_coefficients, expect_within_tolerance, fit_all, reasons,
}
import ./plain
import ./samples { draw, names, of_signs, position, scale }
import ./store_days { days, price, promo, spend, with_columns }
import ./summaries { Rows, remainder, summarize }
import ./trips { fit_fare, trips }

test "a column is left out as a repeat just when its rows say that it's one" (
  seed: Int,
  batch_rows: u8,
) {
  var rng = random.new(seed)
  gap = scale(edit rng, -4.5, -1.0)
  own = scale(edit rng, -6.0, -4.5) / gap
  rows = draw(seed, 200, z => [z[3] + 0.1 * z[0], z[1], z[1] + gap * z[2], z[2] + own * z[3]])
  summary = summarize(rows, 1 + Int(batch_rows))

  // c is required, is found by the search, or is only given a reason.
  for (count, max_added) in [(3, 0), (2, 1), (2, 0)] {
    model = fit(summary, "y", Options { required: names[1..=count], max_added })
    if model.left_out.any(column => column.reason is :repeats(_)) {
      expect plain.repeats(rows, 3, [1, 2], 1.01)
    } else {
      expect not plain.repeats(rows, 3, [1, 2], 0.99) and model.terms.size == count + max_added
    }
  }
}

// c has a spread of 1, and a and b leave `left` of it. The parts' total spread is `parts`.
test "each bar for a repeat is the one that the README states" {
  (parts, bar) = each((100.0, 1e-3), (3000.0, 0.01), (50_000.0, 0.05))
  left = bar * each(0.995, 1.005)
  explained = (1.0 - left * left).sqrt()
  gap = 2.0 * explained / (parts - 1.0)
  summary = summarize(of_signs((u, v, w) => [u * v, u, u + gap * v, explained * v + left * w]))

  model = fit(summary, "y", Options { required: ["a", "b", "c"] })
  expect (model.term("c") is none) == (left < bar)
}

// b's part and what's left are each under the bar of 2e-5, but together they're over it.
test "a small part is named if the column is no repeat without it" {
  rows = of_signs((u, v, w) => [u * v, u, v, u + 1.8e-5 * (v + w)])
  expect reasons(fit_all(summarize(rows))) == "c repeats a, b"
}

// j is the time from h to i, plus seven fees. The times leave 18% of its spread.
test "a total of a duration and many small fees doesn't repeat just the times" {
  rows = draw(1, 1000, z => {
    fees = copy z[3..10]
    [z[0]] + fees + [z[1], z[1] + 2.5e-5 * z[2], z[2] + 0.07 * fees.sum()]
  })

  expect reasons(fit_all(summarize(rows))) == "j repeats a, b, c, d, e, f, g, h, i"
}

test "a repeat really repeats the columns that it's named with" (seed: Int, batch_rows: u8) {
  var rng = random.new(seed)
  gap = scale(edit rng, -4.0, 0.0)
  small = scale(edit rng, -6.5, -4.5) / gap
  rows = draw(seed, 200, z => {
    [z[0], z[3], z[4], z[5], z[1], z[1] + gap * z[2], z[2] + small * (z[3] + z[4] + z[5])]
  })

  [LeftOut { name: "f", reason: :repeats(parts) }] =
    fit_all(summarize(rows, 1 + Int(batch_rows))).left_out else panic("f is an exact combination")
  expect plain.repeats(rows, 6, parts.map(name => position(name)), 1.01)
}

// a and b are nearly alike, and leave a little over 1e-6 of c's parts.
test "a copy is named with its original alone, however the rows are batched" (
  seed: Int,
  batch_rows: u8,
) {
  rows = draw(seed, 300, z => {
    c = z[2] + 0.03 * z[3]
    [z[3] + z[0], z[1], z[1] + 1e-4 * z[2], c, 1.8 * c + 32.0, -0.3 * c]
  })

  expect reasons(fit_all(summarize(rows, 1 + Int(batch_rows)))) == "d repeats c; e repeats c"
}

// Beside a and b, either of c and d can stand in for the other, and d only just escapes being a
// repeat. The table is wide and has few different values, so that rounding errors add up.
test "the first of two stand-ins is kept, however the rows are batched" {
  size = 1.0 + F64(each(30..50)) / 997.0
  rows = of_signs((v, w, u) => {
    a = size * u
    [w + u * v, a, a + size * 1e-4 * v, w, v + 0.0201 * w] + List.filled(9, 1.0)
  })

  summary = Rows(rows.repeat(256)).summary(each(8, 256, 2048))
  model = fit(summary, "y", Options { required: ["a", "b"], candidates: ["c", "d"] })
  expect reasons(model) == "d repeats a, b, c"
}

// The values are whole numbers, so d is exact. b is near its bar for repeating a, and so is c for
// repeating both.
test "an exact combination never enters beside its parts, however the rows are batched" (
  seed: Int,
  batch_rows: u8,
) {
  var rng = random.new(seed)
  gap = scale(edit rng, -4.5, -3.0)
  own = max(2.5e-6 / gap, 0.013) * scale(edit rng, 0.0, 0.5)
  (times, amount) = (F64(rng.between(-3, 3)), F64(rng.between(1, 3)))
  rows = draw(seed, 200, z => {
    (a, seconds) = ((1.8e9 + 1e8 * z[1]).round(), (1e8 * gap * z[2]).round())
    c = seconds + (1e8 * gap * own * z[3]).round()
    [z[0] + z[1] + z[2] + z[3], a, a + seconds, c, times * seconds + amount * c]
  })

  summary = summarize(rows, 1 + Int(batch_rows))
  for options in [
    Options { required: ["a", "b", "c", "d"] },
    Options { required: ["d", "c", "b", "a"] },
    Options { required: ["a", "b"], min_t: 0.0 },
    Options { min_t: 0.0 },
  ] {
    model = fit(summary, "y", options)
    expect model.terms.size <= 3 and model.left_out.all(column => column.reason is :repeats(_))
  }
}

test "a year's cube repeats the year and its square, until a base year is subtracted" {
  (base, expected) = each((0, "c repeats a, b"), (2000, ""))
  rows = List<List<F64>>.filled_by(31, at => {
    year = F64(1990 + at - base)
    [F64(at % 7), year, year.powi(2), year.powi(3)]
  })

  expect reasons(fit_all(summarize(rows))) == expected
}

test "of two copies that are both required, the first in the list is kept" {
  summary = with_columns(["spend", "price", "promo", "cents"], days(0, 1000), day => {
    [spend(day), price(day), promo(day), 100.0 * price(day)]
  })

  model = fit(summary, "spend", Options { required: ["cents", "price"] })
  expect chosen(model) == "cents promo"
  expect_figures(coefficients(model), ["59.98167", "-0.01998828", "0.5207972"])
  expect reasons(model) == "price repeats cents"
}

// The values are whole numbers, so c is exact in the rows that remain.
test "an exact combination never enters, however far from one the withdrawn rows were" (
  seed: Int,
  batch_rows: u8,
) {
  var rng = random.new(seed)
  far = scale(edit rng, 2.0, 6.5)
  kept = draw(seed, 100, z => {
    (a, b) = ((1e3 * z[1]).round(), (1e9 + 1e3 * z[2]).round())
    [z[0] + z[1] + z[2], a, b, 3.0 * a - b]
  })

  withdrawn = draw(~seed, 100, z => [z[0], far * z[1], 1e9 + far * z[2], far * z[3] - 1e9])
  summary = remainder(Rows(kept), Rows(withdrawn), 1 + Int(batch_rows))
  expect fit(summary, "y", Options { min_t: 0.0, leave_out_lost: true }).terms.size == 2

  // The parts' wear is about far / 1,000, and it's lost from about 30.
  reason = reasons(fit_all(summary)) catch :lost_to_rounding("c") { "lost" }
  expect (reason == "c repeats a, b" and far < 6e4) or (reason == "lost" and far > 1.5e4)
}

// c has a spread of 1, and a and b leave `left` of it. The parts' total spread is `parts`.
test "the bars for a repeat in rounded data go by the rows that remain" {
  (parts, bar) = each((100.0, 1e-3), (1500.0, 0.01))
  left = bar * each(0.995, 1.005)
  explained = (1.0 - left * left).sqrt()
  gap = 2.0 * explained / (parts - 1.0)
  rows = of_signs((u, v, w) => [u * v, u, u + gap * v, explained * v + left * w])

  model = fit_all(remainder(Rows(rows), Rows(rows.repeat(10))))
  expect reasons(model) == if left < bar { "c repeats a, b" } else { "" }
}

// a's part is 2% of c, but under a thousandth of what was taken out of c.
test "a repeat's parts are judged by the rows that remain" {
  kept = Rows(of_signs((u, v, w) => [w, u, v, 0.02 * u + v]))
  (far, expected) = each((80.0, "c repeats a, b"), (4e4, "lost"))
  summary = remainder(kept, Rows([[0.0, 0.0, 0.0, far], [0.0, 0.0, 0.0, -far]]))
  expect (reasons(fit_all(summary)) catch :lost_to_rounding("c") { "lost" }) == expected
}

test "a copy, a change of units, a total and a constant are left out and named" (seed: Int) {
  rows = draw(seed, 50, z => [z[0], z[1], z[2], z[1], 1.8 * z[2] + 32.0, z[1] + z[2], 0.1, z[3]])
  model = fit_all(summarize(rows, 9))
  expect chosen(model) == "a b g"
  expect model.left_out.sorted_by(column => column.name[..]) == [
    LeftOut { name: "c", reason: :repeats(["a"]) },
    LeftOut { name: "d", reason: :repeats(["b"]) },
    LeftOut { name: "e", reason: :repeats(["a", "b"]) },
    LeftOut { name: "f", reason: :constant },
  ]
  expect_plain_coefficients(model, Rows(rows))
}

// b less a leaves `gap`, and those two parts have a total spread of 2.
test "the bar for a repeat is the one that the README states" {
  (gap, terms) = each((1.99e-5, 1), (2.01e-5, 2))
  rows: List<List<F64>> = [
    [1.0, 1.0, 1.0 + gap],
    [2.0, 1.0, 1.0 - gap],
    [4.0, -1.0, -1.0 + gap],
    [8.0, -1.0, -1.0 - gap],
  ]

  expect fit_all(summarize(rows)).terms.size == terms
}

// Rounding leaves far more of such a column than it does of a copy.
test "a short duration repeats its start and end times" (seed: Int) {
  rows = draw(seed, 100, z => {
    start = (1.8e9 + 1e7 * z[1]).round()
    duration = (5000.0 + 1000.0 * z[2]).round()
    [z[0], start, start + duration, duration]
  })

  expect reasons(fit_all(summarize(rows))) == "c repeats a, b"
}

fn expect_tariff(model: Model) {
  expect chosen(model) == "start end miles"

  // The error is 0.125, but the times' parts are so large that rounding could hide 0.086.
  expect model.error_is_bound and model.residual_error.is_near(0.125.hypot(0.086), 0.002)

  expect_within_tolerance(model, [2.89608214, -0.01563553683, 0.01563553689, 1.99963454])
}

test "a distance is no repeat of the start and end times, required or not" {
  columns: List<Text> = ["start", "end", "miles"]
  expect_tariff(fit(trips(columns), "fare", Options { required: columns[..each(3, 2)] }))
}

test "a duration repeats the start and end times" {
  model = fit_fare(["start", "end", "miles", "seconds"])
  expect_tariff(model)
  expect reasons(model) == "seconds repeats start, end"
}

test "a meter repeats the times and the distance" {
  model = fit_fare(["start", "end", "miles", "meter"])
  expect_tariff(model)
  expect reasons(model) == "meter repeats start, end, miles"
}

test "a rounded change of units is a repeat" {
  expect reasons(fit_fare(["miles", "km"])) == "km repeats miles"
}

test "a change of units isn't said to repeat the times too" {
  expect reasons(fit_fare(["start", "end", "miles", "km"])) == "km repeats miles"
}

test "a column is a repeat if the sums can't resolve what the times leave of it" {
  expect reasons(fit_fare(["start", "end", "near"])) == "near repeats start, end"
}
