# runfit

A Stet package that fits linear models to more rows than memory holds. It reduces each batch, with SIMD, to means and centered cross products. Those summaries merge, and from them alone it chooses predictors and gives coefficients, standard errors and validation error. No row is kept or read again.

Add it to a program with `stet add DIR stats/runfit`, where DIR is this folder.

```stet
import stats/runfit { Summary }

fn main() {
  columns = ["sales", "celsius", "fahrenheit"]

  // A batch holds one row after another, and NaN marks a missing value.
  var training = Summary.new(columns)
  training.add([31.0, 10.0, 50.0, 39.0, 15.0, 59.0, 50.0, 20.0, 68.0])

  var later = Summary.new(columns)
  later.add([59.0, 25.0, 77.0, F64.nan(), 40.0, 104.0, 71.0, 30.0, 86.0])
  training.merge(later)

  var held_back = Summary.new(columns)
  held_back.add([21.0, 5.0, 41.0, 79.0, 35.0, 95.0])

  model = runfit.fit(training, "sales")
  Console.print("{model}")
  Console.print("validation RMSE: {model.validate(held_back).rmse.to_fixed(2)}")
}
```
```text
sales        coefficient  standard error
(intercept)           10            1.55
celsius                2           0.073
left out: fahrenheit repeats celsius
validation RMSE: 1.00
```

demo/main.stet does the same for a million taxi trips: `stet build demo/main.stet -o tmp/demo && tmp/demo`.

## Calls

| Call | What it does |
|-|-|
| `Summary.new(columns)` | Makes an empty summary. It takes about 8 × columns² bytes, however many rows go in. |
| `summary.add(values)` | Adds a batch. A row with a NaN in any column is skipped. |
| `summary.merge(other)` | Adds a summary that has the same columns in the same order. |
| `summary.rows()`, `summary.skipped` | Count the rows that were used, and those that were skipped. |
| `summary.mean(a)`, `summary.cross_product(a, b)` | Read the sums. |
| `bytes.encode(summary)`, `bytes.try_decode<Summary>(data)` | Keep a summary for later, or send it elsewhere. |
| `runfit.fit(training, target, options)` | Returns a `Model`, with `intercept`, `terms`, `left_out`, `residual_error` and `r_squared`. |
| `model.term(name)` | Gives a predictor's `coefficient`, `standard_error` and `tolerance`. |
| `model.validate(held_back)` | Gives `rows`, `rmse`, `mean_error` and `r_squared` on another summary. |
| `model.predict(name => row.get(name))` | Predicts one row, or returns none if it lacks a predictor. |

A saved summary has no checksum. Damaged bytes may read back and give a wrong model, so keep a checksum beside them, and check it before you decode.

A call that's refused fails with a `Problem`. To keep squares within an F64, a value can't be beyond ±1e140, and a fitted column that varies needs a standard deviation of at least 1e-140.

## Choosing predictors

`fit` keeps adding the candidate that explains the most, while its coefficient would be more than max(2, √ln rows) standard errors from zero, and further from it than its `tolerance`. Every other candidate is named in `left_out`, as `constant`, `repeats(columns)`, `not_useful` or `no_room`. Held-back rows never guide the choice.

| `Options` field | Meaning |
|-|-|
| `required` | Predictors that enter first, useful or not. Repeats and constants are still left out. |
| `candidates` | The columns to choose more from, which by default are all but the target. With `[]` you get a plain fit of `required`. |
| `max_added` | The most predictors to add to the required ones. |
| `min_t` | Another bar for usefulness, in standard errors. |

Any such search can miss predictors that only help together, so require those. The standard errors are the usual ones, which assume independent errors of equal variance, and don't allow for the search.

### Repeats

A column repeats others when subtracting their best combination leaves either
- at most 1e-6 of the total spread of the parts, or
- at most 1e-5 of that total, and also at most 1% of the column's own spread.

Spread is standard deviation, and the parts are the column itself and each of the others times its weight. Of two copies, the later column is the repeat, unless you require it. The rule has its limits:
- Large parts that nearly cancel can hide a real difference. The cube of a calendar year repeats the year and its square, so subtract a base year first. Likewise, pass a duration in place of an end time.
- A copy that a huge offset has rounded, such as x + 1e12, may not be called a repeat. Keep just one of the two in `required` and `candidates`, or don't add the offset.

### Constants

A candidate is `constant` when its standard deviation, the root of its mean squared deviation, is at most 5e-16 of the absolute value of its mean. So a total of shares that's 1 but for its last bit is left out, even if it's required, and is never named as a part of a repeat. The rule changes no mean or cross product, and doesn't apply to the target or to held-back summaries.

Its limit is that real variation in a column's last bits counts as none. To keep that, subtract a base value before you add the rows.

## Tolerance

Each coefficient agrees with a plain least-squares fit of the same rows and predictors to within its term's `tolerance`. For predictor j that's

    1e-13 × (1 + Σ|b|) × Σ|row j of R⁻¹| × sd(target) / sd(predictor j)

where b is the standardized coefficients and R is the predictors' correlation matrix. For up to ten moderately correlated predictors, it's under 1e-10 of that ratio of standard deviations, and it widens as predictors grow alike. It doesn't grow with the number of rows or merges, or with large offsets such as timestamps.

The intercept is the target's mean less each coefficient times its predictor's mean, so its tolerance does grow with the offsets. With k predictors, and m for each one's mean over its standard deviation, it's the sum of

    1e-13 × (1 + Σ|b|) × Σ|R⁻¹ m| × sd(target)
    k × 2⁻⁵² × (1 + Σ|b|) × Σ(√R⁻¹[j, j] × |m[j]|) × sd(target)
    1e-13 × (size(target) + Σ(|coefficient j| × size(predictor j)))

where a column's size is |mean| + sd. The first line is for rounding in the cross products. That moves nearly alike predictors' coefficients in opposite directions, and their errors cancel in R⁻¹ m as they do in the intercept. The second is for the fit's own rounding of each coefficient, which needn't cancel, and the third is for the means and the subtraction.

Sums can't resolve an error below 3.2e-7 × (1 + Σ|b|) × sd(target). So a perfect fit reports about that much error, with standard errors to match, and not zero.

## Speed

These are from bench/year.stet, on four shared 2.1 GHz Xeon cores with AVX-512. It streams 360 days of batches, of 1,000 to 100,000 rows with 5% incomplete, merges each day's summary, and fits and validates a model every 30 days. The batches come from 1 GB of rows in memory, which the last column leaves out.

| Columns | Rows | Data | In all | Each fit | Peak memory |
|-:|-:|-:|-:|-:|-:|
| 10 | 500 million | 40 GB | 1.3 s | under 1 ms | 1.5 MB |
| 40 | 100 million | 32 GB | 1.7 s | under 1 ms | 3 MB |
| 500 | 5 million | 20 GB | 6.3 s | 15 ms | 17 MB |

To repeat one, run `stet build bench/year.stet -o tmp/year && tmp/year 40 100000000`. bench/main.stet times batches of any one size.

A batch of a few thousand rows or more is split among cores. The sums don't depend on how many there are, or on whether they have AVX-512. Adding a row at a time is about 200 times slower.

## What's proved, and what's tested

Proved, for every call that doesn't panic:
- A batch is accepted exactly when its values make whole rows, no complete row has a value beyond ±1e140, and the total of rows stays within 2⁶³ − 1. A cell that's named as too large really is, and its row is complete.
- A batch that's accepted raises `rows()` by exactly its number of rows with no missing value, and `skipped` by the rest. That's proved through the vector code, across its rounds, parts and streams.
- The step that centers a few rows writes each complete row's deviations once, and nothing of an incomplete row. The proof stops there, so gathering those, multiplying them and adding them up are only tested. A batch with no complete row changes no sum.
- A merge adds both row counts exactly. It's refused exactly when the columns differ or the total would pass 2⁶³ − 1.
- A batch or a merge that's refused leaves the summary as it was.
- `Summary.new` refuses just an empty list or a repeated name, and keeps the names in order. A summary's columns have different names. For one that's read from bytes, that's checked as it's read.
- In a model, each candidate is either a term or named in `left_out`, just once, and no other column is either. The target is never a term, and there are at least two more rows than terms.
- A fit is only refused for a name that isn't a column, the target as its own predictor, fewer rows than the required predictors plus two, or a column that varies too little. Measuring that variation is only tested.
- No predictor enters a model, even a required one, unless it passes the test for repeats against those already there. The arithmetic of that test, and bringing it up to date as each predictor enters, are only tested.

Only tested:
- All the floating-point results. The sums, coefficients, standard errors, choices of predictors and validation errors are compared with plain versions that work on the rows (tests/plain.tests), and the fit with NIST's certified answers for the Longley data.
- The tolerance. tests/rounding.tests works out a batch's worst rounding, to first order, from the limits on the center and on the chains of additions, and fails if it passes 9e-14. Other tests check those limits with misleading samples, and with values that make rounding errors add up. What the merges and the fit add is only tested, against plain fits, and so is the intercept's tolerance. tests/tolerance.tests does that with predictors that only just escape being repeats.
- Which columns count as repeats or constants, the reason that's given for leaving a column out, the parts that a repeat is named with, that a fit is refused for a column that varies too little, and when a validation is refused.
- That the bits are the same on 1, 2, 3 or 8 cores, and with or without AVX-512 (test/same-bits.sh). It takes a processor with AVX-512 to test the latter.
- That the cell that's named as too large is the first one, and that a summary reads back from bytes.

The code that reads a batch's rows (batch, center, screen, narrow and wide in sums/) is proved never to index out of range or overflow. Elsewhere, as in the tiles, the merges and the fit, what isn't proved of that is checked at run time.
