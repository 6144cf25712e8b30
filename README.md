# runfit

runfit is a Stet package that fits linear models to more rows than memory holds. You add rows to a *summary* a batch at a time, and it uses SIMD to reduce them to means and centered cross products, which are the sums of one column's deviations times another's. No row is kept or read again. Summaries can be merged, and taken apart again. From a summary alone, the package chooses predictors and gives their coefficients and standard errors, and from another it measures the model's error on rows that you held back.

Everyday use comes first on this page. The exact rules and formulas follow, then the package's speed, and last what's proved and what's only tested.

## A first model

In your program's folder, run `stet add DIR stats/runfit`, where DIR is this folder. Then put this in src/main.stet, and run it with `stet run`.

```stet
import stats/runfit { Summary }

fn main() {
  columns = ["sales", "celsius", "fahrenheit"]

  // A batch holds one row after another, and NaN stands for a missing value.
  var training = Summary.new(columns)
  training.add([31.0, 10.0, 50.0, 39.0, 15.0, 59.0, 50.0, 20.0, 68.0])

  var later = Summary.new(columns)
  later.add([59.0, 25.0, 77.0, F64.nan(), 40.0, 104.0, 71.0, 30.0, 86.0])
  training.merge(later)

  var held_back = Summary.new(columns)
  held_back.add([21.0, 5.0, 41.0, 79.0, 35.0, 95.0])

  model = runfit.fit(training, "sales")
  Console.print("{model}")
  Console.print("validation RMSE: {model.validate(held_back).rmse.to_fixed(2)}")
}
```
```text
sales        coefficient  standard error
(intercept)           10            1.55
celsius                2           0.073
left out: fahrenheit repeats celsius
validation RMSE: 1.00
```

The model says that sales are about 10 + 2 × celsius. The row with a missing value was skipped, and `fahrenheit` was left out because it adds nothing to `celsius`. On the two rows that were held back, the root of the mean squared error (RMSE) is 1.

demo/main.stet does the same for a million taxi trips. To see it, run `stet build demo/main.stet -o tmp/demo && tmp/demo` in this folder.

## Everyday use

This table lists the calls, and the sections after it explain their options and answers.

| Call | What it does |
|-|-|
| `Summary.new(columns)` | Makes an empty summary. It takes about 8 × columns² bytes, however many rows go in. |
| `summary.add(values)` | Adds a batch. A row with a NaN in any column is skipped. |
| `summary.add_weighted(values, weights)` | Adds a batch with one weight for each row. |
| `summary.merge(other)` | Adds a summary that has the same columns in the same order. |
| `summary.take_out(other)` | Takes out the rows of such a summary. |
| `summary.rows()`, `summary.skipped` | Count the rows that were used, and those that were skipped. |
| `summary.total_weight()` | Gives the total weight of the used rows, or 0 if there are none. |
| `summary.mean(a)`, `summary.cross_product(a, b)` | Read the sums. |
| `bytes.encode(summary)`, `bytes.try_decode<Summary>(data)` | Keep a summary for later, or send it elsewhere. |
| `runfit.fit(training, target, options)` | Returns a `Model`, with `intercept`, `terms`, `left_out`, `residual_error`, `error_is_bound` and `r_squared`. |
| `model.term(name)` | Gives a predictor's `coefficient`, `standard_error` and `tolerance`. |
| `model.validate(held_back)` | Gives `rows`, `rmse`, `error_is_bound`, `mean_error` and `r_squared` on another summary. |
| `model.predict(name => row.get(name))` | Predicts one row, or returns none if it lacks a predictor. |

A call that's refused fails with a `Problem`. To keep squares within an F64, a value can't be beyond ±1e140, and a fitted column that varies needs a standard deviation of at least 1e-140. So does a held-back target, but not a held-back predictor. The problems for those are `too_large` and `too_small`.

### Choosing predictors

The *target* is the column to predict, and the *candidates* are the columns that may predict it. `fit` keeps adding the candidate that explains the most, for as long as that one is useful. A useful candidate's coefficient would be more than max(2, √ln rows) standard errors from zero, and further from zero than rounding could move it, which is its `tolerance`. Held-back rows never guide the choice.

Every other candidate is named in `left_out`, with one of these reasons.

| Reason | Meaning |
|-|-|
| `constant` | It has the same value in every row, but for rounding. |
| `repeats(columns)` | It's a *repeat*, which is a copy or a combination of those columns. |
| `not_useful` | It explains too little. |
| `rounding` | It seems to explain too little, but the model's error is so small that rounding could hide its use. |
| `no_room` | The search stopped first, at `max_added` or because there were too few rows to go on. |
| `lost` | Rows that were taken out left too much rounding behind to judge it. You only see this with `leave_out_lost`. |

To steer the search, pass options, as in `runfit.fit(training, "sales", runfit.Options { required: ["celsius"] })`.

| `Options` field | Meaning |
|-|-|
| `required` | These predictors enter first, useful or not. Repeats and constants are still left out. |
| `candidates` | More predictors are chosen from these columns, which by default are all but the target. With `[]` you get a plain fit of `required`. |
| `max_added` | At most this many predictors are added to the required ones. |
| `min_t` | This replaces the bar for usefulness, in standard errors. |
| `leave_out_lost` | A candidate that's lost to a take-out is left out, where by default the fit is refused. |

Any such search can miss predictors that only help together, so require those. The standard errors are the usual ones, which assume independent errors, of equal variance where the weights are equal, and don't allow for the search.

### Reading a model

A model has an `intercept`, and a term for each predictor in the order that they entered. A term's `standard_error` says how uncertain the data leaves its `coefficient`. Its `tolerance` says how far rounding may have moved the coefficient from that of a plain fit to the rows themselves, and is usually far smaller.

`residual_error` is the size of a typical row's error, and `r_squared` is the share of the target's variance that the model explains. `validate` measures both on held-back rows, as `rmse` and `r_squared`, and its `mean_error` is the mean of their targets less the predictions.

Sums can't resolve an error that's tiny beside the columns, as in a nearly perfect fit. Such an error is *marked*: `error_is_bound` is true, and the error is only an upper bound. Any other error is within 1% of what the rows themselves give.

### Weights

A weight says how precise a row is. A row that's added without one has weight 1, so one summary takes batches of both kinds, and any two with the same columns merge.

```stet
var days = Summary.new(["spend", "price"])

// Each day's spend is an average, so its weight is its number of customers.
days.add_weighted([44.0, 8.0, 49.0, 9.0, 40.0, 10.0, 38.0, 11.0], [900.0, 3.0, 3000.0, 1200.0])
Console.print("{days.rows()} days and {days.total_weight()} customers")
Console.print("{runfit.fit(days, "spend")}")
```
```text
4 days and 5103 customers
spend        coefficient  standard error
(intercept)     60.04279            1.24
price          -2.003914           0.125
```

**The standard errors assume that a row's variance is inversely proportional to its weight.** A survey's weights needn't satisfy that, and then the standard errors, and the search that goes by them, can mislead.

- A row whose weight is zero or NaN is skipped, whatever its values, and a row with a missing value is skipped, whatever its weight. Any other row's weight must be from 1e-9 to 1e9, or the batch is refused with `bad_weight(row)`, for the first such row, counting from 0. A batch without exactly one weight for each row is refused with `wrong_number_of_weights`.
- A validation's `rmse`, `mean_error` and `r_squared` are weighted by the held-back rows' own weights, whether or not the training rows had any. Predicting takes no weight.

### Taking rows out

`take_out` is the opposite of `merge`, and takes about as long, however many rows there are: 0.1 ms at 500 columns. It doesn't matter whether the rows got in by a merge or in batches. So to keep the last 365 days, merge the new day and take out the oldest.

```stet
var days = Summary.new(["spend", "price"])
days.add([44.0, 8.0, 42.5, 9.0, 90.0, 9.5, 39.5, 10.0, 38.0, 11.0])

// The third day has to be withdrawn.
var withdrawn = Summary.new(["spend", "price"])
withdrawn.add([90.0, 9.5])
days.take_out(withdrawn)
Console.print("{days.rows()} days")
Console.print("{runfit.fit(days, "spend")}")
```
```text
4 days
spend        coefficient  standard error
(intercept)        60.95            2.03
price               -2.1           0.212
```

**A summary doesn't know which rows it holds, so it's up to you to take out only rows that you put in, with the weights that they had.** Otherwise you'll get wrong answers, and may not be told.

- Both row counts fall by the other summary's. If it has no used row, nothing else changes. If no used row remains, the sums are those of a new summary.
- It's refused with `different_columns`, `more_used_rows` or `more_skipped_rows`, or with `no_weight_left` if used rows would remain with no weight or less. A total under 5e-10 counts as none, since that's half of what one row must weigh.

Rows that are taken out leave their rounding behind, which is called *wear*. It's slight for a window of ordinary days. But if the rows that leave dwarf those that remain, or a column has become constant, that column can be *lost*, and a fit that needs it is refused with `lost_to_rounding(column)`. Then build the summary again from its parts, or set `leave_out_lost`. "The limits of take-outs", below, has the details.

### Saving a summary

A saved summary has no checksum. Damaged bytes may read back and give a wrong model, so keep a checksum beside them, and check it before you decode. One that an older package saved reads back, with every weight 1 if it's from before there were weights. But an older package can't read what this one saves.

## Rules and formulas

### Weighted sums

- Means are weighted, and a cross product is the sum of each row's weight times its two deviations. Everywhere on this page, a column's standard deviation or spread is the root of its cross product with itself over the total weight. So repeats and constants are judged by weight too.
- A fit and its search make Σ(weight × error²) least, and `r_squared` uses the weighted sums. Multiplying every weight by one number changes no model, but for rounding.
- A weight doesn't stand for more rows. The degrees of freedom, the rows that a fit needs and the default bar for usefulness go by the count of used rows. With n of those and k predictors, `residual_error` is that of a row of average weight: √(Σ(weight × error²) / total weight × n / (n − k − 1)).

### Repeats

A column repeats others when subtracting their best combination leaves either
- at most 1e-6 of the total spread of the parts, or
- at most 1e-5 of that total, and also at most 1% of the column's own spread.

Spread is standard deviation, and the parts are the column itself and each of the others times its multiple in the combination. Of two copies, the later column is the repeat, unless you require it. The rule has its limits:
- Large parts that nearly cancel can hide a real difference. The cube of a calendar year repeats the year and its square, so subtract a base year first. Likewise, pass a duration in place of an end time.
- A copy that a huge offset has rounded, such as x + 1e12, may not be called a repeat. Keep just one of the two in `required` and `candidates`, or don't add the offset.

### Constants

A candidate is `constant` when its standard deviation, the root of its weighted mean squared deviation, is at most 5e-16 of the absolute value of its mean. So a total of shares that's 1 but for its last bit is left out, even if it's required, and is never named as a part of a repeat. The rule changes no mean or cross product, and doesn't apply to the target or to held-back summaries.

Its limit is that real variation in a column's last bits counts as none. To keep that, subtract a base value before you add the rows.

### Tolerance

Each coefficient agrees with a plain least-squares fit of the same rows, weights and predictors to within its term's `tolerance`. For predictor j that's

    1e-13 × (1 + Σ|b|) × Σ|row j of R⁻¹| × sd(target) / sd(predictor j)

where b is the standardized coefficients and R is the predictors' correlation matrix. For up to ten moderately correlated predictors, it's under 1e-10 of that ratio of standard deviations, and it widens as predictors grow alike. It doesn't grow with the number of rows or merges, with uneven weights, or with large offsets such as timestamps. It does grow when rows are taken out.

The intercept is the target's mean less each coefficient times its predictor's mean, so its tolerance does grow with the offsets. With k predictors, and m for each one's mean over its standard deviation, it's the sum of

    1e-13 × (1 + Σ|b|) × Σ|R⁻¹ m| × sd(target)
    k × 2⁻⁵² × (1 + Σ|b|) × Σ(√R⁻¹[j, j] × |m[j]|) × sd(target)
    1e-13 × (size(target) + Σ(|coefficient j| × size(predictor j)))

where a column's size is |mean| + sd. The first line is for rounding in the cross products. That moves nearly alike predictors' coefficients in opposite directions, and their errors cancel in R⁻¹ m as they do in the intercept. The second is for the fit's own rounding of each coefficient, which needn't cancel, and the third is for the means and the subtraction.

### Errors that the sums can't resolve

A model's `residual_error` and a validation's `rmse` are within 1% of what the rows themselves give, unless `error_is_bound` is true. Such a *marked* error is the most that the rows could give, and theirs may be far less.

Rounding can hide an error of 3.2e-7 × (1 + Σ|b|) × sd(target). An error is marked when it's under about 7 times that, and the square of that amount is then added to its own. So a perfect fit is marked, and reports about that much error. A validation is also marked if rounding in the means could move it by 1%, as when its rows are very far from the training rows and are still predicted almost exactly, or if a predictor that varies by under 1e-140 has a coefficient so large that it could.

- A marked model's standard errors are upper bounds too, and it prints a line that says so. Its coefficients keep their tolerances.
- It leaves candidates out for `rounding` in place of `not_useful`, since their use may be hidden. The search takes the error as measured, or as the amount above if that's more. So a term that it adds can show as little as 0.7 of the bar for usefulness.
- `r_squared` goes by the marked error, so the rows' own may be higher. A model's is never below 0.

To resolve a smaller error, make the parts smaller: fit a trip's duration, and not its arrival from its departure.

### The limits of take-outs

The rows leave, but their rounding stays. That matters when they dwarf the rows that remain, in their values or their weights, and it adds up over take-outs. A summary keeps track of it, through merges and saves, as each column's *wear*:

    √(1 + 2 × Q / S)

S is the column's cross product with itself. Q is the weighted squares of every row that was ever taken out, measured from the present mean, and the squares that lay between each take-out's mean and the rest's. Once a window has turned over k times, a steady column's wear is about √(1 + 2k), and a timestamp's about 3k^1.5. After ten years of a 365-day window, that's 5 and 100. To clear it, build the summary again from its parts. The total weight has a wear too, which is 1 + 2 × weight taken out / total weight.

- **Tolerances widen,** by about the square of the wear. The formulas under "Tolerance" hold with each standard deviation multiplied by its wear, also where it standardizes b and R. The one in a column's size is further multiplied by the root of the total weight's wear. The error that rounding can hide grows likewise, so more errors are marked. A cross product is good to 1e-13 of the product of its columns' √S × wear.
- **Past a wear of 1e6, the column is *drowned*, and so is lost,** whatever its mean. One value that's 2e7 standard deviations out does that to 1,000 rows, and 208 days do it to the timestamp in an hour's window of minutes. A fit that has the column as its target or a candidate is refused with `lost_to_rounding(column)`, and its mean and cross products may be far off. Every column is drowned, and the total weight may be far off, if over 5e11 times that weight was taken out.
- **Below that, a candidate is lost if wear could be what keeps it out,** and the fit is refused for it too. The wear may be its own, the target's or a predictor's.
  - To enter, a candidate has to clear the first bar for a repeat with each part's spread multiplied by its wear, so an exact combination still never enters. If it doesn't, it's only called a repeat when what's left of it, and what rounding could hide, are each under the usual bar. So an exact copy is named up to a wear of 31, which a steady column has after 500 turnovers, and is then lost. A combination of large parts that nearly cancel, such as a duration beside its start and end, can be lost from a wear of 3.
  - When the search stops, a candidate is lost if it would be useful with all of wear's rounding counted in its favor. One that's plainly no use is left out as usual, however worn.
  - The rule assumes the worst rounding, so it can refuse a model that would have been right. It doesn't cover which of two nearly equal candidates enters first.
- **A column that has become constant is lost too,** since the sums can't tell it from one that's drowned. So is a promotion that has left the window. A column that was constant in every row, those that left included, is still `constant`.
- **To fit without lost candidates,** set `leave_out_lost`, and they're named in `left_out` as `lost`. The model may then lack a predictor that matters. A lost target or required predictor is refused anyway.
- **A lost column only stops a validation** that needs it and whose error would be marked. A lost target gives no `r_squared`. Here only a drowned column counts as lost.
- **Don't keep a checkpoint current by take-outs.** If you take it out of a copy of a live summary and merge the difference back into it, its old wear comes back with the difference. The square of its wear about doubles each round, even while its cross products stay right, so its errors are marked after about 35 rounds, and its fits are refused after about 40. Copy the live summary in its place, as in `checkpoint = copy live`, which carries no wear over. The difference from such a copy can still be taken each round.
- **A take-out can be refused with `no_weight_left` though weight is left,** when weights near both ends of their range shared a batch. For example, four rows of weight 1e-8 are added in one batch with a row of weight 1e9, and taking out the heavy row is then refused. It's accepted if that row came in by a merge.
- **A fit is still refused as `too_small` after the only tiny value is withdrawn.** If a column is 0 but for one value of 1e-200, and that row is taken out, the column isn't called `constant`, because the summary remembers that it varied. Leave it out of `candidates`, or build the summary again.

## Speed

These are from bench/year.stet, on four shared 2.1 GHz Xeon cores with AVX-512. It streams 360 days of batches, of 1,000 to 100,000 rows with 5% incomplete, merges each day's summary, and fits and validates a model every 30 days. The batches come from 1 GB of rows in memory, which the last column leaves out.

| Columns | Rows | Data | In all | Each fit | Peak memory |
|-:|-:|-:|-:|-:|-:|
| 10 | 500 million | 40 GB | 1.3 s | under 1 ms | 1.5 MB |
| 40 | 100 million | 32 GB | 1.7 s | under 1 ms | 3 MB |
| 500 | 5 million | 20 GB | 6.3 s | 15 ms | 17 MB |

To repeat one, run `stet build bench/year.stet -o tmp/year && tmp/year 40 100000000`. bench/main.stet times batches of any one size.

A batch of a few thousand rows or more is split among cores. The sums don't depend on how many there are, or on whether they have AVX-512. Adding a row at a time is about 200 times slower.

Many processors are very slow to multiply numbers under 2.2e-308, or to produce one. So a value's distance from its batch's center, or a gap between two means, counts as 0 if it's under 1e-250, and a column that has decayed that far adds about as fast as zeros. Its mean is then only good to about 1e-250, but it still counts as varying.

**Some values are still slow:** those whose distances multiply, with their weight, to between 5e-324 and 2.2e-308. That's a column whose values in a batch are all from about 1e-162 to 1e-154, or up to 1e-149 with the lightest weights, and a pair of columns such as one near 1e-200 and another near 1e-115. One such column can make a batch take 5 times as long, and a table of little else over 100 times. Write 0 for a value once it no longer matters.

Weights usually add 10% to 50% to a batch's time. A batch is read twice if a sample of its rows misjudges the weighted means, as it does when an unusual row outweighs the rest, and in a table of over 128 columns that has common indicators. These are the times with weights over those without, from `stet build bench/weights.stet -o tmp/weights && tmp/weights 40 1000 25`, where a quarter of the columns are indicators.

| Columns | Weights from 3 to 3,000, in 1,000 rows | In 100,000 | One row outweighs the rest, in 1,000 rows | In 100,000 |
|-:|-:|-:|-:|-:|
| 1 | 1.4 | 1.8 | 2.1 | 3.5 |
| 2 | 1.4 | 1.4 | 2.0 | 2.9 |
| 10 | 1.1 | 1.3 | 1.9 | 2.5 |
| 40 | 1.2 | 1.2 | 2.2 | 2.4 |
| 500 | 1.9 | 1.9 | 1.9 | 2.1 |

## What's proved, and what's tested

These rules are proved, for every call that doesn't panic:
- A batch is accepted exactly when its values make whole rows, any weights are one for each row, no used row has a value beyond ±1e140 or a weight outside 1e-9 to 1e9, and the total of rows stays within 2⁶³ − 1. A cell that's named as too large really is, and its row is used. A row that's named for its weight is the first used one whose weight is out of range.
- A batch that's accepted raises `rows()` by exactly its number of used rows, which have no missing value and no weight of zero or NaN, and `skipped` by the rest.
- A skipped row adds to no sum. That's proved for a batch with no used row, which changes no sum, nor the total weight. For other batches only the first step is proved: it copies each used row once, as distances from a center, and leaves out the skipped ones. The rest of the summing is only tested.
- A merge adds both row counts exactly. It's refused exactly when the columns differ or the total would pass 2⁶³ − 1.
- A take-out lowers both row counts exactly. If the other summary has no used row, no sum changes. Otherwise, either used rows remain with a total weight above zero, or none does and the sums are a new summary's.
- A take-out is refused exactly when the columns differ, the other summary has more used or more skipped rows, or used rows would remain and the package finds no weight left. The problem that's given is one that applies.
- A batch, a merge or a take-out that's refused leaves the summary as it was.
- `Summary.new` refuses just an empty list or a repeated name, and keeps the names in order. A summary's columns have different names. For one that's read from bytes, that's checked as it's read.
- In a model, each candidate is either a term or named in `left_out`, just once, and no other column is either. The target is never a term, and there are at least two more rows than terms.
- A fit is only refused for a name that isn't a column, the target as its own predictor, fewer rows than the required predictors plus two, a column that the package finds to vary too little, or a lost column. It's only tested that the fit needs a column that varies too little, and names it rightly.
- A fit is only refused as lost if rows were taken out, and names the target, a required predictor or, without `leave_out_lost`, a candidate. A model only names a candidate as `lost` with that option, and never a required one. That the column really is lost is only tested.
- No predictor enters a model, even a required one, if the package finds that it repeats those already there.

Where a rule says "the package finds", it's proved that the package acts on what it finds, but not that the finding is right. That comes from rounded sums, and is only tested. After a take-out it can be wrong, as the last two of the limits of take-outs show.

The rest is only tested:
- No floating-point result is proved. The total weight, sums, coefficients, standard errors, choices of predictors and validation errors are compared with plain versions that work on the rows (tests/plain.tests), with and without weights, and the fit with NIST's certified answers for the Longley data.
- For the tolerance, tests/rounding.tests works out a batch's worst rounding, with and without weights, to first order, from the limits on the center and on the chains of additions, and fails if it passes 9e-14. Other tests check those limits with misleading samples, and with values that make rounding errors add up. What the merges and the fit add is only tested, against plain fits, and so is the intercept's tolerance. tests/tolerance.tests does that with predictors that only just escape being repeats, and tests/weights.tests with weights that span the whole range.
- tests/take_out.tests compares the sums and coefficients after a take-out with plain fits of the rows that remain, with withdrawn rows that are up to 1e10 times as far out and as heavy, and with a window that slides for ten years. It and tests/lost.tests check the formulas for wear.
- tests/marks.tests checks that an error is within 1% or is marked and no less, and that a model's `r_squared` isn't below 0. It compares errors with plain ones at any noise, with and without wild or heavy rows that come and go.
- Tests check which columns count as repeats, constants or lost, the reason that's given for leaving a column out, the parts that a repeat is named with, that a fit is refused for a column that varies too little, and when a validation is refused. tests/lost.tests checks that a drowned column is never called constant, and that a candidate that's left out after a take-out would be without it too, unless it's called lost.
- test/tiny.sh checks that tiny values add at most three times as slowly as zeros.
- test/same-bits.sh checks that the bits are the same on 1, 2, 3 or 8 cores, and with or without AVX-512. It takes a processor with AVX-512 to test the latter.
- Tests check that the cell that's named as too large is the first one, which other problem a refused batch is given, and that a summary reads back from bytes, old ones too.

The code that reads a batch's rows (batch, center, screen, weighting, narrow and wide in sums/) is proved never to index out of range or overflow an integer. Elsewhere, as in multiplying wide tables, merging, taking out and fitting, such a slip would be caught at run time, with a panic.
