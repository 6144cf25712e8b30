# Reviews

Each review describes the code as it was then. Still open are the first one's bugs 3 and 4 and gaps 4 to 8, and the second's smaller thing. The checkpoint's wear still doubles, but its fit is now refused before it drops a predictor.

## 2027-01-07, of ff9f04e

I drove the package from a caller of my own, and compared its answers with exact fractions.
- 119,000 fits after random adds, merges and take-outs, with weights from 1e-9 to 1e9, large offsets and near repeats. Every row count was exact, no exact combination entered, and no coefficient was off by over 1.1% of its tolerance.
- 2,800 batches of 1 to 300 columns, with indicators and skipped rows, before and after a take-out. Their sums were right.
- 27,000 searches among copies and combinations, fits of 2,000 columns (under 2 s), a window that slid 720,000 times, and every cut and flipped bit of one saved summary. Nothing panicked or was slow.

All four bugs need a take-out. Below, to *withdraw* a row is to put it in and then take out a summary of just that row.

The *store days* are numbered i, with `price` = 8 + (i mod 11) / 4, `promo` = 1 if i mod 3 is 0 and else 0, `spend` = 60 − 2 × price + promo / 2 + 4 × ((i mod 7) − 3) / 2^(i mod 5), and weight 4^(i mod 5). Rows are written (spend, price, promo). And s(i, j) is −1 if `i & j` has an odd number of bits set, and else 1.

### Bugs, worst first

**1. A validation gives a wrong error, and isn't refused, after a bad row is withdrawn.**
- Input: fit `spend` on store days 0 to 999. Hold back the 67 days from 1,000 to 1,099 that have no promotion. Withdraw (44, 8, 999999999) from those, and validate.
- Right: `rmse` 0.968338 and `r_squared` 0.7408, as before that row came and went, or else `lost_to_rounding`. NOTES.md's rule 5 says that the error is what I'd get by predicting each held-back row.
- Got: `rmse` 4.807844 and `r_squared` −5.39. With all 100 days held back and (44, 1e20, 0) withdrawn, `rmse` is 1.5e12, for 0.981099.
- README.md does say that the least error that's reported grows. But a `Validation` has no tolerance, so a caller can't tell this from a bad model.

**2. A fit reports a negative `r_squared`, or says that strong predictors explain too little.**
- Input: rows i = 0 to 1,023, with `xj` = s(i, j) for j = 1 to 30, and `y` = their sum + s(i, 1023). Withdraw one row that's 9999999 in every column. Fit `y`.
- Right: all 30 enter, each 31 standard errors from zero, with `r_squared` 0.9677 and `residual_error` 1.015. A summary that never had the row gives that. A refusal would do too. A least-squares fit with an intercept can't have an `r_squared` below 0.
- Got: 24 enter, `x25` to `x30` "explain too little", `r_squared` is 0.213 and `residual_error` is 5.00. With all 30 required, every coefficient is exactly 1, but `r_squared` is −0.210 and `residual_error` is 6.22. With 10 predictors, `r_squared` is 0.571, for 0.909.
- The larger error follows README.md's "Limits". No column is lost by its rule, so nothing is refused.

**3. Taking out rows that were put in is refused with `no_weight_left`, though weight is left.**
- Input: one batch of (y, x) = (1, 0), (3, 1), (4, 2) and (8, 3) with weights of 1e-8, and (6, 5) with 1e9. Take out the last.
- Right: it's accepted, and 4 rows remain. They weigh 4e-8, which is over README.md's bar of 5e-10, and the ticket says that it doesn't matter how rows got in. If the heavy row came by a merge, it is accepted.
- Got: "the used rows that remain would have no weight, or less than none". It takes weights near both ends of their range.

**4. A fit is still refused as `too_small` after the only tiny value is withdrawn.**
- Input: one batch of (y, x, z) = (1, 0, 0), (3, 1, 0), (4, 2, 0), (8, 3, 0) and (6, 5, 1e-200). Take out the last, and fit `y`.
- Right: 0.7 + 2.2 x, with "z is constant", since z is 0 in every row that remains.
- Got: "z varies by less than 1e-140, so scale it up". Few users will have such a value.

### Known gaps, for the owner to decide

README.md or NOTES.md names each of these. I tried them, and each gives a misleading answer with no refusal.

1. **A short window calls its timestamp constant, with no wild value at all.** Keep the last 60 rows of `y` = 20 + ((m mod 7) − 3) / 10 + (m mod 1440) / 100 and `time` = 1.8e9 + 60 m, merging one and taking out one each minute m. Fitted once a day, it's refused as lost from day 208. From day 449 it's accepted again, with "time is constant" and no slope. A new summary of those rows gives 1.6713e-4, at 6.8 standard errors. The window's own cross products are still right to 10 digits. This bears on the open question in NOTES.md.
2. **A wilder value turns a refusal into a wrong model.** Withdrawing a price of 1e15 from store days 0 to 999 gets the fit refused, but with 1e20, a common fill value, it's "price is constant". With a `spend` of 1e20, no column is named as constant or lost: both predictors "explain too little", and `residual_error` is 2.4e11. For 1,000 rows of a column that's alternately 1 and −1, a value of 999999999 is enough to make it "constant".
3. **A worn column is called a repeat.** Take `a` = s(i, 1), `b` = a + s(i, 2) / 2 and `y` = s(i, 1) + s(i, 2) + s(i, 4) / 10, for 1,024 rows, and withdraw a row with `y` 0 and the others 9999999. With both required, "b repeats a", though they correlate by 0.89. The coefficient of `a` goes from −1 to 1.
4. **Taking the same rows out twice is accepted.** From store days 0 to 999, days 0 to 99 come out twice, and leave 800 rows and a plausible model. The ticket leaves that to the caller.
5. **Damaged bytes read back.** Of the 2,664 one-bit flips of a saved summary, 1,072 gave a different model with no error.
6. **A real predictor can be called a repeat or a constant without any take-out.** With daily start times in seconds, and end times 0 to 30 seconds later, "end repeats start", though the duration explains nearly all of the target. The cube of the years 2000 to 2020 repeats the year and its square. A column that's 1e16 or 1e16 + 2 is constant.
7. **A copy with a huge offset enters.** With x from 0 to 1 and x + 1e12 both required, a slope of 1 became 56 and −55, though with standard errors of 89.
8. **The search misses predictors that only help together.** For a target that's the small difference of two columns, it took neither, where requiring both gives an `r_squared` of 0.9999.

## 2027-01-07, of 22598b8

The code is the same as above, so I looked where that review didn't, again from a caller of my own. The store days and s(i, j) are as above.
- 65,000 fits with no take-out, at scales from 1e-125 to 1e120, with offsets, weights and the options. I compared their standard errors, validations and predictions with exact fractions, and checked the printed tables and that the search left out nothing useful. All were right, but for the least error in gap 1.
- 158,000 fits of summaries that were merged with, or had taken out of them, the results of other take-outs, with a save at each step. Row counts were exact, and no coefficient was off by over 0.4% of its tolerance.
- Batches of up to 400,000 rows or 2,000 columns, with a third of the rows skipped in one run. The cross products that I sampled were right to 2e-15. A value that's too large in the last used row was named rightly.
- Builds from before weights and before take-outs. Their summaries read back, and they refuse newer ones. 1,500 fits and their validations have the same bits as before take-outs.
- Summaries of 3,000 columns saved and read back, a summary merged with and taken out of itself, and 32 tasks at once. All were fine.

### Bugs, worst first

**1. Keeping a checkpoint up to date by take-outs drops a real predictor, and then gets every fit refused, within 44 rounds.** It needs no odd value, and only takes out rows that were put in.
- Input: `live` and `checkpoint` each start with store days 0 to 99. In each round, add the next 100 days to `live`. Find what's new by taking `checkpoint` out of a copy of `live`, and merge that difference into `checkpoint`. Validate a model of `spend` on the difference, and fit `spend` on `checkpoint`.
- Right: `checkpoint` holds the same rows as `live`, so it gives the same model. In round 43, `promo` is 0.5019995, at 16 standard errors. The ticket says that I can "validate on, add to, merge, save and take out of the result, as with any summary". Counting each row once for each time that it was taken out, README.md's formula gives `spend` a wear of 6.6 by then, and a column is only lost past 1e6.
- Got: the tolerances about double each round. That of `price` is 0.013 in round 38, for 4.7e-13 from `live`. From round 39, the validation is refused with `lost_to_rounding`. In round 43, the fit is accepted, with "promo explains too little" and an intercept of 60.163, for 59.998. From round 44, the fit is refused as lost too. Yet in each of those rounds, and in round 60, `checkpoint`'s cross products equal `live`'s exactly.

**2. Columns that have decayed to almost zero make `add` up to 75 times slower.**
- Input: a carry-over, such as an advertisement's, that starts at 100 and is multiplied by 0.9 each hour. Within a year it's 2.5e-323, and stays there. Give some columns that value in every other row, and 0 in the rest, as for stores that never had the advertisement. The other columns are random, from 0 to 1.
- Right: about the time of any other batch of that size. These values are allowed, and if the columns had ordinary values in an earlier batch, the fit is accepted. README.md's "Speed" names no such case.
- Got: a million rows of 500 columns, in batches of 10,000, took 74 s with 125 such columns, and 1.0 s with none. 100 million rows of 40 columns, in batches of 100,000, took 15.5 s with just one, and 1.3 s with none. That's on a Xeon with AVX-512.

### Known gaps, for the owner to decide

1. **The least error that sums can resolve is reported as if it were measured, with no take-out at all.** README.md gives that floor for "a perfect fit", but it also reaches fits that aren't perfect, their searches and their validations. No field says that it was reached.
   - For i = 0 to 1,023, take `departure` = 1.8e9 + 30,000 i, which is a year in seconds, `rain` = s(i, 1), and `arrival` = departure + 600 + 0.3 × rain + s(i, 1023) / 100. A plain fit has an error of 0.010, and `rain` at 950 standard errors. The package gives 5.6, and "rain explains too little". With 0.5 × rain it enters, but validating on the same rows gives an `rmse` of 5.61, where predicting each gives 0.010. NOTES.md's rule 5 makes no exception for that.
   - The floor adds up over predictors, so the negative `r_squared` of the first review's bug 2 doesn't need a take-out. For j = 0 to 63, require 4000 u, 4000 u + v and 50 v + w, where u, v and w are s(i, 3j + 1), s(i, 3j + 2) and s(i, 3j + 3). The target is the sum of the w's, plus s(i, 1023) / 10. No column is called a repeat, and `r_squared` is −0.024, for 0.9998. With j = 0 to 9, it's 0.840, for 0.999.
2. **A validation is refused for a predictor that has died away.** Add `ads` = 100 / 2^i to the store days' `spend`, fit it on `price` and `ads` for days 0 to 499, and validate on days 500 to 599. That's refused with "ads varies by less than 1e-140, so scale it up", though the column can't move any prediction. With zeros in its place, `rmse` is 0.990522. README.md and NOTES.md give this limit for a fit, and don't say that held-back rows have it too.

A smaller thing: `too_few_rows` only ever asks for one more row. With 10 required predictors and 3 rows, it says "it takes at least 4", and it takes 12.
