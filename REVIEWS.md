# Reviews

## 2027-01-07, of ff9f04e

I drove the package from a caller of my own, and compared its answers with exact fractions.
- 119,000 fits after random adds, merges and take-outs, with weights from 1e-9 to 1e9, large offsets and near repeats. Every row count was exact, no exact combination entered, and no coefficient was off by over 1.1% of its tolerance.
- 2,800 batches of 1 to 300 columns, with indicators and skipped rows, before and after a take-out. Their sums were right.
- 27,000 searches among copies and combinations, fits of 2,000 columns (under 2 s), a window that slid 720,000 times, and every cut and flipped bit of one saved summary. Nothing panicked or was slow.

All four bugs need a take-out. Below, to *withdraw* a row is to put it in and then take out a summary of just that row.

The *store days* are numbered i, with `price` = 8 + (i mod 11) / 4, `promo` = 1 if i mod 3 is 0 and else 0, `spend` = 60 − 2 × price + promo / 2 + 4 × ((i mod 7) − 3) / 2^(i mod 5), and weight 4^(i mod 5). Rows are written (spend, price, promo). And s(i, j) is −1 if `i & j` has an odd number of bits set, and else 1.

### Bugs, worst first

**1. A validation gives a wrong error, and isn't refused, after a bad row is withdrawn.**
- Input: fit `spend` on store days 0 to 999. Hold back the 67 days from 1,000 to 1,099 that have no promotion. Withdraw (44, 8, 999999999) from those, and validate.
- Right: `rmse` 0.968338 and `r_squared` 0.7408, as before that row came and went, or else `lost_to_rounding`. NOTES.md's rule 5 says that the error is what I'd get by predicting each held-back row.
- Got: `rmse` 4.807844 and `r_squared` −5.39. With all 100 days held back and (44, 1e20, 0) withdrawn, `rmse` is 1.5e12, for 0.981099.
- README.md does say that the least error that's reported grows. But a `Validation` has no tolerance, so a caller can't tell this from a bad model.

**2. A fit reports a negative `r_squared`, or says that strong predictors explain too little.**
- Input: rows i = 0 to 1,023, with `xj` = s(i, j) for j = 1 to 30, and `y` = their sum + s(i, 1023). Withdraw one row that's 9999999 in every column. Fit `y`.
- Right: all 30 enter, each 31 standard errors from zero, with `r_squared` 0.9677 and `residual_error` 1.015. A summary that never had the row gives that. A refusal would do too. A least-squares fit with an intercept can't have an `r_squared` below 0.
- Got: 24 enter, `x25` to `x30` "explain too little", `r_squared` is 0.213 and `residual_error` is 5.00. With all 30 required, every coefficient is exactly 1, but `r_squared` is −0.210 and `residual_error` is 6.22. With 10 predictors, `r_squared` is 0.571, for 0.909.
- The larger error follows README.md's "Limits". No column is lost by its rule, so nothing is refused.

**3. Taking out rows that were put in is refused with `no_weight_left`, though weight is left.**
- Input: one batch of (y, x) = (1, 0), (3, 1), (4, 2) and (8, 3) with weights of 1e-8, and (6, 5) with 1e9. Take out the last.
- Right: it's accepted, and 4 rows remain. They weigh 4e-8, which is over README.md's bar of 5e-10, and the ticket says that it doesn't matter how rows got in. If the heavy row came by a merge, it is accepted.
- Got: "the used rows that remain would have no weight, or less than none". It takes weights near both ends of their range.

**4. A fit is still refused as `too_small` after the only tiny value is withdrawn.**
- Input: one batch of (y, x, z) = (1, 0, 0), (3, 1, 0), (4, 2, 0), (8, 3, 0) and (6, 5, 1e-200). Take out the last, and fit `y`.
- Right: 0.7 + 2.2 x, with "z is constant", since z is 0 in every row that remains.
- Got: "z varies by less than 1e-140, so scale it up". Few users will have such a value.

### Known gaps, for the owner to decide

README.md or NOTES.md names each of these. I tried them, and each gives a misleading answer with no refusal.

1. **A short window calls its timestamp constant, with no wild value at all.** Keep the last 60 rows of `y` = 20 + ((m mod 7) − 3) / 10 + (m mod 1440) / 100 and `time` = 1.8e9 + 60 m, merging one and taking out one each minute m. Fitted once a day, it's refused as lost from day 208. From day 449 it's accepted again, with "time is constant" and no slope. A new summary of those rows gives 1.6713e-4, at 6.8 standard errors. The window's own cross products are still right to 10 digits. This bears on the open question in NOTES.md.
2. **A wilder value turns a refusal into a wrong model.** Withdrawing a price of 1e15 from store days 0 to 999 gets the fit refused, but with 1e20, a common fill value, it's "price is constant". With a `spend` of 1e20, no column is named as constant or lost: both predictors "explain too little", and `residual_error` is 2.4e11. For 1,000 rows of a column that's alternately 1 and −1, a value of 999999999 is enough to make it "constant".
3. **A worn column is called a repeat.** Take `a` = s(i, 1), `b` = a + s(i, 2) / 2 and `y` = s(i, 1) + s(i, 2) + s(i, 4) / 10, for 1,024 rows, and withdraw a row with `y` 0 and the others 9999999. With both required, "b repeats a", though they correlate by 0.89. The coefficient of `a` goes from −1 to 1.
4. **Taking the same rows out twice is accepted.** From store days 0 to 999, days 0 to 99 come out twice, and leave 800 rows and a plausible model. The ticket leaves that to the caller.
5. **Damaged bytes read back.** Of the 2,664 one-bit flips of a saved summary, 1,072 gave a different model with no error.
6. **A real predictor can be called a repeat or a constant without any take-out.** With daily start times in seconds, and end times 0 to 30 seconds later, "end repeats start", though the duration explains nearly all of the target. The cube of the years 2000 to 2020 repeats the year and its square. A column that's 1e16 or 1e16 + 2 is constant.
7. **A copy with a huge offset enters.** With x from 0 to 1 and x + 1e12 both required, a slope of 1 became 56 and −55, though with standard errors of 89.
8. **The search misses predictors that only help together.** For a target that's the small difference of two columns, it took neither, where requiring both gives an `r_squared` of 0.9999.
