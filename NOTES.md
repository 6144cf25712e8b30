# Notes

## Open questions
- **May the held-back summaries help to choose predictors?** SPEC.md can be read either way. Here they never do, since an error measured on rows that guided the choice looks better than it is.
- **What makes a predictor useful?** SPEC.md doesn't say. Here its coefficient has to be more than max(2, √ln rows) standard errors from zero, which for many rows is the Bayesian information criterion (BIC), unless the caller sets another bar.
- **Which of two copies is the repeat?** Here it's the later column, unless the caller requires that one.
- **Should a saved summary have a checksum?** Here it has none, so damaged bytes often read back and give a wrong model, or one with NaNs. Adding one would change the saved format.

## Rules that must always hold
1. Every row that I add is counted exactly once, as used or as skipped, however I batch and merge.
2. A row with a missing value changes none of my means or sums.
3. Every coefficient, the intercept too, agrees with a plain fit of the same rows within its tolerance, also when a predictor only just escapes being a repeat.
4. A column that repeats the predictors before it, by README.md's rule, is never in my model, and I'm told its name. An exact combination of them never enters, however I batch and merge.
5. The validation error is what I'd get by predicting each held-back row, and those rows never shape the model.
6. A batch or a merge that's refused leaves my summary as it was.
7. A batch is refused only for a partial row, a value that's too large or too many rows, and always for those.
8. Each candidate is either in my model or named as left out, and never both.
9. The same batches and merges give me the same bits on any number of cores, with or without AVX-512.

## Other rules
- Every model has an intercept, and keeps a degree of freedom for its error. So k predictors take k + 2 complete rows.
- An infinity is refused as too large, and isn't taken as missing. But a row with a missing value is skipped, whatever else it holds.
- Bytes that give two columns the same name don't read back as a summary.
- A predictor that has entered is never removed, even if later ones make it useless.
- A repeat is named with its largest parts: as many as it takes for it to repeat just those, and for the rest together to make up at most 1% of its spread.
- A repeat is named as one even if what it repeats was left out too. But at most rows − 2 columns are searched for its parts, the model's first, so with more candidates than that, a repeat of a later one is left out for another reason.
- A combination of more than about nine tenths as many columns as there are rows could match by chance. So a column that only such a combination matches is left out as `no_room` or `not_useful`, and isn't called a repeat.
- A column that varies by under 1e-140 is refused by a fit, even if it would count as constant.
- A constant target is fitted by its intercept, with no error and no `r_squared`.
- A held-back summary needs only the model's target and predictors, in any order, and at least one complete row.
- A prediction or a validation whose arithmetic overflows is refused, and never returned as an infinity or a NaN.
