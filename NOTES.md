# Notes

## Rules that must always hold
1. Every row that I add is counted exactly once, as used or as skipped, and both counts stay exact, however I batch, merge and take out. A row with a missing value, or with a weight of zero or NaN, is skipped, and changes none of my means or sums, nor the total weight.
2. A batch is refused only for a partial row, too many rows, weights that aren't one for each row, or a used row with a value that's too large or a weight outside 1e-9 to 1e9, and always for those.
3. A batch, a merge or a take-out that's refused leaves my summary as it was.
4. The same batches, merges and take-outs give me the same bits on any number of cores, with or without AVX-512.
5. A weight says how precise a row is, and doesn't stand for more rows. Multiplying every weight by one number changes no model, but for rounding.
6. Every coefficient, the intercept too, agrees with a plain weighted fit of the same rows within its tolerance, however uneven the weights are, however I batch, merge and take out rows that I put in, and also when a predictor only just escapes being a repeat.
7. Each candidate is either in my model or named as left out, and never both.
8. A column that repeats the predictors before it, by README.md's rule, is never in my model, and nor is an exact combination of them, however I batch, merge and take out. I'm told that it's a repeat. But if wear hides that, or could be what keeps any candidate out, by README.md's rule, then the candidate is lost: the fit is refused, or if I ask, the candidate is left out as lost. A column whose variation a take-out has drowned is never called constant.
9. A model's or a validation's error is within 1% of what the rows themselves give, or else it's marked and is no less. For a validation, that's what I'd get by predicting each held-back row and weighting it by its own weight. No model's `r_squared` is below 0.
10. Held-back rows never guide the choice of predictors or shape the model.

## Other rules
- An infinity is refused as too large, and isn't taken as missing. But a row that's skipped for a missing value may hold anything else.
- Bytes that give two columns the same name don't read back as a summary.
- A take-out with several faults is refused for the first of these: the columns, the used rows, the skipped rows, the weight.
- A take-out that leaves no used row is accepted whatever the two summaries weigh.
- Every model has an intercept, and keeps a degree of freedom for its error. So k predictors take k + 2 used rows. But `too_few_rows` only ever asks for one more row than there is, or for 2, even if the required predictors take more.
- A predictor that has entered is never removed, even if later ones make it useless.
- If two copies of a column are both required, the first in `required` is kept.
- A repeat is named with its largest parts: as many as it takes for subtracting just those, with the same multiples, to meet the rule for a repeat, and for the rest together to make up at most 1% of its spread.
- A repeat is named as one even if what it repeats was left out too. But at most rows − 2 columns are searched for its parts, the model's first, so with more candidates than that, a repeat of a later one is left out for another reason. So is one that's no use or has no room anyway, if wear hides that it repeats a column that was left out.
- A combination of more than about nine tenths as many columns as there are rows could match by chance. So a column that only such a combination matches is left out as `no_room`, `not_useful` or `rounding`, and isn't called a repeat.
- A column that varies by under 1e-140 is refused by a fit, even if it would count as constant.
- A constant target is fitted by its intercept, with no error, no mark and no `r_squared`.
- A fit with several lost columns is refused for the target, or else the first that's past a wear of 1e6, or else the first that wear could keep out. Only those that it can't leave out count.
- A held-back summary needs only the model's target and predictors, in any order, and at least one used row.
- A prediction or a validation whose arithmetic overflows is refused, and never returned as an infinity or a NaN.
