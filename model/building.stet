// Turns a search's standardized solution into a model in the units of the data.

part of model

pub fn of(training: Summary, take choice: Choice) -> Model {
  spec columns = (old choice).solution.predictors

  claim result.terms.size == columns.size
    and every at, term in result.terms { training.columns.get(columns[at]) == term.name }
  claim result.left_out == (old choice).left_out and result.rows == training.rows()
  claim training.columns.get((old choice).solution.target) == result.target

  Choice { solution, left_out } = take choice
  (target, worn_lengths) = (solution.target, solution.worn_lengths[..])
  spare_rows = training.rows() - solution.predictors.size - 1

  // The standard deviation of the error of a row of weight 1.
  unit_error = worn_lengths[target] * (solution.unexplained / F64(spare_rows)).sqrt()

  // A bound on the error can pass the target's whole length, but a fit never leaves more than that.
  r_squared = if worn_lengths[target] > 0.0 {
    length = training.moments.length(target) / worn_lengths[target]
    some(max(1.0 - solution.unexplained / length.powi(2), 0.0))
  } else {
    none
  }

  terms = List.filled_by(solution.predictors.size, at => {
    column = solution.predictors[at]
    to_units = worn_lengths[target] / worn_lengths[column]
    Term {
      name: training.columns[column],
      coefficient: solution.coefficients[at] * to_units,
      standard_error: unit_error * solution.inverse_row(at)[at].sqrt() / worn_lengths[column],
      tolerance: solution.tolerance(at) * to_units,
    }
  })

  Model {
    target: training.columns[target],
    rows: training.rows(),
    intercept: intercept(training, solution, terms, unit_error),
    terms,
    left_out,
    residual_error: unit_error / (training.total_weight() / F64(training.rows())).sqrt(),
    error_is_bound: solution.is_bound,
    r_squared,
    target_mean: training.moments.means[target],
    predictor_means: solution.predictors.map(column => training.moments.means[column]),
  }
}

// No two columns have one name, so terms can be counted by either.
pub proof fn count_by_name(terms: [Term], columns: [Size], names: [Text], name: Str) {
  require every at, each in names { not names[..at].has(each) }
  require terms.size == columns.size,
    every at, term in terms { names.get(columns[at]) == term.name }
  claim terms.count(term => term.name == name)
    == if names.find(name) is some(column) { columns.count_of(column) } else { 0 }

  if terms.size > 0 {
    count_by_name(terms[..terms.size - 1], columns[..columns.size - 1], names, name)
  }
}

// The fit passes through the means, so the intercept is its prediction from there back to zero.
fn intercept(training: Summary, solution: Solution, terms: [Term], unit_error: F64) -> Term {
  means = training.moments.means.map(mean => mean.high)
  weight = training.total_weight()
  sizes = List.filled_by(means.size, at => {
    means[at].abs()
      + solution.worn_lengths[at] / weight.sqrt() * training.moments.weight_wear().sqrt()
  })

  distances = solution.predictors.map(column => means[column] / solution.worn_lengths[column])

  var coefficient = means[solution.target], leverage = 1.0 / weight
  var tolerance = rounding * sizes[solution.target]
    + solution.tolerance_of_sum(distances) * solution.worn_lengths[solution.target]
  for at, a in solution.predictors {
    term = terms[at]
    coefficient -= term.coefficient * means[a]
    tolerance += rounding * term.coefficient.abs() * sizes[a]
    leverage += distances[at] * math.dot(solution.inverse_row(at), distances)
  }

  Term { name: "(intercept)", coefficient, standard_error: unit_error * leverage.sqrt(), tolerance }
}
