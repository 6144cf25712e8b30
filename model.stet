// A fitted model, in the units of the data.

import math
import unicode
import ./fitting/selection { Choice }
import ./fitting/sweep { Solution }
import ./left_out { LeftOut }
import ./model/validation { Part, Validation }
import ./problem { Problem }
import ./summary { Summary }
import ./sums/precise { Precise }
import ./sums/resolution { rounding }

pub data Term {
  name: Text,
  coefficient: F64,
  // The usual least-squares uncertainty, which assumes independent errors whose variance is
  // inversely proportional to their rows' weights.
  standard_error: F64,
  // How far rounding may have moved the coefficient from that of an exact fit to the same rows.
  tolerance: F64,
}

pub type Model {
  pub readonly target: Text,
  // The number of used rows that it was fitted to.
  pub readonly rows: Int,
  pub readonly intercept: Term,
  // The predictors, in the order that they entered.
  pub readonly terms: List<Term>,
  // Every other candidate, in the order of the columns.
  pub readonly left_out: List<LeftOut>,
  // The estimated standard deviation of the error of a row of average weight.
  pub readonly residual_error: F64,
  // Whether the sums can't resolve that error to 1%, so that it's only an upper bound. So then are
  // the standard errors.
  pub readonly error_is_bound: Bool,
  // The share of the target's variance that's explained, or none if the target is constant.
  pub readonly r_squared: F64?,
  // Predictions start from the training means. Starting from the intercept would lose digits.
  target_mean: Precise,
  predictor_means: List<Precise>,
}

pub fn of(training: Summary, take choice: Choice) -> Model {
  spec columns = (old choice).solution.predictors

  claim result.terms.size == columns.size
    and every at, term in result.terms { training.columns.get(columns[at]) == term.name }
  claim result.left_out == (old choice).left_out and result.rows == training.rows()
  claim training.columns.get((old choice).solution.target) == result.target

  Choice { solution, left_out } = take choice
  (target, worn_lengths) = (solution.target, solution.worn_lengths[..])
  spare_rows = training.rows() - solution.predictors.size - 1

  // The standard deviation of the error of a row of weight 1.
  unit_error = worn_lengths[target] * (solution.unexplained / F64(spare_rows)).sqrt()

  // A bound on the error can pass the target's whole length, but a fit never leaves more than that.
  r_squared = if worn_lengths[target] > 0.0 {
    length = training.moments.length(target) / worn_lengths[target]
    some(max(1.0 - solution.unexplained / length.powi(2), 0.0))
  } else {
    none
  }

  terms = List.filled_by(solution.predictors.size, at => {
    column = solution.predictors[at]
    to_units = worn_lengths[target] / worn_lengths[column]
    Term {
      name: training.columns[column],
      coefficient: solution.coefficients[at] * to_units,
      standard_error: unit_error * solution.inverse_row(at)[at].sqrt() / worn_lengths[column],
      tolerance: solution.tolerance(at) * to_units,
    }
  })

  Model {
    target: training.columns[target],
    rows: training.rows(),
    intercept: intercept(training, solution, terms, unit_error),
    terms,
    left_out,
    residual_error: unit_error / (training.total_weight() / F64(training.rows())).sqrt(),
    error_is_bound: solution.is_bound,
    r_squared,
    target_mean: training.moments.means[target],
    predictor_means: solution.predictors.map(column => training.moments.means[column]),
  }
}

// No two columns have one name, so terms can be counted by either.
pub proof fn count_by_name(terms: [Term], columns: [Size], names: [Text], name: Str) {
  require every at, each in names { not names[..at].has(each) }
  require terms.size == columns.size,
    every at, term in terms { names.get(columns[at]) == term.name }
  claim terms.count(term => term.name == name)
    == if names.find(name) is some(column) { columns.count_of(column) } else { 0 }

  if terms.size > 0 {
    count_by_name(terms[..terms.size - 1], columns[..columns.size - 1], names, name)
  }
}

// The fit passes through the means, so the intercept is its prediction from there back to zero.
fn intercept(training: Summary, solution: Solution, terms: [Term], unit_error: F64) -> Term {
  means = training.moments.means.map(mean => mean.high)
  weight = training.total_weight()
  sizes = List.filled_by(means.size, at => {
    means[at].abs()
      + solution.worn_lengths[at] / weight.sqrt() * training.moments.weight_wear().sqrt()
  })

  distances = solution.predictors.map(column => means[column] / solution.worn_lengths[column])

  var coefficient = means[solution.target], leverage = 1.0 / weight
  var tolerance = rounding * sizes[solution.target]
    + solution.tolerance_of_sum(distances) * solution.worn_lengths[solution.target]
  for at, a in solution.predictors {
    term = terms[at]
    coefficient -= term.coefficient * means[a]
    tolerance += rounding * term.coefficient.abs() * sizes[a]
    leverage += distances[at] * math.dot(solution.inverse_row(at), distances)
  }

  Term { name: "(intercept)", coefficient, standard_error: unit_error * leverage.sqrt(), tolerance }
}

// Returns none if the column isn't one of the model's predictors.
pub fn Model.term(self, name: Str) -> read Term? { @terms.first_where(term => term.name == name) }

// Predicts the target of one row, given a function that looks up the row's value for a predictor.
// Returns none if one of those is absent or NaN.
pub fn Model.predict(self, value_of: fn(Str) -> F64?) -> F64? fails Problem {
  var values = List<F64>()
  for term in @terms { values.push(try value_of(term.name)) }
  if values.any(value => value.is_nan()) { return none }

  var prediction = @target_mean
  for at, term in @terms {
    deviation = Precise { high: values[at] }.minus(@predictor_means[at])
    prediction = prediction.plus(term.coefficient * deviation)
  }

  if not prediction.high.is_finite() { fail :overflow }
  prediction.high
}

// Measures the error on a summary's rows. It needs the target and the predictors, in any order.
pub fn Model.validate(self, held_back: Summary) -> Validation fails Problem {
  target = Part { column: held_back.position(@target), multiple: 1.0, training_mean: @target_mean }
  var parts: List<Part> = [target]
  for at, term in @terms {
    column = held_back.position(term.name)
    parts.push(Part { column, multiple: -term.coefficient, training_mean: @predictor_means[at] })
  }

  validation.of(held_back, parts)
}

// A table of the terms, a line if the error is only a bound, and one for each candidate that was
// left out.
Model is Shown {
  fn text(self) -> Text {
    var cells: List<List<Text>> = [[@target, "coefficient", "standard error"]]
    for term in [@intercept] + @terms {
      cells.push([term.name, rounded(term.coefficient, 7), rounded(term.standard_error, 3)])
    }

    var lines: Text = unicode.format_table(cells, [:left, :right, :right]).trim_end()
    if @error_is_bound {
      lines.add("\nrounding: the error is at most about {rounded(@residual_error, 3)}, ")
      lines.add("and the standard errors are upper bounds too")
    }

    lines + @left_out.map(column => "\nleft out: {column}").join("")
  }
}

// Coefficients come in any scale, so a fixed number of decimal places could show one as 0.
fn rounded(value: F64, significant: Int) -> Text {
  (digits, exponent) = value.abs().decimal_digits() else return "{value}"
  dropped = max("{digits}".size - significant, 0)
  step = 10.pow(dropped)
  "{F64.from_decimal((digits + step / 2) / step, exponent + dropped).copysign(value)}"
}

test rounded {
  0.0, 3         => "0"
  1.5, 3         => "1.5"
  -999.96, 3     => "-1000"
  1.23456e-20, 3 => "1.23e-20"
}
