// The slow, obvious way, from the rows themselves. It calls nothing of the package's.
//
// Where `weights` is left out, each row's weight is 1.

import math

pub fn complete(rows: [List<F64>]) -> List<List<F64>> {
  rows.filter(row => not row.any(value => value.is_nan()))
}

// The rows that aren't skipped, and their weights.
pub fn used(rows: [List<F64>], weights: [F64]) -> (List<List<F64>>, List<F64>) {
  var kept = List<List<F64>>(), kept_weights = List<F64>()
  for at, weight in or_ones(weights, rows.size) {
    if weight == 0.0 or weight.is_nan() or rows[at].any(value => value.is_nan()) { continue }
    kept.push(rows[at])
    kept_weights.push(weight)
  }

  (kept, kept_weights)
}

fn or_ones(weights: [F64], rows: Size) -> List<F64> {
  if weights.is_empty() { List.filled(rows, 1.0) } else { copy weights }
}

pub fn column(rows: [List<F64>], at: Int) -> List<F64> { rows.map(row => row[at]) }

pub fn mean(values: [F64], weights: [F64] = []) -> F64 {
  amounts = or_ones(weights, values.size)
  math.exact_dot(values, amounts) / math.exact_sum(amounts)
}

// Each later pass removes what rounding the mean left behind. With uneven weights it takes three,
// as the spread can be far less than the mean's last bit.
pub fn centered(values: [F64], weights: [F64] = []) -> List<F64> {
  var rest = copy values
  for _ in 0..3 {
    middle = mean(rest, weights)
    for edit value in rest { value -= middle }
  }

  rest
}

// Each value times the root of its weight, so that plain sums of products are the weighted ones.
pub fn scaled(values: [F64], weights: [F64]) -> List<F64> {
  amounts = or_ones(weights, values.size)
  List.filled_by(values.size, at => values[at] * amounts[at].sqrt())
}

pub fn deviations(values: [F64], weights: [F64]) -> List<F64> {
  scaled(centered(values, weights), weights)
}

pub fn length(values: [F64]) -> F64 { math.exact_dot(values, values).sqrt() }

pub fn spread(values: [F64], weights: [F64]) -> F64 {
  length(deviations(values, weights)) / math.exact_sum(or_ones(weights, values.size)).sqrt()
}

// The lists begin with the intercept.
pub data Fit {
  coefficients: List<F64>,
  standard_errors: List<F64>,
  squared_error: F64,
  spare_rows: Int,
}

// Least squares by Gram-Schmidt on the rows, which never forms a matrix of cross products.
pub fn fit(rows: [List<F64>], target: Int, predictors: [Int], weights: [F64] = []) -> Fit {
  size = predictors.size + 1
  var basis = List<Direction>()
  for at in 0..size {
    var next = Direction {
      values: scaled(List.filled(rows.size, 1.0), weights),
      recipe: List.filled(size, 0.0),
    }

    next.recipe[at] = 1.0
    if at > 0 {
      next.values = deviations(column(rows, predictors[at - 1]), weights)
      next.recipe[0] = -mean(column(rows, predictors[at - 1]), weights)
    }

    next.remove(basis)
    scale = length(next.values)
    basis.push(Direction {
      values: next.values.map(x => x / scale),
      recipe: next.recipe.map(x => x / scale),
    })
  }

  var residual = Direction {
    values: deviations(column(rows, target), weights),
    recipe: List.filled(size, 0.0),
  }

  residual.recipe[0] = -mean(column(rows, target), weights)
  residual.remove(basis)

  spare_rows = rows.size - size
  deviation = length(residual.values) / F64(spare_rows).sqrt()
  Fit {
    coefficients: residual.recipe.map(amount => -amount),
    standard_errors: List.filled_by(
      size,
      at => deviation * length(basis.map(unit => unit.recipe[at])),
    ),
    squared_error: length(residual.values).powi(2),
    spare_rows,
  }
}

// A value for each row, and how much of the intercept and of each predictor went into them.
type Direction { values: List<F64>, recipe: List<F64> }

fn Direction.remove(edit self, basis: [Direction]) {
  for _ in 0..2 {
    for unit in basis {
      amount = math.dot(unit.values, @values)
      for at, edit value in @values { value -= amount * unit.values[at] }
      for at, edit part in @recipe { part -= amount * unit.recipe[at] }
    }
  }
}

// Whether a candidate is constant, by the README's rule with its bar times `slack`.
pub fn is_constant(values: [F64], slack: F64, weights: [F64] = []) -> Bool {
  spread(values, weights) <= slack * 5e-16 * mean(values, weights).abs()
}

// Whether a column repeats some others, by the README's rule with each bar times `slack`.
pub fn repeats(rows: [List<F64>], at: Int, others: [Int], slack: F64, weights: [F64] = []) -> Bool {
  best = fit(rows, at, others, weights)
  own = length(deviations(column(rows, at), weights))
  var parts = own
  for number, other in others {
    parts += best.coefficients[number + 1].abs() * length(deviations(column(rows, other), weights))
  }

  left = best.squared_error.sqrt() / slack
  left <= 1e-6 * parts or (left <= 1e-5 * parts and left <= 0.01 * own)
}

// Forward selection that fits the rows again for every candidate at every step.
pub fn select(rows: [List<F64>], target: Int, weights: [F64] = []) -> List<Int> {
  var chosen = List<Int>()
  loop {
    others =
      List.filled_by(rows[0].size, at => Int(at)).filter(at => at != target and not chosen.has(at))
    best = others.min_by(at => fit(rows, target, chosen + [at], weights).squared_error)
      else return chosen

    larger = fit(rows, target, chosen + [best], weights)
    t = larger.coefficients[chosen.size + 1] / larger.standard_errors[chosen.size + 1]
    if t * t <= 4.0 or t * t <= F64(rows.size).ln() { return chosen }
    chosen.push(best)
  }
}
