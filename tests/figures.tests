// Comparing numbers with the figures that a worked case gives.

// Whether a number rounds to this figure, at the places that it shows.
pub fn shows(number: F64?, figure: Str) -> Bool {
  places = (figure.cut('.').1 else "").size
  number?.to_fixed(places) == figure
}

pub fn expect_figures(numbers: [F64], figures: [Str]) {
  expect numbers.size == figures.size
  for at, number in numbers { expect shows(number, figures[at]) }
}
