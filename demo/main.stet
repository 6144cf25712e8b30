// Works out a taxi company's tariff from a million made-up trips, which arrive a day at a time.

import random
import runfit { Summary }

const days = 100
const trips_a_day = 10_000

// The true tariff is 3.00, plus 1.75 a mile, 0.40 a minute and 2.50 at night.
fn trips_of_day(day: Int) -> List<F64> {
  var rng = random.new(day), values = List<F64>()
  for _ in 0..trips_a_day {
    miles = 0.5 + 12.0 * rng.float()
    minutes = 2.0 * miles + 15.0 * rng.float()
    night = if rng.chance(0.3) { 1.0 } else { 0.0 }
    passengers = F64(1 + rng.below(4))
    fare = 3.0 + 1.75 * miles + 0.4 * minutes + 2.5 * night + rng.normal()

    // Now and then the meter's clock fails. A missing value is written as NaN.
    logged_minutes = if rng.chance(0.01) { F64.nan() } else { minutes }
    values.extend([fare, miles, 1.609344 * miles, logged_minutes, night, passengers, 4.0])
  }

  values
}

fn main() {
  columns = ["fare", "miles", "kilometers", "minutes", "night", "passengers", "wheels"]
  var training = Summary.new(columns), held_back = Summary.new(columns)
  for day in 0..days {
    var today = Summary.new(columns)
    today.add(trips_of_day(day))
    if day % 5 == 4 { held_back.merge(today) } else { training.merge(today) }
  }

  model = runfit.fit(training, "fare")
  validation = model.validate(held_back)

  Console.print("Fitted to {training.rows()} trips, and skipped {training.skipped}.\n")
  Console.print("{model}\n")
  Console.print("On {validation.rows} held-back trips, the RMSE is {validation.rmse.to_fixed(3)}.")
}
