// A fit is refused, and doesn't guess, when a take-out's rounding could be what it's looking at.

import runfit { Options, Summary, fit }
import ./remainders { reasons, withdrawing }
import ./samples { tabulate }
import ./store_days { between, by_customers, customers, days, price, promo, shows, spend, weighted }

test "a withdrawn fill value gets the fit refused, however wild it is" {
  summary = withdrawing(by_customers(), [44.0, each(1e15, 1e20, 3.4e38), 0.0])
  expect fit(summary, "spend") fails :lost_to_rounding("price")
}

test "so does one in the target" {
  summary = withdrawing(by_customers(), [1e20, 8.0, 0.0])
  expect fit(summary, "spend") fails :lost_to_rounding("spend")
}

test "a drowned column isn't taken for a constant because its mean is large" {
  summary = tabulate(["y", "pressure"], 1000, day => [spend(day), 1004.0 + price(day)])
  expect fit(withdrawing(summary, [44.0, 99_999_999.0]), "y") fails :lost_to_rounding("pressure")
}

fn minute(m: Int) -> Summary {
  y = 20.0 + F64(m % 7 - 3) / 10.0 + F64(m % 1440) / 100.0
  tabulate(["y", "time"], 1, _ => [y, 1.8e9 + 60.0 * F64(m)])
}

test "an hour's window has its timestamp for months, and is then refused" {
  set_time_limit(120s)
  var window = minute(0)
  for m in 1..500 * 1440 {
    window.merge(minute(m))
    if m >= 60 { window.take_out(minute(m - 60)) }
    if (m + 1) % 1440 != 0 { continue }

    day = (m + 1) / 1440
    model = fit(window, "y") catch :lost_to_rounding("time") {
      expect day > 200
      continue
    }

    expect model.terms.size == 1
    if day == 30 {
      expect shows(model.terms[0].coefficient, "0.000163564")
      expect shows(model.residual_error, "0.206276") and not model.error_is_bound
    }
  }
}

test "a lost column only stops a validation whose error it could move" {
  model = fit(by_customers(), "spend")
  var held_back = between(1000, 1100)
  held_back.take_out(weighted(days(1000, 1100).filter(day => promo(day) == 1.0), customers))

  validation = model.validate(held_back)
  expect validation.rows == 67
    and shows(validation.rmse, "0.968338")
    and not validation.error_is_bound
  expect model.validate(withdrawing(held_back, [44.0, 8.0, 999_999_999.0])) fails :lost_to_rounding(
    "promo"
  )
}
