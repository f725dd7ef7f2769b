pub fn date(text: Str) -> Date { Date.parse(text) else panic("that isn't a date") }

test "a shelf life is counted in calendar months" {
  expect expiry(date("2027-03-01"), 6) == date("2027-09-01")
  expect expiry(date("2027-12-15"), 1) == date("2028-01-15")
  expect expiry(date("2027-08-31"), 6) == date("2028-02-29")
  expect expiry(date("2028-02-29"), 36) == date("2031-02-28")
}

test "an answer is good until the day before it expires" {
  (eve, end) = (date("2027-08-31"), date("2027-09-01"))
  expect standing(end, eve, eve) is :fresh
  expect standing(end, eve, end) is :expiring
  expect standing(end, end, end) is :expired
  expect standing(none, eve, end) is :blank
  expect standing(end, eve, date("9999-12-31")) is :expiring
}

test "an answer is asked for early only if the new one would last until the day" {
  (confirmed_on, today) = (date("2027-03-01"), date("2027-06-01"))
  expect not is_due(confirmed_on, 6, today, each(today, date("2027-08-31"), date("2027-12-01")))
  expect is_due(confirmed_on, 6, today, each(date("2027-09-01"), date("2027-11-30")))
}
