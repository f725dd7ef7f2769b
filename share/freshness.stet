// When an answer has grown too old to trust.
import time { Date }
import ./questions { ShelfLife }

// Returns the first day on which an answer is stale.
pub fn expiry(confirmed_on: Date, shelf_life: ShelfLife) -> Date {
  // It's the same day of a later month, or that month's last day if it's too short.
  claim result.year * 12 + result.month == confirmed_on.year * 12 + confirmed_on.month + shelf_life
  claim result.day == min(confirmed_on.day, time.month_length(result.year, result.month))

  // Nobody is asked again on the day that they answered.
  claim result > confirmed_on

  confirmed_on.plus_months(shelf_life) else panic("dates come from the clock, long before 9999")
}

// The brief's rule, worked out on the calendar and not by `expiry`. An answer is good on each day
// before its shelf life is up.
pub spec fn lasts(confirmed_on: Date, shelf_life: ShelfLife, day: Date) -> Bool {
  months = (day.year - confirmed_on.year) * 12 + day.month - confirmed_on.month
  months < shelf_life
    or (months == shelf_life
      and day.day < min(confirmed_on.day, time.month_length(day.year, day.month)))
}

// How an answer stands, looking from today to a chosen day.
pub type Standing =
  | blank
  | unfit     // It no longer fits its question, and so counts as a blank, whatever its date.
  | expired   // It's stale already.
  | expiring  // It's good today, but will be stale on the day.
  | fresh

// Goes by the dates alone. `expires_on` is none if there's no answer.
pub fn standing(expires_on: Date?, today: Date, day: Date) -> Standing {
  claim result is not :unfit
  claim (result is :blank) == (expires_on is none)
  claim if expires_on is some(end) {
    (result is :expired) == (end <= today) and (result is :fresh) == (today < end and day < end)
  }

  first_stale_day = expires_on else return :blank
  if first_stale_day <= today { return :expired }
  if first_stale_day <= day { :expiring } else { :fresh }
}

// Whether a form asks about a detail, so that it's good on `day`. For a member's ordinary form,
// that's today. Before an event it asks early, unless even today's answer would run out by then.
pub fn is_due(confirmed_on: Date?, shelf_life: ShelfLife, today: Date, day: Date) -> Bool {
  // The ordinary form holds the blank and expired details, and no others.
  claim if day == today {
    result
      == (confirmed_on is none or (confirmed_on is some(on) and expiry(on, shelf_life) <= today))
  }

  // Nobody is asked early in vain, since answering today makes the detail good on the day.
  claim if result and confirmed_on is some(on) and lasts(on, shelf_life, today) {
    not lasts(on, shelf_life, day) and lasts(today, shelf_life, day)
  }

  // Whoever finishes the form is up to date on the day, if any answer could last that long.
  claim if not result and lasts(today, shelf_life, day) {
    confirmed_on is some(on) and lasts(on, shelf_life, day)
  }

  // Every form can be finished, however far off the day is.
  claim if confirmed_on == today { not result }

  match standing(confirmed_on.map(on => expiry(on, shelf_life)), today, day) {
    :blank | :unfit | :expired => true
    :expiring => day < expiry(today, shelf_life)
    :fresh => false
  }
}
