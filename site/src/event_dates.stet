// How the screens write an event's dates.
import locale
import time { Date }

pub fn event_dates(first_day: Date, last_day: Date) -> Text {
  if first_day == last_day { return locale.date(first_day) }
  "{locale.date(first_day)} to {locale.date(last_day)}"
}
