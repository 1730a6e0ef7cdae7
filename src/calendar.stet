// The office's days, which follow UK time wherever the server or a browser is.
import time { Date }
import tzdata

pub fn today(now: Moment) -> Date {
  claim day_of(now) == result

  zone = tzdata.load("Europe/London") else panic("tzdata has London")
  zone.to_local(now).date
}

// This is `today` for proofs, which can't count on code that may panic.
pub spec fn day_of(at: Moment) -> Date? {
  opaque
  tzdata.load("Europe/London")?.to_local(at).date
}

pub fn days_after(day: Date, days: Int) -> Date {
  day.plus_days(days) else panic("the clock is past the year 9999")
}

pub fn in_words(day: Date) -> Text { "{time.month_names[day.month - 1]} {day.day}" }

test "the day turns at the office's midnight, in summer and in winter" {
  expect "{today(time.parse("2027-06-30T23:30:00Z") else never)}" == "2027-07-01"
  expect "{today(time.parse("2027-01-30T23:30:00Z") else never)}" == "2027-01-30"
}
