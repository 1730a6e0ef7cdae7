// How the screens write times, days and places.
import locale
import time { Date }
import ../../share/handover { Placement }
import ../../share/walk { target_minutes }

pub fn duration(minutes: Int) -> Text {
  if minutes < 60 { "{minutes} min" } else { "{minutes / 60} h {(minutes % 60).zero_pad(2)} min" }
}

pub fn change(minutes: Int) -> Text {
  if minutes < 0 { "−{duration(-minutes)}" } else { "+{duration(minutes)}" }
}

pub fn against_target(minutes: Int) -> Text {
  over = minutes - target_minutes
  if over == 0 { return "on target" }
  "{duration(over.abs())} {if over > 0 { "over" } else { "under" }} target"
}

pub fn addresses(count: Int) -> Text { count.with_noun("address", "addresses") }

pub fn placement(chosen: Placement) -> Text {
  place = if chosen.after is some(previous) {
    "after {previous.title()}"
  } else {
    "straight from the office"
  }

  "{place}, {if chosen.is_reversed { "high" } else { "low" }} numbers first"
}

pub fn day(date: Date) -> Text { "{locale.date(date, :short_weekday)}, {locale.date(date)}" }

expect [59, 60, 188].map(it => duration(it)) == ["59 min", "1 h 00 min", "3 h 08 min"]

expect [179, 180, 181].map(it => against_target(it))
  == ["1 min under target", "on target", "1 min over target"]
