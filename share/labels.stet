// How nights and hours are written, on the page and in the server's refusals.
import time
import time { Date }
import ./hours
import ./hours { Hour }

const weekdays: [Str; 7] = ["Mon", "Tue", "Wed", "Thu", "Fri", "Sat", "Sun"]

pub fn weekday(date: Date) -> Text { weekdays[date.weekday() - 1] }

pub fn day(date: Date) -> Text {
  "{date.day} {time.month_names[date.month - 1].first_bytes(3)}"
}

// This has the year, since the calendar goes two years ahead and a history lasts for good.
pub fn night(date: Date) -> Text { "{weekday(date)} {day(date)} {date.year}" }

// The time once this many of a night's hours have passed.
pub fn clock(hours_passed: Int) -> Text { "{hours.oclock(hours_passed).zero_pad(2)}:00" }

// An hour after midnight is still named for the evening before it.
pub fn hour(start: Hour) -> Text {
  "{night(hours.night_of(start))}, {clock(hours.slot_of(start))}"
}

pub fn count(number: Int) -> Text { number.with_noun("hour", "hours") }

// One of `hours.runs`, from its start to its end.
pub fn run(adjoining: [Hour]) -> Text {
  "{hour(adjoining[0])}–{clock(hours.slot_of(adjoining[0]) + adjoining.size)}"
}

// Names every run, earliest first, since a history has no other record of them.
pub fn several(chosen: [Hour]) -> Text { hours.runs(chosen).map(it => run(it)).join("; ") }

// The date that a calendar shows during an hour after midnight.
pub fn morning_of(start: Hour) -> Text? {
  if hours.oclock(hours.slot_of(start)) >= 12 { return none }
  night(try hours.night_of(start).plus_days(1))
}

pub fn list(names: [Text]) -> Text {
  if names.size < 2 { return names.join("") }
  "{names[..names.size - 1].join(", ")} and {names[names.size - 1]}"
}
