// The calendar is paged eight weeks at a time, which is about two cycles of the Moon.
import time
import time { Date }

pub const nights_per_page = 56

// This stays put if the result would be outside the years 0 to 9999.
pub fn shifted(night: Date, days: Int) -> Date { night.plus_days(days) else night }

// The first and last nights of the page that has `week`. One page starts with tonight's week.
pub fn page_with(week: Date, tonight: Date) -> (Date, Date) {
  first = shifted(week, -time.days_between(tonight.monday(), week).floor_mod(nights_per_page))
  (first, shifted(first, nights_per_page - 1))
}

pub fn nights_from(monday: Date) -> List<Date> { monday.through(shifted(monday, 6)) }
