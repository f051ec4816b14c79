// The telescope's calendar. A night has twelve hours, from 19:00 to 07:00 in Namibia, and is named
// for the date of its evening. The sky there is never fully dark outside those.
import time
import time { Date }

pub const per_night = 12

// The hours of all the nights are numbered in order, from 19:00 on 1 January 1970. Daytime has no
// numbers, so nothing can be planned for it. The range is that of a Date.
pub type Hour = Int where -719_528 * per_night <= it < 2_932_897 * per_night

// An hour's place in its night.
pub type Slot = Int where 0 <= it < per_night

// Namibia has had no daylight saving time since 2017.
const ahead_of_utc = 2
const evening_oclock = 19
const ms_per_hour = 3_600_000

pub fn at(night: Date, slot: Slot) -> Hour { night.day_number() * per_night + slot }

pub fn night_of(hour: Hour) -> Date { Date.from_day_number(hour.floor_div(per_night)) }

pub fn slot_of(hour: Hour) -> Slot { hour.floor_mod(per_night) }

pub fn of_night(night: Date) -> List<Hour> { List.filled_by(per_night, slot => at(night, slot)) }

// What a clock in Namibia shows, from 0 to 23, once this many of a night's hours have passed.
pub fn oclock(hours_passed: Int) -> Int { (evening_oclock + hours_passed) % 24 }

pub fn start_of(hour: Hour) -> Moment {
  since_1970 = hour.floor_div(per_night) * 24 + evening_oclock - ahead_of_utc + slot_of(hour)
  Moment.from_ms(since_1970 * ms_per_hour)
}

pub fn has_begun(hour: Hour, now: Moment) -> Bool { start_of(hour) <= now }

// The night that's under way, or else the next one. It moves on at 07:00.
pub fn tonight(now: Moment) -> Date { time.date(now - 1h * (oclock(per_night) - ahead_of_utc)) }

pub const max_nights_ahead = 730

pub fn is_too_far_ahead(hour: Hour, now: Moment) -> Bool {
  time.days_between(tonight(now), night_of(hour)) > max_nights_ahead
}

// Whether an hour may be added to the dark hours or a window, or taken out of them.
pub fn can_be_marked(hour: Hour, now: Moment) -> Bool {
  // This uses the clock and not the dates, so that it would notice a slip in the count of nights.
  claim if result and now >= Moment.epoch() { now < start_of(hour) < now + 731 * 24h }
  claim if now < start_of(hour) <= now + 730 * 24h { result }

  not has_begun(hour, now) and not is_too_far_ahead(hour, now)
}

// Groups hours into runs, in order. A run's hours follow one another in a single night.
pub fn runs(chosen: [Hour]) -> List<List<Hour>> {
  var found = List<List<Hour>>()
  for hour in chosen.sorted() {
    if slot_of(hour) > 0 and found.last()?.last() == hour - 1 {
      found[found.size - 1].push(hour)
    } else {
      found.push([hour])
    }
  }

  found
}
