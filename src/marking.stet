// A change to a set of hours, which is either the dark hours or a project's window.
import calls
import ../share/hours
import ../share/hours { Hour }
import ../share/labels

// Which of the two is being marked, with the other hours that its editor has to know of.
pub type Subject =
  | darkness(taken_off: Set<Hour>)  // "Fill in" leaves those out.
  | window(dark_hours: Set<Hour>)   // Those are drawn behind it.

// What an editor starts from.
pub data Sheet {
  subject: Subject,
  now: Moment,
  marked: Set<Hour>,
  reserved: Set<Hour>,  // These can't be unmarked.
}

// This names only the hours that the person changed, so it can't undo someone else's change to any
// other hour, however old their screen is. The hours are removed first, and then added.
pub data Marks {
  added: Set<Hour> = Set(),
  removed: Set<Hour> = Set(),
  from_almanac: Set<Hour> = Set(),  // those of `added` that weren't marked by hand
}

pub fn Marks.check_dates(self, now: Moment) {
  claim succeeds == every hour: Hour {
    if @added.has(hour) or @removed.has(hour) { hours.can_be_marked(hour, now) }
  }

  for hour in @added { check_date(hour, now) }
  for hour in @removed { check_date(hour, now) }
}

fn check_date(hour: Hour, now: Moment) {
  if hours.has_begun(hour, now) {
    fail calls.invalid("{labels.hour(hour)} has already begun, so it can't be changed.")
  }

  if hours.is_too_far_ahead(hour, now) {
    fail calls.invalid("The calendar only goes two years ahead.")
  }
}
