// Each night's dark hours.
import calls
import server/backend { Now, Staff, User }
import ../share/hours
import ../share/hours { Hour }
import ../share/labels
import ./marking { Marks, Sheet }
import ./state { State }

export query sheet(_: Staff, db: State, now: Now) -> Sheet {
  Sheet {
    subject: :darkness(Set.of(db.taken_off.all().keys())),
    now,
    marked: Set.of(db.dark_hours.all().keys()),
    reserved: Set.of(db.reservations.all().keys()),
  }
}

export mutation mark(_: Staff, edit db: State, now: Now, marks: Marks) {
  // The almanac never brings back an hour that was taken off, however old the editor's screen is.
  claim every hour in marks.from_almanac {
    if succeeds and (old db).taken_off.has(hour) and not (old db).dark_hours.has(hour) {
      not db.dark_hours.has(hour)
    }
  }

  // An hour that's marked by hand is dark, whatever was done to it before.
  claim every hour in marks.added {
    if succeeds and not marks.from_almanac.has(hour) { db.dark_hours.has(hour) }
  }

  marks.check_dates(now)
  for hour in marks.removed {
    invariant has_only_taken_off(old db, db)

    if db.reservations.has(hour) {
      fail calls.invalid("{labels.hour(hour)} is reserved. Release it on the calendar first.")
    }

    take_off(edit db, hour)
  }

  spec cleared = db
  for hour in marks.added {
    invariant every other: Hour {
      if marks.added.has(other)
          and not _rest.has(other)
          and not (marks.from_almanac.has(other) and cleared.taken_off.has(other)) {
        db.dark_hours.has(other) and not db.taken_off.has(other)
      } else {
        is_unchanged(cleared, db, other)
      }
    }

    if marks.from_almanac.has(hour) and db.taken_off.has(hour) { continue }
    db.dark_hours.put(hour, ())
    db.taken_off.remove(hour)
  }
}

pub fn take_off(edit db: State, hour: Hour) {
  if not db.dark_hours.has(hour) { return }
  db.dark_hours.remove(hour)
  db.taken_off.put(hour, ())
}

// What any number of calls to `take_off` do.
pub spec fn has_only_taken_off(before: State, after: State) -> Bool {
  every hour: Hour {
    is_unchanged(before, after, hour)
      or (before.dark_hours.has(hour)
        and not after.dark_hours.has(hour)
        and after.taken_off.has(hour))
  }
}

spec fn is_unchanged(before: State, after: State, hour: Hour) -> Bool {
  after.dark_hours.row(hour) == before.dark_hours.row(hour)
    and after.taken_off.row(hour) == before.taken_off.row(hour)
}
