// Each night's dark hours.
import calls
import server/backend { Now, Staff, User }
import ../share/hours
import ../share/hours { Hour }
import ../share/labels
import ./marking { Marks, Sheet }
import ./state { State }

export query sheet(_: Staff, db: State, now: Now) -> Sheet {
  Sheet {
    now,
    marked: Set.of(db.dark_hours.all().keys()),
    reserved: Set.of(db.reservations.all().keys()),
  }
}

export mutation mark(_: Staff, edit db: State, now: Now, marks: Marks) {
  marks.check_dates(now)
  for hour in marks.removed {
    if db.reservations.has(hour) {
      fail calls.invalid("{labels.hour(hour)} is reserved. Release it on the calendar first.")
    }

    db.dark_hours.remove(hour)
  }

  for hour in marks.added { db.dark_hours.put(hour, ()) }
}
