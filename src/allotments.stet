// How a scheduler gives a project fewer hours than it asks for.
import calls
import calls { Seen }
import server/backend { Now, Staff, Tx, User }
import ../share/labels
import ./access
import ./changes { Version }
import ./demand
import ./project { Note, Project, Total }
import ./sharing
import ./state { State }
import ./wording

// The largest total at which the project, if approved, would add nothing to the other approved
// projects' joint shortfall. It's only advice.
export query hours_that_fit(staff: Staff, db: State, now: Now, id: Text) -> Int {
  saved = access.visible_project(db, User.of_staff(staff), id)
  var others = demand.contenders(db, now)
  others.retain(other => other.id != id)
  db.held(id) + sharing.room_among(others, saved.window.filter(hour => db.is_free(hour, now)))
}

// Returns the project with this total. The hours that are held back stay asked for.
pub fn with_total(db: State, id: Str, take saved: Project, total: Total) -> Project {
  if total < db.held(id) {
    fail calls.invalid(
      "This project already holds {labels.count(db.held(id))}, so its total can't be lower.",
      field: "total",
    )
  }

  asked = saved.requested_total else saved.total
  Project { ..saved, total, requested_total: if total < asked { asked } else { none } }
}

export mutation cut(
  staff: Staff,
  edit db: State,
  edit tx: Tx,
  seen: Seen<Version>,
  total: Total,
  note: Note = "",
) {
  // It cuts the version that was seen, and what's held back stays asked for.
  claim if succeeds {
    (old db).projects.row(seen.value.id) is some(was)
      and db.projects.row(seen.value.id) is some(after)
      and was.revision == seen.value.revision
      and was.status is :approved | :on_hold
      and after.status == was.status
      and after.total == total < was.total
      and after.requested_total == (was.requested_total else was.total)
  }

  id = seen.value.id
  saved = access.visible_project(db, User.of_staff(staff), id)
  seen.check_unchanged(Version(id, saved))
  save_cut(edit db, edit tx, id, saved, total, note)
}

pub fn save_cut(edit db: State, edit tx: Tx, id: Str, saved: Project, total: Total, note: Str) {
  if not saved.status.has_allotment() {
    fail calls.invalid("Only a project that's approved or on hold can be cut.")
  }

  if total >= saved.total {
    fail calls.invalid("A cut has to leave less than {labels.count(saved.total)}.", field: "total")
  }

  given = with_total(db, id, saved, total)
  deed = wording.cut(saved, given)
  changes.save(edit db, edit tx, id, given, deed, note: note)
}
