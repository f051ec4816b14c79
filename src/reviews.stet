// How a project's status changes. A scheduler gives verdicts, and its astronomer can withdraw it or
// propose it again.
import calls
import calls { Seen }
import server/backend { Tx, User }
import ../share/hours
import ../share/hours { Hour }
import ../share/labels
import ./access
import ./allotments
import ./booking
import ./changes { Version }
import ./project { Note, Project, Status, Total }
import ./proposals
import ./state { State }
import ./wording

// The statuses that the user may give a project now.
pub data Choices { version: Version, statuses: List<Status> }

// Returns none unless the user is its astronomer or a scheduler.
pub fn choices(user: User, id: Str, saved: Project) -> Choices? {
  if not access.is_insider(user, saved) { return none }
  statuses = Status.all.filter(status => access.may_set_status(user, saved, status))
  Choices { version: Version(id, saved), statuses }
}

// Only an approval takes a `total`. Without one, the project gets all that it has.
export mutation set_status(
  user: User,
  edit db: State,
  edit tx: Tx,
  seen: Seen<Version>,
  status: Status,
  note: Note = "",
  total: Total? = none,
) {
  // The rules would let an approval grant a request. Any hours that it holds back stay asked for.
  claim if succeeds {
    (old db).projects.row(seen.value.id) is some(was)
      and db.projects.row(seen.value.id) is some(after)
      and after.total == (total else was.total)
      and after.total <= was.total
      and if after.total < was.total {
        status is :approved and after.requested_total == (was.requested_total else was.total)
      }
  }

  id = seen.value.id
  saved = access.confided_project(db, user, id)
  seen.check_unchanged(Version(id, saved))
  if not access.may_set_status(user, saved, status) {
    fail calls.forbidden("You can't mark this project as {status.label.lower_ascii()}.")
  }

  if status is :proposed {
    proposals.check_may_propose(db, user)
    proposals.check_history_has_room(db, id, saved)
  }

  if total is not none and status is not :approved {
    fail calls.invalid("Only an approval can set the total.")
  }

  match status {
    :approved => approve(edit db, edit tx, id, saved, total else saved.total, note)
    :on_hold => put_on_hold(edit db, edit tx, id, saved, note)
    :withdrawn => withdraw(edit db, edit tx, id, saved, note)
    :proposed | :declined => save_status(edit db, edit tx, id, saved, status, note)
  }
}

fn approve(edit db: State, edit tx: Tx, id: Str, saved: Project, total: Total, note: Str) {
  if total > saved.total {
    fail calls.invalid("An approval can give up to {labels.count(saved.total)}.", field: "total")
  }

  approved = Project { ..saved, status: :approved, was_ever_approved: true }
  given = allotments.with_total(db, id, approved, total)
  deed = wording.approval(saved, given)
  changes.save(edit db, edit tx, id, given, deed, note: note)
}

// A plan puts projects on hold this way too.
pub fn put_on_hold(edit db: State, edit tx: Tx, id: Str, saved: Project, note: Str) {
  if saved.status is not :approved { fail calls.invalid("Only an approved project can be held.") }
  save_status(edit db, edit tx, id, saved, :on_hold, note)
}

// Frees the hours that haven't begun, and ends any request.
fn withdraw(edit db: State, edit tx: Tx, id: Str, saved: Project, note: Str) {
  // It frees no other project's hour. The proof that each freed hour is in a history needs this.
  claim every hour: Hour {
    db.reservations.row(hour) == (old db).reservations.row(hour)
      or (db.reservations.row(hour) is none and (old db).reservations.row(hour)?.project_id == id)
  }

  upcoming = db.hours_held(id).filter(hour => not hours.has_begun(hour, tx.now))
  booking.free(edit db, Set.of(upcoming))
  withdrawn = Project { ..saved, status: :withdrawn, requested_total: none }
  changes.save(edit db, edit tx, id, withdrawn, wording.withdrawal(saved, upcoming), note: note)
}

// For a change of status that changes nothing else.
fn save_status(edit db: State, edit tx: Tx, id: Str, saved: Project, status: Status, note: Str) {
  deed = wording.new_status(status)
  changes.save(edit db, edit tx, id, Project { ..saved, status }, deed, note: note)
}
