// How a project's status changes. A scheduler gives verdicts, and its astronomer can withdraw it or
// propose it again.
import calls
import calls { Seen }
import server/backend { Tx, User }
import ../share/hours
import ../share/hours { Hour }
import ../share/labels
import ./access
import ./allotments
import ./booking
import ./changes { Version }
import ./project { Note, Project, Status, Total }
import ./proposals
import ./requests
import ./state { State }

// The statuses that the user may give a project now.
pub data Choices { version: Version, statuses: List<Status> }

// Returns none unless the user is its astronomer or a scheduler.
pub fn choices(user: User, id: Str, saved: Project) -> Choices? {
  if not access.is_insider(user, saved) { return none }
  statuses = Status.all.filter(status => access.may_set_status(user, saved, status))
  Choices { version: Version(id, saved), statuses }
}

// Only an approval takes a `total`. Without one, the project gets all that it has.
export mutation set_status(
  user: User,
  edit db: State,
  edit tx: Tx,
  seen: Seen<Version>,
  status: Status,
  note: Note = "",
  total: Total? = none,
) {
  // The rules would let an approval grant a request. Any hours that it holds back stay asked for.
  claim if succeeds {
    (old db).projects.row(seen.value.id) is some(was)
      and db.projects.row(seen.value.id) is some(after)
      and after.total == (total else was.total)
      and after.total <= was.total
      and if after.total < was.total {
        status is :approved and after.requested_total == (was.requested_total else was.total)
      }
  }

  id = seen.value.id
  saved = access.confided_project(db, user, id)
  seen.check_unchanged(Version(id, saved))
  if not access.may_set_status(user, saved, status) {
    fail calls.forbidden("You can't mark this project as {status.label.lower_ascii()}.")
  }

  if status is :proposed {
    proposals.check_may_propose(db, user)
    proposals.check_history_has_room(db, id, saved)
  }

  if total is some(chosen) {
    if status is not :approved { fail calls.invalid("Only an approval can set the total.") }
    if chosen > saved.total {
      fail calls.invalid("An approval can give up to {labels.count(saved.total)}.", field: "total")
    }
  }

  var deed = Text(deed_for(status))
  if status is :withdrawn {
    upcoming = db.hours_held(id).filter(hour => not hours.has_begun(hour, tx.now))
    booking.free(edit db, Set.of(upcoming))
    if not upcoming.is_empty() { deed.add(", and gave back {labels.several(upcoming)}") }
    if saved.requested_total is some(ended) {
      deed.add(", and ended the request {requests.aim(saved, ended)}")
    }
  }

  was_ever_approved = saved.was_ever_approved or status is :approved
  requested_total = if status is :withdrawn { none } else { saved.requested_total }
  var decided = Project { ..saved, status, was_ever_approved, requested_total }
  if total is some(chosen) and chosen < saved.total {
    decided = allotments.with_total(db, id, decided, chosen)
    deed.add(" for {chosen.with_commas()} of its {labels.count(saved.total)}")
    deed.add(allotments.remainder(decided))
  }

  // Without this step, the proof that each freed hour is in a history isn't found.
  prove every hour: Hour {
    db.reservations.row(hour) == (old db).reservations.row(hour)
      or (db.reservations.row(hour) is none and (old db).reservations.row(hour)?.project_id == id)
  }

  changes.save(edit db, edit tx, id, decided, deed, note: note)
}

pub fn save_hold(edit db: State, edit tx: Tx, id: Str, saved: Project, note: Str) {
  if saved.status is not :approved { fail calls.invalid("Only an approved project can be held.") }
  on_hold = Project { ..saved, status: :on_hold }
  changes.save(edit db, edit tx, id, on_hold, deed_for(:on_hold), note: note)
}

table deed_for(status: Status) -> Str {
  :proposed  => "proposed the project again"
  :approved  => "approved the project"
  :on_hold   => "put the project on hold"
  :declined  => "declined the project"
  :withdrawn => "withdrew the project"
}
