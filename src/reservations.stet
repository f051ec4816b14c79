// Reserving hours, moving them, and freeing them again.
import calls
import server/backend { Staff, Tx, User }
import ../share/hours
import ../share/hours { Hour }
import ../share/labels
import ./access
import ./booking
import ./booking { Obstacle }
import ./darkness
import ./history
import ./naming
import ./project { Note, Project }
import ./state { State }

pub type Hours = Set<Hour> where it.size > 0, "Choose at least one hour."

export mutation reserve(user: User, edit db: State, edit tx: Tx, id: Text, wanted: Hours) {
  taker = access.own_project(db, user, id)
  history.record(edit db, edit tx, id, taker, "reserved {labels.several(wanted.keys())}")

  // A refusal undoes that entry. Booking comes last so that its claims describe what's saved.
  booking.book(edit db, id, taker, wanted, tx.now) catch obstacle {
    fail calls.invalid(explain(obstacle, id, taker, naming.for_reader(db, user)))
  }

  proof state.booking_is_fair(old db, db, id, wanted, tx.now)
}

export mutation move(user: User, edit db: State, edit tx: Tx, id: Text, from: Hour, to: Hour) {
  // The rules would let a scheduler free any hour, and anyone take or give back several.
  claim if succeeds { (old db).projects.row(id)?.owner_id == user.id }
  claim if succeeds { booking.is_trade(old db, db, id, from, to) }
  claim if succeeds { db.held(id) == (old db).held(id) }

  mover = access.own_project(db, user, id)
  deed = "moved an hour from {labels.hour(from)} to {labels.hour(to)}"
  history.record(edit db, edit tx, id, mover, deed)
  booking.move(edit db, id, mover, from, to, tx.now) catch obstacle {
    fail calls.invalid(explain(obstacle, id, mover, naming.for_reader(db, user)))
  }

  proof state.move_is_fair(old db, db, id, to, tx.now)
}

fn explain(obstacle: Obstacle, id: Str, taker: Project, names: Map<Text, Text>) -> Text {
  match obstacle {
    :not_approved => "Only an approved project can reserve hours."
    :not_held(hour) => "{names[id]} no longer holds {labels.hour(hour)}."
    :begun(hour) => "{labels.hour(hour)} has already begun."
    :not_dark(hour) => "{labels.hour(hour)} isn't a dark hour."
    :outside_window(hour) => "{labels.hour(hour)} is outside this project's viewing window."
    :taken(hour) => "{labels.hour(hour)} has already been reserved."
    :too_many(0) => "This project already holds its total of {labels.count(taker.total)}."
    :too_many(still_needed) => "This project only needs {labels.count(still_needed)} more."
    :needed_by(other) => "That would leave {names[other.id]} with {other.usable.with_noun("usable hour", "usable hours")}, and it still needs {other.still_needed}."
  }
}

export mutation give_back(user: User, edit db: State, edit tx: Tx, id: Text, freed: Hours) {
  holder = access.own_project(db, user, id)
  check_held(db, id, freed)
  if freed.any(hour => hours.has_begun(hour, tx.now)) {
    fail calls.invalid("Once an hour has begun, only the scheduler can release it.")
  }

  booking.free(edit db, freed)
  history.record(edit db, edit tx, id, holder, "gave back {labels.several(freed.keys())}")
}

// A scheduler can also release an hour that has passed, as when it was lost to cloud. With
// `is_lost`, those still to come stop being dark in the same change, so nobody can take them in
// between.
export mutation release(
  staff: Staff,
  edit db: State,
  edit tx: Tx,
  id: Text,
  freed: Hours,
  reason: Note,
  is_lost: Bool,
) {
  holder = access.visible_project(db, User.of_staff(staff), id)
  check_held(db, id, freed)
  booking.free(edit db, freed)
  if is_lost {
    for hour in freed {
      invariant darkness.has_only_taken_off(old db, db)

      if hours.can_be_marked(hour, tx.now) { darkness.take_off(edit db, hour) }
    }
  }

  history.record(
    edit db,
    edit tx,
    id,
    holder,
    "released {labels.several(freed.keys())}",
    note: reason,
  )
}

// The caller names the project that they saw, so an old screen can't free a newer reservation by
// some other project.
fn check_held(db: State, id: Str, freed: Set<Hour>) {
  for hour in freed {
    if db.reservations.get(hour)?.project_id != id {
      fail calls.invalid("That project no longer holds {labels.hour(hour)}.")
    }
  }
}
