// Whether a project may take some hours. Nothing here is cached, so a change to any project counts
// from the moment that it's saved.
import ../share/hours
import ../share/hours { Hour }
import ./project { Project }
import ./state { Reservation, State }

pub type Obstacle =
  | not_approved
  | not_held(Hour)
  | begun(Hour)
  | not_dark(Hour)
  | outside_window(Hour)
  | taken(Hour)
  | too_many(still_needed: Int)
  | needed_by(Squeeze)

// How another project would be left.
pub data Squeeze { id: Text, usable: Int, still_needed: Int }

// Reserves all of the hours, or else fails with an Obstacle and reserves none.
pub fn book(edit db: State, id: Str, taker: Project, wanted: Set<Hour>, now: Moment) {
  // The rules would all hold if everything were refused, so this says exactly what's accepted.
  claim succeeds
    == (taker.status is :approved
      and are_available(old db, taker, wanted, now)
      and (old db).held(id) + wanted.size <= taker.total
      and is_fair(old db, id, wanted, now))

  // The project gets just these hours, and nothing else changes.
  claim identical(db, State { ..old db, reservations: db.reservations })
  claim every hour: Hour {
    if succeeds and wanted.has(hour) {
      db.reservations.row(hour)?.project_id == id and taker.window.has(hour)
    } else {
      db.reservations.row(hour) == (old db).reservations.row(hour)
    }
  }

  // The harm that must never happen is that a project could finish before, and now can't.
  claim every other_id, other in db.projects.contents() {
    if succeeds
        and other_id != id
        and other.status is :approved
        and (old db).spare(other_id, other, now) >= 0 {
      db.spare(other_id, other, now) >= 0
    }
  }

  // Whoever could have used one of these hours can still finish.
  claim every other_id, other in db.projects.contents() {
    if succeeds and other_id != id and other.status is :approved and other.window.has_any(wanted) {
      db.spare(other_id, other, now) >= 0
    }
  }

  if taker.status is not :approved { fail Obstacle.not_approved }
  check_available(db, taker, wanted, now)
  if wanted.size > db.still_needed(id, taker) { fail Obstacle.too_many(db.still_needed(id, taker)) }
  check_fair(db, id, wanted, now)
  assign(edit db, id, wanted)
  prove every other: Project {
    db.usable(other, now) == usable_without(old db, other, wanted, now)
  }
}

// Trades one of a project's hours for another, or else fails with an Obstacle. The new hour is
// judged with the old one free, so after a failure the caller has to discard `db`, as a mutation
// does.
pub fn move(edit db: State, id: Str, mover: Project, from: Hour, to: Hour, now: Moment) {
  // As with `book`, this says exactly what's accepted.
  claim succeeds
    == (mover.status is :approved
      and (old db).reservations.row(from)?.project_id == id
      and now < hours.start_of(from)
      and (old db).is_free(to, now)
      and mover.window.has(to)
      and is_fair_trade(old db, id, from, to, now))

  // The project trades just these hours, and nothing else changes.
  claim identical(db, State { ..old db, reservations: db.reservations })
  claim if succeeds { is_trade(old db, db, id, from, to) }
  claim if succeeds {
    db.held(id) == (old db).held(id) and db.held(id) <= mover.total
  }

  // The harm that must never happen is that a project could finish before, and now can't.
  claim every other_id, other in db.projects.contents() {
    if succeeds
        and other_id != id
        and other.status is :approved
        and (old db).spare(other_id, other, now) >= 0 {
      db.spare(other_id, other, now) >= 0
    }
  }

  // Whoever could have used the new hour can still finish.
  claim every other_id, other in db.projects.contents() {
    if succeeds and other_id != id and other.status is :approved and other.window.has(to) {
      db.spare(other_id, other, now) >= 0
    }
  }

  if mover.status is not :approved { fail Obstacle.not_approved }
  if db.reservations.get(from)?.project_id != id { fail Obstacle.not_held(from) }
  if hours.has_begun(from, now) { fail Obstacle.begun(from) }
  if db.held(id) > mover.total { panic("no project is saved with more hours than its total") }
  wanted = Set.of([to])
  check_available(db, mover, wanted, now)
  db.reservations.remove(from)
  prove db.reservation_count(id) == (old db).reservation_count(id) - 1
  prove every other: Project {
    usable_without(db, other, wanted, now) == usable_after_trade(old db, other, from, to, now)
  }

  prove every other_id: Text {
    other_id == id or db.reservation_count(other_id) == (old db).reservation_count(other_id)
  }

  prove every other: Project { other.window.has_any(wanted) == other.window.has(to) }
  check_fair(db, id, wanted, now)
  db.reservations.insert(to, Reservation { project_id: id })
  prove db.reservation_count(id) == (old db).reservation_count(id)
  prove every other: Project {
    db.usable(other, now) == usable_after_trade(old db, other, from, to, now)
  }
}

fn assign(edit db: State, id: Str, wanted: Set<Hour>) {
  proved require every hour in wanted { not db.reservations.has(hour) }
  claim identical(db, State { ..old db, reservations: db.reservations })
  claim every hour: Hour {
    if wanted.has(hour) {
      db.reservations.row(hour)?.project_id == id
    } else {
      db.reservations.row(hour) == (old db).reservations.row(hour)
    }
  }

  claim db.held(id) <= (old db).held(id) + wanted.size
  claim every other_id: Text {
    other_id == id or db.reservation_count(other_id) == (old db).reservation_count(other_id)
  }

  for hour in wanted {
    // The prover can do without this, but only after a long search.
    invariant db.reservation_count(id) + _rest.size()
      <= (old db).reservation_count(id) + wanted.size

    db.reservations.insert(hour, Reservation { project_id: id })
  }
}

pub fn free(edit db: State, freed: Set<Hour>) {
  claim identical(db, State { ..old db, reservations: db.reservations })
  claim every hour: Hour {
    db.reservations.row(hour)
      == if freed.has(hour) { none } else { (old db).reservations.row(hour) }
  }

  for hour in freed { db.reservations.remove(hour) }
}

spec fn are_available(db: State, taker: Project, wanted: Set<Hour>, now: Moment) -> Bool {
  every hour in wanted {
    now < hours.start_of(hour)
      and db.dark_hours.has(hour)
      and taker.window.has(hour)
      and not db.reservations.has(hour)
  }
}

spec fn is_fair(db: State, id: Str, wanted: Set<Hour>, now: Moment) -> Bool {
  every other_id, other in db.projects.contents() {
    if other_id != id and other.status is :approved and other.window.has_any(wanted) {
      usable_without(db, other, wanted, now) >= other.total - db.held(other_id)
    }
  }
}

spec fn is_fair_trade(db: State, id: Str, from: Hour, to: Hour, now: Moment) -> Bool {
  every other_id, other in db.projects.contents() {
    if other_id != id and other.status is :approved and other.window.has(to) {
      usable_after_trade(db, other, from, to, now)
        >= other.total - min(db.reservation_count(other_id), 1 << 50)
    }
  }
}

spec fn usable_after_trade(db: State, other: Project, from: Hour, to: Hour, now: Moment) -> Int {
  other.window.count(hour => if hour == from {
    db.dark_hours.has(from)
  } else {
    hour != to and db.is_free(hour, now)
  })
}

// Whether the project has a free hour in place of one that it held, and every other hour is as it
// was.
pub spec fn is_trade(before: State, after: State, id: Str, from: Hour, to: Hour) -> Bool {
  before.reservations.row(from)?.project_id == id
    and before.reservations.row(to) is none
    and after.reservations.row(from) is none
    and after.reservations.row(to)?.project_id == id
    and every hour: Hour {
      hour == from or hour == to or after.reservations.row(hour) == before.reservations.row(hour)
    }
}

fn check_available(db: State, taker: Project, wanted: Set<Hour>, now: Moment) {
  claim succeeds == are_available(db, taker, wanted, now)

  for hour in wanted {
    if hours.has_begun(hour, now) { fail Obstacle.begun(hour) }
    if not db.dark_hours.has(hour) { fail Obstacle.not_dark(hour) }
    if not taker.window.has(hour) { fail Obstacle.outside_window(hour) }
    if db.reservations.has(hour) { fail Obstacle.taken(hour) }
  }
}

fn check_fair(db: State, id: Str, wanted: Set<Hour>, now: Moment) {
  claim succeeds == is_fair(db, id, wanted, now)

  for other_id, other in db.approved_projects() {
    if other_id == id or not other.window.has_any(wanted) { continue }

    usable = usable_without(db, other, wanted, now)
    still_needed = db.still_needed(other_id, other)
    if usable < still_needed {
      fail Obstacle.needed_by(Squeeze { id: other_id, usable, still_needed })
    }
  }
}

fn usable_without(db: State, other: Project, lost: Set<Hour>, now: Moment) -> Int {
  other.window.count(hour => db.is_free(hour, now) and not lost.has(hour))
}
