// How a project is getting on, as the page shows it.
import fields
import server/backend { User }
import ../share/hours
import ../share/hours { Hour }
import ./access
import ./account
import ./project { Project, Status }
import ./state { State }

pub data Standing {
  key id: Text,

  // What a view calls it. On the calendar that's as much as tells it from other projects with its
  // target, and on every other screen it's just the target.
  name: Text,

  // Only show this beside the title, or in the calendar's grid and legend, which have no more room.
  target: Text,
  title: Text,
  astronomer: Text,
  number: Int,
  status: Status,
  is_mine: Bool,
  total: Int,
  observed: Int,  // These three add up to the total.
  reserved: Int,
  still_needed: Int,
  usable: Int,
  spare: Int,
  requested_total: Int?,  // This is only for its astronomer and the schedulers.
}

pub Standing is fields.Fields

pub fn of(db: State, user: User, now: Moment, id: Str, saved: Project) -> Standing {
  among(db, user, now, db.free_hours(now), id, saved)
}

pub fn all(db: State, user: User, now: Moment) -> List<Standing> {
  claim if succeeds {
    every listed in result { access.may_be_shown(db, user, listed) }
  }

  free = db.free_hours(now)
  var found = List<Standing>()
  for id in access.project_ids(db, user) {
    found.push(among(db, user, now, free, id, access.visible_project(db, user, id)))
  }

  found
}

// `free` has the free hours, so that a long list of projects only looks them up once.
fn among(db: State, user: User, now: Moment, free: Set<Hour>, id: Str, saved: Project) -> Standing {
  proved require every hour: Hour { free.has(hour) == db.is_free(hour, now) }

  // These are the figures that the rule for reserving goes by.
  claim result.usable == db.usable(saved, now) and result.spare == db.spare(id, saved, now)

  (usable, still_needed) = (saved.window.count(hour => free.has(hour)), db.still_needed(id, saved))
  observed = db.hours_held(id).count(hour => hours.has_begun(hour, now))
  Standing {
    id,
    name: saved.target,
    target: saved.target,
    title: saved.title,
    astronomer: account.name_of(db, saved.owner_id),
    number: saved.number,
    status: saved.status,
    is_mine: access.is_owner(user, saved),
    total: saved.total,
    observed,
    reserved: db.held(id) - observed,
    still_needed,
    usable,
    spare: usable - still_needed,
    requested_total: if access.is_insider(user, saved) { saved.requested_total } else { none },
  }
}
