// How a project is getting on, as the page shows it.
import fields
import server/backend { User }
import ../share/hours
import ../share/hours { Hour }
import ./access
import ./account
import ./project { Project, Status }
import ./state { State }

pub data Standing {
  key id: Text,
  target: Text,
  title: Text,
  astronomer: Text,
  number: Int,
  status: Status,
  is_mine: Bool,
  total: Int,
  observed: Int,  // These three add up to the total.
  reserved: Int,
  still_needed: Int,
  usable: Int,
  spare: Int,
}

pub Standing is fields.Fields

pub fn of(db: State, user: User, now: Moment, id: Str, saved: Project) -> Standing {
  observed = db.hours_held(id).count(hour => hours.has_begun(hour, now))
  Standing {
    id,
    target: saved.target,
    title: saved.title,
    astronomer: account.name_of(db, saved.owner_id),
    number: saved.number,
    status: saved.status,
    is_mine: access.is_owner(user, saved),
    total: saved.total,
    observed,
    reserved: db.held(id) - observed,
    still_needed: db.still_needed(id, saved),
    usable: db.usable(saved, now),
    spare: db.spare(id, saved, now),
  }
}

pub fn all(db: State, user: User, now: Moment) -> List<Standing> {
  access.projects(db, user).map(((id, saved)) => of(db, user, now, id, saved))
}
