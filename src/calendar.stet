// The calendar, as it looks to one project or to the whole observatory.
import time { Date }
import server/backend { Now, User }
import ../share/hours
import ../share/hours { Hour }
import ../share/weeks
import ./access
import ./demand
import ./demand { Contender }
import ./naming
import ./standing
import ./standing { Standing }
import ./state { State }

// What a dark hour means to the chosen project.
pub type Prospect =
  | reserved
  | missed     // It began with nobody on it.
  | outside    // the project's window
  | clear      // No other project could use it.
  | shared     // Others could, and they all have hours to spare.
  | protected  // Another project depends on it.
  | standoff   // Several projects depend on it, so none of them may take it.

pub data DarkHour {
  key hour: Hour,
  prospect: Prospect,
  holder_id: Text? = none,
  rival_ids: List<Text> = [],  // the other projects that could use it, tightest first
}

// `dark_hours` covers the eight weeks of `weeks.page_with(week)`.
pub data Calendar {
  now: Moment,
  week: Date,
  chosen: Standing?,
  movable: List<Hour>,  // the chosen project's hours that the user could move, earliest first
  projects: Map<Text, Standing>,  // by id, oldest first
  dark_hours: List<DarkHour>,
}

// With no `night`, this shows tonight's week. With no `project_id`, it chooses the user's first
// approved project, and with one that names no project, such as "all", it chooses none.
export query show(user: User, db: State, now: Now, night: Date?, project_id: Text?) -> Calendar {
  claim if succeeds {
    every _, listed in result.projects { access.may_be_shown(db, user, listed) }
  }

  claim if succeeds {
    every id, _ in result.projects { access.is_visible(db, user, id) }
  }

  claim if succeeds and result.chosen is some(chosen) { access.may_be_shown(db, user, chosen) }

  names = naming.for_reader(db, user)
  visible = standing.all(db, user, now).map(it => Standing { ..it, name: names[it.id] })
  chosen = visible.first_where(it => match project_id {
    some(id) => it.id == id
    none => it.is_mine and it.status is :approved
  })

  viewpoint = chosen.map(it => Viewpoint {
    id: it.id,
    window: access.visible_project(db, user, it.id).window,
  })

  contenders = demand.contenders(db, now)
  tonight = hours.tonight(now)
  week = (night else tonight).monday()
  (first, last) = weeks.page_with(week, tonight)
  shown =
    db.dark_hours.all().from(hours.at(first, 0)).through(hours.at(last, hours.per_night - 1)).keys()
  dark_hours = shown.map(hour => describe(db, now, contenders, viewpoint, hour))
  movable = if chosen is some(project) { movable_hours(db, now, project) } else { [] }
  projects = Map.of(visible, it => (it.id, it))
  Calendar { now, week, chosen, movable, projects, dark_hours }
}

fn movable_hours(db: State, now: Moment, project: Standing) -> List<Hour> {
  if not project.is_mine or project.status is not :approved { return [] }
  db.hours_held(project.id).filter(hour => not hours.has_begun(hour, now))
}

data Viewpoint { id: Text, window: Set<Hour> }

fn describe(
  db: State,
  now: Moment,
  contenders: [Contender],
  viewpoint: Viewpoint?,
  hour: Hour,
) -> DarkHour {
  if db.reservations.get(hour) is some(reservation) {
    return DarkHour { hour, prospect: :reserved, holder_id: reservation.project_id }
  }

  if hours.has_begun(hour, now) { return DarkHour { hour, prospect: :missed } }

  var rivals = List<read Contender>()
  for other in contenders {
    if other.id != viewpoint?.id and other.usable.has(hour) { rivals.push(other) }
  }

  is_outside = viewpoint is some(own) and not own.window.has(hour)
  dependents = contenders.count(it => it.is_protected() and it.usable.has(hour))
  DarkHour {
    hour,
    prospect: if is_outside { :outside } else { prospect_among(rivals, dependents) },
    rival_ids: rivals.map(rival => rival.id),
  }
}

// `dependents` counts the chosen project too, if it depends on the hour.
fn prospect_among(rivals: [read Contender], dependents: Int) -> Prospect {
  if dependents > 1 { return :standoff }
  if rivals.any(rival => rival.is_protected()) { return :protected }
  if rivals.is_empty() { :clear } else { :shared }
}
