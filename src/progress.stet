// What the screens about projects show.
import server/backend { Now, User }
import ../share/hours { Hour }
import ../share/sky { Position }
import ./access
import ./demand
import ./outlook
import ./outlook { Shortfall, Standoff }
import ./reviews
import ./reviews { Choices }
import ./standing
import ./standing { Standing }
import ./state { State }

pub data Overview {
  projects: List<Standing>,
  free: Int,          // dark hours to come that nobody has reserved
  still_needed: Int,  // by the approved projects together
  standoffs: List<Standoff>,
  shortfall: Shortfall?,
}

export query overview(user: User, db: State, now: Now) -> Overview {
  claim if succeeds {
    every listed in result.projects { access.may_be_shown(db, user, listed) }
  }

  contenders = demand.contenders(db, now)
  Overview {
    projects: standing.all(db, user, now),
    free: db.free_hours(now).size,
    still_needed: contenders.sum(contender => contender.still_needed),
    standoffs: outlook.standoffs(contenders),
    shortfall: outlook.shortfall(contenders),
  }
}

// Another project that could use some of the same hours.
pub data Neighbor { key id: Text, target: Text, number: Int, spare: Int, in_common: Int }

// An insider is its astronomer or a scheduler. Nobody else gets the science case or the choices.
pub data Report {
  now: Moment,
  project: Standing,
  position: Position?,
  held: List<Hour>,
  has_window: Bool,
  neighbors: List<Neighbor>,
  is_insider: Bool,
  science_case: Text?,
  choices: Choices?,
}

export query report(user: User, db: State, now: Now, id: Text) -> Report {
  claim if succeeds and db.is_well_filed() and result.science_case is not none {
    access.is_confidant(db, user, id)
  }

  claim if succeeds and result.choices is not none { access.is_confidant(db, user, id) }
  claim if succeeds { access.may_be_shown(db, user, result.project) }

  saved = access.visible_project(db, user, id)
  others = demand.contenders(db, now).filter(other => other.id != id).map(other => {
    in_common = other.usable.intersection(saved.window).size
    Neighbor {
      id: other.id,
      target: other.target,
      number: other.number,
      spare: other.spare(),
      in_common,
    }
  })

  Report {
    now,
    project: standing.of(db, user, now, id, saved),
    position: saved.position(),
    held: db.hours_held(id),
    has_window: not saved.window.is_empty(),
    neighbors: others.filter(other => other.in_common > 0),
    is_insider: access.is_insider(user, saved),
    science_case: access.science_case(db, user, id),
    choices: reviews.choices(user, id, saved),
  }
}
