// What the screens about projects show.
import server/backend { Now, User }
import ./demand
import ./outlook
import ./outlook { Shortfall, Standoff }
import ./standing
import ./standing { Standing }
import ./state { State }

pub data Overview {
  projects: List<Standing>,
  free: Int,          // dark hours to come that nobody has reserved
  still_needed: Int,  // by the approved projects together
  standoffs: List<Standoff>,
  shortfall: Shortfall?,
}

export query overview(user: User, db: State, now: Now) -> Overview {
  contenders = demand.contenders(db, now)
  Overview {
    projects: standing.all(db, user, now),
    free: db.dark_hours.all().keys().count(hour => db.is_free(hour, now)),
    still_needed: contenders.sum(contender => contender.still_needed),
    standoffs: outlook.standoffs(contenders),
    shortfall: outlook.shortfall(contenders),
  }
}
