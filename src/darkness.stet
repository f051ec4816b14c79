// Each night's dark hours.
import server/backend { Now, User }
import ../share/hours
import ../share/hours { Hour }
import ./state { State }

export query upcoming(_user: User, db: State, now: Now) -> List<Hour> {
  db.dark_hours.all().keys().filter(hour => not hours.has_begun(hour, now))
}
