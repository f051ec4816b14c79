// Steers a project toward the hours that the others will miss least.
import server/backend { Now, User }
import ../share/hours { Hour }
import ./access
import ./demand
import ./demand { Contender }
import ./state { State }

export query for_project(user: User, db: State, now: Now, id: Text) -> List<Hour> {
  _ = access.own_project(db, user, id)
  pick(demand.contenders(db, now), id)
}

// Returns hours that the project can reserve all at once, in order. They're fewer than it needs if
// no other hour could be added to them.
pub fn pick(contenders: [Contender], id: Str) -> List<Hour> {
  taker = contenders.first_where(it => it.id == id) else return []
  var rivals = contenders.filter(it => it.id != id), picked = List<Hour>()
  gentlest_first = taker.usable.map(hour => (pressure_on(hour, rivals), hour)).sorted()
  for (_, hour) in gentlest_first {
    if picked.size == taker.still_needed { break }
    if rivals.any(rival => rival.is_protected() and rival.usable.has(hour)) { continue }
    for edit rival in rivals { rival.usable.swap_remove(hour) }
    picked.push(hour)
  }

  picked.sorted()
}

// Each rival adds the share of its usable hours that it needs, in millionths. So one that needs 9
// of its 10 hours counts for far more than one that needs 9 of 200.
fn pressure_on(hour: Hour, rivals: [Contender]) -> Int {
  rivals.sum(rival => if rival.usable.has(hour) {
    1_000_000 * rival.still_needed / rival.usable.size
  } else {
    0
  })
}
