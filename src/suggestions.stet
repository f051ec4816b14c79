// Steers a project toward the hours that the others will miss least.
import server/backend { Now, User }
import ../share/hours { Hour }
import ./access
import ./demand
import ./demand { Contender }
import ./sharing { Sharing }
import ./state { State }

export query for_project(user: User, db: State, now: Now, id: Text) -> List<Hour> {
  _ = access.own_project(db, user, id)
  pick(demand.contenders(db, now), id)
}

// Returns hours that the project can reserve all at once, in order. They're fewer than it needs if
// no other hour could be added to them. None of them adds to the projects' joint shortfall.
pub fn pick(take contenders: List<Contender>, id: Str) -> List<Hour> {
  var rivals = contenders, picked = List<Hour>()
  taker = rivals.remove(rivals.find_where(it => it.id == id) else return [])
  var pools = Heap.of(pools_of(taker.usable, rivals), is_gentler)
  var shared = Sharing(rivals)
  var overlap = unavoidable_overlap(taker, shared)
  while picked.size < taker.still_needed {
    var pool = pools.pop(is_gentler) else break
    if pool.rivals.any(at => rivals[at].is_protected()) { continue }

    // Each pick makes its rivals depend more on their other hours. Pressure only rises, so if this
    // pool's is up to date, it's the gentlest.
    pressure = pool.rivals.sum(at => share_needed(rivals[at]))
    if pressure == pool.pressure {
      hour = pool.hours.remove(0)
      if not shared.give_up(hour) {
        // The pool's other hours are just as needed, now and after any more picks.
        if overlap == 0 { continue }
        overlap -= 1
      }

      for at in pool.rivals { rivals[at].usable.swap_remove(hour) }
      picked.push(hour)
    }

    pool.pressure = pressure
    if not pool.hours.is_empty() { pools.push(pool, is_gentler) }
  }

  picked.sorted()
}

// How much of the taker's need can't be met from hours that its rivals can do without. The joint
// shortfall already counts that, so it only rises if the taker gets more of their hours than this.
fn unavoidable_overlap(taker: Contender, take shared: Sharing) -> Int {
  var unmet = taker.still_needed
  for hour in taker.usable {
    if unmet > 0 and shared.give_up(hour) { unmet -= 1 }
  }

  unmet
}

// The hours, in order, that just the rivals at these positions could use. `pressure` is how much
// they depended on each one when it was last worked out.
data Pool { rivals: List<Int>, hours: List<Hour>, pressure: Int = 0 }

fn pools_of(usable: Set<Hour>, rivals: [Contender]) -> List<Pool> {
  everyone = List.filled_by(rivals.size, at => at)
  var by_rivals = Map<List<Int>, List<Hour>>()
  for hour in usable.keys().sorted() {
    by_rivals.get_or_insert(everyone.filter(at => rivals[at].usable.has(hour)), []).push(hour)
  }

  by_rivals.map((positions, hours) => Pool { rivals: positions, hours })
}

fn is_gentler(one: Pool, other: Pool) -> Bool {
  (one.pressure, one.hours[0]) < (other.pressure, other.hours[0])
}

// The share of its usable hours that a rival needs, in millionths. So one that needs 9 of its 10
// hours counts for far more than one that needs 9 of 200.
fn share_needed(rival: Contender) -> Int { 1_000_000 * rival.still_needed / rival.usable.size }
