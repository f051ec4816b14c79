// Who is competing for the free hours. Every astronomer may see this, since it's only about
// approved projects.
import ../share/hours { Hour }
import ./state { State }

// An approved project that still needs hours.
pub data Contender { key id: Text, target: Text, number: Int, still_needed: Int, usable: Set<Hour> }

pub fn Contender.spare(self) -> Int { @usable.size - @still_needed }

// Whether its usable hours are closed to everyone else.
pub fn Contender.is_protected(self) -> Bool { @spare() <= 0 }

// Gives those with the least to spare first.
pub fn contenders(db: State, now: Moment) -> List<Contender> {
  claim every contender in result { db.projects.row(contender.id)?.status == :approved }

  var found = List<Contender>()
  for id, saved in db.approved_projects() {
    still_needed = db.still_needed(id, saved)
    if still_needed == 0 { continue }
    usable = saved.window.filter(hour => db.is_free(hour, now))
    found.push(Contender { id, target: saved.target, number: saved.number, still_needed, usable })
  }

  found.sort_by(contender => contender.spare())
  found
}
