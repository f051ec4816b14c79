// A night that's oversubscribed by 6 hours, on which most scenes about the plan begin.
//
//     Tue 2 March   20 21 22 23 00 01 02 03   total
//     dark           x  x  x  x  x  x  x  x
//     Ann's Crab     x  x  x  x  x  x           8
//     Bo's Vela      x  x  x  x  x  x           4
//     Cy's M87                         x  x     1
import server/scenarios { TestClient }
import ../../share/hours { Hour, span }
import ../account { joined }
import ../darkness
import ../history
import ../people { invited }
import ./actions { adding, decide, proposed }

// Sam is the scheduler. `crab`, `vela` and `m87` are the projects' ids.
pub data Season {
  sam: TestClient,
  ann: TestClient,
  bo: TestClient,
  cy: TestClient,
  crab: Text,
  vela: Text,
  m87: Text,
}

pub fn oversubscribe() -> Season {
  (sam, ann, bo, cy) = (open_the_night(), joined("ann"), joined("bo"), joined("cy"))
  crab = approved(sam, ann, "Crab", 8, span(2, 20, 2))
  vela = approved(sam, bo, "Vela", 4, span(2, 20, 2))
  m87 = approved(sam, cy, "M87", 1, span(2, 2, 4))
  Season { sam, ann, bo, cy, crab, vela, m87 }
}

// Returns the scheduler.
pub fn open_the_night() -> TestClient {
  sam = invited("sam", :scheduler).0
  sam.send(Server.darkness.mark(adding(span(2, 20, 4))))
  sam
}

// Its astronomer has dismissed the news of the approval.
pub fn approved(
  sam: TestClient,
  owner: TestClient,
  target: Str,
  total: Int,
  window: [Hour],
) -> Text {
  id = proposed(owner, target, total, window)
  decide(sam, id, :approved)
  owner.send(Server.history.dismiss(owner.send(Server.history.news()).map(item => item.entry.id)))
  id
}
