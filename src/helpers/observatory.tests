// The small observatory in which most scenes begin. It's Monday 1 March 2027, just after 11:00.
//
//     Tue 2 March   19 20 21 22 23 00 01 02 03 04 05   needs  usable  spare
//     dark              x  x  x  x  x  x  x  x
//     Ann's Crab     x  x  x  x  x  x  x  x  x  x  x     4      8       4
//     Bo's Vela               x  x  x                    2      3       1
import calls { ExportCall }
import server/scenarios { TestClient }
import ../../share/hours { march, span }
import ../account { joined }
import ../darkness
import ../people { invited }
import ../reservations
import ./actions { adding, decide, proposed }

// Sam is the scheduler. `crab` and `vela` are the projects' ids.
pub data Observatory { sam: TestClient, ann: TestClient, bo: TestClient, crab: Text, vela: Text }

pub fn set_up() -> Observatory {
  (sam, ann, bo) = (invited("sam", :scheduler).0, joined("ann"), joined("bo"))
  sam.send(Server.darkness.mark(adding(span(2, 20, 4))))
  crab = proposed(ann, "Crab", 4, span(2, 19, 6))
  vela = proposed(bo, "Vela", 2, span(2, 22, 1))
  decide(sam, crab, :approved)
  decide(sam, vela, :approved)
  Observatory { sam, ann, bo, crab, vela }
}

// Crab holds 20:00, 21:00, 02:00 and 03:00, which is its total. They're reserved out of order.
pub fn with_crab_booked() -> Observatory {
  site = set_up()
  site.ann.send(reserving(site.crab, 2, 4))
  site.ann.send(reserving(site.crab, 20, 22))
  site
}

// These four are calls about Tuesday night.

pub fn reserving(id: Str, from: Int, until: Int) -> ExportCall<()> {
  Server.reservations.reserve(id, Set.of(span(2, from, until)))
}

pub fn moving(id: Str, from: Int, to: Int) -> ExportCall<()> {
  Server.reservations.move(id, march(2, from), march(2, to))
}

pub fn giving_back(id: Str, from: Int, until: Int) -> ExportCall<()> {
  Server.reservations.give_back(id, Set.of(span(2, from, until)))
}

pub fn releasing(id: Str, from: Int, until: Int, is_lost: Bool = false) -> ExportCall<()> {
  Server.reservations.release(id, Set.of(span(2, from, until)), "Camera repairs", is_lost)
}
