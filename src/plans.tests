// Most of these begin on the oversubscribed night of helpers/season.tests.
import server/scenarios { TestClient, kill, start, wait }
import ../share/hours { march, span }
import ./account { joined, signed_in }
import ./allotments
import ./darkness
import ./helpers/actions { applying, decide, proposed, refusal, removing, revise, set_total }
import ./helpers/observatory { reserving }
import ./helpers/readings { held, notices, totals }
import ./helpers/season { Season, approved, open_the_night, oversubscribe }
import ./history
import ./main { play }
import ./progress
import ./reservations
import ./suggestions

with scenarios

// Each project's total under the plan, and the hours cut in all.
fn figures(sam: TestClient, first_ids: [Text] = []) -> (List<Int>, Int) {
  plan = sam.send(Server.plans.show(Set.of(first_ids)))
  (plan.lines.map(line => line.planned), plan.cuts.sum(cut => cut.total - cut.planned))
}

test "a plan ends the shortfall, and each project can then reserve its suggestions" {
  order = each([0, 1, 2], [0, 2, 1], [1, 0, 2], [1, 2, 0], [2, 0, 1], [2, 1, 0])
  play(() => {
    Season { sam, ann, bo, cy, crab, vela, m87 } = oversubscribe()
    expect sam.send(Server.progress.overview()).shortfall?.missing == 6
    expect figures(sam) == ([4, 2, 1], 6)
    expect ann.send(Server.plans.show(Set())) fails e and e.kind is :forbidden
    expect ann.send(applying(sam)) fails e and e.kind is :forbidden

    untouched = cy.send(Server.history.of_project(m87, none))
    sam.send(applying(sam, note: "A busy night."))
    kill()
    start([])
    after = sam.send(Server.progress.overview())
    expect after.shortfall is none and after.standoffs.is_empty()
    expect totals(sam, crab) == (4, 8) and totals(sam, vela) == (2, 4)
    expect notices(ann)
      == [("cut the total from 8 to 4 hours, leaving a request for 8", "A busy night.")]
    expect notices(bo)
      == [("cut the total from 4 to 2 hours, leaving a request for 4", "A busy night.")]
    expect cy.send(Server.history.of_project(m87, none)) == untouched
    expect refusal(sam, applying(sam)) == "There's no shortfall, so there's nothing to cut."

    (owners, ids) = ([ann, bo, cy], [crab, vela, m87])
    for at in order {
      wanted = owners[at].send(Server.suggestions.for_project(ids[at]))
      owners[at].send(Server.reservations.reserve(ids[at], Set.of(wanted)))
    }

    expect sam.send(Server.progress.overview()).projects.map(it => it.reserved) == [4, 2, 1]
  })
}

test "ticked projects are served first, and one that gets nothing is put on hold" {
  play(() => {
    Season { sam, bo, crab, vela, .. } = oversubscribe()
    request = each(none, some(9))
    if request is some(total) { set_total(bo, vela, total) }
    expect figures(sam, [vela]) == ([2, 4, 1], 6)
    expect figures(sam, [crab, vela]) == ([4, 2, 1], 6)
    expect figures(sam, [crab]) == ([6, 0, 1], 6)

    sam.send(applying(sam, [crab], note: "Crab is flaring."))
    expect totals(sam, crab) == (6, 8) and totals(sam, vela) == (4, request)
    expect sam.send(Server.progress.report(vela)).project.status is :on_hold
    expect notices(bo) == [("put the project on hold", "Crab is flaring.")]
    expect figures(sam, [vela]) == ([6, 1], 0)
  })
}

test "a plan still applies after changes that leave its cuts the same" {
  play(() => {
    Season { sam, ann, bo, cy, crab, vela, m87 } = oversubscribe()
    call = applying(sam)
    cy.send(reserving(m87, 2, 3))
    set_total(bo, vela, 9)
    revise(ann, crab, it => it.target = "M1")
    sam.send(call)
    expect totals(sam, crab) == (4, 8) and totals(sam, vela) == (2, 9)
  })
}

test "a plan whose cuts have changed saves nothing" {
  play(() => {
    Season { sam, ann, crab, .. } = oversubscribe()
    call = applying(sam)
    if each(true, false) {
      signed_in("admin").send(Server.darkness.mark(removing(span(2, 1, 2))))
      expect figures(sam) == ([3, 2, 1], 7)
    } else {
      set_total(ann, crab, 7)  // It still gets 4, but that's another cut.
      expect figures(sam) == ([4, 2, 1], 5)
    }

    before = sam.send(Server.progress.overview())
    expect sam.send(call) fails e and e.code == "changed_elsewhere"
    expect sam.send(Server.progress.overview()) == before and notices(ann).is_empty()
  })
}

test "a plan never takes back the hours that a project holds, even for a ticked one" {
  play(() => {
    (sam, ann, bo) = (open_the_night(), joined("ann"), joined("bo"))
    crab = approved(sam, ann, "Crab", 6, span(2, 20, 2))
    ann.send(reserving(crab, 20, 0))
    vela = proposed(bo, "Vela", 4, span(2, 20, 2))
    expect sam.send(Server.allotments.hours_that_fit(vela)) == 0
    expect figures(sam) == ([6], 0)
    decide(sam, vela, :approved)
    expect figures(sam) == ([4, 2], 4) and figures(sam, [vela]) == ([4, 2], 4)

    sam.send(applying(sam, [vela]))
    expect held(ann, crab) == span(2, 20, 0)
    bo.send(reserving(vela, 0, 2))
  })
}

test "a tie goes to the project that was created first, and an hour that isn't dark doesn't count" {
  play(() => {
    (sam, cy) = (open_the_night(), joined("cy"))
    (a, b) = (proposed(cy, "A", 1, span(2, 21, 22)), proposed(cy, "B", 1, span(2, 21, 22)))
    for id in [b, a] { decide(sam, id, :approved) }
    _ = approved(sam, cy, "C", 3, span(2, 2, 5))
    plan = sam.send(Server.plans.show(Set()))
    expect plan.lines.map(line => line.target) == ["A", "B", "C"]
    expect figures(sam) == ([1, 0, 2], 2) and plan.last_dark_hour == march(2, 3)
  })
}

test "a plan counts observed hours, and not those that were missed" {
  play(() => {
    Season { sam, ann, crab, vela, .. } = oversubscribe()
    decide(sam, vela, :on_hold)
    ann.send(reserving(crab, 20, 21))
    decide(sam, vela, :approved)
    wait(35h)  // Crab has observed 20:00. Nobody had 21:00 or 22:00, which has begun.
    expect figures(sam) == ([3, 1, 1], 8)
  })
}
