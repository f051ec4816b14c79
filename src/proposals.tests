import server/scenarios { TestClient, wait }
import ../share/hours { march, span }
import ./account { joined, signed_in }
import ./main { play }

with scenarios

// Proposes a project with this window, and returns its id.
pub fn proposed(owner: TestClient, target: Str, total: Int, window: [Hour]) -> Text {
  id = owner.send(Server.proposals.propose(Details { title: "A study of {target}", target, total }))
  owner.send(Server.proposals.mark_window(id, adding(window)))
  id
}

pub fn adding(marked: [Hour]) -> Marks { Marks { added: Set.of(marked) } }

pub fn removing(marked: [Hour]) -> Marks { Marks { removed: Set.of(marked) } }

pub fn set_total(owner: TestClient, id: Str, total: Int) {
  seen = owner.send(Server.proposals.details(id))
  _ = owner.send(Server.proposals.revise(id, Edit.of(seen, Details { ..seen, total })))
}

test "only its astronomer edits a proposal, and other astronomers can't tell that it exists" {
  play(() => {
    (ann, bo, scheduler) = (joined("ann"), joined("bo"), signed_in("admin"))
    crab = proposed(ann, "Crab", 4, [])
    seen = ann.send(Server.proposals.details(crab))
    revising = Server.proposals.revise(crab, Edit.of(seen, Details { ..seen, total: 9 }))
    marking = Server.proposals.mark_window(crab, adding(span(2, 20, 23)))

    expect bo.send(revising) fails e and e.kind is :not_found
    expect bo.send(marking) fails e and e.kind is :not_found
    expect scheduler.send(revising) fails e and e.kind is :forbidden
    expect scheduler.send(marking) fails e and e.kind is :forbidden
    expect ann.send(revising).total == 9
  })
}

test "an edit from a screen that's out of date doesn't undo a newer one" {
  play(() => {
    ann = joined("ann")
    crab = proposed(ann, "Crab", 4, [])
    seen = ann.send(Server.proposals.details(crab))
    set_total(ann, crab, 6)
    expect ann.send(Server.proposals.revise(crab, Edit.of(seen, Details {
      ..seen,
      total: 5,
    }))) fails _

    expect ann.send(Server.proposals.details(crab)).total == 6
  })
}

test "a window can't be changed in the past, or over two years ahead" {
  play(() => {
    ann = joined("ann")
    crab = proposed(ann, "Crab", 4, span(1, 19, 23))
    wait(8h)  // It's now just after 19:00.
    expect ann.send(Server.proposals.mark_window(crab, removing(span(1, 19, 21)))) fails e
      and e.message == "Mon 1 Mar, 19:00 has already begun, so it can't be changed."

    last = march(1, 6) + 730 * 12
    ann.send(Server.proposals.mark_window(crab, adding([last])))
    expect ann.send(Server.proposals.mark_window(crab, adding([last + 1]))) fails e
      and e.message == "The calendar only goes two years ahead."
  })
}

test "an astronomer can have twenty proposals waiting" {
  play(() => {
    ann = joined("ann")
    for number in 1..=20 { _ = proposed(ann, "Field {number}", 1, []) }
    expect proposed(ann, "Crab", 1, []) fails e and e.message.contains("20 proposals waiting")
    _ = proposed(joined("bo"), "Crab", 1, [])
  })
}
