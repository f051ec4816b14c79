import test_tabs { css }
import server/scenarios { becomes_true, wait }
import ../share/hours { march, span }
import ./account { joined, signed_in }
import ./helpers/actions { adding, answering, decide, proposed, removing, revising, set_total }
import ./helpers/observatory { Observatory, reserving, set_up }
import ./main { play }

with scenarios

test "only its astronomer edits a proposal, and other astronomers can't tell that it exists" {
  play(() => {
    (ann, bo, scheduler) = (joined("ann"), joined("bo"), signed_in("admin"))
    crab = proposed(ann, "Crab", 4, [])
    raising = revising(ann, crab, it => it.total = 9)
    marking = Server.proposals.mark_window(crab, adding(span(2, 20, 23)))

    expect bo.send(raising) fails e and e.kind is :not_found
    expect bo.send(Server.proposals.viewing_window(crab)) fails e and e.kind is :not_found
    expect bo.send(marking) fails e and e.kind is :not_found
    expect scheduler.send(raising) fails e and e.kind is :forbidden
    expect scheduler.send(marking) fails e and e.kind is :forbidden
    expect ann.send(raising).total == 9
  })
}

test "an edit from a screen that's out of date doesn't undo a newer one" {
  play(() => {
    ann = joined("ann")
    crab = proposed(ann, "Crab", 4, [])
    late = revising(ann, crab, it => it.total = 5)
    set_total(ann, crab, 6)
    expect ann.send(late) fails _
    expect ann.send(Server.proposals.details(crab)).total == 6
  })
}

test "a window can't be changed in the past, or over two years ahead" {
  play(() => {
    ann = joined("ann")
    crab = proposed(ann, "Crab", 4, span(1, 19, 23))
    wait(8h)  // It's now just after 19:00.
    expect ann.send(Server.proposals.mark_window(crab, removing(span(1, 19, 21)))) fails e
      and e.message == "Mon 1 Mar 2027, 19:00 has already begun, so it can't be changed."

    last = march(1, 6) + 730 * 12
    ann.send(Server.proposals.mark_window(crab, adding([last])))
    expect ann.send(Server.proposals.mark_window(crab, adding([last + 1]))) fails e
      and e.message == "The calendar only goes two years ahead."
  })
}

test "an astronomer can have twenty proposals waiting" {
  play(() => {
    ann = joined("ann")
    for number in 1..=20 { _ = proposed(ann, "Field {number}", 1, []) }
    expect proposed(ann, "Crab", 1, []) fails e and e.message.contains("20 proposals waiting")
    _ = proposed(joined("bo"), "Crab", 1, [])
  })
}

test "a project that's proposed again counts toward the twenty" {
  play(() => {
    (ann, scheduler) = (joined("ann"), signed_in("admin"))
    (crab, vela) = (proposed(ann, "Crab", 1, []), proposed(ann, "Vela", 1, []))
    decide(scheduler, crab, :declined)
    decide(ann, vela, :withdrawn)
    fields = List.filled_by(20, number => proposed(ann, "Field {number}", 1, []))
    for id in [crab, vela] {
      expect decide(ann, id, :proposed) fails e and e.message.contains("20 proposals waiting")
    }

    decide(scheduler, fields[0], :approved)
    decide(ann, crab, :proposed)
    expect decide(ann, vela, :proposed) fails e and e.message.contains("20 proposals waiting")
  })
}

test "withdrawing proposals doesn't make room for any number of them" {
  play(() => {
    (ann, scheduler) = (joined("ann"), signed_in("admin"))
    crab = proposed(ann, "Crab", 1, [])
    for number in 2..=40 {
      decide(ann, proposed(ann, "Field {number}", 1, []), :withdrawn)
    }

    expect proposed(ann, "Vela", 1, []) fails e and e.message.contains("40 proposals")

    // She can still use an old one again, and a verdict makes room.
    decide(ann, crab, :withdrawn)
    set_total(ann, crab, 2)
    decide(ann, crab, :proposed)
    decide(scheduler, crab, each(:approved, :declined))
    expect proposed(ann, "Vela", 1, []) succeeds
  })
}

test "a proposal's history can't grow without end, but it can always be decided or withdrawn" {
  set_time_limit(2m)
  play(() => {
    ann = joined("ann")
    crab = proposed(ann, "Crab", 1, [])
    for total in 2..=1_000 { set_total(ann, crab, total) }
    why = "This proposal has been changed too many times. Withdraw it, and propose a new one."
    expect set_total(ann, crab, 1) fails e and e.message == why
    marking = Server.proposals.mark_window(crab, adding(span(2, 20, 23)))
    expect ann.send(marking) fails e and e.message == why

    if each(true, false) {
      decide(signed_in("admin"), crab, :approved)
      expect ann.send(marking) succeeds
    } else {
      decide(ann, crab, :withdrawn)
      expect decide(ann, crab, :proposed) fails e and e.message == why
    }
  })
}

// ## Through the page

test "an astronomer proposes a project, and fills in its window from the target's position"
    with test_tabs {
  play(() => {
    tab = set_up().ann.open_tab("/projects")
    tab.click("Propose a project")
    tab.type("Title", "The inner jet")
    tab.type("Target", "Cen A")
    tab.type("Hours needed in all", "0")
    tab.type("Right ascension (°)", "201.365")
    tab.type("Declination (°)", "-43.019")
    tab.type("Science case", "It's the nearest one.")
    tab.click("Next: the viewing window")
    expect tab.is_visible("Enter a whole number of hours, from 1 to 4,380.")
    tab.type("Hours needed in all", "2")
    tab.click("Next: the viewing window")

    // That night it's above 45° from 00:20 to 06:55, and it's dark until 04:00.
    tab.type("First night", "2027-03-02")
    tab.type("Last night", "2027-03-02")
    tab.click("Fill in")
    expect tab.is_visible("5 hours to add, and 0 to remove")
    tab.click("Save")
    expect tab.is_visible("Usable hours in the saved window: 3. Still needed: 2.")

    // It's above 60° from 01:47 to 05:27.
    tab.type("Altitude", "Above 60°")
    tab.click("Fill in")
    expect tab.is_visible("0 hours to add, and 2 to remove")
    tab.click("Discard")
    tab.click("Go to the project")
    expect tab.is_visible("Proposed") and tab.is_visible("It's the nearest one.")
  })
}

test "a window is edited by hand, apart from its reserved hours" with test_tabs {
  play(() => {
    Observatory { bo, vela, .. } = set_up()
    bo.send(reserving(vela, 22, 23))
    tab = bo.open_tab("/projects/{vela}/window")
    expect tab.is_disabled("Fill in") and tab.count(css("button.is-dark")) == 8
    tab.press_in("Tue 2 Mar 2027, 22:00", "space")
    tab.click("Tue 2 Mar 2027, 23:00")
    expect tab.is_visible("0 hours to add, and 1 to remove")
    tab.click("Save")
    expect tab.is_visible("Usable hours in the saved window: 1. Still needed: 1.")
  })
}

test "an astronomer changes their total, but not to less than they hold" with test_tabs {
  play(() => {
    Observatory { sam, ann, crab, .. } = set_up()
    ann.send(reserving(crab, 20, 22))
    tab = ann.open_tab("/projects/{crab}")
    tab.click("Edit details")
    tab.type("Hours needed in all", "1")
    tab.click("Save")
    expect tab.is_visible("This project already holds 2 hours. Give some back first.")
    tab.type("Hours needed in all", "9")
    tab.click("Save")
    expect tab.is_visible("4 to spare")
    sam.send(answering(sam, crab, true))
    expect becomes_true(5s, () => tab.is_visible("1 short"))
  })
}
