// Asking for a higher total, in the observatory of helpers/observatory.tests.
import calls { Edit }
import test_tabs { css }
import server/scenarios { kill, start, wait }
import ../share/hours { span }
import ./helpers/actions {
  answering, canceling, decide, proposed, raise_total, refusal, removing, revise, revising,
  set_total,
}
import ./helpers/observatory { Observatory, reserving, set_up }
import ./helpers/readings { deeds, needed_and_spare, notices, totals }
import ./main { play }
import ./progress
import ./proposals { Details }
import ./reservations

with scenarios

test "an astronomer can't stop other reservations by saving a higher total" {
  play(() => {
    Observatory { ann, bo, crab, vela, .. } = set_up()
    set_total(ann, crab, 4_380)
    expect refusal(bo, reserving(vela, 22, 23)) == ""
  })
}

test "a higher total is only a request, and the rest of the edit counts at once" {
  play(() => {
    Observatory { sam, ann, bo, crab, vela } = set_up()
    earlier = deeds(sam, crab)
    asking = revising(ann, crab, it => it = Details { ..it, title: "Flares", total: 4_380 })
    expect ann.send(asking).total == 4
    expect bo.send(Server.progress.report(crab)).project.title == "Flares"
    expect needed_and_spare(ann, crab) == (4, 4)
    expect totals(ann, crab) == (4, 4_380) and totals(sam, crab) == (4, 4_380)
    expect totals(bo, crab) == (4, none)
    expect deeds(sam, crab)
      == ["ann changed the title, and asked to raise the total from 4 to 4,380 hours"] + earlier

    bo.send(reserving(vela, 22, 23))
    five = Server.reservations.reserve(crab, Set.of(span(2, 20, 22) + span(2, 1, 4)))
    expect refusal(ann, five) == "This project only needs 4 hours more."
    expect ann.send(answering(ann, crab, true)) fails e and e.kind is :forbidden

    kill()
    start([])
    expect totals(sam, crab) == (4, 4_380)
  })
}

test "a grant counts at once, even if the project is then short" {
  (total, spare) = each((8, 0), (9, -1))
  play(() => {
    Observatory { sam, ann, bo, crab, vela } = set_up()
    raise_total(ann, sam, crab, total)
    expect totals(ann, crab) == (total, none) and needed_and_spare(ann, crab) == (total, spare)
    expect notices(ann)[0] == ("granted the request to raise the total from 4 to {total} hours", "")
    expect refusal(bo, reserving(vela, 22, 23)).starts_with("That would leave Crab")
  })
}

test "a refusal leaves the total, and its note reaches the astronomer" {
  play(() => {
    Observatory { sam, ann, bo, crab, vela } = set_up()
    set_total(ann, crab, 8)
    sam.send(answering(sam, crab, false, note: "Vela needs those."))
    expect totals(ann, crab) == (4, none)
    expect notices(ann)[0]
      == ("refused the request to raise the total from 4 to 8 hours", "Vela needs those.")
    expect refusal(sam, answering(sam, crab, true)) == "This project has no request waiting."
    bo.send(reserving(vela, 22, 23))
  })
}

test "a request is replaced by a new one, and ended by a lower total or by canceling" {
  play(() => {
    Observatory { sam, ann, crab, .. } = set_up()
    earlier = deeds(sam, crab)
    set_total(ann, crab, 6)
    granting = answering(sam, crab, true)
    set_total(ann, crab, 300)
    expect sam.send(granting) fails e and e.code == "changed_elsewhere"
    expect totals(sam, crab) == (4, 300)

    set_total(ann, crab, 3)
    expect totals(sam, crab) == (3, none)
    set_total(ann, crab, 4)
    expect totals(sam, crab) == (3, 4)
    ann.send(canceling(ann, crab))
    expect totals(sam, crab) == (3, none)
    expect deeds(sam, crab)
      == [
        "ann canceled the request to raise the total from 3 to 4 hours",
        "ann asked to raise the total from 3 to 4 hours",
        "ann changed the total from 4 to 3 hours, and ended the request to raise the total from 4 to 300 hours",
        "ann asked to raise the total from 4 to 300 hours, in place of 6 hours",
        "ann asked to raise the total from 4 to 6 hours",
      ] + earlier
  })
}

test "a request outlasts a hold and a new approval, but not a withdrawal" {
  play(() => {
    Observatory { sam, ann, bo, crab, vela } = set_up()
    set_total(ann, crab, 8)
    decide(sam, crab, :on_hold)
    decide(sam, crab, :approved)
    expect totals(sam, crab) == (4, 8)

    decide(ann, crab, :withdrawn)
    expect totals(sam, crab) == (4, none)
    expect deeds(sam, crab)[0]
      == "ann withdrew the project, and ended the request to raise the total from 4 to 8 hours"
    set_total(ann, crab, 8)
    decide(ann, crab, :proposed)
    expect totals(sam, crab) == (8, none)
    bo.send(reserving(vela, 22, 23))
  })
}

test "another edit leaves a request waiting, but an answer or a cancel from before it fails" {
  play(() => {
    Observatory { sam, ann, crab, .. } = set_up()
    set_total(ann, crab, 8)
    (granting, refusing, late) =
      (answering(sam, crab, true), answering(sam, crab, false), canceling(ann, crab))
    if each(true, false) {
      revise(ann, crab, it => it.target = "M87")
    } else {
      ann.send(Server.proposals.mark_window(crab, removing(span(2, 20, 22))))
    }

    expect sam.send(granting) fails e and e.code == "changed_elsewhere"
    expect sam.send(refusing) fails e and e.code == "changed_elsewhere"
    expect ann.send(late) fails e and e.code == "changed_elsewhere"
    expect totals(sam, crab) == (4, 8)
  })
}

test "a scheduler's own project has to ask too, on hold or not, and asking twice grants nothing" {
  play(() => {
    sam = set_up().sam
    lmc = proposed(sam, "LMC", 1, span(2, 20, 4))
    decide(sam, lmc, :approved)
    if each(true, false) { decide(sam, lmc, :on_hold) }
    set_total(sam, lmc, 5)
    once = deeds(sam, lmc)
    set_total(sam, lmc, 5)
    expect totals(sam, lmc) == (1, 5) and deeds(sam, lmc) == once

    sam.send(answering(sam, lmc, true))
    expect totals(sam, lmc) == (5, none)
  })
}

test "only its astronomer cancels a request" {
  play(() => {
    Observatory { sam, ann, bo, crab, .. } = set_up()
    set_total(ann, crab, 8)
    for other in [sam, bo] {
      expect other.send(canceling(ann, crab)) fails e and e.kind is :forbidden
    }
  })
}

// ## Through the page

test "the form says that a higher total is a request, which its astronomer sees and cancels"
    with test_tabs {
  play(() => {
    Observatory { ann, bo, crab, .. } = set_up()
    tab = ann.open_tab("/projects/{crab}/edit")
    expect tab.has_text(css("form"), "A higher total is only a request")
    tab.type("Title", "Flares")
    tab.type("Hours needed in all", "4380")
    tab.click("Save")
    expect tab.is_visible(
      "A request to raise the total from 4 to 4,380 hours is waiting for a scheduler."
    )
    expect tab.texts(css(".stats dd")) == ["4", "0", "0", "4", "8"]
    expect tab.is_visible("Flares · ann") and not tab.is_visible("Grant")
    for path in [Text("/"), "/projects", "/projects/{crab}"] {
      expect not bo.open_tab(path).screen().contains("380")
    }

    tab.click("Edit details")
    expect tab.value("Hours needed in all") == "4"
    expect tab.has_text(css("form"), "You've asked for 4,380 hours.")
    tab.type("Title", "More flares")
    tab.click("Save")
    tab.click("Cancel request")
    expect tab.count(css(".request")) == 0 and totals(ann, crab) == (4, none)

    tab.visit("/projects/{proposed(ann, "LMC", 1, [])}/edit")
    expect not tab.has_text(css("form"), "request")
  })
}

test "a scheduler finds each request on the Projects screen, and answers it" with test_tabs {
  play(() => {
    Observatory { sam, ann, bo, crab, vela } = set_up()
    ann.send(reserving(crab, 20, 21))
    set_total(ann, crab, 9)
    decide(sam, vela, :on_hold)
    set_total(bo, vela, 3)
    tab = sam.open_tab("/projects")
    expect tab.texts(css(".review-queue small")) == [
      "ann asks to raise the total from 4 to 9 hours.",
      "bo asks to raise the total from 2 to 3 hours.",
    ]

    tab.click("Review Crab")
    expect not tab.is_visible("Cancel request")
    tab.click("Grant")
    expect tab.is_visible(
      "With 9 hours in all, it will have 8 left to reserve, from 7 usable: 1 short."
    )
    expect tab.has_text(css("dialog"), "closed to other projects")
    tab.click(css("dialog button", text: "Grant"))
    expect tab.texts(css(".stats dd")) == ["9", "0", "1", "8", "7"]

    // The scheduler's own approval doesn't stop their next press.
    tab.visit("/projects/{vela}")
    tab.click("Approve")
    tab.click(css("dialog button", text: "Approve"))
    tab.click("Refuse")
    tab.type("Note (optional)", "Not this month.")
    tab.click(css("dialog button", text: "Refuse"))
    expect bo.open_tab("/").has_text(
      css(".news"),
      "sam refused the request to raise the total from 2 to 3 hours. “Not this month.”",
    )
    tab.visit("/projects")
    expect not tab.is_visible("Waiting for review")
  })
}

test "Grant is stopped if the request is replaced while the scheduler is deciding" with test_tabs {
  play(() => {
    Observatory { sam, ann, crab, .. } = set_up()
    set_total(ann, crab, 6)
    tab = sam.open_tab("/projects/{crab}")
    is_open = each(true, false)
    if is_open { tab.click("Grant") }
    set_total(ann, crab, 300)
    wait(5s)
    if not is_open { tab.click("Grant") }
    tab.click(css("dialog button", text: "Grant"))
    expect tab.has_text(css("dialog"), "has changed since") and totals(sam, crab) == (4, 300)
    expect tab.is_visible("It asks to go from 4 to 300 hours.")
  })
}
