// Giving fewer hours, in the observatory of helpers/observatory.tests.
import test_tabs { css }
import server/scenarios { kill, start, wait }
import ../share/hours { span }
import ./helpers/actions {
  answering, approving, canceling, cutting, decide, proposed, raise_total, refusal, set_total,
}
import ./helpers/observatory { Observatory, reserving, set_up }
import ./helpers/readings { choices_for, held, needed_and_spare, notices, totals }
import ./main { play }
import ./requests
import ./reviews

with scenarios

// The observatory, but Crab is only proposed, for 10.
fn set_up_proposal() -> Observatory {
  site = set_up()
  decide(site.ann, site.crab, :withdrawn)
  Observatory { ..site, crab: proposed(site.ann, "Crab", 10, span(2, 19, 7)) }
}

// ## Approvals and grants

test "an approval may give a lower total, and the rest stays asked for" with test_tabs {
  play(() => {
    Observatory { sam, ann, bo, crab, .. } = set_up_proposal()
    tab = sam.open_tab("/projects/{crab}")
    tab.click("Approve")
    expect tab.value("Hours in all") == "10" and tab.has_text(css("dialog"), "none to spare")
    expect tab.texts(css(".fit"))[0].starts_with("6 hours fit.")
    for (total, problem) in [("0", "from 1 to 4,380"), ("11", "can give up to 10 hours")] {
      tab.type("Hours in all", total)
      tab.click(css("dialog button", text: "Approve"))
      expect tab.has_text(css("dialog"), problem) and tab.is_visible("Proposed")
    }

    tab.type("Hours in all", "6")
    expect tab.is_visible("It needs 6 hours more, from 8 usable.")
    expect not tab.has_text(css("dialog"), "none to spare")
    tab.click(css("dialog button", text: "Approve"))
    expect tab.is_visible("2 to spare")
    overview = sam.open_tab("/projects")
    expect overview.count(css(".alert")) == 0 and not overview.is_visible("See a plan")
    expect notices(ann)[0].0
      == "approved the project for 6 of its 10 hours, leaving a request for 10"
    for insider in [ann, sam] {
      expect insider.open_tab("/projects/{crab}").has_text(css(".request"), "from 6 to 10 hours")
    }

    expect totals(bo, crab) == (6, none)
  })
}

test "a grant may give part of a request, which then stays" with test_tabs {
  play(() => {
    Observatory { sam, ann, crab, .. } = set_up()
    set_total(ann, crab, 8)
    tab = sam.open_tab("/projects/{crab}")
    tab.click("Grant")
    expect tab.value("Hours in all") == "8"
    expect tab.texts(css(".fit"))[0].starts_with("6 hours fit.")
    for total in ["4", "9"] {
      tab.type("Hours in all", total)
      tab.click(css("dialog button", text: "Grant"))
      expect tab.is_visible("A grant has to be over 4 hours, and no more than 8.")
    }

    tab.type("Hours in all", "7")
    expect tab.is_visible(
      "With 7 hours in all, it will have 7 left to reserve, from 8 usable: 1 to spare."
    )
    tab.click(css("dialog button", text: "Grant"))
    expect tab.has_text(css(".request"), "from 7 to 8 hours")
    expect sam.open_tab("/projects").has_text(css(".alert.warning"), "will be 1 hour short")
    expect notices(ann)[0].0 == "raised the total from 4 to 7 hours, leaving a request for 8"

    tab.click("Refuse")
    tab.click(css("dialog button", text: "Refuse"))
    expect totals(sam, crab) == (7, none)
  })
}

test "each dialog starts at the whole figure again, and a blank total isn't taken for it"
    with test_tabs {
  play(() => {
    Observatory { sam, ann, crab, .. } = set_up()
    decide(sam, crab, :on_hold)
    set_total(ann, crab, 8)
    (verb, whole) = each(("Approve", "4"), ("Grant", "8"))
    tab = sam.open_tab("/projects/{crab}")
    tab.click(verb)
    at_first = tab.texts(css("dialog p"))
    tab.type("Hours in all", "")
    tab.click(css("dialog button", text: verb))
    expect totals(sam, crab) == (4, 8) and tab.is_visible("On hold")

    tab.type("Hours in all", "5")
    tab.click("Cancel")
    tab.click(verb)
    expect tab.value("Hours in all") == whole and tab.texts(css("dialog p")) == at_first
  })
}

test "a typed total stays if the proposal changes while the scheduler is deciding" with test_tabs {
  play(() => {
    Observatory { sam, ann, crab, .. } = set_up_proposal()
    tab = sam.open_tab("/projects/{crab}")
    tab.click("Approve")
    tab.type("Hours in all", "6")
    set_total(ann, crab, 300)
    wait(5s)
    tab.click(css("dialog button", text: "Approve"))
    expect tab.has_text(css("dialog"), "has changed since")
    tab.click(css("dialog button", text: "Approve"))
    expect totals(sam, crab) == (6, 300)
  })
}

test "approving a held project can't grant its request, or go under the hours that it holds" {
  play(() => {
    Observatory { sam, ann, crab, .. } = set_up()
    ann.send(reserving(crab, 20, 22))
    set_total(ann, crab, 8)
    decide(sam, crab, :on_hold)
    expect refusal(sam, approving(sam, crab, 5)) == "An approval can give up to 4 hours."
    expect refusal(sam, approving(sam, crab, 1)).starts_with("This project already holds 2 hours")
    sam.send(approving(sam, crab, 2))
    expect totals(sam, crab) == (2, 8)
  })
}

test "no other verdict, and no refusal, sets a total" {
  play(() => {
    Observatory { sam, ann, crab, .. } = set_up()
    set_total(ann, crab, 8)
    seen = Seen.of(choices_for(sam, crab).version)
    expect refusal(sam, Server.reviews.set_status(seen, :on_hold, total: 2))
      == "Only an approval can set the total."
    expect refusal(sam, Server.requests.answer(seen, false, total: 6))
      == "Only a grant can set the total."
  })
}

// ## How many fit

test "the hours that fit count those that a project holds, and only approved rivals" {
  play(() => {
    Observatory { sam, ann, bo, crab, vela } = set_up()
    fitting = Server.allotments.hours_that_fit(crab)
    ann.send(reserving(crab, 20, 23))
    _ = proposed(bo, "LMC", 8, span(2, 20, 4))
    set_total(bo, vela, 3)
    expect sam.send(fitting) == 6
    expect ann.send(fitting) fails e and e.kind is :forbidden

    decide(sam, vela, :on_hold)
    expect sam.send(fitting) == 8
    expect sam.send(Server.allotments.hours_that_fit(vela)) == 2

    wait(38h)  // 01:00 has begun, so only two hours are left.
    expect sam.send(fitting) == 5
  })
}

test "the dialog follows the hours that fit, down to none" with test_tabs {
  play(() => {
    Observatory { sam, ann, bo, vela, .. } = set_up()
    tab = sam.open_tab("/projects/{proposed(ann, "LMC", 2, span(2, 22, 1))}")
    tab.click("Approve")
    expect tab.texts(css(".fit"))[0].starts_with("1 hour fits.")
    raise_total(bo, sam, vela, 5)
    wait(5s)
    expect tab.texts(css(".fit"))[0].starts_with("0 hours fit.")
  })
}

// ## Cuts

test "a cut keeps a project's hours, and its old total waits as a request" {
  play(() => {
    Observatory { sam, ann, bo, crab, .. } = set_up()
    ann.send(reserving(crab, 20, 22))
    for other in [bo, ann] {
      expect other.send(cutting(sam, crab, 2)) fails e and e.kind is :forbidden
    }

    expect refusal(sam, cutting(sam, crab, 1))
      == "This project already holds 2 hours, so its total can't be lower."
    for total in [4, 5] {
      expect refusal(sam, cutting(sam, crab, total)) == "A cut has to leave less than 4 hours."
    }

    sam.send(cutting(sam, crab, 2, note: "It's a busy month."))
    expect held(ann, crab) == span(2, 20, 22)
    expect needed_and_spare(ann, crab).0 == 0
    expect notices(ann)[0]
      == ("cut the total from 4 to 2 hours, leaving a request for 4", "It's a busy month.")

    kill()
    start([])
    expect totals(ann, crab) == (2, 4) and totals(bo, crab) == (2, none)
    sam.send(answering(sam, crab, true))
    expect totals(ann, crab) == (4, none) and needed_and_spare(ann, crab).0 == 2
  })
}

test "a cut leaves a waiting request as it is, on hold or not" {
  play(() => {
    Observatory { sam, ann, crab, .. } = set_up()
    if each(true, false) { decide(sam, crab, :on_hold) }
    set_total(ann, crab, 8)
    sam.send(cutting(sam, crab, 2))
    expect totals(sam, crab) == (2, 8)
    expect notices(ann)[0].0 == "cut the total from 4 to 2 hours, leaving a request for 8"
  })
}

test "the request that a cut leaves outlasts another cut, and ends as any other does" {
  play(() => {
    Observatory { sam, ann, crab, .. } = set_up()
    for total in [3, 2] { sam.send(cutting(sam, crab, total)) }
    expect totals(sam, crab) == (2, 4)
    match each("cancel", "refuse", "withdraw") {
      "cancel" => ann.send(canceling(ann, crab))
      "refuse" => sam.send(answering(sam, crab, false))
      else => decide(ann, crab, :withdrawn)
    }

    expect totals(sam, crab) == (2, none)
  })
}

test "a cut can't go under the hours that have been observed" {
  play(() => {
    Observatory { sam, ann, crab, .. } = set_up()
    ann.send(reserving(crab, 20, 23))
    wait(48h)
    expect refusal(sam, cutting(sam, crab, 2)).starts_with("This project already holds 3 hours")
  })
}

test "only a project that's approved or on hold can be cut" with test_tabs {
  play(() => {
    Observatory { sam, ann, bo, crab, .. } = set_up()
    (lmc, m87) = (proposed(bo, "LMC", 3, []), proposed(bo, "M87", 3, []))
    decide(sam, m87, :declined)
    decide(ann, crab, :withdrawn)
    for id in [lmc, m87, crab] {
      expect refusal(sam, cutting(sam, id, 2))
        == "Only a project that's approved or on hold can be cut."
      expect not sam.open_tab("/projects/{id}").is_visible("Cut total")
    }
  })
}

test "a scheduler cuts a total on the project's screen" with test_tabs {
  play(() => {
    Observatory { sam, ann, crab, .. } = set_up()
    ann.send(reserving(crab, 20, 21))
    expect not ann.open_tab("/projects/{crab}").is_visible("Cut total")

    tab = sam.open_tab("/projects/{crab}")
    tab.click("Cut total")
    expect tab.is_visible("Its total is 4 hours, and it has reserved or observed 1.")
    tab.type("New total", "0")
    tab.click("Cut")
    expect tab.has_text(css("dialog"), "from 1 to 4,380") and totals(sam, crab) == (4, none)
    tab.type("New total", "3")
    tab.type("Note (optional)", "Sorry.")
    tab.click("Cut")
    expect tab.texts(css(".stats dd")) == ["3", "0", "1", "2", "7"]
    expect tab.has_text(css(".request"), "from 3 to 4 hours")
    expect notices(ann)[0].1 == "Sorry."
  })
}

test "a cut fails if the project has changed since it was shown" with test_tabs {
  play(() => {
    Observatory { sam, ann, crab, .. } = set_up()
    (late, tab) = (cutting(sam, crab, 2), sam.open_tab("/projects/{crab}"))
    tab.click("Cut total")
    tab.type("New total", "2")
    set_total(ann, crab, 3)
    expect sam.send(late) fails e and e.code == "changed_elsewhere"
    wait(5s)
    tab.click("Cut")
    expect tab.has_text(css("dialog"), "has changed since") and totals(sam, crab) == (3, none)
  })
}
