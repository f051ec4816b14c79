// Giving fewer hours, in the observatory of observatory.tests.
import calls { ExportCall }
import test_tabs { css }
import server/scenarios { TestClient, kill, start, wait }
import ../share/hours { span }
import ./main { play }
import ./observatory { Observatory, refusal, reserving, set_up }
import ./progress
import ./proposals { proposed, set_total }
import ./requests { answering, canceling, needed_and_spare, notices, totals }
import ./reviews { choices_for, decide }

with scenarios

// A cut of the project as the person can see it now.
pub fn cutting(person: TestClient, id: Str, total: Int, note: Str = "") -> ExportCall<()> {
  Server.allotments.cut(Seen.of(choices_for(person, id).version), total, note: note)
}

// ## Cuts

test "a cut keeps a project's hours, and its old total waits as a request" {
  play(() => {
    Observatory { sam, ann, bo, crab, .. } = set_up()
    ann.send(reserving(crab, 20, 22))
    for other in [bo, ann] {
      expect other.send(cutting(sam, crab, 2)) fails e and e.kind is :forbidden
    }

    expect refusal(sam, cutting(sam, crab, 1))
      == "This project already holds 2 hours, so its total can't be lower."
    for total in [4, 5] {
      expect refusal(sam, cutting(sam, crab, total)) == "A cut has to leave less than 4 hours."
    }

    sam.send(cutting(sam, crab, 2, note: "It's a busy month."))
    expect ann.send(Server.progress.report(crab)).held == span(2, 20, 22)
    expect needed_and_spare(ann, crab).0 == 0
    expect notices(ann)[0]
      == ("cut the total from 4 to 2 hours, leaving a request for 4", "It's a busy month.")

    kill()
    start([])
    expect totals(ann, crab) == (2, 4) and totals(bo, crab) == (2, none)
    sam.send(answering(sam, crab, true))
    expect totals(ann, crab) == (4, none) and needed_and_spare(ann, crab).0 == 2
  })
}

test "a cut leaves a waiting request as it is, on hold or not" {
  play(() => {
    Observatory { sam, ann, crab, .. } = set_up()
    if each(true, false) { decide(sam, crab, :on_hold) }
    set_total(ann, crab, 8)
    sam.send(cutting(sam, crab, 2))
    expect totals(sam, crab) == (2, 8)
    expect notices(ann)[0].0 == "cut the total from 4 to 2 hours, leaving a request for 8"
  })
}

test "the request that a cut leaves outlasts another cut, and ends as any other does" {
  play(() => {
    Observatory { sam, ann, crab, .. } = set_up()
    for total in [3, 2] { sam.send(cutting(sam, crab, total)) }
    expect totals(sam, crab) == (2, 4)
    match each("cancel", "refuse", "withdraw") {
      "cancel" => ann.send(canceling(ann, crab))
      "refuse" => sam.send(answering(sam, crab, false))
      else => decide(ann, crab, :withdrawn)
    }

    expect totals(sam, crab) == (2, none)
  })
}

test "a cut can't go under the hours that have been observed" {
  play(() => {
    Observatory { sam, ann, crab, .. } = set_up()
    ann.send(reserving(crab, 20, 23))
    wait(48h)
    expect refusal(sam, cutting(sam, crab, 2)).starts_with("This project already holds 3 hours")
  })
}

test "only a project that's approved or on hold can be cut" with test_tabs {
  play(() => {
    Observatory { sam, ann, bo, crab, .. } = set_up()
    (lmc, m87) = (proposed(bo, "LMC", 3, []), proposed(bo, "M87", 3, []))
    decide(sam, m87, :declined)
    decide(ann, crab, :withdrawn)
    for id in [lmc, m87, crab] {
      expect refusal(sam, cutting(sam, id, 2))
        == "Only a project that's approved or on hold can be cut."
      expect not sam.open_tab("/projects/{id}").is_visible("Cut total")
    }
  })
}

test "a scheduler cuts a total on the project's screen" with test_tabs {
  play(() => {
    Observatory { sam, ann, crab, .. } = set_up()
    ann.send(reserving(crab, 20, 21))
    expect not ann.open_tab("/projects/{crab}").is_visible("Cut total")

    tab = sam.open_tab("/projects/{crab}")
    tab.click("Cut total")
    expect tab.is_visible("Its total is 4 hours, and it has reserved or observed 1.")
    tab.type("New total", "0")
    tab.click("Cut")
    expect tab.has_text(css("dialog"), "from 1 to 4,380") and totals(sam, crab) == (4, none)
    tab.type("New total", "3")
    tab.type("Note (optional)", "Sorry.")
    tab.click("Cut")
    expect tab.texts(css(".stats dd")) == ["3", "0", "1", "2", "7"]
    expect tab.has_text(css(".request"), "from 3 to 4 hours")
    expect notices(ann)[0].1 == "Sorry."
  })
}

test "a cut fails if the project has changed since it was shown" with test_tabs {
  play(() => {
    Observatory { sam, ann, crab, .. } = set_up()
    (late, tab) = (cutting(sam, crab, 2), sam.open_tab("/projects/{crab}"))
    tab.click("Cut total")
    tab.type("New total", "2")
    set_total(ann, crab, 3)
    expect sam.send(late) fails e and e.code == "changed_elsewhere"
    wait(5s)
    tab.click("Cut")
    expect tab.has_text(css("dialog"), "has changed since") and totals(sam, crab) == (3, none)
  })
}
