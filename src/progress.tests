// The screens about projects, in the observatory of helpers/observatory.tests.
import test_tabs { BrowserTab, css }
import server/scenarios { becomes_true, wait }
import ../share/hours { span }
import ./account { joined }
import ./helpers/actions { decide, proposed, raise_total, set_total }
import ./helpers/observatory { Observatory, reserving, set_up }
import ./main { play }

with scenarios, test_tabs

// Each row's cells, after the project's name.
fn rows(tab: BrowserTab) -> List<Text> {
  tab.texts(css("tbody tr > *")).chunks(8).map(row => row[1..].join(" | "))
}

test "the scheduler sees each project's progress, with the tightest first" {
  play(() => {
    Observatory { sam, ann, bo, crab, .. } = set_up()
    ann.send(reserving(crab, 20, 21))
    ann.send(reserving(crab, 2, 4))
    _ = proposed(bo, "LMC", 7, span(2, 19, 23))
    wait(33h)  // Crab's first hour has begun.

    tab = sam.open_tab("/projects")
    expect tab.texts(css(".stats dd")) == ["1", "2", "3", "5"]
    expect rows(tab) == [
      "bo | 0 of 2 | 0 | 0 | 2 | 3 | 1 to spare",
      "ann | 3 of 4 | 1 | 2 | 1 | 5 | 4 to spare",
      "bo | 0 of 7 | 0 | 0 | 7 | 2 | Proposed",
    ]
    expect (tab.attribute(css("tr:nth-child(2) .observed"), "style") else "").contains("25%")
    expect (tab.attribute(css("tr:nth-child(2) .booked"), "style") else "").contains("75%")
    expect tab.is_visible("bo asks for 7 hours, from 2 usable.") and tab.count(css(".alert")) == 0

    expect rows(ann.open_tab("/projects")) == rows(tab)[..2]
    expect not bo.open_tab("/projects").is_visible("Review LMC")
  })
}

test "a standoff is reported until a project is put on hold" {
  play(() => {
    Observatory { sam, ann, bo, crab, vela } = set_up()
    raise_total(ann, sam, crab, 9)
    raise_total(bo, sam, vela, 3)
    tab = sam.open_tab("/projects")
    expect tab.is_visible(
      "However the free hours are shared out, Crab and Vela will be 4 hours short."
    )
    expect tab.has_text(css(".alert.danger"), "Crab and Vela depend on the same 3 hours")

    decide(sam, crab, :on_hold)
    expect becomes_true(5s, () => tab.count(css(".alert")) == 0)
    bo.send(reserving(vela, 22, 1))
  })
}

test "a new observatory has nothing to report" {
  play(() => {
    tab = joined("ann").open_tab("/projects")
    expect tab.is_visible("There are no projects yet. Propose the first one.")
    expect tab.texts(css(".stats dd")) == ["0", "0", "0", "0"]
  })
}

test "a project's screen has its figures, its hours and its neighbors" {
  play(() => {
    Observatory { ann, bo, crab, .. } = set_up()
    ann.send(reserving(crab, 21, 23))
    ann.send(reserving(crab, 3, 4))
    wait(34h)

    tab = bo.open_tab("/projects")
    tab.click("Crab")
    expect tab.texts(css(".stats dd")) == ["4", "1", "2", "1", "4"]
    expect tab.texts(css(".held li")) == [
      "Tue 2 Mar 2027, 21:00–22:00 Observed",
      "Tue 2 Mar 2027, 22:00–23:00 1 hour",
      "Tue 2 Mar 2027, 03:00–04:00 1 hour",
    ]
    expect tab.texts(css(".neighbors li")) == ["Vela 2 hours in common none to spare"]
    for hidden in [
      "History", "Edit details", "Viewing window", "Withdraw", "Release", "Give back",
    ] {
      expect not tab.has_text(css("main"), hidden)
    }
  })
}

test "Approve is stopped once if the proposal changes while the scheduler is deciding" {
  play(() => {
    Observatory { sam, bo, .. } = set_up()
    lmc = proposed(bo, "LMC", 1, span(2, 20, 23))
    tab = sam.open_tab("/projects")
    tab.click("Review LMC")
    tab.click("Approve")
    tab.type("Note (optional)", "Clear skies!")
    set_total(bo, lmc, 3)
    wait(5s)
    tab.click(css("dialog button", text: "Approve"))
    expect tab.has_text(css("dialog"), "has changed since") and tab.is_visible("Proposed")

    tab.click(css("dialog button", text: "Approve"))
    expect tab.is_visible("none to spare")
    expect tab.texts(css(".history li"))[0].starts_with("sam approved the project. “Clear skies!”")
  })
}

test "Approve is stopped if the proposal changes just after it's drawn, on a slow network" {
  play(() => {
    Observatory { sam, bo, .. } = set_up()
    lmc = proposed(bo, "LMC", 1, span(2, 20, 23))
    tab = sam.open_tab("/projects")
    tab.set_network(:late_request(1s), only: "/_calls/reviews/", optional: true)
    tab.click("Review LMC")
    expect tab.texts(css(".stats dd"))[0] == "1"

    set_total(bo, lmc, 300)
    wait(5s)
    tab.click("Approve")
    tab.click(css("dialog button", text: "Approve"))
    expect bo.send(Server.progress.report(lmc)).project.status == :proposed
    expect tab.has_text(css("dialog"), "has changed since")
  })
}

test "releasing an hour that was lost to cloud makes the project need it again" {
  play(() => {
    Observatory { sam, ann, crab, .. } = set_up()
    ann.send(reserving(crab, 20, 22))
    wait(33h)
    tab = sam.open_tab("/projects/{crab}")
    tab.click("Release Tue 2 Mar 2027, 20:00–21:00")
    expect not tab.is_visible("Take this time off the dark hours too")
    tab.click(css("dialog button", text: "Release"))
    expect tab.texts(css(".stats dd")) == ["4", "0", "1", "3", "6"]
  })
}

test "a long history is paged" {
  play(() => {
    Observatory { ann, crab, .. } = set_up()
    for total in 5..=12 { set_total(ann, crab, total) }
    tab = ann.open_tab("/projects/{crab}")
    expect tab.count(css(".history li")) == 10
    tab.click("Older")
    expect tab.count(css(".history li")) == 1 and tab.has_text(css(".history"), "ann proposed")
  })
}

test "a scheduler is warned before an approval that starts a standoff" {
  play(() => {
    Observatory { sam, ann, bo, vela, .. } = set_up()
    tab = sam.open_tab("/projects/{proposed(ann, "LMC", 2, span(2, 21, 23))}")
    tab.click("Approve")
    expect tab.has_text(css("dialog"), "none to spare")
      and not tab.has_text(css("dialog"), "standoff")
    raise_total(bo, sam, vela, 3)
    expect becomes_true(5s, () => tab.is_visible("This starts a standoff with Vela."))
  })
}

test "a project is complete once its last hour has begun" {
  play(() => {
    Observatory { bo, vela, .. } = set_up()
    bo.send(reserving(vela, 22, 0))
    wait(48h)
    tab = bo.open_tab("/projects/{vela}")
    expect tab.is_visible("Complete") and tab.count(css(".neighbors li")) == 0
  })
}

test "everyone still sees a project that's on hold, and the hours that it keeps" {
  play(() => {
    Observatory { sam, ann, bo, vela, .. } = set_up()
    bo.send(reserving(vela, 22, 23))
    decide(sam, vela, :on_hold)
    expect rows(ann.open_tab("/projects"))[1] == "bo | 1 of 2 | 0 | 1 | 1 | 2 | On hold"
  })
}
