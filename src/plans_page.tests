// The plan's screen, on the oversubscribed night of helpers/season.tests.
import test_tabs { BrowserTab, css }
import server/scenarios { wait }
import ../share/hours { span }
import ./account { joined, signed_in }
import ./darkness
import ./helpers/actions { adding, decide, proposed, raise_total, removing, revise }
import ./helpers/measuring { is_whole }
import ./helpers/observatory { Observatory, reserving, set_up }
import ./helpers/readings { notices, totals }
import ./helpers/season { Season, oversubscribe }
import ./main { play }

with scenarios, test_tabs

// Each row's project, with its total now and under the plan.
fn rows(tab: BrowserTab) -> List<Text> {
  tab.texts(css("tbody tr > *")).chunks(6).map(row => "{row[0].cut(' ').0}: {row[4]} to {row[5]}")
}

test "the warning leads a scheduler to the plan, and one press applies it" {
  play(() => {
    Season { sam, ann, crab, .. } = oversubscribe()
    sam.send(Server.darkness.mark(adding(span(9, 1, 2))))
    tab = sam.open_tab("/projects")
    tab.click("See a plan")
    expect rows(tab) == ["Crab: 8 to 4", "Vela: 4 to 2", "M87: 1 to 1"]
    expect tab.texts(css("tbody tr > *"))[..2] == ["Crab A study of Crab", "ann"]
    expect tab.is_visible("It cuts 6 hours in all") and not tab.has_text(css("main"), "on hold")
    expect tab.has_text(
      css(".alert"),
      "The last night with a dark hour is Tue 9 Mar 2027. Later nights count as not dark",
    )

    tab.type("Note (optional)", "A busy night.")
    tab.click("Apply the plan")
    expect tab.address() == "/projects" and tab.count(css(".alert")) == 0
    expect totals(sam, crab) == (4, 8) and notices(ann)[0].1 == "A busy night."

    tab.visit("/projects/plan")
    expect tab.is_visible("There's no shortfall, so there's nothing to cut.")
    expect not tab.is_visible("Apply the plan")
  })
}

test "an astronomer is offered no plan, and can't open it" {
  play(() => {
    tab = oversubscribe().ann.open_tab("/projects")
    expect tab.has_text(css("main"), "6 hours short") and not tab.is_visible("See a plan")
    tab.visit("/projects/plan")
    expect tab.count(css(".alert.danger")) == 1 and tab.count(css("table, form")) == 0
  })
}

test "the plan follows the ticks, which aren't saved and don't stop the press" {
  play(() => {
    Season { sam, bo, crab, .. } = oversubscribe()
    tab = sam.open_tab("/projects/plan")
    tab.click("Serve Vela first")
    expect rows(tab) == ["Crab: 8 to 2", "Vela: 4 to 4", "M87: 1 to 1"]
    tab.reload()
    expect rows(tab)[0] == "Crab: 8 to 4" and not tab.is_checked("Serve Vela first")

    tab.type("Note (optional)", "Crab is flaring.")
    tab.click("Serve Vela first")
    tab.click("Serve Crab first")
    expect rows(tab) == ["Crab: 8 to 4", "Vela: 4 to 2", "M87: 1 to 1"]
    tab.click("Serve Vela first")
    expect rows(tab) == ["Crab: 8 to 6", "Vela: 4 to Put on hold", "M87: 1 to 1"]
    expect tab.is_visible("It cuts 6 hours in all")
    expect tab.has_text(css("form"), "It puts Vela on hold.")

    tab.click("Apply the plan")
    expect totals(sam, crab) == (6, 8)
    expect notices(bo) == [("put the project on hold", "Crab is flaring.")]
  })
}

test "a plan can't be applied until it has caught up with the ticks" {
  play(() => {
    tab = oversubscribe().sam.open_tab("/projects/plan")
    tab.set_network(:late_request(5s), only: "/_calls/plans/show")
    tab.click("Serve Vela first")
    expect tab.is_disabled("Apply the plan")
    wait(10s)
    expect not tab.is_disabled("Apply the plan") and rows(tab)[1] == "Vela: 4 to 4"
  })
}

test "a reservation that leaves the plan the same doesn't stop the press" {
  play(() => {
    Season { sam, cy, crab, m87, .. } = oversubscribe()
    tab = sam.open_tab("/projects/plan")
    cy.send(reserving(m87, 2, 3))
    wait(5s)
    tab.click("Apply the plan")
    expect totals(sam, crab) == (4, 8)
  })
}

test "a plan that has changed is stopped once, and the scheduler sees the new one" {
  play(() => {
    Season { sam, crab, .. } = oversubscribe()
    (admin, tab) = (signed_in("admin"), sam.open_tab("/projects/plan"))
    admin.send(Server.darkness.mark(removing(span(2, 1, 2))))
    if each(true, false) { wait(5s) }
    tab.click("Apply the plan")
    expect tab.has_text(css("form"), "has changed since") and totals(sam, crab) == (8, none)
    expect rows(tab) == ["Crab: 8 to 3", "Vela: 4 to 2", "M87: 1 to 1"]
    expect tab.is_visible("It cuts 7 hours in all")

    wait(2s)
    tab.click("Apply the plan")
    expect totals(sam, crab) == (3, 8)
  })
}

test "with no dark hours at all, the plan says so, and holds every project" {
  play(() => {
    sam = oversubscribe().sam
    sam.send(Server.darkness.mark(removing(span(2, 20, 4))))
    tab = sam.open_tab("/projects/plan")
    expect tab.has_text(css(".alert"), "No night has a dark hour yet.")
    expect tab.has_text(css("form"), "It puts Crab, Vela and M87 on hold.")
    expect tab.is_visible("It cuts 13 hours in all")
  })
}

// ## Layout
// These measure the page, so they run in Chromium.

// Crab wants 10 of the observatory's eight hours, and has this title.
fn overbook_crab(site: Observatory, title: Str) {
  Observatory { sam, ann, crab, .. } = site
  raise_total(ann, sam, crab, 10)
  revise(ann, crab, it => it.title = title)
}

fn expect_whole_table(tab: BrowserTab, width: Int) {
  expect not tab.overflows_horizontally(css("html, .plan-table, .plan-table :has(> table)"))
  cells = css("tbody tr > *")
  expect tab.bounding_boxes(cells).size >= 12 and is_whole(tab, cells, width)
}

test "every column of the plan shows without scrolling sideways" {
  set_time_limit(2m)
  play(() => {
    site = set_up()
    overbook_crab(site, "A deep study of the Crab Nebula's spectrum at the highest energies")
    tab = site.sam.open_tab("/projects/plan")
    for width in [390, 769, 1_024, 1_280, 1_920] {
      tab.resize(width, 900)
      expect rows(tab) == ["Crab: 10 to 6", "Vela: 2 to 2"]
      if width > 390 { expect tab.texts(css("thead th")).last() == "Under the plan" }
      expect_whole_table(tab, width)

      tab.click("Serve Crab first")
      expect rows(tab) == ["Crab: 10 to 8", "Vela: 2 to Put on hold"]
      expect_whole_table(tab, width)
      tab.click("Serve Crab first")
    }
  })
}

test "long names don't push the plan's totals out of view" {
  set_time_limit(2m)
  play(() => {
    site = set_up()
    overbook_crab(site, "W".repeat(100))
    cy = joined("m".repeat(60))
    decide(site.sam, proposed(cy, "W".repeat(30), 4_380, span(2, 20, 4)), :approved)
    tab = site.sam.open_tab("/projects/plan")
    tab.click("Serve Crab first")
    for width in [390, 769, 960, 1_920] {
      tab.resize(width, 900)
      expect_whole_table(tab, width)
    }
  })
}
