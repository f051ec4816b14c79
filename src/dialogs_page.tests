// The dialogs on a project's screen, in the observatory of helpers/observatory.tests.
import test_tabs { BrowserTab, css }
import server/scenarios { wait }
import ../share/hours { span }
import ./helpers/actions { decide, proposed, set_total }
import ./helpers/observatory { Observatory, reserving, set_up }
import ./helpers/readings { deeds, totals }
import ./main { play }
import ./progress

with scenarios, test_tabs

fn confirm(tab: BrowserTab, verb: Str) { tab.click(css("dialog button", text: verb)) }

// The open dialog's heading, if there is one.
fn headings(tab: BrowserTab) -> List<Text> { tab.texts(css("dialog h2")) }

test "a proposal is declined with a note, and proposed again" {
  play(() => {
    Observatory { sam, bo, .. } = set_up()
    lmc = proposed(bo, "LMC", 3, span(2, 20, 4))
    sams = sam.open_tab("/projects/{lmc}")
    sams.click("Decline")
    expect headings(sams) == ["Decline: LMC"] and sams.count(css("dialog [name=total]")) == 0
    expect sams.texts(css("dialog p")) == [
      "It needs 3 hours more, from 8 usable.",
      "Its astronomer can revise it and propose it again.",
    ]
    sams.type("Note (optional)", "Too faint.")
    confirm(sams, "Decline")

    bos = bo.open_tab("/")
    expect bos.texts(css(".news p"))[0] == "LMC: sam declined the project. “Too faint.”"
    bos.visit("/projects/{lmc}")
    bos.click("Propose again")
    expect bos.is_visible("It goes back to the scheduler for review.")
    confirm(bos, "Propose again")
    expect sam.open_tab("/projects").is_visible("bo asks for 3 hours, from 8 usable.")
  })
}

test "a withdrawal frees the hours and ends the request, in one entry" {
  play(() => {
    Observatory { ann, crab, .. } = set_up()
    ann.send(reserving(crab, 20, 22))
    set_total(ann, crab, 8)
    (earlier, tab) = (deeds(ann, crab), ann.open_tab("/projects/{crab}"))
    expect tab.count(css(".request")) == 1
    tab.click("Withdraw")
    tab.type("Note (optional)", "No flare.")
    confirm(tab, "Withdraw")
    expect tab.count(css(".request")) == 0 and deeds(ann, crab)[1..] == earlier
    expect tab.texts(css(".history li"))[0].starts_with(
      "ann withdrew the project, and gave back Tue 2 Mar 2027, 20:00–22:00, and ended the request to raise the total from 4 to 8 hours. “No flare.”"
    )
  })
}

test "an approval shows the consequences of a typed total, unless that would be refused" {
  play(() => {
    Observatory { sam, ann, crab, .. } = set_up()
    ann.send(reserving(crab, 20, 22))
    set_total(ann, crab, 8)
    decide(sam, crab, :on_hold)
    tab = sam.open_tab("/projects/{crab}")
    tab.click("Approve")
    expect tab.texts(css(".fit"))[0].starts_with("6 hours fit.")
    for (total, needed) in [("1", "2 hours"), ("2", "0 hours"), ("5", "2 hours"), ("3", "1 hour")] {
      tab.type("Hours in all", total)
      expect tab.is_visible("It needs {needed} more, from 6 usable.")
    }

    confirm(tab, "Approve")
    expect deeds(sam, crab)[0]
      == "sam approved the project for 3 of its 4 hours, leaving a request for 8"
  })
}

test "a grant shows the consequences of a typed total, unless that would be refused" {
  play(() => {
    Observatory { sam, ann, crab, .. } = set_up()
    set_total(ann, crab, 8)
    tab = sam.open_tab("/projects/{crab}")
    tab.click("Grant")
    for (total, shown) in [("4", 8), ("5", 5), ("9", 8), ("7", 7), ("", 8)] {
      tab.type("Hours in all", total)
      expect tab.has_text(css("dialog"), "With {shown} hours in all")
    }
  })
}

test "a slow verdict closes its own question if that's asked again, but no other" {
  play(() => {
    Observatory { sam, bo, .. } = set_up()
    lmc = proposed(bo, "LMC", 3, span(2, 20, 4))
    tab = sam.open_tab("/projects/{lmc}")
    tab.click("Decline")
    tab.set_network(:late_request(5s), only: "/_calls/reviews/set_status")
    confirm(tab, "Decline")
    tab.press("escape")
    next = each("Approve", "Decline")
    tab.click(next)
    expect headings(tab) == ["{next}: LMC"]
    wait(10s)
    expect sam.send(Server.progress.report(lmc)).project.status is :declined
    expect headings(tab) == if next == "Approve" { ["Approve: LMC"] } else { [] }
  })
}

test "so does a slow grant of part of a request" {
  play(() => {
    Observatory { sam, ann, crab, .. } = set_up()
    set_total(ann, crab, 8)
    tab = sam.open_tab("/projects/{crab}")
    tab.click("Grant")
    tab.type("Hours in all", "6")
    tab.set_network(:late_request(5s), only: "/_calls/requests/answer")
    confirm(tab, "Grant")
    tab.press("escape")
    next = each("Refuse", "Grant")
    tab.click(next)
    expect headings(tab) == ["{next} more hours: Crab"]
    wait(10s)
    expect totals(sam, crab) == (6, 8)
    expect headings(tab) == if next == "Refuse" { ["Refuse more hours: Crab"] } else { [] }
  })
}
