// The calendar screen, in the observatory of helpers/observatory.tests.
import test_tabs { BrowserTab, css }
import server/scenarios { becomes_true, wait }
import ../share/hours { Hour, span }
import ./darkness
import ./helpers/actions { adding, decide, proposed, raise_total, removing }
import ./helpers/observatory { Observatory, reserving, set_up }
import ./main { play }
import ./proposals

with scenarios, test_tabs

// What each of Tuesday's eight cells says.
fn cells(tab: BrowserTab) -> List<Text> { tab.texts(css(".cell")) }

// The color of each of Tuesday's cells.
fn colors(tab: BrowserTab) -> Text {
  ["20", "21", "22", "23", "00", "01", "02", "03"]
    .map(oclock => {
      classes = tab.attribute("Tue 2 Mar 2027, {oclock}:00", "class") else ""
      Text((classes.cut_text("sky-").1 else "").cut(' ').0)
    })
    .join(" ")
}

test "each free hour shows the other projects that could use it, and what they have to spare" {
  play(() => {
    Observatory { sam, ann, bo, .. } = set_up()
    (anns, bos, sams) = (ann.open_tab("/"), bo.open_tab("/"), sam.open_tab("/"))
    expect cells(anns) == ["Free", "Free", "Vela +1", "Vela +1", "Vela +1", "Free", "Free", "Free"]
    expect colors(anns) == "clear clear shared shared shared clear clear clear"
    expect cells(bos) == List.filled(8, Text("Crab +4"))
    expect colors(bos) == "outside outside shared shared shared outside outside outside"
    expect cells(sams)[1..3] == ["Crab +4", "Vela +1 Crab +4"]

    sams.type("Show the calendar for", "Crab")
    expect cells(sams) == cells(anns)
    sams.click("Tue 2 Mar 2027, 20:00")
    expect not sams.is_visible("Reserve for Crab")
  })
}

test "taking a project's last spare hour protects its others, on everyone's screen" {
  play(() => {
    Observatory { ann, bo, .. } = set_up()
    (anns, bos) = (ann.open_tab("/"), bo.open_tab("/"))
    anns.click("Tue 2 Mar 2027, 22:00")
    anns.click("Reserve for Crab")
    expect colors(anns) == "clear clear reserved protected protected clear clear clear"

    anns.click("Tue 2 Mar 2027, 00:00")
    expect anns.texts(css(".hour-panel li")) == ["Vela none to spare"]
    expect anns.is_visible("That's early on Wed 3 Mar 2027.")
      and not anns.is_visible("Reserve for Crab")
    expect becomes_true(5s, () => cells(bos)[2..4] == ["Crab", "Crab +4"])

    anns.click("Tue 2 Mar 2027, 22:00")
    anns.click("Give back Tue 2 Mar 2027, 22:00–23:00")
    anns.click(css("dialog button", text: "Give back"))
    expect cells(anns)[2..4] == ["Vela +1", "Vela +1"]
  })
}

test "a reservation that's overtaken by a change to another project is refused, with the reason" {
  play(() => {
    Observatory { sam, ann, bo, vela, .. } = set_up()
    tab = ann.open_tab("/")
    tab.click("Tue 2 Mar 2027, 22:00")
    tab.set_network(:late_request(2s))
    tab.click("Reserve for Crab")
    raise_total(bo, sam, vela, 3)
    expect becomes_true(
      10s,
      () => tab.is_visible("That would leave Vela with 2 usable hours, and it still needs 3."),
    )
    expect becomes_true(10s, () => cells(tab)[2] == "Vela 0")
  })
}

test "an hour is reserved once, with no false refusal, whatever the network does" {
  play(() => {
    tab = set_up().ann.open_tab("/")
    tab.click("Tue 2 Mar 2027, 20:00")
    tab.set_network(each(:lost_request(1), :lost_reply(1), :repeat(5s)))
    tab.click("Reserve for Crab")
    wait(45s)
    expect tab.is_visible("Reserved for Crab by ann.") and not tab.has_text(css("body"), "already")
  })
}

test "a crowded hour names the tightest projects, and its panel lists them all" {
  play(() => {
    Observatory { sam, bo, .. } = set_up()
    decide(sam, proposed(bo, "LMC", 2, span(2, 22, 23)), :approved)
    decide(sam, proposed(bo, "M87", 2, span(2, 22, 0)), :approved)
    tab = sam.open_tab("/")
    expect cells(tab)[2..4] == ["LMC -1 M87 0 2 more", "M87 0 Vela +1 Crab +4"]
    expect colors(tab) == "shared shared standoff protected shared shared shared shared"
    tab.click("Tue 2 Mar 2027, 22:00")
    expect tab.texts(css(".hour-panel li"))
      == ["LMC 1 short", "M87 none to spare", "Vela 1 to spare", "Crab 4 to spare"]
  })
}

test "only a scheduler is offered Release" {
  play(() => {
    Observatory { sam, ann, bo, crab, .. } = set_up()
    ann.send(reserving(crab, 20, 22))
    (sams, bos) = (sam.open_tab("/"), bo.open_tab("/"))
    bos.click("Tue 2 Mar 2027, 20:00")
    expect not bos.has_text(css("aside"), "Release") and not bos.has_text(css("aside"), "Give back")

    sams.click("Tue 2 Mar 2027, 20:00")
    sams.click("Release Tue 2 Mar 2027, 20:00–21:00")
    sams.click(css("dialog button", text: "Release"))
    expect cells(sams)[..2] == ["Crab +4", "Crab"]
  })
}

test "an open screen notices when an hour begins" {
  play(() => {
    bo = set_up().bo
    wait(32h + 58m)
    tab = bo.open_tab("/")
    expect cells(tab)[..2] == ["Crab +4", "Crab +4"]
    wait(4m)
    expect cells(tab)[..2] == ["Unused", "Crab +3"]
  })
}

test "the calendar moves by weeks, as far as dates go" {
  play(() => {
    tab = set_up().ann.open_tab("/")
    tab.click("Next week")
    expect tab.is_visible("8 Mar – 14 Mar 2027") and cells(tab).is_empty()
    tab.click("Previous week")
    expect cells(tab).size == 8
    tab.click("Week of 19 Apr")
    expect tab.is_visible("19 Apr – 25 Apr 2027")
    expect tab.count(css(".thumbnail .sky-clear")) == 5
      and tab.count(css(".thumbnail .sky-shared")) == 3
    tab.click("Tonight")
    expect cells(tab).size == 8
    for night in ["0000-01-01", "9999-12-31"] {
      tab.visit("/?night={night}")
      expect tab.is_visible("No dark hours have been entered for this week.")
    }
  })
}

test "the suggestions steer a flexible project around another's few hours" {
  play(() => {
    tab = set_up().ann.open_tab("/")
    expect tab.texts(css(".suggestions span"))
      == ["Tue 2 Mar 2027, 20:00–22:00", "Tue 2 Mar 2027, 01:00–03:00"]
    expect tab.texts(css(".margins-panel li")) == ["Vela 1 to spare", "Crab 4 to spare"]

    tab.click("Tue 2 Mar 2027, 20:00")
    tab.click("Reserve for Crab")
    expect tab.is_visible("It has 1 of its 4 hours. It needs 3 more, from 7 usable.")
    tab.click("Reserve Tue 2 Mar 2027, 21:00–22:00")
    tab.click("Reserve all (2 hours)")
    expect cells(tab) == ["Crab", "Crab", "Vela +1", "Vela +1", "Vela +1", "Crab", "Crab", "Free"]
    expect tab.is_visible("Fully booked")
      and tab.texts(css(".margins-panel li")) == ["Vela 1 to spare"]

    tab.click("Tue 2 Mar 2027, 03:00")
    expect not tab.is_visible("Reserve for Crab")
  })
}

test "an astronomer is told when the scheduler releases their hour, and why" {
  play(() => {
    Observatory { sam, ann, crab, .. } = set_up()
    ann.send(reserving(crab, 20, 21))
    (anns, sams) = (ann.open_tab("/"), sam.open_tab("/"))
    expect anns.texts(css(".news p")) == ["Crab: sam approved the project."]
    anns.click("Got it")

    sams.click("Tue 2 Mar 2027, 20:00")
    sams.click("Release Tue 2 Mar 2027, 20:00–21:00")
    sams.type("Reason, for its astronomer", "Mirror washing")
    sams.click("Take this time off the dark hours too")
    sams.click(css("dialog button", text: "Release"))
    wait(5s)
    expect anns.texts(css(".news p"))
      == ["Crab: sam released Tue 2 Mar 2027, 20:00–21:00. “Mirror washing”"]
    expect cells(anns).size == 7
  })
}

test "an hour is drawn under its night and beside its time" {
  play(() => {
    Observatory { ann, crab, .. } = set_up()
    ann.send(reserving(crab, 1, 2))
    tab = ann.open_tab("/")
    grid = tab.texts(css(".week > *"))
    position = grid.find("Crab") else panic("it isn't drawn")
    expect grid[position % 8].starts_with("Tue") and grid[position - position % 8] == "01:00"

    expect tab.attribute(css(".thumbnail .sky-reserved"), "style") == "grid-area: 7 / 2;"
  })
}

test "a waning crescent is drawn on the right, as it's seen from the south" {
  play(() => {
    outline = set_up().ann.open_tab("/").attribute(css(".night[aria-current] path"), "d") else ""

    // It goes clockwise down the limb, and then anticlockwise back up the same side.
    expect outline.starts_with("M0 -10 A10 10 0 0 1 0 10") and outline.ends_with("10 0 0 0 0 -10")
  })
}

test "a long list of suggestions starts folded, and can be reserved whole" {
  play(() => {
    Observatory { sam, bo, .. } = set_up()
    window = [8, 9, 10, 11, 12, 13].flat_map(day => span(day, 22, 0))
    sam.send(Server.darkness.mark(adding(window)))
    lmc = proposed(bo, "LMC", 11, window)
    decide(sam, lmc, :approved)

    tab = bo.open_tab("/?project={lmc}")
    expect tab.count(css(".suggestions li")) == 4
    tab.click("Show 2 more")
    expect tab.texts(css(".suggestions span"))[5] == "Sat 13 Mar 2027, 22:00–23:00"
    tab.click("Reserve all (11 hours)")
    expect tab.is_visible("It has 11 of its 11 hours.")
  })
}

test "a suggestion for next year can't be taken for one next week" {
  play(() => {
    Observatory { sam, ann, crab, .. } = set_up()
    next_year = span(9, 22, 2).map(hour => Hour(hour + 366 * 12))
    sam.send(Server.darkness.mark(adding(next_year)))
    ann.send(Server.proposals.mark_window(crab, adding(next_year)))
    ann.send(Server.proposals.mark_window(crab, removing(span(2, 19, 6))))
    expect ann.open_tab("/").texts(css(".suggestions span")) == ["Thu 9 Mar 2028, 22:00–02:00"]
  })
}
