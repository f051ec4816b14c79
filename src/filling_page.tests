// "Fill in", on the screens for a window and for the dark hours, in the observatory of
// observatory.tests.
import calls { Edit }
import test_tabs { BrowserTab, css }
import server/scenarios { TestClient, wait }
import ../share/hours { Hour, march, span }
import ../share/sky { Position }
import ./darkness { saved_hours }
import ./main { play }
import ./moves { held }
import ./observatory { Observatory, moving, reserving, set_up }
import ./proposals { Details, proposed }
import ./reviews { decide }

with scenarios, test_tabs

const crab_nebula = Position { right_ascension: 83.63, declination: 22.01 }
const virgo_a = Position { right_ascension: 187.71, declination: 12.39 }

fn set_position(owner: TestClient, id: Str, position: Position) {
  Position { right_ascension, declination } = position
  seen = owner.send(Server.proposals.details(id))
  placed = Details { ..seen, right_ascension, declination }
  _ = owner.send(Server.proposals.revise(id, Edit.of(seen, placed)))
}

fn fill(tab: BrowserTab, first: Str, last: Str) {
  tab.type("First night", first)
  tab.type("Last night", last)
  tab.click("Fill in")
}

fn fill_tuesday(tab: BrowserTab) { fill(tab, "2027-03-02", "2027-03-02") }

fn open_window(owner: TestClient, id: Str) -> BrowserTab {
  tab = owner.open_tab("/projects/{id}/window")
  tab.type("Altitude", "Above 30°")
  tab
}

// ## Reserved hours that don't suit

fn named(tab: BrowserTab) -> List<Text> { tab.texts(css(".unsuitable li")) }

test "after a position is corrected, Fill in names the reserved hours at which it's too low" {
  play(() => {
    site = set_up()
    m87 = proposed(site.ann, "M87", 2, [])
    decide(site.sam, m87, :approved)
    set_position(site.ann, m87, crab_nebula)
    tab = open_window(site.ann, m87)
    fill_tuesday(tab)
    tab.click("Save")
    site.ann.send(reserving(m87, 20, 22))

    set_position(site.ann, m87, virgo_a)
    wait(5s)
    fill_tuesday(tab)
    wait(5m)
    both: List<Text> = ["Tue 2 Mar 2027, 20:00", "Tue 2 Mar 2027, 21:00"]
    expect named(tab) == both
    expect tab.has_text(css(".unsuitable"), "M87 is too low in 2 reserved hours")
    expect tab.has_text(css(".unsuitable"), "move them or give them back")
    tab.click("Save")
    expect held(site, m87) == span(2, 20, 22) and named(tab) == both

    tab.reload()
    tab.type("Altitude", "Above 30°")
    fill_tuesday(tab)
    expect named(tab) == both and not tab.is_visible("Save")

    site.ann.send(moving(m87, 20, 2))
    site.ann.send(moving(m87, 21, 3))
    wait(5s)
    fill_tuesday(tab)
    expect tab.count(css(".unsuitable")) == 0 and tab.is_visible("0 hours to add, and 2 to remove")
  })
}

test "the almanac's Fill in names a reserved hour in which the Moon is up" {
  play(() => {
    site = set_up()
    site.ann.send(reserving(site.crab, 3, 4))
    tab = site.sam.open_tab("/dark-hours")
    fill_tuesday(tab)
    expect named(tab) == ["Tue 2 Mar 2027, 03:00"]
    expect tab.has_text(css(".unsuitable"), "twilight or the Moon in 1 reserved hour")
    expect tab.has_text(css(".unsuitable"), "release it")
    expect tab.is_visible("0 hours to add, and 2 to remove")

    tab.click("Save")
    expect saved_hours(site.sam) == span(2, 21, 2) + span(2, 3, 4)
    expect held(site, site.crab) == [march(2, 3)]
  })
}
