// "Fill in", on the screens for a window and for the dark hours, in the observatory of
// helpers/observatory.tests.
import test_tabs { BrowserTab, css }
import server/scenarios { TestClient, kill, start, wait }
import ../share/hours { Hour, march, span }
import ../share/labels
import ../share/sky { Position }
import ./account { joined, signed_in }
import ./darkness
import ./helpers/actions { adding, decide, proposed, removing, revise }
import ./helpers/observatory { moving, releasing, reserving, set_up }
import ./helpers/readings { held, saved_hours }
import ./main { play }
import ./people { invited }
import ./proposals { Details }
import ./reservations

with scenarios, test_tabs

const crab_nebula = Position { right_ascension: 83.63, declination: 22.01 }
const virgo_a = Position { right_ascension: 187.71, declination: 12.39 }

fn set_position(owner: TestClient, id: Str, position: Position) {
  Position { right_ascension, declination } = position
  revise(owner, id, it => it = Details { ..it, right_ascension, declination })
}

fn fill(tab: BrowserTab, first: Str, last: Str) {
  tab.type("First night", first)
  tab.type("Last night", last)
  tab.click("Fill in")
}

fn fill_tuesday(tab: BrowserTab) { fill(tab, "2027-03-02", "2027-03-02") }

fn open_window(owner: TestClient, id: Str) -> BrowserTab {
  tab = owner.open_tab("/projects/{id}/window")
  tab.type("Altitude", "Above 30°")
  tab
}

test "each form starts with its own nights, and refuses those that are past or too far ahead" {
  play(() => {
    site = set_up()
    window = site.ann.open_tab("/projects/{site.crab}/window")
    expect window.value("First night") == "2027-03-01"
      and window.value("Last night") == "2027-08-30"
    expect window.texts(css("option:checked")) == ["Above 45°"]

    tab = site.sam.open_tab("/dark-hours")
    expect tab.value("First night") == "2027-03-03" and tab.value("Last night") == "2027-04-27"
    fill(tab, "2027-02-28", "2027-03-02")
    expect tab.texts(css(".field-error")) == ["That night has passed."]
    fill(tab, "2029-02-28", "2029-03-01")
    expect tab.texts(css(".field-error")) == ["The calendar only goes two years ahead."]
    expect tab.is_visible("March 2027")
    fill(tab, "2029-02-28", "2029-02-28")
    expect tab.count(css(".field-error")) == 0 and tab.is_visible("February 2029")
  })
}

// ## Reserved hours that don't suit

fn named(tab: BrowserTab) -> List<Text> { tab.texts(css(".unsuitable li")) }

test "after a position is corrected, Fill in names the reserved hours at which it's too low" {
  play(() => {
    site = set_up()
    m87 = proposed(site.ann, "M87", 2, [])
    decide(site.sam, m87, :approved)
    set_position(site.ann, m87, crab_nebula)
    tab = open_window(site.ann, m87)
    fill_tuesday(tab)
    tab.click("Save")
    site.ann.send(reserving(m87, 20, 22))

    set_position(site.ann, m87, virgo_a)
    wait(5s)
    fill_tuesday(tab)
    wait(5m)
    both: List<Text> = ["Tue 2 Mar 2027, 20:00", "Tue 2 Mar 2027, 21:00"]
    expect named(tab) == both
    expect tab.has_text(css(".unsuitable"), "M87 is too low in 2 reserved hours")
    expect tab.has_text(css(".unsuitable"), "move them or give them back")
    tab.click("Save")
    expect held(site.sam, m87) == span(2, 20, 22) and named(tab) == both

    tab.reload()
    tab.type("Altitude", "Above 30°")
    fill_tuesday(tab)
    expect named(tab) == both and not tab.is_visible("Save")

    site.ann.send(moving(m87, 20, 2))
    site.ann.send(moving(m87, 21, 3))
    wait(5s)
    fill_tuesday(tab)
    expect tab.count(css(".unsuitable")) == 0 and tab.is_visible("0 hours to add, and 2 to remove")
  })
}

test "the almanac's Fill in names a reserved hour in which the Moon is up" {
  play(() => {
    site = set_up()
    site.ann.send(reserving(site.crab, 3, 4))
    tab = site.sam.open_tab("/dark-hours")
    fill_tuesday(tab)
    expect named(tab) == ["Tue 2 Mar 2027, 03:00"]
    expect tab.has_text(css(".unsuitable"), "twilight or the Moon in 1 reserved hour")
    expect tab.has_text(css(".unsuitable"), "release it")
    expect tab.is_visible("0 hours to add, and 2 to remove")

    tab.click("Save")
    expect saved_hours(site.sam) == span(2, 21, 2) + span(2, 3, 4)
    expect held(site.sam, site.crab) == [march(2, 3)]
  })
}

test "on a phone, the warning isn't hidden behind Save" {
  set_time_limit(2m)
  play(() => {
    site = set_up()
    site.ann.send(reserving(site.crab, 3, 4))
    tab = site.sam.open_tab("/dark-hours")
    tab.resize(320, each(568, 700))
    fill_tuesday(tab)
    warning = tab.bounding_box(css(".unsuitable"))
    expect warning.y > 0.0 and warning.y + warning.height <= tab.bounding_box(css(".save-bar")).y
  })
}

test "a project on hold is only told to give its hours back" {
  play(() => {
    site = set_up()
    site.ann.send(reserving(site.crab, 3, 4))
    set_position(site.ann, site.crab, crab_nebula)
    decide(site.sam, site.crab, :on_hold)
    tab = open_window(site.ann, site.crab)
    fill_tuesday(tab)
    expect tab.has_text(css(".unsuitable"), "You can give it back")
  })
}

test "each warning reads as whole sentences, for one hour or for several" {
  (until, hours_stay, them) =
    each((4, "2 reserved hours. They stay", "them"), (3, "1 reserved hour. It stays", "it"))
  play(() => {
    site = set_up()
    site.ann.send(reserving(site.crab, 2, until))
    set_position(site.ann, site.crab, crab_nebula)
    (window, almanac) = (open_window(site.ann, site.crab), site.sam.open_tab("/dark-hours"))
    fill_tuesday(window)
    expect window.is_visible(
      "Crab is too low in {hours_stay} reserved and in the window. You can move {them} or give {them} back on the calendar, and then fill in again."
    )
    fill_tuesday(almanac)
    expect almanac.is_visible(
      "The almanac has twilight or the Moon in {hours_stay} reserved and marked as dark. You can release {them} on the calendar, and then fill in again."
    )
  })
}

type Editor = window | almanac
type Day = Int where 2 <= it <= 4
type Offset = Int where 0 <= it < 36

// This doesn't work out the sky. It sees what the same press clears while nothing is reserved.
test "Fill in names just the reserved hours to come that it would otherwise have cleared" (
  days: (Day, Day),
  offsets: [Offset; 12],
) {
  set_time_limit(2m)
  play(() => {
    (sam, ann) = (signed_in("admin"), joined("ann"))
    nights = [2, 3, 4].flat_map(day => span(day, 19, 7))
    sam.send(Server.darkness.mark(adding(nights)))
    m87 = proposed(ann, "M87", 12, nights)
    decide(sam, m87, :approved)
    set_position(ann, m87, virgo_a)
    tab = match each(Editor.all) {
      :window => open_window(ann, m87)
      :almanac => sam.open_tab("/dark-hours")
    }

    (first, last) = ("2027-03-0{min(days.0, days.1)}", "2027-03-0{max(days.0, days.1)}")
    fill(tab, first, last)
    cleared = nights.filter(hour => not is_marked(tab, hour))
    tab.click("Discard")

    reserved = Set.of(offsets.map(offset => nights[offset]))
    ann.send(Server.reservations.reserve(m87, reserved))
    wait(5s)
    fill(tab, first, last)
    expect named(tab) == cleared.filter(hour => reserved.has(hour)).map(labels.hour)
    expect reserved.all(hour => is_marked(tab, hour))
  })
}

fn is_marked(tab: BrowserTab, hour: Hour) -> Bool {
  tab.attribute(css("#hour-{hour}"), "aria-pressed") == "true"
}

test "an hour stays named while other nights are filled in, until it begins or is freed" {
  play(() => {
    site = set_up()
    site.sam.send(Server.darkness.mark(adding(span(2, 19, 20))))
    site.ann.send(reserving(site.crab, 19, 21))
    site.ann.send(reserving(site.crab, 3, 4))
    wait(31h + 58m)  // It's two minutes before 19:00.
    tab = site.sam.open_tab("/dark-hours")
    fill_tuesday(tab)
    fill(tab, "2027-03-03", "2027-03-03")
    expect named(tab) == [19, 20, 3].map(oclock => labels.hour(march(2, oclock)))

    wait(4m)
    site.sam.send(releasing(site.crab, 20, 21))
    wait(5s)
    expect named(tab) == ["Tue 2 Mar 2027, 03:00"]
    fill_tuesday(tab)
    expect named(tab) == ["Tue 2 Mar 2027, 03:00"]
  })
}

test "Fill in keeps and names an hour that was reserved since it last cleared it" {
  play(() => {
    site = set_up()
    tab = site.sam.open_tab("/dark-hours")
    fill_tuesday(tab)
    site.ann.send(reserving(site.crab, 3, 4))
    wait(5s)
    fill_tuesday(tab)
    expect named(tab) == ["Tue 2 Mar 2027, 03:00"]
    tab.click("Save")
    expect saved_hours(site.sam) == span(2, 21, 2) + span(2, 3, 4)
  })
}

// ## Hours that were taken off

// What the editor says that it left out, or "".
fn left_out(tab: BrowserTab) -> Text {
  Text(tab.texts(css(".left-out")).join("").cut_text(" that ").0)
}

test "Fill in leaves out the hours that another scheduler cleared, even after a restart" {
  set_time_limit(2m)
  play(() => {
    sam = invited("sam", :scheduler).0
    sams = sam.open_tab("/dark-hours")
    fill(sams, "2027-03-01", "2027-04-25")
    sams.click("Save")
    sams.click("Next month")
    for cell in ["Sat 24 Apr 2027, 20:00", "Sun 25 Apr 2027, 20:00", "Sun 25 Apr 2027, 21:00"] {
      sams.click(cell)
    }

    expect sams.is_visible("0 hours to add, and 3 to remove")
    sams.click("Save")
    kill()
    start([])

    tab = signed_in("admin").open_tab("/dark-hours")
    fill(tab, "2027-04-17", "2027-06-11")
    expect tab.is_visible("245 hours to add, and 0 to remove")
    expect left_out(tab) == "Left out 3 hours"
    tab.click("Save")
    dark = saved_hours(sam).map(labels.hour)
    expect not dark.any(it => it.contains("24 Apr") or it.contains("25 Apr"))
    expect dark.any(it => it.contains("11 Jun"))
  })
}

test "Fill in leaves out an hour that a release took off, until it's marked by hand" {
  play(() => {
    site = set_up()
    site.ann.send(reserving(site.crab, 21, 22))
    site.sam.send(releasing(site.crab, 21, 22, is_lost: true))
    tab = site.sam.open_tab("/dark-hours")
    fill_tuesday(tab)
    expect tab.is_visible("0 hours to add, and 3 to remove") and left_out(tab) == "Left out 1 hour"

    tab.click("Tue 2 Mar 2027, 21:00")
    if each(false, true) { fill_tuesday(tab) }
    tab.click("Save")
    expect saved_hours(site.sam) == span(2, 21, 2)
    fill_tuesday(tab)
    expect not tab.is_visible("Save") and left_out(tab) == ""
  })
}

test "an hour that's cleared again before Save was never dark, so Fill in marks it again" {
  play(() => {
    sam = invited("sam", :scheduler).0
    tab = sam.open_tab("/dark-hours")
    fill_tuesday(tab)
    expect tab.is_visible("5 hours to add, and 0 to remove")
    tab.click("Tue 2 Mar 2027, 22:00")
    tab.click("Save")
    expect saved_hours(sam) == span(2, 21, 22) + span(2, 23, 2)
    fill_tuesday(tab)
    expect tab.is_visible("1 hour to add, and 0 to remove") and left_out(tab) == ""
  })
}

test "Discard ends both notices, and marking the hour that was left out ends only that one" {
  play(() => {
    site = set_up()
    site.ann.send(reserving(site.crab, 21, 22))
    site.ann.send(reserving(site.crab, 3, 4))
    site.sam.send(releasing(site.crab, 21, 22, is_lost: true))
    tab = site.sam.open_tab("/dark-hours")
    fill_tuesday(tab)
    expect named(tab) == ["Tue 2 Mar 2027, 03:00"] and left_out(tab) == "Left out 1 hour"
    expect tab.is_visible("0 hours to add, and 2 to remove")
    tab.click("Discard")
    expect tab.count(css(".alert")) == 0 and tab.count(css(".hour[aria-pressed=true]")) == 7

    fill_tuesday(tab)
    tab.click("Tue 2 Mar 2027, 21:00")
    expect named(tab) == ["Tue 2 Mar 2027, 03:00"] and left_out(tab) == ""
    expect tab.is_visible("1 hour to add, and 2 to remove") and saved_hours(site.sam).size == 7
  })
}

type Oclock = Int where 21 <= it <= 23
type Step = fill | clear(Oclock) | mark(Oclock) | release(Oclock, is_lost: Bool) | restart
type Steps = List<Step> where it.size <= 10

// The almanac calls Tuesday dark from 21:00 to 02:00.
test "Fill in marks all that the almanac does, but for what was taken off and not put back" (
  steps: Steps,
) {
  set_time_limit(2m)
  play(() => {
    (sam, ann) = (invited("sam", :scheduler).0, joined("ann"))
    crab = proposed(ann, "Crab", 1, span(2, 21, 2))
    decide(sam, crab, :approved)
    tab = signed_in("admin").open_tab("/dark-hours")
    var dark = Set<Hour>(), taken_off = Set<Hour>()
    for step in steps + [Step.fill, :clear(22), :fill] {
      match step {
        :fill => {
          wait(30s)
          fill_tuesday(tab)
          count = taken_off.size
          expect left_out(tab) == if count == 0 { "" } else { "Left out {labels.count(count)}" }
          if tab.is_visible("Save") { tab.click("Save") }
          dark = Set.of(span(2, 21, 2)).difference(taken_off)
        }
        :clear(oclock) => {
          sam.send(Server.darkness.mark(removing([march(2, oclock)])))
          if dark.has(march(2, oclock)) { taken_off.add(march(2, oclock)) }
          dark = dark.difference(taken_off)
        }
        :mark(oclock) => {
          sam.send(Server.darkness.mark(adding([march(2, oclock)])))
          dark.add(march(2, oclock))
          taken_off = taken_off.difference(dark)
        }
        :release(oclock, is_lost) => if dark.has(march(2, oclock)) {
          ann.send(reserving(crab, oclock, oclock + 1))
          sam.send(releasing(crab, oclock, oclock + 1, is_lost: is_lost))
          if is_lost { taken_off.add(march(2, oclock)) }
          dark = dark.difference(taken_off)
        }
        :restart => {
          kill()
          start([])
        }
      }

      expect saved_hours(sam) == dark.keys().sorted()
    }
  })
}

test "an hour that's taken off after Fill in stays off, whether or not the editor has heard" {
  play(() => {
    (sam, admin) = (invited("sam", :scheduler).0, signed_in("admin"))
    tab = sam.open_tab("/dark-hours")
    fill_tuesday(tab)
    is_on_its_way = each(true, false)
    tab.set_network(if is_on_its_way { :late_request(5s) } else { :offline })
    if is_on_its_way { tab.click("Save") }
    admin.send(Server.darkness.mark(adding(span(2, 22, 23))))
    admin.send(Server.darkness.mark(removing(span(2, 22, 23))))
    tab.set_network(:ok)
    wait(1m)
    if not is_on_its_way { tab.click("Save") }
    expect saved_hours(sam) == span(2, 21, 22) + span(2, 23, 2)
    expect not is_marked(tab, march(2, 22)) and not tab.is_visible("Save")
  })
}

test "Fill in doesn't undo a clearing that's still to be saved" {
  play(() => {
    sam = set_up().sam
    tab = sam.open_tab("/dark-hours")
    tab.click("Tue 2 Mar 2027, 22:00")
    fill_tuesday(tab)
    expect tab.is_visible("0 hours to add, and 4 to remove") and left_out(tab) == "Left out 1 hour"
    tab.click("Save")
    expect saved_hours(sam) == span(2, 21, 22) + span(2, 23, 2)
  })
}

test "a window remembers nothing of what was cleared, saved or not" {
  play(() => {
    site = set_up()
    set_position(site.ann, site.crab, crab_nebula)
    tab = open_window(site.ann, site.crab)
    tab.click("Tue 2 Mar 2027, 20:00")
    if each(true, false) { tab.click("Save") }
    fill_tuesday(tab)
    expect is_marked(tab, march(2, 20)) and left_out(tab) == ""
  })
}
