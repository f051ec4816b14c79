// Whether the page fits its screen. These measure it, so they run in Chromium.
import test_tabs { BrowserTab, css, role }
import server/scenarios { TestClient, anonymous, checkpoint }
import ../share/hours { Hour, march, span }
import ../share/labels
import ./account { joined, signed_in }
import ./darkness
import ./helpers/actions { adding, decide, proposed, revise, set_total }
import ./helpers/measuring { is_whole }
import ./helpers/observatory { Observatory, reserving, set_up }
import ./main { play }
import ./people { accepting }
import ./proposals { Details }
import ./reservations

with scenarios, test_tabs

const link = "https://logbook.example.org/operations/2027/01/12/camera_fault_report"

test "a link or a long word in a note or a science case can be read on a phone" {
  set_time_limit(2m)
  note = each(Text("Camera repairs, see {link}"), "m".repeat(500))
  play(() => {
    Observatory { sam, ann, crab, .. } = set_up()
    ann.send(reserving(crab, 20, 21))
    sam.send(Server.reservations.release(crab, Set.of(span(2, 20, 21)), note, false))
    revise(ann, crab, it => it.science_case = note)

    (calendar, project) = (ann.open_tab("/"), ann.open_tab("/projects/{crab}"))
    for width in [320, 390, 820] {
      calendar.resize(width, 800)
      expect not calendar.overflows_horizontally(css("html"))
      expect calendar.has_text(css(".news"), note) and is_whole(calendar, css(".news p"), width)
      expect is_whole(calendar, "Got it", width)

      project.resize(width, 800)
      expect not project.overflows_horizontally(css("html"))
      expect project.is_visible(note) and project.has_text(css(".history"), note)
      expect is_whole(project, css(".science-case, .history li"), width)
    }
  })
}

test "an entry names 300 separate hours, and its screen fits a phone" {
  set_time_limit(2m)
  play(() => {
    (admin, ann) = (signed_in("admin"), joined("ann"))
    wanted = List.filled_by(300, i => Hour(march(2, 19) + 2 * i))
    admin.send(Server.darkness.mark(adding(wanted)))
    survey = proposed(ann, "Survey", 300, wanted)
    decide(admin, survey, :approved)
    ann.send(Server.reservations.reserve(survey, Set.of(wanted)))

    tab = ann.open_tab("/projects/{survey}")
    tab.resize(390, 800)
    named = wanted.map(hour => labels.run([hour])).join("; ")
    expect tab.has_text(css(".history"), "ann reserved {named}.")
    expect is_whole(tab, css(frames), 390)
  })
}

// ## Every screen, with every text at its limit

// Each side of each width at which the layout changes.
const widths = [320, 390, 767, 768, 769, 820, 1_023, 1_024, 1_280, 1_920]

// Text has to fit these, as well as the page.
const frames = "html, .shell > *, .card, .alert, .list > li, dialog, .toast, .floating-panel"

// The widths at which the tab doesn't fit, as it is now.
fn misfits(tab: BrowserTab) -> List<Int> {
  widths.filter(width => {
    tab.resize(width, 800)
    controls = tab.bounding_boxes(css(".shell > header :is(a, button)"))
    is_crowded = controls.any(one => controls.count(other => one.overlaps(other)) > 1)
    is_crowded or not is_whole(tab, css(frames), width)
  })
}

fn longest(length: Int, word: Str) -> Text { word.repeat(length / word.char_count()) }

fn scheduler_named(admin: TestClient, login: Str, name: Str) -> TestClient {
  since = checkpoint()
  admin.send(Server.people.invite(name, "{login}@example.com", :scheduler))
  anonymous().send(accepting(login, since))
  signed_in(login)
}

// A scheduler and their four projects, which all have one target and one title. `booked` has a
// reservation and a request, and is in a standoff. `waiting` is still a proposal.
data Longest { owner: TestClient, booked: Text, waiting: Text }

fn set_up_longest(word: Str) -> Longest {
  admin = signed_in("admin")
  owner = scheduler_named(admin, "w".repeat(64), longest(100, word))
  admin.send(Server.darkness.mark(adding(span(2, 20, 4))))
  ids = [(2, 20, 1), (1, 22, 23), (1, 22, 23), (9, 20, 4)].map(((total, from, until)) => {
    id = owner.send(Server.proposals.propose(Details {
      title: longest(100, word),
      target: longest(30, word),
      total,
      right_ascension: 187.71,
      declination: 12.39,
      science_case: longest(4_000, word),
    }))

    owner.send(Server.proposals.mark_window(id, adding(span(2, from, until))))
    id
  })

  for id in ids[..3] { decide(admin, id, :approved, note: longest(500, word)) }
  owner.send(reserving(ids[0], 20, 21))
  set_total(owner, ids[0], 4_380)
  Longest { owner, booked: ids[0], waiting: ids[3] }
}

fn opened(person: TestClient, address: Str, presses: [Str] = []) -> BrowserTab {
  tab = person.open_tab(address)
  for target in presses { tab.click(target) }
  tab
}

fn searched(person: TestClient, text: Str) -> BrowserTab {
  tab = person.open_tab("/projects")
  tab.type(css("input[type=search]"), text)
  tab
}

test "nothing that's typed makes a screen, a panel or a question too wide" {
  set_time_limit(2m)
  word = each("W", "WWWWWWWWW ")  // the widest letter
  play(() => {
    Longest { owner, booked, waiting } = set_up_longest(word)
    project = "/projects/{booked}"
    (reserved, contested) = ("Tue 2 Mar 2027, 20:00", "Tue 2 Mar 2027, 22:00")
    tab = each(
      opened(owner, "/", ["Tue 2 Mar 2027, 21:00"]),
      opened(owner, "/?project={waiting}", [contested]),
      opened(owner, "/", [reserved]),
      opened(owner, "/", [reserved, "Release Tue 2 Mar 2027, 20:00–21:00"]),
      opened(owner, "/", [contested, "Move an hour here"]),
      opened(owner, "/projects"),
      opened(owner, "/projects", ["Filter by Astronomer", role(:checkbox)]),
      searched(owner, longest(200, word)),
      opened(owner, "/projects/plan"),
      opened(owner, project),
      opened(owner, project, ["Grant"]),
      opened(owner, project, ["Cut total"]),
      opened(owner, "/projects/{waiting}", ["Approve"]),
      opened(owner, "{project}/edit"),
      opened(owner, "{project}/window", ["Fill in"]),
      opened(owner, "/dark-hours", ["Fill in"]),
      opened(owner, "/people"),
      opened(signed_in("admin"), "/people"),
      opened(owner, "/account"),
    )
    expect misfits(tab) == []
  })
}

test "nor does a run of marks, which a browser can't break" {
  set_time_limit(2m)
  play(() => {
    Longest { owner, booked, .. } = set_up_longest("\u{93e}")
    address = each(Text("/"), "/projects", "/projects/plan", "/projects/{booked}", "/people")
    tab = owner.open_tab(address)
    for width in widths {
      tab.resize(width, 800)
      expect not tab.overflows_horizontally(css("html"))
      if address == "/" { expect is_whole(tab, "Got it", width) }
    }
  })
}

test "nor does a proposal that's refused for its length" {
  set_time_limit(2m)
  word = each("W", "WWWWWWWWW ")
  play(() => {
    tab = opened(signed_in("admin"), "/projects/new")
    for field in ["Title", "Target", "Science case"] { tab.type(field, longest(200, word)) }
    tab.click("Next: the viewing window")
    expect misfits(tab) == []
  })
}
