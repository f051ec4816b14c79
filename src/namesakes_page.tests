// Projects that share a target, on the calendar of helpers/observatory.tests.
import test_tabs { BrowserTab, css }
import server/scenarios { TestClient, wait }
import ../share/hours { span }
import ./account { joined, signed_in }
import ./calendar
import ./darkness
import ./helpers/actions { adding, decide, proposed, refusal, revise }
import ./helpers/observatory { Observatory, moving, reserving, set_up }
import ./main { play }
import ./proposals { Details }

fn rename(owner: TestClient, id: Str, target: Str, title: Str) {
  revise(owner, id, it => it = Details { ..it, target, title })
}

// Proposes a second project about the Crab, which needs one of 20:00 and 21:00.
fn propose_pulsar(owner: TestClient) -> Text {
  id = proposed(owner, "Crab", 1, span(2, 20, 22))
  rename(owner, id, "Crab", "The Crab's pulsar")
  id
}

// The projects in the chooser.
fn offered(tab: BrowserTab) -> List<Text> { tab.texts(css("header option:not([value=all])")) }

test "two projects with one target are told apart by their titles" with scenarios, test_tabs {
  play(() => {
    site = set_up()
    (anns, bos) = (site.ann.open_tab("/"), site.bo.open_tab("/"))
    before = bos.screen()
    pulsar = propose_pulsar(site.ann)
    wait(5s)
    expect offered(anns)
      == ["Crab: A study of Crab (yours)", "Crab: The Crab's pulsar (yours)", "Vela"]
    expect bos.screen() == before

    decide(site.sam, pulsar, :approved)
    wait(5s)
    expect offered(bos) == ["Vela (yours)", "Crab: A study of Crab", "Crab: The Crab's pulsar"]

    anns.type("Show the calendar for", "Crab: The Crab's pulsar (yours)")
    anns.click("Tue 2 Mar 2027, 20:00")
    expect anns.is_visible("Reserve for Crab: The Crab's pulsar")
    expect anns.texts(css(".hour-panel li")) == ["Crab: A study of Crab 4 to spare"]

    rename(site.ann, pulsar, "Crab", "A study of Crab")
    wait(5s)
    expect offered(anns) == [
      "Crab: A study of Crab (by ann, no. 1) (yours)",
      "Crab: A study of Crab (by ann, no. 3) (yours)",
      "Vela",
    ]
  })
}

test "only the calendar adds a title, and only while the target is shared"
    with scenarios, test_tabs {
  play(() => {
    Observatory { sam, ann, bo, crab, .. } = set_up()
    pulsar = propose_pulsar(ann)
    rename(ann, pulsar, "Crab", "The pulsar")
    decide(sam, pulsar, :approved)
    ann.send(reserving(crab, 2, 3))
    (calendar, project) = (sam.open_tab("/?project={crab}"), sam.open_tab("/projects/{crab}"))

    // The grid only has room for targets.
    expect calendar.texts(css(".cell"))[..1] == ["Crab +1"]
    expect calendar.texts(css(".cell.sky-reserved")) == ["Crab"]
    expect calendar.is_visible("Outside Crab's window")

    calendar.click("Tue 2 Mar 2027, 02:00")
    calendar.click("Release Tue 2 Mar 2027, 02:00–03:00")
    expect calendar.is_visible("Release 1 hour from Crab: A study of Crab?")
    project.click("Release Tue 2 Mar 2027, 02:00–03:00")
    expect project.is_visible("Release 1 hour from Crab?")

    rename(ann, pulsar, "PSR B0531", "The pulsar")
    expect bo.open_tab("/").texts(css("header option"))
      == ["All projects", "Vela (yours)", "Crab", "PSR B0531"]
  })
}

// Some of these only differ in ways that a reader won't notice, and some mimic a longer name.
const targets: [Str; 5] = [
  "Crab X",
  " crab  X",
  "Vela",
  "Crab X: One",
  "Crab X: One (by ann, no. 1)",
]

const titles: [Str; 5] = ["One", "one ", "Two", "One (by ann, no. 1)", "One (by ann, no. 2)"]

type Pick = Int where 0 <= it < 5

test "whatever is typed, each project has its own name, and every panel uses it" (
  picks: [(Pick, Pick); 3],
) with scenarios, test_tabs {
  set_time_limit(2m)
  play(() => {
    (admin, ann) = (signed_in("admin"), joined("ann"))
    admin.send(Server.darkness.mark(adding(span(2, 19, 7))))
    ids = picks.map(((target, title)) => {
      id = proposed(ann, "Field", 2, span(2, 19, 7))
      rename(ann, id, targets[target], titles[title])
      decide(admin, id, :approved)
      id
    })

    ann.send(reserving(ids[0], 19, 20))
    tab = ann.open_tab("/")
    names = offered(tab).map(line => Text(line.strip_suffix(" (yours)") else line))
    expect Set.of(names.map(name => name.lower_ascii())).size == 3
    expect tab.texts(css(".news a")) == names.reversed()

    tab.click("Tue 2 Mar 2027, 20:00")
    for i, id in ids {
      expect tab.texts(css("aside a[href='/projects/{id}']")) == [names[i], names[i]]
    }

    expect tab.is_visible("Reserve for {names[0]}")
    tab.click("Move an hour here")
    expect tab.has_text(css("dialog label"), "Which of {names[0]}'s hours?")

    admins = admin.open_tab("/")
    admins.click("Tue 2 Mar 2027, 19:00")
    expect admins.is_visible("Reserved for {names[0]} by ann.")
    admins.click("Release Tue 2 Mar 2027, 19:00–20:00")
    expect admins.is_visible("Release 1 hour from {names[0]}?")
  })
}

test "stray spaces are left out of a name" with scenarios {
  play(() => {
    Observatory { ann, crab, .. } = set_up()
    rename(ann, crab, "Crab ", "one ")
    _ = propose_pulsar(ann)
    expect ann.send(Server.calendar.show(none, none)).projects.get(crab)?.name == "Crab: one"
  })
}

test "a refusal says which project it means, but gives away no hidden one" with scenarios {
  play(() => {
    Observatory { sam, ann, bo, crab, .. } = set_up()
    pulsar = propose_pulsar(ann)
    _ = proposed(bo, "Vela", 1, [])
    decide(sam, pulsar, :approved)
    ann.send(reserving(crab, 20, 21))
    ann.send(reserving(crab, 22, 23))

    expect refusal(ann, moving(crab, 22, 21))
      == "That would leave Crab: The Crab's pulsar with 0 usable hours, and it still needs 1."
    expect refusal(ann, moving(crab, 1, 2))
      == "Crab: A study of Crab no longer holds Tue 2 Mar 2027, 01:00."
    expect refusal(ann, reserving(crab, 23, 0))
      == "That would leave Vela with 1 usable hour, and it still needs 2."
  })
}
