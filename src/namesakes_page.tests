// Projects that share a target, on the calendar of observatory.tests.
import calls { Edit }
import test_tabs { BrowserTab, css }
import server/scenarios { TestClient, wait }
import ../share/hours { span }
import ./main { play }
import ./observatory { set_up }
import ./proposals { Details, proposed }
import ./reviews { decide }

fn rename(owner: TestClient, id: Str, target: Str, title: Str) {
  seen = owner.send(Server.proposals.details(id))
  _ = owner.send(Server.proposals.revise(id, Edit.of(seen, Details { ..seen, target, title })))
}

// Proposes a second project about the Crab, which needs one of 20:00 and 21:00.
fn propose_pulsar(owner: TestClient) -> Text {
  id = proposed(owner, "Crab", 1, span(2, 20, 22))
  rename(owner, id, "Crab", "The Crab's pulsar")
  id
}

// The projects in the chooser.
fn offered(tab: BrowserTab) -> List<Text> { tab.texts(css("header option:not([value=all])")) }

test "two projects with one target are told apart by their titles" with scenarios, test_tabs {
  play(() => {
    site = set_up()
    (anns, bos) = (site.ann.open_tab("/"), site.bo.open_tab("/"))
    before = bos.screen()
    pulsar = propose_pulsar(site.ann)
    wait(5s)
    expect offered(anns)
      == ["Crab: A study of Crab (yours)", "Crab: The Crab's pulsar (yours)", "Vela"]
    expect bos.screen() == before

    decide(site.sam, pulsar, :approved)
    wait(5s)
    expect offered(bos) == ["Vela (yours)", "Crab: A study of Crab", "Crab: The Crab's pulsar"]

    anns.type("Show the calendar for", "Crab: The Crab's pulsar (yours)")
    anns.click("Tue 2 Mar 2027, 20:00")
    expect anns.is_visible("Reserve for Crab: The Crab's pulsar")
    expect anns.texts(css(".hour-panel li")) == ["Crab: A study of Crab 4 to spare"]

    rename(site.ann, pulsar, "Crab", "A study of Crab")
    wait(5s)
    expect offered(anns) == [
      "Crab: A study of Crab (no. 1, by ann) (yours)",
      "Crab: A study of Crab (no. 3, by ann) (yours)",
      "Vela",
    ]
  })
}
