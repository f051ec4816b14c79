import server/scenarios
import ../share/hours { span }
import ./account { joined, signed_in }
import ./main { play }
import ./proposals { proposed, removing, set_total }
import ./reviews { decide }

with scenarios

test "a project's history is for its astronomer and the schedulers" {
  play(() => {
    (ann, scheduler) = (joined("ann"), signed_in("admin"))
    crab = proposed(ann, "Crab", 4, span(2, 20, 23))
    decide(scheduler, crab, :approved)
    set_total(ann, crab, 6)
    ann.send(Server.proposals.mark_window(crab, removing(span(2, 22, 4))))

    reading = Server.history.of_project(crab, none)
    expect ann.send(reading).items.map(entry => "{entry.author} {entry.deed}") == [
      "ann changed the window, adding 0 hours and removing 1",
      "ann changed the total from 4 to 6 hours",
      "Admin approved the project",
      "ann changed the window, adding 3 hours and removing 0",
      "ann proposed the project",
    ]
    expect scheduler.send(reading) == ann.send(reading)
    expect joined("bo").send(reading) fails e and e.kind is :forbidden
  })
}

test "a verdict is news to the astronomer, until they dismiss it" {
  play(() => {
    (ann, scheduler) = (joined("ann"), signed_in("admin"))
    decide(scheduler, proposed(ann, "Crab", 4, []), :declined, note: "It needs a window.")
    news = ann.send(Server.history.news())
    expect news.map(item => "{item.target}: {item.entry.note}") == ["Crab: It needs a window."]
    expect scheduler.send(Server.history.news()).is_empty()

    dismissing = Server.history.dismiss([news[0].entry.id])
    scheduler.send(dismissing)
    expect ann.send(Server.history.news()) == news
    ann.send(dismissing)
    expect ann.send(Server.history.news()).is_empty()
  })
}
