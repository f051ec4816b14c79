import server/scenarios { TestClient }
import ../share/hours { span }
import ./account { joined, signed_in }
import ./helpers/actions { adding, decide, proposed, revise, set_total }
import ./helpers/readings { choices_for }
import ./main { play }
import ./proposals { Details }

with scenarios

test "a scheduler gives verdicts, and an astronomer withdraws or proposes again" {
  play(() => {
    (ann, scheduler) = (joined("ann"), signed_in("admin"))
    crab = proposed(ann, "Crab", 4, [])
    expect_choices(ann, crab, [:withdrawn])
    expect_choices(scheduler, crab, [:approved, :declined])

    decide(scheduler, crab, :declined)
    expect_choices(ann, crab, [:proposed])
    expect_choices(scheduler, crab, [:approved])

    decide(scheduler, crab, :approved)
    expect_choices(ann, crab, [:withdrawn])
    expect_choices(scheduler, crab, [:on_hold])

    decide(scheduler, crab, :on_hold)
    expect_choices(ann, crab, [:withdrawn])
    expect_choices(scheduler, crab, [:approved])

    decide(ann, crab, :withdrawn)
    expect_choices(ann, crab, [:proposed])
    expect_choices(scheduler, crab, [])
  })
}

// Expects that the person is offered just these, and that the server refuses them any other.
fn expect_choices(person: TestClient, id: Str, offered: [Status]) {
  expect choices_for(person, id).statuses == offered
  for status in Status.all.filter(it => not offered.has(it)) {
    expect decide(person, id, status) fails e and e.kind is :forbidden
  }
}

test "another astronomer can't change a project's status" {
  play(() => {
    (ann, bo) = (joined("ann"), joined("bo"))
    crab = proposed(ann, "Crab", 4, [])
    decide(signed_in("admin"), crab, :approved)
    seen = Seen.of(choices_for(ann, crab).version)
    for status in Status.all {
      expect bo.send(Server.reviews.set_status(seen, status)) fails e and e.kind is :forbidden
    }
  })
}

test "a proposal isn't approved if its total or window has changed since the scheduler saw it" {
  play(() => {
    (ann, scheduler) = (joined("ann"), signed_in("admin"))
    crab = proposed(ann, "Crab", 4, [])
    seen = Seen.of(choices_for(scheduler, crab).version)
    if each(true, false) {
      set_total(ann, crab, 400)
    } else {
      ann.send(Server.proposals.mark_window(crab, adding(span(2, 20, 23))))
    }

    expect scheduler.send(Server.reviews.set_status(seen, :approved)) fails e
      and e.code == "changed_elsewhere"
  })
}

test "a proposal isn't approved if its title, target, position or science case has changed" {
  play(() => {
    (ann, scheduler) = (joined("ann"), signed_in("admin"))
    crab = proposed(ann, "Crab", 4, [])
    seen = Seen.of(choices_for(scheduler, crab).version)
    revise(
      ann,
      crab,
      it => it = each(
        Details { ..it, title: "Something else" },
        Details { ..it, target: "Vela" },
        Details { ..it, declination: 22.0 },
        Details { ..it, science_case: "It flares." },
      ),
    )

    expect scheduler.send(Server.reviews.set_status(seen, :approved)) fails e
      and e.code == "changed_elsewhere"
  })
}

test "an approval that arrives late doesn't undo a newer hold" {
  play(() => {
    (ann, scheduler) = (joined("ann"), signed_in("admin"))
    crab = proposed(ann, "Crab", 4, [])
    decide(scheduler, crab, :approved)
    decide(scheduler, crab, :on_hold)
    seen = Seen.of(choices_for(scheduler, crab).version)

    decide(scheduler, crab, :approved)
    decide(scheduler, crab, :on_hold, note: "It blocks Vela.")
    expect scheduler.send(Server.reviews.set_status(seen, :approved)) fails e
      and e.code == "changed_elsewhere"
  })
}
