// Calls that overlap, in the observatory of helpers/observatory.tests.
import calls { Seen }
import sim
import tasks
import server/scenarios { Call, Reply, set_disk_fault, wait }
import ../share/hours { Hour, march, span }
import ./account { joined, signed_in }
import ./darkness
import ./helpers/actions {
  answering, applying, canceling, cutting, decide, proposed, removing, revising, set_total,
}
import ./helpers/observatory { Observatory, moving, releasing, reserving, set_up }
import ./helpers/readings { choices_for, held, notices, saved_hours, totals }
import ./helpers/season { Season, oversubscribe }
import ./history
import ./main { play }
import ./marking { Marks }
import ./progress
import ./project { Status }
import ./proposals { Details }
import ./reviews

with scenarios

// Each of these leaves one of Bo's projects depending on the hour from midnight, which Ann wants.
type Squeeze = approval | higher_total | narrower_window | less_darkness | lost_reservation

// Does whatever has to come first, and returns the call that's still to be sent.
fn prepare(site: Observatory, squeeze: Squeeze) -> Call {
  Observatory { sam, bo, vela, .. } = site
  match squeeze {
    :approval => {
      version = choices_for(sam, proposed(bo, "LMC", 1, span(2, 0, 1))).version
      sam.new_call(Server.reviews.set_status(Seen.of(version), :approved))
    }
    :higher_total => {
      set_total(bo, vela, 3)
      sam.new_call(answering(sam, vela, true))
    }
    :narrower_window => bo.new_call(Server.proposals.mark_window(vela, removing(span(2, 22, 23))))
    :less_darkness => sam.new_call(Server.darkness.mark(removing(span(2, 22, 23))))
    :lost_reservation => {
      bo.send(reserving(vela, 22, 23))
      sam.new_call(releasing(vela, 22, 23, is_lost: true))
    }
  }
}

// Sends each call on a connection of its own, and returns the replies in the same order.
fn race(first: Call, second: Call, head_start: Duration = 0s) -> (Reply, Reply) {
  tasks.all(
    () => first.send(),
    () => {
      wait(head_start)
      second.send()
    },
  )
}

test "a reservation is judged by a change that's still on its way to the disk" {
  play(() => {
    site = set_up()
    (squeezing, taking) =
      (prepare(site, each(Squeeze.all)), site.ann.new_call(reserving(site.crab, 0, 1)))
    sim.set_max_delay(1ms)
    set_disk_fault(:slow(1s))
    if each(true, false) {
      (squeezed, taken) = race(squeezing, taking, head_start: 200ms)
      expect squeezed.status() == 200 and taken.contains("That would leave")
      expect held(site.sam, site.crab).is_empty()
    } else {
      (taken, squeezed) = race(taking, squeezing, head_start: 200ms)
      expect squeezed.status() == 200 and taken.status() == 200
      expect held(site.sam, site.crab) == span(2, 0, 1)
    }
  })
}

test "a reservation that races a squeeze is only accepted if it's saved first" (_order: sim.Seed) {
  squeeze = each(Squeeze.all)
  play(() => {
    site = set_up()
    squeezing = prepare(site, squeeze)
    (taken, held_once_squeezed) = tasks.all(
      () => site.ann.post_call(reserving(site.crab, 0, 1)),
      () => {
        expect squeezing.send().status() == 200
        held(site.sam, site.crab)
      },
    )

    expect held(site.sam, site.crab) == held_once_squeezed
    if taken.status() == 200 {
      expect held_once_squeezed == span(2, 0, 1)

      // The dark hours have no history to show the order.
      if squeeze is not :less_darkness { expect latest_author(site) != "ann" }
    } else {
      expect taken.contains("That would leave") and held_once_squeezed.is_empty()
    }
  })
}

// Who last changed any project. An entry's id sorts after those that were saved before it.
fn latest_author(site: Observatory) -> Text? {
  projects = site.sam.send(Server.progress.overview()).projects
  entries = projects.flat_map(it => site.sam.send(Server.history.of_project(it.id, none)).items)
  entries.max_by(entry => entry.id)?.author
}

// ## Races that only one call may win

test "three astronomers race for different hours of a project with one to spare, and one wins" (
  _order: sim.Seed,
) {
  play(() => {
    Observatory { sam, .. } = set_up()
    racers = ["cy", "di", "ed"].map(name => joined(name))
    ids = racers.map(racer => proposed(racer, "Survey", 1, span(2, 20, 4)))
    for id in ids { decide(sam, id, :approved) }
    replies = tasks.map_index(3, i => racers[i].post_call(reserving(ids[i], 22 + i, 23 + i)))
    expect replies.map(reply => reply.status()).sorted() == [200, 400, 400]
  })
}

type Clash = same_hour | no_longer_dark | out_of_window | lower_total | cut_total

test "a reservation races a call that would rule it out, and one wins" (_order: sim.Seed) {
  clash = each(Clash.all)
  play(() => {
    site = set_up()
    Observatory { sam, ann, bo, crab, vela } = site
    ann.send(reserving(crab, 21, 22))
    cut = removing(span(2, 22, 23))
    rival = match clash {
      :same_hour => bo.new_call(reserving(vela, 22, 23))
      :no_longer_dark => sam.new_call(Server.darkness.mark(cut))
      :out_of_window => ann.new_call(Server.proposals.mark_window(crab, cut))
      :lower_total => ann.new_call(revising(ann, crab, it => it.total = 1))
      :cut_total => sam.new_call(cutting(sam, crab, 1))
    }

    (taken, other) = race(ann.new_call(reserving(crab, 22, 23)), rival)
    expect [taken.status(), other.status()].sorted() == [200, 400]
    expect held(site.sam, site.crab) == span(2, 21, if taken.status() == 200 { 23 } else { 22 })
  })
}

test "the almanac races a scheduler who takes an hour off, and the hour is off" (_order: sim.Seed) {
  play(() => {
    (sam, admin, hour) = (set_up().sam, signed_in("admin"), Set.of([march(2, 22)]))
    (filled, cleared) = race(
      sam.new_call(Server.darkness.mark(Marks { added: hour, from_almanac: hour })),
      admin.new_call(Server.darkness.mark(Marks { removed: hour })),
    )
    expect filled.status() == 200 and cleared.status() == 200
    expect saved_hours(sam) == span(2, 20, 22) + span(2, 23, 4)
  })
}

type MoveClash =
  | old_hour_released
  | old_hour_moved
  | new_hour_taken
  | new_hour_lost
  | last_spare_taken

test "a move races a call that would rule it out, and one wins" (_order: sim.Seed) {
  clash = each(MoveClash.all)
  play(() => {
    site = set_up()
    Observatory { sam, ann, bo, crab, vela } = site
    ann.send(reserving(crab, 20, 21))
    (rival, left_if_beaten): (Call, List<Hour>) = match clash {
      :old_hour_released => (sam.new_call(releasing(crab, 20, 21)), [])
      :old_hour_moved => (ann.new_call(moving(crab, 20, 1)), [march(2, 1)])
      :new_hour_taken => (bo.new_call(reserving(vela, 22, 23)), [march(2, 20)])
      :new_hour_lost =>
        (sam.new_call(Server.darkness.mark(removing(span(2, 22, 23)))), [march(2, 20)])
      :last_spare_taken => (ann.new_call(reserving(crab, 23, 0)), [march(2, 20), march(2, 23)])
    }

    (moved, other) = race(ann.new_call(moving(crab, 20, 22)), rival)
    expect [moved.status(), other.status()].sorted() == [200, 400]
    expect held(site.sam, site.crab)
      == if moved.status() == 200 { span(2, 22, 23) } else { left_if_beaten }
  })
}

test "a grant races a cancel or a refusal, and one wins" (_order: sim.Seed) {
  is_cancel = each(true, false)
  play(() => {
    Observatory { sam, ann, crab, .. } = set_up()
    set_total(ann, crab, 6)
    rival = if is_cancel {
      ann.new_call(canceling(ann, crab))
    } else {
      signed_in("admin").new_call(answering(sam, crab, false))
    }

    (granted, other) = race(sam.new_call(answering(sam, crab, true)), rival)
    expect (granted.status() == 200) != (other.status() == 200)
    shown = sam.send(Server.progress.report(crab)).project
    expect shown.total == if granted.status() == 200 { 6 } else { 4 }
    expect shown.requested_total is none
  })
}

test "a grant that races a far higher request never grants that one" (_order: sim.Seed) {
  play(() => {
    Observatory { sam, ann, crab, .. } = set_up()
    set_total(ann, crab, 6)
    (granted, asked) = race(
      sam.new_call(answering(sam, crab, true)),
      ann.new_call(revising(ann, crab, it => it.total = 300)),
    )
    expect (granted.status() == 200) != (asked.status() == 200)
    shown = sam.send(Server.progress.report(crab)).project
    expect (shown.total, shown.requested_total)
      == if granted.status() == 200 { (6, none) } else { (4, some(300)) }
  })
}

test "two schedulers apply plans at once, and only one of them cuts anything" (_order: sim.Seed) {
  play(() => {
    Season { sam, ann, bo, crab, vela, .. } = oversubscribe()
    admin = signed_in("admin")
    (even, other) = race(sam.new_call(applying(sam)), admin.new_call(applying(admin, [crab])))
    expect (even.status() == 200) != (other.status() == 200)
    expect (totals(sam, crab).0, totals(sam, vela).0)
      == if even.status() == 200 { (4, 2) } else { (6, 4) }
    expect notices(ann).size == 1 and notices(bo).size == 1
    expect sam.send(Server.progress.overview()).shortfall is none
  })
}

test "a plan races a reservation that would change it, and one wins" (_order: sim.Seed) {
  play(() => {
    // Serving Crab first holds Vela, unless Vela has reserved an hour by then.
    Observatory { sam, ann, bo, crab, vela } = set_up()
    lmc = proposed(ann, "LMC", 4, span(2, 20, 4))
    decide(sam, lmc, :approved)
    (applied, taken) =
      race(sam.new_call(applying(sam, [crab, lmc])), bo.new_call(reserving(vela, 22, 23)))
    expect (applied.status() == 200) != (taken.status() == 200)
    shown = sam.send(Server.progress.report(vela)).project
    expect (shown.status, shown.reserved)
      == if applied.status() == 200 { (Status.on_hold, 0) } else { (Status.approved, 1) }
  })
}

test "two proposals race for an astronomer's twentieth place, and one wins" (_order: sim.Seed) {
  play(() => {
    ann = joined("ann")
    proposing = Server.proposals.propose(Details { title: "A survey", target: "Field", total: 1 })
    for _ in 0..19 { _ = ann.send(proposing) }
    expect tasks.map_index(2, _ => ann.post_call(proposing).status()).sorted() == [200, 400]
  })
}
