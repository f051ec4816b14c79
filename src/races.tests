// Calls that overlap, in the observatory of observatory.tests.
import calls { Edit, Seen }
import sim
import tasks
import server/scenarios { Call, Reply, set_disk_fault, wait }
import ../share/hours { Hour, span }
import ./darkness
import ./history
import ./main { play }
import ./observatory { Observatory, releasing, reserving, set_up }
import ./progress
import ./proposals { Details, proposed, removing }
import ./reviews

with scenarios

// Each of these leaves one of Bo's projects depending on the hour from midnight, which Ann wants.
type Squeeze = approval | higher_total | narrower_window | less_darkness | lost_reservation

// Does whatever has to come first, and returns the call that's still to be sent.
fn prepare(site: Observatory, squeeze: Squeeze) -> Call {
  Observatory { sam, bo, vela, .. } = site
  match squeeze {
    :approval => {
      version = sam.send(Server.reviews.choices(proposed(bo, "LMC", 1, span(2, 0, 1)))).version
      sam.new_call(Server.reviews.set_status(Seen.of(version), :approved))
    }
    :higher_total => {
      seen = bo.send(Server.proposals.details(vela))
      bo.new_call(Server.proposals.revise(vela, Edit.of(seen, Details { ..seen, total: 3 })))
    }
    :narrower_window => bo.new_call(Server.proposals.mark_window(vela, removing(span(2, 22, 23))))
    :less_darkness => sam.new_call(Server.darkness.mark(removing(span(2, 22, 23))))
    :lost_reservation => {
      bo.send(reserving(vela, 22, 23))
      sam.new_call(releasing(vela, 22, 23, is_lost: true))
    }
  }
}

// Sends each call on a connection of its own, and returns the replies in the same order.
fn race(first: Call, second: Call, head_start: Duration = 0s) -> (Reply, Reply) {
  tasks.all(
    () => first.send(),
    () => {
      wait(head_start)
      second.send()
    },
  )
}

fn hours_of_crab(site: Observatory) -> List<Hour> {
  site.sam.send(Server.progress.report(site.crab)).held
}

test "a reservation is judged by a change that's still on its way to the disk" {
  play(() => {
    site = set_up()
    (squeezing, taking) =
      (prepare(site, each(Squeeze.all)), site.ann.new_call(reserving(site.crab, 0, 1)))
    sim.set_max_delay(1ms)
    set_disk_fault(:slow(1s))
    if each(true, false) {
      (squeezed, taken) = race(squeezing, taking, head_start: 200ms)
      expect squeezed.status() == 200 and taken.contains("That would leave")
      expect hours_of_crab(site).is_empty()
    } else {
      (taken, squeezed) = race(taking, squeezing, head_start: 200ms)
      expect squeezed.status() == 200 and taken.status() == 200
      expect hours_of_crab(site) == span(2, 0, 1)
    }
  })
}

test "a reservation that races a squeeze is only accepted if it's saved first" (_order: sim.Seed) {
  squeeze = each(Squeeze.all)
  play(() => {
    site = set_up()
    squeezing = prepare(site, squeeze)
    (taken, held_once_squeezed) = tasks.all(
      () => site.ann.post_call(reserving(site.crab, 0, 1)),
      () => {
        expect squeezing.send().status() == 200
        hours_of_crab(site)
      },
    )

    expect hours_of_crab(site) == held_once_squeezed
    if taken.status() == 200 {
      expect held_once_squeezed == span(2, 0, 1)

      // The dark hours have no history to show the order.
      if squeeze is not :less_darkness { expect latest_author(site) != "ann" }
    } else {
      expect taken.contains("That would leave") and held_once_squeezed.is_empty()
    }
  })
}

// Who last changed any project. An entry's id sorts after those that were saved before it.
fn latest_author(site: Observatory) -> Text? {
  projects = site.sam.send(Server.progress.overview()).projects
  entries = projects.flat_map(it => site.sam.send(Server.history.of_project(it.id, none)).items)
  entries.max_by(entry => entry.id)?.author
}
