import server/scenarios { wait }
import ../share/hours { Hour, march, span }
import ./account { joined, signed_in }
import ./darkness
import ./helpers/actions { adding, decide, proposed, removing, revise, set_total }
import ./helpers/observatory { Observatory, reserving, set_up }
import ./helpers/readings { deeds }
import ./main { play }
import ./marking { Marks }
import ./proposals { Details }
import ./reservations

with scenarios

test "a project's history is for its astronomer and the schedulers" {
  play(() => {
    (ann, scheduler) = (joined("ann"), signed_in("admin"))
    crab = proposed(ann, "Crab", 4, span(2, 20, 23))
    decide(scheduler, crab, :approved)
    set_total(ann, crab, 3)
    ann.send(Server.proposals.mark_window(crab, removing(span(2, 22, 4))))
    moved = Marks { added: Set.of(span(2, 1, 3)), removed: Set.of(span(2, 20, 21)) }
    ann.send(Server.proposals.mark_window(crab, moved))

    expect deeds(ann, crab) == [
      "ann changed the window, adding 2 hours and removing 1",
      "ann changed the window, removing 1 hour",
      "ann changed the total from 4 to 3 hours",
      "Admin approved the project",
      "ann changed the window, adding 3 hours",
      "ann proposed the project",
    ]

    reading = Server.history.of_project(crab, none)
    expect scheduler.send(reading) == ann.send(reading)
    expect joined("bo").send(reading) fails e and e.kind is :forbidden
  })
}

test "a verdict is news to the astronomer, until they dismiss it" {
  play(() => {
    (ann, scheduler) = (joined("ann"), signed_in("admin"))
    decide(scheduler, proposed(ann, "Crab", 4, []), :declined, note: "It needs a window.")
    news = ann.send(Server.history.news())
    expect news.map(item => "{item.target}: {item.entry.note}") == ["Crab: It needs a window."]
    expect scheduler.send(Server.history.news()).is_empty()

    dismissing = Server.history.dismiss([news[0].entry.id])
    scheduler.send(dismissing)
    expect ann.send(Server.history.news()) == news
    ann.send(dismissing)
    expect ann.send(Server.history.news()).is_empty()
  })
}

test "a new total doesn't hide a new target from the scheduler" {
  play(() => {
    Observatory { sam, ann, crab, .. } = set_up()
    (total, ending) = each(
      (3, " and the total from 4 to 3 hours"),
      (5, ", and asked to raise the total from 4 to 5 hours"),
    )
    revise(ann, crab, it => it = Details { ..it, target: "M87", total })
    expect deeds(sam, crab)[0] == "ann changed the target from “Crab” to “M87”{ending}"
  })
}

test "an edit's entry names just the details that it changed, in any combination" {
  play(() => {
    ann = joined("ann")
    crab = proposed(ann, "Crab", 4, [])
    names: List<Text> = [
      "title", "target", "total", "right ascension", "declination", "science case",
    ]
    for choice in 1..(1 << names.size) {
      changed = List.filled_by(names.size, bit => (choice >> bit) % 2 == 1)
      revise(ann, crab, it => {
        if changed[0] { it.title = "Study {choice}" }
        if changed[1] { it.target = "Field {choice}" }
        if changed[2] { it.total += 1 }
        if changed[3] { it.right_ascension = F64(choice) }
        if changed[4] { it.declination = F64(choice) }
        if changed[5] { it.science_case = "Reason {choice}" }
      })

      deed = deeds(ann, crab)[0]
      expect names.map(name => deed.contains("the {name}")) == changed
    }
  })
}

test "a withdrawal says which hours it freed" {
  play(() => {
    Observatory { sam, ann, bo, crab, vela } = set_up()
    ann.send(reserving(crab, 20, 23))
    wait(33h)  // Crab's first hour has begun.
    decide(ann, crab, :withdrawn)
    decide(bo, vela, :withdrawn)
    expect deeds(sam, crab)[0]
      == "ann withdrew the project, and gave back Tue 2 Mar 2027, 21:00–23:00"
    expect deeds(sam, vela)[0] == "bo withdrew the project"
  })
}

test "hours on four nights are all named, in order, when they're reserved and at a withdrawal" {
  play(() => {
    Observatory { sam, ann, crab, .. } = set_up()
    later = [march(11, 23), march(4, 22), march(7, 21)]
    sam.send(Server.darkness.mark(adding(later)))
    ann.send(Server.proposals.mark_window(crab, adding(later)))
    ann.send(Server.reservations.reserve(crab, Set.of(later + [march(2, 20)])))
    all_four = [
      "Tue 2 Mar 2027, 20:00–21:00", "Thu 4 Mar 2027, 22:00–23:00",
      "Sun 7 Mar 2027, 21:00–22:00", "Thu 11 Mar 2027, 23:00–00:00",
    ].join("; ")
    expect deeds(ann, crab)[0] == "ann reserved {all_four}"
    decide(ann, crab, :withdrawn)
    expect deeds(ann, crab)[0] == "ann withdrew the project, and gave back {all_four}"
  })
}

// Reads back the hours that an entry names, in the order that it names them.
fn hours_named(deed: Str) -> List<Hour> {
  var found = List<Hour>()
  words = deed.words().list()
  for i, word in words {
    if word != "2027," { continue }
    day = words[i - 2].to_int() else panic("a day comes before its month")
    (from, until) = words[i + 1].cut_text("–")
    found.extend(span(day, oclock(from), oclock(until else panic("a run has an end"))))
  }

  found
}

fn oclock(time: Str) -> Int { time.first_bytes(2).to_int() else panic("it isn't a time") }

type Offset = Int where 0 <= it < 48
type Freeing = give_back | release | withdraw

test "an entry names just the hours that it reserved or freed, earliest first" (
  offsets: [Offset; 16],
) {
  play(() => {
    (admin, ann) = (signed_in("admin"), joined("ann"))
    nights = [2, 3, 4, 5].flat_map(day => span(day, 19, 7))
    admin.send(Server.darkness.mark(adding(nights)))
    crab = proposed(ann, "Crab", nights.size, nights)
    decide(admin, crab, :approved)

    chosen = Set.of(offsets.map(offset => nights[offset]))
    in_order = nights.filter(hour => chosen.has(hour))
    ann.send(Server.reservations.reserve(crab, chosen))
    expect hours_named(deeds(ann, crab)[0]) == in_order

    match each(Freeing.all) {
      :give_back => ann.send(Server.reservations.give_back(crab, chosen))
      :release => admin.send(Server.reservations.release(crab, chosen, "", false))
      :withdraw => decide(ann, crab, :withdrawn)
    }

    expect hours_named(deeds(ann, crab)[0]) == in_order
  })
}
