import random
import test_tabs { css }
import server/scenarios { TestClient }
import ../share/hours { span }
import ./account { joined, signed_in }
import ./darkness
import ./helpers/actions { adding, decide, proposed }
import ./helpers/contenders { contender, tight_crowd, worst_lack }
import ./helpers/observatory { reserving }
import ./helpers/readings { held }
import ./main { play }
import ./outlook { Shortfall }
import ./progress
import ./suggestions

test "hours that nobody else wants come first, and then those of the most flexible rival" {
  rivals = [contender("tight", 2, [1, 2, 3]), contender("loose", 1, [4, 5, 20, 21])]
  expect pick([contender("crab", 1, [1, 4, 7, 6])] + rivals, "crab") == [6]
  expect pick([contender("crab", 3, [1, 4, 7, 6])] + rivals, "crab") == [4, 6, 7]
}

test "no more of a rival's hours are suggested than it can spare" {
  expect pick([contender("crab", 3, [1, 2, 3]), contender("vela", 2, [1, 2, 3])], "crab") == [1]
}

test "a rival's few spare hours aren't all suggested while another has plenty" {
  (few, plenty) = (List.filled_by(4, i => Hour(1 + i)), List.filled_by(100, i => Hour(10 + i)))
  rivals = [contender("vela", 1, few), contender("lmc", 30, plenty)]
  expect pick([contender("crab", 3, few + plenty)] + rivals, "crab") == [1, 10, 11]
}

type Few = Int where 1 <= it <= 4
type Early = Int where 0 <= it < 12

test "reserving all the suggestions takes the same hours as asking again after each one" (
  need: Few,
  wants: [(Few, Early, Early); 3],
) {
  var rivals = wants.map(((needed, start, extra)) => {
    contender("rival", needed, List.filled_by(needed + extra, i => Hour(2 * start + i)))
  })

  var open = Set.of(rivals.flat_map(rival => rival.usable.keys())), one_by_one = List<Hour>()
  all_at_once = pick([contender("crab", need, open.keys())] + rivals, "crab")

  for _ in 0..need {
    [hour] = pick([contender("crab", 1, open.keys())] + rivals, "crab") else break
    for edit rival in rivals { rival.usable.swap_remove(hour) }
    open.swap_remove(hour)
    one_by_one.push(hour)
  }

  expect all_at_once == one_by_one.sorted()
}

// ## A plain model
// The first contender is the one that's reserving.

fn after_reserving(contenders: [Contender], hour: Hour) -> List<Contender> {
  var next =
    contenders.map(it => Contender { ..it, usable: it.usable.filter(other => other != hour) })
  next[0].still_needed -= 1
  next
}

// Tries each hour afresh at each turn.
fn plainly_picked(contenders: [Contender]) -> List<Hour> {
  if contenders[0].still_needed == 0 { return [] }
  var choices = List<(Int, Hour)>()
  for hour in contenders[0].usable {
    losers = contenders[1..].filter(it => it.usable.has(hour))
    if losers.any(it => it.usable.size - 1 < it.still_needed) { continue }
    if worst_lack(after_reserving(contenders, hour)) > worst_lack(contenders) { continue }
    choices.push((losers.sum(it => 1_000_000 * it.still_needed / it.usable.size), hour))
  }

  (_, best) = choices.min() else return []
  [best] + plainly_picked(after_reserving(contenders, best))
}

// In about one of every fifty, the gentlest hour is one that does harm.
const crowds = 2_000

test "the suggestions are the gentlest hours that don't add to the joint shortfall" {
  contenders = tight_crowd(each(0..crowds))
  expect pick(contenders, "crab") == plainly_picked(contenders).sorted()
}

// The page offers them a run at a time, so they may be reserved in any order.
test "reserving any of the suggestions never raises the warning's figure" {
  var contenders = tight_crowd(each(0..crowds)), rng = random.new(1)
  var suggested = pick(contenders, "crab")
  rng.shuffle(edit suggested)
  missing = outlook.shortfall(contenders)?.missing else 0
  for hour in suggested {
    contenders = after_reserving(contenders, hour)
    expect (outlook.shortfall(contenders)?.missing else 0) <= missing
  }
}

// ## On a night that's dark from 20:00 to 04:00

// Approves a project of Ann's for each window, which needs one hour. They're called A, B, C and D.
fn approve_one_for_each(windows: [List<Hour>]) -> (TestClient, List<Text>) {
  (ann, scheduler) = (joined("ann"), signed_in("admin"))
  scheduler.send(Server.darkness.mark(adding(span(2, 20, 4))))
  ids = List.filled_by(windows.size, at => proposed(ann, ["A", "B", "C", "D"][at], 1, windows[at]))
  for id in ids { decide(scheduler, id, :approved) }
  (ann, ids)
}

test "an hour that would cause a standoff isn't suggested, though it can be picked by hand"
    with scenarios, test_tabs {
  play(() => {
    (ann, ids) = approve_one_for_each([
      span(2, 21, 22),
      span(2, 20, 22),
      span(2, 20, 21) + span(2, 22, 23),
      span(2, 22, 0),
    ])
    expect ann.send(Server.suggestions.for_project(ids[2])) == span(2, 22, 23)

    if each(true, false) {
      ann.open_tab("/?project={ids[2]}").click("Reserve all (1 hour)")
      expect held(ann, ids[2]) == span(2, 22, 23)
      expect ann.open_tab("/projects").count(css(".alert")) == 0
    } else {
      ann.send(reserving(ids[2], 20, 21))
      expect ann.open_tab("/projects")
        .is_visible("However the free hours are shared out, A and B will be 1 hour short.")
    }
  })
}

test "an hour is still suggested if the projects lack no more after it than before" with scenarios {
  play(() => {
    (ann, ids) = approve_one_for_each([span(2, 21, 22), span(2, 20, 22), span(2, 20, 21)])
    expect ann.send(Server.progress.overview()).shortfall?.missing == 1
    expect ann.send(Server.suggestions.for_project(ids[2])) == span(2, 20, 21)
    ann.send(reserving(ids[2], 20, 21))
    expect ann.send(Server.progress.overview()).shortfall
      == Shortfall { targets: ["A", "B"], missing: 1 }
  })
}
