// These tests break each rule on purpose. The mutations never do, so nothing else would notice if
// one were weakened or removed.
import ../share/hours { march, moment, span }

pub fn sample_now() -> Moment { moment("2027-03-01T20:30:00+02:00") }

// The first night is dark from 19:00 to 04:00, and it's 20:30. Ann's Crab has observed 19:00, holds
// 03:00 and needs two more hours. Bo's Vela needs two of the three hours from 22:00 to 01:00.
pub fn sample_state() -> State {
  var sample = State {}
  for hour in span(1, 19, 4) { sample.dark_hours.put(hour, ()) }
  sample.projects.put("crab", approved("ann", "Crab", 4, span(1, 19, 6)))
  sample.projects.put("vela", approved("bo", "Vela", 2, span(1, 22, 1)))
  sample.science_cases.put("crab", Private("ann", "It flares."))
  sample.events.put(("crab", "1"), event_for("ann"))
  sample.news.put(("ann", "1"), "crab")
  force(edit sample, "crab", [march(1, 19), march(1, 3)])
  sample
}

pub fn approved(owner_id: Str, target: Str, total: Int, window: [Hour]) -> Project {
  Project {
    ..proposal(owner_id, target),
    total,
    window: Set.of(window),
    status: :approved,
    was_ever_approved: true,
  }
}

fn proposal(owner_id: Str, target: Str) -> Project {
  Project { owner_id, title: target, target, total: 1 }
}

fn event_for(owner_id: Str) -> Private<Event> {
  Private(owner_id, Event { at: sample_now(), author_id: "sam", deed: "approved it", note: "" })
}

// The sample, with a project of Ann's that has never been approved.
fn sample_with_lmc(status: Status) -> State {
  var sample = sample_state()
  sample.projects.put("lmc", Project { ..proposal("ann", "LMC"), status })
  sample
}

// Reserves hours without any checks.
pub fn force(edit db: State, project_id: Str, wanted: [Hour]) {
  for hour in wanted { db.reservations.put(hour, Reservation { project_id }) }
}

pub fn change(edit db: State, id: Str, make_edit: fn(edit Project)) {
  expect db.projects.update(id, project => {
    project.revision += 1
    make_edit(edit project)
  })
}

// Returns the rule that the edit breaks, or "". Sam is the scheduler.
fn broken_by(user_id: Str, make_edit: fn(edit State)) -> Text {
  broken_in(sample_state(), user_id, make_edit)
}

// This adds to each project's history, so that a test needn't.
fn broken_in(before: State, user_id: Str, make_edit: fn(edit State)) -> Text {
  broken_without_history(before, user_id, db => {
    make_edit(edit db)
    for (id, Project { owner_id, .. }) in db.projects.all().to_list() {
      db.events.put((id, "new in {id}"), event_for(owner_id))
      if owner_id != user_id { db.news.put((owner_id, "new in {id}"), id) }
    }
  })
}

fn broken_without_history(before: State, user_id: Str, make_edit: fn(edit State)) -> Text {
  role = if user_id == "sam" { Role.scheduler } else { Role.astronomer }
  var after = copy before, tx = saved_state.fake_tx(user_id, sample_now(), role.rank())
  make_edit(edit after)
  saved_state.run_rules(before, after, edit tx)
  if tx.broken_rule is some(rule) { "{rule.text()}" } else { "" }
}

test "only a scheduler can set someone else's name" {
  expect broken_by(each("ann", "sam"), db => db.names.put("ann", "Ann")) == ""
  expect broken_by("bo", db => db.names.put("ann", "Ann")).contains("someone else's name")
}

test "only a scheduler sends or ends an invitation, and it's saved as its sender's" {
  rule = "only a scheduler sends or ends an invitation, and it's saved as its sender's"
  (user_id, sender_id, broken) = each(("sam", "sam", ""), ("sam", "eve", rule), ("bo", "bo", rule))
  expect broken_by(user_id, db => db.invitations.put("fay", Invitation { sender_id })) == broken

  var before = sample_state()
  before.invitations.put("fay", Invitation { sender_id: "eve" })
  expect broken_in(before, "sam", db => db.invitations.remove("fay")) == ""
  expect broken_in(before, "bo", db => db.invitations.remove("fay")) == rule
}

test "only its author edits a science case" {
  expect broken_by("ann", db => db.science_cases.remove("crab")) == ""
  expect broken_by(each("bo", "sam"), db => db.science_cases.remove("crab")).contains("its author")
  expect broken_by(each("ann", "sam"), db => db.science_cases.put("vela", Private("bo", "Forged.")))
    .contains("its author")
}

test "history is never rewritten" {
  expect broken_by(each("ann", "sam"), db => db.events.remove(("crab", "1"))).contains("history")
}

test "only a scheduler enters dark hours" {
  expect broken_by("sam", db => db.dark_hours.put(march(2, 22), ())) == ""
  expect broken_by("ann", db => db.dark_hours.put(march(2, 22), ())).contains("enters dark hours")
  expect broken_by("ann", db => db.dark_hours.remove(march(1, 22))).contains("enters dark hours")
}

test "an hour that's taken off the dark hours is remembered until it's put back" {
  rule = "an hour that's taken off the dark hours is remembered until it's put back"
  hour = march(1, 22)
  expect broken_by("sam", db => take_off(edit db, hour)) == ""
  expect broken_by("sam", db => db.dark_hours.remove(hour)) == rule
  expect broken_by(each("ann", "sam"), db => db.taken_off.put(each(hour, march(2, 22)), ())) == rule

  var before = sample_state()
  take_off(edit before, hour)
  expect broken_in(before, "sam", db => db.dark_hours.put(hour, ())) == rule
  expect broken_in(before, "sam", db => db.taken_off.remove(hour)) == rule
  expect "" == broken_in(before, "sam", db => {
    db.dark_hours.put(hour, ())
    db.taken_off.remove(hour)
  })
}

fn take_off(edit db: State, hour: Hour) {
  db.dark_hours.remove(hour)
  db.taken_off.put(hour, ())
}

test "only its astronomer proposes or edits a project" {
  rule = "only its astronomer proposes or edits a project"
  other = each("bo", "sam")
  expect broken_by("ann", db => change(edit db, "crab", crab => crab.total = 3)) == ""
  expect broken_by(other, db => change(edit db, "crab", crab => crab.total = 3)) == rule
  expect broken_by("ann", db => change(edit db, "crab", crab => crab.owner_id = "bo")) == rule
  expect broken_by("bo", db => change(edit db, "crab", crab => crab.status = :withdrawn)) == rule

  expect broken_by("ann", db => db.projects.put("lmc", proposal("ann", "LMC"))) == ""
  expect broken_by(other, db => db.projects.put("lmc", proposal("ann", "LMC"))) == rule
}

test "a scheduler can answer or cut another's project, but what's held back stays asked for" {
  rule = "only its astronomer proposes or edits a project"
  asking = Project { ..approved("ann", "LMC", 4, []), requested_total: 8 }
  var before = sample_state()
  before.projects.put("lmc", asking)
  outcomes: List<(Int, Int?, Text)> = [
    (8, none, ""),
    (4, none, ""),
    (6, none, rule),
    (3, none, rule),
    (4, 9, rule),
    (6, 8, ""),
    (6, 7, rule),
    (9, none, rule),
    (3, 8, ""),
    (3, 4, rule),
  ]
  for (total, requested_total, broken) in outcomes {
    answered = Project { ..asking, total, requested_total, revision: 2 }
    expect broken_in(before, "sam", db => db.projects.put("lmc", answered)) == broken
    expect broken_in(before, "bo", db => db.projects.put("lmc", answered)) == rule
  }

  expect broken_by("sam", db => change(edit db, "crab", crab => crab.requested_total = 8)) == rule
  for (requested_total, broken) in [(4, ""), (5, rule), (3, rule)] {
    expect broken == broken_by("sam", db => change(edit db, "crab", crab => {
      crab = Project { ..crab, total: 2, requested_total }
    }))
  }
}

test "only a scheduler approves, declines or holds a project" {
  expect broken_by("sam", db => change(edit db, "crab", crab => crab.status = :on_hold)) == ""
  expect broken_by("ann", db => change(edit db, "crab", crab => crab.status = :on_hold))
    .contains("holds a project")
  expect broken_by("ann", db => db.projects.put("lmc", approved("ann", "LMC", 1, [])))
    .contains("approves")
}

test "an approved or held project's total only rises when a scheduler grants its request" {
  rule = "an approved or held project's total only rises when a scheduler grants its request"
  status = each(Status.approved, :on_hold)
  expect broken_by_total("ann", status, none, 3) == ""
  expect broken_by_total(each("ann", "sam"), status, none, 5) == rule
  expect broken_by_total("ann", status, 8, each(7, 8)) == rule
  expect broken_by_total("sam", status, 8, each(7, 8)) == ""
  expect broken_by_total("sam", status, 8, 9) == rule
  expect broken_by_total("ann", each(Status.proposed, :declined, :withdrawn), none, 5) == ""
}

// Someone gives their own project, whose total is 4, another.
fn broken_by_total(owner_id: Str, status: Status, requested_total: Int?, total: Int) -> Text {
  lmc = Project { ..approved(owner_id, "LMC", 4, []), status }
  var before = sample_state()
  before.projects.put("lmc", Project { ..lmc, requested_total })
  broken_in(before, owner_id, db => db.projects.put("lmc", Project { ..lmc, total, revision: 2 }))
}

test "a higher total can't come along with an approval" {
  var before = sample_state()
  before.projects.put("lmc", proposal("sam", "LMC"))
  raised = Project { ..approved("sam", "LMC", 2, []), revision: 2 }
  expect broken_in(before, "sam", db => db.projects.put("lmc", raised)).contains("only rises")
}

test "only its astronomer withdraws a project, or brings it back" {
  rule = "only its astronomer withdraws a project, or brings it back"
  expect broken_by("bo", db => change(edit db, "vela", it => it.status = :withdrawn)) == ""
  expect broken_by("sam", db => change(edit db, "vela", it => it.status = :withdrawn)) == rule

  before = sample_with_lmc(:withdrawn)
  status = each(Status.proposed, :approved, :declined)
  expect broken_in(before, "ann", db => change(edit db, "lmc", it => it.status = :proposed)) == ""
  expect broken_in(before, "sam", db => change(edit db, "lmc", it => it.status = status)) == rule
}

test "a project is private until a scheduler approves it, and public from then on" {
  rule = "a project is private until a scheduler approves it, and public from then on"
  expect broken_by_review("sam", :approved, true) == ""
  expect broken_by_review("sam", :approved, false) == rule
  expect broken_by_review("sam", :declined, false) == ""
  expect broken_by_review("sam", :declined, true) == rule
  expect broken_by_review(each("ann", "sam"), :proposed, true) == rule
  expect broken_by("ann", db => change(edit db, "crab", it => it.was_ever_approved = false)) == rule

  born_public = Project { ..proposal("ann", "LMC"), was_ever_approved: true }
  expect broken_by("ann", db => db.projects.put("lmc", born_public)) == rule
}

fn broken_by_review(user_id: Str, status: Status, was_ever_approved: Bool) -> Text {
  reviewed = Project { ..proposal("ann", "LMC"), status, was_ever_approved, revision: 2 }
  broken_in(sample_with_lmc(:proposed), user_id, db => db.projects.put("lmc", reviewed))
}

test "each change to a project raises its revision" {
  (revision, rule) = each((2, ""), (1, "each change to a project raises its revision"))
  expect rule == broken_by("sam", db => change(edit db, "crab", crab => {
    crab.status = :on_hold
    crab.revision = revision
  }))
}

test "no astronomer has too many proposals waiting" {
  (waiting, rule) = each((19, ""), (20, "no astronomer has too many proposals waiting"))
  var before = sample_with_lmc(each(Status.declined, :withdrawn))
  for number in 1..=waiting {
    before.projects.put("{number}", proposal("ann", "Field {number}"))
  }

  expect broken_in(before, "ann", db => db.projects.put("m87", proposal("ann", "M87"))) == rule
  expect broken_in(before, "ann", db => change(edit db, "lmc", it => it.status = :proposed)) == rule
  expect broken_in(before, "ann", db => change(edit db, "1", it => it.total = 2)) == ""
  expect broken_in(before, "bo", db => db.projects.put("m87", proposal("bo", "M87"))) == ""
}

test "no astronomer piles up proposals that have no verdict" {
  (withdrawn, rule) = each((39, ""), (40, "no astronomer piles up proposals that have no verdict"))
  var before = sample_with_lmc(:declined)
  for number in 1..=withdrawn {
    before.projects.put("{number}", Project { ..proposal("ann", "Field"), status: :withdrawn })
  }

  expect broken_in(before, "ann", db => db.projects.put("m87", proposal("ann", "M87"))) == rule
  expect broken_in(before, "ann", db => change(edit db, "1", it => it.status = :proposed)) == ""
  expect broken_in(before, "bo", db => db.projects.put("m87", proposal("bo", "M87"))) == ""
}

test "an astronomer can only withdraw a proposal whose history is full" {
  (entries, rule) =
    each((999, ""), (1_000, "an astronomer can only withdraw a proposal whose history is full"))
  var before = sample_with_lmc(:proposed)
  for number in 1..=entries {
    for id in ["lmc", "crab"] { before.events.put((id, "{number}"), event_for("ann")) }
  }

  expect broken_in(before, "ann", db => change(edit db, "lmc", it => it.total = 2)) == rule
  expect broken_in(before, "ann", db => change(edit db, "lmc", it => it.status = :withdrawn)) == ""
  expect broken_in(before, "sam", db => change(edit db, "lmc", it => it.status = :declined)) == ""
}

test "an hour is reserved before it begins, by an approved project's astronomer" {
  rule = "an hour is reserved before it begins, by an approved project's astronomer"
  expect broken_by("ann", db => force(edit db, "crab", [march(1, 21)])) == ""
  expect broken_by("ann", db => force(edit db, "crab", [march(1, 20)])) == rule
  expect broken_by(each("bo", "sam"), db => force(edit db, "crab", [march(1, 21)])) == rule
  expect rule == broken_by("ann", db => {
    change(edit db, "crab", crab => crab.status = :withdrawn)
    force(edit db, "crab", [march(1, 21)])
  })
}

test "an hour is freed by a scheduler, or by its astronomer before it begins" {
  expect broken_by(each("ann", "sam"), db => db.reservations.remove(march(1, 3))) == ""
  expect broken_by("bo", db => db.reservations.remove(march(1, 3))).contains("is freed by")
  expect broken_by("sam", db => db.reservations.remove(march(1, 19))) == ""
  expect broken_by("ann", db => db.reservations.remove(march(1, 19))).contains("is freed by")
}

test "nobody takes an hour that leaves another approved project short" {
  expect broken_by("ann", db => force(edit db, "crab", span(1, 22, 23))) == ""
  expect broken_by("ann", db => force(edit db, "crab", span(1, 22, 0))).contains("project short")
  expect broken_by("bo", db => force(edit db, "vela", span(1, 22, 0))) == ""
}

test "fairness binds a scheduler too, and two projects of one astronomer" {
  taker_id = each("sam", "bo")
  var before = sample_state()
  before.projects.put("lmc", approved(taker_id, "LMC", 2, span(1, 21, 3)))
  expect broken_in(before, taker_id, db => force(edit db, "lmc", span(1, 22, 23))) == ""
  expect broken_in(before, taker_id, db => force(edit db, "lmc", span(1, 22, 0)))
    .contains("project short")
}

test "dark hours and windows only change from the next hour until 730 nights ahead" {
  rule = "dark hours and windows only change from the next hour until 730 nights ahead"
  last = march(1, 6) + 730 * 12
  (added, if_added) = each((march(1, 19) - 1, rule), (last, ""), (last + 1, rule))
  expect broken_by("sam", db => db.dark_hours.put(added, ())) == if_added
  expect broken_by("ann", db => change(edit db, "crab", it => it.window.add(added))) == if_added

  lmc = Project { ..proposal("ann", "LMC"), window: Set.of([Hour(added)]) }
  expect broken_by("ann", db => db.projects.put("lmc", lmc)) == if_added

  (removed, if_removed) = each((march(1, 20), rule), (march(1, 21), ""))
  expect broken_by("sam", db => take_off(edit db, removed)) == if_removed
  expect broken_by("ann", db => change(edit db, "crab", it => it.window.swap_remove(removed)))
    == if_removed
}

test "each change to a project or its hours goes in its history" {
  rule = "each change to a project or its hours goes in its history"
  (entry_under, broken) = each(("crab", ""), ("lmc", rule))
  deed = each("edit", "reserve", "give back")
  expect broken == broken_without_history(sample_with_lmc(:proposed), "ann", db => {
    match deed {
      "edit" => change(edit db, "crab", crab => crab.total = 3)
      "reserve" => force(edit db, "crab", [march(1, 21)])
      else => db.reservations.remove(march(1, 3))
    }

    db.events.put((entry_under, "2"), event_for("ann"))
  })
}

test "an astronomer's news is just what others do to their projects" {
  rule = "an astronomer's news is just what others do to their projects"
  expect broken_by_telling("sam", ["ann"]) == ""
  expect broken_by_telling("sam", []) == rule
  expect broken_by_telling("sam", ["ann", "bo"]) == rule
  expect broken_by_telling("ann", []) == ""
  expect broken_by_telling("ann", ["ann"]) == rule
  expect broken_by("sam", db => db.news.put(("ann", "no such event"), "crab")) == rule
}

// Adds an entry to the history of Ann's Crab, and makes it news to these people.
fn broken_by_telling(user_id: Str, reader_ids: [Str]) -> Text {
  broken_without_history(sample_state(), user_id, db => {
    db.events.put(("crab", "2"), event_for("ann"))
    for reader_id in reader_ids { db.news.put((reader_id, "2"), "crab") }
  })
}

test "a notice stays until its astronomer dismisses it" {
  expect broken_by("ann", db => db.news.remove(("ann", "1"))) == ""
  expect broken_by(each("bo", "sam"), db => db.news.remove(("ann", "1")))
    == "a notice stays until its astronomer dismisses it"
}

test "a reserved hour is dark" {
  rule = "a reserved hour is dark"
  expect broken_by("ann", db => force(edit db, "crab", [march(1, 4)])) == rule
  expect broken_by("sam", db => take_off(edit db, march(1, 3))) == rule
}

test "a reserved hour is inside its project's window" {
  rule = "a reserved hour is inside its project's window"
  expect broken_by("bo", db => force(edit db, "vela", [march(1, 21)])) == rule
  expect broken_by("ann", db => change(edit db, "crab", it => it.window.swap_remove(march(1, 3))))
    == rule
}

test "no project holds more hours than its total" {
  rule = "no project holds more hours than its total"
  expect broken_by("bo", db => force(edit db, "vela", span(1, 22, 1))) == rule
  expect broken_by("ann", db => change(edit db, "crab", crab => crab.total = 2)) == ""
  expect broken_by("ann", db => change(edit db, "crab", crab => crab.total = 1)) == rule
}

test "a science case or a history entry is saved under its project's astronomer" {
  rule = "a science case or a history entry is saved under its project's astronomer"
  (owner_id, broken) = each(("ann", ""), ("bo", rule), ("sam", rule))
  expect broken_by("ann", db => db.science_cases.put("crab", Private(owner_id, "New."))) == broken
  expect broken_by("ann", db => db.events.put(("crab", "2"), event_for(owner_id))) == broken
  expect broken_by("ann", db => db.events.put(("no such project", "2"), event_for("ann"))) == rule
}

test "an hour is only usable if it's dark, in the window, unreserved and still to come" {
  db = sample_state()
  crab = db.projects.get("crab") else panic("it's in the sample")

  // Of its eleven hours, two have begun, two aren't dark and one is reserved.
  expect db.usable(crab, sample_now()) == 6
  expect db.spare("crab", crab, sample_now()) == 4
}
