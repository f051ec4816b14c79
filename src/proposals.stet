// What an astronomer says about their own project: what it is, and when its target is high enough.
import calls
import calls { Edit }
import server/backend { Now, Tx, User }
import server/private_rows { Private }
import ../share/hours { Hour }
import ../share/labels
import ./access
import ./changes
import ./history
import ./marking { Marks, Sheet }
import ./project { Declination, Project, RightAscension, ScienceCase, Target, Title, Total }
import ./requests
import ./state { max_early_events, max_undecided, max_waiting, State }
import ./wording

pub data Details {
  title: Title,
  target: Target,
  total: Total,
  right_ascension: RightAscension? = none,
  declination: Declination? = none,
  science_case: ScienceCase = "",
}

export query details(user: User, db: State, id: Text) -> Details {
  details_of(db, user, id, access.own_project(db, user, id))
}

fn details_of(db: State, user: User, id: Str, saved: Project) -> Details {
  Project { title, target, total, right_ascension, declination, .. } = saved
  science_case = access.science_case(db, user, id) else ""
  Details { title, target, total, right_ascension, declination, science_case }
}

// Returns the new project's id.
export mutation propose(user: User, edit db: State, edit tx: Tx, proposal: Details) -> Text {
  check_may_propose(db, user)
  if db.projects.count_by(it => it.undecided, user.id) >= max_undecided {
    fail calls.invalid(
      "You already have {max_undecided} proposals that are waiting or withdrawn. Edit a withdrawn one, and propose it again."
    )
  }

  id = tx.new_id()
  Details { title, target, total, right_ascension, declination, science_case } = proposal
  number = db.projects.size()
  saved = Project { owner_id: user.id, title, target, total, right_ascension, declination, number }
  db.projects.insert(id, saved)
  db.science_cases.insert(id, Private(user.id, science_case))
  history.record(edit db, edit tx, id, saved, "proposed the project")
  id
}

pub fn check_may_propose(db: State, user: User) {
  if db.projects.count_by(it => it.waiting, user.id) >= max_waiting {
    fail calls.invalid("You already have {max_waiting} proposals waiting for the scheduler.")
  }
}

pub fn check_history_has_room(db: State, id: Str, saved: Project) {
  if not saved.was_ever_approved and db.events.count_under(id) >= max_early_events {
    fail calls.invalid(
      "This proposal has been changed too many times. Withdraw it, and propose a new one."
    )
  }
}

// Returns the details that now count. Those have the old total if the new one is only a request.
export mutation revise(
  user: User,
  edit db: State,
  edit tx: Tx,
  id: Text,
  change: Edit<Details>,
) -> Details {
  // The rules would let a scheduler's edit grant their own request.
  claim if succeeds
      and (old db).projects.row(id) is some(was)
      and was.status is :approved | :on_hold {
    db.projects.row(id) is some(after) and after.total <= was.total
  }

  saved = access.own_project(db, user, id)
  previous = details_of(db, user, id, saved)
  typed = change.over(previous)
  (total, requested_total) = requests.after_edit(saved, typed.total)
  revised = Details { ..typed, total }
  if revised == previous and requested_total == saved.requested_total { return revised }

  check_history_has_room(db, id, saved)
  if total < db.held(id) {
    fail calls.invalid(
      "This project already holds {labels.count(db.held(id))}. Give some back first.",
      field: "total",
    )
  }

  Details { title, target, total: _, right_ascension, declination, science_case } = revised
  db.science_cases.put(id, Private(user.id, science_case))
  deed = wording.new_details(saved, differences(previous, revised), requested_total)
  changed = Project { ..saved, title, target, total, right_ascension, declination, requested_total }
  changes.save(edit db, edit tx, id, changed, deed)
  revised
}

fn differences(previous: Details, revised: Details) -> List<Text> {
  // A new field won't compile until it's listed here.
  Details { title, target, total, right_ascension, declination, science_case } = revised
  var found = List<Text>()
  if title != previous.title { found.push("the title") }
  if target != previous.target {
    found.push("the target from “{previous.target}” to “{target}”")
  }

  if total != previous.total {
    found.push("the total from {previous.total} to {labels.count(total)}")
  }

  if right_ascension != previous.right_ascension { found.push("the right ascension") }
  if declination != previous.declination { found.push("the declination") }
  if science_case != previous.science_case { found.push("the science case") }
  found
}

export query viewing_window(user: User, db: State, now: Now, id: Text) -> Sheet {
  saved = access.own_project(db, user, id)
  Sheet {
    subject: :window(Set.of(db.dark_hours.all().keys())),
    now,
    marked: saved.window,
    reserved: Set.of(db.hours_held(id)),
  }
}

export mutation mark_window(user: User, edit db: State, edit tx: Tx, id: Text, marks: Marks) {
  saved = access.own_project(db, user, id)
  marks.check_dates(tx.now)
  window = saved.window.difference(marks.removed).union(marks.added)
  if window.same_as(saved.window) { return }
  check_history_has_room(db, id, saved)
  if db.hours_held(id).first_where(hour => not window.has(hour)) is some(reserved) {
    fail calls.invalid(
      "You've reserved {labels.hour(reserved)}. Give it back before you take it out of the window."
    )
  }

  (added, removed) = (window.difference(saved.window).size, saved.window.difference(window).size)
  deed = wording.new_window(added, removed)
  changes.save(edit db, edit tx, id, Project { ..saved, window }, deed)
}
