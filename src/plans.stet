// A plan that ends the joint shortfall, by cutting totals and putting projects on hold. It's only
// for schedulers, and is never saved.
import calls
import calls { Seen }
import fields
import server/backend { Now, Staff, Tx, User }
import ../share/hours { Hour }
import ./access
import ./account
import ./allotments
import ./project { Note, Project }
import ./rationing
import ./rationing { Claimant }
import ./reviews
import ./state { State }

// An approved project. If `planned` is 0, it's put on hold and keeps its total.
pub data Line {
  key id: Text,
  target: Text,
  title: Text,
  astronomer: Text,
  number: Int,
  held: Int,
  total: Int,
  planned: Int,
}

pub Line is fields.Fields

// A cut or a hold. These are all that a scheduler decides on, so no other change stops a plan.
pub data Cut { id: Text, total: Int, planned: Int }

// There are no cuts unless there's a joint shortfall.
pub data Plan { first_ids: Set<Text>, lines: List<Line>, cuts: List<Cut>, last_dark_hour: Hour? }

// `first_ids` are the projects to serve first.
export query show(_: Staff, db: State, now: Now, first_ids: Set<Text>) -> Plan {
  lines = work_out(db, now, first_ids)
  last_dark_hour = db.dark_hours.all().reversed().limit(1).keys().first()
  Plan { first_ids, cuts: cuts_in(lines), lines, last_dark_hour }
}

export mutation apply(
  staff: Staff,
  edit db: State,
  edit tx: Tx,
  seen: Seen<List<Cut>>,
  first_ids: Set<Text>,
  note: Note = "",
) {
  // It frees no reservation, raises no total, and only touches the projects that were shown.
  claim identical(db.reservations, (old db).reservations)
  claim every id: Text {
    if succeeds and (old db).projects.row(id) is some(was) {
      db.projects.row(id) is some(after)
        and after.total <= was.total
        and (after.requested_total else after.total) == (was.requested_total else was.total)
        and (identical(after, was) or seen.value.any(cut => cut.id == id))
    }
  }

  cuts = cuts_in(work_out(db, tx.now, first_ids))
  seen.check_unchanged(cuts, message: "The plan has changed since it was shown. Check the new one.")
  if cuts.is_empty() {
    fail calls.invalid("There's no shortfall, so there's nothing to cut.")
  }

  carry_out(User.of_staff(staff), edit db, edit tx, cuts, note)
}

// The claims are what the proofs of the rules need to know, however many projects it changes.
fn carry_out(scheduler: User, edit db: State, edit tx: Tx, cuts: [Cut], note: Str) {
  claim if succeeds { is_only_rationed(old db, db) and is_recorded(old db, db) }
  claim every id: Text {
    identical(db.projects.row(id), (old db).projects.row(id)) or cuts.any(cut => cut.id == id)
  }

  for cut in cuts {
    invariant is_only_rationed(old db, db)
    invariant is_recorded(old db, db)

    saved = access.visible_project(db, scheduler, cut.id)
    if cut.planned == 0 {
      reviews.put_on_hold(edit db, edit tx, cut.id, saved, note)
    } else {
      allotments.save_cut(edit db, edit tx, cut.id, saved, cut.planned, note)
    }
  }
}

spec fn is_only_rationed(before: State, after: State) -> Bool {
  every id: Text {
    match (before.projects.row(id), after.projects.row(id)) {
      (some(was), some(project)) =>
        identical(project, was) or is_cut_or_put_on_hold(was, project, before.held(id))
      (none, none) => true
      else => false
    }
  }
}

spec fn is_cut_or_put_on_hold(was: Project, project: Project, hours_held: Int) -> Bool {
  was.status is :approved | :on_hold
    and (project.status == was.status or project.status is :on_hold)
    and (project.total == was.total or hours_held <= project.total < was.total)
    and (project.requested_total else project.total) == (was.requested_total else was.total)
    and project.revision > was.revision
    and project.owner_id == was.owner_id
    and project.title == was.title
    and project.target == was.target
    and identical(project.right_ascension, was.right_ascension)
    and identical(project.declination, was.declination)
    and identical(project.window, was.window)
    and project.was_ever_approved == was.was_ever_approved
    and project.number == was.number
}

spec fn is_recorded(before: State, after: State) -> Bool {
  every id: Text {
    added = after.events.count_in(:under(id)) - before.events.count_in(:under(id))
    added > 0 or (added == 0 and identical(after.projects.row(id), before.projects.row(id)))
  }
}

// Gives the oldest project first, since that one wins a tie.
fn work_out(db: State, now: Moment, first_ids: Set<Text>) -> List<Line> {
  (approved, free) = (db.approved_projects(), db.free_hours(now))
  var lines = List<Line>(), claimants = List<Claimant>()
  for id in approved.keys().sorted_by(it => approved[it].number) {
    Project { target, title, owner_id, number, total, window, .. } = approved[id]
    (astronomer, held) = (account.name_of(db, owner_id), db.held(id))
    lines.push(Line { id, target, title, astronomer, number, held, total, planned: total })
    usable = window.filter(hour => free.has(hour))
    claimants.push(Claimant { total, held, usable, is_served_first: first_ids.has(id) })
  }

  for position, planned in rationing.totals(claimants) { lines[position].planned = planned }
  lines
}

fn cuts_in(lines: [Line]) -> List<Cut> {
  lines
    .filter(line => line.planned < line.total)
    .map(line => Cut { id: line.id, total: line.total, planned: line.planned })
}
