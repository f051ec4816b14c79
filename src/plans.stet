// A plan that ends the joint shortfall, by cutting totals and putting projects on hold. It's only
// for schedulers, and is never saved.
import calls
import calls { Seen }
import fields
import server/backend { Now, Staff, Tx, User }
import ../share/hours { Hour }
import ./access
import ./account
import ./allotments
import ./project { Note, Project }
import ./rationing
import ./rationing { Claimant }
import ./reviews
import ./state { State }

// An approved project. If `planned` is 0, it's put on hold and keeps its total.
pub data Line {
  key id: Text,
  target: Text,
  title: Text,
  astronomer: Text,
  number: Int,
  held: Int,
  total: Int,
  planned: Int,
}

pub Line is fields.Fields

// A cut or a hold. These are all that a scheduler decides on, so no other change stops a plan.
pub data Cut { id: Text, total: Int, planned: Int }

// There are no cuts unless there's a joint shortfall.
pub data Plan { first_ids: Set<Text>, lines: List<Line>, cuts: List<Cut>, last_dark_hour: Hour? }

// `first_ids` are the projects to serve first.
export query show(_: Staff, db: State, now: Now, first_ids: Set<Text>) -> Plan {
  lines = work_out(db, now, first_ids)
  last_dark_hour = db.dark_hours.all().reversed().limit(1).keys().first()
  Plan { first_ids, cuts: cuts_in(lines), lines, last_dark_hour }
}

export mutation apply(
  staff: Staff,
  edit db: State,
  edit tx: Tx,
  seen: Seen<List<Cut>>,
  first_ids: Set<Text>,
  note: Note = "",
) {
  cuts = cuts_in(work_out(db, tx.now, first_ids))
  seen.check_unchanged(cuts, message: "The plan has changed since it was shown. Check the new one.")
  if cuts.is_empty() {
    fail calls.invalid("There's no shortfall, so there's nothing to cut.")
  }

  for cut in cuts {
    saved = access.visible_project(db, User.of_staff(staff), cut.id)
    if cut.planned == 0 {
      reviews.save_hold(edit db, edit tx, cut.id, saved, note)
    } else {
      allotments.save_cut(edit db, edit tx, cut.id, saved, cut.planned, note)
    }
  }
}

// Gives the oldest project first, since that one wins a tie.
fn work_out(db: State, now: Moment, first_ids: Set<Text>) -> List<Line> {
  (approved, free) = (db.approved_projects(), db.free_hours(now))
  var lines = List<Line>(), claimants = List<Claimant>()
  for id in approved.keys().sorted_by(it => approved[it].number) {
    Project { target, title, owner_id, number, total, window, .. } = approved[id]
    (astronomer, held) = (account.name_of(db, owner_id), db.held(id))
    lines.push(Line { id, target, title, astronomer, number, held, total, planned: total })
    usable = window.filter(hour => free.has(hour))
    claimants.push(Claimant { total, held, usable, is_served_first: first_ids.has(id) })
  }

  for position, planned in rationing.totals(claimants) { lines[position].planned = planned }
  lines
}

fn cuts_in(lines: [Line]) -> List<Cut> {
  lines
    .filter(line => line.planned < line.total)
    .map(line => Cut { id: line.id, total: line.total, planned: line.planned })
}
