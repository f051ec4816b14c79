// Requests for a higher total. An astronomer makes one by saving that total in an edit, and one is
// left when a scheduler holds hours back.
import calls
import calls { Seen }
import server/backend { Staff, Tx, User }
import ../share/labels
import ./access
import ./allotments
import ./changes { Version }
import ./project { Note, Project, Total }
import ./state { State }
import ./wording

// What the form for a project's details says about its total.
pub data Terms { needs_grant: Bool, requested_total: Int? }

export query terms(user: User, db: State, id: Text) -> Terms {
  saved = access.own_project(db, user, id)
  Terms { needs_grant: saved.status.has_allotment(), requested_total: saved.requested_total }
}

// Returns the total that counts and the request that waits, once the project's astronomer has saved
// `typed` as its total.
pub fn after_edit(saved: Project, typed: Total) -> (Total, Total?) {
  if typed < saved.total { return (typed, none) }
  if typed > saved.total and saved.status.has_allotment() { return (saved.total, typed) }
  (typed, saved.requested_total)
}

// Only a grant takes a `total`. Without one, it gives all that was asked for.
export mutation answer(
  staff: Staff,
  edit db: State,
  edit tx: Tx,
  seen: Seen<Version>,
  is_granted: Bool,
  note: Note = "",
  total: Total? = none,
) {
  // It answers the version that was seen. A grant gives just what the scheduler chose, and the
  // request stays unless that's all of it.
  claim if succeeds {
    (old db).projects.row(seen.value.id) is some(was)
      and db.projects.row(seen.value.id) is some(after)
      and was.revision == seen.value.revision
      and was.requested_total is some(asked)
      and if is_granted {
        after.total == (total else asked)
          and was.total < after.total <= asked
          and after.requested_total == if after.total < asked { some(asked) } else { none }
      } else {
        after.total == was.total and after.requested_total is none
      }
  }

  id = seen.value.id
  saved = access.visible_project(db, User.of_staff(staff), id)
  requested = waiting_request(seen, saved)
  if not is_granted and total is not none { fail calls.invalid("Only a grant can set the total.") }
  if is_granted {
    given = granted(db, id, saved, requested, total else requested)
    deed = wording.grant(saved, given)
    changes.save(edit db, edit tx, id, given, deed, note: note)
  } else {
    deed = wording.end_of_request("refused", saved, requested)
    changes.save(edit db, edit tx, id, Project { ..saved, requested_total: none }, deed, note: note)
  }
}

fn granted(db: State, id: Str, saved: Project, requested: Total, total: Total) -> Project {
  if total <= saved.total or total > requested {
    fail calls.invalid(
      "A grant has to be over {labels.count(saved.total)}, and no more than {requested.with_commas()}.",
      field: "total",
    )
  }

  allotments.with_total(db, id, saved, total)
}

export mutation cancel(user: User, edit db: State, edit tx: Tx, seen: Seen<Version>) {
  id = seen.value.id
  saved = access.own_project(db, user, id)
  requested = waiting_request(seen, saved)
  deed = wording.end_of_request("canceled", saved, requested)
  changes.save(edit db, edit tx, id, Project { ..saved, requested_total: none }, deed)
}

// Each new request raises the revision, so this is the one that the person saw.
fn waiting_request(seen: Seen<Version>, saved: Project) -> Total {
  seen.check_unchanged(Version(seen.value.id, saved))
  saved.requested_total else fail calls.invalid("This project has no request waiting.")
}
