// What becomes of a request for a higher total. An astronomer makes one by saving that total, in
// `proposals.revise`.
import calls
import calls { Seen }
import server/backend { Staff, Tx, User }
import ../share/labels
import ./access
import ./history
import ./project { Note, Project, Total }
import ./reviews { Version }
import ./state { State }

// What a request is for, as the history puts it.
pub fn aim(saved: Project, requested: Total) -> Text {
  "to raise the total from {saved.total} to {labels.count(requested)}"
}

// What the form for a project's details says about its total.
pub data Terms { needs_grant: Bool, requested_total: Int? }

export query terms(user: User, db: State, id: Text) -> Terms {
  saved = access.own_project(db, user, id)
  Terms { needs_grant: saved.status.has_allotment(), requested_total: saved.requested_total }
}

export mutation answer(
  staff: Staff,
  edit db: State,
  edit tx: Tx,
  seen: Seen<Version>,
  is_granted: Bool,
  note: Note = "",
) {
  // It answers the version that was seen, and a grant gives just what that asked for.
  claim if succeeds {
    (old db).projects.row(seen.value.id) is some(was)
      and db.projects.row(seen.value.id) is some(after)
      and was.revision == seen.value.revision
      and after.requested_total is none
      and if is_granted { was.requested_total == after.total } else { was.total == after.total }
  }

  id = seen.value.id
  saved = access.visible_project(db, User.of_staff(staff), id)
  requested = waiting_request(seen, saved)
  total = if is_granted { requested } else { saved.total }
  db.projects.put(id, Project {
    ..saved,
    total,
    requested_total: none,
    revision: saved.revision + 1,
  })

  verb = if is_granted { "granted" } else { "refused" }
  history.record(
    edit db,
    edit tx,
    id,
    saved,
    "{verb} the request {aim(saved, requested)}",
    note: note,
  )
}

export mutation cancel(user: User, edit db: State, edit tx: Tx, seen: Seen<Version>) {
  id = seen.value.id
  saved = access.own_project(db, user, id)
  requested = waiting_request(seen, saved)
  db.projects.put(id, Project { ..saved, requested_total: none, revision: saved.revision + 1 })
  history.record(edit db, edit tx, id, saved, "canceled the request {aim(saved, requested)}")
}

// Each new request raises the revision, so this is the one that the person saw.
fn waiting_request(seen: Seen<Version>, saved: Project) -> Total {
  seen.check_unchanged(Version(seen.value.id, saved))
  saved.requested_total else fail calls.invalid("This project has no request waiting.")
}
