// Saving a change to a project, and telling whether one has been saved since someone looked.
import server/backend { Tx }
import ./history
import ./project { Project, Status }
import ./state { State }

// A project as someone saw it when they decided.
pub data Version { id: Text, status: Status, revision: Int }

pub fn Version.new(id: Str, saved: Project) -> Version {
  Version { id, status: saved.status, revision: saved.revision }
}

// Every change to a saved project ends here. `changed` still has the revision that it was read
// with, and `deed` is what its history will say.
pub fn save(
  edit db: State,
  edit tx: Tx,
  id: Str,
  take changed: Project,
  deed: Str,
  note: Str = "",
) {
  history.record(edit db, edit tx, id, changed, deed, note: note)
  changed.revision += 1
  db.projects.put(id, changed)
}
