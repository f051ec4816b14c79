// Proves that asking for a hidden project gets the same refusal as asking for one that doesn't
// exist. Nothing calls this code.
import calls
import calls { CallError }
import server/backend { Now, User }
import ./access
import ./history
import ./progress
import ./proposals
import ./requests
import ./state { State }
import ./suggestions

// Each query that needs a project's id, and isn't only for schedulers. Add a case for any new one.
pub type Query = report | details | terms | viewing_window | history(before: Text?) | suggestions

pub fn seems_missing(db: State, user: User, now: Now, id: Text, asked: Query) -> Bool
    fails nothing {
  claim if not access.is_visible(db, user, id) { result }

  ask(db, user, now, id, asked) catch refusal {
    return match refusal {
      CallError(shown) => shown == calls.not_found("There's no such project.")
      else => false
    }
  }

  false
}

fn ask(db: State, user: User, now: Now, id: Text, asked: Query) {
  match asked {
    :report => _ = progress.report(user, db, now, id)
    :details => _ = proposals.details(user, db, id)
    :terms => _ = requests.terms(user, db, id)
    :viewing_window => _ = proposals.viewing_window(user, db, now, id)
    :history(before) => _ = history.of_project(user, db, id, before)
    :suggestions => _ = suggestions.for_project(user, db, now, id)
  }
}
