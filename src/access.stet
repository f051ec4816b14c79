// Who may see and do what. Queries and mutations get their projects from these functions, and don't
// test the user themselves. An export that's only for schedulers takes `Staff`.
import calls
import server/backend { User }
import server/private_rows { Private }
import ./project { Project, ScienceCase, Status }
import ./roles
import ./standing { Standing }
import ./state { State }

// The claims use these three, and the code doesn't, so that one slip can't change both.
pub spec fn is_confidant(db: State, user: User, id: Str) -> Bool {
  db.projects.row(id) is some(project)
    and (project.owner_id == user.id or user.role >= roles.Role.scheduler.rank())
}

pub spec fn is_visible(db: State, user: User, id: Str) -> Bool {
  db.projects.row(id)?.was_ever_approved == true or is_confidant(db, user, id)
}

// Whether the user may be sent these figures.
pub spec fn may_be_shown(db: State, user: User, shown: Standing) -> Bool {
  is_visible(db, user, shown.id)
    and (shown.requested_total is none or is_confidant(db, user, shown.id))
}

pub fn is_owner(user: User, project: Project) -> Bool { project.owner_id == user.id }

pub fn is_scheduler(user: User) -> Bool { roles.is_scheduler(user.role) }

pub fn is_insider(user: User, project: Project) -> Bool {
  is_owner(user, project) or is_scheduler(user)
}

// An idea could be scooped, so it stays private until it's given time.
fn may_see(user: User, project: Project) -> Bool {
  project.was_ever_approved or is_insider(user, project)
}

// The ids of the projects that the user may see, oldest first.
pub fn project_ids(db: State, user: User) -> List<Text> {
  claim every id: Text { result.has(id) == is_visible(db, user, id) }

  db.projects.all().keys().filter(id => db.projects.read(id, saved => may_see(user, saved)) == true)
}

pub fn visible_project(db: State, user: User, id: Str) -> Project {
  claim succeeds == is_visible(db, user, id)

  if db.projects.get(id) is some(saved) and may_see(user, saved) { return saved }
  fail calls.not_found("There's no such project.")
}

pub fn own_project(db: State, user: User, id: Str) -> Project {
  claim succeeds == (db.projects.row(id)?.owner_id == user.id)

  saved = visible_project(db, user, id)
  if not is_owner(user, saved) {
    fail calls.forbidden("Only this project's astronomer can do that.")
  }

  saved
}

// A project whose science case and history the user may read.
pub fn confided_project(db: State, user: User, id: Str) -> Project {
  claim succeeds == is_confidant(db, user, id)

  saved = visible_project(db, user, id)
  if not is_insider(user, saved) {
    fail calls.forbidden("That's only for this project's astronomer and the schedulers.")
  }

  saved
}

pub fn may_set_status(user: User, project: Project, status: Status) -> Bool {
  match decider(project.status, status) {
    :scheduler => is_scheduler(user)
    :owner => is_owner(user, project)
    :nobody => false
  }
}

type Decider = scheduler | owner | nobody

table decider(current: Status, next: Status) -> Decider {
  :proposed or :on_hold or :declined | :approved  => :scheduler
  :proposed                          | :declined  => :scheduler
  :approved                          | :on_hold   => :scheduler
  :proposed or :approved or :on_hold | :withdrawn => :owner
  :declined or :withdrawn            | :proposed  => :owner
  _                                  | _          => :nobody
}

pub fn science_case(db: State, user: User, project_id: Str) -> ScienceCase? {
  stored = try db.science_cases.get(project_id)
  confidential(user, stored)
}

// Returns none unless the row is the user's own, or they're a scheduler.
pub fn confidential<T>(user: User, stored: Private<T>) -> read T? {
  from stored

  claim if result is not none {
    stored.owner == user.id or user.role >= roles.Role.scheduler.rank()
  }

  reader_id = if is_scheduler(user) { stored.owner } else { user.id }
  stored.read(private_rows.read_as(reader_id))
}
