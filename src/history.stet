// What has happened to each project. Whatever someone else did to it is news to its astronomer,
// until they dismiss it.
import server/backend { Tx, User }
import server/private_rows { Private }
import ./access
import ./account
import ./project { Event, Project }
import ./state { State }

pub data Entry { key id: Text, at: Moment, author: Text, deed: Text, note: Text }

// The page shows the calendar's name for the project, and `target` only until that has come.
pub data News { project_id: Text, target: Text, entry: Entry }

// `next` is what to pass as `before` for the following page, if there is one.
pub data Entries { items: List<Entry>, next: Text? }

const page_size = 10

pub fn record(edit db: State, edit tx: Tx, id: Str, subject: Project, deed: Str, note: Str = "") {
  claim identical(db, State { ..old db, events: db.events, news: db.news })
  claim tx.now == old tx.now and tx.user_id == old tx.user_id and tx.role == old tx.role
  claim if succeeds { db.events.count_under(id) > (old db).events.count_under(id) }
  claim every other: Text {
    db.events.count_under(other) >= (old db).events.count_under(other)
  }

  event_id = tx.new_id()
  event = Event { at: tx.now, author_id: tx.user_id, deed, note }
  db.events.insert((id, event_id), Private(subject.owner_id, event))
  if tx.user_id != subject.owner_id { db.news.insert((subject.owner_id, event_id), id) }
}

// Gives the newest entries first.
export query of_project(user: User, db: State, id: Text, before: Text?) -> Entries {
  claim if succeeds { access.is_confidant(db, user, id) }

  _ = access.confided_project(db, user, id)
  newest_first = db.events.all().under(id).reversed()
  page = newest_first.page(
    before else "",
    page_size,
    ((_, event_id), stored) => entry_of(db, user, event_id, stored),
  )
  Entries { items: page.items, next: page.next }
}

export query news(user: User, db: State) -> List<News> {
  claim if succeeds and db.is_well_filed() {
    every item in result { access.is_confidant(db, user, item.project_id) }
  }

  db.news.all().under(user.id).reversed().keys().filter_map(((_, event_id)) => {
    project_id = try db.news.get((user.id, event_id))
    entry = try entry_of(db, user, event_id, try db.events.get((project_id, event_id)))
    some(News { project_id, target: try db.projects.get(project_id)?.target, entry })
  })
}

export mutation dismiss(user: User, edit db: State, entry_ids: List<Text>) {
  for id in entry_ids { db.news.remove((user.id, id)) }
}

fn entry_of(db: State, user: User, id: Str, stored: Private<Event>) -> Entry? {
  Event { at, author_id, deed, note } = try access.confidential(user, stored)
  Entry { id, at, author: account.name_of(db, author_id), deed, note }
}
