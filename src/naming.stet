// What the calendar calls each project. That's its target, with as much more as it takes to tell it
// from the others that the reader can see.
import unicode
import server/backend { User }
import ./access
import ./account
import ./state { State }

// By project id. A hidden project changes no name, since that would give away its target.
pub fn for_reader(db: State, user: User) -> Map<Text, Text> {
  claim every id, _ in result { access.is_visible(db, user, id) }

  var choices = Map<Text, List<Text>>()
  for id in access.project_ids(db, user) {
    invariant every listed, _ in choices { access.is_visible(db, user, listed) }

    choices[id] = db.projects.read(id, saved => {
      target = tidied(saved.target)
      titled = "{target}: {tidied(saved.title)}"
      astronomer = tidied(account.name_of(db, saved.owner_id))
      [target, titled, "{titled} (by {astronomer}, no. {saved.number + 1})"]
    }) else panic("each of those ids has a project")
  }

  first_distinct(choices)
}

// Gives each project its first choice, and moves those that clash on to their next. Last choices
// never clash with each other, since each ends with its project's number.
fn first_distinct(take choices: Map<Text, List<Text>>) -> Map<Text, Text> {
  claim every id, _ in result { (old choices).has(id) }

  loop {
    var sharing = Map<Text, List<Text>>()
    for id, names in choices {
      sharing.get_or_insert(unicode.name_key(names[0]), []).push(id)
    }

    var has_moved = false
    for _, ids in sharing {
      if ids.size == 1 { continue }
      for id in ids {
        if edit choices.get(id) is some(names) and names.size > 1 {
          names.remove(0)
          has_moved = true
        }
      }
    }

    if not has_moved { return Map.of(choices.keys(), id => (id, choices[id][0])) }
  }
}

// A page shows several spaces as one, so they can't tell two names apart.
fn tidied(typed: Str) -> Text { typed.words().list().join(" ") }
