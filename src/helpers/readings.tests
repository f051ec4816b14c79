// What a scene reads back from the server.
import server/scenarios { TestClient }
import ../../share/hours { Hour }
import ../darkness
import ../history
import ../progress
import ../reviews { Choices }

pub fn saved_hours(scheduler: TestClient) -> List<Hour> {
  scheduler.send(Server.darkness.sheet()).marked.keys()
}

// The hours that the project has reserved or observed.
pub fn held(person: TestClient, id: Str) -> List<Hour> {
  person.send(Server.progress.report(id)).held
}

// The total that counts, and the one that's been asked for.
pub fn totals(person: TestClient, id: Str) -> (Int, Int?) {
  shown = person.send(Server.progress.report(id)).project
  (shown.total, shown.requested_total)
}

pub fn needed_and_spare(person: TestClient, id: Str) -> (Int, Int) {
  shown = person.send(Server.progress.report(id)).project
  (shown.still_needed, shown.spare)
}

pub fn choices_for(person: TestClient, id: Str) -> Choices {
  person.send(Server.progress.report(id)).choices else panic("they aren't an insider")
}

// The first page of the project's history, which has its ten latest entries, newest first.
pub fn deeds(person: TestClient, id: Str) -> List<Text> {
  entries = person.send(Server.history.of_project(id, none)).items
  entries.map(entry => "{entry.author} {entry.deed}")
}

pub fn notices(person: TestClient) -> List<(Text, Text)> {
  person.send(Server.history.news()).map(item => (item.entry.deed, item.entry.note))
}
