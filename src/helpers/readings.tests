// What a scene reads back from the server.
import server/scenarios { TestClient }
import ../../share/hours { Hour }
import ../darkness
import ../history
import ../progress
import ../reviews { Choices }
import ./observatory { Observatory }

pub fn saved_hours(scheduler: TestClient) -> List<Hour> {
  scheduler.send(Server.darkness.sheet()).marked.keys()
}

pub fn held(site: Observatory, id: Str) -> List<Hour> {
  site.sam.send(Server.progress.report(id)).held
}

// The total that counts, and the one that's been asked for.
pub fn totals(person: TestClient, id: Str) -> (Int, Int?) {
  shown = person.send(Server.progress.report(id)).project
  (shown.total, shown.requested_total)
}

pub fn needed_and_spare(person: TestClient, id: Str) -> (Int, Int) {
  shown = person.send(Server.progress.report(id)).project
  (shown.still_needed, shown.spare)
}

pub fn choices_for(person: TestClient, id: Str) -> Choices {
  person.send(Server.progress.report(id)).choices else panic("they aren't an insider")
}

// Crab's history, oldest first.
pub fn deeds(site: Observatory) -> List<Text> {
  entries = site.ann.send(Server.history.of_project(site.crab, none)).items
  entries.reversed().map(entry => "{entry.author} {entry.deed}")
}

pub fn notices(person: TestClient) -> List<(Text, Text)> {
  person.send(Server.history.news()).map(item => (item.entry.deed, item.entry.note))
}
