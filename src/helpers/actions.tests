// What people do in a scene. A name that ends in -ing only makes a call, or its argument, so that a
// test can send it late, as someone else, or in a race.
import calls { Edit, ExportCall, Seen }
import server/scenarios { TestClient }
import ../../share/hours { Hour }
import ../allotments
import ../marking { Marks }
import ../plans
import ../project { Status }
import ../proposals { Details }
import ../requests
import ../reviews
import ./readings { choices_for }

// Returns why the call was refused, or "" if it wasn't.
pub fn refusal(person: TestClient, call: ExportCall<()>) -> Text {
  person.send(call) catch e { return "{e.message}" }
  ""
}

pub fn adding(marked: [Hour]) -> Marks { Marks { added: Set.of(marked) } }

pub fn removing(marked: [Hour]) -> Marks { Marks { removed: Set.of(marked) } }

// ## Proposing and editing

// Proposes a project with this window, and returns its id.
pub fn proposed(owner: TestClient, target: Str, total: Int, window: [Hour]) -> Text {
  id = owner.send(Server.proposals.propose(Details { title: "A study of {target}", target, total }))
  owner.send(Server.proposals.mark_window(id, adding(window)))
  id
}

// An edit of the project's details, as its astronomer can see them now.
pub fn revising(owner: TestClient, id: Str, make_edit: fn(edit Details)) -> ExportCall<Details> {
  seen = owner.send(Server.proposals.details(id))
  var typed = copy seen
  make_edit(edit typed)
  Server.proposals.revise(id, Edit.of(seen, typed))
}

pub fn revise(owner: TestClient, id: Str, make_edit: fn(edit Details)) {
  _ = owner.send(revising(owner, id, make_edit))
}

pub fn set_total(owner: TestClient, id: Str, total: Int) {
  revise(owner, id, it => it.total = total)
}

pub fn raise_total(owner: TestClient, scheduler: TestClient, id: Str, total: Int) {
  set_total(owner, id, total)
  scheduler.send(answering(scheduler, id, true))
}

// ## Deciding
// Each of these is about the project as the person can see it now.

pub fn decide(person: TestClient, id: Str, status: Status, note: Str = "") {
  version = choices_for(person, id).version
  person.send(Server.reviews.set_status(Seen.of(version), status, note: note))
}

pub fn approving(person: TestClient, id: Str, total: Int) -> ExportCall<()> {
  Server.reviews.set_status(Seen.of(choices_for(person, id).version), :approved, total: total)
}

pub fn answering(person: TestClient, id: Str, is_granted: Bool, note: Str = "") -> ExportCall<()> {
  Server.requests.answer(Seen.of(choices_for(person, id).version), is_granted, note: note)
}

pub fn granting(person: TestClient, id: Str, total: Int) -> ExportCall<()> {
  Server.requests.answer(Seen.of(choices_for(person, id).version), true, total: total)
}

pub fn canceling(person: TestClient, id: Str) -> ExportCall<()> {
  Server.requests.cancel(Seen.of(choices_for(person, id).version))
}

pub fn cutting(person: TestClient, id: Str, total: Int, note: Str = "") -> ExportCall<()> {
  Server.allotments.cut(Seen.of(choices_for(person, id).version), total, note: note)
}

// Applies the plan that the scheduler can see now.
pub fn applying(sam: TestClient, first_ids: [Text] = [], note: Str = "") -> ExportCall<()> {
  plan = sam.send(Server.plans.show(Set.of(first_ids)))
  Server.plans.apply(Seen.of(plan.cuts), plan.first_ids, note: note)
}
