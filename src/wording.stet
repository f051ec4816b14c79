// What a history says about each change to a project. Each of these follows its author's name.
// `saved` is the project before the change, and `given` is the project after it.
import ../share/hours { Hour }
import ../share/labels
import ./project { Project, Status, Total }

pub table new_status(status: Status) -> Str {
  :proposed  => "proposed the project again"
  :approved  => "approved the project"
  :on_hold   => "put the project on hold"
  :declined  => "declined the project"
  :withdrawn => "withdrew the project"
}

pub fn approval(saved: Project, given: Project) -> Text {
  var deed = Text(new_status(:approved))
  if given.total < saved.total {
    deed.add(" for {given.total.with_commas()} of its {labels.count(saved.total)}")
    deed.add(request_left(given))
  }

  deed
}

pub fn withdrawal(saved: Project, freed: [Hour]) -> Text {
  var deeds: List<Text> = [new_status(:withdrawn)]
  if not freed.is_empty() { deeds.push("gave back {labels.several(freed)}") }
  if saved.requested_total is some(ended) { deeds.push(end_of_request("ended", saved, ended)) }
  deeds.join(", and ")
}

pub fn cut(saved: Project, given: Project) -> Text { "cut {new_total(saved, given)}" }

pub fn grant(saved: Project, given: Project) -> Text {
  if given.requested_total is none { return end_of_request("granted", saved, given.total) }
  "raised {new_total(saved, given)}"
}

pub fn end_of_request(verb: Str, saved: Project, requested: Total) -> Text {
  "{verb} the request {to_raise(saved, requested)}"
}

// `changed` names the details that differ, and `requested_total` is the request that now waits.
pub fn new_details(saved: Project, changed: [Text], requested_total: Total?) -> Text {
  var deeds = List<Text>()
  if not changed.is_empty() { deeds.push("changed {labels.list(changed)}") }
  match (saved.requested_total, requested_total) {
    (none, some(asked)) => deeds.push("asked {to_raise(saved, asked)}")
    (some(replaced), some(asked)) if asked != replaced =>
      deeds.push("asked {to_raise(saved, asked)}, in place of {labels.count(replaced)}")
    (some(ended), none) => deeds.push(end_of_request("ended", saved, ended))
    else => {}
  }

  deeds.join(", and ")
}

pub fn new_window(added: Int, removed: Int) -> Text {
  if removed == 0 { return "changed the window, adding {labels.count(added)}" }
  if added == 0 {
    return "changed the window, removing {labels.count(removed)}"
  }

  "changed the window, adding {labels.count(added)} and removing {removed}"
}

fn to_raise(saved: Project, requested: Total) -> Text {
  "to raise the total from {saved.total} to {labels.count(requested)}"
}

fn new_total(saved: Project, given: Project) -> Text {
  "the total from {saved.total.with_commas()} to {labels.count(given.total)}{request_left(given)}"
}

fn request_left(given: Project) -> Text {
  requested = given.requested_total else return ""
  ", leaving a request for {requested.with_commas()}"
}
