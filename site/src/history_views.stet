// A project's history.
import widgets/relative_time { RelativeTime }
import ../../src/history { Entry }

pub view History(project_id: Text) {
  var before: Text? = none
  live entries = Server.history.of_project(project_id, @before)

  <h2>"History"</h2>
  if @entries is some(entries) {
    <ul class="list history">
      for entry in entries.items {
        <li>
          <div>"{sentence(entry)} "<small><RelativeTime at={entry.at} is_past={true}/></small></div>
        </li>
      }
    </ul>
    <div class="row">
      if @before is not none {
        <button class="small" on.click={@before = none}>"Newest"</button>
      }
      if entries.next is not none {
        <button class="small" on.click={@before = entries.next}>"Older"</button>
      }
    </div>
  }
}

fn sentence(entry: Entry) -> Text {
  if entry.note.is_blank() { return "{entry.author} {entry.deed}." }
  "{entry.author} {entry.deed}. “{entry.note}”"
}
