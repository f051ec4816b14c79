// A project's history, and the news from it that its astronomer hasn't dismissed.
import icons
import icons { Icon }
import widgets/relative_time { RelativeTime }
import ../../src/history { Entry, News }
import ../../src/standing { Standing }

pub view History(project_id: Text) {
  var before: Text? = none
  live entries = Server.history.of_project(project_id, @before)

  <h2>"History"</h2>
  if @entries is some(entries) {
    <ul class="list history">
      for entry in entries.items {
        <li>
          <div>"{sentence(entry)} "<small><RelativeTime at={entry.at} is_past={true}/></small></div>
        </li>
      }
    </ul>
    <div class="row">
      if @before is not none {
        <button class="small" on.click={@before = none}>"Newest"</button>
      }
      if entries.next is not none {
        <button class="small" on.click={@before = entries.next}>"Older"</button>
      }
    </div>
  }
}

// `projects` comes from another query, which may not have a new project yet.
pub view NewsBanner(news: List<News>, projects: Map<Text, Standing>) {
  if not news.is_empty() {
    <div class="alert primary news" role="status">
      <Icon name={icons.bell}/>
      <div>
        for item in news key item.entry.id {
          name = projects.get(item.project_id)?.name else item.target
          <p><a href="/projects/{item.project_id}">{name}</a> ": {sentence(item.entry)}"</p>
        }
      </div>
      <button
        class="small"
        on.click={await Server.history.dismiss(news.map(item => item.entry.id))}
      >
        "Got it"
      </button>
    </div>
  }
}

fn sentence(entry: Entry) -> Text {
  if entry.note.is_blank() { return "{entry.author} {entry.deed}." }
  "{entry.author} {entry.deed}. “{entry.note}”"
}
