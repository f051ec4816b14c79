// The panels beside the calendar, which say how projects are getting on and what to reserve next.
import ../../share/hours
import ../../share/hours { Hour }
import ../../share/labels
import ../../src/reservations
import ../../src/standing { Standing }
import ../../src/suggestions
import ./project_parts { Dot, Margin, ProgressBar, SpareBadge }

pub view ChosenPanel(project: Standing) {
  <section class="card stack chosen-panel" aria-label="Chosen project">
    <div class="row">
      <h3>
        <Dot number={project.number}/> " " <a href="/projects/{project.id}">{project.name}</a>
      </h3>
      <span class="end"><Margin project={project}/></span>
    </div>
    <ProgressBar project={project}/>
    <p class="muted">
      "It has {project.total - project.still_needed} of its {labels.count(project.total)}."
      if project.still_needed > 0 {
        " It needs {project.still_needed} more, from {project.usable} usable."
      }
    </p>
    if project.is_mine and project.status is :approved and project.still_needed > 0 {
      <Suggestions project={project}/>
    }
  </section>
}

const runs_shown_at_first = 4

view Suggestions(project: Standing) {
  var shows_all = false
  live suggested = Server.suggestions.for_project(project.id)

  fn reserve(wanted: [Hour]) {
    await Server.reservations.reserve(project.id, Set.of(wanted))
  }

  if @suggested is some(suggested) {
    if suggested.is_empty() {
      <p class="alert warning">
        "No hour is open to this project. Widen its window, or ask the scheduler."
      </p>
    } else {
      runs = hours.runs(suggested)
      shown = if @shows_all { runs.size } else { min(runs.size, runs_shown_at_first) }
      <hgroup>
        <h4>"Suggested hours"</h4>
        <small class="muted">"Other projects will miss these least."</small>
      </hgroup>
      <ul class="brief-list suggestions" tabindex="-1">
        for run in runs[..shown] key run {
          <li>
            <span>{labels.run(run)}</span>
            <button
              class="small"
              aria-label="Reserve {labels.run(run)}"
              on.click={await reserve(run)}
            >
              "Reserve"
            </button>
          </li>
        }
      </ul>
      if shown < runs.size {
        <button class="link small" on.click={@shows_all = true}>
          "Show {runs.size - shown} more"
        </button>
      }
      <button on.click={await reserve(suggested)}>
        "Reserve all ({labels.count(suggested.size)})"
      </button>
    }
  }
}

pub view MarginsPanel(projects: List<Standing>) {
  live competing = projects.filter(it => it.status is :approved and it.still_needed > 0)

  if not @competing.is_empty() {
    <section class="card stack margins-panel">
      <h3>"Who still needs hours"</h3>
      <ul class="brief-list">
        for project in @competing.sorted_by(it => it.spare) {
          <li>
            <Dot number={project.number}/>
            <a href="/projects/{project.id}">"{project.name} "</a>
            <SpareBadge spare={project.spare}/>
          </li>
        }
      </ul>
    </section>
  }
}

pub view ProposePanel() {
  <section class="card stack">
    <h3>"Need telescope time?"</h3>
    <p class="muted">
      "Say when your target is high enough, and how many hours you need. Once that's approved, you can reserve them here."
    </p>
    <a class="button" href="/projects/new">"Propose a project"</a>
  </section>
}
