// Every project's progress, and any trouble that the scheduler should look into.
import icons
import icons { Icon }
import extra/data_table
import ../../share/hours
import ../../share/labels
import ../../src/account
import ../../src/progress { Overview }
import ../../src/standing { Standing }
import ./layout { Shell }
import ./project_parts { Dot, Margin, ProgressBar }

view ProjectsScreen() at "/projects" in Shell {
  live overview = await Server.progress.overview()
  live is_scheduler = await Server.account.is_scheduler()
  live waiting =
    @overview.projects.filter(it => it.status is :proposed or it.requested_total is not none)

  <title>"Projects"</title>
  <header>
    <h1>"Projects"</h1>
    <a class="button primary" href="/projects/new"><Icon name={icons.plus}/>"Propose a project"</a>
  </header>
  <dl class="stats">
    <div><dt>"Hours observed"</dt><dd>{@overview.projects.sum(it => it.observed)}</dd></div>
    <div><dt>"Reserved"</dt><dd>{@overview.projects.sum(it => it.reserved)}</dd></div>
    <div><dt>"Still needed"</dt><dd>{@overview.still_needed}</dd></div>
    <div><dt>"Dark and free"</dt><dd>{@overview.free}</dd></div>
  </dl>
  <Warnings overview={@overview} is_scheduler={@is_scheduler}/>
  if @is_scheduler and not @waiting.is_empty() { <ReviewQueue waiting={@waiting}/> }
  <ProjectTable projects={@overview.projects.sorted_by(urgency)}/>
}

// The projects that are competing for hours come first, starting with the tightest.
fn urgency(project: Standing) -> (Bool, Bool, Int) {
  (project.status is not :approved, project.still_needed == 0, project.spare)
}

view Warnings(overview: Overview, is_scheduler: Bool) {
  if overview.shortfall is some(shortfall) {
    <p class="alert warning shortfall">
      <Icon name={icons.triangle_alert}/>
      <span>
        "However the free hours are shared out, {labels.list(shortfall.targets)} will be {labels.count(shortfall.missing)} short."
      </span>
      if is_scheduler {
        <a class="button small primary" href="/projects/plan">"See a plan"</a>
      }
    </p>
  }
  for standoff in overview.standoffs key standoff.hours[0] {
    <p class="alert danger">
      <Icon name={icons.lock}/>
      <span>
        "{labels.list(standoff.targets)} depend on "
        <a href="/?project=all&night={hours.night_of(standoff.hours[0])}">
          "the same {labels.count(standoff.hours.size)}"
        </a>
        ", which nobody may take until the scheduler adds dark hours, releases some, cuts a total or puts a project on hold."
      </span>
    </p>
  }
}

view ReviewQueue(waiting: List<Standing>) {
  <div class="card stack review-queue">
    <h2>"Waiting for review"</h2>
    <ul class="list">
      for project in waiting {
        <li>
          <div>
            "{project.target}: {project.title}"
            <small>
              if project.requested_total is some(requested) {
                "{project.astronomer} asks to raise the total from {project.total.with_commas()} to {labels.count(requested)}."
              } else {
                "{project.astronomer} asks for {labels.count(project.still_needed)}, from {project.usable} usable."
              }
            </small>
          </div>
          <a class="button small" href="/projects/{project.id}" aria-label="Review {project.name}">
            "Review"
          </a>
        </li>
      }
    </ul>
  </div>
}

view ProjectTable(projects: List<Standing>) {
  live columns = [
    data_table.column("target", "Project", cell_class: "wrap", also_shows: ["title"]),
    data_table.column("astronomer", "Astronomer", filter: true),
    data_table.column("progress", "Progress", width: 200, has_data: false),
    data_table.column("observed", "Observed"),
    data_table.column("reserved", "Reserved"),
    data_table.column("still_needed", "Needed"),
    data_table.column("usable", "Usable"),
    data_table.column("spare", "Outlook"),
  ]
  live table = data_table.table(projects, project => project.id, @columns)

  <data_table.DataTable
    table={@table}
    label="Projects"
    empty="There are no projects yet. Propose the first one."
  >
    view cell(project, field) {
      match field {
        "target" => <a
          class="row-link project-name"
          href="/projects/{project.id}"
          aria-label={project.name}
        >
          <b><Dot number={project.number}/>" {project.target} "</b>
          <small class="muted">{project.title}</small>
        </a>
        "progress" => <span class="progress-cell">
          <ProgressBar project={project}/>
          "{project.total - project.still_needed} of {project.total}"
        </span>
        "spare" => <Margin project={project}/>
        else => "{@table.cell_text(project, field)}"
      }
    }
  </data_table.DataTable>
}
