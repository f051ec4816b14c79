// One project: how it's getting on, the hours that it holds, and who it competes with.
import ../../share/hours
import ../../share/labels
import ../../src/account
import ../../src/progress { Neighbor, Report }
import ./cut_button { CutButton }
import ./freeing { FreeingButtons }
import ./history_views { History }
import ./layout { Shell }
import ./project_parts { Dot, Margin, ProgressBar, SpareBadge }
import ./request_banner { RequestBanner }
import ./status_buttons { StatusButtons }

view ProjectScreen(id: Text) at "/projects/{id}" in Shell {
  live report = await Server.progress.report(id)
  live is_scheduler = await Server.account.is_scheduler()
  live project = @report.project

  <title>{@project.name}</title>
  <Heading report={@report} is_scheduler={@is_scheduler}/>
  if not @report.has_window {
    <p class="alert warning">
      "This project has no viewing window yet, so it can't use any hours."
    </p>
  } else if @project.status is :proposed {
    <p class="alert">
      "Once a scheduler approves this project, it can reserve hours, and those that it depends on are protected."
    </p>
  }
  if @project.requested_total is some(requested) and @report.choices is some(choices) {
    <RequestBanner
      project={@project}
      requested={requested}
      version={choices.version}
      is_scheduler={@is_scheduler}
    />
  }
  <dl class="stats">
    <div><dt>"Hours in all"</dt><dd>{@project.total}</dd></div>
    <div><dt>"Observed"</dt><dd>{@project.observed}</dd></div>
    <div><dt>"Reserved"</dt><dd>{@project.reserved}</dd></div>
    <div><dt>"Still needed"</dt><dd>{@project.still_needed}</dd></div>
    <div><dt>"Usable"</dt><dd>{@project.usable}</dd></div>
  </dl>
  <ProgressBar project={@project}/>
  <div class="columns project-columns">
    <section class="wide stack">
      if @report.science_case is some(text) and not text.is_blank() {
        <h2>"Science case"</h2>
        <p class="science-case">{text}</p>
      }
      <HeldHours report={@report} is_scheduler={@is_scheduler}/>
    </section>
    <section class="stack">
      <Neighbors neighbors={@report.neighbors}/>
      if @report.is_insider { <History project_id={id}/> }
    </section>
  </div>
}

view Heading(report: Report, is_scheduler: Bool) {
  live project = report.project

  <header>
    <hgroup>
      <div class="row"><h1>{@project.target}</h1><Margin project={@project}/></div>
      <p>"{@project.title} · {@project.astronomer}"</p>
      if report.position is some(position) {
        <p>"RA {position.right_ascension.to_fixed(2)}°, Dec {position.declination.to_fixed(2)}°"</p>
      }
    </hgroup>
    <div class="row">
      <a class="button" href="/?project={@project.id}">"Show on the calendar"</a>
      if @project.is_mine {
        <a class="button" href="/projects/{@project.id}/window">"Viewing window"</a>
        <a class="button" href="/projects/{@project.id}/edit">"Edit details"</a>
      }
      if report.choices is some(choices) {
        if is_scheduler and @project.status is :approved | :on_hold {
          <CutButton project={@project} version={choices.version}/>
        }
        <StatusButtons report={report} choices={choices}/>
      }
    </div>
  </header>
}

view HeldHours(report: Report, is_scheduler: Bool) {
  live observed = hours.runs(report.held.filter(hour => hours.has_begun(hour, report.now)))
  live upcoming = hours.runs(report.held.filter(hour => not hours.has_begun(hour, report.now)))

  <h2>"Its hours"</h2>
  if report.held.is_empty() { <p class="empty">"Nothing has been reserved yet."</p> }
  <ul class="list held" tabindex="-1">
    for run in @observed + @upcoming key run[0] {
      <li>
        <div>"{labels.run(run)} "</div>
        if hours.has_begun(run[0], report.now) {
          <span class="badge success">"Observed"</span>
        } else {
          <span class="muted">{labels.count(run.size)}</span>
        }
        <FreeingButtons
          holder={report.project}
          held={run}
          now={report.now}
          is_scheduler={is_scheduler}
        />
      </li>
    }
  </ul>
}

view Neighbors(neighbors: List<Neighbor>) {
  <h2>"Who could use the same hours"</h2>
  if neighbors.is_empty() { <p class="muted">"No other approved project could."</p> }
  <ul class="list neighbors">
    for other in neighbors {
      <li>
        <div>
          <Dot number={other.number}/>
          <a href="/projects/{other.id}">{other.target}</a>
          <small>" {labels.count(other.in_common)} in common "</small>
        </div>
        <SpareBadge spare={other.spare}/>
      </li>
    }
  </ul>
}
